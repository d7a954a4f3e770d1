// The conversation about one prefix: what each network has heard, chosen and said. Its rules hold
// whatever order the messages are delivered in.
part exchange_messages, exchange_rules, exchange_proofs

import addr
import ./decision { Choice, Offer, admit, announce, choose, choose_in_tie, is_best, is_better }
import ./lists { is_ascending, lists_exactly }
import ./routes { NetworkId, Route }
import ./scenario { Change }
import ./topology { SessionId, Topology }

// States are compared at every step, so the fields that are cheapest to compare come first.
pub data State {
  waiting_count: Size,

  // For each session. Only the latest message waits, since it replaces any earlier one.
  is_waiting: List<Bool>,
  is_cut: List<Bool>,
  messages: List<Message>,  // the sender's latest
  offers: List<Offer?>,     // what the receiver admitted of the last message that it read

  // For each network
  is_origin: List<Bool>,
  choices: List<Choice>,
}

pub type Exchange {
  pub readonly state: State,
  pub readonly prefix: addr.Net,
  pub readonly topology: Frozen<Topology>,
}
  claim is_sound(@state, @topology.value, @prefix)
  claim every network in 0..@topology.networks.size { has_chosen(@state, @topology.value, network) }
  claim has_told_all(@state, @topology.value, @prefix)
  claim every method { @topology == old @topology and @prefix == old @prefix }

// How a network looks for its best offer.
type Search =
  | all_offers
  | ties_first  // no offer beats its last choice, so one that ties with that is the best

// Starts with no origin, so nobody has a route.
pub fn Exchange.new(take topology: Frozen<Topology>, prefix: addr.Net) -> Exchange {
  claim result.topology == old topology and result.prefix == prefix and result.is_settled()
  claim not result.state.is_origin.has(true) and not result.state.is_cut.has(true)

  state = State {
    waiting_count: 0,
    is_origin: List.filled(topology.networks.size, false),
    choices: List.filled(topology.networks.size, Choice.no_route),
    is_cut: List.filled(topology.sessions.size, false),
    is_waiting: List.filled(topology.sessions.size, false),
    messages: List.filled(topology.sessions.size, Message.written(none)),
    offers: List<Offer?>.filled(topology.sessions.size, none),
  }

  Exchange { state, prefix, topology }
}

pub fn Exchange.is_settled(self) -> Bool {
  claim result == not @state.is_waiting.has(true)

  @state.waiting_count == 0
}

// Runs the sender's export program on its present choice. That gives its latest message, whether or
// not it has been read. None is a withdrawal.
pub fn Exchange.run_export(self, id: SessionId) -> Route? {
  spec session = @topology.sessions[id]
  claim result
    == if @state.is_cut[id] {
      none
    } else {
      announce(@topology.networks[session.from], @prefix, session, @state.choices[session.from])
    }

  @state.run_export(@topology.value, @prefix, id)
}

fn State.run_export(self, topology: Topology, prefix: addr.Net, id: SessionId) -> Route? {
  if @is_cut[id] { return none }

  session = topology.sessions[id]
  announce(topology.networks[session.from], prefix, session, @choices[session.from])
}

// Returns the sessions that have a message waiting.
pub fn Exchange.waiting(self) -> List<SessionId> {
  claim is_ascending(result) and lists_exactly(result, @state.is_waiting)

  var waiting = List<SessionId>()
  for id, is_waiting in @state.is_waiting {
    if is_waiting { waiting.push(id) }
  }

  waiting
}

// Returns the sessions that have joined the waiting ones.
pub fn Exchange.apply(edit self, change: Change) -> List<SessionId> {
  claim has_applied(old self, change, self) and have_joined(result, old @state, @state)

  match change {
    :origin(network, _, is_origin) => @set_origin(network, is_origin)
    :link(a, b, is_cut) => {
      var sent = List<SessionId>()
      for id in @topology.value.sessions_of_link(a, b) {
        if @set_cut(id, is_cut) { sent.push(id) }
      }

      sent
    }
  }
}

// Returns the sessions that have joined the waiting ones.
pub fn Exchange.set_origin(edit self, network: NetworkId, is_origin: Bool) -> List<SessionId> {
  claim @state.is_origin == (old @state.is_origin).with_item_at(network, is_origin)
  claim @state.is_cut == old @state.is_cut
  claim @state.choices == (old @state.choices).with_item_at(network, @state.choices[network])
  claim has_read_nothing(old self, self) and have_joined(result, old @state, @state)

  var sent = List<SessionId>()
  @state.is_origin[network] = is_origin
  @state.reconsider(@topology.value, @prefix, network, :all_offers, edit sent)
  sent
}

// A cut reaches the receiver as a withdrawal, which waits its turn like any other message. Returns
// whether the session has joined the waiting ones.
fn Exchange.set_cut(edit self, id: SessionId, is_cut: Bool) -> Bool {
  claim @state.is_cut == (old @state.is_cut).with_item_at(id, is_cut)
  claim @state.is_origin == old @state.is_origin and @state.choices == old @state.choices
  claim has_read_nothing(old self, self)
  claim @state.is_waiting == (old @state.is_waiting).with_item_at(id, @state.is_waiting[id])
  claim result == (@state.is_waiting[id] and not (old @state.is_waiting)[id])

  @state.is_cut[id] = is_cut
  @state.speak(@topology.value, @prefix, id)
}

// Delivers these sessions' messages together, and then lets their receivers choose and announce, in
// declaration order. Returns the sessions that have joined the waiting ones.
pub fn Exchange.deliver(edit self, batch: [SessionId]) -> List<SessionId> {
  claim has_delivered(old self, batch, @state)

  // A network that reads nothing keeps its choice.
  claim every network, choice in @state.choices {
    choice == (old @state.choices)[network] or is_reader(@topology.value, batch, network)
  }

  // They're listed by sender, and then by receiver.
  claim is_ascending(result) and every id in result { id < @topology.sessions.size }
  claim every id, is_waiting in @state.is_waiting {
    result.has(id) == (is_waiting and (batch.has(id) or not (old @state.is_waiting)[id]))
  }

  var receivers = List<NetworkId>(), sent = List<SessionId>()

  // One search serves the whole batch. It has to be full if any offer beats its receiver's choice.
  var search: Search = :ties_first
  for id in batch {
    // Only a network whose offers have changed has to choose again.
    invariant every network in 0..@topology.networks.size {
      has_chosen(@state, @topology.value, network) or receivers.has(network)
    }

    invariant search is :all_offers or every network in 0..@topology.networks.size {
      is_unbeaten(@state, @topology.value, network)
    }

    invariant has_told_all(@state, @topology.value, @prefix)

    if not @state.receive(@topology.value, @prefix, id) { continue }

    receiver = @topology.sessions[id].to
    receivers.push(receiver)
    if @state.offers[id] is some(offer)
        and @state.choices[receiver] is :learned(chosen)
        and offer.advantage_over(chosen) is not none {
      search = :all_offers
    }
  }

  receivers.sort()
  receivers.dedup()
  prove is_ascending(receivers)
  prove every network in receivers { is_reader(@topology.value, batch, network) }
  spec read = @state
  prove has_delivered(old self, batch, read)
  for at, network in receivers {
    invariant every other in 0..@topology.networks.size {
      has_chosen(@state, @topology.value, other) or receivers[at..].has(other)
    }

    // Each network speaks only once, so no message is changed and then changed back.
    invariant every other, choice in @state.choices {
      choice == read.choices[other] or (at > 0 and other <= receivers[at - 1])
    }

    @state.reconsider(@topology.value, @prefix, network, search, edit sent)
  }

  sent
}

// Returns whether the message changed the receiver's offer.
fn State.receive(edit self, topology: Topology, prefix: addr.Net, id: SessionId) -> Bool {
  require @is_waiting[id]
  proved require is_sound(self, topology, prefix) and has_told_all(self, topology, prefix)
  claim is_sound(self, topology, prefix)
  claim @is_origin == old @is_origin and @is_cut == old @is_cut
  claim @choices == old @choices
  claim @messages
    == (old @messages).with_item_at(id, :written((old self).run_export(topology, prefix, id)))
  claim @is_waiting == (old @is_waiting).with_item_at(id, false)
  claim @offers == (old @offers).with_item_at(id, @offers[id])
  claim result or @offers == old @offers
  claim every network in 0..topology.networks.size {
    if has_chosen(old self, topology, network)
        and not (result and network == topology.sessions[id].to) {
      has_chosen(self, topology, network)
    }
  }

  offer = @read_message(topology, prefix, id)
  if offer == @offers[id] { return false }
  @offers[id] = offer
  true
}

fn State.reconsider(
  edit self,
  topology: Topology,
  prefix: addr.Net,
  network: NetworkId,
  search: Search,
  edit sent: List<SessionId>,
) {
  proved require is_sound(self, topology, prefix) and has_told_all(self, topology, prefix)
  proved require search is :all_offers or is_unbeaten(self, topology, network)
  proved require is_ascending(sent)
  proved require every id in sent {
    id < topology.sessions.size and topology.sessions[id].from < network
  }

  claim is_sound(self, topology, prefix) and has_told_all(self, topology, prefix)
  claim has_chosen(self, topology, network)
  claim @is_origin == old @is_origin and @is_cut == old @is_cut
  claim @offers == old @offers
  claim @choices == (old @choices).with_item_at(network, @choices[network])
  claim every id in 0..topology.sessions.size {
    is_new = @run_export(topology, prefix, id) != (old self).run_export(topology, prefix, id)
    @is_waiting[id] == ((old @is_waiting)[id] or is_new)
  }

  // `sent` gains the sessions that have joined the waiting ones, and stays in order.
  claim is_ascending(sent)
  claim every id in sent {
    id < topology.sessions.size and topology.sessions[id].from <= network
  }

  claim every id in 0..topology.sessions.size {
    sent.has(id) == ((old sent).has(id) or (@is_waiting[id] and not (old @is_waiting)[id]))
  }

  choice = @best_choice(topology, prefix, network, search)
  if choice == @choices[network] { return }

  @choices[network] = choice
  @speak_to_all(topology, prefix, network, edit sent)
}

fn State.best_choice(
  self,
  topology: Topology,
  prefix: addr.Net,
  network: NetworkId,
  search: Search,
) -> Choice {
  proved require is_sound(self, topology, prefix)
    and (search is :all_offers or is_unbeaten(self, topology, network))
  claim is_best(result, @is_origin[network], topology.incoming[network], @offers)

  incoming = topology.incoming[network]
  if search is :ties_first
      and @choices[network] is :learned(earlier)
      and choose_in_tie(earlier, incoming, topology.sessions, @offers) is some(offer) {
    return :learned(offer)
  }

  choose(@is_origin[network], incoming, @offers)
}
