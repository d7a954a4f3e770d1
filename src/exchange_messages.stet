// How messages are sent and read. Most networks write each one at once, but a hub puts that off
// until the message is read. Its neighbors can't tell the difference.
part of exchange

pub type Message =
  | written(Route?)  // an announcement, or none for a withdrawal
  | put_off          // it's waiting, and will follow from the sender's choice when it's read

// A hub may replace all its waiting messages at nearly every step, so writing them is mostly
// wasted. But putting one off can take a second run of the export program, which made oscillations
// with long filters up to 40% slower. So it's only done where the waste would matter. With every
// message written, a withdrawal in a full mesh takes 0.03 s among 32 networks, but 12 s among 150.
// The exact limit is a judgment, and changes no report. The tests of hubs need their 33 neighbors
// to pass it.
const hub_threshold = 32

fn is_hub(topology: Topology, network: NetworkId) -> Bool {
  topology.outgoing[network].size > hub_threshold
}

// Tells each neighbor of the network's new choice, in declaration order.
fn State.speak_to_all(
  edit self,
  topology: Topology,
  prefix: addr.Net,
  network: NetworkId,
  edit sent: List<SessionId>,
) {
  proved require is_sound(self, topology, prefix)
  proved require every id, session in topology.sessions {
    session.from == network or has_told(self, topology, prefix, id)
  }

  proved require is_ascending(sent)
  proved require every id in sent {
    id < topology.sessions.size and topology.sessions[id].from < network
  }

  claim is_sound(self, topology, prefix) and has_told_all(self, topology, prefix)
  claim @is_origin == old @is_origin and @is_cut == old @is_cut
  claim @choices == old @choices and @offers == old @offers
  claim every id in 0..topology.sessions.size {
    @is_waiting[id] == ((old @is_waiting)[id] or not has_told(old self, topology, prefix, id))
  }

  // `sent` gains the sessions that have joined the waiting ones, and stays in order.
  claim is_ascending(sent)
  claim every id in sent {
    id < topology.sessions.size and topology.sessions[id].from <= network
  }

  claim every id in 0..topology.sessions.size {
    sent.has(id) == ((old sent).has(id) or (@is_waiting[id] and not (old @is_waiting)[id]))
  }

  if @has_put_off_all(topology, network) { return }

  spec was = self
  for at, id in topology.outgoing[network] {
    invariant every other in 0..topology.sessions.size {
      has_told(self, topology, prefix, other) or topology.outgoing[network][at..].has(other)
    }

    invariant every other in 0..topology.sessions.size {
      if topology.outgoing[network][..at].has(other) {
        @is_waiting[other] == (was.is_waiting[other] or not has_told(was, topology, prefix, other))
      } else {
        @is_waiting[other] == was.is_waiting[other] and @messages[other] == was.messages[other]
      }
    }

    invariant every other in sent {
      other < topology.sessions.size
        and (topology.sessions[other].from < network
          or (topology.sessions[other].from == network
            and at > 0
            and other <= topology.outgoing[network][at - 1]))
    }

    if @speak(topology, prefix, id) { sent.push(id) }
  }
}

// A network's outgoing sessions are numbered side by side, so this is much quicker than a loop.
fn State.has_put_off_all(self, topology: Topology, network: NetworkId) -> Bool {
  claim if result {
    every id in topology.outgoing[network] { is_put_off(self, topology, id) }
  }

  outgoing = topology.outgoing[network]
  is_hub(topology, network)
    and not @is_waiting[outgoing[0]..=outgoing[outgoing.size - 1]].has(false)
}

// Sends a message if the receiver has something new to hear. Returns whether the session has joined
// the waiting ones.
fn State.speak(edit self, topology: Topology, prefix: addr.Net, id: SessionId) -> Bool {
  proved require is_sound(self, topology, prefix)
  claim is_sound(self, topology, prefix) and has_told(self, topology, prefix, id)
  claim @is_origin == old @is_origin and @is_cut == old @is_cut
  claim @choices == old @choices and @offers == old @offers
  claim result == (not (old @is_waiting)[id] and not has_told(old self, topology, prefix, id))
  claim @is_waiting == (old @is_waiting).with_item_at(id, result or (old @is_waiting)[id])
  claim @messages == (old @messages).with_item_at(id, @messages[id])

  :written(latest) = @messages[id] else return false  // One that's put off is never out of date.
  if is_hub(topology, topology.sessions[id].from) {
    if not @has_news(topology, prefix, id, latest) { return false }
    @messages[id] = :put_off
  } else {
    message = @run_export(topology, prefix, id)
    if message == latest { return false }
    @messages[id] = :written(message)
    if @is_waiting[id] { return false }
  }

  @is_waiting[id] = true
  @waiting_count += 1
  true
}

fn State.has_news(
  self,
  topology: Topology,
  prefix: addr.Net,
  id: SessionId,
  latest: Route?,
) -> Bool {
  proved require is_sound(self, topology, prefix) and @messages[id] == :written(latest)
  claim result == (@run_export(topology, prefix, id) != latest)

  // No program can change a path, so there's no need to run one if the sender has left this one.
  if latest is some(route)
      and @choices[topology.sessions[id].from] is :learned(offer)
      and route.path[1..] != offer.route.path {
    return true
  }

  @run_export(topology, prefix, id) != latest
}

// Ends a message's wait, and returns what its receiver admits of it.
fn State.read_message(edit self, topology: Topology, prefix: addr.Net, id: SessionId) -> Offer? {
  @is_waiting[id] = false
  @waiting_count -= 1

  if @messages[id] is :put_off { @messages[id] = :written(@run_export(topology, prefix, id)) }
  :written(message) = @messages[id] else panic("it has just been written")
  session = topology.sessions[id]
  admit(topology.networks[session.to], prefix, session, message)
}
