// Delivers an exchange's messages in the stated order, one step at a time.
import ./exchange { Exchange, has_applied, has_delivered, is_reader }
import ./lists { is_ascending, is_distinct, lists_exactly }
import ./queue { Queue }
import ./routes { NetworkId }
import ./scenario { Change, Order }
import ./topology { SessionId }

pub type Schedule =
  | queue(Queue)
  | rounds(List<SessionId>)       // the waiting messages, so that a step needn't search for them
  | turns(Size, List<NetworkId>)  // the position of the next network that has something to read

// The whole state, which alone decides every later step. The schedule comes first because it's the
// quickest way to tell two states apart.
pub type Run { pub readonly schedule: Schedule, pub readonly exchange: Exchange }
  // The queue holds exactly the waiting messages, once each.
  claim if @schedule is :queue(queue) {
    is_distinct(queue.contents()) and lists_exactly(queue.contents(), @exchange.state.is_waiting)
  }

  claim if @schedule is :rounds(ids) {
    is_ascending(ids) and lists_exactly(ids, @exchange.state.is_waiting)
  }

  // No turn is spent on a network that has nothing to read.
  claim if @schedule is :turns(at, turns) {
    @exchange.is_settled() or (at < turns.size and has_message(@exchange, turns[at]))
  }

pub spec fn has_message(exchange: Exchange, network: NetworkId) -> Bool {
  any id, session in exchange.topology.sessions {
    session.to == network and exchange.state.is_waiting[id]
  }
}

// Going round from `start`, the turn at `at` is the first whose network has a message.
pub spec fn is_next_turn(exchange: Exchange, turns: [NetworkId], start: Int, at: Int) -> Bool {
  0 <= at < turns.size and has_message(exchange, turns[at]) and every other, network in turns {
    is_skipped = if start <= at { start <= other < at } else { start <= other or other < at }
    not (is_skipped and has_message(exchange, network))
  }
}

// Whether the stated order has the next step deliver this session's message.
pub spec fn is_due(run: Run, id: SessionId) -> Bool {
  run.exchange.state.is_waiting[id] and match run.schedule {
    :queue(queue) => queue.contents().first() == id
    :rounds(_) => true
    :turns(at, turns) => turns.get(at) == run.exchange.topology.sessions[id].to
  }
}

pub fn Run.new(take exchange: Exchange, order: Order, turns: [NetworkId]) -> Run {
  claim result.exchange == old exchange
  claim match result.schedule {
    :queue(queue) => order == :queue and is_ascending(queue.contents())
    :rounds(_) => order == :rounds
    :turns(at, kept) => order == :turns
      and kept == turns
      and (result.exchange.is_settled() or is_next_turn(result.exchange, turns, 0, at))
  }

  schedule: Schedule = match order {
    :queue => {
      var queue = Queue(exchange.topology.sessions.size)
      queue.push_all(exchange.waiting())
      :queue(queue)
    }
    :rounds => :rounds(exchange.waiting())
    :turns => :turns(next_reader(exchange, turns, 0), turns)
  }

  Run { schedule, exchange }
}

// Starts a settled run again, with the news of an event.
pub fn Run.apply(edit self, change: Change) {
  require @exchange.is_settled()
  claim has_applied(old @exchange, change, @exchange)

  // The order is the same, and starts afresh as it does in a new run.
  claim match old @schedule {
    :queue(_) => @schedule is :queue(queue) and is_ascending(queue.contents())
    :rounds(_) => @schedule is :rounds(_)
    :turns(_, turns) => @schedule is :turns(at, kept)
      and kept == turns
      and (@exchange.is_settled() or is_next_turn(@exchange, turns, 0, at))
  }

  sent = @exchange.apply(change)
  match edit @schedule {
    :queue(queue) => {
      prove queue.contents().size == 0 by {
        no_flags_no_ids(queue.contents(), old @exchange.state.is_waiting)
      }

      queue.push_all(sent)
    }
    :rounds(ids) => ids = sent
    :turns(at, turns) => at = next_reader(@exchange, turns, 0)
  }
}

// Returns the sessions whose messages the next step delivers.
pub fn Run.next_batch(self) -> List<SessionId> {
  require not @exchange.is_settled()
  claim result.size > 0 and is_ascending(result)
  claim every id in result { id < @exchange.topology.sessions.size }
  claim every id in 0..@exchange.topology.sessions.size { result.has(id) == is_due(self, id) }

  match @schedule {
    :queue(queue) => [queue.first else panic("every waiting message is in the queue")]
    :rounds(ids) => ids
    :turns(at, turns) =>
      @exchange.topology.incoming[turns[at]].filter(id => @exchange.state.is_waiting[id])
  }
}

// Returns the networks that read a message in the next step, in declaration order.
pub fn Run.next_readers(self) -> List<NetworkId> {
  claim every network in 0..@exchange.topology.networks.size {
    result.has(network) == is_reader(@exchange.topology.value, @next_batch(), network)
  }

  var readers = @next_batch().map(id => @exchange.topology.sessions[id].to)
  readers.sort()
  readers.dedup()
  readers
}

// Returns the sessions that have a message waiting, oldest first if the order depends on that.
pub fn Run.waiting(self) -> List<SessionId> {
  claim is_distinct(result) and lists_exactly(result, @exchange.state.is_waiting)
  claim if @schedule is :queue(queue) { result == queue.contents() }

  if @schedule is :queue(queue) { queue.items() } else { @exchange.waiting() }
}

pub fn Run.step(edit self) {
  claim has_delivered(old @exchange, (old self).next_batch(), @exchange.state)
  claim @exchange.topology == old @exchange.topology and @exchange.prefix == old @exchange.prefix
  claim every network, choice in @exchange.state.choices {
    choice == (old @exchange.state.choices)[network]
      or is_reader(@exchange.topology.value, (old self).next_batch(), network)
  }

  // The rest of a queue keeps its order, and new messages go behind it. A turn passes to the next
  // network that has a message.
  claim match old @schedule {
    :queue(was) => @schedule is :queue(now)
      and was.contents().size > 0
      and was.contents()[1..].is_prefix_of(now.contents())
      and is_ascending(now.contents()[was.contents().size - 1..])
    :rounds(_) => @schedule is :rounds(_)
    :turns(was, turns) => @schedule is :turns(now, kept)
      and kept == turns
      and (@exchange.is_settled() or is_next_turn(@exchange, turns, was + 1, now))
  }

  sent = @exchange.deliver(@next_batch())
  match edit @schedule {
    :queue(queue) => {
      queue.drop_first()
      queue.push_all(sent)
    }
    :rounds(ids) => ids = sent
    :turns(at, turns) => at = next_reader(@exchange, turns, at + 1)
  }
}

// Takes a step, and returns the networks that have changed their choice, in declaration order.
pub fn Run.step_and_compare(edit self) -> List<NetworkId> {
  claim every network, choice in @exchange.state.choices {
    result.has(network) == (choice != (old @exchange.state.choices)[network])
  }

  earlier = @next_readers().map(id => (id, @exchange.state.choices[id]))
  @step()
  earlier.filter(((id, choice)) => @exchange.state.choices[id] != choice).map(it => it.0)
}

// Goes round from `start` to the first network that has a message, or returns 0 if none has.
fn next_reader(exchange: Exchange, turns: [NetworkId], start: Size) -> Size {
  proved require exchange.is_settled() or start <= turns.size
  claim exchange.is_settled() or is_next_turn(exchange, turns, start, result)

  if exchange.is_settled() { return 0 }

  for skipped in 0..turns.size {
    invariant every other, network in turns {
      is_skipped = start <= other < start + skipped or other < start + skipped - turns.size
      not (is_skipped and has_message(exchange, network))
    }

    at = (start + skipped) % turns.size
    if exchange.topology.incoming[turns[at]].any(id => exchange.state.is_waiting[id]) { return at }
  }

  panic("every network has a turn")
}

proof fn no_flags_no_ids(ids: [SessionId], flags: [Bool]) {
  require lists_exactly(ids, flags) and not flags.has(true)
  claim ids.size == 0

  if ids.size > 0 { prove ids.has(ids[0]) and flags[ids[0]] }
}
