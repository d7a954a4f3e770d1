// Delivers an exchange's messages in the stated order, one step at a time.
import ./exchange { Exchange }
import ./queue { Queue }
import ./routes { NetworkId }
import ./scenario { Order }
import ./topology { SessionId }

pub type Schedule =
  | queue(Queue)
  | rounds
  | turns(Size, List<NetworkId>)  // the position of the next network that has something to read

// The whole state, which alone decides every later step. The schedule comes first because it's the
// quickest way to tell two states apart.
pub type Run { pub readonly schedule: Schedule, pub readonly exchange: Exchange }

pub fn Run.new(take exchange: Exchange, order: Order, turns: [NetworkId]) -> Run {
  schedule: Schedule = match order {
    :queue => {
      var queue = Queue(exchange.topology.sessions.size)
      for id in exchange.waiting() { queue.push(id) }
      :queue(queue)
    }
    :rounds => :rounds
    :turns => :turns(next_reader(exchange, turns, 0), turns)
  }

  Run { schedule, exchange }
}

// Returns the sessions whose messages the next step delivers.
pub fn Run.next_batch(self) -> List<SessionId> {
  require not @exchange.is_settled()

  match @schedule {
    :queue(queue) => [queue.first else panic("every waiting message is in the queue")]
    :rounds => @exchange.waiting()
    :turns(at, turns) =>
      @exchange.topology.incoming[turns[at]].filter(id => @exchange.state.is_waiting[id])
  }
}

// Returns the networks that read a message in the next step, in declaration order.
pub fn Run.next_readers(self) -> List<NetworkId> {
  var readers = @next_batch().map(id => @exchange.topology.sessions[id].to)
  readers.sort()
  readers.dedup()
  readers
}

// Returns the sessions that have a message waiting, oldest first if the order depends on that.
pub fn Run.waiting(self) -> List<SessionId> {
  if @schedule is :queue(queue) { queue.items() } else { @exchange.waiting() }
}

pub fn Run.step(edit self) {
  sent = @exchange.deliver(@next_batch())
  match edit @schedule {
    :queue(queue) => {
      queue.drop_first()
      for id in sent { queue.push(id) }
    }
    :rounds => {}
    :turns(at, turns) => at = next_reader(@exchange, turns, at + 1)
  }
}

// Goes round from `start` to the first network that has a message, or returns 0 if none has.
fn next_reader(exchange: Exchange, turns: [NetworkId], start: Size) -> Size {
  if exchange.is_settled() { return 0 }

  for skipped in 0..turns.size {
    at = (start + skipped) % turns.size
    if exchange.topology.incoming[turns[at]].any(id => exchange.state.is_waiting[id]) { return at }
  }

  panic("every network has a turn")
}
