// A queue of distinct sessions, as a linked list. Unlike a ring buffer, it has only one
// representation for any contents, so two runs that compare equal are the very same value. The
// proof that a repeat goes on forever relies on that.
import ./topology { SessionId }

pub type Queue {
  pub readonly first: SessionId? = none,
  last: SessionId? = none,
  behind: List<SessionId?>,  // for each session, the next one in the queue
}

pub fn Queue.new(session_count: Size) -> Queue {
  Queue { behind: List<SessionId?>.filled(session_count, none) }
}

pub fn Queue.items(self) -> List<SessionId> {
  var items = List<SessionId>(), next = @first
  while next is some(id) {
    items.push(id)
    next = @behind[id]
  }

  items
}

pub fn Queue.push(edit self, id: SessionId) {
  require @behind[id] is none and @last != id

  if @last is some(last) { @behind[last] = id } else { @first = id }
  @last = id
}

pub fn Queue.drop_first(edit self) {
  first = @first else panic("the queue isn't empty")
  @first = @behind[first].take()
  if @first is none { @last = none }
}
