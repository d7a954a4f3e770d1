// A queue of distinct sessions, as a linked list. Unlike a ring buffer, it has only one
// representation for any contents, so two runs that compare equal are the very same value. The
// proof that a repeat goes on forever relies on that.
import ./lists { is_distinct }
import ./topology { SessionId }

pub type Queue {
  pub readonly first: SessionId? = none,
  last: SessionId? = none,
  size: Size = 0,
  behind: List<SessionId?>,  // for each session, the next one in the queue
}
  claim is_linked(chain(@behind, @first, @size), @first, @last, @size, @behind)

// What's in the queue, oldest first. This can't be a proof-only field, since runs are compared.
pub spec fn Queue.contents(self) -> [SessionId] { chain(@behind, @first, @size) }

spec fn chain(behind: [SessionId?], next: SessionId?, count: Int) -> [SessionId] {
  decreases max(count, 0)

  id = next else return []
  if count <= 0 or id >= behind.size { [] } else { [id] + chain(behind, behind[id], count - 1) }
}

// The links lead through exactly these sessions, once each.
spec fn is_linked(
  ids: [SessionId],
  first: SessionId?,
  last: SessionId?,
  size: Int,
  behind: [SessionId?],
) -> Bool {
  first == ids.first()
    and last == ids.last()
    and size == ids.size
    and is_distinct(ids)
    and (every at, id in ids { id < behind.size and behind[id] == ids.get(at + 1) })
    and every id, next in behind { next is none or ids.has(id) }
}

pub fn Queue.new(session_count: Size) -> Queue {
  claim result.contents() == []

  Queue { behind: List<SessionId?>.filled(session_count, none) }
}

pub fn Queue.items(self) -> List<SessionId> {
  claim result == @contents()

  var items = List<SessionId>(), next = @first
  while next is some(id) {
    invariant items.is_prefix_of(@contents()) and next == @contents().get(items.size)

    items.push(id)
    next = @behind[id]
  }

  items
}

pub fn Queue.push(edit self, id: SessionId) {
  require @behind[id] is none and @last != id
  claim @contents() == (old self).contents() + [id]

  spec ids = @contents() + [id]
  if @last is some(last) { @behind[last] = id } else { @first = id }
  @last = id
  @size += 1
  prove is_linked(ids, @first, @last, @size, @behind)
  proof links_lead_through(ids, @behind, 0)
}

pub fn Queue.push_all(edit self, ids: [SessionId]) {
  claim @contents() == (old self).contents() + ids

  for id in ids { @push(id) }
}

pub fn Queue.drop_first(edit self) {
  claim (old self).contents().size > 0 and @contents() == (old self).contents()[1..]

  first = @first else panic("the queue isn't empty")
  spec ids = @contents()[1..]
  @first = @behind[first].take()
  if @first is none { @last = none }
  @size -= 1
  proof links_lead_through(ids, @behind, 0)
}

proof fn links_lead_through(ids: [SessionId], behind: [SessionId?], start: Int) {
  require 0 <= start <= ids.size
  require every at, id in ids { id < behind.size and behind[id] == ids.get(at + 1) }
  claim chain(behind, ids.get(start), ids.size - start) == ids[start..]
  decreases ids.size - start

  if start < ids.size { links_lead_through(ids, behind, start + 1) }
}
