// Patterns over paths, such as [A * B ?].
import ./routes { NetworkId }

pub type Element = network(NetworkId) | any_one | any_run

// Whether the pattern from `element` on matches all of the path from `hop` on.
pub spec fn fits(pattern: [Element], path: [NetworkId], element: Int, hop: Int) -> Bool {
  decreases max(pattern.size - element, 0) + max(path.size - hop, 0)

  next = pattern.get(element) else return hop == path.size
  has_more = 0 <= hop < path.size
  match next {
    :network(id) => has_more and path[hop] == id and fits(pattern, path, element + 1, hop + 1)
    :any_one => has_more and fits(pattern, path, element + 1, hop + 1)
    :any_run =>
      fits(pattern, path, element + 1, hop) or (has_more and fits(pattern, path, element, hop + 1))
  }
}

// Returns whether the pattern matches the whole path. After a mismatch only the latest `*` has to
// take one more network, so the time is at most the product of the two sizes.
pub fn matches(pattern: [Element], path: [NetworkId]) -> Bool {
  claim result == fits(pattern, path, 0, 0)

  var element = 0, hop = 0
  var retry: (Int, Int)? = none
  while hop < path.size {
    invariant 0 <= element <= pattern.size and 0 <= hop <= path.size
    invariant if retry is some((start, later)) {
      is_after_star(pattern, start, element) and 1 <= later and element - start == hop + 1 - later
    }

    invariant fits(pattern, path, 0, 0)
      == (fits(pattern, path, element, hop)
        or (retry is some((start, later))
          and later <= path.size
          and fits(pattern, path, start - 1, later)))

    next = pattern.get(element)
    if next is some(:any_run) {
      proof if retry is some((start, later)) {
        retrying_gains_nothing(pattern, path, start, element, later)
      }

      element += 1
      retry = (element, hop + 1)
    } else if next is some(:any_one) or (next is some(:network(id)) and id == path[hop]) {
      element += 1
      hop += 1
    } else {
      (element, hop) = retry else return false
      retry = (element, hop + 1)
    }
  }

  proof if retry is some((start, later)) {
    retrying_gains_nothing(pattern, path, start, element, later)
  }

  proof only_stars_match_nothing(pattern, path, element)
  pattern[element..].all(rest => rest is :any_run)
}

// There's a `*` just before `start`, and no other from there to `end`.
spec fn is_after_star(pattern: [Element], start: Int, end: Int) -> Bool {
  1 <= start <= end <= pattern.size
    and pattern[start - 1] is :any_run
    and every at in start..end { pattern[at] is not :any_run }
}

// Whatever a `*` takes, the elements after it still need their hops, and the next `*` can take the
// same instead.
proof fn retrying_gains_nothing(
  pattern: [Element],
  path: [NetworkId],
  start: Int,
  end: Int,
  hop: Int,
) {
  require is_after_star(pattern, start, end) and hop >= 0
  claim if hop <= path.size and fits(pattern, path, start - 1, hop) {
    hop + end - start <= path.size
      and if pattern.get(end) is some(:any_run) { fits(pattern, path, end, hop + end - start) }
  }

  decreases max(path.size - hop, 0)

  if hop <= path.size { takes_one_each(pattern, path, start, end, hop) }
  if hop < path.size { retrying_gains_nothing(pattern, path, start, end, hop + 1) }
}

proof fn takes_one_each(pattern: [Element], path: [NetworkId], start: Int, end: Int, hop: Int) {
  require 0 <= start <= end <= pattern.size and 0 <= hop <= path.size
  require every at in start..end { pattern[at] is not :any_run }
  claim if fits(pattern, path, start, hop) {
    hop + end - start <= path.size and fits(pattern, path, end, hop + end - start)
  }

  decreases end - start

  if start < end and hop < path.size { takes_one_each(pattern, path, start + 1, end, hop + 1) }
}

proof fn only_stars_match_nothing(pattern: [Element], path: [NetworkId], element: Int) {
  require 0 <= element <= pattern.size
  claim fits(pattern, path, element, path.size) == pattern[element..].all(rest => rest is :any_run)
  decreases pattern.size - element

  if element < pattern.size { only_stars_match_nothing(pattern, path, element + 1) }
}
