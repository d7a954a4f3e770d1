// Patterns over paths, such as [A * B ?].
import ./routes { NetworkId }

pub type Element = network(NetworkId) | any_one | any_run

// Returns whether the pattern matches the whole path. After a mismatch only the latest `*` has to
// take one more network, so the time is at most the product of the two sizes.
pub fn matches(pattern: [Element], path: [NetworkId]) -> Bool {
  var element = 0, hop = 0
  var retry: (Int, Int)? = none
  while hop < path.size {
    next = pattern.get(element)
    if next is some(:any_run) {
      element += 1
      retry = (element, hop + 1)
    } else if next is some(:any_one) or (next is some(:network(id)) and id == path[hop]) {
      element += 1
      hop += 1
    } else {
      (element, hop) = retry else return false
      retry = (element, hop + 1)
    }
  }

  pattern[element..].all(rest => rest is :any_run)
}
