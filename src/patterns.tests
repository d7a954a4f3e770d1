fn matches_slowly(pattern: [Element], path: [NetworkId]) -> Bool {
  first = pattern.first() else return path.is_empty()
  match first {
    :network(id) => path.first() == id and matches_slowly(pattern[1..], path[1..])
    :any_one => not path.is_empty() and matches_slowly(pattern[1..], path[1..])
    :any_run => matches_slowly(pattern[1..], path)
      or (not path.is_empty() and matches_slowly(pattern, path[1..]))
  }
}

// Returns the list with this number, counting from the empty one through ever longer ones.
fn numbered_list<T: Copy + Owned>(number: Int, alphabet: [T]) -> List<T> {
  var list = List<T>(), rest = number
  while rest > 0 {
    list.push(alphabet[(rest - 1) % alphabet.size])
    rest = (rest - 1) / alphabet.size
  }

  list
}

test "every pattern of up to five elements agrees with plain backtracking" {
  elements: List<Element> = [:network(0), :network(1), :any_one, :any_run]
  networks: List<NetworkId> = [0, 1]
  for pattern_number in 0..1365 {
    pattern = numbered_list(pattern_number, elements)
    for path_number in 0..127 {
      path = numbered_list(path_number, networks)
      expect matches(pattern, path) == matches_slowly(pattern, path)
    }
  }
}

test "many stars don't take exponential time" {
  pattern = List.filled(50, Element.any_run) + [:network(1)]
  expect not matches(pattern, List.filled(1000, NetworkId(0)))
}
