// What networks tell each other about a prefix.

// Networks are numbered in the order that the file declares them.
pub type NetworkId = Size

// What a neighbor is to a network. A plain link has no business relationship.
pub type Role = customer | peer | provider | plain

pub data Neighbor { id: NetworkId, role: Role }

pub const default_preference: u32 = 100

pub data Route {
  path: List<NetworkId>,                 // from the announcing network to the origin
  padding: i128 = 0,                     // the hops that `prepend` has added, which can pass 2^63
  tags: List<Text> = [],                 // sorted, so that equal sets of tags compare equal
  preference: u32 = default_preference,  // private to one network
}

pub fn Route.length(self) -> i128 { @path.size + @padding }

pub fn Route.add_tag(edit self, tag: Str) {
  if not @tags.has(tag) {
    @tags.insert(@tags.partition_point(other => other < tag), tag)
  }
}

pub fn Route.remove_tag(edit self, tag: Str) { @tags.retain(other => other != tag) }

test "tags form a set, whatever order they're attached in" {
  var route = Route { path: [] }
  for tag in ["b", "c", "a", "b"] { route.add_tag(tag) }
  expect route.tags == ["a", "b", "c"]

  for tag in ["b", "missing"] { route.remove_tag(tag) }
  expect route.tags == ["a", "c"]
}
