// What claims say of lists of ids.

pub spec fn is_ascending(ids: [Size]) -> Bool {
  every later in 0..ids.size {
    every earlier in 0..later { ids[earlier] < ids[later] }
  }
}

pub spec fn is_distinct(ids: [Size]) -> Bool {
  every later in 0..ids.size {
    every earlier in 0..later { ids[earlier] != ids[later] }
  }
}

// The list has the positions that are flagged, and no others.
pub spec fn lists_exactly(ids: [Size], flags: [Bool]) -> Bool {
  (every id in ids { id < flags.size }) and every id, flag in flags { ids.has(id) == flag }
}
