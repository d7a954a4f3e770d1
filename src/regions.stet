// Splits a block of addresses into regions. The same prefixes contain every address of a region, so
// a packet to its first address stands for them all.
import addr { Addr, Net }

// It runs up to the next region's start. `prefixes` has the indexes of those that contain it.
pub data Region { start: Addr, prefixes: List<Size> }

// The indexes of the prefixes that contain the address, in order.
pub spec fn containing(prefixes: [Net], address: Addr) -> [Int] {
  claim every index in result { 0 <= index < prefixes.size }

  last = prefixes.last() else return []
  earlier = containing(prefixes[..prefixes.size - 1], address)
  if last.contains_exact(address) { earlier + [prefixes.size - 1] } else { earlier }
}

// Whether `start` is no higher than the address, and in just the same prefixes.
pub spec fn stands_for(start: Addr, address: Addr, prefixes: [Net]) -> Bool {
  not address.is_before(start) and every prefix in prefixes {
    prefix.contains_exact(start) == prefix.contains_exact(address)
  }
}

spec fn is_rising(starts: [Addr]) -> Bool {
  every later in 0..starts.size {
    every earlier in 0..later { not starts[later].is_before(starts[earlier]) }
  }
}

// The regions are in the block, from lowest to highest, and none of its addresses is left out.
pub spec fn is_split(regions: [Region], block: Net, prefixes: [Net]) -> Bool {
  (every region in regions {
    block.contains_exact(region.start) and region.prefixes == containing(prefixes, region.start)
  })
    and (every later in 0..regions.size {
      every earlier in 0..later { not regions[later].start.is_before(regions[earlier].start) }
    })
    and every address: Addr {
      if block.contains_exact(address) {
        any region in regions { stands_for(region.start, address, prefixes) }
      }
    }
}

pub fn split(block: Net, prefixes: [Net]) -> List<Region> {
  claim is_split(result, block, prefixes)

  starts = region_starts(block, prefixes)
  var regions = starts.map(start => Region { start, prefixes: [] })
  for index, prefix in prefixes {
    invariant regions.size == starts.size and every at, region in regions {
      region.start == starts[at] and region.prefixes == containing(prefixes[..index], starts[at])
    }

    (from, to) = span(starts, prefix)
    for at in from..to { regions[at].prefixes.push(index) }
  }

  regions
}

// Returns the range of the starts that the prefix contains.
fn span(starts: [Addr], prefix: Net) -> (Size, Size) {
  proved require is_rising(starts)
  claim result.0 <= result.1 <= starts.size
  claim every at, start in starts { (result.0 <= at < result.1) == prefix.contains_exact(start) }

  prove every start in starts {
    prefix.contains_exact(start)
      == (prefix.contains_exact(prefix.first)
        and not start.is_before(prefix.first)
        and not prefix.last().is_before(start))
  } by {
    is_a_range(prefix, start)
  }

  from = starts.partition_point(start => start.is_before(prefix.first))
  (from, from + starts[from..].partition_point(start => prefix.contains_exact(start)))
}

// A region starts where the block does, wherever a prefix does, and just after a prefix ends.
fn region_starts(block: Net, prefixes: [Net]) -> List<Addr> {
  claim is_rising(result) and every start in result { block.contains_exact(start) }
  claim every address: Addr {
    if block.contains_exact(address) {
      any start in result { stands_for(start, address, prefixes) }
    }
  } by {
    nearest_start(block, prefixes, result, address)
  }

  var starts: List<Addr> = [block.first]
  for at, prefix in prefixes {
    invariant has_every_edge(starts, block, prefixes[..at])

    starts.push(prefix.first)
    if prefix.last().next() is some(next) { starts.push(next) }
  }

  starts.retain(start => block.contains_exact(start))
  prove has_every_edge(starts, block, prefixes)
  starts.sort_with((a, b) => a.is_before(b))
  prove has_every_edge(starts, block, prefixes)
  prove is_rising(starts)
  starts.dedup()
  starts
}

spec fn has_every_edge(starts: [Addr], block: Net, prefixes: [Net]) -> Bool {
  (if block.contains_exact(block.first) { starts.has(block.first) }) and every prefix in prefixes {
    (if block.contains_exact(prefix.first) { starts.has(prefix.first) })
      and if prefix.last().next() is some(next) and block.contains_exact(next) { starts.has(next) }
  }
}

// No prefix starts or ends between an address and the nearest start below it.
proof fn nearest_start(block: Net, prefixes: [Net], starts: [Addr], address: Addr) {
  require is_rising(starts) and every start in starts { block.contains_exact(start) }
  require has_every_edge(starts, block, prefixes) and block.contains_exact(address)
  claim any start in starts { stands_for(start, address, prefixes) }

  if starts.last_where(start => not address.is_before(start)) is some(start) {
    prove every prefix in prefixes {
      prefix.contains_exact(start) == prefix.contains_exact(address)
    } by {
      no_edge_between(block, prefix, start, address)
    }
  }
}

proof fn no_edge_between(block: Net, prefix: Net, start: Addr, address: Addr) {
  require block.contains_exact(start)
    and block.contains_exact(address)
    and not address.is_before(start)
  claim prefix.contains_exact(start) == prefix.contains_exact(address)
    or (block.contains_exact(prefix.first)
      and start.is_before(prefix.first)
      and not address.is_before(prefix.first))
    or (prefix.last().next() is some(next)
      and block.contains_exact(next)
      and start.is_before(next)
      and not address.is_before(next))

  is_a_range(block, start)
  is_a_range(block, address)
  is_a_range(prefix, start)
  is_a_range(prefix, address)
  is_a_range(block, prefix.first)
  if prefix.last().next() is some(next) { is_a_range(block, next) }
}

// A prefix has the addresses from its first to its last. To the prover, it may also be malformed,
// and have none.
proof fn is_a_range(prefix: Net, address: Addr) {
  claim prefix.contains_exact(address)
      == (prefix.contains_exact(prefix.first)
        and not address.is_before(prefix.first)
        and not prefix.last().is_before(address)) by {
    cases prefix.prefix_length
  }
}
