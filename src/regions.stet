// Splits a block of addresses into regions. The same prefixes contain every address of a region, so
// a packet to its first address stands for them all.
import addr { Addr, Net }

// It runs up to the next region's start. `prefixes` has the indexes of those that contain it.
pub data Region { start: Addr, prefixes: List<Size> }

// Returns the regions from the lowest address to the highest.
pub fn split(block: Net, prefixes: [Net]) -> List<Region> {
  starts = region_starts(block, prefixes)
  var regions = starts.map(start => Region { start, prefixes: [] })
  for index, prefix in prefixes {
    if not prefix.overlaps(block) { continue }

    for at in starts.partition_point(start => start.is_before(prefix.first))..starts.size {
      if not prefix.contains_exact(starts[at]) { break }
      regions[at].prefixes.push(index)
    }
  }

  regions
}

// A region starts where the block does, wherever a prefix does, and just after a prefix ends.
fn region_starts(block: Net, prefixes: [Net]) -> List<Addr> {
  var starts: List<Addr> = [block.first]
  for prefix in prefixes {
    if not prefix.overlaps(block) { continue }

    if block.contains_exact(prefix.first) { starts.push(prefix.first) }
    if prefix.last().next() is some(next) and block.contains_exact(next) { starts.push(next) }
  }

  starts.sort_with((a, b) => a.is_before(b))
  starts.dedup()
  starts
}
