// Why it's enough to try one address of each region, among the prefixes that overlap.
part of expectations

// What's been found of a sender in these regions is its first offense there, if it has any.
spec fn is_first(
  found: Offense?,
  sender: NetworkId,
  expectation: Expectation,
  searched: [Region],
  histories: [Frozen<History>],
  point: Int,
) -> Bool {
  (if found is some(offense) {
    offense.sender == sender
      and is_real(offense, expectation, routings_for(histories, point, offense.address))
      and any region in searched { region.start == offense.address }
  })
    and every region in searched {
      if offends(expectation, routings_for(histories, point, region.start), sender) {
        found is some(offense) and not region.start.is_before(offense.address)
      }
    }
}

// It's the offense of this one packet, or none if it doesn't offend.
spec fn is_finding(
  found: Offense?,
  expectation: Expectation,
  routings: [Frozen<Routing>],
  sender: NetworkId,
  address: Addr,
) -> Bool {
  offense = found else return not offends(expectation, routings, sender)
  offense.sender == sender
    and offense.address == address
    and is_real(offense, expectation, routings)
}

// What's true of each region's start is true of every address.
proof fn regions_suffice(
  found: Offense?,
  sender: NetworkId,
  expectation: Expectation,
  all_regions: [Region],
  histories: [Frozen<History>],
  point: Int,
) {
  spec prefixes = histories.map(it => it.prefix)

  require regions.is_split(all_regions, expectation.prefix, prefixes)
  require is_first(found, sender, expectation, all_regions, histories, point)

  claim if found is some(offense) {
    is_lowest(offense, expectation, histories, point)
  } else {
    is_innocent(expectation, histories, point, sender)
  }

  prove every address: Addr {
    if expectation.prefix.contains_exact(address)
        and offends(expectation, routings_for(histories, point, address), sender) {
      found is some(offense) and not address.is_before(offense.address)
    }
  } by {
    if all_regions.first_where(it => regions.stands_for(it.start, address, prefixes))
        is some(region) {
      same_routings(histories, point, region.start, address)
    }
  }
}

proof fn same_routings(histories: [Frozen<History>], point: Int, start: Addr, address: Addr) {
  require regions.stands_for(start, address, histories.map(it => it.prefix))
  claim routings_for(histories, point, start) == routings_for(histories, point, address)
}

// A region's indexes pick out just the routings for its address.
proof fn by_index(histories: [Frozen<History>], point: Int, address: Addr) {
  spec indexes = containing(histories.map(it => it.prefix), address)
  spec routings = routings_for(histories, point, address)
  claim routings.size == indexes.size
    and every at, index in indexes { routings[at] == routing_at(histories[index].value, point) }

  if histories.size > 0 { by_index(histories[..histories.size - 1], point, address) }
}

// A prefix that doesn't overlap the block has no say in where its packets go.
proof fn related_suffice(histories: [Frozen<History>], block: Net, point: Int) {
  spec related = histories.filter(it => it.prefix.overlaps(block))
  claim every address: Addr {
    if block.contains_exact(address) {
      routings_for(related, point, address) == routings_for(histories, point, address)
    }
  }
}

proof fn unsettled_among_related(histories: [Frozen<History>], block: Net, point: Int) {
  spec related = histories.filter(it => it.prefix.overlaps(block))
  claim unsettled_at(histories, point, block)
    == related.filter(it => not routing_at(it.value, point).is_settled).map(it => it.prefix)
}
