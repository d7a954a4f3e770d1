// What it means for an expectation to hold, said of every address and not of regions.
part of expectations

// The routings at this point of the prefixes that contain the address.
pub spec fn routings_for(
  histories: [Frozen<History>],
  point: Int,
  address: Addr,
) -> [Frozen<Routing>] {
  histories.filter(it => it.prefix.contains_exact(address)).map(it => routing_at(it.value, point))
}

// The prefixes that equal, contain or lie inside the block, and haven't settled at this point.
pub spec fn unsettled_at(histories: [Frozen<History>], point: Int, block: Net) -> [Net] {
  histories
    .filter(it => {
      (it.prefix.contains_net(block) or block.contains_net(it.prefix))
        and not routing_at(it.value, point).is_settled
    })
    .map(it => it.prefix)
}

pub spec fn is_sender(expectation: Expectation, network_count: Int, network: Int) -> Bool {
  if expectation.senders is some(listed) {
    any sender in listed { sender == network }
  } else {
    0 <= network < network_count
  }
}

// Whether the sender's packet doesn't fit or, with `not`, does.
pub spec fn offends(
  expectation: Expectation,
  routings: [Frozen<Routing>],
  sender: NetworkId,
) -> Bool {
  is_fitting(expectation, trip_from(routings, sender)) == expectation.is_negated
}

pub spec fn is_fitting(expectation: Expectation, trip: [NetworkId]) -> Bool {
  trip.size > 0
    and (if expectation.at is some(network) { trip[trip.size - 1] == network })
    and if expectation.via is some(network) {
      any step in 1..trip.size - 1 { trip[step] == network }
    }
}

// Whether none of the sender's packets to the expectation's prefix offends.
pub spec fn is_innocent(
  expectation: Expectation,
  histories: [Frozen<History>],
  point: Int,
  sender: NetworkId,
) -> Bool {
  every address: Addr {
    if expectation.prefix.contains_exact(address) {
      not offends(expectation, routings_for(histories, point, address), sender)
    }
  }
}

pub spec fn holds_at(
  expectation: Expectation,
  network_count: Int,
  histories: [Frozen<History>],
  point: Int,
) -> Bool {
  unsettled_at(histories, point, expectation.prefix).size == 0 and every sender: NetworkId {
    if is_sender(expectation, network_count, sender) {
      is_innocent(expectation, histories, point, sender)
    }
  }
}

// The packet really makes these visits, with these prefixes, and really offends.
pub spec fn is_real(
  offense: Offense,
  expectation: Expectation,
  routings: [Frozen<Routing>],
) -> Bool {
  expectation.prefix.contains_exact(offense.address)
    and offends(expectation, routings, offense.sender)
    and offense.visits.map(visit => visit.network) == trip_from(routings, offense.sender)
    and every visit in offense.visits {
      used_at(routings, visit.network) is some(used) and visit.prefix == routings[used].prefix
    }
}

pub spec fn is_lowest(
  offense: Offense,
  expectation: Expectation,
  histories: [Frozen<History>],
  point: Int,
) -> Bool {
  every address: Addr {
    if expectation.prefix.contains_exact(address) and address.is_before(offense.address) {
      not offends(expectation, routings_for(histories, point, address), offense.sender)
    }
  }
}

// Each is a sender's lowest offense, and no sender that offends is left out.
pub spec fn are_the_offenses(
  offenses: [Offense],
  expectation: Expectation,
  network_count: Int,
  histories: [Frozen<History>],
  point: Int,
) -> Bool {
  (every offense in offenses {
    is_sender(expectation, network_count, offense.sender)
      and is_real(offense, expectation, routings_for(histories, point, offense.address))
      and is_lowest(offense, expectation, histories, point)
  })
    and every sender: NetworkId {
      if is_sender(expectation, network_count, sender) {
        is_innocent(expectation, histories, point, sender)
          or any offense in offenses { offense.sender == sender }
      }
    }
}
