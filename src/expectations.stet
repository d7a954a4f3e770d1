// Decides whether packets go where an expectation says that they should.
part expectation_rules, expectation_proofs

import addr { Addr, Net }
import ./forwarding { Course, Routing, trip_from, used_at }
import ./history { History, routing_at }
import ./regions { Region, containing }
import ./routes { NetworkId }
import ./scenario { Expectation, Point, Scenario }

pub data Visit { network: NetworkId, prefix: Net }

// A packet that breaks an expectation. It has no visits if its sender has no route.
pub data Offense { sender: NetworkId, address: Addr, visits: List<Visit> }

pub type Judgment = holds | broken(Point, List<Offense>) | unknown(Point, unsettled: List<Net>)

// `histories` has every prefix that overlaps the expectation's, in the report's order.
pub fn judge(
  expectation: Expectation,
  scenario: Scenario,
  histories: [Frozen<History>],
) -> Judgment {
  spec count = scenario.topology.networks.size
  spec start = if expectation.timing is :once(point) { point } else { 0 }
  spec end = if expectation.timing is :once(point) { point } else { scenario.events.size }

  // It holds at each of its points, up to any that's reported.
  claim match result {
    :holds => every point in start..end + 1 { holds_at(expectation, count, histories, point) }
    :broken(stop, _) | :unknown(stop, _) => start <= stop <= end
      and every point in start..stop { holds_at(expectation, count, histories, point) }
  }

  claim if result is :unknown(point, unsettled) {
    unsettled.size > 0 and unsettled == unsettled_at(histories, point, expectation.prefix)
  }

  claim if result is :broken(point, offenses) {
    unsettled_at(histories, point, expectation.prefix).size == 0
      and offenses.size > 0
      and are_the_offenses(offenses, expectation, count, histories, point)
  }

  (first, last) = match expectation.timing {
    :once(point) => (point, point)
    :always => (0, scenario.events.size)
  }

  network_count = scenario.topology.networks.size
  related = histories.filter(history => history.prefix.overlaps(expectation.prefix))
  all_regions = regions.split(expectation.prefix, related.map(history => history.prefix))
  for point in first..last + 1 {
    invariant every earlier in first..point { holds_at(expectation, count, histories, earlier) }

    unsettled = find_unsettled(related, point)
    prove unsettled == unsettled_at(histories, point, expectation.prefix) by {
      unsettled_among_related(histories, expectation.prefix, point)
    }

    if not unsettled.is_empty() { return :unknown(point, unsettled) }

    prove if point > first { holds_at(expectation, count, histories, point - 1) }
    proof related_suffice(histories, expectation.prefix, point)
    proof related_suffice(histories, expectation.prefix, point - 1)
    offenses = offenses_at(expectation, all_regions, related, point, network_count, point > first)
    prove are_the_offenses(offenses, expectation, count, histories, point)
    if not offenses.is_empty() { return :broken(point, offenses) }
    prove holds_at(expectation, count, histories, point)
  }

  :holds
}

fn find_unsettled(histories: [Frozen<History>], point: Point) -> List<Net> {
  claim result
    == histories.filter(it => not routing_at(it.value, point).is_settled).map(it => it.prefix)

  histories.filter(history => not history.is_settled_at(point)).map(history => history.prefix)
}

// Returns each sender's lowest offense, if it has one. If the expectation has held at the point
// before, it still holds wherever no routing has changed.
fn offenses_at(
  expectation: Expectation,
  all_regions: [Region],
  histories: [Frozen<History>],
  point: Point,
  network_count: Size,
  has_held: Bool,
) -> List<Offense> {
  spec prefixes = histories.map(history => history.prefix)
  proved require regions.is_split(all_regions, expectation.prefix, prefixes)
  proved require every sender: NetworkId {
    if has_held and is_sender(expectation, network_count, sender) {
      is_innocent(expectation, histories, point - 1, sender)
    }
  }

  claim are_the_offenses(result, expectation, network_count, histories, point)

  senders = expectation.senders else List.filled_by(network_count, network => NetworkId(network))
  var found = List<Offense?>.filled(senders.size, none)
  for done, region in all_regions {
    invariant found.size == senders.size and every at, sender in senders {
      is_first(found[at], sender, expectation, all_regions[..done], histories, point)
    }

    spec routings = routings_for(histories, point, region.start)
    proof by_index(histories, point, region.start)
    if has_held and not region.prefixes.any(index => histories[index].changes_at(point)) {
      proof by_index(histories, point - 1, region.start)
      prove routings == routings_for(histories, point - 1, region.start)
      prove every sender in senders { not offends(expectation, routings, sender) }
      continue
    }

    course = Course(region.prefixes.map(index => histories[index].at(point)), network_count)
    prove course.routings == routings
    spec was = found
    for at, sender in senders {
      invariant found.size == senders.size and every other, network in senders {
        if other < at and was[other] is none {
          is_finding(found[other], expectation, routings, network, region.start)
        } else {
          found[other] == was[other]
        }
      }

      if found[at] is none {
        found[at] = try_packet(expectation, course, sender, region.start)
      }
    }
  }

  prove every at, sender in senders {
    if found[at] is some(offense) {
      is_lowest(offense, expectation, histories, point)
    } else {
      is_innocent(expectation, histories, point, sender)
    }
  } by {
    regions_suffice(found[at], sender, expectation, all_regions, histories, point)
  }

  offenses = found.filter_map(offense => offense)
  prove every offense in offenses {
    any at in 0..found.size { found[at] == offense }
  }

  prove every at, sender in senders {
    if found[at] is some(offense) { offenses.has(offense) and offense.sender == sender }
  }

  offenses
}

// Returns none if the packet does as it's expected to.
fn try_packet(
  expectation: Expectation,
  course: Course,
  sender: NetworkId,
  address: Addr,
) -> Offense? {
  proved require expectation.prefix.contains_exact(address)
  claim is_finding(result, expectation, course.routings, sender, address)

  trip = course.trip(sender)
  if fits(expectation, trip) != expectation.is_negated { return none }

  visits = trip.map(network => Visit { network, prefix: course.prefix_at(network) })
  Offense { sender, address, visits }
}

// A packet that visits any network arrives at the last. It passes through all but its trip's ends.
fn fits(expectation: Expectation, trip: [NetworkId]) -> Bool {
  claim result == is_fitting(expectation, trip)

  destination = trip.last() else return false
  if expectation.at is some(network) and network != destination { return false }

  via = expectation.via else return true
  trip.size > 2 and trip[1..trip.size - 1].has(via)
}
