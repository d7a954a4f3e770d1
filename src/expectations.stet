// Decides whether packets go where an expectation says that they should.
import addr { Addr, Net }
import ./forwarding { Course }
import ./history { History }
import ./regions { Region }
import ./routes { NetworkId }
import ./scenario { Expectation, Point, Scenario }

pub data Visit { network: NetworkId, prefix: Net }

// A packet that breaks an expectation. It has no visits if its sender has no route.
pub data Offense { sender: NetworkId, address: Addr, visits: List<Visit> }

pub type Judgment = holds | broken(Point, List<Offense>) | unknown(Point, unsettled: List<Net>)

// `histories` has every prefix that overlaps the expectation's, in the report's order.
pub fn judge(
  expectation: Expectation,
  scenario: Scenario,
  histories: [Frozen<History>],
) -> Judgment {
  (first, last) = match expectation.timing {
    :once(point) => (point, point)
    :always => (0, scenario.events.size)
  }

  network_count = scenario.topology.networks.size
  related = histories.filter(history => history.prefix.overlaps(expectation.prefix))
  all_regions = regions.split(expectation.prefix, related.map(history => history.prefix))
  for point in first..last + 1 {
    unsettled = related.filter(history => not history.at(point).is_settled)
    if not unsettled.is_empty() { return :unknown(point, unsettled.map(it => it.prefix)) }

    // It held at the point before, so it still holds wherever no routing has changed.
    suspects = all_regions.filter(region => {
      point == first or region.prefixes.any(index => related[index].changes_at(point))
    })

    offenses = find_offenses(expectation, suspects, related, point, network_count)
    if not offenses.is_empty() { return :broken(point, offenses) }
  }

  :holds
}

// Returns each sender's first offense in these regions, if it has one.
fn find_offenses(
  expectation: Expectation,
  suspects: [Region],
  histories: [Frozen<History>],
  point: Point,
  network_count: Size,
) -> List<Offense> {
  senders = expectation.senders else List.filled_by(network_count, network => NetworkId(network))
  var found = List<Offense?>.filled(senders.size, none)
  for region in suspects {
    course = Course(region.prefixes.map(index => histories[index].at(point)), network_count)
    for at, sender in senders {
      if found[at] is not none { continue }

      trip = course.trip(sender)
      if fits(expectation, trip) == expectation.is_negated {
        visits = trip.map(network => Visit { network, prefix: course.prefix_at(network) })
        found[at] = Offense { sender, address: region.start, visits }
      }
    }
  }

  found.filter_map(offense => offense)
}

// A packet that visits any network arrives at the last. It passes through all but its trip's ends.
fn fits(expectation: Expectation, trip: [NetworkId]) -> Bool {
  destination = trip.last() else return false
  if expectation.at is some(network) and network != destination { return false }

  via = expectation.via else return true
  trip.size > 2 and trip[1..trip.size - 1].has(via)
}
