// Prints what came of an expectation.
import ./expectations { Judgment, Offense }
import ./scenario { Expectation, Point, Scenario }
import ./topology { Topology }

pub fn print_heading() { Console.print("\nExpectations:") }

pub fn print_judgment(scenario: Scenario, expectation: Expectation, judgment: Judgment) {
  verdict: Text = match judgment {
    :holds => "holds"
    :broken(point, _) => "fails{point_text(scenario, expectation, point)}"
    :unknown(point, _) => "is unknown{point_text(scenario, expectation, point)}"
  }

  Console.print("  Line {expectation.line} {verdict}: {expectation.source}")
  match judgment {
    :holds => {}
    :broken(_, offenses) => for offense in offenses { print_offense(scenario.topology, offense) }
    :unknown(_, prefixes) => for prefix in prefixes { Console.print("    {prefix} hasn't settled") }
  }
}

fn point_text(scenario: Scenario, expectation: Expectation, point: Point) -> Text {
  match expectation.timing {
    :once(_) => ""
    :always if point == 0 => " at the start"
    :always => " after line {scenario.events[point - 1].line}"
  }
}

fn print_offense(topology: Topology, offense: Offense) {
  visits = offense.visits.map(visit => "{topology.name(visit.network)} ({visit.prefix})")
  fate: Text = if visits.is_empty() { "has no route" } else { "visits {visits.join(", ")}" }
  Console.print("    {topology.name(offense.sender)} to {offense.address} {fate}")
}
