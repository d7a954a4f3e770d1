// Prints the cycle that keeps a prefix from settling.
import ./cycles { Stop, survey_cycle }
import ./leak_report { print_leaks }
import ./runs { Run }
import ./topology { Topology }
import ./trace
import ./verdicts { after }
import ./wording { choice_text, print_clauses }

// `start` is the first state that repeats.
pub fn print_cycle(start: Run, period: Int, is_brief: Bool) {
  proved require period >= 1 and after(start, period) == start

  topology = start.exchange.topology.value
  survey = survey_cycle(start, period)
  for network, stops in survey.stops {
    print_stops(topology, topology.name(network), stops, is_brief)
  }

  print_leaks(start.exchange, survey.leaks.values(), is_brief)
}

// `start` is the first state that repeats, which came after `done` steps.
pub fn print_messages(start: Run, done: Int, period: Int) {
  proved require period >= 1 and after(start, period) == start

  Console.print("\n  Waiting after step {done}, and again after step {done + period}:")
  for id in start.waiting() {
    Console.print("    {trace.message_text(start.exchange, id)}")
  }

  Console.print("\n  The cycle:")
  var run = copy start
  trace.print_steps(edit run, done, period)
}

fn print_stops(topology: Topology, name: Str, stops: [Stop], is_brief: Bool) {
  if stops.size > 1 { Console.print("  {name} keeps changing its mind") }
  for stop in stops {
    subject = if stops.size > 1 { "  it" } else { name }
    Console.print("  {subject} {choice_text(topology, stop.choice)}")
    if not is_brief and stop.hearing is some(hearing) { print_clauses(topology, hearing) }
  }
}
