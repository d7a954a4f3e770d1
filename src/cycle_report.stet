// Prints the cycle that keeps a prefix from settling.
import ./decision { Choice }
import ./hearings { Hearing, hear }
import ./runs { Run }
import ./topology { Topology }
import ./trace
import ./wording { choice_text, print_clauses }

// One of the choices that a network makes in the cycle, and how it heard of the route.
data Stop { choice: Choice, hearing: Hearing? }

// `start` is the first state that repeats, which came after `done` steps.
pub fn print_cycle(start: Run, done: Int, period: Int, is_brief: Bool) {
  topology = start.exchange.topology.value
  for network, stops in stops_in_cycle(start, period) {
    print_stops(topology, topology.name(network), stops, is_brief)
  }

  if is_brief { return }

  Console.print("\n  Waiting after step {done}, and again after step {done + period}:")
  for id in start.waiting() {
    Console.print("    {trace.message_text(start.exchange, id)}")
  }

  Console.print("\n  The cycle:")
  trace.print_steps(start, done, period)
}

fn print_stops(topology: Topology, name: Str, stops: [Stop], is_brief: Bool) {
  if stops.size > 1 { Console.print("  {name} keeps changing its mind") }
  for stop in stops {
    subject = if stops.size > 1 { "  it" } else { name }
    Console.print("  {subject} {choice_text(topology, stop.choice)}")
    if not is_brief and stop.hearing is some(hearing) { print_clauses(topology, hearing) }
  }
}

// Returns each network's different choices, beginning with the one that it has at the start.
fn stops_in_cycle(start: Run, period: Int) -> List<List<Stop>> {
  topology = start.exchange.topology.value
  var run = start

  // A network may hold an offer that its neighbor has since given up, so the clauses have to be
  // noted as each message is read. The first lap only brings those notes up to date.
  var heard = List.filled_by(topology.sessions.size, id => hear(start.exchange, id))
  for _ in 0..period { step_and_listen(edit run, edit heard) }

  var stops = List.filled(topology.networks.size, List<Stop>())
  var readers = List.filled_by(topology.networks.size, network => network)
  for _ in 0..period {
    for network in readers {
      choice = run.exchange.state.choices[network]
      if stops[network].any(stop => stop.choice == choice) { continue }

      hearings = topology.incoming[network].filter_map(id => heard[id])
      stops[network].push(Stop { choice, hearing: hearings.first_where(it => it.led_to(choice)) })
    }

    readers = run.next_readers()
    step_and_listen(edit run, edit heard)
  }

  stops
}

fn step_and_listen(edit run: Run, edit heard: List<Hearing?>) {
  for id in run.next_batch() { heard[id] = hear(run.exchange, id) }
  run.step()
}
