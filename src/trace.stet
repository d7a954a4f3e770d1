// Replays a run, and prints each message and each change of mind.
import ./exchange { Exchange }
import ./hearings { hear }
import ./runs { Run }
import ./topology { SessionId }
import ./verdicts { after }
import ./wording { choice_text, route_text }

// Takes `count` more steps of a run that has taken `done`.
pub fn print_steps(edit run: Run, done: Int, count: Int) {
  claim after(old run, count) == run

  topology = run.exchange.topology
  for step in done..done + count {
    invariant after(old run, step - done) == run

    Console.print("  Step {step + 1}")
    batch = run.next_batch()
    for id in batch {
      Console.print("    {message_text(run.exchange, id)}{refusal(run.exchange, id)}")
    }

    for id in run.step_and_compare() {
      choice = run.exchange.state.choices[id]
      Console.print("    {topology.name(id)} now {choice_text(topology.value, choice)}")
    }
  }
}

pub fn message_text(exchange: Exchange, id: SessionId) -> Text {
  topology = exchange.topology.value
  session = topology.sessions[id]
  ends = "{topology.name(session.from)} -> {topology.name(session.to)}"
  match exchange.told(id) {
    some(route) => "{ends}: announce {route_text(topology, route)}"
    none => "{ends}: withdraw"
  }
}

// Says why the receiver will drop the waiting message, if it will.
fn refusal(exchange: Exchange, id: SessionId) -> Text {
  if exchange.told(id) is none { return "" }

  hearing = hear(exchange, id) else panic("only a network with a route announces one")
  match hearing.fate {
    :looped => ", dropped as a loop"
    :rejected => {
      clause = hearing.import_clauses.last() else panic("only a clause can reject a route")
      ", rejected by line {clause.line}"
    }
    :admitted | :withheld => ""
  }
}
