// Replays a run, and prints each message and each change of mind.
import ./exchange { Exchange }
import ./hearings { hear }
import ./progress { Progress }
import ./routes { NetworkId }
import ./runs { Run }
import ./topology { SessionId }
import ./verdicts { after }
import ./wording { choice_text, route_text }

// Prints the steps that lead up to the latest verdict.
pub fn print_replay(edit progress: Progress) {
  claim progress.verdict == old progress.verdict and progress.max_steps == old progress.max_steps

  if progress.steps_behind == 0 { return }

  Console.print("\n{progress.replay.exchange.prefix}, step by step:")
  for step in 0..progress.steps_behind {
    print_deliveries(progress.replay, step + 1)
    changed = progress.replay_step()
    print_new_choices(progress.replay.exchange, changed)
  }
}

// Takes `count` more steps of a run that has taken `done`.
pub fn print_steps(edit run: Run, done: Int, count: Int) {
  claim after(old run, count) == run

  for step in done..done + count {
    invariant after(old run, step - done) == run

    print_deliveries(run, step + 1)
    changed = run.step_and_compare()
    print_new_choices(run.exchange, changed)
  }
}

fn print_deliveries(run: Run, step: Int) {
  Console.print("  Step {step}")
  for id in run.next_batch() {
    Console.print("    {message_text(run.exchange, id)}{refusal(run.exchange, id)}")
  }
}

fn print_new_choices(exchange: Exchange, networks: [NetworkId]) {
  topology = exchange.topology.value
  for id in networks {
    Console.print("    {topology.name(id)} now {choice_text(topology, exchange.state.choices[id])}")
  }
}

pub fn message_text(exchange: Exchange, id: SessionId) -> Text {
  topology = exchange.topology.value
  session = topology.sessions[id]
  ends = "{topology.name(session.from)} -> {topology.name(session.to)}"
  match exchange.run_export(id) {
    some(route) => "{ends}: announce {route_text(topology, route)}"
    none => "{ends}: withdraw"
  }
}

// Says why the receiver will drop the waiting message, if it will.
fn refusal(exchange: Exchange, id: SessionId) -> Text {
  if exchange.run_export(id) is none { return "" }

  hearing = hear(exchange, id) else panic("only a network with a route announces one")
  match hearing.fate {
    :looped => ", dropped as a loop"
    :rejected => {
      clause = hearing.import_clauses.last() else panic("only a clause can reject a route")
      ", rejected by line {clause.line}"
    }
    :admitted | :withheld => ""
  }
}
