import ./samples
import ./verdicts

// Returns the first steps, with each message as the initials of its sender and receiver.
fn first_steps(order: Str, count: Size) -> Text {
  var run = samples.start("{samples.disagree}\norder {order}"), steps = List<Text>()
  while steps.size < count and not run.exchange.is_settled() {
    sessions = run.next_batch().map(id => run.exchange.topology.sessions[id])
    steps.push(sessions.map(it => "{Char("HAB"[it.from])}{Char("HAB"[it.to])}").join(" "))
    run.step()
  }

  steps.join(", ")
}

test "a queue delivers the oldest message, and a replaced one keeps its place" {
  expect first_steps("queue", 20) == "HA, HB, AH, AB, BH, BA"
}

test "a round delivers everything that's waiting" {
  expect first_steps("rounds", 3) == "HA HB, AH AB BH BA, AH AB BH BA"
}

test "turns go round in the stated order, past networks with nothing to read" {
  expect first_steps("turns", 20) == "HA, HB AB, AH BH, BA"
  expect first_steps("turns B, A", 20) == "HB, HA BA, AH BH, AB"
}

test "an event starts a settled run again, just as a new run would start" {
  (lines, _) = samples.sweep(20)
  order = each(Order.all)
  start = samples.start("order {order.name}\n{lines.join("\n")}")
  var run = verdicts.decide(start, none).run
  changes: List<Change> = [
    :link(17, 2, true),
    :link(0, 1, true),
    :origin(0, run.exchange.prefix, false),
  ]
  run.apply(changes[each(0..3)])
  expect not run.exchange.is_settled()
  expect run == Run(run.exchange, order, List.filled_by(20, network => network))
}
