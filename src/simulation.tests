// How much memory a prefix keeps for the expectations.
import random
import system
import server/scenarios
import ./commands { run_parley }
import ./history { hops_kept }
import ./parser
import ./samples

// Runs the file's only prefix, and returns how many hops are kept for its expectations.
fn hops_kept_for(lines: [Text]) -> Int {
  input = lines.join("\n")
  style = Style { is_brief: true, is_traced: false, only_changes: true }
  (_, kept) = run_prefix(parser.parse(input), samples.start(input).exchange, none, style)
  hops_kept(kept else panic("there's an expectation"))
}

test "an expectation before the first event keeps nothing of the events"
    with Stdout = system.FakeStdout.new() {
  (lines, events) = samples.sweep(100)
  expect hops_kept_for(lines + ["expect N0 not to reach 10.0.0.0/16 via N99"] + events) == 100
}

test "what's kept for expectations only grows with the changes that they can see" (seed: Int)
    with scenarios {
  set_time_limit(120s)
  var rng = random.new(seed)
  size = 20 + rng.below(40)
  (lines, events) = samples.sweep(size)
  is_always = rng.below(3) == 0
  points = List.filled_by(1 + rng.below(3), _ => rng.below(events.size + 1)).sorted()

  // An expectation about another prefix has no use for this one's routing.
  var body = copy events
  for point in reverse points { body.insert(point, "expect * to reach 10.0.0.0/16") }
  body.push("always expect * to reach {if is_always { "10" } else { "11" }}.0.0.0/24")
  kept = hops_kept_for(lines + body)

  seen = events[..if is_always { events.size } else { points[points.size - 1] }]
  shown = run_parley("- --brief --changes", (lines + seen).join("\n")).stdout
  expect kept <= size + 3 * shown.count("    before, ")
  expect is_always or kept <= size + 2 * size * points.size
}
