// Compares the program's reports with the model's, on random networks.
import random
import server/scenarios { run_command }
import ./main
import ./model { Effect, Rule, Snapshot, Test, World }
import ./model_report { cycle_text, names, settled_text }

fn pick<T: Copy + Owned>(edit rng: random.Rng, choices: [T]) -> T {
  choices[rng.below(choices.size)]
}

// Adds a random program to the file's lines.
fn random_rules(
  edit rng: random.Rng,
  size: Int,
  is_import: Bool,
  favorite: Int?,
  edit lines: List<Text>,
) -> List<Rule> {
  var rules = List<Rule>()
  lines.push(if is_import { "import \{" } else { "export \{" })
  for _ in 0..rng.below(if is_import { 4 } else { 3 }) {
    other = rng.below(size)
    tests: List<(Test, Text)> = [
      (:always, ""),
      (:from(other), "if from N{other} then "),
      (:through(other), "if path has N{other} then "),
      (:longer_than(2), "if length > 2 then "),
      (:marked, "if tagged mark then "),
      if is_import {
        (:longer_than(1), "if length > 1 then ")
      } else {
        (:to(other), "if to N{other} then ")
      },
    ]
    effects: List<(Effect, Text)> = [
      (:mark, "tag mark"),
      (:unmark, "untag mark"),
      (:accept, "accept"),
      (:reject, "reject"),
    ]
    extra: List<(Effect, Text)> = if is_import {
      [50, 150, 200, 250].map(n => (Effect.prefer(n), "prefer {n}"))
    } else {
      [(:prepend, "prepend 1")]
    }

    (test, condition) = pick(edit rng, tests)
    (effect, action) = pick(edit rng, effects + extra)
    lines.push(condition + action)
    rules.push(Rule { test, effect, line: lines.size, source: condition + action })
  }

  if favorite is some(network) {
    source = "if path is [N{network} N0] then prefer 300"
    lines.push(source)
    rules.push(Rule {
      test: :exactly([network, 0]),
      effect: :prefer(300),
      line: lines.size,
      source,
    })
  }

  lines.push("}")
  rules
}

fn random_world(edit rng: random.Rng, edit lines: List<Text>) -> World {
  size = 3 + rng.below(4)
  var turns = List.filled_by(size, network => network)
  rng.shuffle(edit turns)
  order: Text = pick(edit rng, ["queue", "rounds", "turns"])
  lines.push(if order == "turns" { "order turns {names(turns, ", ")}" } else { "order {order}" })

  origins = Set.of([0, pick(edit rng, [0, 0, 0, size - 1])])
  var world = World { size, order, turns, roles: Map(), imports: [], exports: [], origins }

  // Random policies seldom oscillate, so half of the worlds have a ring of networks that each favor
  // the next.
  has_ring = rng.below(2) == 0
  for network in 0..size {
    favorite: Int? = if has_ring { network % (size - 1) + 1 } else { none }
    lines.push("network N{network} \{ {if origins.has(network) { "originate ::/0" } else { "" }}")
    world.imports.push(random_rules(edit rng, size, true, favorite, edit lines))
    world.exports.push(random_rules(edit rng, size, false, none, edit lines))
    lines.push("}")

    for other in 0..network {
      if rng.below(if has_ring { 12 } else { 3 }) == 0 { continue }
      pairs: List<(Text, Text)> = [
        ("customer", "provider"),
        ("provider", "customer"),
        ("peer", "peer"),
        ("", ""),
      ]
      (role, opposite) = pick(edit rng, pairs)
      world.roles[(network, other)] = role
      world.roles[(other, network)] = opposite
      lines.push("link N{network} {if role == "" { "to" } else { "{role} of" }} N{other}")
    }
  }

  world
}

// Changes the world at random, and returns the event that says so.
fn random_event(edit rng: random.Rng, edit world: World) -> Text {
  (a, b) = (rng.below(world.size), rng.below(world.size))
  if not world.roles.has((a, b)) {
    if world.origins.add(a) { return "originate ::/0 at N{a}" }
    world.origins.swap_remove(a)
    return "withdraw ::/0 at N{a}"
  }

  for link in [(a, b), (b, a)] {
    if not world.cut.add(link) { world.cut.swap_remove(link) }
  }

  if world.cut.has((a, b)) { "cut N{a} to N{b}" } else { "restore N{a} to N{b}" }
}

// Checks the whole report on one random scenario, and returns it.
fn check_scenario(seed: Int) -> Text {
  var rng = random.new(seed), lines = List<Text>()
  var world = random_world(edit rng, edit lines)
  var now = Snapshot {}, expected = "", exit_code = 0
  for stage in 0..4 {
    if stage > 0 {
      event = random_event(edit rng, edit world)
      lines.push("then {event}")
      expected += "\nThen {event} (line {lines.size})\n"
    }

    for network in 0..world.size { world.think(edit now, network) }
    history = world.history(now)
    steps = history.size - 1
    now = history[steps]
    if now.waiting.is_empty() {
      expected += "\n::/0 settles after {steps.with_noun("step", "steps")}.\n{settled_text(world, now)}"
      exit_code = Int(expected.contains("Leak"))
      continue
    }

    first = history.find(now) else panic("it has just been seen")
    expected += "\n::/0 oscillates: the whole state after step {first} comes back after step {steps}.\n"
    expected += cycle_text(world, history, first)
    exit_code = 3
    break
  }

  result = run_command("-", input: lines.join("\n"))
  expect result.stderr == "" and Int(result.exit_code) == exit_code
  expect result.stdout.cut('\n').1 == expected
  result.stdout
}

test "reports on random networks match the model's" with scenarios {
  set_time_limit(120s)
  var reports = List<Text>()
  scenarios.run(main.main, autostart: false, () => {
    for seed in 0..1500 { reports.push(check_scenario(seed)) }
  })

  // The sample has plenty of clean results, leaks and oscillations, and of each order's cycles.
  settled = reports.filter(it => not it.contains("oscillates"))
  expect settled.count(it => it.contains("Leak")) >= 50
  expect settled.count(it => not it.contains("Leak")) >= 50

  cycles = reports.filter_map(it => it.cut_text("oscillates").1)
  expect cycles.count(it => it.contains("Leak")) >= 50
  for order in ["queue", "rounds", "turns"] {
    expect reports.count(it => it.starts_with("Order: {order}") and it.contains("oscillates")) >= 10
  }
}
