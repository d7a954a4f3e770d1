// Compares the program's reports with the model's, on random networks.
import random
import server/scenarios { run_command }
import ./generators { add_crowd, random_leaky_ring, random_scenario }
import ./main
import ./model { World }
import ./model_report { Options, prefix_report }

// Checks the whole report on one random scenario, and returns it.
fn check_scenario(seed: Int, options: Options) -> Text {
  var rng = random.new(seed), lines = List<Text>()
  (worlds, events) = random_scenario(edit rng, edit lines)
  check_report(lines, worlds, events, options)
}

fn check_report(lines: [Text], worlds: [World], events: [model.Event], options: Options) -> Text {
  parts = worlds.map(world => prefix_report(world, events, options))
  expected = parts.map(part => part.0).join("")
  exit_code = if expected.contains("oscillates") { 3 } else { Int(expected.contains("Leak")) }

  var arguments = "-"
  if options.is_brief { arguments += " --brief" }
  if options.is_traced { arguments += " --trace" }
  if options.only_changes { arguments += " --changes" }

  input = lines.join("\n")
  result = run_command(arguments, input: input)
  expect result.stderr == "" and Int(result.exit_code) == exit_code
  expect result.stdout.cut('\n').1 == expected

  // A limit changes nothing if it's enough, and no verdict is given before it's true.
  needed = parts.map(part => part.1).max() else panic("there's a prefix")
  enough = if exit_code == 3 { 3 * needed } else { needed }
  expect run_command("{arguments} --max-steps {enough}", input: input) == result
  if needed > 0 {
    hurried = run_command("{arguments} --max-steps {needed - 1}", input: input)
    expect hurried.stdout.contains("is undecided: after {needed - 1} step")
    expect hurried.exit_code == if hurried.stdout.contains("oscillates") { 3 } else { 4 }
  }

  result.stdout
}

test "reports on random networks match the model's" with scenarios {
  set_time_limit(120s)
  var reports = List<Text>()
  scenarios.run(main.main, autostart: false, () => {
    options = Options { is_brief: false, is_traced: false, only_changes: false }
    for seed in 0..1500 { reports.push(check_scenario(seed, options)) }
  })

  // The sample has plenty of clean results, leaks and oscillations, and of each order's cycles.
  settled = reports.filter(it => not it.contains("oscillates"))
  expect settled.count(it => it.contains("Leak")) >= 50
  expect settled.count(it => not it.contains("Leak")) >= 50

  cycles = reports.filter_map(it => it.cut_text("oscillates").1)
  expect cycles.count(it => it.contains("Leak")) >= 50
  for order in ["queue", "rounds", "turns"] {
    expect reports.count(it => it.starts_with("Order: {order}") and it.contains("oscillates")) >= 10
  }
}

test "changes on random networks match the model's" with scenarios {
  set_time_limit(120s)
  var reports = List<Text>()
  scenarios.run(main.main, autostart: false, () => {
    for seed in 0..500 {
      options = Options { is_brief: seed % 2 == 1, is_traced: seed % 4 >= 2, only_changes: true }
      reports.push(check_scenario(seed, options))
    }
  })

  // The sample has plenty of each earlier choice, and of unchanged ones with and without leaks.
  for kind in ["it chose", "it had no", "it was an", "changes.\n\nThen", "changes.\n\n  Leak"] {
    expect reports.count(it => it.contains(kind)) >= 50
  }
}

test "leaks whose routes change in a cycle match the model's" with scenarios {
  set_time_limit(120s)
  var reports = List<Text>()
  scenarios.run(main.main, autostart: false, () => {
    options = Options { is_brief: false, is_traced: false, only_changes: false }
    for seed in 0..300 {
      var rng = random.new(seed), lines = List<Text>()
      world = random_leaky_ring(edit rng, edit lines)
      reports.push(check_report(lines, [world], [], options))
    }
  })

  for kind in [" admits ", " rejects ", " would admit ", " would reject "] {
    expect reports.count(it => it.contains("oscillates") and it.contains(kind)) >= 5
  }
}

test "networks with hubs, whose messages are put off, match the model's" with scenarios {
  set_time_limit(120s)
  var reports = List<Text>()
  scenarios.run(main.main, autostart: false, () => {
    for seed in 0..60 {
      var rng = random.new(seed), lines = List<Text>()
      var (worlds, events) = random_scenario(edit rng, edit lines)
      add_crowd(edit worlds, edit lines)
      options = Options { is_brief: false, is_traced: seed % 2 == 0, only_changes: seed % 3 == 0 }
      reports.push(check_report(lines, worlds, events, options))
    }
  })

  expect reports.any(it => it.contains("oscillates")) and reports.any(it => it.contains("Leak"))
}

// `stet test --for` gives this one new seeds.
test "reports match the model's with any options" (seed: Int, options: Options) with scenarios {
  set_time_limit(120s)
  scenarios.run(main.main, autostart: false, () => { _ = check_scenario(seed, options) })
}

test "a trace has every step that a verdict counts, once and in order" with scenarios {
  set_time_limit(120s)
  arguments = each("- --trace", "- --trace --brief")
  scenarios.run(main.main, autostart: false, () => {
    var cycles = 0
    for seed in 0..200 {
      var rng = random.new(seed), lines = List<Text>()
      _ = random_scenario(edit rng, edit lines)

      var counted = List<Int>(), shown = List<Int>()
      for line in run_command(arguments, input: lines.join("\n")).stdout.lines() {
        if line.strip_prefix("  Step ") is some(step) { shown.push(first_number(step)) }
        if line.contains("oscillates") { cycles += 1 }
        total = line.cut_text(" settles after ").1
          else line.cut_text(" comes back after step ").1
          else continue
        for step in 1..=first_number(total) { counted.push(step) }
      }

      expect shown == counted
    }

    expect cycles >= 5
  })
}

fn first_number(text: Str) -> Int {
  text.cut(' ').0.trim_suffix(".").to_int() else panic("it starts with a number")
}
