// Compares the program's reports with the model's, on random networks.
import random
import server/scenarios { run_command }
import ./main
import ./model { Advert, Effect, Rule, Snapshot, Test, World, judge }

fn pick<T: Copy + Owned>(edit rng: random.Rng, choices: [T]) -> T {
  choices[rng.below(choices.size)]
}

// Adds a random program to the file's lines.
fn random_rules(
  edit rng: random.Rng,
  size: Int,
  is_import: Bool,
  favorite: Int?,
  edit lines: List<Text>,
) -> List<Rule> {
  var rules = List<Rule>()
  lines.push(if is_import { "import \{" } else { "export \{" })
  for _ in 0..rng.below(if is_import { 4 } else { 3 }) {
    other = rng.below(size)
    tests: List<(Test, Text)> = [
      (:always, ""),
      (:from(other), "if from N{other} then "),
      (:through(other), "if path has N{other} then "),
      (:longer_than(2), "if length > 2 then "),
      (:marked, "if tagged mark then "),
      if is_import {
        (:longer_than(1), "if length > 1 then ")
      } else {
        (:to(other), "if to N{other} then ")
      },
    ]
    effects: List<(Effect, Text)> = [
      (:mark, "tag mark"),
      (:unmark, "untag mark"),
      (:accept, "accept"),
      (:reject, "reject"),
    ]
    extra: List<(Effect, Text)> = if is_import {
      [50, 150, 200, 250].map(n => (Effect.prefer(n), "prefer {n}"))
    } else {
      [(:prepend, "prepend 1")]
    }

    (test, condition) = pick(edit rng, tests)
    (effect, action) = pick(edit rng, effects + extra)
    lines.push(condition + action)
    rules.push(Rule { test, effect, line: lines.size, source: condition + action })
  }

  if favorite is some(network) {
    source = "if path is [N{network} N0] then prefer 300"
    lines.push(source)
    rules.push(Rule {
      test: :exactly([network, 0]),
      effect: :prefer(300),
      line: lines.size,
      source,
    })
  }

  lines.push("}")
  rules
}

fn random_world(edit rng: random.Rng, edit lines: List<Text>) -> World {
  size = 3 + rng.below(4)
  var turns = List.filled_by(size, network => network)
  rng.shuffle(edit turns)
  order: Text = pick(edit rng, ["queue", "rounds", "turns"])
  lines.push(if order == "turns" { "order turns {names(turns, ", ")}" } else { "order {order}" })

  origins = Set.of([0, pick(edit rng, [0, 0, 0, size - 1])])
  var world = World { size, order, turns, roles: Map(), imports: [], exports: [], origins }

  // Random policies seldom oscillate, so half of the worlds have a ring of networks that each favor
  // the next.
  has_ring = rng.below(2) == 0
  for network in 0..size {
    favorite: Int? = if has_ring { network % (size - 1) + 1 } else { none }
    lines.push("network N{network} \{ {if origins.has(network) { "originate ::/0" } else { "" }}")
    world.imports.push(random_rules(edit rng, size, true, favorite, edit lines))
    world.exports.push(random_rules(edit rng, size, false, none, edit lines))
    lines.push("}")

    for other in 0..network {
      if rng.below(if has_ring { 12 } else { 3 }) == 0 { continue }
      pairs: List<(Text, Text)> = [
        ("customer", "provider"),
        ("provider", "customer"),
        ("peer", "peer"),
        ("", ""),
      ]
      (role, opposite) = pick(edit rng, pairs)
      world.roles[(network, other)] = role
      world.roles[(other, network)] = opposite
      lines.push("link N{network} {if role == "" { "to" } else { "{role} of" }} N{other}")
    }
  }

  world
}

// Changes the world at random, and returns the event that says so.
fn random_event(edit rng: random.Rng, edit world: World) -> Text {
  (a, b) = (rng.below(world.size), rng.below(world.size))
  if not world.roles.has((a, b)) {
    if world.origins.add(a) { return "originate ::/0 at N{a}" }
    world.origins.swap_remove(a)
    return "withdraw ::/0 at N{a}"
  }

  for link in [(a, b), (b, a)] {
    if not world.cut.add(link) { world.cut.swap_remove(link) }
  }

  if world.cut.has((a, b)) { "cut N{a} to N{b}" } else { "restore N{a} to N{b}" }
}

fn names(networks: [Int], separator: Str) -> Text { networks.map(it => "N{it}").join(separator) }

fn shown(advert: Advert) -> Text {
  details = [
    if advert.preference != 100 { "preference {advert.preference}" } else { "" },
    if advert.extra > 0 { "length {advert.path.size + advert.extra}" } else { "" },
    if advert.is_marked { "tagged mark" } else { "" },
  ].filter(detail => detail != "")
  "[{names(advert.path, " ")}]" + if details.size > 0 { " ({details.join(", ")})" } else { "" }
}

fn quoted(title: Str, rules: [Rule]) -> Text {
  rules.map(rule => "      {title}, line {rule.line}: {rule.source}\n").join("")
}

fn settled_text(world: World, now: Snapshot) -> Text {
  var text = "", leaks = List<(Int, Int, Text)>()
  for to in 0..world.size {
    choice = now.chosen.get(to)
    var reasons = "", others = ""
    for from in 0..world.size {
      (sent, is_sent, export_rules) = world.exported(now, from, to) else continue
      if sent.path.has(to) { continue }

      (offer, is_admitted, import_rules) = judge(world.imports[to], sent, from, none)
      clauses = quoted("N{from} export", export_rules) + quoted("N{to} import", import_rules)
      if not is_sent {
        others += "    isn't offered {shown(sent)}\n{quoted("N{from} export", export_rules)}"
        continue
      }

      if not is_admitted {
        others += "    rejects {shown(offer)}\n{clauses}"
      } else if choice == offer {
        reasons = clauses
      } else {
        others += "    passes over {shown(offer)} {loss(offer, now.chosen[to])}\n{clauses}"
      }

      source = sent.path.get(1) else continue
      (before, beyond) = (world.roles[(source, from)], world.roles[(to, from)])
      if not [before, beyond].all(role => role == "peer" or role == "provider") { continue }

      var leak =
        "  Leak: N{from} passes a route from its {before} N{source} to its {beyond} N{to}\n"
      leak += "    N{to} {if is_admitted { "admits" } else { "rejects" }} {shown(offer)}\n"
      if export_rules.is_empty() { leak += "      N{from} export: no clause applies\n" }
      leaks.push((from, to, leak + clauses + followers_text(now, to, from)))
    }

    text += match choice {
      none => "  N{to} has no route\n"
      some(advert) if advert.path.is_empty() => "  N{to} originates it\n"
      some(advert) => "  N{to} chooses {shown(advert)}\n"
    }

    text += reasons + others
  }

  if leaks.is_empty() { text } else { "{text}\n{leaks.sorted().map(leak => leak.2).join("")}" }
}

fn loss(loser: Advert, winner: Advert) -> Text {
  first = winner.path.first() else return "for its own route"
  if winner.preference > loser.preference { return "for a higher preference" }
  if winner.path.size + winner.extra < loser.path.size + loser.extra { return "for a shorter path" }
  "in a tie, since N{first} is declared first"
}

fn followers_text(now: Snapshot, to: Int, from: Int) -> Text {
  crossing = now.chosen.filter(
    (network, advert) => "N{network} {names(advert.path, " ")}".contains("N{to} N{from}")
  )
  if crossing.is_empty() {
    ""
  } else {
    "    it draws traffic from {names(crossing.keys().sorted(), ", ")}\n"
  }
}

// Checks one random scenario, and returns its exit code. Of a cycle, it checks where it starts, how
// long it is and who keeps changing.
fn check_scenario(seed: Int) -> Int {
  var rng = random.new(seed), lines = List<Text>()
  var world = random_world(edit rng, edit lines)
  var now = Snapshot {}, expected = "", exit_code = 0, restless = List<Text>()
  for stage in 0..4 {
    if stage > 0 {
      event = random_event(edit rng, edit world)
      lines.push("then {event}")
      expected += "\nThen {event} (line {lines.size})\n"
    }

    for network in 0..world.size { world.think(edit now, network) }
    history = world.history(now)
    steps = history.size - 1
    now = history[steps]
    if now.waiting.is_empty() {
      expected += "\n::/0 settles after {steps.with_noun("step", "steps")}.\n{settled_text(world, now)}"
      exit_code = Int(expected.contains("Leak"))
      continue
    }

    first = history.find(now) else panic("it has just been seen")
    expected += "\n::/0 oscillates: the whole state after step {first} comes back after step {steps}.\n"
    for network in 0..world.size {
      is_restless = history[first..].any(it => it.chosen.get(network) != now.chosen.get(network))
      if is_restless { restless.push("  N{network} keeps changing its mind") }
    }

    exit_code = 3
    break
  }

  result = run_command("-", input: lines.join("\n"))
  report = result.stdout.cut('\n').1 else ""
  expect result.stderr == "" and Int(result.exit_code) == exit_code
  expect expected == if exit_code == 3 { report.first_bytes(expected.size) } else { report }
  expect report.lines().filter(line => line.contains("keeps changing")).join("\n")
    == restless.join("\n")
  exit_code
}

test "reports on random networks match the model's" with scenarios {
  set_time_limit(120s)
  var exit_codes = List<Int>()
  scenarios.run(main.main, autostart: false, () => {
    for seed in 0..1500 { exit_codes.push(check_scenario(seed)) }
  })

  // The sample has plenty of clean results, leaks and oscillations.
  for code in [0, 1, 3] { expect exit_codes.count(it => it == code) >= 50 }
}
