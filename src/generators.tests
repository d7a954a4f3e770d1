// Draws random scenarios. Each is written out as a file's lines, and built for the model.
import random
import ./model { Effect, Rule, Test, World }
import ./model_report { names }
import ./model_traffic { Block, Wish }

fn pick<T: Copy + Owned>(edit rng: random.Rng, choices: [T]) -> T {
  choices[rng.below(choices.size)]
}

fn random_test(edit rng: random.Rng, size: Int, is_import: Bool) -> (Test, Text) {
  other = rng.below(size)
  role: Text = pick(edit rng, ["customer", "peer", "provider"])
  mark: Text = pick(edit rng, ["red", "blue"])
  var tests: List<(Test, Text)> = [
    (:from(other), "from N{other}"),
    (:from_role(role), "from {role}"),
    (:through(other), "path has N{other}"),
    (:second_is(other), "path is [? N{other} *]"),
    (:opposite(:length_in([1, 2])), "length > 2"),
    (:length_in([1]), "length <= 1"),
    (:length_in([2]), "length == 2"),
    (:preference_above(100), "preference > 100"),
    (:prefix_is("10.1.0.0/16"), "prefix within 10.0.0.0/8"),
    (:prefix_is("::/0"), "prefix is ::/0"),
    (:marked(mark), "tagged {mark}"),
  ]

  if not is_import {
    tests += [(:own, "from self"), (:to(other), "to N{other}"), (:to_role(role), "to {role}")]
  }

  pick(edit rng, tests)
}

// Returns a test, and the start of a clause that has it.
fn random_condition(edit rng: random.Rng, size: Int, is_import: Bool) -> (Test, Text) {
  (a, a_text) = random_test(edit rng, size, is_import)
  (b, b_text) = random_test(edit rng, size, is_import)
  (c, c_text) = random_test(edit rng, size, is_import)
  match rng.below(8) {
    0 => (:always, "")
    1 => (:both(a, b), "if {a_text} and {b_text} then ")
    2 => (:either(a, :both(:opposite(b), c)), "if {a_text} or not {b_text} and {c_text} then ")
    3 => (:opposite(:either(a, b)), "if not ({a_text} or {b_text}) then ")
    else => (a, "if {a_text} then ")
  }
}

// Adds a random clause to the file's lines.
fn random_rule(edit rng: random.Rng, size: Int, is_import: Bool, edit lines: List<Text>) -> Rule {
  mark: Text = pick(edit rng, ["red", "blue"])
  var changes: List<(Effect, Text)> = [(:mark(mark), "tag {mark}"), (:unmark(mark), "untag {mark}")]
  changes += if is_import {
    [50, 150, 200, 250].map(n => (Effect.prefer(n), "prefer {n}"))
  } else {
    [1, 2].map(n => (Effect.prepend(n), "prepend {n}"))
  }

  endings: List<(Effect, Text)> = [(:accept, "accept"), (:reject, "reject")]
  var actions = List<(Effect, Text)>()
  if rng.below(3) == 0 { actions.push(pick(edit rng, changes)) }
  actions.push(pick(edit rng, changes + endings))

  (test, condition) = random_condition(edit rng, size, is_import)
  source = condition + actions.map(action => action.1).join(", ")
  lines.push(source)
  Rule { test, effects: actions.map(action => action.0), line: lines.size, source }
}

// Adds a random program to the file's lines. It may use the named policy, whose rules are `common`.
fn random_rules(
  edit rng: random.Rng,
  size: Int,
  is_import: Bool,
  common: [Rule],
  favorite: Int?,
  edit lines: List<Text>,
) -> List<Rule> {
  var rules = List<Rule>()
  keyword: Str = if is_import { "import" } else { "export" }
  lines.push("{keyword} \{")
  for _ in 0..rng.below(if is_import { 4 } else { 3 }) {
    if rng.below(6) == 0 {
      lines.push("use common-{keyword}")
      rules.extend(common)
    } else {
      rules.push(random_rule(edit rng, size, is_import, edit lines))
    }
  }

  if favorite is some(network) {
    source = "if path is [N{network} N0] then prefer 300"
    lines.push(source)
    rules.push(Rule {
      test: :exactly([network, 0]),
      effects: [:prefer(300)],
      line: lines.size,
      source,
    })
  }

  lines.push("}")
  rules
}

// Adds a random order to the file's lines, and returns a world in that order with N0 as its origin.
// It has no links or programs yet.
fn random_bare_world(edit rng: random.Rng, size: Int, edit lines: List<Text>) -> World {
  var turns = List.filled_by(size, network => network)
  rng.shuffle(edit turns)
  order: Text = pick(edit rng, ["queue", "rounds", "turns"])
  lines.push(if order == "turns" { "order turns {names(turns, ", ")}" } else { "order {order}" })

  origins = Set.of([0])
  World { prefix: "::/0", size, order, turns, roles: Map(), imports: [], exports: [], origins }
}

pub fn random_world(edit rng: random.Rng, edit lines: List<Text>) -> World {
  size = 3 + rng.below(4)
  var world = random_bare_world(edit rng, size, edit lines)
  world.origins.add(pick(edit rng, [0, 0, 0, size - 1]))

  lines.push("policy common-import \{")
  common_import = List.filled_by(2, _ => random_rule(edit rng, size, true, edit lines))
  lines.push("}; policy common-export \{")
  common_export = List.filled_by(2, _ => random_rule(edit rng, size, false, edit lines))
  lines.push("}")

  // Random policies seldom oscillate, so half of the worlds have a ring of networks that each favor
  // the next.
  has_ring = rng.below(2) == 0
  for network in 0..size {
    favorite: Int? = if has_ring { network % (size - 1) + 1 } else { none }
    own: Str = if world.origins.has(network) { "originate ::/0" } else { "" }
    lines.push("network N{network} \{ {own}")
    world.imports.push(random_rules(edit rng, size, true, common_import, favorite, edit lines))
    world.exports.push(random_rules(edit rng, size, false, common_export, none, edit lines))
    lines.push("}")

    for other in 0..network {
      if rng.below(if has_ring { 12 } else { 3 }) == 0 { continue }
      pairs: List<(Text, Text)> = [
        ("customer", "provider"),
        ("provider", "customer"),
        ("peer", "peer"),
        ("", ""),
      ]
      (role, opposite) = pick(edit rng, pairs)
      world.roles[(network, other)] = role
      world.roles[(other, network)] = opposite
      lines.push("link N{network} {if role == "" { "to" } else { "{role} of" }} N{other}")
    }
  }

  world
}

// Adds the event that toggles this link or origin to the file's lines, and toggles it in the world.
fn add_event(change: model.Change, edit world: World, edit lines: List<Text>) -> model.Event {
  source = match change {
    :link(a, b) => "{if world.cut.has((a, b)) { "restore" } else { "cut" }} N{a} to N{b}"
    :origin(a, prefix) =>
      "{if world.origins.has(a) { "withdraw" } else { "originate" }} {prefix} at N{a}"
  }

  world.toggle(change)
  lines.push("then {source}")
  model.Event { change, line: lines.size, source }
}

// Returns the worlds of the file's prefixes, in the order that it names them, and its events. Only
// an event can originate the second prefix.
pub fn random_scenario(
  edit rng: random.Rng,
  edit lines: List<Text>,
) -> (List<World>, List<model.Event>) {
  first = random_world(edit rng, edit lines)
  worlds: List<World> = [first, World { ..first, prefix: "10.1.0.0/16", origins: Set() }]
  var changed = copy worlds, events = List<model.Event>()
  for _ in 0..4 {
    (a, b) = (rng.below(first.size), rng.below(first.size))
    if first.roles.has((a, b)) {
      events.push(add_event(:link(a, b), edit changed[0], edit lines))
    } else {
      edit world = changed[rng.below(2)]
      events.push(add_event(:origin(a, world.prefix), edit world, edit lines))
    }
  }

  (worlds.filter(world => lines.any(line => line.contains("originate {world.prefix}"))), events)
}

// A ring of networks that each favor the next, and others that pass its routes among peers. Those
// filter by the path, so they treat one leak's routes differently as the ring goes round.
pub fn random_leaky_ring(edit rng: random.Rng, edit lines: List<Text>) -> World {
  (ring, size) = (3, 7)
  var world = random_bare_world(edit rng, size, edit lines)
  lines.push("network N0 \{ originate ::/0 }")
  world.imports.push([])
  world.exports = List.filled(size, List<Rule>())

  for network in 1..size {
    (next, other) = (network % ring + 1, 1 + rng.below(size - 1))
    var clauses: List<(Test, Effect, Text)> = [
      (:through(other), :reject, "if path has N{other} then reject"),
      (:opposite(:through(other)), :reject, "if not path has N{other} then reject"),
      (:length_in([3]), :reject, "if length == 3 then reject"),
      (:from(other), :prefer(200), "if from N{other} then prefer 200"),
    ]
    if network <= ring {
      clauses = [(:exactly([next, 0]), :prefer(200), "if path is [N{next} N0] then prefer 200")]
    }

    (test, effect, source) = pick(edit rng, clauses)
    lines.push("network N{network} \{ import \{ {source} } }")
    world.imports.push([Rule { test, effects: [effect], line: lines.size, source }])
    for peer in 0..network {
      if network > ring and (peer == 0 or rng.below(2) == 0) { continue }
      for link in [(network, peer), (peer, network)] { world.roles[link] = "peer" }
      lines.push("link N{network} peer of N{peer}")
    }
  }

  world
}

// Adds 33 networks that reject every route, and links them to the even-numbered ones.
pub fn add_crowd(edit worlds: List<World>, edit lines: List<Text>) {
  size = worlds[0].size
  for stub in size..size + 33 {
    lines.push("network N{stub} \{ import \{ reject } }")
    rule = Rule { test: :always, effects: [:reject], line: lines.size, source: "reject" }
    for hub in 0..size by 2 { lines.push("link N{stub} to N{hub}") }
    for edit world in worlds {
      world.size += 1
      world.turns.push(stub)
      world.imports.push([rule])
      world.exports.push([])
      for hub in 0..size by 2 {
        for link in [(stub, hub), (hub, stub)] { world.roles[link] = "" }
      }
    }
  }
}

fn random_block(edit rng: random.Rng) -> Block {
  spare_bits = rng.below(5)
  Block { first: (rng.below(16) >> spare_bits) << spare_bits, length: 128 - spare_bits }
}

// Adds a random expectation to the file's lines, at this point among its events.
pub fn random_wish(
  edit rng: random.Rng,
  size: Int,
  point: Int,
  last_point: Int,
  edit lines: List<Text>,
) -> Wish {
  var senders = List.filled_by(size, network => network)
  rng.shuffle(edit senders)
  senders.truncate(pick(edit rng, [1, 1, 2, size]))
  (is_always, is_negated) = (rng.below(2) == 0, rng.below(3) == 0)
  block = random_block(edit rng)
  at: Int? = if rng.below(2) == 0 { pick(edit rng, [0, rng.below(size)]) } else { none }
  via: Int? = if rng.below(4) == 0 { rng.below(size) } else { none }

  var source: Text = if is_always { "always expect " } else { "expect " }
  source += if senders.size == size { "*" } else { names(senders, ", ") }
  source += "{if is_negated { " not" } else { "" }} to reach {block.text()}"
  if at is some(network) { source += " at N{network}" }
  if via is some(network) { source += " via N{network}" }
  lines.push(source)

  points: List<Int> = if is_always { List.filled_by(last_point + 1, it => it) } else { [point] }
  Wish { line: lines.size, source, points, senders, is_negated, block, at, via }
}

// Adds a random event to the file's lines. `now` has each prefix's origins so far, and its first
// world has the cuts.
pub fn random_traffic_event(
  edit rng: random.Rng,
  edit now: Map<Block, World>,
  edit lines: List<Text>,
) -> model.Event {
  (first_block, first) = (now.keys()[0], now.values()[0])
  (a, b) = (rng.below(first.size), rng.below(first.size))
  if first.roles.has((a, b)) and rng.below(2) == 0 {
    return add_event(:link(a, b), edit now[first_block], edit lines)
  }

  block = if rng.below(4) == 0 { pick(edit rng, now.keys()) } else { random_block(edit rng) }
  edit world = now.get_or_insert(block, World { ..first, prefix: block.text(), origins: Set() })
  add_event(:origin(a, world.prefix), edit world, edit lines)
}
