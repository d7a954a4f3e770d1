// The report that the model expects. Like the model, it shares no code with the program.
import ./model { Advert, Event, Rule, Snapshot, World }

pub fn names(networks: [Int], separator: Str) -> Text {
  networks.map(it => "N{it}").join(separator)
}

fn shown(advert: Advert) -> Text {
  details = [
    if advert.preference != 100 { "preference {advert.preference}" } else { "" },
    if advert.extra > 0 { "length {advert.path.size + advert.extra}" } else { "" },
    if advert.marks.size > 0 { "tagged {advert.marks.keys().sorted().join(" ")}" } else { "" },
  ].filter(detail => detail != "")
  "[{names(advert.path, " ")}]" + if details.size > 0 { " ({details.join(", ")})" } else { "" }
}

fn choice_text(choice: Advert?) -> Text {
  match choice {
    none => "has no route"
    some(advert) if advert.path.is_empty() => "originates it"
    some(advert) => "chooses {shown(advert)}"
  }
}

fn quoted(title: Str, rules: [Rule]) -> Text {
  rules.map(rule => "      {title}, line {rule.line}: {rule.source}\n").join("")
}

// The clauses that act on the route that `from` has for `to`.
fn clauses_text(world: World, now: Snapshot, from: Int, to: Int) -> Text {
  (sent, is_sent, export_rules) = world.exported(now, from, to) else panic("there's a route")
  (_, _, import_rules) = world.imported(sent, from, to)
  quoted("N{from} export", export_rules)
    + if is_sent { quoted("N{to} import", import_rules) } else { "" }
}

// Returns the heading and the details, if what `from` has said to `to` is a leak.
fn leak_text(
  world: World,
  now: Snapshot,
  from: Int,
  to: Int,
  is_read: Bool = true,
) -> (Text, Text)? {
  sent = try now.said.get((from, to))
  source = try sent.path.get(1)
  (before, beyond) = (world.roles[(source, from)], world.roles[(to, from)])
  is_unpaid = [before, beyond].all(role => role == "peer" or role == "provider")
  if sent.path.has(to) or not is_unpaid { return none }

  (offer, is_admitted, _) = world.imported(sent, from, to)
  clauses = clauses_text(world, now, from, to)
  var details = match (is_read, is_admitted) {
    (true, true) => "    N{to} admits {shown(offer)}\n"
    (true, false) => "    N{to} rejects {shown(offer)}\n"
    (false, true) => "    N{to} would admit {shown(offer)}, but it's replaced before it's read\n"
    (false, false) => "    N{to} would reject {shown(offer)}, but it's replaced before it's read\n"
  }

  if not clauses.contains(" export, ") { details += "      N{from} export: no clause applies\n" }
  (
    "  Leak: N{from} passes a route from its {before} N{source} to its {beyond} N{to}\n",
    details + clauses,
  )
}

fn before_text(choice: Advert?) -> Text {
  advert = choice else return "    before, it had no route\n"
  if advert.path.is_empty() { return "    before, it was an origin\n" }
  "    before, it chose {shown(advert)}\n"
}

// If there's an `earlier` state, it leaves out the networks that had the same choice then.
fn settled_text(world: World, now: Snapshot, earlier: Snapshot?) -> Text {
  var text = "", leaks = ""
  for to in 0..world.size {
    choice = now.chosen.get(to)
    if earlier is some(was) and was.chosen.get(to) == choice { continue }

    var reasons = "", others = ""
    for from in 0..world.size {
      (sent, is_sent, _) = world.exported(now, from, to) else continue
      if sent.path.has(to) { continue }

      (offer, is_admitted, _) = world.imported(sent, from, to)
      clauses = clauses_text(world, now, from, to)
      if not is_sent {
        others += "    isn't offered {shown(sent)}\n{clauses}"
      } else if not is_admitted {
        others += "    rejects {shown(offer)}\n{clauses}"
      } else if choice == offer {
        reasons = clauses
      } else {
        others += "    passes over {shown(offer)} {loss(offer, now.chosen[to])}\n{clauses}"
      }
    }

    text += "  N{to} {choice_text(choice)}\n{reasons}{others}"
    if earlier is some(was) { text += before_text(was.chosen.get(to)) }
  }

  for (from, to) in world.roles.keys().sorted() {
    (heading, details) = leak_text(world, now, from, to) else continue
    leaks += heading + details + followers_text(now, to, from)
  }

  if leaks.is_empty() { text } else { "{text}\n{leaks}" }
}

fn loss(loser: Advert, winner: Advert) -> Text {
  first = winner.path.first() else return "for its own route"
  if winner.preference > loser.preference { return "for a higher preference" }
  if winner.path.size + winner.extra < loser.path.size + loser.extra { return "for a shorter path" }
  "in a tie, since N{first} is declared first"
}

// It only speaks of this prefix's chosen paths, and not of where packets go.
fn followers_text(now: Snapshot, to: Int, from: Int) -> Text {
  crossing = now.chosen.filter(
    (network, advert) => "N{network} {names(advert.path, " ")}".contains("N{to} N{from}")
  )
  if crossing.is_empty() {
    ""
  } else {
    "    for this prefix, it's on the chosen path of {names(crossing.keys().sorted(), ", ")}\n"
  }
}

fn message_text(now: Snapshot, link: (Int, Int)) -> Text {
  content = if now.said.get(link) is some(sent) { "announce {shown(sent)}" } else { "withdraw" }
  "    N{link.0} -> N{link.1}: {content}"
}

fn refusal_text(world: World, now: Snapshot, link: (Int, Int)) -> Text {
  sent = now.said.get(link) else return ""
  if sent.path.has(link.1) { return ", dropped as a loop" }
  (_, is_admitted, rules) = world.imported(sent, link.0, link.1)
  if is_admitted { "" } else { ", rejected by line {rules[rules.size - 1].line}" }
}

// The steps from `history[first]` to the end.
fn steps_text(world: World, history: [Snapshot], first: Int) -> Text {
  var text = ""
  for step in first + 1..history.size {
    (was, now) = (history[step - 1], history[step])
    text += "  Step {step}\n"
    for link in world.batch(was) {
      text += "{message_text(was, link)}{refusal_text(world, was, link)}\n"
    }

    for network in 0..world.size {
      choice = now.chosen.get(network)
      if choice != was.chosen.get(network) { text += "    N{network} now {choice_text(choice)}\n" }
    }
  }

  text
}

// Going backward round the cycle from `cycle[at]`, returns the state in which the link's message
// was last read. If it never is, then that's the cycle's first state.
fn last_reading(world: World, cycle: [Snapshot], at: Int, link: (Int, Int)) -> Snapshot {
  (cycle[at..] + cycle[..at]).last_where(it => world.batch(it).has(link)) else cycle[0]
}

fn choices_in_cycle(world: World, cycle: [Snapshot], network: Int) -> Text {
  var stops = Map<Text, Text>()
  for at, now in cycle {
    choice = now.chosen.get(network)
    if stops.has(choice_text(choice)) { continue }

    stops[choice_text(choice)] = if choice is some(advert) and advert.path.first() is some(from) {
      clauses_text(world, last_reading(world, cycle, at, (from, network)), from, network)
    } else {
      ""
    }
  }

  subject = if stops.size > 1 { "  it" } else { "N{network}" }
  text = stops.map((choice, clauses) => "  {subject} {choice}\n{clauses}").join("")
  if stops.size > 1 { "  N{network} keeps changing its mind\n{text}" } else { text }
}

// First come the leaks that have been read when the cycle starts, and then each new one as it's
// read. Last come any that are announced and never read. Each has the first of its routes that's
// admitted, or else the first.
fn leaks_in_cycle(world: World, cycle: [Snapshot]) -> Text {
  var readings =
    world.roles.keys().sorted().map(link => (link, last_reading(world, cycle, 0, link)))
  for now in cycle { readings += world.batch(now).map(link => (link, now)) }

  var leaks = Map<Text, List<Text>>()
  for (link, now) in readings {
    (heading, details) = leak_text(world, now, link.0, link.1) else continue
    leaks.get_or_insert(heading, []).push(details)
  }

  were_read = leaks.keys()
  for now in cycle {
    for (from, to) in world.roles.keys().sorted() {
      (heading, details) = leak_text(world, now, from, to, is_read: false) else continue
      if not were_read.has(heading) { leaks.get_or_insert(heading, []).push(details) }
    }
  }

  text = leaks
    .map(
      (heading, routes) => heading
        + (routes.first_where(it => it.contains(" admit")) else routes[0])
    )
    .join("")
  if text.is_empty() { "" } else { "\n{text}" }
}

// The last state of `history` is the same as `history[first]`.
fn cycle_text(world: World, history: [Snapshot], first: Int) -> Text {
  last = history.size - 1
  cycle = history[first..last]
  var text = ""
  for network in 0..world.size { text += choices_in_cycle(world, cycle, network) }

  text += leaks_in_cycle(world, cycle)
  text += "\n  Waiting after step {first}, and again after step {last}:\n"
  for link in cycle[0].waiting { text += "{message_text(cycle[0], link)}\n" }

  "{text}\n  The cycle:\n{steps_text(world, history, first)}"
}

// Leaves the choices, the earlier ones and the leaks' headings.
fn without_reasons(text: Str) -> Text {
  lines = text.cut_text("\n  Waiting after").0.lines().filter(line => {
    not line.starts_with("    ") or line.starts_with("    before, ") or line.starts_with("    it ")
  })

  lines.map(line => "{line}\n").join("")
}

pub data Options { is_brief: Bool, is_traced: Bool, only_changes: Bool }

// Returns the part of the report that's about this world's prefix, and the most steps that it took
// to settle or to repeat.
pub fn prefix_report(take world: World, events: [Event], options: Options) -> (Text, Int) {
  var now = Snapshot {}, text = "", most_steps = 0
  for stage in 0..=events.size {
    if events.get(stage - 1) is some(event) {
      if event.change is :origin(_, prefix) and prefix != world.prefix { continue }
      if not now.waiting.is_empty() {
        text += "\nNot reached, since it hasn't settled: {event.source} (line {event.line})\n"
        continue
      }

      text += "\nThen {event.source} (line {event.line})\n"
      world.toggle(event.change)
    }

    earlier: Snapshot? = if options.only_changes and stage > 0 { now } else { none }
    for network in 0..world.size { world.think(edit now, network) }
    history = world.history(now)
    now = history[history.size - 1]
    text += stage_text(world, history, earlier, options)
    most_steps = max(most_steps, history.size - 1)
  }

  (text, most_steps)
}

fn stage_text(world: World, history: [Snapshot], earlier: Snapshot?, options: Options) -> Text {
  last = history.size - 1
  first = history.find(history[last]) else panic("it's in the list")
  (verdict, details) = if history[last].waiting.is_empty() {
    ending: Str = if earlier?.chosen == history[last].chosen {
      ", and no choice changes"
    } else {
      ""
    }

    (
      "settles after {last.with_noun("step", "steps")}{ending}",
      settled_text(world, history[last], earlier),
    )
  } else {
    (
      "oscillates: the whole state after step {first} comes back after step {last}",
      cycle_text(world, history, first),
    )
  }

  var text = ""
  if options.is_traced and first > 0 {
    text += "\n{world.prefix}, step by step:\n{steps_text(world, history[..first + 1], 0)}"
  }

  text += "\n{world.prefix} {verdict}.\n"
  if not options.is_brief { return text + details }

  text += without_reasons(details)
  if options.is_traced and details.cut_text("\n  Waiting after").1 is some(messages) {
    text += "\n  Waiting after{messages}"
  }

  text
}
