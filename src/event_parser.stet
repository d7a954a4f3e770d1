// Reads the `then` statements, which change the network after it has settled.
import addr
import ./routes { NetworkId }
import ./scenario { Change, Event, Scenario }
import ./tokens { Mistake, Tokens }
import ./topology { LinkKey, link_key }
import ./word_parser { Names, read_network, read_prefix }

pub fn read_event(edit tokens: Tokens, names: Names) -> Event {
  start = tokens.at
  verb = tokens.peek()
  change: Change = if tokens.eat("cut") or tokens.eat("restore") {
    a = read_network(edit tokens, names)
    tokens.need("to")
    :link(a, read_network(edit tokens, names), verb.text == "cut")
  } else if tokens.eat("originate") or tokens.eat("withdraw") {
    prefix = read_prefix(edit tokens)
    tokens.need("at")
    :origin(read_network(edit tokens, names), prefix, verb.text == "originate")
  } else {
    fail tokens.expected("cut, restore, originate or withdraw")
  }

  Event { line: verb.line, column: verb.column, source: tokens.source_since(start), change }
}

// Refuses an event that would change nothing, since that's likely to be a slip.
pub fn check_events(scenario: Scenario) {
  var cut = Set<LinkKey>(), origins = Set<(addr.Net, NetworkId)>()
  for prefix, networks in scenario.origins {
    for network in networks { origins.add((prefix, network)) }
  }

  for event in scenario.events {
    problem: Str = match event.change {
      :link(a, b, _) if scenario.topology.session_between(a, b) is none => "there's no such link"
      :link(a, b, true) if not cut.add(link_key(a, b)) => "that link is already cut"
      :link(a, b, false) if not cut.swap_remove(link_key(a, b)) => "that link isn't cut"
      :origin(id, prefix, true) if not origins.add((prefix, id)) =>
        "it already originates that prefix"
      :origin(id, prefix, false) if not origins.swap_remove((prefix, id)) =>
        "it doesn't originate that prefix"
      else => continue
    }

    fail Mistake {
      line: event.line,
      column: event.column,
      message: "can't {event.source}: {problem}",
    }
  }
}
