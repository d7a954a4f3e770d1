// Prints the leaks of a settled network or of a cycle.
import ./exchange { Exchange }
import ./leaks { Leak, followers }
import ./routes { Neighbor }
import ./topology { Topology }
import ./wording { print_clauses, route_text }

pub fn print_leaks(exchange: Exchange, leaks: [Leak], is_brief: Bool) {
  topology = exchange.topology.value
  if not leaks.is_empty() { Console.print("") }
  for leak in leaks {
    session = leak.hearing.session
    from = neighbor_text(topology, leak.source())
    to = neighbor_text(topology, session.receiver())
    Console.print("  Leak: {topology.name(session.from)} passes a route from {from} to {to}")
    if is_brief { continue }

    print_effect(topology, leak)
    if exchange.is_settled() { print_followers(exchange, leak) }
  }
}

fn print_effect(topology: Topology, leak: Leak) {
  hearing = leak.hearing
  receiver = topology.name(hearing.session.to)
  verb = if hearing.fate is :rejected { "reject" } else { "admit" }
  route = route_text(topology, hearing.route)
  if leak.is_read {
    Console.print("    {receiver} {verb}s {route}")
  } else {
    Console.print("    {receiver} would {verb} {route}, but it's replaced before it's read")
  }

  if hearing.export_clauses.is_empty() {
    Console.print("      {topology.name(hearing.session.from)} export: no clause applies")
  }

  print_clauses(topology, hearing)
}

fn print_followers(exchange: Exchange, leak: Leak) {
  names = followers(exchange, leak.hearing.id).map(id => exchange.topology.name(id))
  if not names.is_empty() {
    Console.print("    for this prefix, it's on the chosen path of {names.join(", ")}")
  }
}

fn neighbor_text(topology: Topology, neighbor: Neighbor) -> Text {
  "its {neighbor.role.name} {topology.name(neighbor.id)}"
}
