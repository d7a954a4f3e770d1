// Finds and prints route leaks. A network leaks when it carries traffic that neither side pays it
// for: it learns a route from a peer or a provider, and announces it to a peer or a provider.
import ./exchange { Exchange }
import ./hearings { Hearing, hear }
import ./routes { Neighbor, NetworkId, Role }
import ./topology { Topology }
import ./wording { print_clauses, route_text }

pub data Leak {
  hearing: Hearing,
  source: Neighbor,
  followers: List<NetworkId> = [],  // the networks whose settled paths take the leak
}

table is_unpaid(role: Role) -> Bool {
  :peer or :provider  => true
  :customer or :plain => false
}

// A route that's sent back to a network on its path can't draw any traffic, so that's no leak.
pub fn leak_in(hearing: Hearing) -> Leak? {
  source = try hearing.source
  is_sent = hearing.fate is :admitted | :rejected
  if not (is_sent and is_unpaid(source.role) and is_unpaid(hearing.session.receiver().role)) {
    return none
  }

  Leak { hearing, source }
}

pub fn settled_leaks(exchange: Exchange) -> List<Leak> {
  var leaks = Map<(NetworkId, NetworkId), Leak>()
  for id, session in exchange.topology.sessions {
    hearing = hear(exchange, id) else continue
    leaks[(session.from, session.to)] = leak_in(hearing) else continue
  }

  for network, choice in exchange.state.choices {
    :learned(offer) = choice else continue
    var receiver = network
    for sender in offer.route.path {
      if edit leaks.get((sender, receiver)) is some(leak) { leak.followers.push(network) }
      receiver = sender
    }
  }

  leaks.values()
}

pub fn print_leaks(topology: Topology, leaks: [Leak], is_brief: Bool) {
  if not leaks.is_empty() { Console.print("") }
  for leak in leaks {
    session = leak.hearing.session
    from = neighbor_text(topology, leak.source)
    to = neighbor_text(topology, session.receiver())
    Console.print("  Leak: {topology.name(session.from)} passes a route from {from} to {to}")
    if not is_brief { print_effect(topology, leak) }
  }
}

fn print_effect(topology: Topology, leak: Leak) {
  hearing = leak.hearing
  verb = if hearing.fate is :rejected { "rejects" } else { "admits" }
  Console.print(
    "    {topology.name(hearing.session.to)} {verb} {route_text(topology, hearing.route)}"
  )
  if hearing.export_clauses.is_empty() {
    Console.print("      {topology.name(hearing.session.from)} export: no clause applies")
  }

  print_clauses(topology, hearing)
  if not leak.followers.is_empty() {
    Console.print(
      "    it draws traffic from {leak.followers.map(id => topology.name(id)).join(", ")}"
    )
  }
}

fn neighbor_text(topology: Topology, neighbor: Neighbor) -> Text {
  "its {neighbor.role.name} {topology.name(neighbor.id)}"
}
