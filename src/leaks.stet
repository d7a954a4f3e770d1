// Finds and prints route leaks. A network leaks when it carries traffic that neither side pays it
// for: it learns a route from a peer or a provider, and announces it to a peer or a provider.
import ./exchange { Exchange }
import ./hearings { Hearing, hear }
import ./routes { Neighbor, NetworkId, Role }
import ./topology { SessionId, Topology }
import ./wording { print_clauses, route_text }

pub data Leak {
  hearing: Hearing,
  source: Neighbor,
  followers: List<NetworkId> = [],  // the networks whose settled paths take the leak
  is_read: Bool = true,  // false if, in a cycle, a newer message always replaces it first
}

table is_unpaid(role: Role) -> Bool {
  :peer or :provider  => true
  :customer or :plain => false
}

// A route that's sent back to a network on its path can't draw any traffic, so that's no leak.
pub fn leak_in(hearing: Hearing) -> Leak? {
  source = try hearing.source
  is_sent = hearing.fate is :admitted | :rejected
  if not (is_sent and is_unpaid(source.role) and is_unpaid(hearing.session.receiver().role)) {
    return none
  }

  Leak { hearing, source }
}

// The rule for a leak, from the links and from what the sender has really announced. The second
// network on that path is the one that it learned the route from.
pub spec fn is_leak(exchange: Exchange, id: SessionId) -> Bool {
  session = exchange.topology.sessions[id]
  route = exchange.told(id) else return false
  not route.path.has(session.to)
    and session.sender_role is :customer | :peer
    and any inbound in exchange.topology.sessions {
      inbound.to == session.from
        and route.path.get(1) == inbound.from
        and inbound.sender_role is :peer | :provider
    }
}

pub fn leak_at(exchange: Exchange, id: SessionId) -> Leak? {
  claim (result is not none) == is_leak(exchange, id)
  claim if result is some(leak) {
    hear(exchange, id) == leak.hearing and leak.hearing.source == leak.source
  }

  claim if result is some(leak) { exchange.told(id)?.path.get(1) == leak.source.id }

  leak_in(try hear(exchange, id))
}

pub fn settled_leaks(exchange: Exchange) -> List<Leak> {
  proved require exchange.is_settled()

  // Every leak is listed once, and nothing else is.
  spec leaking = range_list(0, exchange.topology.sessions.size).filter(id => is_leak(exchange, id))
  claim result.size == leaking.size
  claim every at, leak in result {
    hear(exchange, leaking[at]) == leak.hearing and leak.hearing.source == leak.source
  }

  var leaks = List<Leak>()
  for id in 0..exchange.topology.sessions.size {
    spec found = range_list(0, id).filter(other => is_leak(exchange, other))

    // `leaks` has one for each leaking session so far.
    invariant leaks.size == found.size
    invariant every at, leak in leaks {
      hear(exchange, found[at]) == leak.hearing and leak.hearing.source == leak.source
    }

    leaks.push(leak_at(exchange, id) else continue)
  }

  add_followers(exchange, edit leaks)
  leaks
}

fn add_followers(exchange: Exchange, edit leaks: List<Leak>) {
  claim leaks.size == (old leaks).size
  claim every at, leak in leaks {
    leak.hearing == (old leaks)[at].hearing and leak.source == (old leaks)[at].source
  }

  var positions = Map<(NetworkId, NetworkId), Size>()
  for at, leak in leaks {
    positions[(leak.hearing.session.from, leak.hearing.session.to)] = at
  }

  for network, choice in exchange.state.choices {
    :learned(offer) = choice else continue
    var receiver = network
    for sender in offer.route.path {
      if positions.get((sender, receiver)) is some(at) { leaks[at].followers.push(network) }
      receiver = sender
    }
  }
}

// If a network carries anyone's traffic between two neighbors, and neither of them pays it, then
// that's among the leaks. Here the traffic comes in against `id`, and goes out against `upstream`.
pub proof fn unpaid_transit_is_a_leak(exchange: Exchange, id: SessionId, upstream: SessionId) {
  require exchange.is_settled()
  require id < exchange.topology.sessions.size and upstream < exchange.topology.sessions.size

  spec outbound = exchange.topology.sessions[id]
  spec inbound = exchange.topology.sessions[upstream]
  claim if inbound.to == outbound.from
      and exchange.state.choices[outbound.to] is :learned(offer)
      and offer.route.path.get(0) == outbound.from
      and offer.route.path.get(1) == inbound.from
      and inbound.sender_role is :peer | :provider
      and outbound.receiver().role is :peer | :provider {
    is_leak(exchange, id)
  }
}

pub fn print_leaks(topology: Topology, leaks: [Leak], is_brief: Bool) {
  if not leaks.is_empty() { Console.print("") }
  for leak in leaks {
    session = leak.hearing.session
    from = neighbor_text(topology, leak.source)
    to = neighbor_text(topology, session.receiver())
    Console.print("  Leak: {topology.name(session.from)} passes a route from {from} to {to}")
    if not is_brief { print_effect(topology, leak) }
  }
}

fn print_effect(topology: Topology, leak: Leak) {
  hearing = leak.hearing
  receiver = topology.name(hearing.session.to)
  verb = if hearing.fate is :rejected { "reject" } else { "admit" }
  route = route_text(topology, hearing.route)
  if leak.is_read {
    Console.print("    {receiver} {verb}s {route}")
  } else {
    Console.print("    {receiver} would {verb} {route}, but it's replaced before it's read")
  }

  if hearing.export_clauses.is_empty() {
    Console.print("      {topology.name(hearing.session.from)} export: no clause applies")
  }

  print_clauses(topology, hearing)
  if not leak.followers.is_empty() {
    names = leak.followers.map(id => topology.name(id))
    Console.print("    for this prefix, it's on the chosen path of {names.join(", ")}")
  }
}

fn neighbor_text(topology: Topology, neighbor: Neighbor) -> Text {
  "its {neighbor.role.name} {topology.name(neighbor.id)}"
}
