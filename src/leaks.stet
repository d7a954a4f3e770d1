// Finds route leaks. A network leaks when it carries traffic that neither side pays it
// for: it learns a route from a peer or a provider, and announces it to a peer or a provider.
import ./exchange { Exchange }
import ./hearings { Hearing, hear }
import ./lists { is_ascending }
import ./routes { Neighbor, NetworkId, Role }
import ./topology { SessionId }

pub data Leak {
  hearing: Hearing,
  is_read: Bool = true,  // false if, in a cycle, a newer message always replaces it first
} where hearing.source is not none

// Returns the neighbor that the leaker learned the route from.
pub fn Leak.source(self) -> Neighbor {
  claim result == @hearing.source

  @hearing.source else panic("a leaked route was learned")
}

table is_unpaid(role: Role) -> Bool {
  :peer or :provider  => true
  :customer or :plain => false
}

// A route that's sent back to a network on its path can't draw any traffic, so that's no leak.
pub fn leak_in(hearing: Hearing) -> Leak? {
  source = try hearing.source
  is_sent = hearing.fate is :admitted | :rejected
  if not (is_sent and is_unpaid(source.role) and is_unpaid(hearing.session.receiver().role)) {
    return none
  }

  Leak { hearing }
}

// The rule for a leak, from the links and from what the sender has really announced. The second
// network on that path is the one that it learned the route from.
pub spec fn is_leak(exchange: Exchange, id: SessionId) -> Bool {
  session = exchange.topology.sessions[id]
  route = exchange.run_export(id) else return false
  not route.path.has(session.to)
    and session.sender_role is :customer | :peer
    and any inbound in exchange.topology.sessions {
      inbound.to == session.from
        and route.path.get(1) == inbound.from
        and inbound.sender_role is :peer | :provider
    }
}

pub fn leak_at(exchange: Exchange, id: SessionId) -> Leak? {
  claim (result is not none) == is_leak(exchange, id)
  claim if result is some(leak) { hear(exchange, id) == leak.hearing }
  claim if result is some(leak) { exchange.run_export(id)?.path.get(1) == leak.source().id }

  // Most sessions can be ruled out without running a program.
  session = exchange.topology.sessions[id]
  :learned(offer) = exchange.state.choices[session.from] else return none
  if not (is_unpaid(offer.from.role) and is_unpaid(session.receiver().role)) { return none }

  leak_in(try hear(exchange, id))
}

// Every leak is listed once, in the order of the sessions, and nothing else is.
pub spec fn are_the_leaks(leaks: [Leak], exchange: Exchange) -> Bool {
  is_ascending(leaks.map(leak => leak.hearing.id))
    and (every leak in leaks { is_found_at(leak, exchange, leak.hearing.id) })
    and every id in 0..exchange.topology.sessions.size {
      if is_leak(exchange, id) {
        any leak in leaks { leak.hearing.id == id }
      }
    }
}

pub spec fn is_found_at(leak: Leak, exchange: Exchange, id: SessionId) -> Bool {
  id < exchange.topology.sessions.size
    and is_leak(exchange, id)
    and hear(exchange, id) == leak.hearing
}

pub spec fn has_every_leak(candidates: [SessionId], exchange: Exchange) -> Bool {
  every id in 0..exchange.topology.sessions.size {
    if is_leak(exchange, id) { candidates.has(id) }
  }
}

// Only looks at the `candidates`, which can be in any order.
pub fn settled_leaks(exchange: Exchange, take candidates: List<SessionId>) -> List<Leak> {
  proved require exchange.is_settled()
  proved require has_every_leak(candidates, exchange)
  claim are_the_leaks(result, exchange)

  candidates.sort()
  candidates.dedup()
  prove is_ascending(candidates)
  prove has_every_leak(candidates, exchange)
  var leaks = List<Leak>()
  for at, id in candidates {
    invariant is_ascending(leaks.map(leak => leak.hearing.id))
    invariant every leak in leaks {
      is_found_at(leak, exchange, leak.hearing.id)
        and at > 0
        and leak.hearing.id <= candidates[at - 1]
    }

    leaks.push(leak_at(exchange, id) else continue)
  }

  prove every id in candidates {
    if id < exchange.topology.sessions.size and is_leak(exchange, id) {
      any leak in leaks { leak.hearing.id == id }
    }
  }

  leaks
}

// Returns the networks whose settled paths cross this session, in declaration order.
pub fn followers(exchange: Exchange, crossed: SessionId) -> List<NetworkId> {
  var found = List<NetworkId>(), pending: List<SessionId> = [crossed]
  while pending.pop() is some(id) {
    session = exchange.topology.sessions[id]
    if exchange.state.choices[session.to] is :learned(offer) and offer.from.id == session.from {
      found.push(session.to)
      pending.extend(exchange.topology.outgoing[session.to])
    }
  }

  found.sort()
  found
}

// If a network carries anyone's traffic between two neighbors, and neither of them pays it, then
// that's among the leaks. Here the traffic comes in against `id`, and goes out against `upstream`.
pub proof fn unpaid_transit_is_a_leak(exchange: Exchange, id: SessionId, upstream: SessionId) {
  require exchange.is_settled()
  require id < exchange.topology.sessions.size and upstream < exchange.topology.sessions.size

  spec outbound = exchange.topology.sessions[id]
  spec inbound = exchange.topology.sessions[upstream]
  claim if inbound.to == outbound.from
      and exchange.state.choices[outbound.to] is :learned(offer)
      and offer.route.path.get(0) == outbound.from
      and offer.route.path.get(1) == inbound.from
      and inbound.sender_role is :peer | :provider
      and outbound.receiver().role is :peer | :provider {
    is_leak(exchange, id)
  }
}
