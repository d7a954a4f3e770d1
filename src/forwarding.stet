// Where a packet goes. Routes are chosen for each prefix alone, and only meet here.
import addr
import ./decision { Choice }
import ./exchange { Exchange }
import ./lists { is_distinct }
import ./routes { NetworkId }

pub type Hop = no_route | arrives | hands_to(NetworkId)

// What each network does with one prefix's packets. There are no hops unless it has settled.
pub type Routing {
  pub readonly prefix: addr.Net,
  pub readonly is_settled: Bool,
  pub readonly hops: List<Hop>,
  distances: ProofOnly<List<Size>>,  // how many networks are on each chosen path
}
  // A packet is only handed to a network that has a route too, and is nearer to the origin.
  claim @distances.size == @hops.size and every network, hop in @hops {
    if hop is :hands_to(next) {
      next < @hops.size and @hops[next] is not :no_route and @distances[next] < @distances[network]
    }
  }

pub fn Routing.new(exchange: Exchange) -> Routing {
  claim is_routing_of(result, exchange)

  is_settled = exchange.is_settled()
  choices: [Choice] = if is_settled { exchange.state.choices } else { [] }
  Routing {
    prefix: exchange.prefix,
    is_settled,
    hops: choices.map(hop_for),
    distances: proof_only(choices.map(choice => distance(choice))),
  }
}

// Packets arrive at an origin. Any other network hands them to the first on its chosen path.
pub spec fn is_routing_of(routing: Routing, exchange: Exchange) -> Bool {
  state = exchange.state
  routing.prefix == exchange.prefix
    and routing.is_settled == not state.is_waiting.has(true)
    and routing.hops.size == (if routing.is_settled { state.choices.size } else { 0 })
    and every network, hop in routing.hops {
      match hop {
        :no_route => state.choices[network] is :no_route
        :arrives => state.is_origin[network]
        :hands_to(next) => not state.is_origin[network]
          and state.choices[network] is :learned(offer)
          and offer.route.path.first() == next
      }
    }
}

// One network's new hop.
pub data Reroute { network: NetworkId, hop: Hop }

// The hops once these have been put in, in order.
pub spec fn with_reroutes(hops: [Hop], reroutes: [Reroute]) -> [Hop] {
  claim result.size == hops.size

  last = reroutes.last() else return hops
  earlier = with_reroutes(hops, reroutes[..reroutes.size - 1])
  if last.network < hops.size { earlier.with_item_at(last.network, last.hop) } else { earlier }
}

// Whether putting the reroutes into `base` gives `goal`.
pub spec fn leads_to(base: Routing, reroutes: [Reroute], goal: Routing) -> Bool {
  goal.prefix == base.prefix
    and goal.is_settled == base.is_settled
    and goal.hops == with_reroutes(base.hops, reroutes)
}

pub fn Routing.rerouted(self, reroutes: [Reroute], goal: ProofOnly<Routing>) -> Routing {
  proved require leads_to(self, reroutes, goal)
  claim result == goal

  var hops = copy @hops
  for at, reroute in reroutes {
    invariant hops == with_reroutes(@hops, reroutes[..at])

    hops[reroute.network] = reroute.hop
  }

  Routing { prefix: @prefix, is_settled: @is_settled, hops, distances: proof_only(goal.distances) }
}

fn hop_for(choice: Choice) -> Hop {
  match choice {
    :no_route => :no_route
    :own => :arrives
    :learned(offer) => :hands_to(offer.route.path[0])
  }
}

fn distance(choice: Choice) -> Size {
  if choice is :learned(offer) { offer.route.path.size } else { 0 }
}

pub spec fn has_route(routing: Routing, network: NetworkId) -> Bool {
  network < routing.hops.size and routing.hops[network] is not :no_route
}

// A network uses the longest of these prefixes that it has a route for. Returns its index.
pub spec fn used_at(routings: [Frozen<Routing>], network: NetworkId) -> Int? {
  claim if result is some(used) {
    0 <= used < routings.size and has_route(routings[used].value, network)
  }

  // Two prefixes that contain one address never tie, but the first would win.
  claim every index, other in routings {
    if has_route(other.value, network) {
      result is some(used)
        and (other.prefix.prefix_length < routings[used].prefix.prefix_length
          or (other.prefix.prefix_length == routings[used].prefix.prefix_length and used <= index))
    }
  }

  last = try routings.last()
  earlier = used_at(routings[..routings.size - 1], network)
  if not has_route(last.value, network) { return earlier }
  is_beaten =
    earlier is some(rival) and routings[rival].prefix.prefix_length >= last.prefix.prefix_length
  if is_beaten { earlier } else { routings.size - 1 }
}

// The networks that a packet visits, when each decides afresh.
pub spec fn trip_from(routings: [Frozen<Routing>], network: NetworkId) -> [NetworkId] {
  decreases way_to_go(routings, network)

  used = used_at(routings, network) else return []
  :hands_to(next) = routings[used].hops[network] else return [network]
  [network] + trip_from(routings, next)
}

// Each hop lowers this, since the next network uses a longer prefix, or the same one with a shorter
// path.
spec fn way_to_go(routings: [Frozen<Routing>], network: NetworkId) -> Int {
  used = used_at(routings, network) else return 0
  rank = (128 - routings[used].prefix.prefix_length) * routings.size + used
  rank * (1 << 57) + routings[used].distances[network]
}

// A packet that leaves its sender arrives, and visits no network twice.
pub proof fn every_trip_arrives(routings: [Frozen<Routing>], sender: NetworkId) {
  spec trip = trip_from(routings, sender)
  claim trip.is_empty() == every routing in routings { not has_route(routing.value, sender) }
  claim if trip.last() is some(end) {
    used_at(routings, end) is some(used) and routings[used].hops[end] is :arrives
  }

  claim is_distinct(trip)
  claim every network in trip { way_to_go(routings, network) <= way_to_go(routings, sender) }

  decreases way_to_go(routings, sender)

  if used_at(routings, sender) is some(used) and routings[used].hops[sender] is :hands_to(next) {
    every_trip_arrives(routings, next)
  }
}

// Which routing each network uses for one address.
pub type Course { pub readonly routings: List<Frozen<Routing>>, used: List<Size?> }
  claim every network, used in @used { used == used_at(@routings, network) }

// `routings` are those of the prefixes that contain the address, which have all settled.
pub fn Course.new(take routings: List<Frozen<Routing>>, network_count: Size) -> Course {
  claim result.routings == old routings

  used = List.filled_by(network_count, network => longest_match(routings, network))
  Course { routings, used }
}

fn longest_match(routings: [Frozen<Routing>], network: NetworkId) -> Size? {
  claim result == used_at(routings, network)

  var best: Size? = none
  for index, routing in routings {
    invariant best == used_at(routings[..index], network)

    if routing.hops[network] is :no_route { continue }
    if best is some(rival)
        and routings[rival].prefix.prefix_length >= routing.prefix.prefix_length {
      continue
    }

    best = index
  }

  best
}

// Returns the networks that a packet visits, from its sender to where it arrives. It's empty if the
// sender has no route.
pub fn Course.trip(self, sender: NetworkId) -> List<NetworkId> {
  claim result == trip_from(@routings, sender)
  claim terminates

  var trip = List<NetworkId>(), network = sender
  while @used[network] is some(used) {
    invariant trip + trip_from(@routings, network) == trip_from(@routings, sender)
    decreases way_to_go(@routings, network)

    trip.push(network)
    :hands_to(next) = @routings[used].hops[network] else break
    network = next
  }

  trip
}

// Returns the prefix that's used at a network on a trip.
pub fn Course.prefix_at(self, network: NetworkId) -> addr.Net {
  claim used_at(@routings, network) is some(used) and result == @routings[used].prefix

  used = @used[network] else panic("a packet only visits networks that have a route")
  @routings[used].prefix
}
