// Where a packet goes. Routes are chosen for each prefix alone, and only meet here.
import addr
import ./decision { Choice }
import ./exchange { Exchange }
import ./routes { NetworkId }

pub type Hop = no_route | arrives | hands_to(NetworkId)

// What each network does with one prefix's packets. There are no hops unless it has settled.
pub type Routing {
  pub readonly prefix: addr.Net,
  pub readonly is_settled: Bool,
  pub readonly hops: List<Hop>,
}

pub fn Routing.new(exchange: Exchange) -> Routing {
  is_settled = exchange.is_settled()
  hops: List<Hop> = if is_settled { exchange.state.choices.map(hop_for) } else { [] }
  Routing { prefix: exchange.prefix, is_settled, hops }
}

fn hop_for(choice: Choice) -> Hop {
  match choice {
    :no_route => :no_route
    :own => :arrives
    :learned(offer) => :hands_to(offer.route.path[0])
  }
}

// The routing that each network uses for one address.
pub type Course { used: List<Frozen<Routing>?> }

// `routings` are those of the prefixes that contain the address, which have all settled.
pub fn Course.new(routings: [Frozen<Routing>], network_count: Size) -> Course {
  Course { used: List.filled_by(network_count, network => longest_match(routings, network)) }
}

fn longest_match(routings: [Frozen<Routing>], network: NetworkId) -> Frozen<Routing>? {
  var best: Frozen<Routing>? = none
  for routing in routings {
    if routing.hops[network] is :no_route { continue }
    if best is some(rival) and rival.prefix.prefix_length >= routing.prefix.prefix_length {
      continue
    }

    best = routing
  }

  best
}

// Returns the networks that a packet visits, from its sender to where it arrives. It's empty if the
// sender has no route.
pub fn Course.trip(self, sender: NetworkId) -> List<NetworkId> {
  var trip = List<NetworkId>(), network = sender
  while @used[network] is some(routing) {
    trip.push(network)
    :hands_to(next) = routing.hops[network] else break
    network = next
  }

  trip
}

// Returns the prefix that's used at a network on a trip.
pub fn Course.prefix_at(self, network: NetworkId) -> addr.Net {
  routing = @used[network] else panic("a packet only visits networks that have a route")
  routing.prefix
}
