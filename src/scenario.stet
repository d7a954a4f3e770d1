// All that a scenario file says.
import addr
import ./routes { NetworkId }
import ./topology { Topology }

pub table Order | meaning: Str {
  queue         | "one message at a time, oldest first"
  rounds        | "all waiting messages arrive at once"
  turns         | "each network in turn reads all its messages"
}

pub type Change =
  | link(NetworkId, NetworkId, is_cut: Bool)
  | origin(NetworkId, addr.Net, is_origin: Bool)

pub data Event { line: Int, column: Int, source: Text, change: Change }

pub fn Event.concerns(self, prefix: addr.Net) -> Bool {
  match @change {
    :link(_, _, _) => true
    :origin(_, changed, _) => changed == prefix
  }
}

// Point 0 is the start, and point n is just after the file's nth event.
pub type Point = Size

pub type Timing = once(Point) | always

pub data Expectation {
  line: Int,
  source: Text,
  timing: Timing,
  senders: List<NetworkId>?,  // in declaration order, or none for every network
  is_negated: Bool,
  prefix: addr.Net,
  at: NetworkId?,
  via: NetworkId?,
}

pub data Scenario {
  topology: Topology,
  origins: Map<addr.Net, List<NetworkId>>,  // in the order that the file first names each prefix
  order: Order,
  turns: List<NetworkId>,  // every network, once
  events: List<Event>,
  expectations: List<Expectation>,
}
