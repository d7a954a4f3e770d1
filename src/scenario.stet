// All that a scenario file says.
import addr
import ./routes { NetworkId }
import ./topology { Topology }

pub table Order | meaning: Str {
  queue         | "one message at a time, oldest first"
  rounds        | "all waiting messages arrive at once"
  turns         | "each network in turn reads all its messages"
}

pub type Change =
  | link(NetworkId, NetworkId, is_cut: Bool)
  | origin(NetworkId, addr.Net, is_origin: Bool)

pub data Event { line: Int, column: Int, source: Text, change: Change }

pub fn Event.concerns(self, prefix: addr.Net) -> Bool {
  match @change {
    :link(_, _, _) => true
    :origin(_, changed, _) => changed == prefix
  }
}

pub data Scenario {
  topology: Topology,
  origins: Map<addr.Net, List<NetworkId>>,  // in the order that the file first names each prefix
  order: Order,
  turns: List<NetworkId>,  // every network, once
  events: List<Event>,
}
