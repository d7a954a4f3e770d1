// All that a scenario file says.
import addr
import ./routes { NetworkId }
import ./topology { Topology }

pub table Order | meaning: Str {
  queue         | "one message at a time, oldest first"
  rounds        | "all waiting messages arrive at once"
  turns         | "each network in turn reads all its messages"
}

pub data Scenario {
  topology: Topology,
  origins: Map<addr.Net, List<NetworkId>>,  // in the order that the file first names each prefix
  order: Order,
  turns: List<NetworkId>,  // every network, once
}
