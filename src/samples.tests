// Small scenarios for the tests of other modules.
import ./exchange { Exchange }
import ./parser
import ./runs { Run }

// A and B would each rather reach Home through the other.
pub const disagree = """
  network Home \{ originate 10.0.0.0/8 }
  network A \{ import \{ if from B then prefer 200 } }
  network B \{ import \{ if from A then prefer 200 } }
  link Home to A, B; link A to B
  """

const disagree_file: [u8] = embed "../examples/disagree.routes"

// The same networks with 192.0.2.0/24, in rounds, where they oscillate.
pub fn disagree_example() -> Text { disagree_file.utf8_lossy() }

// The links of a ring of A, B and C around Home, on six lines.
pub const ring_links = """
  link Home to A
  link Home to B
  link Home to C
  link A to B
  link B to C
  link C to A
  """

// Declares the ring's members in this order, on five lines each. Each would rather reach Home
// through the next, for any prefix or `only_for` one, so they never settle.
pub fn ring_members(order: Str = "A B C", only_for: Str? = none) -> Text {
  next = Map.of_pairs([("A", "B"), ("B", "C"), ("C", "A")])
  guard: Text = if only_for is some(prefix) { "prefix is {prefix} and " } else { "" }
  members = order.words().map(name => """
    network {name} \{
      import \{
        if {guard}path is [{next[name]} Home] then prefer 200
      }
    }
    """)
  members.join("\n")
}

// Returns the run of the prefix with this index, before its first step.
pub fn start(text: Str, index: Size = 0) -> Run {
  scenario = parser.parse(text)
  prefix = scenario.origins.keys()[index]
  var exchange = Exchange(Frozen.of(scenario.topology), prefix)
  for origin in scenario.origins[prefix] { _ = exchange.set_origin(origin, true) }
  Run(exchange, scenario.order, scenario.turns)
}

// Returns the lines that declare and link this many networks, and the events that cut and restore
// each link in turn.
pub fn sweep(size: Int) -> (List<Text>, List<Text>) {
  var lines: List<Text> = ["network N0 \{ originate 10.0.0.0/24 }"], events = List<Text>()
  for network in 1..size {
    lines.push("network N{network}")
    for other in Set.of([network / 8, network / 9]) {
      ends = "N{network} to N{other}"
      lines.push("link {ends}")
      events += ["then cut {ends}", "then restore {ends}"]
    }
  }

  (lines, events)
}
