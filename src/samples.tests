// Small scenarios for the tests of other modules.
import ./exchange { Exchange }
import ./parser
import ./runs { Run }

// A and B would each rather reach Home through the other.
pub const disagree = """
  network Home \{ originate 10.0.0.0/8 }
  network A \{ import \{ if from B then prefer 200 } }
  network B \{ import \{ if from A then prefer 200 } }
  link Home to A, B; link A to B
  """

// Returns the run of the prefix with this index, before its first step.
pub fn start(text: Str, index: Size = 0) -> Run {
  scenario = parser.parse(text)
  prefix = scenario.origins.keys()[index]
  var exchange = Exchange(Frozen.of(scenario.topology), prefix)
  for origin in scenario.origins[prefix] { exchange.set_origin(origin, true) }
  Run(exchange, scenario.order, scenario.turns)
}
