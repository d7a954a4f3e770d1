import ./parser

// A triangle in which A would rather reach Home through B.
const triangle = """
  network Home \{ originate 10.0.0.0/8 }
  network A \{ import \{ if from B then prefer 200 } }
  network B
  link Home to A, B; link A to B
  """

const home_to_a = 0
const home_to_b = 1
const a_to_home = 2
const a_to_b = 3
const b_to_home = 4
const b_to_a = 5

fn announced() -> Exchange {
  scenario = parser.parse(triangle)
  var exchange = Exchange(Frozen.of(scenario.topology), scenario.origins.keys()[0])
  _ = exchange.set_origin(0, true)
  exchange
}

fn Exchange.paths(self) -> List<List<NetworkId>> {
  @state.choices.map(choice => if choice is :learned(offer) { offer.route.path } else { [] })
}

// Delivers the waiting messages in an order that `picks` decides.
fn Exchange.settle(edit self, picks: [u8]) {
  var step = 0
  while not @is_settled() {
    waiting = @waiting()
    _ = @deliver([waiting[(picks.get(step) else 0) % waiting.size]])
    step += 1
  }
}

test "a newer message replaces one that's still waiting" {
  var exchange = announced()
  expect exchange.waiting() == [home_to_a, home_to_b]
  expect exchange.deliver([home_to_b, home_to_a]) == [a_to_home, a_to_b, b_to_home, b_to_a]
  expect exchange.run_export(a_to_b) == Route { path: [1, 0] }

  expect exchange.deliver([b_to_a]) == []
  expect exchange.run_export(a_to_b) == Route { path: [1, 2, 0] }
  expect exchange.waiting() == [a_to_home, a_to_b, b_to_home]
}

test "in any order, routes spread, and a withdrawal clears them all" (picks: List<u8>) {
  var exchange = announced()
  exchange.settle(picks)
  expect exchange.paths() == [[], [2, 0], [0]]

  _ = exchange.set_origin(0, false)
  exchange.settle(picks)
  expect exchange.state.choices.all(choice => choice is :no_route)
}
