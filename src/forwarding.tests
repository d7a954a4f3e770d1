import ./samples
import ./verdicts

// A turns down Evil's route, but B, which carries its traffic, doesn't. C has no link.
const hijack = """
  network Home \{ originate 10.0.0.0/22 }
  network A \{ import \{ if path has Evil then reject } }
  network B
  network Evil \{ originate 10.0.1.0/24 }
  network C
  link B to Home, A, Evil
  """

fn settled(text: Str, index: Size) -> Frozen<Routing> {
  Frozen.of(Routing(verdicts.decide(samples.start(text, index), none).run.exchange))
}

test "a routing has each network's next hop, once it has settled" {
  expect settled(hijack, 0).hops == [:arrives, :hands_to(2), :hands_to(0), :hands_to(2), :no_route]

  unsettled = Routing(samples.start(hijack).exchange)
  expect not unsettled.is_settled and unsettled.hops.is_empty()
}

test "each network decides afresh, by the longest prefix that it has a route for" {
  course = Course(each([0, 1], [1, 0]).map(index => settled(hijack, index)), 5)
  expect course.trip(1) == [1, 2, 3]
  expect course.trip(1).map(network => "{course.prefix_at(network)}")
    == ["10.0.0.0/22", "10.0.1.0/24", "10.0.1.0/24"]
  expect course.trip(0) == [0, 2, 3] and course.trip(3) == [3] and course.trip(4) == []
}

test "nobody has a route to an address that's in no prefix" { expect Course([], 2).trip(1) == [] }
