import ./samples

fn verdict(order: Str, max_steps: Int?) -> (Outcome, Int) {
  found = decide(samples.start("{samples.disagree}\norder {order}"), max_steps)
  (found.outcome, found.steps)
}

test "the same policies settle or oscillate, depending on the order" {
  expect verdict("queue", none) == (:settles, 6)
  expect verdict("turns", none) == (:settles, 4)
  expect verdict("rounds", none) == (:oscillates(2), 1)
}

test "states with the same choices and offers differ if their queues do" {
  var run = samples.start(samples.disagree)
  for _ in 0..2 { run.step() }
  earlier = run
  run.step()
  expect run.exchange.state.choices == earlier.exchange.state.choices
  expect run.exchange.state.offers == earlier.exchange.state.offers
  expect run != earlier
}

test "running out of steps is neither settling nor oscillating" {
  expect verdict("queue", 5) == (:undecided, 5)
  expect verdict("queue", 6) == (:settles, 6)
  expect verdict("rounds", 2) == (:undecided, 2)
}

test "a network with no neighbors is settled from the start" {
  found = decide(
    samples.start("network A \{ originate ::/0 }; order {each("queue", "rounds", "turns")}"),
    0,
  )
  expect found.outcome == :settles and found.run.exchange.state.choices == [:own]
}
