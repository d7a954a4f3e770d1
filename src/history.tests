import ./runs { Run }
import ./samples
import ./verdicts

// How many hops it has in memory.
pub fn hops_kept(history: History) -> Int {
  bases = history.stages.filter(stage => stage.first == stage.end)
  bases.sum(stage => stage.base.hops.size) + history.reroutes.size
}

test "a routing lasts until another is recorded, and only a change is kept" {
  start = samples.start(samples.disagree)
  settled = verdicts.decide(start, none).run.exchange

  var history = History(settled)
  history.record(1, settled)
  history.record(3, start.exchange)
  expect [0, 1, 2, 3, 4].map(point => history.at(point).is_settled)
    == [true, true, true, false, false]
  expect history.at(2).hops == Routing(settled).hops
  expect [1, 2, 3, 4].filter(point => history.changes_at(point)) == [3]
}

test "each point has its own routing, however many changes came before it" (links: List<u8>) {
  (lines, _) = samples.sweep(20)
  var exchange = verdicts.decide(samples.start(lines.join("\n")), none).run.exchange
  var history = History(exchange), expected: List<List<Hop>> = [Routing(exchange).hops]
  for link in links {
    id = link % exchange.topology.sessions.size
    session = exchange.topology.sessions[id]
    _ = exchange.apply(:link(session.from, session.to, not exchange.state.is_cut[id]))
    exchange = verdicts.decide(Run(exchange, :queue, []), none).run.exchange
    history.record(expected.size, exchange)
    expected.push(Routing(exchange).hops)
  }

  for point, hops in expected { expect history.at(point).hops == hops }
}
