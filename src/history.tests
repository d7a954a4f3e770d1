import ./samples
import ./verdicts

// How many hops it has in memory.
pub fn hops_kept(history: History) -> Int { history.stages.sum(stage => stage.routing.hops.size) }

test "a routing lasts until another is recorded, and only a change is kept" {
  start = samples.start(samples.disagree)
  settled = verdicts.decide(start, none).run.exchange

  var history = History(settled)
  history.record(1, settled)
  history.record(3, start.exchange)
  expect [0, 1, 2, 3, 4].map(point => history.at(point).is_settled)
    == [true, true, true, false, false]
  expect history.at(2).hops == Routing(settled).hops
  expect [1, 2, 3, 4].filter(point => history.changes_at(point)) == [3]
}
