// Decides when a prefix's history is added to. That's only at a point where an expectation needs
// its routing, and only if the routing has changed.
import addr
import ./history { History }
import ./progress { Progress }
import ./scenario { Point, Scenario }

pub type Recorder {
  pub readonly history: History?,  // none if no expectation needs this prefix
  points: List<Point>,             // those that are checked, in order
  covered: Point = 0,              // the history is complete up to here
  revision: Int,                   // of the routing that was recorded last
}

// `start` has the prefix's first verdict.
pub fn Recorder.new(scenario: Scenario, start: Progress) -> Recorder {
  exchange = start.verdict.run.exchange
  points = points_checked(scenario, exchange.prefix)
  history: History? = if points.is_empty() { none } else { History(exchange) }
  Recorder { history, points, revision: start.revision }
}

// Completes the history up to the `last` point of the latest verdict, before an event replaces it.
pub fn Recorder.cover(edit self, last: Point, progress: Progress) {
  if progress.revision != @revision
      and @points.get(@points.partition_point(point => point <= @covered)) is some(due)
      and due <= last
      and edit @history is some(kept) {
    kept.record(due, progress.verdict.run.exchange)
    @revision = progress.revision
  }

  @covered = last
}

// Returns the points at which an expectation needs this prefix's routing, in order.
fn points_checked(scenario: Scenario, prefix: addr.Net) -> List<Point> {
  var points = List<Point>()
  for expectation in scenario.expectations {
    if not expectation.prefix.overlaps(prefix) { continue }

    match expectation.timing {
      :once(point) => points.push(point)
      :always => return List.filled_by(scenario.events.size + 1, point => Point(point))
    }
  }

  points.sort()
  points
}
