// One prefix's routing at every point. Prefixes are run one after another, so this is kept until
// the others have caught up.
import addr
import ./exchange { Exchange }
import ./forwarding { Routing }
import ./scenario { Point }

// A stage lasts until the next one.
data Stage { since: Point, routing: Frozen<Routing> }

pub type History { pub readonly prefix: addr.Net, stages: List<Stage> }

pub fn History.new(start: Exchange) -> History {
  History { prefix: start.prefix, stages: [Stage { since: 0, routing: Frozen.of(Routing(start)) }] }
}

// Points are recorded in order. One that's left out has the same routing as the point before it.
pub fn History.record(edit self, point: Point, exchange: Exchange) {
  latest = @stages[@stages.size - 1]
  routing = Routing(exchange)
  if routing.is_settled == latest.routing.is_settled and routing.hops == latest.routing.hops {
    return
  }

  @stages.push(Stage { since: point, routing: Frozen.of(routing) })
}

pub fn History.at(self, point: Point) -> Frozen<Routing> { @stages[@stage_at(point)].routing }

// Returns false if the routing is the same as at the point before.
pub fn History.changes_at(self, point: Point) -> Bool { @stages[@stage_at(point)].since == point }

fn History.stage_at(self, point: Point) -> Size {
  @stages.partition_point(stage => stage.since <= point) - 1
}
