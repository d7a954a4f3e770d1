// One prefix's routing at every point. Prefixes are run one after another, so this is kept until
// the others have caught up.
import addr
import ./exchange { Exchange }
import ./forwarding { Routing, is_routing_of }
import ./scenario { Point }

// A stage lasts until the next one.
data Stage { since: Point, routing: Frozen<Routing> }

pub type History { pub readonly prefix: addr.Net, stages: List<Stage> }
  claim @stages.size > 0 and @stages[0].since == 0
  claim every later in 0..@stages.size {
    every earlier in 0..later { @stages[earlier].since < @stages[later].since }
  }

  claim every stage in @stages { stage.routing.prefix == @prefix }

pub spec fn routing_at(history: History, point: Int) -> Frozen<Routing> {
  claim result.prefix == history.prefix

  history.stages[history.stages.find_last_where(stage => stage.since <= point) else 0].routing
}

pub fn History.new(start: Exchange) -> History {
  claim every point: Point { is_routing_of(routing_at(result, point).value, start) }

  History { prefix: start.prefix, stages: [Stage { since: 0, routing: Frozen.of(Routing(start)) }] }
}

// Points are recorded in order. One that's left out has the same routing as the point before it.
pub fn History.record(edit self, point: Point, exchange: Exchange) {
  require exchange.prefix == @prefix and point > @stages[@stages.size - 1].since
  claim every other: Point {
    if other < point {
      routing_at(self, other) == routing_at(old self, other)
    } else {
      is_routing_of(routing_at(self, other).value, exchange)
    }
  }

  latest = @stages[@stages.size - 1]
  routing = Routing(exchange)
  if routing.is_settled == latest.routing.is_settled and routing.hops == latest.routing.hops {
    return
  }

  @stages.push(Stage { since: point, routing: Frozen.of(routing) })
}

pub fn History.at(self, point: Point) -> Frozen<Routing> {
  claim result == routing_at(self, point)

  @stages[@stage_at(point)].routing
}

// Returns false if the routing is the same as at the point before.
pub fn History.changes_at(self, point: Point) -> Bool {
  claim result or routing_at(self, point) == routing_at(self, point - 1)

  @stages[@stage_at(point)].since == point
}

fn History.stage_at(self, point: Point) -> Size {
  claim result == @stages.find_last_where(stage => stage.since <= point)

  @stages.partition_point(stage => stage.since <= point) - 1
}
