// One prefix's routing at every point. Prefixes are run one after another, so this is kept until
// the others have caught up.
import addr
import ./exchange { Exchange }
import ./forwarding { Hop, Reroute, Routing, is_routing_of, leads_to, with_reroutes }
import ./scenario { Point }

// A stage lasts until the next one. Its routing is `base` with the history's `reroutes[first..end]`
// put in, so stages share a base, and only take room for what has changed.
data Stage {
  since: Point,
  base: Frozen<Routing>,
  first: Size,
  end: Size,
  routing: ProofOnly<Routing>,
}

pub type History { pub readonly prefix: addr.Net, stages: List<Stage>, reroutes: List<Reroute> }
  claim @stages.size > 0 and @stages[0].since == 0
  claim every later in 0..@stages.size {
    every earlier in 0..later { @stages[earlier].since < @stages[later].since }
  }

  claim @stages[@stages.size - 1].end == @reroutes.size
  claim every stage in @stages {
    stage.base.prefix == @prefix
      and stage.first <= stage.end <= @reroutes.size
      and leads_to(stage.base.value, @reroutes[stage.first..stage.end], stage.routing)
      and (stage.first < stage.end or stage.routing == stage.base.value)
  }

pub spec fn routing_at(history: History, point: Int) -> Frozen<Routing> {
  claim result.prefix == history.prefix

  at = history.stages.find_last_where(stage => stage.since <= point) else 0
  Frozen.of(history.stages[at].routing)
}

pub fn History.new(start: Exchange) -> History {
  claim every point: Point { is_routing_of(routing_at(result, point).value, start) }

  History { prefix: start.prefix, stages: [whole_stage(0, Routing(start), 0)], reroutes: [] }
}

fn whole_stage(since: Point, take routing: Routing, end: Size) -> Stage {
  base = Frozen.of(routing)
  Stage { since, routing: proof_only(base.value), base, first: end, end }
}

// Points are recorded in order. One that's left out has the same routing as the point before it.
pub fn History.record(edit self, point: Point, exchange: Exchange) {
  require exchange.prefix == @prefix and point > @stages[@stages.size - 1].since
  claim every other: Point {
    if other < point {
      routing_at(self, other) == routing_at(old self, other)
    } else {
      is_routing_of(routing_at(self, other).value, exchange)
    }
  }

  latest = @stages[@stages.size - 1]
  routing = Routing(exchange)
  if routing.is_settled == latest.base.is_settled {
    reroutes = differences(@at(latest.since).hops, routing.hops)
    if reroutes.is_empty() { return }

    // Once they outnumber the networks, a new base takes no more room than they have, and keeps
    // `at` as quick as a copy.
    end = latest.end + reroutes.size
    if end - latest.first <= routing.hops.size {
      @stages.push(Stage { ..latest, since: point, end, routing: proof_only(routing) })
      @reroutes.extend(reroutes)
      return
    }
  }

  @stages.push(whole_stage(point, routing, @reroutes.size))
}

fn differences(was: [Hop], now: [Hop]) -> List<Reroute> {
  require was.size == now.size
  claim with_reroutes(was, result) == now

  var reroutes = List<Reroute>()
  for network, hop in now {
    invariant with_reroutes(was, reroutes) == now[..network] + was[network..]

    if hop != was[network] { reroutes.push(Reroute { network, hop }) }
  }

  reroutes
}

pub fn History.at(self, point: Point) -> Frozen<Routing> {
  claim result == routing_at(self, point)

  stage = @stages[@stage_at(point)]
  if stage.first == stage.end { return stage.base }
  Frozen.of(stage.base.value.rerouted(@reroutes[stage.first..stage.end], stage.routing))
}

pub fn History.is_settled_at(self, point: Point) -> Bool {
  claim result == routing_at(self, point).is_settled

  @stages[@stage_at(point)].base.is_settled
}

// Returns false if the routing is the same as at the point before.
pub fn History.changes_at(self, point: Point) -> Bool {
  claim result or routing_at(self, point) == routing_at(self, point - 1)

  @stages[@stage_at(point)].since == point
}

fn History.stage_at(self, point: Point) -> Size {
  claim result == @stages.find_last_where(stage => stage.since <= point)

  @stages.partition_point(stage => stage.since <= point) - 1
}
