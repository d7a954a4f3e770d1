// A slow, plain simulator that's written from README.md, and shares no code with the program. It
// remembers every state that it has been in.

pub type Test =
  | always
  | from(Int)
  | to(Int)
  | through(Int)
  | exactly(List<Int>)
  | longer_than(Int)
  | marked

pub type Effect = prefer(Int) | prepend | mark | unmark | accept | reject
pub data Rule { test: Test, effect: Effect, line: Int, source: Text }

// A network as one prefix sees it.
pub data World {
  prefix: Text,
  size: Int,
  order: Text,
  turns: List<Int>,
  roles: Map<(Int, Int), Text>,  // what the first network is to the second, if they're linked
  imports: List<List<Rule>>,
  exports: List<List<Rule>>,
  origins: Set<Int>,
  cut: Set<(Int, Int)> = Set(),
}

pub type Change = link(Int, Int) | origin(Int, prefix: Text)
pub data Event { change: Change, line: Int, source: Text }

pub data Advert { path: List<Int>, extra: Int = 0, is_marked: Bool = false, preference: Int = 100 }

pub data Snapshot {
  chosen: Map<Int, Advert> = Map(),  // an origin's path is empty
  said: Map<(Int, Int), Advert> = Map(),
  kept: Map<(Int, Int), Advert> = Map(),
  waiting: List<(Int, Int)> = [],
  turn: Int = 0,
}

// Returns the route, whether it was accepted, and the rules that acted.
pub fn judge(
  rules: [Rule],
  take advert: Advert,
  from: Int?,
  to: Int?,
) -> (Advert, Bool, List<Rule>) {
  var acted = List<Rule>()
  for rule in rules {
    applies = match rule.test {
      :always => true
      :from(network) => from == network
      :to(network) => to == network
      :through(network) => advert.path.has(network)
      :exactly(path) => advert.path == path
      :longer_than(limit) => advert.path.size + advert.extra > limit
      :marked => advert.is_marked
    }

    if not applies { continue }

    acted.push(rule)
    match rule.effect {
      :prefer(preference) => advert.preference = preference
      :prepend => advert.extra += 1
      :mark => advert.is_marked = true
      :unmark => advert.is_marked = false
      :accept => return (advert, true, acted)
      :reject => return (advert, false, acted)
    }
  }

  (advert, true, acted)
}

// Cuts a link that's up or restores one that's cut, and likewise for an origin.
pub fn World.toggle(edit self, change: Change) {
  match change {
    :link(a, b) => for link in [(a, b), (b, a)] {
      if not @cut.add(link) { @cut.swap_remove(link) }
    }
    :origin(network, _) => if not @origins.add(network) { @origins.swap_remove(network) }
  }
}

pub fn World.exported(self, now: Snapshot, from: Int, to: Int) -> (Advert, Bool, List<Rule>)? {
  if not @roles.has((from, to)) or @cut.has((from, to)) { return none }
  own = try now.chosen.get(from)
  (advert, is_sent, acted) =
    judge(@exports[from], Advert { ..own, path: [from] + own.path }, own.path.first(), to)
  (Advert { ..advert, preference: 100 }, is_sent, acted)
}

pub fn World.think(self, edit now: Snapshot, network: Int) {
  offers = now.kept.filter((link, _) => link.1 == network).values()
  now.chosen.swap_remove(network)
  if @origins.has(network) {
    now.chosen[network] = Advert { path: [] }
  } else if offers.min_by(it => (-it.preference, it.path.size + it.extra, it.path[0]))
      is some(best) {
    now.chosen[network] = best
  }

  for to in 0..@size {
    link = (network, to)
    message: Advert? = if @exported(now, network, to) is some((advert, true, _)) {
      advert
    } else {
      none
    }

    if message == now.said.get(link) { continue }

    if message is some(advert) { now.said[link] = advert } else { now.said.swap_remove(link) }
    now.waiting.push_unique(link)
  }
}

fn World.tidy(self, edit now: Snapshot) {
  if @order != "queue" { now.waiting.sort() }
  while @order == "turns"
      and now.waiting.size > 0
      and not now.waiting.any(link => link.1 == @turns[now.turn]) {
    now.turn = (now.turn + 1) % @size
  }
}

// Returns the links whose messages the next step delivers.
pub fn World.batch(self, now: Snapshot) -> List<(Int, Int)> {
  now.waiting.filter(link => match @order {
    "queue" => link == now.waiting[0]
    "turns" => link.1 == @turns[now.turn]
    else => true
  })
}

fn World.step(self, edit now: Snapshot) {
  batch = @batch(now)
  now.waiting.retain(link => not batch.has(link))

  for (from, to) in batch {
    now.kept.swap_remove((from, to))
    message = now.said.get((from, to)) else continue
    (advert, is_admitted, _) = judge(@imports[to], message, from, none)
    if is_admitted and not message.path.has(to) { now.kept[(from, to)] = advert }
  }

  for network in 0..@size {
    if batch.any(link => link.1 == network) { @think(edit now, network) }
  }

  if @order == "turns" { now.turn = (now.turn + 1) % @size }
  @tidy(edit now)
}

// Returns every state up to the one that's settled, or that has been seen before.
pub fn World.history(self, take now: Snapshot) -> List<Snapshot> {
  now.turn = 0
  now.waiting.sort()
  @tidy(edit now)

  var seen = List<Snapshot>()
  while now.waiting.size > 0 and not seen.has(now) {
    seen.push(now)
    @step(edit now)
  }

  seen + [now]
}
