// A slow, plain simulator that's written from README.md, and shares no code with the program. It
// remembers every state that it has been in.

pub type Test =
  | always
  | own
  | from(Int)
  | to(Int)
  | from_role(Text)
  | to_role(Text)
  | through(Int)
  | exactly(List<Int>)
  | second_is(Int)
  | length_in(List<Int>)
  | preference_above(Int)
  | prefix_is(Text)
  | marked(Text)
  | opposite(Test)
  | both(Test, Test)
  | either(Test, Test)

pub type Effect = prefer(Int) | prepend(Int) | mark(Text) | unmark(Text) | accept | reject
pub data Rule { test: Test, effects: List<Effect>, line: Int, source: Text }

// A network as one prefix sees it.
pub data World {
  prefix: Text,
  size: Int,
  order: Text,
  turns: List<Int>,
  roles: Map<(Int, Int), Text>,  // what the first network is to the second, if they're linked
  imports: List<List<Rule>>,
  exports: List<List<Rule>>,
  origins: Set<Int>,
  cut: Set<(Int, Int)> = Set(),
}

pub type Change = link(Int, Int) | origin(Int, prefix: Text)
pub data Event { change: Change, line: Int, source: Text }

pub data Advert { path: List<Int>, extra: Int = 0, marks: Set<Text> = Set(), preference: Int = 100 }

pub data Snapshot {
  chosen: Map<Int, Advert> = Map(),  // an origin's path is empty
  said: Map<(Int, Int), Advert> = Map(),
  kept: Map<(Int, Int), Advert> = Map(),
  waiting: List<(Int, Int)> = [],
  turn: Int = 0,
}

fn World.passes(self, test: Test, advert: Advert, judge: Int, from: Int?, to: Int?) -> Bool {
  match test {
    :always => true
    :own => advert.path == [judge]
    :from(network) => from == network
    :to(network) => to == network
    :from_role(role) => from is some(network) and @roles[(network, judge)] == role
    :to_role(role) => to is some(network) and @roles[(network, judge)] == role
    :through(network) => advert.path.has(network)
    :exactly(path) => advert.path == path
    :second_is(network) => advert.path.get(1) == network
    :length_in(lengths) => lengths.has(advert.path.size + advert.extra)
    :preference_above(limit) => advert.preference > limit
    :prefix_is(prefix) => @prefix == prefix
    :marked(mark) => advert.marks.has(mark)
    :opposite(a) => not @passes(a, advert, judge, from, to)
    :both(a, b) => @passes(a, advert, judge, from, to) and @passes(b, advert, judge, from, to)
    :either(a, b) => @passes(a, advert, judge, from, to) or @passes(b, advert, judge, from, to)
  }
}

// Runs the network's export rules if there's a `to`, and otherwise its import rules. Returns the
// route, whether it was accepted, and the rules that acted.
fn World.judge(
  self,
  network: Int,
  take advert: Advert,
  from: Int?,
  to: Int?,
) -> (Advert, Bool, List<Rule>) {
  var acted = List<Rule>()
  rules = if to is none { @imports[network] } else { @exports[network] }
  for rule in rules {
    if not @passes(rule.test, advert, network, from, to) { continue }

    acted.push(rule)
    for effect in rule.effects {
      match effect {
        :prefer(preference) => advert.preference = preference
        :prepend(hops) => advert.extra += hops
        :mark(mark) => advert.marks.extend([mark])
        :unmark(mark) => advert.marks.retain(other => other != mark)
        :accept => return (advert, true, acted)
        :reject => return (advert, false, acted)
      }
    }
  }

  (advert, true, acted)
}

pub fn World.imported(self, advert: Advert, from: Int, to: Int) -> (Advert, Bool, List<Rule>) {
  @judge(to, advert, from, none)
}

// Cuts a link that's up or restores one that's cut, and likewise for an origin.
pub fn World.toggle(edit self, change: Change) {
  match change {
    :link(a, b) => for link in [(a, b), (b, a)] {
      if not @cut.add(link) { @cut.swap_remove(link) }
    }
    :origin(network, _) => if not @origins.add(network) { @origins.swap_remove(network) }
  }
}

pub fn World.exported(self, now: Snapshot, from: Int, to: Int) -> (Advert, Bool, List<Rule>)? {
  if not @roles.has((from, to)) or @cut.has((from, to)) { return none }
  own = try now.chosen.get(from)
  (advert, is_sent, acted) =
    @judge(from, Advert { ..own, path: [from] + own.path }, own.path.first(), to)
  (Advert { ..advert, preference: 100 }, is_sent, acted)
}

pub fn World.think(self, edit now: Snapshot, network: Int) {
  offers = now.kept.filter((link, _) => link.1 == network).values()
  now.chosen.swap_remove(network)
  if @origins.has(network) {
    now.chosen[network] = Advert { path: [] }
  } else if offers.min_by(it => (-it.preference, it.path.size + it.extra, it.path[0]))
      is some(best) {
    now.chosen[network] = best
  }

  for to in 0..@size {
    link = (network, to)
    message: Advert? = if @exported(now, network, to) is some((advert, true, _)) {
      advert
    } else {
      none
    }

    if message == now.said.get(link) { continue }

    if message is some(advert) { now.said[link] = advert } else { now.said.swap_remove(link) }
    now.waiting.push_unique(link)
  }
}

fn World.tidy(self, edit now: Snapshot) {
  if @order != "queue" { now.waiting.sort() }
  while @order == "turns"
      and now.waiting.size > 0
      and not now.waiting.any(link => link.1 == @turns[now.turn]) {
    now.turn = (now.turn + 1) % @size
  }
}

// Returns the links whose messages the next step delivers.
pub fn World.batch(self, now: Snapshot) -> List<(Int, Int)> {
  now.waiting.filter(link => match @order {
    "queue" => link == now.waiting[0]
    "turns" => link.1 == @turns[now.turn]
    else => true
  })
}

fn World.step(self, edit now: Snapshot) {
  batch = @batch(now)
  now.waiting.retain(link => not batch.has(link))

  for (from, to) in batch {
    now.kept.swap_remove((from, to))
    message = now.said.get((from, to)) else continue
    (advert, is_admitted, _) = @imported(message, from, to)
    if is_admitted and not message.path.has(to) { now.kept[(from, to)] = advert }
  }

  for network in 0..@size {
    if batch.any(link => link.1 == network) { @think(edit now, network) }
  }

  if @order == "turns" { now.turn = (now.turn + 1) % @size }
  @tidy(edit now)
}

// Returns every state up to the one that's settled, or that has been seen before.
pub fn World.history(self, take now: Snapshot) -> List<Snapshot> {
  now.turn = 0
  now.waiting.sort()
  @tidy(edit now)

  var seen = List<Snapshot>()
  while now.waiting.size > 0 and not seen.has(now) {
    seen.push(now)
    @step(edit now)
  }

  seen + [now]
}
