// Follows a run until it settles or repeats. There are finitely many states, so it does one or the
// other in the end.
import ./exchange { Exchange }
import ./routes { NetworkId }
import ./runs { Run }

pub type Outcome =
  | settles
  | oscillates(period: Int)  // the state comes back after this many more steps
  | undecided

// `run` is the state after `steps` steps. In a cycle, it's the first state that ever comes back.
pub data Verdict { outcome: Outcome, steps: Int, run: Run }

// Returns none if the run has settled, and so has no next state.
fn stepped(take run: Run) -> Run? {
  claim if result is not none { not (old run).exchange.is_settled() }
  claim if result is some(next) { has_same_links(next.exchange, (old run).exchange) }

  // Unless some network changes its choice, there's less left to deliver.
  spec was = old run.exchange.state
  claim if result is some(next) and next.exchange.state.choices == was.choices {
    next.exchange.state.waiting_count < was.waiting_count
  }

  if run.exchange.is_settled() { return none }
  spec batch = run.next_batch()
  run.step()
  spec now = run.exchange.state
  prove if now.choices == was.choices { now.waiting_count < was.waiting_count } by {
    fewer_flags(was.is_waiting, now.is_waiting, batch[0])
  }

  run
}

pub spec fn has_same_links(a: Exchange, b: Exchange) -> Bool {
  a.topology == b.topology and a.prefix == b.prefix and a.state.is_cut == b.state.is_cut
}

// The state after this many steps, or none if the run settles sooner.
pub spec fn after(start: Run, steps: Int) -> Run? {
  claim if result is some(run) { has_same_links(run.exchange, start.exchange) }

  if steps <= 0 { start } else { stepped(try after(start, steps - 1)) }
}

pub spec fn is_true_of(verdict: Verdict, start: Run, max_steps: Int?) -> Bool {
  verdict.steps >= 0 and after(start, verdict.steps) == verdict.run and match verdict.outcome {
    :settles => verdict.run.exchange.is_settled()
    :oscillates(period) => period >= 1 and after(start, verdict.steps + period) == verdict.run
    :undecided => max_steps == verdict.steps and not verdict.run.exchange.is_settled()
  }
}

// What can be told of a verdict from its own run.
pub spec fn is_consistent(verdict: Verdict) -> Bool {
  match verdict.outcome {
    :settles => verdict.run.exchange.is_settled()
    :oscillates(period) => period >= 1 and after(verdict.run, period) == verdict.run
    :undecided => not verdict.run.exchange.is_settled()
  }
}

// This is Brent's method, which keeps one earlier state and not all of them. States are compared in
// full, and never by a hash.
pub fn decide(start: Run, max_steps: Int?) -> Verdict {
  claim is_true_of(result, start, max_steps)
  claim if result.outcome is :oscillates(period) { after(result.run, period) == result.run } by {
    if result.outcome is :oscillates(period) { goes_on_from(start, result.steps, period) }
  }

  var run = copy start, steps = 0, landmark: Run? = start, landmark_step = 0
  while not run.exchange.is_settled() {
    invariant 0 <= landmark_step <= steps and after(start, steps) == run

    if max_steps == steps { return Verdict { outcome: :undecided, steps, run } }

    run.step()
    steps += 1
    if run == landmark { return find_first_repeat(start, steps - landmark_step) }
    if steps > 2 * landmark_step {
      _ = landmark.take()  // This frees the old one before the new one is made.
      (landmark, landmark_step) = (run, steps)
    }
  }

  Verdict { outcome: :settles, steps, run }
}

// Steps the run in place, and returns how many steps it took to settle. Unlike `decide`, it copies
// no state, and so can't see a repeat. It gives up once it has delivered a message for each
// session, since by then the copies would cost no more than the steps. `readers` gains those who
// read one.
pub fn settle_quickly(edit run: Run, max_steps: Int?, edit readers: List<NetworkId>) -> Int? {
  claim if result is some(steps) {
    settles_within(old run, steps, max_steps) and after(old run, steps) == run
  }

  claim run.exchange.topology == old run.exchange.topology
  claim every network in old readers { readers.has(network) }
  claim every network, choice in run.exchange.state.choices {
    choice == (old run.exchange.state.choices)[network] or readers.has(network)
  }

  var steps = 0, delivered = 0
  while not run.exchange.is_settled() {
    invariant steps >= 0 and after(old run, steps) == run

    batch = run.next_batch()
    delivered += batch.size
    if max_steps == steps or delivered > run.exchange.topology.sessions.size { return none }

    for id in batch { readers.push(run.exchange.topology.sessions[id].to) }
    run.step()
    steps += 1
  }

  steps
}

pub spec fn settles_within(start: Run, steps: Int, max_steps: Int?) -> Bool {
  steps >= 0
    and after(start, steps) is some(run)
    and run.exchange.is_settled()
    and not (max_steps is some(limit) and 0 <= limit < steps)
}

// A run that settles within the limit can have no other verdict.
pub proof fn settling_is_the_verdict(start: Run, max_steps: Int?, steps: Int) {
  require settles_within(start, steps, max_steps)
  claim every verdict: Verdict {
    if is_true_of(verdict, start, max_steps) {
      verdict.outcome == :settles and verdict.steps == steps
    }
  } by {
    if verdict.outcome is :oscillates(period) {
      a_repeat_never_settles(start, verdict.steps, period, steps)
    }

    if verdict.steps < steps { passes_through(start, verdict.steps + 1, steps) }
    if steps < verdict.steps { passes_through(start, steps + 1, verdict.steps) }
  }
}

// Replays the run twice, `period` steps apart, until the two are in the same state.
fn find_first_repeat(start: Run, period: Int) -> Verdict {
  require period >= 1
  claim result.outcome == :oscillates(period) and result.steps >= 0
  claim after(start, result.steps) == result.run
  claim after(start, result.steps + period) == result.run

  var ahead = start
  for done in 0..period {
    invariant after(start, done) == ahead

    ahead.step()
  }

  var run = copy start, steps = 0
  while run != ahead {
    invariant steps >= 0 and after(start, steps) == run and after(start, steps + period) == ahead

    run.step()
    ahead.step()
    steps += 1
  }

  Verdict { outcome: :oscillates(period), steps, run }
}

// A run that has come back to a state has a next state after any number of steps, so it never
// settles.
pub proof fn a_repeat_never_settles(start: Run, first: Int, period: Int, steps: Int) {
  require first >= 0 and period >= 1 and steps >= 0
  require after(start, first) is not none and after(start, first + period) == after(start, first)
  claim after(start, steps) is some(run) and not run.exchange.is_settled()

  keeps_going(start, first, period, steps + 1)
}

proof fn keeps_going(start: Run, first: Int, period: Int, steps: Int) {
  require first >= 0 and period >= 1 and steps >= 0
  require after(start, first) is not none and after(start, first + period) == after(start, first)
  claim after(start, steps) is not none
  decreases steps

  if steps <= first + period {
    // It got as far as the repeat, so it got this far.
    passes_through(start, steps, first + period)
  } else {
    // Any later state is the same as the one a lap before it.
    keeps_going(start, first, period, steps - period)
    repeats_from(start, first, period, steps - period)
  }
}

pub proof fn goes_on_from(start: Run, first: Int, more: Int) {
  require first >= 0 and more >= 0
  claim if after(start, first) is some(run) { after(run, more) == after(start, first + more) }

  if more > 0 { goes_on_from(start, first, more - 1) }
}

proof fn passes_through(start: Run, earlier: Int, later: Int) {
  require 0 <= earlier <= later and after(start, later) is not none
  claim after(start, earlier) is not none

  if earlier < later { passes_through(start, earlier, later - 1) }
}

proof fn repeats_from(start: Run, first: Int, period: Int, steps: Int) {
  require 0 <= first <= steps and period >= 1
  require after(start, first + period) == after(start, first)
  claim after(start, steps + period) == after(start, steps)

  if first < steps { repeats_from(start, first, period, steps - 1) }
}

// An oscillation is never just a simulator that's stuck. Some network really changes its choice.
pub proof fn a_cycle_changes_a_choice(start: Run, first: Int, period: Int) {
  require first >= 0 and period >= 1
  require after(start, first) is not none and after(start, first + period) == after(start, first)
  claim any step in first..first + period { changes_a_choice(start, step) }

  drains_or_changes(start, first, first + period)
}

pub spec fn changes_a_choice(start: Run, step: Int) -> Bool {
  after(start, step) is some(was)
    and after(start, step + 1) is some(now)
    and now.exchange.state.choices != was.exchange.state.choices
}

proof fn drains_or_changes(start: Run, first: Int, last: Int) {
  require 0 <= first <= last and after(start, last) is not none
  claim (any step in first..last { changes_a_choice(start, step) })
    or (after(start, first) is some(was)
      and after(start, last) is some(now)
      and now.exchange.state.waiting_count <= was.exchange.state.waiting_count - (last - first))

  if first < last { drains_or_changes(start, first, last - 1) }
}

proof fn fewer_flags(was: [Bool], now: [Bool], cleared: Int) {
  require was.size == now.size and every id, flag in now { was[id] or not flag }
  require 0 <= cleared < was.size and was[cleared] and not now[cleared]
  claim now.count(flag => flag) < was.count(flag => flag)
}
