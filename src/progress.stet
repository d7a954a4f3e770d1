// Takes one prefix from verdict to verdict, through its events. Nothing here prints.
import ./events { Shift, are_the_shifts, leak_candidates, no_leak_escapes, shifts_among }
import ./leaks { Leak, are_the_leaks, has_every_leak, settled_leaks }
import ./routes { NetworkId }
import ./runs { Run }
import ./scenario { Change }
import ./topology { SessionId }
import ./verdicts {
  Verdict, after, decide, goes_on_from, is_consistent, is_true_of, settle_quickly,
  settling_is_the_verdict,
}

// Most events only reach a few networks, and mustn't cost a copy of the whole state. So each is
// first tried in place, on the verdict's run. That loses the state that it started from, which a
// trace needs, and so does the full search if things don't settle soon. That's why the run is held
// twice. The `replay` is given each event too, but waits there, and only catches up before the
// next.
pub type Progress {
  pub readonly max_steps: Int?,
  pub readonly verdict: Verdict,   // the latest
  pub readonly leaks: List<Leak>,  // that verdict's, if it has settled
  pub readonly revision: Int = 0,  // goes up with each event that changes where packets may go
  pub readonly replay: Run,
  pub readonly steps_behind: Int,  // how far the replay is from the verdict
  was_quick: Bool,                 // whether taking those steps costs less than a copy
}
  claim is_consistent(@verdict)
  claim @steps_behind >= 0 and after(@replay, @steps_behind) == @verdict.run
  claim if @verdict.outcome is :settles { are_the_leaks(@leaks, @verdict.run.exchange) }
  claim every method { @max_steps == old @max_steps }

pub fn Progress.new(take start: Run, max_steps: Int?) -> Progress {
  claim result.verdict == decide(old start, max_steps) and result.max_steps == max_steps

  verdict = decide(start, max_steps)
  leaks = leaks_of(verdict, start.exchange.topology.value.session_ids())
  steps_behind = verdict.steps
  Progress { max_steps, verdict, leaks, replay: start, steps_behind, was_quick: false }
}

// The run that an event starts. Only claims use this, since it makes a copy.
pub fn restarted(take run: Run, change: Change) -> Run {
  run.apply(change)
  run
}

// Moves on to the verdict after an event, and returns the networks whose choice it has changed.
pub fn Progress.apply(edit self, change: Change) -> List<Shift> {
  proved require @verdict.outcome is :settles

  // Whichever way it's found, it's the verdict of the full search.
  spec was = old @verdict.run
  claim if decide(restarted(was, change), @max_steps) returns search { @verdict == search }
  claim is_true_of(@verdict, restarted(was, change), @max_steps)
  claim are_the_shifts(result, was.exchange.state.choices, @verdict.run.exchange.state.choices)

  @catch_up()
  var shifts = List<Shift>()
  var reached: List<NetworkId> = if change is :origin(network, _, _) { [network] } else { [] }
  @verdict.run.apply(change)
  spec start = @verdict.run
  if settle_quickly(edit @verdict.run, @max_steps, edit reached) is some(steps) {
    proof settling_is_the_verdict(start, @max_steps, steps)
    @verdict.outcome = :settles
    @verdict.steps = steps
    @was_quick = true
    shifts = shifts_among(reached, @replay.exchange.state.choices, @verdict.run.exchange)
    @replay.apply(change)
  } else {
    earlier = copy @replay.exchange.state.choices
    @replay.apply(change)
    @verdict = decide(@replay, @max_steps)
    @was_quick = false
    everyone = List.filled_by(earlier.size, network => NetworkId(network))
    shifts = shifts_among(everyone, earlier, @verdict.run.exchange)
  }

  @steps_behind = @verdict.steps
  if not shifts.is_empty() or @verdict.outcome is not :settles { @revision += 1 }

  candidates = leak_candidates(@leaks, @verdict.run.exchange, change, shifts)
  proof no_leak_escapes(was.exchange, @verdict.run.exchange, candidates)
  @leaks = leaks_of(@verdict, candidates)
  shifts
}

// Takes the replay a step nearer to the verdict, and returns the networks that change their choice.
pub fn Progress.replay_step(edit self) -> List<NetworkId> {
  require @steps_behind > 0
  claim @verdict == old @verdict

  proof goes_on_from(@replay, 1, @steps_behind - 1)
  @steps_behind -= 1
  @replay.step_and_compare()
}

fn Progress.catch_up(edit self) {
  claim @replay == @verdict.run
  claim @verdict == old @verdict and @leaks == old @leaks

  if @was_quick {
    for done in 0..@steps_behind {
      invariant after(old @replay, done) == @replay

      @replay.step()
    }
  } else if @steps_behind > 0 {
    @replay = @verdict.run
  }

  @steps_behind = 0
}

// A verdict that hasn't settled has none here. A cycle's leaks are found by going round it.
fn leaks_of(verdict: Verdict, take candidates: List<SessionId>) -> List<Leak> {
  proved require is_consistent(verdict) and has_every_leak(candidates, verdict.run.exchange)
  claim if verdict.outcome is :settles { are_the_leaks(result, verdict.run.exchange) }

  if verdict.outcome is :settles { settled_leaks(verdict.run.exchange, candidates) } else { [] }
}
