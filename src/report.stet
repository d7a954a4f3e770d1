// Runs each prefix of a scenario, and prints what came of it.
import system { Stdout }
import ./cycle_report
import ./events { Shift, are_the_shifts }
import ./exchange { Exchange }
import ./expectation_report
import ./expectations
import ./history { History }
import ./leaks { are_the_leaks, is_leak, print_leaks }
import ./progress { Progress, restarted }
import ./recorder { Recorder }
import ./runs { Run }
import ./scenario { Change, Scenario }
import ./settled_report
import ./trace
import ./verdicts

pub data Settings { is_brief: Bool, is_traced: Bool, only_changes: Bool, max_steps: Int? }

// From best to worst. A scenario's is the worst of its verdicts'.
pub table Finding | exit_code: u8 {
  clean           | 0
  leak            | 1
  failure         | 5
  undecided       | 4
  oscillation     | 3
}

fn worse(a: Finding, b: Finding) -> Finding {
  if Int(a) > Int(b) { a } else { b }
}

// It can't see a clock, a random number or a file, so a scenario always gives the same report.
pub fn run(scenario: Scenario, settings: Settings) -> Finding uses Console, Stdout {
  // A search may go on until it's interrupted, so all that's been printed is written out first.
  claim before verdicts.decide(_, _) {
    after Console.print(_) returned _ { Stdout.flush called }
  }

  claim before Progress.apply(_, _) {
    after Console.print(_) returned _ { Stdout.flush called }
  }

  claim before expectations.judge(_, _, _) {
    after Console.print(_) returned _ { Stdout.flush called }
  }

  print_order(scenario)

  topology = Frozen.of(scenario.topology)
  var worst: Finding = :clean, histories = List<Frozen<History>>()
  for prefix, origins in scenario.origins {
    var exchange = Exchange(topology, prefix)
    for origin in origins { _ = exchange.set_origin(origin, true) }

    (finding, history) = run_prefix(scenario, exchange, settings)
    worst = worse(worst, finding)
    if history is some(kept) { histories.push(Frozen.of(kept)) }
  }

  worse(worst, check_expectations(scenario, histories))
}

// Runs the prefix once from the start, and again after each event, for as long as it settles. It
// has a history if an expectation needs one.
fn run_prefix(
  scenario: Scenario,
  take exchange: Exchange,
  settings: Settings,
) -> (Finding, History?) {
  prefix = exchange.prefix
  var progress = start_prefix(Run(exchange, scenario.order, scenario.turns), settings)
  var worst = print_verdict(progress, none, settings)

  var recorder = Recorder(scenario, progress)
  for point, event in scenario.events {
    if not event.concerns(prefix) { continue }

    if progress.verdict.outcome is :settles {
      recorder.cover(point, progress)
      Console.print("\nThen {event.source} (line {event.line})")
      worst = worse(worst, run_event(event.change, edit progress, settings))
    } else {
      Console.print("\nNot reached, since it hasn't settled: {event.source} (line {event.line})")
    }
  }

  recorder.cover(scenario.events.size, progress)
  (worst, recorder.history)
}

// An unknown adds no finding, since the prefix that hasn't settled has a worse one.
fn check_expectations(scenario: Scenario, histories: [Frozen<History>]) -> Finding {
  if scenario.expectations.is_empty() { return :clean }

  Console.print("\nExpectations:")
  var finding: Finding = :clean
  for expectation in scenario.expectations {
    _ = Stdout.flush()  // If this fails, so does main's, which reports it.
    judgment = expectations.judge(expectation, scenario, histories)
    expectation_report.print_judgment(scenario, expectation, judgment)
    if judgment is :broken(_, _) { finding = :failure }
  }

  finding
}

fn start_prefix(take start: Run, settings: Settings) -> Progress {
  // The state that's left for events and for expectations only depends on the search.
  claim result.verdict == verdicts.decide(old start, settings.max_steps)
  claim result.max_steps == settings.max_steps

  _ = Stdout.flush()  // If this fails, so does main's, which reports it.
  var progress = Progress(start, settings.max_steps)
  if settings.is_traced { trace.print_replay(edit progress) }
  progress
}

fn run_event(change: Change, edit progress: Progress, settings: Settings) -> Finding {
  proved require progress.verdict.outcome is :settles

  // The state that's left for later events and for expectations only depends on the search.
  claim if verdicts.decide(
    restarted(old progress.verdict.run, change),
    progress.max_steps,
  ) returns search {
    progress.verdict == search
  }

  // No change is left out, and each earlier choice is the one from just before the event.
  claim before settled_report.print_changes(now, shown, _) {
    are_the_shifts(shown, (old progress).verdict.run.exchange.state.choices, now.state.choices)
  }

  _ = Stdout.flush()  // If this fails, so does main's, which reports it.
  shifts = progress.apply(change)
  if settings.is_traced { trace.print_replay(edit progress) }

  shown: List<Shift>? = if settings.only_changes { shifts } else { none }
  print_verdict(progress, shown, settings)
}

fn print_order(scenario: Scenario) {
  names = scenario.turns.map(id => scenario.topology.name(id))
  sequence = if scenario.order is :turns { ": {names.join(", ")}" } else { "" }
  Console.print("Order: {scenario.order.name} ({scenario.order.meaning}{sequence})")
}

// If there are `shifts`, a settled verdict lists only those.
fn print_verdict(progress: Progress, shifts: List<Shift>?, settings: Settings) -> Finding {
  spec ending = progress.verdict.run.exchange
  claim result == match progress.verdict.outcome {
    :settles if any id in 0..ending.topology.sessions.size { is_leak(ending, id) } => Finding.leak
    :settles => Finding.clean
    :oscillates(_) => Finding.oscillation
    :undecided => Finding.undecided
  }

  // However few choices are listed, a settled verdict has all its leaks.
  claim if progress.verdict.outcome is :settles { print_leaks called }
  claim before print_leaks(_, shown, _) {
    progress.verdict.outcome is not :settles or are_the_leaks(shown, ending)
  }

  verdict = progress.verdict
  prefix = verdict.run.exchange.prefix
  steps = verdict.steps.with_noun("step", "steps")
  match verdict.outcome {
    :settles => {
      if shifts is some(changed) {
        remark: Str = if changed.is_empty() { ", and no choice changes" } else { "" }
        Console.print("\n{prefix} settles after {steps}{remark}.")
        settled_report.print_changes(verdict.run.exchange, changed, settings.is_brief)
      } else {
        Console.print("\n{prefix} settles after {steps}.")
        settled_report.print_choices(verdict.run.exchange, settings.is_brief)
      }

      // An event can start or end a leak without changing any choice, so leaks are always listed.
      print_leaks(verdict.run.exchange, progress.leaks, settings.is_brief)
      if progress.leaks.is_empty() { :clean } else { :leak }
    }
    :oscillates(period) => {
      repeat = "comes back after step {verdict.steps + period}"
      Console.print("\n{prefix} oscillates: the whole state after step {verdict.steps} {repeat}.")
      cycle_report.print_cycle(verdict.run, period, settings.is_brief)
      if settings.is_traced or not settings.is_brief {
        cycle_report.print_messages(verdict.run, verdict.steps, period)
      }

      :oscillation
    }
    :undecided => {
      Console.print(
        "\n{prefix} is undecided: after {steps} it hasn't settled or been seen to repeat."
      )
      :undecided
    }
  }
}
