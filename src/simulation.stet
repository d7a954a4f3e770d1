// Runs each prefix of a scenario through its events, and then checks the expectations. Each result
// is handed on to be printed as soon as it's found.
import system { Stdout }
import ./events { are_the_shifts }
import ./exchange { Exchange }
import ./expectation_report
import ./expectations
import ./history { History }
import ./leaks { is_leak }
import ./progress { Progress, restarted }
import ./recorder { Recorder }
import ./report { Style }
import ./runs { Run }
import ./scenario { Change, Scenario }
import ./settled_report
import ./trace
import ./verdicts

// From best to worst. A scenario's is the worst of its verdicts'.
pub table Finding | exit_code: u8 {
  clean           | 0
  leak            | 1
  failure         | 5
  undecided       | 4
  oscillation     | 3
}

fn worse(a: Finding, b: Finding) -> Finding {
  if Int(a) > Int(b) { a } else { b }
}

fn finding_of(progress: Progress) -> Finding {
  spec ending = progress.verdict.run.exchange
  claim result == match progress.verdict.outcome {
    :settles if any id in 0..ending.topology.sessions.size { is_leak(ending, id) } => Finding.leak
    :settles => Finding.clean
    :oscillates(_) => Finding.oscillation
    :undecided => Finding.undecided
  }

  match progress.verdict.outcome {
    :settles => if progress.leaks.is_empty() { :clean } else { :leak }
    :oscillates(_) => :oscillation
    :undecided => :undecided
  }
}

// It can't see a clock, a random number or a file, so a scenario always gives the same report.
pub fn run(scenario: Scenario, max_steps: Int?, style: Style) -> Finding uses Console, Stdout {
  // A search may go on until it's interrupted, so all that's been printed is written out first.
  claim before verdicts.decide(_, _) {
    after Console.print(_) returned _ { Stdout.flush called }
  }

  claim before Progress.apply(_, _) {
    after Console.print(_) returned _ { Stdout.flush called }
  }

  claim before expectations.judge(_, _, _) {
    after Console.print(_) returned _ { Stdout.flush called }
  }

  report.print_order(scenario)

  topology = Frozen.of(scenario.topology)
  var worst: Finding = :clean, histories = List<Frozen<History>>()
  for prefix, origins in scenario.origins {
    var exchange = Exchange(topology, prefix)
    for origin in origins { _ = exchange.set_origin(origin, true) }

    (finding, history) = run_prefix(scenario, exchange, max_steps, style)
    worst = worse(worst, finding)
    if history is some(kept) { histories.push(Frozen.of(kept)) }
  }

  worse(worst, check_expectations(scenario, histories))
}

// Runs the prefix once from the start, and again after each event, for as long as it settles. It
// has a history if an expectation needs one.
fn run_prefix(
  scenario: Scenario,
  take exchange: Exchange,
  max_steps: Int?,
  style: Style,
) -> (Finding, History?) {
  prefix = exchange.prefix
  var progress = start_prefix(Run(exchange, scenario.order, scenario.turns), max_steps, style)
  var worst = finding_of(progress), recorder = Recorder(scenario, progress)
  for point, event in scenario.events {
    if not event.concerns(prefix) { continue }

    if progress.verdict.outcome is :settles {
      recorder.cover(point, progress)
      report.print_event(event)
      run_event(event.change, edit progress, style)
      worst = worse(worst, finding_of(progress))
    } else {
      report.print_unreached(event)
    }
  }

  recorder.cover(scenario.events.size, progress)
  (worst, recorder.history)
}

fn start_prefix(take start: Run, max_steps: Int?, style: Style) -> Progress {
  // The state that's left for events and for expectations only depends on the search.
  claim result.verdict == verdicts.decide(old start, max_steps)
  claim result.max_steps == max_steps

  _ = Stdout.flush()  // If this fails, so does main's, which reports it.
  var progress = Progress(start, max_steps)
  if style.is_traced { trace.print_replay(edit progress) }
  report.print_verdict(progress, none, style)
  progress
}

fn run_event(change: Change, edit progress: Progress, style: Style) {
  proved require progress.verdict.outcome is :settles

  // The state that's left for later events and for expectations only depends on the search.
  claim if verdicts.decide(
    restarted(old progress.verdict.run, change),
    progress.max_steps,
  ) returns search {
    progress.verdict == search
  }

  claim progress.max_steps == old progress.max_steps

  // No change is left out, and each earlier choice is the one from just before the event.
  claim before settled_report.print_changes(now, shown, _) {
    are_the_shifts(shown, (old progress).verdict.run.exchange.state.choices, now.state.choices)
  }

  _ = Stdout.flush()  // If this fails, so does main's, which reports it.
  shifts = progress.apply(change)
  if style.is_traced { trace.print_replay(edit progress) }
  report.print_verdict(progress, shifts, style)
}

// An unknown adds no finding, since the prefix that hasn't settled has a worse one.
fn check_expectations(scenario: Scenario, histories: [Frozen<History>]) -> Finding {
  if scenario.expectations.is_empty() { return :clean }

  expectation_report.print_heading()
  var finding: Finding = :clean
  for expectation in scenario.expectations {
    _ = Stdout.flush()  // If this fails, so does main's, which reports it.
    judgment = expectations.judge(expectation, scenario, histories)
    expectation_report.print_judgment(scenario, expectation, judgment)
    if judgment is :broken(_, _) { finding = :failure }
  }

  finding
}
