// Prints the frame of a report: the order, each event and each verdict.
import ./cycle_report
import ./events { Shift }
import ./leak_report { print_leaks }
import ./leaks { are_the_leaks }
import ./progress { Progress }
import ./scenario { Event, Scenario }
import ./settled_report

pub data Style { is_brief: Bool, is_traced: Bool, only_changes: Bool }

pub fn print_order(scenario: Scenario) {
  names = scenario.turns.map(id => scenario.topology.name(id))
  sequence = if scenario.order is :turns { ": {names.join(", ")}" } else { "" }
  Console.print("Order: {scenario.order.name} ({scenario.order.meaning}{sequence})")
}

pub fn print_event(event: Event) { Console.print("\nThen {event.source} (line {event.line})") }

pub fn print_unreached(event: Event) {
  Console.print("\nNot reached, since it hasn't settled: {event.source} (line {event.line})")
}

// A prefix's first verdict has no `shifts`, since no event came before it.
pub fn print_verdict(progress: Progress, shifts: List<Shift>?, style: Style) {
  // However few choices are listed, a settled verdict has all its leaks.
  claim if progress.verdict.outcome is :settles { print_leaks called }
  claim before print_leaks(_, shown, _) {
    progress.verdict.outcome is not :settles or are_the_leaks(shown, progress.verdict.run.exchange)
  }

  verdict = progress.verdict
  prefix = verdict.run.exchange.prefix
  steps = verdict.steps.with_noun("step", "steps")
  match verdict.outcome {
    :settles => {
      if style.only_changes and shifts is some(changed) {
        remark: Str = if changed.is_empty() { ", and no choice changes" } else { "" }
        Console.print("\n{prefix} settles after {steps}{remark}.")
        settled_report.print_changes(verdict.run.exchange, changed, style.is_brief)
      } else {
        Console.print("\n{prefix} settles after {steps}.")
        settled_report.print_choices(verdict.run.exchange, style.is_brief)
      }

      // An event can start or end a leak without changing any choice, so leaks are always listed.
      print_leaks(verdict.run.exchange, progress.leaks, style.is_brief)
    }
    :oscillates(period) => {
      repeat = "comes back after step {verdict.steps + period}"
      Console.print("\n{prefix} oscillates: the whole state after step {verdict.steps} {repeat}.")
      cycle_report.print_cycle(verdict.run, period, style.is_brief)
      if style.is_traced or not style.is_brief {
        cycle_report.print_messages(verdict.run, verdict.steps, period)
      }
    }
    :undecided => {
      Console.print(
        "\n{prefix} is undecided: after {steps} it hasn't settled or been seen to repeat."
      )
    }
  }
}
