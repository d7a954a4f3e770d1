// Runs each prefix of a scenario, and prints what came of it.
import ./cycle_report
import ./exchange { Exchange }
import ./leaks { print_leaks, settled_leaks }
import ./runs { Run }
import ./scenario { Scenario }
import ./settled_report
import ./trace
import ./verdicts { Verdict }

pub data Settings { is_brief: Bool, is_traced: Bool, max_steps: Int? }

// From best to worst. A scenario's is the worst of its prefixes'.
pub table Finding | exit_code: u8 {
  clean           | 0
  leak            | 1
  undecided       | 4
  oscillation     | 3
}

fn worse(a: Finding, b: Finding) -> Finding {
  if Int(a) > Int(b) { a } else { b }
}

pub fn run(scenario: Scenario, settings: Settings) -> Finding {
  print_order(scenario)

  topology = Frozen.of(scenario.topology)
  var worst: Finding = :clean
  for prefix, origins in scenario.origins {
    var exchange = Exchange(topology, prefix)
    for origin in origins { exchange.set_origin(origin, true) }

    start = Run(exchange, scenario.order, scenario.turns)
    verdict = verdicts.decide(start, settings.max_steps)
    if settings.is_traced and verdict.steps > 0 {
      Console.print("\n{prefix}, step by step:")
      trace.print_steps(start, 0, verdict.steps)
    }

    worst = worse(worst, print_verdict("{prefix}", verdict, settings))
  }

  worst
}

fn print_order(scenario: Scenario) {
  names = scenario.turns.map(id => scenario.topology.name(id))
  sequence = if scenario.order is :turns { ": {names.join(", ")}" } else { "" }
  Console.print("Order: {scenario.order.name} ({scenario.order.meaning}{sequence})")
}

fn print_verdict(subject: Str, verdict: Verdict, settings: Settings) -> Finding {
  steps = verdict.steps.with_noun("step", "steps")
  match verdict.outcome {
    :settles => {
      Console.print("\n{subject} settles after {steps}.")
      settled_report.print_choices(verdict.run.exchange, settings.is_brief)
      leaks = settled_leaks(verdict.run.exchange)
      print_leaks(verdict.run.exchange.topology.value, leaks, settings.is_brief)
      if leaks.is_empty() { :clean } else { :leak }
    }
    :oscillates(period) => {
      repeat = "comes back after step {verdict.steps + period}"
      Console.print("\n{subject} oscillates: the whole state after step {verdict.steps} {repeat}.")
      cycle_report.print_cycle(verdict.run, verdict.steps, period, settings.is_brief)
      :oscillation
    }
    :undecided => {
      Console.print(
        "\n{subject} is undecided: after {steps} it hasn't settled or been seen to repeat."
      )
      :undecided
    }
  }
}
