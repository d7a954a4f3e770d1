// Runs the real main on a simulated machine, for the tests of reports.
import server/scenarios { CommandResult, run_command }
import ./main

// A file named `-` reads the `input`.
pub fn run_parley(arguments: Str, input: [u8]) -> CommandResult {
  var result = CommandResult {}
  scenarios.run(main.main, autostart: false, () => {
    result = run_command(arguments, input: input)
  })

  result
}

// Expects just this report, from its `Order` line on.
pub fn expect_report(arguments: Str, input: Str, exit_code: u8, expected: Str) {
  expect run_parley(arguments, input) == CommandResult { exit_code, stdout: "{expected}\n" }
}

// Expects a report that has these whole lines together, and returns it.
pub fn expect_lines(arguments: Str, input: Str, exit_code: u8, lines: Str) -> Text {
  result = run_parley(arguments, input)
  expect result.exit_code == exit_code and result.stderr == ""
  expect result.stdout.contains("\n{lines}\n")
  result.stdout
}

// Expects a report that ends with these whole lines, and returns it.
pub fn expect_ending(arguments: Str, input: Str, exit_code: u8, lines: Str) -> Text {
  report = expect_lines(arguments, input, exit_code, lines)
  expect report.ends_with("\n{lines}\n")
  report
}

// Expects this one line on standard error, and no report.
pub fn expect_refusal(arguments: Str, input: [u8], message: Str) {
  expect run_parley(arguments, input) == CommandResult { exit_code: 2, stderr: "{message}\n" }
}
