// Runs the real main, for the tests of whole reports.
import server/scenarios { CommandResult, run_command }
import ./main

pub fn expect_report(arguments: Str, input: Str, exit_code: u8, expected: Str) {
  scenarios.run(main.main, autostart: false, () => {
    expect run_command(arguments, input: input)
      == CommandResult { exit_code, stdout: "{expected}\n" }
  })
}
