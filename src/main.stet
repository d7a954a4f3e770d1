import cli
import io
import system { Stdout }
import ./parser
import ./report
import ./scenario { Order }
import ./simulation

// Runs the routing policies in FILE against each other, until they settle or repeat. Exits with 0
// if they settle, 1 if they settle with a leak, 2 for bad input, 3 if they oscillate, 4 if
// --max-steps runs out, 5 if an expectation fails and 101 if the report couldn't be written.
data Options {
  file: cli.FileOrDash,
  order: Order?,     // deliver messages in this order, whatever the file says
  brief: Bool,       // print the paths without the reasons
  trace: Bool,       // print every message that leads up to each verdict
  changes: Bool,     // after an event, list only the networks whose choice has changed
  max_steps: Size?,  // give up on a prefix after N steps
}

Options is cli.Cli { file as "FILE", order as "--order" }

const bad_input: u8 = 2
const lost_output: u8 = 101

fn refuse(message: Str) -> u8 {
  io.report(bad_input, "parley: {system.unquoted_line(message)}")
}

fn read_file(file: cli.FileOrDash) -> List<u8> {
  input = io.reader_or_stdin(file.path())
  input.read_all()
}

fn main() -> u8 {
  // Once the parser finds a mistake, the file is refused and nothing is run.
  claim before simulation.run(_, _, _) { parser.parse returned _ and parser.parse never failed }
  claim after parser.parse(_) failed _ { refuse called }
  claim parser.parse never failed or (Console.print never called and result == 2)

  // A verdict's exit code means that the whole report was written, and it's that report's code.
  claim after simulation.run(_, _, _) returned finding {
    if last Stdout.flush returned :done { result == finding.exit_code } else { result == 101 }
  }

  options = cli.read<Options>("parley") catch e { return cli.report(e) }
  bytes = read_file(options.file) catch e { return refuse(e.unquoted()) }

  // Bytes that aren't UTF-8 are harmless in a comment, and a stray character anywhere else.
  var scenario = parser.parse(bytes.utf8_lossy()) catch mistake {
    return refuse("{options.file.text()}:{mistake.line}:{mistake.column}: {mistake.message}")
  }

  if options.order is some(order) { scenario.order = order }
  style = report.Style {
    is_brief: options.brief,
    is_traced: options.trace,
    only_changes: options.changes,
  }

  finding = simulation.run(scenario, options.max_steps, style)
  match Stdout.flush() {
    :done => finding.exit_code
    :failed(reason) => io.report(lost_output, "parley: couldn't write the report: {reason}")
  }
}
