import cli
import io
import system
import ./parser

// Checks a program.
data Options { program: cli.File }

Options is cli.Cli { program as "PROGRAM" }

// The ways that a run can fail. Each one holds the message for the user.
type Failure = bad_input(Text) | read_failed(Text)

fn run(options: Options) {
  text = io.read_text(options.program.path()) catch e { fail Failure.read_failed("{e}") }
  _ = parser.parse(text) catch e {
    fail Failure.bad_input("{options.program.text()}:{e.line}:{e.column}: {e.message}")
  }
}

// Prints the message on standard error, with any control characters escaped, and returns the code.
fn report_error(exit_code: u8, message: Str) -> u8 {
  io.report(exit_code, "hotpath: {system.unquoted_line(message)}")
}

fn main() -> u8 {
  options = cli.read<Options>("hotpath") catch e { return cli.report(e) }
  run(options) catch failure {
    return match failure {
      :bad_input(message) => report_error(1, message)
      :read_failed(message) => report_error(2, message)
    }
  }

  0
}
