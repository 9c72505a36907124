import cli
import io
import system
import ./layout
import ./parser
import ./printer

// Checks a program, and writes it out again.
data Options {
  program: cli.File,
  out: cli.File,  // where to write the new program
}

Options is cli.Cli { program as "PROGRAM", out as "-o --out" }

// The ways that a run can fail. Each one holds the message for the user.
type Failure = bad_input(Text) | bad_file(Text) | write_failed(Text)

fn run(options: Options) {
  text = read_input(options.program, options.out)
  program = parser.parse(text) catch e {
    fail Failure.bad_input("{options.program.text()}:{e.line}:{e.column}: {e.message}")
  }

  layouts = program.functions.map(layout.as_written)
  io.save_or_print(options.out.path(), add => {
    printer.print(program, layouts, piece => add(piece))
  }) catch e {
    fail Failure.write_failed("{e}")
  }
}

fn read_input(file: cli.File, out: cli.File) -> Text {
  {
    if io.is_same_file(file.path(), out.path()) {
      fail Failure.bad_file("the output would overwrite {file.text()}")
    }

    io.read_text(file.path())
  } catch io.Error(e) {
    fail Failure.bad_file("{e}")
  }
}

// Prints the message on standard error, with any control characters escaped, and returns the code.
fn report_error(exit_code: u8, message: Str) -> u8 {
  io.report(exit_code, "hotpath: {system.unquoted_line(message)}")
}

fn main() -> u8 {
  options = cli.read<Options>("hotpath") catch e { return cli.report(e) }
  run(options) catch failure {
    return match failure {
      :bad_input(message) => report_error(1, message)
      :bad_file(message) => report_error(2, message)
      :write_failed(message) => report_error(3, message)
    }
  }

  0
}
