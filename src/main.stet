import cli
import io
import scan
import system
import ./parser
import ./printer
import ./profile
import ./report
import ./rewrite

// Reorders each function's blocks so that its common paths run straight through, and prints a
// comparison of the program before and after.
data Options {
  program: cli.File,
  profile: cli.File,
  out: cli.File,  // where to write the new program
}

Options is cli.Cli {
  program as "PROGRAM", profile as "PROFILE", out as "-o --out"
}

// The ways that a run can fail. Each one holds the message for the user.
type Failure = bad_input(Text) | bad_file(Text) | write_failed(Text)

fn run(options: Options) {
  program_text = read_input(options.program, options.out)
  profile_text = read_input(options.profile, options.out)
  program = parser.parse(program_text) catch e { fail mistake(options.program, e) }
  profiles = profile.parse(profile_text, program) catch e { fail mistake(options.profile, e) }
  rewritten = rewrite.of(program, profiles)
  {
    io.save_or_print(options.out.path(), add => {
      printer.print(program, rewritten.layouts, piece => add(piece))
    })

    io.with_stdout(add => add(report.text(rewritten.rows)))
  } catch e {
    fail Failure.write_failed("{e}")
  }
}

fn mistake(file: cli.File, error: scan.ParseError) -> Failure {
  :bad_input("{file.text()}:{error.line}:{error.column}: {error.message}")
}

fn read_input(file: cli.File, out: cli.File) -> Text {
  {
    if io.is_same_file(file.path(), out.path()) {
      fail Failure.bad_file("the output would overwrite {file.text()}")
    }

    io.read_text(file.path())
  } catch io.Error(e) {
    fail Failure.bad_file("{e}")
  }
}

// Prints the message on standard error, with any control characters escaped, and returns the code.
fn report_error(exit_code: u8, message: Str) -> u8 {
  io.report(exit_code, "hotpath: {system.unquoted_line(message)}")
}

fn main() -> u8 {
  options = cli.read<Options>("hotpath") catch e { return cli.report(e) }
  run(options) catch failure {
    return match failure {
      :bad_input(message) => report_error(1, message)
      :bad_file(message) => report_error(2, message)
      :write_failed(message) => report_error(3, message)
    }
  }

  0
}
