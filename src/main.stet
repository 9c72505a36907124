import cli
import io
import scan
import system
import unix { Stderr }
import ./parser
import ./printer
import ./profile
import ./report
import ./rewrite

// Reorders each function's blocks so that its common paths run straight through, and prints a
// comparison of the program before and after.
data Options {
  program: cli.File,
  profile: cli.File,
  out: cli.File,  // where to write the new program
}

Options is cli.Cli {
  program as "PROGRAM", profile as "PROFILE", out as "-o --out"
}

// The ways that a run can fail. Each one holds the message for the user.
type Failure = bad_input(Text) | bad_file(Text) | write_failed(Text)

// Nothing but `run`'s one save changes a file.
claim never uses files except [files.read, io.save_or_print]
claim never uses io.save_or_print except [run]

fn run(options: Options) {
  claim io.save_or_print.calls.size <= 1
  claim if succeeds {
    io.save_or_print returned _ and printer.print returned _ and report.text called
  }

  // It saves only to the output, which it has found to be neither input, and only once it has
  // accepted both of those.
  claim before io.save_or_print(path, _) {
    path == options.out.path()
      and io.is_same_file(options.program.path(), options.out.path()) returned false
      and io.is_same_file(options.profile.path(), options.out.path()) returned false
      and parser.parse returned _
      and profile.parse returned _
  }

  // What's written and what's reported come from one rewrite, which keeps the rules for the program
  // and the profile that were read.
  claim rewrite.of.calls.size <= 1
  claim before rewrite.of(program, profiles) {
    last parser.parse returned parsed
      and identical(parsed, program)
      and last profile.parse returned counted
      and counted == profiles
  }

  claim before printer.print(program, layouts, _) {
    last rewrite.of(given, profiles) returned rewritten
      and identical(given, program)
      and rewritten.keeps_the_rules(program, profiles)
      and rewritten.layouts == layouts
  }

  claim before report.text(rows) {
    last rewrite.of returned rewritten and rewritten.rows == rows
  }

  program_text = read_input(options.program, options.out)
  profile_text = read_input(options.profile, options.out)
  program = parser.parse(program_text) catch e { fail mistake(options.program, e) }
  profiles = profile.parse(profile_text, program) catch e { fail mistake(options.profile, e) }
  rewritten = rewrite.of(program, profiles)
  {
    shares_stdout = is_standard_output(options.out)
    io.save_or_print(options.out.path(), add => {
      printer.print(program, rewritten.layouts, piece => add(piece))
    })

    comparison = report.text(rewritten.rows)
    if shares_stdout { write_stderr(comparison) } else { io.with_stdout(add => add(comparison)) }
  } catch io.Error(e) {
    fail Failure.write_failed("{e}")
  }
}

// A terminal or /dev/null doesn't count, since nothing reads a program back from those.
fn is_standard_output(out: cli.File) -> Bool {
  file = io.stat(out.path()) else return false

  // Standard output may have been opened by another user, in a folder that's closed to this one.
  stdout = io.stat("/dev/stdout") catch io.Error { reason: :denied, .. } { none }
  file.kind != :char_device and stdout is some(other) and file.is_same_file(other)
}

fn write_stderr(text: Str) {
  if Stderr.write(text) is :failed(_) {
    fail Failure.write_failed("the report couldn't be written")
  }
}

fn mistake(file: cli.File, error: scan.ParseError) -> Failure {
  :bad_input("{file.text()}:{error.line}:{error.column}: {error.message}")
}

fn read_input(file: cli.File, out: cli.File) -> Text {
  text = io.read_text(file.path()) catch e { fail Failure.bad_file("{e}") }

  // The input has just been read, so if this fails, it's the output that can't be reached.
  is_output = io.is_same_file(file.path(), out.path()) catch e { fail Failure.write_failed("{e}") }
  if is_output {
    fail Failure.bad_file("the output would overwrite {file.text()}")
  }

  text
}

// Prints the message on standard error, with any control characters escaped, and returns the code.
fn report_error(exit_code: u8, message: Str) -> u8 {
  io.report(exit_code, "hotpath: {system.unquoted_line(message)}")
}

fn main() -> u8 {
  options = cli.read<Options>("hotpath") catch e { return cli.report(e) }
  run(options) catch failure {
    return match failure {
      :bad_input(message) => report_error(1, message)
      :bad_file(message) => report_error(2, message)
      :write_failed(message) => report_error(3, message)
    }
  }

  0
}
