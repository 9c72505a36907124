import cli
import io
import scan
import system
import unix { Stderr }
import ./input
import ./interpreter { BlockLimit, Code, Limits }
import ./parser
import ./printer
import ./profile
import ./rarity { Threshold }
import ./report
import ./rewrite
import ./source

// Reorders each function's blocks so that its common paths run straight through, and prints a
// comparison of the program before and after.
data Options {
  program: cli.File?,
  profile: cli.File?,
  out: cli.File,     // where to write the new program, or the profile that's recorded
  rare: Threshold?,  // when laying out, also move blocks that ran N times or fewer
  command: Command?,
}

Options is cli.Cli {
  program as "PROGRAM",
  profile as "PROFILE",
  out as "-o --out",
  rare as "--rare N",
  command as "COMMAND"
}

type Command =
  | record(program: cli.File, inputs: Inputs, RecordOptions)  // run a program to make a profile

type Inputs = List<cli.File> where it.size > 0

data RecordOptions {
  entry: Text = "main",             // the function that each run starts at
  limit: BlockLimit = 100_000_000,  // end a run when it enters its Nth block
}

RecordOptions is cli.Cli { entry as "--entry NAME", limit as "--limit N" }

// The ways that a command can fail. Each one holds the message for the user.
type Failure = bad_input(Text) | bad_argument(Text) | write_failed(Text) | fault(Text)

// Nothing but each command's one save changes a file.
claim never uses files except [files.read, io.save_or_print]
claim never uses io.save_or_print except [lay_out, record]

fn lay_out(program_file: cli.File, profile_file: cli.File, out: cli.File, rare: Threshold?) {
  claim io.save_or_print.calls.size <= 1
  claim if succeeds {
    io.save_or_print returned _ and printer.print returned _ and report.text called
  }

  // It saves only to the output, which it has found to be neither input, and only once it has
  // accepted both of those.
  claim before io.save_or_print(path, _) {
    path == out.path()
      and io.is_same_file(program_file.path(), out.path()) returned false
      and io.is_same_file(profile_file.path(), out.path()) returned false
      and parser.parse returned _
      and profile.parse returned _
  }

  // It never saves by a profile that says nothing of the program's functions, if there are any.
  claim before io.save_or_print {
    last parser.parse returned parsed
      and last profile.parse returned counted
      and (parsed.functions.is_empty() or counted.any(counts => counts.is_listed))
  }

  // What's written and what's reported come from one rewrite, which keeps the rules for the program
  // and the profile that were read, and the threshold that was given.
  claim rewrite.of.calls.size <= 1
  claim before rewrite.of(program, profiles, threshold) {
    threshold == rare
      and last parser.parse returned parsed
      and identical(parsed, program)
      and last profile.parse returned counted
      and counted == profiles
  }

  claim before printer.print(program, layouts, _) {
    last rewrite.of(given, profiles, _) returned rewritten
      and identical(given, program)
      and rewritten.keeps_the_rules(program, profiles, rare)
      and rewritten.layouts == layouts
  }

  claim before report.text(rows) {
    last rewrite.of returned rewritten and rewritten.rows == rows
  }

  program_text = read_input(program_file, out)
  profile_text = read_input(profile_file, out)
  program = parser.parse(program_text) catch e { fail mistake(program_file, e) }
  profiles = profile.parse(profile_text, program) catch e { fail mistake(profile_file, e) }
  rewritten = rewrite.of(program, profiles, rare)
  {
    shares_stdout = is_standard_output(out)
    io.save_or_print(out.path(), add => {
      printer.print(program, rewritten.layouts, piece => add(piece))
    })

    print(report.text(rewritten.rows), to_stderr: shares_stdout)
  } catch io.Error(e) {
    fail Failure.write_failed("{e}")
  }
}

fn record(program_file: cli.File, input_files: [cli.File], out: cli.File, options: RecordOptions) {
  claim io.save_or_print.calls.size <= 1
  claim succeeds == (io.save_or_print returned _)

  // Nothing runs until every file has been accepted.
  claim before interpreter.run {
    parser.parse returned _
      and input.parse.calls.size == input_files.size
      and input.parse never failed
  }

  // It saves only to the output, which it has found to be none of the files that it read, and only
  // once each input has had a run, none of those has faulted, and nothing has failed to print.
  claim before io.save_or_print(path, _) {
    path == out.path()
      and io.is_same_file(program_file.path(), out.path()) returned false
      and (every file in input_files { io.is_same_file(file.path(), out.path()) returned false })
      and interpreter.run.calls.size == input_files.size
      and interpreter.run never failed
      and print never failed
  }

  program_text = read_input(program_file, out)
  input_texts = input_files.map(file => read_input(file, out))
  program = parser.parse(program_text) catch e { fail mistake(program_file, e) }
  inputs = List.filled_by(input_files.size, at => {
    input.parse(input_texts[at]) catch e { fail mistake(input_files[at], e) }
  })

  entry = program.names.get(options.entry)
    else fail Failure.bad_argument("{program_file.text()} has no function called `{options.entry}`")
  code = Code(program)
  limits = Limits { blocks: options.limit }
  var profiles = profile.without_counts(program, is_listed: true)
  {
    var transcript = Transcript { to_stderr: is_standard_output(out) }
    for at, file in input_files {
      summary = interpreter.run(code, entry, inputs[at], limits, edit profiles, number => {
        transcript.add_number(number)
      }) catch interpreter.Fault(fault) {
        transcript.flush()
        error = source.Reader(program_text).error(fault.at, "on {file.text()}: {fault.cause}")
        fail Failure.fault(located(program_file, error))
      }

      transcript.end_run(file, summary)
    }

    io.save_or_print(out.path(), add => add(profile.text_of(program, profiles)))
  } catch io.Error(e) {
    fail Failure.write_failed("{e}")
  }
}

// What a recording prints. A run can write any amount, so that's printed a piece at a time.
type Transcript { to_stderr: Bool, pending: List<u8> = [] }

const piece_bytes = 64 * 1024

fn Transcript.add_number(edit self, number: Int) {
  @pending.extend_number(number, 10)
  @pending.push('\n')
  if @pending.size >= piece_bytes { @flush() }
}

fn Transcript.end_run(edit self, file: cli.File, summary: interpreter.Summary) {
  @pending.extend(system.raw_name_bytes(file.text()))
  @pending.extend(
    ": {summary.end.name}, blocks {summary.blocks}, taken jumps {summary.taken_jumps}\n"
  )
  @flush()
}

fn Transcript.flush(edit self) {
  print(@pending, @to_stderr)
  @pending.clear()
}

// Its own names always count. Under any other name, a terminal or /dev/null doesn't, since nothing
// reads a program back from those.
fn is_standard_output(out: cli.File) -> Bool {
  if out.text() is "/dev/stdout" | "/dev/fd/1" { return true }
  file = io.stat(out.path()) else return false

  // Standard output may have been opened by another user, in a folder that's closed to this one.
  stdout = io.stat("/dev/stdout") catch io.Error { reason: :denied, .. } { none }
  file.kind != :char_device and stdout is some(other) and file.is_same_file(other)
}

fn print(text: [u8], to_stderr: Bool) {
  if not to_stderr {
    io.with_stdout(add => add(text))
  } else if Stderr.write(text) is :failed(_) {
    fail Failure.write_failed("the report couldn't be written")
  }
}

fn mistake(file: cli.File, error: scan.ParseError) -> Failure { :bad_input(located(file, error)) }

fn located(file: cli.File, error: scan.ParseError) -> Text {
  "{file.text()}:{error.line}:{error.column}: {error.message}"
}

fn read_input(file: cli.File, out: cli.File) -> Text {
  text = io.read_text(file.path()) catch e { fail Failure.bad_argument("{e}") }

  // The input has just been read, so if this fails, it's the output that can't be reached.
  is_output = io.is_same_file(file.path(), out.path()) catch e { fail Failure.write_failed("{e}") }
  if is_output {
    fail Failure.bad_argument("the output would overwrite {file.text()}")
  }

  text
}

// Prints the message on standard error, with any control characters escaped, and returns the code.
fn report_error(exit_code: u8, message: Str) -> u8 {
  io.report(exit_code, "hotpath: {system.unquoted_line(message)}")
}

fn obey(options: Options) {
  claim io.save_or_print.calls.size <= 1
  claim before io.save_or_print(path, _) { path == options.out.path() }
  claim before lay_out(_, _, _, rare) { rare == options.rare }
  claim if options.rare is not none { record never called }

  match (options.command, options.program, options.profile) {
    (some(:record(_, _, _)), _, _) if options.rare is not none =>
      fail Failure.bad_argument("--rare can't be used with `record` (see --help)")
    (some(:record(program, inputs, chosen)), _, _) => record(program, inputs, options.out, chosen)
    (none, some(program), some(profile)) => lay_out(program, profile, options.out, options.rare)
    else =>
      fail Failure.bad_argument("too few arguments for PROGRAM PROFILE: expected 2 (see --help)")
  }
}

fn main() -> u8 {
  options = cli.read<Options>("hotpath") catch e { return cli.report(e) }
  obey(options) catch failure {
    return match failure {
      :bad_input(message) => report_error(1, message)
      :bad_argument(message) => report_error(2, message)
      :write_failed(message) => report_error(3, message)
      :fault(message) => report_error(4, message)
    }
  }

  0
}
