import cli
import io
import system
import unix { Stderr }
import ./failure { Failure }
import ./input
import ./interpreter { Code, Limits }
import ./options { Options, RecordOptions }
import ./parser
import ./printer
import ./profile
import ./rarity { Threshold }
import ./report
import ./rewrite
import ./source

// Nothing but each command's one save changes a file.
claim never uses files except [files.read, io.save_or_print]
claim never uses io.save_or_print except [lay_out, record]

fn lay_out(program_file: cli.File, profile_file: cli.File, out: cli.File, rare: Threshold?) {
  claim io.save_or_print.calls.size <= 1
  claim if succeeds {
    io.save_or_print returned _ and printer.print returned _ and report.text called
  }

  // It saves only to the output, which it has found to be neither input, and only once it has
  // accepted both of those.
  claim before io.save_or_print(path, _) {
    path == out.path()
      and io.is_same_file(program_file.path(), out.path()) returned false
      and io.is_same_file(profile_file.path(), out.path()) returned false
      and parser.parse returned _
      and profile.parse returned _
  }

  // It never saves by a profile that says nothing of the program's functions, if there are any.
  claim before io.save_or_print {
    last parser.parse returned parsed
      and last profile.parse returned counted
      and (parsed.functions.is_empty() or counted.any(counts => counts.is_listed))
  }

  // What's written and what's reported come from one rewrite, which keeps the rules for the program
  // and the profile that were read, and the threshold that was given.
  claim rewrite.of.calls.size <= 1
  claim before rewrite.of(program, profiles, threshold) {
    threshold == rare
      and last parser.parse returned parsed
      and identical(parsed, program)
      and last profile.parse returned counted
      and counted == profiles
  }

  claim before printer.print(program, layouts, _) {
    last rewrite.of(given, profiles, _) returned rewritten
      and identical(given, program)
      and rewritten.keeps_the_rules(program, profiles, rare)
      and rewritten.layouts == layouts
  }

  claim before report.text(rows) {
    last rewrite.of returned rewritten and rewritten.rows == rows
  }

  program_text = read_input(program_file, out)
  profile_text = read_input(profile_file, out)
  program = parser.parse(program_text) catch e { fail Failure.mistake(program_file, e) }
  profiles = profile.parse(profile_text, program) catch e { fail Failure.mistake(profile_file, e) }
  rewritten = rewrite.of(program, profiles, rare)
  {
    shares_stdout = is_standard_output(out)
    io.save_or_print(out.path(), add => {
      printer.print(program, rewritten.layouts, piece => add(piece))
    })

    print(report.text(rewritten.rows), to_stderr: shares_stdout)
  } catch io.Error(e) {
    fail Failure.unwritable(e)
  }
}

fn record(program_file: cli.File, input_files: [cli.File], out: cli.File, options: RecordOptions) {
  claim io.save_or_print.calls.size <= 1
  claim succeeds == (io.save_or_print returned _)

  // Nothing runs until every file has been accepted.
  claim before interpreter.run {
    parser.parse returned _
      and input.parse.calls.size == input_files.size
      and input.parse never failed
  }

  // It saves only to the output, which it has found to be none of the files that it read, and only
  // once each input has had a run, none of those has faulted, and nothing has failed to print.
  claim before io.save_or_print(path, _) {
    path == out.path()
      and io.is_same_file(program_file.path(), out.path()) returned false
      and (every file in input_files { io.is_same_file(file.path(), out.path()) returned false })
      and interpreter.run.calls.size == input_files.size
      and interpreter.run never failed
      and print never failed
  }

  program_text = read_input(program_file, out)
  input_texts = input_files.map(file => read_input(file, out))
  program = parser.parse(program_text) catch e { fail Failure.mistake(program_file, e) }
  inputs = List.filled_by(input_files.size, at => {
    input.parse(input_texts[at]) catch e { fail Failure.mistake(input_files[at], e) }
  })

  entry = program.names.get(options.entry) else fail Failure.no_entry(program_file, options.entry)
  code = Code(program)
  limits = Limits { blocks: options.limit }
  var profiles = profile.without_counts(program, is_listed: true)
  {
    var transcript = Transcript { to_stderr: is_standard_output(out) }
    for at, file in input_files {
      summary = interpreter.run(code, entry, inputs[at], limits, edit profiles, number => {
        transcript.add_number(number)
      }) catch interpreter.Fault(fault) {
        transcript.flush()
        error = source.Reader(program_text).error(fault.at, fault.cause)
        fail Failure.fault(program_file, file, error)
      }

      transcript.end_run(file, summary)
    }

    io.save_or_print(out.path(), add => add(profile.text_of(program, profiles)))
  } catch io.Error(e) {
    fail Failure.unwritable(e)
  }
}

// What a recording prints. A run can write any amount, so that's printed a piece at a time.
type Transcript { to_stderr: Bool, pending: List<u8> = [] }

const piece_bytes = 64 * 1024

fn Transcript.add_number(edit self, number: Int) {
  @pending.extend_number(number, 10)
  @pending.push('\n')
  if @pending.size >= piece_bytes { @flush() }
}

fn Transcript.end_run(edit self, file: cli.File, summary: interpreter.Summary) {
  @pending.extend(system.raw_name_bytes(file.text()))
  @pending.extend(
    ": {summary.end.name}, blocks {summary.blocks}, taken jumps {summary.taken_jumps}\n"
  )
  @flush()
}

fn Transcript.flush(edit self) {
  print(@pending, @to_stderr)
  @pending.clear()
}

// Its own names always count. Under any other name, a terminal or /dev/null doesn't, since nothing
// reads a program back from those.
fn is_standard_output(out: cli.File) -> Bool {
  if out.text() is "/dev/stdout" | "/dev/fd/1" { return true }
  file = io.stat(out.path()) else return false

  // Standard output may have been opened by another user, in a folder that's closed to this one.
  stdout = io.stat("/dev/stdout") catch io.Error { reason: :denied, .. } { none }
  file.kind != :char_device and stdout is some(other) and file.is_same_file(other)
}

fn print(text: [u8], to_stderr: Bool) {
  if not to_stderr {
    io.with_stdout(add => add(text))
  } else if Stderr.write(text) is :failed(_) {
    fail Failure.stderr_unwritable
  }
}

fn read_input(file: cli.File, out: cli.File) -> Text {
  text = io.read_text(file.path()) catch e { fail Failure.unreadable(e) }

  // The input has just been read, so if this fails, it's the output that can't be reached.
  is_output = io.is_same_file(file.path(), out.path()) catch e { fail Failure.unwritable(e) }
  if is_output { fail Failure.would_overwrite(file) }

  text
}

fn obey(options: Options) {
  claim io.save_or_print.calls.size <= 1
  claim before io.save_or_print(path, _) { path == options.out.path() }
  claim before lay_out(_, _, _, rare) { rare == options.rare }
  claim if options.rare is not none { record never called }

  match (options.command, options.program, options.profile) {
    (some(:record(_, _, _)), _, _) if options.rare is not none => fail Failure.rare_with_record
    (some(:record(program, inputs, chosen)), _, _) => record(program, inputs, options.out, chosen)
    (none, some(program), some(profile)) => lay_out(program, profile, options.out, options.rare)
    else => fail Failure.too_few_operands
  }
}

fn main() -> u8 {
  options = cli.read<Options>("hotpath") catch e { return cli.report(e) }
  obey(options) catch e {
    // Any control characters in the message are escaped.
    return io.report(e.exit_code(), "hotpath: {system.unquoted_line(e.message())}")
  }

  0
}
