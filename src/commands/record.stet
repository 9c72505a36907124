// The command that runs a program on some inputs, and saves the profile of those runs.
part of main

fn record(program_file: cli.File, input_files: [cli.File], out: cli.File, options: RecordOptions) {
  claim io.save_or_print.calls.size <= 1
  claim succeeds == (io.save_or_print returned _)

  // Nothing runs until every file has been accepted.
  claim before interpreter.run {
    parser.parse returned _
      and input.parse.calls.size == input_files.size
      and input.parse never failed
  }

  // It saves only to the output, which it has found to be none of the files that it read, and only
  // once each input has had a run, none of those has faulted, and nothing has failed to print.
  claim before io.save_or_print(path, _) {
    path == out.path()
      and io.is_same_file(program_file.path(), out.path()) returned false
      and (every file in input_files { io.is_same_file(file.path(), out.path()) returned false })
      and interpreter.run.calls.size == input_files.size
      and interpreter.run never failed
      and Stream.print never failed
  }

  program_text = read_input(program_file, out)
  input_texts = input_files.map(file => read_input(file, out))
  program = parser.parse(program_text) catch e { fail Failure.mistake(program_file, e) }
  inputs = List.filled_by(input_files.size, at => {
    input.parse(input_texts[at]) catch e { fail Failure.mistake(input_files[at], e) }
  })

  entry = program.names.get(options.entry) else fail Failure.no_entry(program_file, options.entry)
  code = Code(program)
  limits = Limits { blocks: options.limit }
  var profiles = profile.without_counts(program, is_listed: true)
  {
    var transcript = Transcript { stream: stream_for(out) }
    for at, file in input_files {
      summary = interpreter.run(code, entry, inputs[at], limits, edit profiles, number => {
        transcript.add_number(number)
      }) catch interpreter.Fault(fault) {
        transcript.flush()
        error = source.Reader(program_text).error(fault.at, fault.cause)
        fail Failure.fault(program_file, file, error)
      }

      transcript.end_run(file, summary)
    }

    io.save_or_print(out.path(), add => add(profile.text_of(program, profiles)))
  } catch io.Error(e) {
    fail Failure.unwritable(e)
  }
}
