// The command that lays out a program by its profile, and prints the report.
part of main

fn lay_out(program_file: cli.File, profile_file: cli.File, out: cli.File, rare: Threshold?) {
  claim io.save_or_print.calls.size <= 1
  claim if succeeds {
    io.save_or_print returned _ and printer.print returned _ and report.text called
  }

  // It saves only to the output, which it has found to be neither input, and only once it has
  // accepted both of those.
  claim before io.save_or_print(path, _) {
    path == out.path()
      and io.is_same_file(program_file.path(), out.path()) returned false
      and io.is_same_file(profile_file.path(), out.path()) returned false
      and parser.parse returned _
      and profile.parse returned _
  }

  // It never saves by a profile that says nothing of the program's functions, if there are any.
  claim before io.save_or_print {
    last parser.parse returned parsed
      and last profile.parse returned counted
      and (parsed.functions.is_empty() or counted.any(counts => counts.is_listed))
  }

  // What's written and what's reported come from one rewrite, which keeps the rules for the program
  // and the profile that were read, and the threshold that was given.
  claim rewrite.of.calls.size <= 1
  claim before rewrite.of(program, profiles, threshold) {
    threshold == rare
      and last parser.parse returned parsed
      and identical(parsed, program)
      and last profile.parse returned counted
      and counted == profiles
  }

  claim before printer.print(program, layouts, _) {
    last rewrite.of(given, profiles, _) returned rewritten
      and identical(given, program)
      and rewritten.keeps_the_rules(program, profiles, rare)
      and rewritten.layouts == layouts
  }

  claim before report.text(rows) {
    last rewrite.of returned rewritten and rewritten.rows == rows
  }

  program_text = read_input(program_file, out)
  profile_text = read_input(profile_file, out)
  program = parser.parse(program_text) catch e { fail Failure.mistake(program_file, e) }
  profiles = profile.parse(profile_text, program) catch e { fail Failure.mistake(profile_file, e) }
  rewritten = rewrite.of(program, profiles, rare)
  {
    stream = stream_for(out)
    io.save_or_print(out.path(), add => {
      printer.print(program, rewritten.layouts, piece => add(piece))
    })

    stream.print(report.text(rewritten.rows))
  } catch io.Error(e) {
    fail Failure.unwritable(e)
  }
}
