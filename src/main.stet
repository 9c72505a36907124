// Reads the command line and runs a command. The files in commands/ are parts of this module, since
// it's the only one that may use files, and the only one that prints.
part commands/files, commands/lay_out, commands/record, commands/transcript

import cli
import io
import system
import unix { Stderr }
import ./failure { Failure }
import ./input
import ./interpreter { Code, Limits }
import ./options { Options, RecordOptions }
import ./parser
import ./printer
import ./profile
import ./rarity { Threshold }
import ./report
import ./rewrite
import ./source

// Nothing but each command's one save changes a file.
claim never uses files except [files.read, io.save_or_print]
claim never uses io.save_or_print except [lay_out, record]

fn obey(options: Options) {
  claim io.save_or_print.calls.size <= 1
  claim before io.save_or_print(path, _) { path == options.out.path() }
  claim before lay_out(_, _, _, rare) { rare == options.rare }
  claim if options.rare is not none { record never called }

  match (options.command, options.program, options.profile) {
    (some(:record(_, _, _)), _, _) if options.rare is not none => fail Failure.rare_with_record
    (some(:record(program, inputs, chosen)), _, _) => record(program, inputs, options.out, chosen)
    (none, some(program), some(profile)) => lay_out(program, profile, options.out, options.rare)
    else => fail Failure.too_few_operands
  }
}

fn main() -> u8 {
  options = cli.read<Options>("hotpath") catch e { return cli.report(e) }
  obey(options) catch e {
    // Any control characters in the message are escaped.
    return io.report(e.exit_code(), "hotpath: {system.unquoted_line(e.message())}")
  }

  0
}
