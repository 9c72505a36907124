// The command line. The comments on its types and fields are the text of `--help`.
import cli
import ./interpreter { BlockLimit }
import ./rarity { Threshold }

// Reorders each function's blocks so that its common paths run straight through, and prints a
// comparison of the program before and after.
pub data Options {
  program: cli.File?,
  profile: cli.File?,
  out: cli.File,     // where to write the new program, or the profile that's recorded
  rare: Threshold?,  // when laying out, also move blocks that ran N times or fewer
  command: Command?,
}

pub Options is cli.Cli {
  program as "PROGRAM",
  profile as "PROFILE",
  out as "-o --out",
  rare as "--rare N",
  command as "COMMAND"
}

pub type Command =
  | record(program: cli.File, inputs: Inputs, RecordOptions)  // run a program to make a profile

pub type Inputs = List<cli.File> where it.size > 0

pub data RecordOptions {
  entry: Text = "main",             // the function that each run starts at
  limit: BlockLimit = 100_000_000,  // end a run when it enters its Nth block
}

pub RecordOptions is cli.Cli { entry as "--entry NAME", limit as "--limit N" }
