// Takes text through the tool's own modules, as its commands do, but with no files. The emulator
// and the plain versions judge what comes out, so they mustn't use this.
import ./cost { Cost }
import ./interpreter { Code, Fault, Limits, Summary }
import ./parser
import ./printer
import ./profile { Profile }
import ./program { Program }
import ./rarity { Threshold }
import ./rewrite
import ./samples { Batch }

// A row of the report.
pub data Costs { function: Text, before: Cost, after: Cost }

pub data Rewritten { text: Text, rows: List<Costs> }

pub fn rewritten(text: Str, counts: Str, threshold: Threshold? = none) -> Rewritten {
  program = parser.parse(text)
  done = rewrite.of(program, profile.parse(counts, program), threshold)
  var out = ""
  printer.print(program, done.layouts, piece => out.add(piece))
  rows = done.rows.map(row => Costs { function: row.name, before: row.before, after: row.after })
  Rewritten { text: out, rows }
}

// The numbers that a run wrote, and how it ended.
pub data Run { output: List<Int>, end: End }

pub type End = finished(Summary) | faulted(Fault)

pub fn run(text: Str, entry: Str, input: [Int], limits: Limits) -> Run {
  program = parser.parse(text)
  var counts = profile.without_counts(program, is_listed: true)
  run_and_count(program, entry, input, limits, edit counts)
}

// Returns the counts of all the batch's runs. `program` is the batch's own.
pub fn counts_of(program: Program, batch: Batch) -> List<Profile> {
  var counts = profile.without_counts(program, is_listed: true)
  for input in batch.inputs {
    ran = run_and_count(program, batch.entry, input, Limits { blocks: batch.limit }, edit counts)
    expect ran.end is :finished(_)
  }

  counts
}

// Returns the profile that the tool records for the batch.
pub fn profile_of(batch: Batch) -> Text {
  program = parser.parse(batch.text)
  profile.text_of(program, counts_of(program, batch))
}

fn run_and_count(
  program: Program,
  entry: Str,
  input: [Int],
  limits: Limits,
  edit counts: [Profile],
) -> Run {
  code = Code(program)
  var output = List<Int>()
  summary = interpreter.run(code, program.names[entry], input, limits, edit counts, number => {
    output.push(number)
  }) catch fault {
    return Run { output, end: :faulted(fault) }
  }

  Run { output, end: :finished(summary) }
}
