// These tests judge the text that's written by running it in the emulator.
import ./emulator
import ./parser
import ./printer
import ./profile as profiles
import ./samples { max_blocks, sample }

data Rewritten { text: Text, costs: List<(Text, cost.Cost, cost.Cost)> }

fn rewritten(text: Str, counts: Str) -> Rewritten {
  program = parser.parse(text)
  rewrite = of(program, profiles.parse(counts, program))
  var out = ""
  printer.print(program, rewrite.layouts, piece => out.add(piece))
  Rewritten { text: out, costs: rewrite.rows.map(row => ("{row.name}", row.before, row.after)) }
}

fn real_cost(text: Str, input: [Int], function: Str) -> cost.Cost {
  hot_instructions = emulator.lines_of(text).count(line => {
    line.function == function and not line.is_cold and not line.words.is_empty()
  })

  taken_jumps = emulator.run(text, input, max_blocks).taken_jumps.get(function) else 0
  cost.Cost { taken_jumps, hot_bytes: 4 * hot_instructions }
}

test "the report's numbers are those of real runs" (seed: u32) {
  given = sample(seed)
  written = rewritten(given.text, given.run.profile())
  expect written.costs.size == 3
  for (function, before, after) in written.costs {
    expect before == real_cost(given.text, given.input, function)
    expect after == real_cost(written.text, given.input, function)
  }
}
