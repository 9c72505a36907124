// These tests judge the text that's written by running it in the emulator.
import random
import ./emulator
import ./parser
import ./printer
import ./profile as profiles
import ./samples { max_blocks, random_input, sample }

data Rewritten { text: Text, costs: List<(Text, cost.Cost, cost.Cost)> }

fn rewritten(text: Str, counts: Str) -> Rewritten {
  program = parser.parse(text)
  rewrite = of(program, profiles.parse(counts, program))
  var out = ""
  printer.print(program, rewrite.layouts, piece => out.add(piece))
  Rewritten { text: out, costs: rewrite.rows.map(row => ("{row.name}", row.before, row.after)) }
}

fn real_cost(text: Str, input: [Int], function: Str) -> cost.Cost {
  hot_instructions = emulator.lines_of(text).count(line => {
    line.function == function and not line.is_cold and not line.words.is_empty()
  })

  taken_jumps = emulator.run(text, input, max_blocks).taken_jumps.get(function) else 0
  cost.Cost { taken_jumps, hot_bytes: 4 * hot_instructions }
}

test "the report's numbers are those of real runs" (seed: u32) {
  given = sample(seed)
  written = rewritten(given.text, given.run.profile())
  expect written.costs.size == 3
  for (function, before, after) in written.costs {
    expect before == real_cost(given.text, given.input, function)
    expect after == real_cost(written.text, given.input, function)
  }
}

test "the new program does what the old one did, even on input that it wasn't profiled on" (
  seed: u32,
) {
  given = sample(seed)
  written = rewritten(given.text, given.run.profile())
  var rng = random.new(seed ^ 1)
  for input in [given.input, random_input(edit rng), random_input(edit rng)] {
    before = emulator.run(given.text, input, max_blocks)
    after = emulator.run(written.text, input, max_blocks)
    expect after.visited == before.visited and after.output == before.output
    expect after.finished == before.finished
  }
}

// Returns each block's label and instructions, apart from branches and jumps.
fn contents(text: Str) -> Map<emulator.Place, List<List<Text>>> {
  var blocks = Map<emulator.Place, List<List<Text>>>()
  for line in emulator.lines_of(text) {
    if line.words.first() is some(word) and (word == "jmp" or word.starts_with("b")) { continue }
    blocks.get_or_insert((line.function, line.label), []).push(line.words)
  }

  blocks
}

test "every block is kept, and it's in the cold area just if it never ran" (seed: u32) {
  given = sample(seed)
  written = rewritten(given.text, given.run.profile())
  expect contents(written.text) == contents(given.text)
  for line in emulator.lines_of(written.text) {
    expect line.is_cold == not given.run.visited.has((line.function, line.label))
  }
}

test "the same profile fits the new program, and gives the same costs" (seed: u32) {
  given = sample(seed)
  first = rewritten(given.text, given.run.profile())
  second = rewritten(first.text, given.run.profile())
  expect second.costs.map(costs => (costs.0, costs.1)).sorted_by(costs => costs.0[..])
    == first.costs.map(costs => (costs.0, costs.2)).sorted_by(costs => costs.0[..])
}

test "a block that never ran moves out, and the branch around it is flipped" {
  code = "fn f\na:\n  blt r1, r2, c\nb:\n  out r1\nc:\n  ret\n"
  expect rewritten(code, "fn f 9\na: blt 9 0").text
    == "fn f\na:\n  bge r1, r2, b\nc:\n  ret\n\ncold\n\nfn f\nb:\n  out r1\n  jmp c\n\n"
}

test "with an empty profile, everything moves out" {
  expect rewritten("fn f\na:\n  jmp b\nb:\n  ret\n", "").text == "cold\n\nfn f\na:\nb:\n  ret\n\n"
}
