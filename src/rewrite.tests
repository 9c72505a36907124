// These tests judge the text that's written by running it in the emulator. Those of which rare
// blocks move are in split.tests.
import random
import ./emulator
import ./interpreter { Limits }
import ./pipeline { profile_of, rewritten }
import ./plain
import ./samples { max_blocks, random_input, sample }

fn real_cost(text: Str, input: [Int], function: Str) -> cost.Cost {
  hot_instructions = emulator.lines_of(text).count(line => {
    line.function == function and not line.is_cold and not line.words.is_empty()
  })

  taken_jumps = emulator.run(text, input, max_blocks).taken_jumps.get(function) else 0
  cost.Cost { taken_jumps, hot_bytes: 4 * hot_instructions }
}

// Returns each block's exact text, from its label to the last line before its branch or jump.
fn contents(text: Str) -> List<(emulator.Place, Text)> {
  raw = text.split('\n').list()
  var blocks = List<(emulator.Place, Text)>(), label_index = 0
  for line in emulator.lines_of(text) {
    if line.names_a_block() { continue }
    if line.words.is_empty() { label_index = line.index } else { _ = blocks.pop() }
    blocks.push(
      ((line.function, line.label), raw[label_index..=line.index].join("\n").trim_start())
    )
  }

  blocks.sorted()
}

// Returns the numbers that the tool's own run writes, and how it ends, in words that don't depend
// on the layout.
fn behavior(text: Str, entry: Str, input: [Int], limits: Limits) -> (List<Int>, Text) {
  ran = pipeline.run(text, entry, input, limits)
  end = match ran.end {
    :finished(summary) => "{summary.end.name} after {summary.blocks}"
    :faulted(fault) => "{fault.cause} at {text[fault.at..].cut('\n').0}"
  }

  (ran.output, end)
}

// ## The new program does what the old one did

test "the new program does what the old one did, even on input that it wasn't profiled on" (
  seed: u32,
) {
  given = sample(seed)
  written = rewritten(given.text, given.profile)
  var rng = random.new(seed ^ 1)
  for input in [given.input, random_input(edit rng), random_input(edit rng)] {
    before = emulator.run(given.text, input, max_blocks)
    after = emulator.run(written.text, input, max_blocks)
    expect after.visited == before.visited and after.output == before.output
    expect after.end == before.end or (after.end is :fault(_) and before.end is :fault(_))
  }
}

test "on any input and limit, the old and new programs write the same and end the same way" (
  seed: u32,
) {
  given = samples.batch(seed)
  written = rewritten(given.text, profile_of(given))
  var rng = random.new(seed ^ 1)
  for row in written.rows {
    input = random_input(edit rng)
    limits = Limits {
      blocks: samples.random_limit(edit rng),
      waiting_calls: rng.below(10),
      addresses: rng.below(6),
    }

    expect behavior(written.text, row.function, input, limits)
      == behavior(given.text, row.function, input, limits)
  }
}

test "every condition on every pair of registers goes the same way, flipped or not" {
  condition = each(emulator.conditions)
  for left in 0..16 {
    for right in 0..16 {
      code =
        "fn main\na:\nin r{left}\nin r{right}\n{condition} r{left}, r{right}, c\nb:\nret\nc:\nret"
      for counts in ["1 0", "0 1"] {
        text = rewritten(code, "fn main 1\na: {condition} {counts}").text
        expect text.contains(condition) == (counts == "0 1")
        for input in [[-1, 1], [1, 1], [1, -1]] {
          expect emulator.run(text, input, 3).visited == emulator.run(code, input, 3).visited
        }
      }
    }
  }
}

// A sampled or stale profile needn't add up, and its counts can be huge.
test "any counts at all give a program that does the same, with no more jumps" (seed: u32) {
  given = sample(seed)
  var rng = random.new(seed)
  counts = samples.random_counts(edit rng, given.text)
  first = rewritten(given.text, counts)
  expect emulator.run(first.text, given.input, max_blocks).visited == given.run.visited
  for again in rewritten(first.text, counts).rows {
    expect first.rows.any(row => row.function == again.function and row.after == again.before)
  }

  expect first.rows.all(row => row.after.taken_jumps <= row.before.taken_jumps)
}

test "with `--rare`, the program does the same, and the report has its real costs" (seed: u32) {
  given = samples.batch(seed)
  var rng = random.new(seed)
  threshold = samples.random_threshold(edit rng)
  written = rewritten(given.text, profile_of(given), threshold)
  expect contents(written.text) == contents(given.text)
  old_runs = given.runs_of(given.text)
  new_runs = given.runs_of(written.text)
  expect new_runs.map(run => (run.visited, run.output, run.end))
    == old_runs.map(run => (run.visited, run.output, run.end))
  for row in written.rows {
    expect row.before.taken_jumps == old_runs.sum(run => run.taken_jumps.get(row.function) else 0)
    expect row.after.taken_jumps == new_runs.sum(run => run.taken_jumps.get(row.function) else 0)
    expect row.after.taken_jumps <= row.before.taken_jumps
    expect row.after.hot_bytes == real_cost(written.text, [], row.function).hot_bytes
  }

  for line in emulator.lines_of(written.text) {
    visits = old_runs.sum(run => run.visited.count(place => place == (line.function, line.label)))
    expect if line.is_cold { visits <= threshold } else { visits > 0 }
  }
}

// ## The blocks that never ran go cold

test "a block that never ran moves out, and the branch around it is flipped" {
  code = "fn f\na:\n  blt r1, r2, c\nb:\n  out r1\nc:\n  ret\n"
  expect rewritten(code, "fn f 9\na: blt 9 0").text
    == "fn f\na:\n  bge r1, r2, b\nc:\n  ret\n\ncold\n\nfn f\nb:\n  out r1\n  jmp c\n\n"
}

test "if nothing ran, everything moves out" {
  expect rewritten("fn f\na:\n  jmp b\nb:\n  ret\n", "fn f 0").text
    == "cold\n\nfn f\na:\nb:\n  ret\n\n"
}

test "if the calls were missed, the blocks that the entry has to lead to still stay hot" {
  code = "fn f\na:\n  out r1\nb:\n  out r2\nc:\n  blt r1, r2, c\nd:\n  ret\n\n"
  expect rewritten(code, "fn f 0\nc: blt 90 1").text == code
}

test "a block that's only reached past a call that never returns moves out" {
  code = "fn main\na:\ncall die\nb:\nret\nfn die\na:\nhalt"
  expect rewritten(code, "fn main 1\nfn die 1").text.ends_with("cold\n\nfn main\nb:\nret\n\n")
}

test "every block is kept, and it's in the cold area just if it never ran" (seed: u32) {
  given = sample(seed)
  written = rewritten(given.text, given.profile)
  expect contents(written.text) == contents(given.text)
  for line in emulator.lines_of(written.text) {
    expect line.is_cold == not given.run.visited.has((line.function, line.label))
  }
}

test "whatever an exact profile leaves out, no block that really ran goes cold" (seed: u32) {
  given = sample(seed)
  var rng = random.new(seed)
  written = rewritten(given.text, samples.with_gaps(edit rng, given.profile))
  for line in emulator.lines_of(written.text) {
    expect not (line.is_cold and given.run.visited.has((line.function, line.label)))
  }

  after = emulator.run(written.text, given.input, max_blocks)
  expect after.visited == given.run.visited and after.output == given.run.output
}

test "for any counts and any gaps, the hot blocks are those that a plain version finds" (
  seed: u32,
) {
  given = sample(seed)
  var rng = random.new(seed)
  for whole in [given.profile, samples.random_counts(edit rng, given.text)] {
    counts = samples.with_gaps(edit rng, whole)
    ran = plain.what_ran(given.text, counts)
    for line in emulator.lines_of(rewritten(given.text, counts).text) {
      expect line.is_cold == not ran.has((line.function, line.label))
    }
  }
}

// ## No jumps are added

test "no function takes more jumps in a real run than it did" (seed: u32) {
  given = sample(seed)
  after = emulator.run(rewritten(given.text, given.profile).text, given.input, max_blocks)
  for function, taken in after.taken_jumps { expect taken <= given.run.taken_jumps[function] }
}

test "chains are used only if they take fewer jumps, but a block that never ran moves anyway" {
  code = "fn f\nz:\n  beq r1, r2, x\na:\n  blt r1, r2, c\nb:\n  out r1\nc:\n  ret\nx:\n  halt\n"
  same_order = code.replace("x:\n", "\ncold\n\nfn f\nx:\n") + "\n"

  // With b moved aside, each visit to it would take two jumps, in place of one for each skip.
  expect rewritten(code, "fn f 90\nz: beq 0 90\na: blt {each("50 40", "60 30")}").text == same_order
  expect rewritten(code, "fn f 90\nz: beq 0 90\na: blt 61 29").text
    .contains("a:\n  bge r1, r2, b\nc:\n  ret\nb:\n  out r1\n  jmp c\n")
}

test "with no counted jump to save, unlisted blocks keep their order" {
  code = "fn f\na:\n  blt r1, r2, d\nb:\n  jmp e\nd:\n  ret\ne:\n  ret\n\n"
  expect rewritten(code, "fn f 9").text == code
}

test "the jump after a call that never returns isn't counted, so no real jump is added for it" {
  code = "fn main\na:\nin r1\nbeq r1, r0, c\nb:\ncall die\njmp d\nc:\nd:\nhalt\nfn die\na:\nhalt"

  // This is the exact profile of 40 runs on the input 0, and 60 on the input 1.
  written = rewritten(code, "fn main 100\na: beq 40 60\nfn die 60")
  real_jumps = 40 * real_cost(written.text, [0], "main").taken_jumps
    + 60 * real_cost(written.text, [1], "main").taken_jumps
  row = written.rows[0]
  expect real_jumps <= 40
  expect row.before.taken_jumps == 40 and row.after.taken_jumps == real_jumps
}

// ## The report has the real costs

test "the report's numbers are those of real runs" (seed: u32) {
  given = sample(seed)
  written = rewritten(given.text, given.profile)
  expect written.rows.size == 5
  for row in written.rows {
    expect row.before == real_cost(given.text, given.input, row.function)
    expect row.after == real_cost(written.text, given.input, row.function)
  }
}

test "the same profile fits the new program, and gives the same costs" (seed: u32) {
  given = sample(seed)
  first = rewritten(given.text, given.profile)
  second = rewritten(first.text, given.profile)
  expect second.rows.sorted_by(row => row.function[..]).map(row => (row.function, row.before))
    == first.rows.sorted_by(row => row.function[..]).map(row => (row.function, row.after))
}

test "however the runs ended, a recorded profile gives their real jumps and their cold blocks" (
  seed: u32,
) {
  given = samples.batch(seed)
  written = rewritten(given.text, profile_of(given))
  old_runs = given.runs_of(given.text)
  new_runs = given.runs_of(written.text)
  expect written.rows.size == 5
  for row in written.rows {
    expect row.before.taken_jumps == old_runs.sum(run => run.taken_jumps.get(row.function) else 0)
    expect row.after.taken_jumps == new_runs.sum(run => run.taken_jumps.get(row.function) else 0)
  }

  for line in emulator.lines_of(written.text) {
    expect line.is_cold == not old_runs.any(run => run.visited.has((line.function, line.label)))
  }
}
