// These tests judge the text that's written by running it in the emulator.
import random
import ./emulator
import ./interpreter { Limits }
import ./pipeline { profile_of, rewritten }
import ./plain
import ./samples { max_blocks, random_input, sample }

fn real_cost(text: Str, input: [Int], function: Str) -> cost.Cost {
  hot_instructions = emulator.lines_of(text).count(line => {
    line.function == function and not line.is_cold and not line.words.is_empty()
  })

  taken_jumps = emulator.run(text, input, max_blocks).taken_jumps.get(function) else 0
  cost.Cost { taken_jumps, hot_bytes: 4 * hot_instructions }
}

test "the report's numbers are those of real runs" (seed: u32) {
  given = sample(seed)
  written = rewritten(given.text, given.profile)
  expect written.rows.size == 5
  for row in written.rows {
    expect row.before == real_cost(given.text, given.input, row.function)
    expect row.after == real_cost(written.text, given.input, row.function)
  }
}

test "the new program does what the old one did, even on input that it wasn't profiled on" (
  seed: u32,
) {
  given = sample(seed)
  written = rewritten(given.text, given.profile)
  var rng = random.new(seed ^ 1)
  for input in [given.input, random_input(edit rng), random_input(edit rng)] {
    before = emulator.run(given.text, input, max_blocks)
    after = emulator.run(written.text, input, max_blocks)
    expect after.visited == before.visited and after.output == before.output
    expect after.end == before.end or (after.end is :fault(_) and before.end is :fault(_))
  }
}

// Returns each block's exact text, from its label to the last line before its branch or jump.
fn contents(text: Str) -> List<(emulator.Place, Text)> {
  raw = text.split('\n').list()
  var blocks = List<(emulator.Place, Text)>(), label_index = 0
  for line in emulator.lines_of(text) {
    if line.names_a_block() { continue }
    if line.words.is_empty() { label_index = line.index } else { _ = blocks.pop() }
    blocks.push(
      ((line.function, line.label), raw[label_index..=line.index].join("\n").trim_start())
    )
  }

  blocks.sorted()
}

test "every block is kept, and it's in the cold area just if it never ran" (seed: u32) {
  given = sample(seed)
  written = rewritten(given.text, given.profile)
  expect contents(written.text) == contents(given.text)
  for line in emulator.lines_of(written.text) {
    expect line.is_cold == not given.run.visited.has((line.function, line.label))
  }
}

test "whatever an exact profile leaves out, no block that really ran goes cold" (seed: u32) {
  given = sample(seed)
  var rng = random.new(seed)
  written = rewritten(given.text, samples.with_gaps(edit rng, given.profile))
  for line in emulator.lines_of(written.text) {
    expect not (line.is_cold and given.run.visited.has((line.function, line.label)))
  }

  after = emulator.run(written.text, given.input, max_blocks)
  expect after.visited == given.run.visited and after.output == given.run.output
}

test "for any counts and any gaps, the hot blocks are those that a plain version finds" (
  seed: u32,
) {
  given = sample(seed)
  var rng = random.new(seed)
  for whole in [given.profile, samples.random_counts(edit rng, given.text)] {
    counts = samples.with_gaps(edit rng, whole)
    ran = plain.what_ran(given.text, counts)
    for line in emulator.lines_of(rewritten(given.text, counts).text) {
      expect line.is_cold == not ran.has((line.function, line.label))
    }
  }
}

test "the same profile fits the new program, and gives the same costs" (seed: u32) {
  given = sample(seed)
  first = rewritten(given.text, given.profile)
  second = rewritten(first.text, given.profile)
  expect second.rows.sorted_by(row => row.function[..]).map(row => (row.function, row.before))
    == first.rows.sorted_by(row => row.function[..]).map(row => (row.function, row.after))
}

test "a block that never ran moves out, and the branch around it is flipped" {
  code = "fn f\na:\n  blt r1, r2, c\nb:\n  out r1\nc:\n  ret\n"
  expect rewritten(code, "fn f 9\na: blt 9 0").text
    == "fn f\na:\n  bge r1, r2, b\nc:\n  ret\n\ncold\n\nfn f\nb:\n  out r1\n  jmp c\n\n"
}

test "every condition on every pair of registers goes the same way, flipped or not" {
  condition = each(emulator.conditions)
  for left in 0..16 {
    for right in 0..16 {
      code =
        "fn main\na:\nin r{left}\nin r{right}\n{condition} r{left}, r{right}, c\nb:\nret\nc:\nret"
      for counts in ["1 0", "0 1"] {
        text = rewritten(code, "fn main 1\na: {condition} {counts}").text
        expect text.contains(condition) == (counts == "0 1")
        for input in [[-1, 1], [1, 1], [1, -1]] {
          expect emulator.run(text, input, 3).visited == emulator.run(code, input, 3).visited
        }
      }
    }
  }
}

test "if nothing ran, everything moves out" {
  expect rewritten("fn f\na:\n  jmp b\nb:\n  ret\n", "fn f 0").text
    == "cold\n\nfn f\na:\nb:\n  ret\n\n"
}

test "if the calls were missed, the blocks that the entry has to lead to still stay hot" {
  code = "fn f\na:\n  out r1\nb:\n  out r2\nc:\n  blt r1, r2, c\nd:\n  ret\n\n"
  expect rewritten(code, "fn f 0\nc: blt 90 1").text == code
}

test "no function takes more jumps in a real run than it did" (seed: u32) {
  given = sample(seed)
  after = emulator.run(rewritten(given.text, given.profile).text, given.input, max_blocks)
  for function, taken in after.taken_jumps { expect taken <= given.run.taken_jumps[function] }
}

test "chains are used only if they take fewer jumps, but a block that never ran moves anyway" {
  code = "fn f\nz:\n  beq r1, r2, x\na:\n  blt r1, r2, c\nb:\n  out r1\nc:\n  ret\nx:\n  halt\n"
  same_order = code.replace("x:\n", "\ncold\n\nfn f\nx:\n") + "\n"

  // With b moved aside, each visit to it would take two jumps, in place of one for each skip.
  expect rewritten(code, "fn f 90\nz: beq 0 90\na: blt {each("50 40", "60 30")}").text == same_order
  expect rewritten(code, "fn f 90\nz: beq 0 90\na: blt 61 29").text
    .contains("a:\n  bge r1, r2, b\nc:\n  ret\nb:\n  out r1\n  jmp c\n")
}

test "with no counted jump to save, unlisted blocks keep their order" {
  code = "fn f\na:\n  blt r1, r2, d\nb:\n  jmp e\nd:\n  ret\ne:\n  ret\n\n"
  expect rewritten(code, "fn f 9").text == code
}

// A sampled or stale profile needn't add up, and its counts can be huge.
test "any counts at all give a program that does the same, with no more jumps" (seed: u32) {
  given = sample(seed)
  var rng = random.new(seed)
  counts = samples.random_counts(edit rng, given.text)
  first = rewritten(given.text, counts)
  expect emulator.run(first.text, given.input, max_blocks).visited == given.run.visited
  for again in rewritten(first.text, counts).rows {
    expect first.rows.any(row => row.function == again.function and row.after == again.before)
  }

  expect first.rows.all(row => row.after.taken_jumps <= row.before.taken_jumps)
}

test "the jump after a call that never returns isn't counted, so no real jump is added for it" {
  code = "fn main\na:\nin r1\nbeq r1, r0, c\nb:\ncall die\njmp d\nc:\nd:\nhalt\nfn die\na:\nhalt"

  // This is the exact profile of 40 runs on the input 0, and 60 on the input 1.
  written = rewritten(code, "fn main 100\na: beq 40 60\nfn die 60")
  real_jumps = 40 * real_cost(written.text, [0], "main").taken_jumps
    + 60 * real_cost(written.text, [1], "main").taken_jumps
  row = written.rows[0]
  expect real_jumps <= 40
  expect row.before.taken_jumps == 40 and row.after.taken_jumps == real_jumps
}

test "a block that's only reached past a call that never returns moves out" {
  code = "fn main\na:\ncall die\nb:\nret\nfn die\na:\nhalt"
  expect rewritten(code, "fn main 1\nfn die 1").text.ends_with("cold\n\nfn main\nb:\nret\n\n")
}

test "however the runs ended, a recorded profile gives their real jumps and their cold blocks" (
  seed: u32,
) {
  given = samples.batch(seed)
  written = rewritten(given.text, profile_of(given))
  old_runs = given.runs_of(given.text)
  new_runs = given.runs_of(written.text)
  expect written.rows.size == 5
  for row in written.rows {
    expect row.before.taken_jumps == old_runs.sum(run => run.taken_jumps.get(row.function) else 0)
    expect row.after.taken_jumps == new_runs.sum(run => run.taken_jumps.get(row.function) else 0)
  }

  for line in emulator.lines_of(written.text) {
    expect line.is_cold == not old_runs.any(run => run.visited.has((line.function, line.label)))
  }
}

// Returns the numbers that the tool's own run writes, and how it ends, in words that don't depend
// on the layout.
fn behavior(text: Str, entry: Str, input: [Int], limits: Limits) -> (List<Int>, Text) {
  ran = pipeline.run(text, entry, input, limits)
  end = match ran.end {
    :finished(summary) => "{summary.end.name} after {summary.blocks}"
    :faulted(fault) => "{fault.cause} at {text[fault.at..].cut('\n').0}"
  }

  (ran.output, end)
}

test "on any input and limit, the old and new programs write the same and end the same way" (
  seed: u32,
) {
  given = samples.batch(seed)
  written = rewritten(given.text, profile_of(given))
  var rng = random.new(seed ^ 1)
  for row in written.rows {
    input = random_input(edit rng)
    limits = Limits {
      blocks: samples.random_limit(edit rng),
      waiting_calls: rng.below(10),
      addresses: rng.below(6),
    }

    expect behavior(written.text, row.function, input, limits)
      == behavior(given.text, row.function, input, limits)
  }
}

const lap = "fn f\na:\nb:\n  blt r1, r2, b\n"

test "a rare block stays hot if moving it would take more jumps than there were" {
  code = "{lap}c:\n{each("", "  out r1\n")}  ret\n\n"
  expect rewritten(code, "fn f 1\nb: blt 99 1", 1).text == code
}

test "a rare block moves if that takes just as many jumps as there were" {
  expect rewritten("{lap}  jmp c\nc:\n  out r1\n  ret\n", "fn f 1\nb: blt 99 1", 1).text
    == "{lap}  jmp c\n\ncold\n\nfn f\nc:\n  out r1\n  ret\n\n"
}

test "the bytes saved are judged for the whole function, so a lone `ret` leaves with the others" {
  code = "fn f\na:\n  beq r1, r0, error\nb:\n  blt r1, r2, b\n  jmp c\nc:\n  ret\nerror:\n  halt\n"
  expect cold_labels(rewritten(code, "fn f 2\na: beq 1 1\nb: blt 99 1", 1).text) == ["c", "error"]
}

test "an error path moves even where moving every rare block would save no byte" {
  // Moving the empty block puts a jump in its place.
  code = "fn f\na:\n  jmp b\nb:\n  beq r1, r0, error\nc:\n  blt r1, r2, b\n"
    + "empty:\nd:\n  jmp d\nerror:\n  halt\n"
  counts = "fn f 2\nb: beq 1 99\nc: blt 98 1\nd: left 99"
  expect cold_labels(rewritten(code, counts, 1).text) == ["error"]
}

test "an error path moves even where the loop's exit can't, and a second pass changes nothing" {
  hot = "fn f\na:\nb:\n  beq r1, r0, error\nc:\n  blt r1, r2, b\nd:\n  ret\n"
  error = "error:\n  out r1\nquit:\n  halt\n"
  counts = "fn f 2\nb: beq 1 999\nc: blt 998 1"
  expected = "{hot}\ncold\n\nfn f\n{error}\n"
  expect rewritten(hot + error, counts, 1).text == expected
  expect rewritten(expected, counts, 1).text == expected
}

test "the jumps that a function saves pay for as many of its rare blocks as they can" {
  // Each of six loops runs on into a rare block, and moving that adds two jumps. Dropping the
  // entry's `jmp` saves one for each call.
  calls = each(0..=12)
  var code = "fn f\nstart:\n  jmp loop0\n", counts = "fn f {calls}\n"
  for at in 0..6 {
    code.add("loop{at}:\n  blt r1, r2, loop{at}\nrare{at}:\n  out r1\n  out r2\n")
    counts.add("loop{at}: blt 9 1\n")
  }

  written = rewritten("{code}end:\n  jmp end\n", "{counts}end: left 9", 1)
  row = written.rows[0]
  expect row.after.taken_jumps == row.before.taken_jumps - calls % 2
  expect emulator.lines_of(written.text).count(line => line.is_cold and line.words.is_empty())
    == calls / 2
}

test "a function whose blocks are all rare moves whole, in its written order" {
  code = "fn f\na:\n  jmp c\nb:\n  ret\nnever:\n  halt\nc:\n  jmp b\n\n"
  expect rewritten(code, "fn f 3", 3).text == "cold\n\n{code}"
}

test "with `--rare`, the program does the same, and the report has its real costs" (seed: u32) {
  given = samples.batch(seed)
  var rng = random.new(seed)
  threshold = samples.random_threshold(edit rng)
  written = rewritten(given.text, profile_of(given), threshold)
  expect contents(written.text) == contents(given.text)
  old_runs = given.runs_of(given.text)
  new_runs = given.runs_of(written.text)
  expect new_runs.map(run => (run.visited, run.output, run.end))
    == old_runs.map(run => (run.visited, run.output, run.end))
  for row in written.rows {
    expect row.before.taken_jumps == old_runs.sum(run => run.taken_jumps.get(row.function) else 0)
    expect row.after.taken_jumps == new_runs.sum(run => run.taken_jumps.get(row.function) else 0)
    expect row.after.taken_jumps <= row.before.taken_jumps
    expect row.after.hot_bytes == real_cost(written.text, [], row.function).hot_bytes
  }

  for line in emulator.lines_of(written.text) {
    visits = old_runs.sum(run => run.visited.count(place => place == (line.function, line.label)))
    expect if line.is_cold { visits <= threshold } else { visits > 0 }
  }
}

test "for any counts, `--rare` moves only rare blocks, keeps their order and adds no jumps" (
  seed: u32,
) {
  given = sample(seed)
  var rng = random.new(seed)
  for whole in [given.profile, samples.random_counts(edit rng, given.text)] {
    counts = if rng.below(3) == 0 { samples.with_gaps(edit rng, whole) } else { whole }
    threshold = samples.random_threshold(edit rng)
    written = rewritten(given.text, counts, threshold)
    expect emulator.run(written.text, given.input, max_blocks).visited == given.run.visited
    expect written.rows.all(row => row.after.taken_jumps <= row.before.taken_jumps)

    ran = plain.what_ran(given.text, counts)
    rare = plain.rare(given.text, counts, threshold)
    var cold = List<emulator.Place>()
    for line in emulator.lines_of(written.text) {
      place: emulator.Place = (line.function, line.label)
      expect rare.has(place) or line.is_cold == not ran.has(place)
      if line.is_cold and line.words.is_empty() { cold.push(place) }
    }

    places: List<emulator.Place> =
      emulator.blocks_of(given.text).map(block => (block.function, block.label))
    expect cold.sorted_by(place => place.0[..]) == places.filter(place => cold.has(place))
  }
}

// Returns a busy loop that runs on into its exit, and its counts. The loop branches to error paths,
// which are written after the exit, and whose labels begin with `error`. A path can pass over a
// block that never ran, and then halts, or jumps to the exit or back into the loop.
fn loop_with_error_paths(edit rng: random.Rng) -> (Text, Text) {
  var checks = "", paths = "", counts = "", calls = 1 + rng.below(4)
  counts.add("lap: bne 1000 {calls}\n")
  for path in 0..=rng.below(3) {
    times = 1 + rng.below(4)
    checks.add("check{path}:\n  blt r1, r2, error{path}.0\n")
    counts.add("check{path}: blt {times} 1000\n")
    steps = rng.below(3)
    for step in 0..steps {
      paths.add("error{path}.{step}:\n  out r1\n")
      if rng.below(2) == 0 {
        paths.add("  beq r1, r2, error{path}.{step + 1}\nnever{path}.{step}:\n  halt\n")
        counts.add("error{path}.{step}: beq {times} 0\n")
      }
    }

    ending = ["halt", "jmp exit", "jmp exit", "jmp lap"][rng.below(4)]
    paths.add("error{path}.{steps}:\n  out r1\n  out r2\n  {ending}\n")
    if ending != "jmp lap" { calls += times }
  }

  exit = "exit:\n{"  out r1\n".repeat(rng.below(4))}  ret\n"
  ("fn f\nstart:\n{checks}lap:\n  bne r1, r2, check0\n{exit}{paths}", "fn f {calls}\n{counts}")
}

fn cold_labels(text: Str) -> List<Text> {
  emulator.lines_of(text)
    .filter(line => line.is_cold and line.words.is_empty())
    .map(line => line.label)
}

test "every rare error path that's written out of line goes cold, whether or not the exit can" (
  seed: u32,
) {
  var rng = random.new(seed)
  for _ in 0..10 {
    (code, counts) = loop_with_error_paths(edit rng)
    cold = cold_labels(rewritten(code, counts, 16).text)
    for block in emulator.blocks_of(code) {
      expect cold.has(block.label) or not block.label.starts_with("error")
    }
  }
}

test "an error path that runs on into the exit moves by itself, if the jumps allow just that" {
  entry = "fn f\na:\n  blt r1, r2, error\nb:\n  bne r1, r2, b\n"
  error = "error:\n  out r1\n  out r2\n"
  exit = "exit:\n  out r1\nagain:\n  blt r1, r2, again\n  jmp again\n"
  counts = "fn f 4\na: blt 2 2\nb: bne 99 2\nagain: blt 99 0"
  expect rewritten("{entry}  jmp exit\n{error}{exit}", counts, 4).text
    == "{entry}{exit}\ncold\n\nfn f\n{error}  jmp exit\n\n"
}

test "a rare block stays cold when the loop before it comes back, and has first call on the jumps" {
  near = "near:\n  blt r1, r2, near\na:\n  out r1\n  ret\n"
  far = "far:\n  blt r1, r2, far\nb:\n  out r1\n  ret\n"
  code = "fn f\nstart:\n  blt r1, r2, far\n  jmp near\n{near}cold\nfn f\n{far}"
  counts = "fn f 2\nstart: blt 1 1\nnear: blt 9 1\nfar: blt 9 1"
  expect cold_labels(rewritten(code, counts, 1).text) == ["b"]
}

test "a second pass with `--rare` brings nothing back from the cold area" (seed: u32) {
  given = sample(seed)
  var rng = random.new(seed)
  for counts in [given.profile, samples.random_counts(edit rng, given.text)] {
    threshold = samples.random_threshold(edit rng)
    first = rewritten(given.text, counts, threshold).text
    second = emulator.lines_of(rewritten(first, counts, threshold).text)
    for line in emulator.lines_of(first) {
      expect not line.is_cold or second.all(other => {
        other.is_cold or other.function != line.function or other.label != line.label
      })
    }
  }
}

fn hot_lines(text: Str, function: Str) -> List<(Text, List<Text>)> {
  emulator.lines_of(text)
    .filter(line => line.function == function and not line.is_cold)
    .map(line => (line.label, line.words))
}

test "`--rare` changes the hot area of a function that was all hot only to make it smaller" (
  seed: u32,
) {
  given = sample(seed)
  var rng = random.new(seed)
  lines = emulator.lines_of(given.text)
  for counts in [given.profile, samples.random_counts(edit rng, given.text)] {
    without = rewritten(given.text, counts)
    written = rewritten(given.text, counts, samples.random_threshold(edit rng))
    for at, row in written.rows {
      if lines.any(line => line.function == row.function and line.is_cold) { continue }
      expect row.after.hot_bytes < without.rows[at].after.hot_bytes
        or hot_lines(written.text, row.function) == hot_lines(without.text, row.function)
    }
  }
}
