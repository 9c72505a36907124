// These tests are of which rare blocks go to the cold area, in the order of README.md's rules.
import random
import server/scenarios { run_command }
import ./emulator
import ./pipeline { rewritten }
import ./plain
import ./samples { max_blocks, sample }
import ./shorthand { with_breaks }
import ./tool { laid_out, partly_cold, with_tool }

// A busy loop for `main`, and the profile of one call.
const countdown = "loop:/  addi r1, r1, -1/  bne r1, r0, loop/"
const countdown_counts = "fn main 1/  loop: bne 99 1/"

// The start of a function whose second block is a busy loop.
const entry_and_loop = "fn f\na:\nb:\n  blt r1, r2, b\n"

fn cold_labels(text: Str) -> List<Text> {
  emulator.lines_of(text)
    .filter(line => line.is_cold and line.words.is_empty())
    .map(line => line.label)
}

fn hot_lines(text: Str, function: Str) -> List<(Text, List<Text>)> {
  emulator.lines_of(text)
    .filter(line => line.function == function and not line.is_cold)
    .map(line => (line.label, line.words))
}

// Returns a busy loop that runs on into its exit, and its counts. The loop branches to error paths,
// which are written after the exit, and whose labels begin with `error`. A path can pass over a
// block that never ran, and then halts, or jumps to the exit or back into the loop.
fn loop_with_error_paths(edit rng: random.Rng) -> (Text, Text) {
  var checks = "", paths = "", counts = "", calls = 1 + rng.below(4)
  counts.add("lap: bne 1000 {calls}\n")
  for path in 0..=rng.below(3) {
    times = 1 + rng.below(4)
    checks.add("check{path}:\n  blt r1, r2, error{path}.0\n")
    counts.add("check{path}: blt {times} 1000\n")
    steps = rng.below(3)
    for step in 0..steps {
      paths.add("error{path}.{step}:\n  out r1\n")
      if rng.below(2) == 0 {
        paths.add("  beq r1, r2, error{path}.{step + 1}\nnever{path}.{step}:\n  halt\n")
        counts.add("error{path}.{step}: beq {times} 0\n")
      }
    }

    ending = ["halt", "jmp exit", "jmp exit", "jmp lap"][rng.below(4)]
    paths.add("error{path}.{steps}:\n  out r1\n  out r2\n  {ending}\n")
    if ending != "jmp lap" { calls += times }
  }

  exit = "exit:\n{"  out r1\n".repeat(rng.below(4))}  ret\n"
  ("fn f\nstart:\n{checks}lap:\n  bne r1, r2, check0\n{exit}{paths}", "fn f {calls}\n{counts}")
}

// ## Only rare blocks move, and they keep their order

test "a function whose blocks are all rare moves whole, in its written order" {
  code = "fn f\na:\n  jmp c\nb:\n  ret\nnever:\n  halt\nc:\n  jmp b\n\n"
  expect rewritten(code, "fn f 3", 3).text == "cold\n\n{code}"
}

test "for any counts, `--rare` moves only rare blocks, keeps their order and adds no jumps" (
  seed: u32,
) {
  given = sample(seed)
  var rng = random.new(seed)
  for whole in [given.profile, samples.random_counts(edit rng, given.text)] {
    counts = if rng.below(3) == 0 { samples.with_gaps(edit rng, whole) } else { whole }
    threshold = samples.random_threshold(edit rng)
    written = rewritten(given.text, counts, threshold)
    expect emulator.run(written.text, given.input, max_blocks).visited == given.run.visited
    expect written.rows.all(row => row.after.taken_jumps <= row.before.taken_jumps)

    ran = plain.what_ran(given.text, counts)
    rare = plain.rare(given.text, counts, threshold)
    var cold = List<emulator.Place>()
    for line in emulator.lines_of(written.text) {
      place: emulator.Place = (line.function, line.label)
      expect rare.has(place) or line.is_cold == not ran.has(place)
      if line.is_cold and line.words.is_empty() { cold.push(place) }
    }

    places: List<emulator.Place> =
      emulator.blocks_of(given.text).map(block => (block.function, block.label))
    expect cold.sorted_by(place => place.0[..]) == places.filter(place => cold.has(place))
  }
}

// ## A rare block that's already cold stays cold

test "a rare block that's cold doesn't change places with a hot one" with scenarios {
  report = """
    function  taken jumps  after  change  hot bytes  after  change
    main                2      2       =         12     12       =
    (total)             2      2       =         12     12       =
    """

  with_tool(() => {
    counts = "fn main 4/  start: bge 2 2/"
    expect laid_out(partly_cold, counts, report, "-o out.s --rare 2") == partly_cold
  })
}

test "a lone `ret` that's already cold stays so" with scenarios {
  code = "fn main/start:/  in r1/{countdown}  jmp done//cold//fn main/done:/  ret//"
  report = """
    function  taken jumps  after  change  hot bytes  after  change
    main              100    100       =         16     16       =
    (total)           100    100       =         16     16       =
    """

  with_tool(() => {
    expect laid_out(code, countdown_counts, report, "-o out.s --rare 1") == code
  })
}

test "a rare block comes back if keeping it cold would add a jump" with scenarios {
  code = "fn main/start:/  in r1/{countdown}done:/  out r1/  ret//"
  report = """
    function  taken jumps  after  change  hot bytes  after  change
    main               99     99       =          0     20     new
    (total)            99     99       =          0     20     new
    """

  with_tool(() => {
    expect laid_out("cold/{code}", countdown_counts, report, "-o out.s --rare 1") == code
  })
}

test "a rare block stays cold when the loop before it comes back, and has first call on the jumps" {
  near = "near:\n  blt r1, r2, near\na:\n  out r1\n  ret\n"
  far = "far:\n  blt r1, r2, far\nb:\n  out r1\n  ret\n"
  code = "fn f\nstart:\n  blt r1, r2, far\n  jmp near\n{near}cold\nfn f\n{far}"
  counts = "fn f 2\nstart: blt 1 1\nnear: blt 9 1\nfar: blt 9 1"
  expect cold_labels(rewritten(code, counts, 1).text) == ["b"]
}

test "a second pass with `--rare` brings nothing back from the cold area" (seed: u32) {
  given = sample(seed)
  var rng = random.new(seed)
  for counts in [given.profile, samples.random_counts(edit rng, given.text)] {
    threshold = samples.random_threshold(edit rng)
    first = rewritten(given.text, counts, threshold).text
    second = emulator.lines_of(rewritten(first, counts, threshold).text)
    for line in emulator.lines_of(first) {
      expect not line.is_cold or second.all(other => {
        other.is_cold or other.function != line.function or other.label != line.label
      })
    }
  }
}

// ## Rare blocks leave only for a smaller hot area

test "a lone `ret` stays hot, since a jump in its place would save no byte" with scenarios {
  report = """
    function  taken jumps  after  change  hot bytes  after  change
    main              100     99   -1.0%         20     16  -20.0%
    (total)           100     99   -1.0%         20     16  -20.0%
    """

  with_tool(() => {
    code = "fn main/start:/  in r1/  jmp loop/{countdown}done:/  ret/"
    expect laid_out(code, countdown_counts, report, "-o out.s --rare 1")
      == laid_out(code, countdown_counts, report)
  })
}

test "the bytes saved are judged for the whole function, so a lone `ret` leaves with the others" {
  code = "fn f\na:\n  beq r1, r0, error\nb:\n  blt r1, r2, b\n  jmp c\nc:\n  ret\nerror:\n  halt\n"
  expect cold_labels(rewritten(code, "fn f 2\na: beq 1 1\nb: blt 99 1", 1).text) == ["c", "error"]
}

test "`--rare` changes the hot area of a function that was all hot only to make it smaller" (
  seed: u32,
) {
  given = sample(seed)
  var rng = random.new(seed)
  lines = emulator.lines_of(given.text)
  for counts in [given.profile, samples.random_counts(edit rng, given.text)] {
    without = rewritten(given.text, counts)
    written = rewritten(given.text, counts, samples.random_threshold(edit rng))
    for at, row in written.rows {
      if lines.any(line => line.function == row.function and line.is_cold) { continue }
      expect row.after.hot_bytes < without.rows[at].after.hot_bytes
        or hot_lines(written.text, row.function) == hot_lines(without.text, row.function)
    }
  }
}

// ## A function never takes more jumps than it did

test "rare blocks move even if that saves fewer jumps" with scenarios {
  code = "fn main/start:/  in r1/test:/  beq r1, r0, finish/body:/  addi r1, r1, -1/  jmp step/"
    + "finish:/  out r2/  out r3/  halt/step:/  addi r2, r2, 1/  bge r2, r3, test/"
    + "wrap:/  li r2, 0/  jmp finish/"
  counts = "fn main 2/  start: left 2/  test: beq 0 100/  body: left 100/  step: bge 98 2/"
    + "  wrap: left 2/"
  report = """
    function  taken jumps  after  change  hot bytes  after  change
    main              200    102  -49.0%         44     24  -45.5%
    (total)           200    102  -49.0%         44     24  -45.5%
    """

  with_tool(() => {
    expect laid_out(code, counts, report, "-o out.s --rare 2")
      .ends_with("/cold//fn main/finish:/  out r2/  out r3/  halt/wrap:/  li r2, 0/  jmp finish//")
  })
}

test "a rare block moves if that takes just as many jumps as there were" {
  expect rewritten("{entry_and_loop}  jmp c\nc:\n  out r1\n  ret\n", "fn f 1\nb: blt 99 1", 1).text
    == "{entry_and_loop}  jmp c\n\ncold\n\nfn f\nc:\n  out r1\n  ret\n\n"
}

test "a rare block stays hot if moving it would take more jumps than there were" {
  code = "{entry_and_loop}c:\n{each("", "  out r1\n")}  ret\n\n"
  expect rewritten(code, "fn f 1\nb: blt 99 1", 1).text == code
}

// ## The search moves the paths that are out of line

test "an error path goes cold, or stays so, when the exit that it leads to can't" with scenarios {
  summing = "fn main/start:/  li r1, 0/next:/  in r2/  blt r2, r0, negative/"
    + "count:/  add r1, r1, r2/  bne r2, r0, next/finish:/  out r1/  halt/"
  negative = "negative:/  out r2/  li r1, -1/  jmp finish/"
  counts = "fn main 3/  start: left 3/  next: blt 2 3001/  count: bne 3000 1/  negative: left 2/"
  written = "{summing}/cold//fn main/{negative}/"
  stays = """
    function  taken jumps  after  change  hot bytes  after  change
    main             3004   3004       =         28     28       =
    (total)          3004   3004       =         28     28       =
    """

  moves = """
    function  taken jumps  after  change  hot bytes  after  change
    main             3004   3004       =         40     28  -30.0%
    (total)          3004   3004       =         40     28  -30.0%
    """

  with_tool(() => {
    for most in [2, 3, 100] {
      options = "-o out.s --rare {most}"
      expect laid_out("{summing}cold/fn main/{negative}", counts, stays, options) == written
      expect laid_out(summing + negative, counts, moves, options) == written
    }
  })
}

test "an error path moves even where the loop's exit can't, and a second pass changes nothing" {
  hot = "fn f\na:\nb:\n  beq r1, r0, error\nc:\n  blt r1, r2, b\nd:\n  ret\n"
  error = "error:\n  out r1\nquit:\n  halt\n"
  counts = "fn f 2\nb: beq 1 999\nc: blt 998 1"
  expected = "{hot}\ncold\n\nfn f\n{error}\n"
  expect rewritten(hot + error, counts, 1).text == expected
  expect rewritten(expected, counts, 1).text == expected
}

test "an error path moves even where moving every rare block would save no byte" {
  // Moving the empty block puts a jump in its place.
  code = "fn f\na:\n  jmp b\nb:\n  beq r1, r0, error\nc:\n  blt r1, r2, b\n"
    + "empty:\nd:\n  jmp d\nerror:\n  halt\n"
  counts = "fn f 2\nb: beq 1 99\nc: blt 98 1\nd: left 99"
  expect cold_labels(rewritten(code, counts, 1).text) == ["error"]
}

test "every rare error path that's written out of line goes cold, whether or not the exit can" (
  seed: u32,
) {
  var rng = random.new(seed)
  for _ in 0..10 {
    (code, counts) = loop_with_error_paths(edit rng)
    cold = cold_labels(rewritten(code, counts, 16).text)
    for block in emulator.blocks_of(code) {
      expect cold.has(block.label) or not block.label.starts_with("error")
    }
  }
}

// ## Then it moves stretches and single blocks

test "the cheaper of two rare blocks moves, and a second pass leaves it so" with scenarios {
  loops = "one:/  addi r1, r1, -1/  bne r1, r0, one/between:/  out r1/  in r1/"
    + "two:/  addi r1, r1, -1/  bne r1, r0, two/"
  done = "done:/  out r1/  out r2/  ret/"
  counts = "fn main 4/  start: left 4/  one: bne 90 4/  between: left 4/  two: bne 90 4/"
  written = "fn main/start:/  in r1/{loops}  jmp done//cold//fn main/{done}/"
  report = """
    function  taken jumps  after  change  hot bytes  after  change
    main              184    184       =         44     32  -27.3%
    (total)           184    184       =         44     32  -27.3%
    """

  with_tool(() => {
    code = "fn main/start:/  in r1/  jmp one/{loops}{done}"
    expect laid_out(code, counts, report, "-o out.s --rare 4") == written
    again = run_command("out.s p.profile -o /dev/stdout --rare 4")
    expect again.exit_code == 0 and again.stdout == with_breaks(written)
  })
}

test "the jumps that a function saves pay for as many of its rare blocks as they can" {
  // Each of six loops runs on into a rare block, and moving that adds two jumps. Dropping the
  // entry's `jmp` saves one for each call.
  calls = each(0..=12)
  var code = "fn f\nstart:\n  jmp loop0\n", counts = "fn f {calls}\n"
  for at in 0..6 {
    code.add("loop{at}:\n  blt r1, r2, loop{at}\nrare{at}:\n  out r1\n  out r2\n")
    counts.add("loop{at}: blt 9 1\n")
  }

  written = rewritten("{code}end:\n  jmp end\n", "{counts}end: left 9", 1)
  row = written.rows[0]
  expect row.after.taken_jumps == row.before.taken_jumps - calls % 2
  expect emulator.lines_of(written.text).count(line => line.is_cold and line.words.is_empty())
    == calls / 2
}

test "an error path that runs on into the exit moves by itself, if the jumps allow just that" {
  entry = "fn f\na:\n  blt r1, r2, error\nb:\n  bne r1, r2, b\n"
  error = "error:\n  out r1\n  out r2\n"
  exit = "exit:\n  out r1\nagain:\n  blt r1, r2, again\n  jmp again\n"
  counts = "fn f 4\na: blt 2 2\nb: bne 99 2\nagain: blt 99 0"
  expect rewritten("{entry}  jmp exit\n{error}{exit}", counts, 4).text
    == "{entry}{exit}\ncold\n\nfn f\n{error}  jmp exit\n\n"
}
