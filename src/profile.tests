import random
import ./parser
import ./samples
import ./shorthand { with_breaks }

const code = """
  fn f
  a:
    blt r1, r2, a
  b:
    beq r1, r2, a
  c:
    ret
  fn g
  a:
    ret
  fn h
  runs_on:
    call g
  left:
    jmp both
  both:
    beq r1, r2, left
    jmp end
  end:
    halt
  """

test "counts go to their blocks, and what isn't listed has none" {
  expect parse("; a comment\nfn f 3\n  a: blt 90 10 ; another\n", parser.parse(code)) == [
    Profile { is_listed: true, calls: 3, exits: [Exits { total: 100, held: 90 }, none, none] },
    Profile { is_listed: false, calls: 0, exits: [none] },
    Profile { is_listed: false, calls: 0, exits: [none, none, none, none] },
  ]
}

test "counts for the opposite condition are swapped" {
  expect parse("fn f 3\na: bge 90 10", parser.parse(code))[0].exits[0]
    == Exits { total: 100, held: 10 }
}

// Returns the line and the message with which a profile is refused.
fn refusal(lines: Str) -> Text {
  _ = parse(with_breaks(lines), parser.parse(code)) catch e { return "{e.line}: {e.message}" }

  "accepted"
}

test "a profile of some other program is refused" {
  expect refusal("fn i 1") == "1: the program has no function called `i`"
  expect refusal("fn g 1/b: beq 1 1") == "2: `g` has no block called `b`"
  expect refusal("fn f 1/c: beq 1 1") == "2: `c` ends with `ret` or `halt`"
  expect refusal("fn h 1/left: beq 1 1") == "2: `left` has no conditional branch"
  expect refusal("fn f 1/a: {each("ble", "jmp")} 1 1") == "2: `a` branches by `blt`"
}

test "a badly written profile is refused" {
  expect refusal("a: blt 1 1") == "1: a `fn` line has to come first"
  expect refusal("fn f 1/a blt 1 1") == "2: expected `fn` or a label"
  expect refusal("fn f 0/fn g 1/fn f 1") == "3: `f` is listed twice"
  expect refusal("fn f 1/a: blt 0 0/a: bge 1 1") == "3: `a` is listed twice"
  expect refusal("fn f 1/a: blt 1") == "2: expected a number that fits in 64 bits"
  expect refusal("fn f 1/a: blt 1 1 1") == "2: expected the end of the line"
  expect refusal("fn f -1") == "1: a count can't be negative"
}

test "a block that jumps or runs on can be listed by `left`, and no other can" {
  expect parse("fn h 1\nruns_on: left 0\nleft: left 7", parser.parse(code))[2].exits
    == [Exits { total: 0, held: 0 }, Exits { total: 7, held: 0 }, none, none]
  expect refusal("fn f 1/a: left 1") == "2: `a` branches by `blt`"
  expect refusal("fn h 1/both: left 1") == "2: `both` branches by `beq`"
  expect refusal("fn f 1/c: left 0") == "2: `c` ends with `ret` or `halt`"
  expect refusal("fn h 1/end: left 0") == "2: `end` ends with `ret` or `halt`"
}

test "the other rules for counts apply to `left`" {
  expect refusal("left: left 1") == "1: a `fn` line has to come first"
  expect refusal("fn h 1/left: left 0/left: left 0") == "3: `left` is listed twice"
  expect refusal("fn h 1/left: left") == "2: expected a number that fits in 64 bits"
  expect refusal("fn h 1/left: left 1 1") == "2: expected the end of the line"
  expect refusal("fn h 1/left: left -1") == "2: a count can't be negative"
  expect refusal("fn h 1/left: left {Int.max_value() - 1}") == "accepted"
  expect refusal("fn h 1/left: left {Int.max_value()}")
    == "2: this function's counts add up to more than 2^63 - 1"
}

test "each function's counts have to fit in 63 bits together" {
  most = Int.max_value()
  expect refusal("fn f {most - 2}/a: blt 1 1/fn g {most}") == "accepted"
  expect refusal("fn f {most - 2}/a: blt 1 1/b: beq 0 1")
    == "3: this function's counts add up to more than 2^63 - 1"
}

test "a branch can be listed by its own condition or the opposite, and by no other" {
  opposites = ["beq bne", "bne beq", "blt bge", "bge blt", "bgt ble", "ble bgt"]
  written = each(Condition.all).name
  listed = each(Condition.all).name
  program = parser.parse("fn f\na:\n{written} r1, r2, a\njmp a")
  counts = "fn f 1\na: {listed} 7 2"
  if listed == written {
    expect parse(counts, program)[0].exits == [Exits { total: 9, held: 7 }]
  } else if opposites.has("{written} {listed}") {
    expect parse(counts, program)[0].exits == [Exits { total: 9, held: 2 }]
  } else {
    expect parse(counts, program) fails ParseError { line: 2, .. }
  }
}

test "a mistake on any line of a profile is refused at that line" (seed: u32) {
  given = samples.sample(seed)
  program = parser.parse(given.text)
  counts = given.profile
  for index, line in counts.lines() {
    shorter = line.cut_last(' ').0
    for mistake in ["{line} 1", "{shorter}", "{shorter} -1", "fn nobody 1", "nowhere: beq 1 1"] {
      damaged = samples.with_line(counts, index, mistake)
      expect parse(damaged, program) fails error and error.line == index + 1
    }
  }
}

test "any count is accepted after spaces or tabs, and refused after anything else" (seed: u32) {
  given = samples.sample(seed)
  program = parser.parse(given.text)
  var rng = random.new(seed)
  for index, line in given.profile.lines() {
    words = line.words().list()
    at = 2 + rng.below(words.size - 2)
    count = ["0", "-0", "-00", "7"][rng.below(4)]
    for gap in [" ", "\t", " \t ", "", ",", ":", "+", "\r", "\u{a0}"] {
      edited = "{words[..at].join(" ")}{gap}{count} {words[at + 1..].join(" ")}"
      counts = samples.with_line(given.profile, index, edited)
      if gap is " " | "\t" | " \t " {
        expect parse(counts, program) succeeds
      } else {
        expect parse(counts, program) fails error and error.line == index + 1
      }
    }
  }
}

test "no line of a profile can hide behind a CR" (seed: u32) {
  given = samples.sample(seed)
  program = parser.parse(given.text)
  counts = given.profile
  var rng = random.new(seed)
  for index, _ in counts.lines() {
    damaged = samples.behind_a_cr(edit rng, counts, index)
    expect parse(damaged, program) fails error and error.line == index + 1
  }
}
