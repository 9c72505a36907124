// Makes random programs, with profiles from real runs.
import random
import ./emulator

pub const max_blocks = 400

// `profile` has the exact counts of the run.
pub data Sample { text: Text, input: List<Int>, run: emulator.Run, profile: Text }

// Returns a program that finishes on its input. On another input, it may not. If any call may halt,
// the profile is a full one. Otherwise it has no `left` lines, and leaves out what wasn't reached.
pub fn sample(seed: u32) -> Sample {
  any_call_may_halt = each(false, true)
  var rng = random.new(seed)
  loop {
    text = random_program(edit rng, any_call_may_halt)
    input = random_input(edit rng)
    run = emulator.run(text, input, max_blocks)
    if run.end is not :halt | :ret { continue }
    profile = if any_call_may_halt { run.full_profile(text) } else { run.profile() }
    return Sample { text, input, run, profile }
  }
}

// What a recording is given.
pub data Batch { text: Text, entry: Text, inputs: List<List<Int>>, limit: Int }

// Returns a program and some inputs on which it doesn't fault. The runs can end in any other way.
// Most random runs reach the limit, so it's also tried with a first run that doesn't.
pub fn batch(seed: u32) -> Batch {
  first_has_to_stop = each(false, true)
  var rng = random.new(seed)
  loop {
    text = any_program(edit rng)
    lines = emulator.lines_of(text)
    entry = if rng.below(2) == 0 { "main" } else { lines[rng.below(lines.size)].function[..] }
    inputs = List.filled_by(1 + rng.below(3), _ => random_input(edit rng))
    drawn = Batch { text, entry, inputs, limit: random_limit(edit rng) }
    runs = drawn.runs_of(text)
    if first_has_to_stop and runs[0].end is :limit { continue }
    if not runs.any(run => run.end is :fault(_)) { return drawn }
  }
}

pub fn Batch.runs_of(self, text: Str) -> List<emulator.Run> {
  @inputs.map(input => emulator.run(text, input, @limit, emulator.Setup { entry: @entry }))
}

// Returns a program that may not finish, and that may call a function which it lacks.
pub fn any_program(edit rng: random.Rng) -> Text {
  text = random_program(edit rng, rng.below(2) == 0)
  calls = emulator.lines_of(text).filter(line => line.words.first() == "call")
  if rng.below(4) != 0 { return text }
  with_line(text, calls[rng.below(calls.size)].index, "  call elsewhere")
}

// Half of the limits are low enough to stop most runs.
pub fn random_limit(edit rng: random.Rng) -> Int { 1 + rng.below([20, max_blocks][rng.below(2)]) }

// Returns an N for `--rare`. Most are near the counts of a short run.
pub fn random_threshold(edit rng: random.Rng) -> Int { [1, 1, 2, 2, 3, 5, 12, 1000][rng.below(8)] }

pub fn random_input(edit rng: random.Rng) -> List<Int> {
  List.filled_by(max_blocks, _ => rng.below(5))
}

// Returns a profile that fits the program, but whose counts needn't add up, as a sampled or stale
// one's needn't. In some, most counts are 0 or left out.
pub fn random_counts(edit rng: random.Rng, program: Str) -> Text {
  choices = List.filled([2, 30][rng.below(2)], 0) + [1, 2, 1000, Int.max_value() / 25]
  var counts = "", function = ""
  for block in emulator.blocks_of(program) {
    [calls, first, second] =
      List.filled_by(3, _ => choices[rng.below(choices.size)]) else panic("three")
    if block.function != function {
      function = block.function
      counts.add("fn {function} {calls}\n")
    }

    word = block.listed_by() else continue
    if word == "left" {
      if rng.below(3) == 0 { counts.add("{block.label}: left {first}\n") }
    } else if rng.below(8) != 0 {
      counts.add("{block.label}: {word} {first} {second}\n")
    }
  }

  counts
}

// Returns the profile without some of its blocks and functions. It keeps the `fn` line of `main`,
// which nothing calls.
pub fn with_gaps(edit rng: random.Rng, profile: Str) -> Text {
  one_in = 1 + rng.below(4)
  var kept = "", keeps_function = true
  for line in profile.lines() {
    is_function = line.starts_with("fn ")
    if is_function {
      keeps_function = line.starts_with("fn main ") or rng.below(3) != 0
    }

    if keeps_function and (is_function or rng.below(one_in) != 0) { kept.add("{line}\n") }
  }

  kept
}

// Returns the text with one line replaced. The first line's index is 0.
pub fn with_line(text: Str, index: Size, line: Str) -> Text {
  var lines = text.split('\n').list()
  lines[index] = line
  lines.join("\n")
}

// Puts a blank line or a comment in front of a line, and ends that with a CR but no LF.
pub fn behind_a_cr(edit rng: random.Rng, text: Str, index: Size) -> Text {
  before = ["\r", " \r\r", ";\r", "  ; a note\r", "; a\r; b\r"][rng.below(5)]
  with_line(text, index, "{before}{text.split('\n').list()[index]}")
}

// Any of these can name a block or a function, though most look like something else.
const names: List<Text> = [
  "b1", "b10", "B1", "fn", "cold", "jmp", "beq", "ret", "r1", "0", ".L$2", "_", "a_long.name",
]

fn shuffled_names(edit rng: random.Rng) -> List<Text> {
  var shuffled = copy names
  rng.shuffle(edit shuffled)
  shuffled
}

// `main` calls `work` a few times, and `fatal` and `quit` never return. `work` can return or halt.
// If any call may halt, so can `helper`, and `main` may call `work` until it does.
table Role | max_size: Int {
  work     | 12
  helper   | 12
  fatal    | 4
  quit     | 2
}

// Any function but `main` may already have blocks in the cold area.
fn random_program(edit rng: random.Rng, any_call_may_halt: Bool) -> Text {
  functions = shuffled_names(edit rng)
  [work, helper, fatal, quit] = functions[..4].map(name => "  call {name}\n") else panic("four")
  last = if any_call_may_halt and rng.below(2) == 0 { "again:\n  jmp start" } else { "  halt" }
  var hot = "fn main\nstart:\n{work.repeat(1 + rng.below(12))}{last}\n"
  var cold = List<Text>.filled(Role.all.size, "")
  for function, role in Role.all {
    calls: List<Text> = match role {
      :work => [helper, helper, helper, fatal, helper + quit, fatal + helper]
      :helper => [helper, "", ""]
      :fatal | :quit => [helper, quit, fatal]
    }

    stops: List<Text> = match role {
      :work => ["  ret\n", "  ret\n", "  ret\n", "  ret\n", "  halt\n"]
      :helper => ["  ret\n", if any_call_may_halt { "  halt\n" } else { "  ret\n" }]
      :fatal => ["  halt\n", "{quit}  ret\n", "{fatal}  ret\n"]
      :quit => ["  halt\n"]
    }

    size = 1 + rng.below(role.max_size)
    labels = shuffled_names(edit rng)
    hot_count = if rng.below(3) == 0 { rng.below(size) } else { size }
    for id in 0..size {
      edit area = if id < hot_count { hot } else { cold[function] }
      if id == 0 or id == hot_count { area.add("fn {functions[function]}\n") }
      area.add("{labels[id]}:\n")
      for _ in 0..rng.below(3) { area.add(random_instruction(edit rng)) }
      if rng.below(2) == 0 { area.add("  out {random_register(edit rng)}\n") }
      if rng.below(4) == 0 { area.add(calls[rng.below(calls.size)]) }
      can_fall = id + 1 != size and id + 1 != hot_count
      area.add(random_ending(edit rng, labels[..size], stops[rng.below(stops.size)], can_fall))
    }
  }

  rng.shuffle(edit cold)
  untidy(edit rng, "{hot}cold\n{cold.join("")}")
}

fn random_register(edit rng: random.Rng) -> Text { "r{rng.below(16)}" }

fn random_instruction(edit rng: random.Rng) -> Text {
  [d, a, b] = List.filled_by(3, _ => random_register(edit rng)) else panic("three registers")
  number = [0, 1, -1, -3, 1000, Int.min_value(), Int.max_value()][rng.below(7)]
  mnemonic =
    "add sub mul div rem and or xor addi li mov load store in".words().list()[rng.below(14)]
  match mnemonic {
    "addi" => "  addi {d}, {a}, {number}\n"
    "li" => "  li {d}, {number}\n"
    "mov" | "load" | "store" => "  {mnemonic} {d}, {a}\n"
    "in" => "  in {d}\n"
    // Many registers hold 0, so few runs would get past a division if its divisor weren't set.
    "div" | "rem" if rng.below(8) != 0 => "  li {b}, {number}\n  {mnemonic} {d}, {a}, {b}\n"
    else => "  {mnemonic} {d}, {a}, {b}\n"
  }
}

fn random_ending(edit rng: random.Rng, labels: [Text], stop: Str, can_fall: Bool) -> Text {
  branch = random_branch(edit rng, labels[rng.below(labels.size)])
  jump = "  jmp {labels[rng.below(labels.size)]}\n"
  match rng.below(if can_fall { 10 } else { 4 }) {
    0 => stop
    1 => jump
    2 | 3 => branch + jump
    4 => ""
    else => branch
  }
}

// Most branches compare an input with a constant, so they may go one way always, often or seldom.
// The others compare whatever has been left in their registers.
fn random_branch(edit rng: random.Rng, label: Str) -> Text {
  left = random_register(edit rng)
  right = random_register(edit rng)
  branch = "  {emulator.conditions[rng.below(6)]} {left}, {right}, {label}\n"
  if rng.below(5) == 0 { branch } else { "  in {left}\n  li {right}, {rng.below(5)}\n{branch}" }
}

// Varies the spacing and the line endings, and adds comments that look like code.
fn untidy(edit rng: random.Rng, tidy: Str) -> Text {
  line_end = if rng.below(4) == 0 { "\r\n" } else { "\n" }
  var text = ""
  for line in tidy.lines() {
    text.add(match rng.below(12) {
      0 => "{line}; jmp b1"
      1 => "\t{line.replace(", ", ",")} \t"
      2 => "{line.replace(", ", " ,\t")}  ; é: ;"
      3 => "{line}{line_end}"
      4 => "; cold{line_end}{line}"
      else => line
    })

    text.add(line_end)
  }

  if rng.below(4) == 0 { text.trim_end() } else { text }
}
