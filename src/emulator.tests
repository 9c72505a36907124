// Runs a program's text, to see what it really does. It's written from README.md, and shares no
// code with the tool, so that a mistake in the tool's parser or printer shows up too.

// A function's name and a label.
pub type Place = (Text, Text)

// `words` is an instruction's mnemonic and operands. It's empty for the label itself.
// `index` is the line's position in the file, from 0.
pub data Line { index: Size, function: Text, label: Text, is_cold: Bool, words: List<Text> }

pub const conditions: List<Text> = ["beq", "bne", "blt", "bge", "bgt", "ble"]

pub fn Line.is_branch(self) -> Bool { @words.first() is some(word) and conditions.has(word) }

pub fn Line.names_a_block(self) -> Bool { @is_branch() or @words.first() == "jmp" }

// A fault has the index of its line.
pub type End = halt | ret | limit | fault(Size)

pub data Run {
  end: End = :limit,
  visited: List<Place> = [],
  exits: Map<Place, Int> = Map(),  // How often control went from each block to a block.
  output: List<Int> = [],
  calls: Map<Text, Int> = Map(),
  taken_jumps: Map<Text, Int> = Map(),
  branches: Map<Place, (Text, Int, Int)> = Map(),
}

pub fn lines_of(text: Str) -> List<Line> {
  var lines = List<Line>(), function = "", label = "", is_cold = false
  for index, line in text.lines() {
    words: List<Text> = line.cut(';').0.replace(",", " ").words().map(word => "{word}")
    first = words.first() else continue
    if first == "cold" {
      is_cold = true
    } else if first == "fn" {
      function = words[1]
    } else if first.strip_suffix(":") is some(name) {
      label = name
      lines.push(Line { index, function, label, is_cold, words: [] })
    } else {
      lines.push(Line { index, function, label, is_cold, words })
    }
  }

  lines
}

pub data Block { function: Text, label: Text, lines: List<Line> }

// Each function's blocks are together, with its entry first.
pub fn blocks_of(text: Str) -> List<Block> {
  var blocks = List<Block>()
  for line in lines_of(text).sorted_by(line => line.function[..]) {
    if line.words.is_empty() {
      blocks.push(Block { function: line.function, label: line.label, lines: [] })
    } else {
      blocks[blocks.size - 1].lines.push(line)
    }
  }

  blocks
}

pub fn Block.has(self, mnemonic: Str) -> Bool { @lines.any(line => line.words[0] == mnemonic) }

// Returns the word that a profile lists this block by, or none if it can't be listed.
pub fn Block.listed_by(self) -> Text? {
  if @lines.first_where(line => line.is_branch()) is some(branch) { return branch.words[0] }
  if @has("ret") or @has("halt") { none } else { "left" }
}

pub data Setup { entry: Text = "main", max_calls: Int = 1_000_000, max_addresses: Int = 10_000_000 }

// Runs the program until it stops, faults or has entered `max_blocks` blocks.
pub fn run(text: Str, input: [Int], max_blocks: Int, setup: Setup = Setup {}) -> Run {
  lines = lines_of(text)
  var labels = Map<Place, Int>(), entries = Map<Text, Int>()
  for at, line in lines {
    _ = labels.get_or_insert((line.function, line.label), at)
    _ = entries.get_or_insert(line.function, at)
  }

  var seen = Run {}, state = State {}, returns = List<Int>(), at = entries[setup.entry]
  seen.calls.increment(setup.entry)
  loop {
    line = lines[at]
    place: Place = (line.function, line.label)
    words = line.words
    is_fault = match words.first() else "" {
      "div" | "rem" => state.value(words[3]) == 0
      "call" => not entries.has(words[1]) or returns.size == setup.max_calls
      "store" =>
        not state.memory.has(state.value(words[1])) and state.memory.size == setup.max_addresses
      else => false
    }

    if is_fault { return Run { ..seen, end: :fault(line.index) } }
    var target: Text? = none
    match words.first() else "" {
      "" => {
        seen.visited.push(place)
        if seen.visited.size == max_blocks { return seen }
      }
      "halt" => return Run { ..seen, end: :halt }
      "ret" => at = returns.pop() else return Run { ..seen, end: :ret }
      "call" => {
        seen.calls.increment(words[1])
        returns.push(at)
        at = entries[words[1]]
        continue
      }
      "jmp" => target = words[1]
      "beq" | "bne" | "blt" | "bge" | "bgt" | "ble" => {
        edit counts = seen.branches.get_or_insert(place, (words[0], 0, 0))
        if holds(words[0], state.value(words[1]), state.value(words[2])) {
          counts.1 += 1
          target = words[3]
        } else {
          counts.2 += 1
        }
      }
      "out" => seen.output.push(state.value(words[1]))
      else => state.execute(words, input)
    }

    if target is some(label) {
      seen.taken_jumps.increment(line.function)
      seen.exits.increment(place)
      at = labels[(line.function, label)]
    } else {
      // No program may run on into another function, or from one area into the other.
      expect lines[at + 1].function == lines[at].function
      expect lines[at + 1].is_cold == lines[at].is_cold
      if lines[at + 1].words.is_empty() {
        seen.exits.increment((lines[at].function, lines[at].label))
      }

      at += 1
    }
  }
}

// Lists only the functions that were called, and the branches that were reached.
pub fn Run.profile(self) -> Text {
  var text = ""
  for function, calls in @calls {
    text.add("fn {function} {calls}\n")
    for (owner, label), (mnemonic, held, failed) in @branches {
      if owner == function { text.add("  {label}: {mnemonic} {held} {failed}\n") }
    }
  }

  text
}

// Lists every function, every branch, and every block that makes a call and then jumps or runs on.
pub fn Run.full_profile(self, program: Str) -> Text {
  var text = "", function = ""
  for block in blocks_of(program) {
    if block.function != function {
      function = block.function
      text.add("fn {function} {@calls.get(function) else 0}\n")
    }

    place: Place = (block.function, block.label)
    word = block.listed_by() else continue
    if word != "left" {
      (_, held, failed) = @branches.get(place) else (word, 0, 0)
      text.add("  {block.label}: {word} {held} {failed}\n")
    } else if block.has("call") {
      text.add("  {block.label}: left {@exits.get(place) else 0}\n")
    }
  }

  text
}

// Adds up the runs. Lists every function, and every block that a run entered and that can be
// listed.
pub fn recorded_profile(program: Str, runs: [Run]) -> Text {
  blocks = blocks_of(program)
  var text = ""
  for function in Set.of(lines_of(program).map(line => line.function)) {
    text.add("fn {function} {runs.sum(seen => seen.calls.get(function) else 0)}\n")
    for block in blocks {
      place: Place = (block.function, block.label)
      if block.function != function or not runs.any(seen => seen.visited.has(place)) { continue }
      word = block.listed_by() else continue
      if word == "left" {
        text.add("  {block.label}: left {runs.sum(seen => seen.exits.get(place) else 0)}\n")
      } else {
        counts = runs.filter_map(seen => seen.branches.get(place))
        text.add("  {block.label}: {word} {counts.sum(run => run.1)} {counts.sum(run => run.2)}\n")
      }
    }
  }

  text
}

fn holds(mnemonic: Str, left: Int, right: Int) -> Bool {
  if left < right {
    mnemonic is "bne" | "blt" | "ble"
  } else if left == right {
    mnemonic is "beq" | "bge" | "ble"
  } else {
    mnemonic is "bne" | "bge" | "bgt"
  }
}

type State {
  registers: Map<Text, Int> = Map(),
  memory: Map<Int, Int> = Map(),
  inputs_read: Size = 0,
}

fn State.value(self, register: Str) -> Int { @registers.get(register) else 0 }

fn State.execute(edit self, words: [Text], input: [Int]) {
  if words[0] == "store" {
    @memory[@value(words[1])] = @value(words[2])
    return
  }

  value = match words[0] {
    "li" => words[2].to_int() else panic("a number")
    "mov" => @value(words[2])
    "addi" => @value(words[2]) +% (words[3].to_int() else panic("a number"))
    "load" => @memory.get(@value(words[2])) else 0
    "in" => {
      @inputs_read += 1
      input.get(@inputs_read - 1) else 0
    }
    else => calculate(words[0], @value(words[2]), @value(words[3]))
  }

  @registers[words[1]] = value
}

// A quotient is worked out in 128 bits, where it always fits, and then wraps like any other result.
fn calculate(mnemonic: Str, left: Int, right: Int) -> Int {
  match mnemonic {
    "add" => left +% right
    "sub" => left -% right
    "mul" => left *% right
    "div" => Int.wrap(i128(left) / i128(right))
    "rem" => Int(i128(left) % i128(right))
    "and" => left & right
    "or" => left | right
    "xor" => left ^ right
    else => panic("an instruction that the machine doesn't have")
  }
}

const example: Str = embed "../examples/sum.s"
const example_profile: Str = embed "../examples/sum.profile"

test "the example's profile comes from a real run" {
  seen = run(example, List.filled_by(1000, i => i + 1), 10_000)
  expect seen.end == :halt and seen.output == [500_500 + 16 * 62 * 63 / 2]
  expect example_profile.ends_with(seen.profile())
  expect seen.taken_jumps["main"] == 1000 + 1000 + 938 + 1000
}

test "each instruction does what README.md says" {
  var text = "fn main\na:\nin r1\nli r15, 6\n"
  for mnemonic in "add sub mul div rem and or xor".words() {
    text.add("{mnemonic} r3, r1, r15\nout r3\n")
  }

  text.add("addi r3, r1, -1\nmov r4, r3\nstore r15, r4\nload r5, r15\nout r5\nhalt\n")
  expect run(text, [20], 2).output == [26, 14, 120, 3, 2, 4, 22, 18, 19]
}

test "a run ends by `halt`, `ret`, the limit or a fault" {
  text = "fn main\na:\ncall f\nhalt\nfn f\na:\nin r1\nstore r1, r1\ndiv r1, r1, r1\nret\n"
  expect run(text, [1], 3).end == :halt
  expect run(text, [1], 3, Setup { entry: "f" }).end == :ret
  expect run(text, [0], 2).end == :limit
  expect run(text, [0], 3).end == :fault(8)
  expect run(text, [1], 2, Setup { max_calls: 0 }).end == :fault(2)
  expect run(text, [1], 3, Setup { max_addresses: 0 }).end == :fault(7)
  expect run(text.replace("call f", "call g"), [1], 3).end == :fault(2)
}

test "the block that a run enters last isn't left, even if it's empty" {
  seen = run("fn main\na:\nb:\nc:\nhalt\n", [], 2)
  expect seen.visited.size == 2 and seen.exits.keys() == [("main", "a")]
}
