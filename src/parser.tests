import random
import ./emulator
import ./samples
import ./shorthand { with_breaks }

const sample = """
  ; Every kind of ending.
  fn main
  start:
    li r15, -7  ; kept
  loop:  ; also kept
    addi r1, r1, 1
    blt r1, r15, loop  ; dropped
  test:
    beq r0,r10,oops
    jmp done
  done:
    call helper
    halt

  cold
  fn helper
  fn:
    ret
  fn main
  oops:
    jmp done
  """

test "a program is split into functions, areas and blocks" {
  program = parse(sample)
  expect program.functions.map(function => (function.name, function.hot_count))
    == [("main", 4), ("helper", 0)]

  blocks = program.functions[0].blocks
  expect blocks.map(block => block.label) == ["start", "loop", "test", "done", "oops"]
  expect blocks.map(block => block.instruction_count) == [1, 1, 0, 2, 0]
  expect blocks[0].text == "start:\n  li r15, -7  ; kept"
  expect blocks[1].text == "loop:  ; also kept\n  addi r1, r1, 1"
  expect blocks.map(block => block.ending) == [
    :fall,
    :branch(Comparison { condition: :blt, left: 1, right: 15 }, 1),
    :branch_and_jump(Comparison { condition: :beq, left: 0, right: 10 }, 4, 3),
    :stop,
    :jump(3),
  ]
}

test "a block's instructions are read with their operands and their offsets" {
  cases: List<(Str, Instruction)> = [
    ("li r1, -5", :li(1, -5)),
    ("mov r1, r2", :mov(1, 2)),
    ("xor r15,r0 , r7", :calculate(:bit_xor, 15, 0, 7)),
    ("addi r3, r4, 9", :addi(3, 4, 9)),
    ("load r5, r6", :load(5, 6)),
    ("store r7, r8", :store(7, 8)),
    ("in r9", :input(9)),
    ("out r10", :output(10)),
    ("call g", :call("g")),
  ]

  var text = "\u{feff}fn f\na:\nb: ; ret\n", expected = List<(Instruction, Size)>()
  for (line, instruction) in cases {
    expected.push((instruction, text.size + 1))
    text.add("\t{line} ; halt\r\n\n")
  }

  text.add("  beq r1, r2, a\n  jmp b\n")
  expect parse(text).functions[0].blocks.map(block => instructions_of(block)) == [[], expected]
}

test "lines may end in CR LF, and a program may be empty" {
  expect parse(sample.replace("\n", "\r\n")).functions[0].blocks.size == 5
  expect parse(each("", "; nothing\n\n", "cold")).functions.is_empty()
}

test "a spare CR at the end of a line hides nothing, and is accepted" {
  expect parse("fn f\r\r\na: ; x\r \r\n  ret ; y\r").functions[0].blocks[0].instruction_count == 1
}

test "a byte-order mark is ignored" {
  expect parse("\u{feff}fn f\na:\n  ret").functions[0].blocks[0].text == "a:\n  ret"
}

// Returns the line and the message with which a program is refused.
fn refusal(lines: Str) -> Text {
  _ = parse(with_breaks(lines)) catch e { return "{e.line}: {e.message}" }
  "accepted"
}

test "a function that's badly put together is refused" {
  expect refusal("a:/ret") == "1: expected `fn` and a name"
  expect refusal("cold/cold") == "2: expected `fn` and a name"
  expect refusal("fn") == "1: expected a function's name"
  expect refusal("fn f/fn g/a:/ret") == "1: `f` has no blocks"
  expect refusal("fn f/a:/ret/cold/fn f") == "5: `f` has no blocks"
  expect refusal("fn f/ret") == "2: a block has to begin with a label"
  expect refusal("fn f/a:/ret/fn f/b:/ret") == "4: `f` is already in this area"
  expect refusal("cold/fn f/a:/ret/fn f/b:/ret") == "5: `f` is already in this area"
  expect refusal("fn f/a:/ret/cold/fn f/a:/ret") == "6: `f` already has a block called `a`"
  expect refusal("fn f/a:/jmp b/fn g/b:/ret") == "3: `f` has no block called `b`"
}

test "a block can't run off the end of its function, or from one area into the other" {
  expect refusal("fn f/a:/out r1") == "2: `a` can run off the end of `f`"
  expect refusal("fn f/a:/beq r1, r2, a/fn g/b:/ret") == "2: `a` can run off the end of `f`"
  expect refusal("fn f/a:/cold/fn f/b:/ret") == "2: `a` can run off the end of `f`"
}

test "only a jump can follow a branch, and nothing can follow that" {
  lines = each("ret/ret", "halt/jmp a", "jmp a/jmp a", "beq r1, r2, a/ret", "beq r1, r2, a/bne r1")
  expect refusal("fn f/a:/{lines}") == "4: the block has ended, so a label has to come next"
}

test "a bad instruction is refused" {
  expect refusal("fn f/a:/jump a") == "3: there's no instruction called `jump`"
  expect refusal("fn f/a:/out {each("r16", "r01", "a")}") == "3: expected a register from r0 to r15"
  expect refusal("fn f/a:/add r1, r2") == "3: expected a comma"
  expect refusal("fn f/a:/li r1, {each("a", "-", "9223372036854775808")}")
    == "3: expected a number that fits in 64 bits"
  expect refusal("fn f/a:/ret r1") == "3: expected the end of the line"
  expect refusal("fn f/a: ret") == "2: expected the end of the line"
  expect refusal("fn f/a:/jmp") == "3: expected a label"
  expect refusal("fn f/a:/é") == "3: expected a word"
}

// The operands that README.md gives each instruction.
table operands_for(mnemonic: Str) -> Str {
  "ret" or "halt"            => ""
  "call" or "jmp"            => "a"
  "in" or "out"              => "r1"
  "li"                       => "r1, -5"
  "mov" or "load" or "store" => "r1, r2"
  "addi"                     => "r1, r2, -5"
  "beq" or "bne" or "blt" or "bge" or "bgt" or "ble" => "r1, r2, a"
  else                       => "r1, r2, r3"
}

test "each instruction is accepted with its own operands, and with no others" {
  plain = "add sub mul div rem and or xor addi li mov load store in out call jmp ret halt"
  shapes = "/a/-5/r1/r1, a/r1, -5/r1, r2/r1, r2, a/r1, r2, -5/r1, r2, r3/r1, r2, r3, r4"
  for mnemonic in "{plain} beq bne blt bge bgt ble".words() {
    for operands in shapes.split('/') {
      // A function can be called r1.
      is_right = operands == operands_for(mnemonic) or (mnemonic == "call" and operands == "r1")
      expect refusal("fn f/a:/{mnemonic} {operands}/b:/ret").cut(':').0
        == if is_right { "accepted" } else { "3" }
    }
  }
}

test "a mistake on any line of a program is refused at that line" (seed: u32) {
  text = samples.sample(seed).text
  var rng = random.new(seed)
  for line in emulator.lines_of(text) {
    var mistakes: List<Text> = ["nop", "out r16", "li r1, 1x", "x :", "x: ret"]
    if line.is_branch() { mistakes.push("beq r1, r2, nowhere") }
    if line.words.first() == "jmp" { mistakes.push("jmp nowhere") }
    damaged = samples.with_line(text, line.index, mistakes[rng.below(mistakes.size)])
    expect parse(damaged) fails error and error.line == line.index + 1
  }
}

test "no line of a program can hide behind a CR" (seed: u32) {
  text = samples.sample(seed).text
  var rng = random.new(seed)
  lines = emulator.lines_of(text)
  for _ in 0..10 {
    index = lines[rng.below(lines.size)].index
    expect parse(samples.behind_a_cr(edit rng, text, index)) fails error and error.line == index + 1
  }
}
