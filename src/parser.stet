// Reads a program's text, in the format that README.md describes.
import scan { ParseError }
import ./dead_ends
import ./instruction { Instruction, Operator }
import ./machine { BlockId, Comparison, Condition, Ending, Register }
import ./program { Block, Call, Function, Program }
import ./source { Reader, Word }

// A function that may still get more blocks in the cold area. A label can be used before it's
// defined, so until `link`, the targets in these blocks' endings are positions in `targets`.
type Draft {
  name: Str,
  blocks: List<Block> = [],
  hot_count: Size = 0,
  labels: Map<Str, BlockId> = Map(),
  targets: List<Word> = [],
  calls: List<Call> = [],
}

// The labels and the blocks name each other.
spec fn Draft.is_labeled(self) -> Bool {
  (every id, block in @blocks { @labels.get(block.label) == id })
    and every _, id in @labels { id < @blocks.size }
}

// The last block in each area can't run on.
spec fn Draft.is_closed(self) -> Bool {
  @hot_count <= @blocks.size and every id, block in @blocks {
    if id + 1 == @hot_count or id + 1 == @blocks.size { not block.ending.can_fall() }
  }
}

pub fn parse(text: Str) -> Program fails ParseError {
  claim if succeeds {
    every function in result.functions { function.is_well_formed() }
  }

  var reader = Reader(text), drafts = List<Draft>(), names = Map<Str, Size>()
  var is_cold = false, word = reader.start_line()
  while word is some(keyword) {
    invariant every draft in drafts { draft.is_labeled() and draft.is_closed() }

    if keyword.text == "cold" and not is_cold {
      reader.end_line()
      is_cold = true
      word = reader.start_line()
      continue
    }

    if keyword.text != "fn" { fail reader.error(keyword.at, "expected `fn` and a name") }
    name = reader.word("a function's name")
    reader.end_line()
    position = names.get_or_insert(name.text, drafts.size)
    if position == drafts.size { drafts.push(Draft { name: name.text }) }

    edit draft = drafts[position]
    already_here = if is_cold { draft.blocks.size - draft.hot_count } else { draft.hot_count }
    if already_here > 0 {
      fail reader.error(name.at, "`{name.text}` is already in this area")
    }

    word = draft.read_blocks(edit reader, text, name)
    if not is_cold { draft.hot_count = draft.blocks.size }
  }

  var functions = List<Function>()
  for draft in take drafts { functions.push(draft.link(reader)) }
  var program = Program { functions, names }
  dead_ends.mark(edit program)
  program
}

// Returns a block's instructions before its ending, each with its offset in the file. Laying out
// doesn't need them, so `parse` only checks them, and they're read again here.
pub fn instructions_of(block: Block) -> List<(Instruction, Size)> {
  start = block.label.size + ":".size
  var reader = Reader(block.text[start..]), instructions = List<(Instruction, Size)>()
  {
    while reader.start_line() is some(mnemonic) {
      instruction =
        read_operands(edit reader, mnemonic.text) else panic("the text stops before the ending")
      instructions.push((instruction, block.at + start + mnemonic.at))
    }
  } catch _ {
    panic("the block has been accepted once")
  }

  instructions
}

// Reads the blocks under a `fn` line. Returns the `fn` or `cold` that follows them, if there is
// one.
fn Draft.read_blocks(edit self, edit reader: Reader, take text: Str, name: Word) -> Word? {
  proved require @is_labeled() and @is_closed()
  claim if succeeds { @is_labeled() and @is_closed() }

  var block: OpenBlock? = none
  loop {
    invariant @hot_count == 0 or not @blocks[@hot_count - 1].ending.can_fall()

    word = reader.start_line()
    if word is some(label) and reader.eat_colon() {
      if block is some(finished) { @add(finished, reader, text) }
      block = OpenBlock { label, text_end: reader.end_line() }
    } else if word is some(mnemonic) and mnemonic.text != "fn" and mnemonic.text != "cold" {
      edit open = block else fail reader.error(mnemonic.at, "a block has to begin with a label")
      if open.read_instruction(edit reader, mnemonic, edit @targets) is some(callee) {
        @calls.push(Call { block: @blocks.size, callee })
      }
    } else {
      last = block else fail reader.error(name.at, "`{name.text}` has no blocks")
      if last.ending.can_fall() {
        fail reader.error(last.label.at, "`{last.label.text}` can run off the end of `{name.text}`")
      }

      @add(last, reader, text)
      return word
    }
  }
}

fn Draft.add(edit self, block: OpenBlock, reader: Reader, text: Str) {
  from block, text
  proved require @is_labeled()
  claim if succeeds { @is_labeled() }

  label = block.label
  if @labels.put(label.text, @blocks.size) is not none {
    fail reader.error(label.at, "`{@name}` already has a block called `{label.text}`")
  }

  @blocks.push(Block {
    label: label.text,
    text: text[label.at..block.text_end],
    at: label.at,
    instruction_count: block.instruction_count,
    ending: block.ending,
    has_ret: block.has_ret,
  })
}

// Makes each ending's targets the blocks that their labels name.
fn Draft.link(take self, reader: Reader) -> Function {
  proved require @is_labeled() and @is_closed()
  claim if succeeds { result.is_well_formed() }

  Draft { name, blocks: unlinked, hot_count, labels, targets, calls } = take self
  ids = targets.map(target => {
    labels.get(target.text)
      else fail reader.error(target.at, "`{name}` has no block called `{target.text}`")
  })

  var blocks = unlinked
  for edit block in blocks {
    block.ending = match block.ending {
      :stop => :stop
      :fall => :fall
      :jump(target) => :jump(ids[target])
      :branch(comparison, target) => :branch(comparison, ids[target])
      :branch_and_jump(comparison, target, other) =>
        :branch_and_jump(comparison, ids[target], ids[other])
    }
  }

  Function { name, blocks, hot_count, labels, calls }
}

// The block that's being read.
type OpenBlock {
  label: Word,
  text_end: Size,
  instruction_count: Size = 0,
  ending: Ending = :fall,
  has_ret: Bool = false,
}

// Returns the function that the instruction calls, if it's a call.
fn OpenBlock.read_instruction(
  edit self,
  edit reader: Reader,
  mnemonic: Word,
  edit targets: List<Word>,
) -> Str? {
  if mnemonic.text == "jmp" and @ending.can_fall() {
    target = read_target(edit reader, edit targets)
    @ending = match @ending {
      :branch(comparison, first) => :branch_and_jump(comparison, first, target)
      else => :jump(target)
    }
  } else if @ending is not :fall {
    fail reader.error(mnemonic.at, "the block has ended, so a label has to come next")
  } else if read_operands(edit reader, mnemonic.text) is some(instruction) {
    @text_end = reader.end_line()
    @instruction_count += 1
    if instruction is :ret | :halt { @ending = :stop }
    @has_ret = instruction is :ret
    if instruction is :call(callee) { return callee }
  } else if Condition.from_name(mnemonic.text) is some(condition) {
    left = read_register(edit reader)
    right = next_register(edit reader)
    reader.comma()
    @ending = :branch(Comparison { condition, left, right }, read_target(edit reader, edit targets))
  } else {
    fail reader.error(mnemonic.at, "there's no instruction called `{mnemonic.text}`")
  }

  none
}

// Reads the label that ends a line, and returns its position in `targets`.
fn read_target(edit reader: Reader, edit targets: List<Word>) -> Size {
  targets.push(reader.word("a label"))
  reader.end_line()
  targets.size - 1
}

// Reads the rest of an instruction. Returns none for a branch, a jump or an unknown mnemonic.
fn read_operands(edit reader: Reader, mnemonic: Str) -> Instruction? {
  from reader

  match mnemonic {
    "li" => Instruction.li(read_register(edit reader), next_number(edit reader))
    "mov" => Instruction.mov(read_register(edit reader), next_register(edit reader))
    "addi" => Instruction.addi(
      read_register(edit reader),
      next_register(edit reader),
      next_number(edit reader),
    )
    "load" => Instruction.load(read_register(edit reader), next_register(edit reader))
    "store" => Instruction.store(read_register(edit reader), next_register(edit reader))
    "in" => Instruction.input(read_register(edit reader))
    "out" => Instruction.output(read_register(edit reader))
    "call" => Instruction.call(reader.word("a function's name").text)
    "ret" => Instruction.ret
    "halt" => Instruction.halt
    else => Instruction.calculate(
      try operator_of(mnemonic),
      read_register(edit reader),
      next_register(edit reader),
      next_register(edit reader),
    )
  }
}

table operator_of(mnemonic: Str) -> Operator? {
  "add" => :add
  "sub" => :sub
  "mul" => :mul
  "div" => :div
  "rem" => :rem
  "and" => :bit_and
  "or"  => :bit_or
  "xor" => :bit_xor
  else  => none
}

fn next_number(edit reader: Reader) -> Int {
  reader.comma()
  reader.number().0
}

fn next_register(edit reader: Reader) -> Register {
  reader.comma()
  read_register(edit reader)
}

fn read_register(edit reader: Reader) -> Register {
  // The register's number is the one that the printer would write the same way.
  claim if succeeds {
    last source.Reader.word returned read and read.text.bytes == "r".bytes + signed_decimal(result)
  }

  word = reader.word("a register")
  match word.text.bytes {
    ['r', digit] if digit is '0'..='9' => digit - '0'
    ['r', '1', digit] if digit is '0'..='5' => 10 + (digit - '0')
    else => fail reader.error(word.at, "expected a register from r0 to r15")
  }
}
