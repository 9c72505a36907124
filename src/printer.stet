// Writes a program's text, in the format that the parser reads.
import ./layout { Layout, Placed }
import ./machine { BlockId, Comparison }
import ./program { Function, Program }

// Passes the program to `write` a function at a time. Each function has a layout in `layouts`.
pub fn print<E>(program: Program, layouts: [Layout], write: fn(Str) fails E) {
  require layouts.size == program.functions.size

  var out = ""
  for position, function in program.functions {
    out.clear()
    add_area(edit out, function, layouts[position].hot)
    write(out)
  }

  if layouts.any(layout => not layout.cold.is_empty()) { write("cold\n\n") }
  for position, function in program.functions {
    out.clear()
    add_area(edit out, function, layouts[position].cold)
    write(out)
  }
}

// A block is written exactly as it was read, and is followed by the lines of its ending.
spec fn block_text(function: Function, placed: Placed) -> [u8] {
  block = function.blocks.get(placed.block) else return []
  block.text.bytes + "\n" + match placed.ending {
    :stop | :fall => "".bytes
    :jump(target) => jump_line(function, target)
    :branch(comparison, target) => branch_line(function, comparison, target)
    :branch_and_jump(comparison, target, other) =>
      branch_line(function, comparison, target) + jump_line(function, other)
  }
}

spec fn jump_line(function: Function, target: BlockId) -> [u8] {
  "  jmp ".bytes + label_of(function, target) + "\n"
}

spec fn branch_line(function: Function, comparison: Comparison, target: BlockId) -> [u8] {
  "  ".bytes
    + comparison.condition.name
    + " r"
    + signed_decimal(comparison.left)
    + ", r"
    + signed_decimal(comparison.right)
    + ", "
    + label_of(function, target)
    + "\n"
}

spec fn label_of(function: Function, id: BlockId) -> [u8] {
  if function.blocks.get(id) is some(block) { block.label.bytes } else { [] }
}

fn add_area(edit out: Text, function: Function, area: [Placed]) {
  claim if area.is_empty() {
    out == old out
  } else {
    out.bytes
      == (old out).bytes
        + "fn "
        + function.name
        + "\n"
        + area.flat_map(placed => block_text(function, placed))
        + "\n"
  }

  if area.is_empty() { return }
  out.add("fn {function.name}\n")
  for placed in area {
    out.add(function.blocks[placed.block].text)
    out.push('\n')
    match placed.ending {
      :stop | :fall => {}
      :jump(target) => add_jump(edit out, function, target)
      :branch(comparison, target) => add_branch(edit out, function, comparison, target)
      :branch_and_jump(comparison, target, other) => {
        add_branch(edit out, function, comparison, target)
        add_jump(edit out, function, other)
      }
    }
  }

  out.push('\n')
}

fn add_branch(edit out: Text, function: Function, comparison: Comparison, target: BlockId) {
  label = function.blocks[target].label
  out.add("  {comparison.condition.name} r{comparison.left}, r{comparison.right}, {label}\n")
}

fn add_jump(edit out: Text, function: Function, target: BlockId) {
  out.add("  jmp {function.blocks[target].label}\n")
}
