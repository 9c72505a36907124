// The invented machine's control flow: its conditions, and the ways in which a block can end.

pub const register_count = 16
pub const instruction_bytes = 4

pub type Register = u8 where it < register_count
pub type Registers = [Int; register_count]

// A block's position in its function, as the function was read. Block 0 is the entry.
pub type BlockId = Size

// Each condition is named after the instruction that branches on it.
pub type Condition = beq | bne | blt | bge | bgt | ble

pub table opposite(condition: Condition) -> Condition {
  :beq => :bne
  :bne => :beq
  :blt => :bge
  :bge => :blt
  :bgt => :ble
  :ble => :bgt
}

pub data Comparison { condition: Condition, left: Register, right: Register }

pub spec fn Comparison.holds(self, registers: Registers) -> Bool {
  left = registers[@left]
  right = registers[@right]
  match @condition {
    :beq => left == right
    :bne => left != right
    :blt => left < right
    :bge => left >= right
    :bgt => left > right
    :ble => left <= right
  }
}

pub fn Comparison.test(self, registers: Registers) -> Bool {
  claim result == @holds(registers)

  left = registers[@left]
  right = registers[@right]
  match @condition {
    :beq => left == right
    :bne => left != right
    :blt => left < right
    :bge => left >= right
    :bgt => left > right
    :ble => left <= right
  }
}

pub fn Comparison.flipped(self) -> Comparison {
  claim every registers: Registers { result.holds(registers) != @holds(registers) }

  Comparison { ..self, condition: opposite(@condition) }
}

// The instructions that end a block. Where they lead can depend on which block is placed next.
pub type Ending =
  | stop  // The block's own last line is `ret` or `halt`.
  | fall  // It runs on into the next block.
  | jump(BlockId)
  | branch(Comparison, BlockId)  // It runs on if the comparison doesn't hold.
  | branch_and_jump(Comparison, BlockId, BlockId)

pub fn Ending.can_fall(self) -> Bool { self is :fall | :branch(_, _) }

// Each block that the ending names is one of the first `size`.
pub spec fn Ending.stays_below(self, size: Int) -> Bool {
  match self {
    :stop | :fall => true
    :jump(target) | :branch(_, target) => target < size
    :branch_and_jump(_, target, other) => target < size and other < size
  }
}

// What the machine does after a block. Only a broken program runs off the end of its function.
pub type Step = stops | goes_to(BlockId) | runs_off

// This is the meaning of an ending, by which every change to one is judged.
pub spec fn Ending.step(self, next: BlockId?, registers: Registers) -> Step {
  onward: Step = if next is some(block) { :goes_to(block) } else { :runs_off }
  match self {
    :stop => :stops
    :fall => onward
    :jump(target) => :goes_to(target)
    :branch(comparison, target) => if comparison.holds(registers) {
      :goes_to(target)
    } else {
      onward
    }
    :branch_and_jump(comparison, target, other) =>
      :goes_to(if comparison.holds(registers) { target } else { other })
  }
}

// Whether the machine takes a jump here, which a branch does if its condition holds.
pub spec fn Ending.jumps(self, registers: Registers) -> Bool {
  match self {
    :stop | :fall => false
    :branch(comparison, _) => comparison.holds(registers)
    :jump(_) | :branch_and_jump(_, _, _) => true
  }
}

// Where a block leads, wherever it's placed. A fork's first block is for a comparison that holds.
pub type Exit = stop | go(BlockId) | fork(Comparison, BlockId, BlockId)

pub spec fn Exit.step(self, registers: Registers) -> Step {
  match self {
    :stop => :stops
    :go(target) => :goes_to(target)
    :fork(comparison, if_held, if_not) =>
      :goes_to(if comparison.holds(registers) { if_held } else { if_not })
  }
}

// A block that stops still does, and one with a branch has that same branch or its opposite.
pub spec fn Ending.fits(self, exit: Exit) -> Bool {
  match self {
    :stop => exit is :stop
    :fall | :jump(_) => exit is :go(_)
    :branch(comparison, _) | :branch_and_jump(comparison, _, _) =>
      exit is :fork(written, _, _) and (comparison == written or comparison == written.flipped())
  }
}

// Returns where this ending leads when `next` is placed after it, or none if it could run off.
pub fn Ending.exit(self, next: BlockId?) -> Exit? {
  claim (result is none) == (@can_fall() and next is none)
  claim if result is some(exit) { @fits(exit) }
  claim if result is some(exit) {
    every registers: Registers { exit.step(registers) == @step(next, registers) }
  }

  match self {
    :stop => Exit.stop
    :fall => Exit.go(try next)
    :jump(target) => Exit.go(target)
    :branch(comparison, target) => Exit.fork(comparison, target, try next)
    :branch_and_jump(comparison, target, other) => Exit.fork(comparison, target, other)
  }
}

// Returns the ending that takes the fewest jumps to this exit when `next` is placed after it.
// `usually_holds` says which way a fork goes more often.
pub fn Exit.ending(self, next: BlockId?, usually_holds: Bool) -> Ending {
  claim every registers: Registers { result.step(next, registers) == @step(registers) }
  claim result.fits(self)

  match self {
    :stop => :stop
    :go(target) => if next == target { :fall } else { :jump(target) }
    :fork(comparison, if_held, if_not) => {
      (to_busier, busier, quieter) = if usually_holds {
        (comparison, if_held, if_not)
      } else {
        (comparison.flipped(), if_not, if_held)
      }

      if next == busier {
        :branch(to_busier.flipped(), quieter)
      } else if next == quieter {
        :branch(to_busier, busier)
      } else {
        // Either way takes one jump, but only the quieter way has to run both instructions.
        :branch_and_jump(to_busier, busier, quieter)
      }
    }
  }
}
