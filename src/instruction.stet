// The invented machine's instructions, other than its branches and jumps.
import ./machine { Register }

pub type Operator = add | sub | mul | div | rem | bit_and | bit_or | bit_xor

// The operands are in their written order. None of them can be a block's address, which is what
// makes it safe to move blocks.
pub type Instruction =
  | li(Register, Int)
  | mov(Register, Register)
  | calculate(Operator, Register, Register, Register)
  | addi(Register, Register, Int)
  | load(Register, Register)
  | store(Register, Register)
  | input(Register)
  | output(Register)
  | call(Str)
  | ret
  | halt
