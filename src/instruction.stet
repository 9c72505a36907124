// The invented machine's instructions, other than its branches and jumps.
import ./machine { Register }

pub type Operator = add | sub | mul | div | rem | bit_and | bit_or | bit_xor

// The operands are in their written order. None of them can be a block's address, which is what
// makes it safe to move blocks.
pub type Instruction =
  | li(Register, Int)
  | mov(Register, Register)
  | calculate(Operator, Register, Register, Register)
  | addi(Register, Register, Int)
  | load(Register, Register)
  | store(Register, Register)
  | input(Register)
  | output(Register)
  | call(Str)
  | ret
  | halt

// Returns none for a division by 0.
pub fn Operator.apply(self, left: Int, right: Int) -> Int? {
  claim (result is none) == (self is :div | :rem and right == 0)

  // A claim's own arithmetic is exact, so these say that the answer is right but for wrapping.
  claim if result is some(answer) {
    match self {
      :add => is_wrapped(answer, left + right)
      :sub => is_wrapped(answer, left - right)
      :mul => is_wrapped(answer, left * right)
      :div => is_wrapped(answer, left.sign() * right.sign() * (magnitude(left) / magnitude(right)))
      :rem => answer == left.sign() * (magnitude(left) % magnitude(right))
      :bit_and | :bit_or | :bit_xor => true
    }
  }

  match self {
    :add => left +% right
    :sub => left -% right
    :mul => left *% right
    :div | :rem if right == 0 => none
    // Only a division by -1 can overflow.
    :div => if right == -1 { 0 -% left } else { left / right }
    :rem => if right == -1 { 0 } else { left % right }
    :bit_and => left & right
    :bit_or => left | right
    :bit_xor => left ^ right
  }
}

spec fn is_wrapped(answer: Int, exact: Int) -> Bool { (answer - exact) % (1 << 64) == 0 }

spec fn magnitude(number: Int) -> Int { max(number, -number) }
