// Makes random programs, with profiles from real runs.
import random
import ./emulator

pub const max_blocks = 400

pub data Sample { text: Text, input: List<Int>, run: emulator.Run }

// Returns a program that finishes on its input. On another input, it may not.
pub fn sample(seed: u32) -> Sample {
  var rng = random.new(seed)
  loop {
    text = random_program(edit rng)
    input = random_input(edit rng)
    run = emulator.run(text, input, max_blocks)
    if run.finished { return Sample { text, input, run } }
  }
}

pub fn random_input(edit rng: random.Rng) -> List<Int> {
  List.filled_by(max_blocks, _ => rng.below(5))
}

// `main` calls f0 a few times, and f0 may call f1. Either may already have blocks in the cold area.
fn random_program(edit rng: random.Rng) -> Text {
  var hot = "fn main\nstart:\n{"  call f0\n".repeat(1 + rng.below(12))}  halt\n", cold = "cold\n"
  for function in 0..2 {
    size = 1 + rng.below(12)
    hot_count = if rng.below(3) == 0 { rng.below(size) } else { size }
    for id in 0..size {
      edit area = if id < hot_count { hot } else { cold }
      if id == 0 or id == hot_count { area.add("fn f{function}\n") }
      area.add("b{id}:\n")
      if rng.below(2) == 0 { area.add("  out r1\n") }
      if function == 0 and rng.below(6) == 0 { area.add("  call f1\n") }
      area.add(random_ending(edit rng, size, can_fall: id + 1 != size and id + 1 != hot_count))
    }
  }

  hot + cold
}

// A branch compares an input with a constant, so it may go one way always, often or seldom.
fn random_ending(edit rng: random.Rng, size: Int, can_fall: Bool) -> Text {
  mnemonic = ["beq", "bne", "blt", "bge", "bgt", "ble"][rng.below(6)]
  branch = "  in r1\n  li r2, {rng.below(5)}\n  {mnemonic} r1, r2, b{rng.below(size)}\n"
  jump = "  jmp b{rng.below(size)}\n"
  match rng.below(if can_fall { 10 } else { 4 }) {
    0 => "  ret\n"
    1 => jump
    2 | 3 => branch + jump
    4 => ""
    else => branch
  }
}
