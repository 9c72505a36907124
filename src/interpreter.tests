import random
import ./emulator
import ./pipeline
import ./profile
import ./samples
import ./shorthand { with_breaks }

// Returns the index of the line that has the fault. The first line's is 0.
fn line_of(fault: Fault, text: Str) -> Size { text[..fault.at].count("\n") }

// Returns what a run of `f` writes and how it ends.
fn outcome(lines: Str, input: [Int] = [], limits: Limits = Limits { blocks: 100 }) -> Text {
  text = with_breaks(lines)
  ran = pipeline.run(text, "f", input, limits)
  written = ran.output.map(number => "{number} ").join("")
  match ran.end {
    :finished(summary) => "{written}{summary.end.name} {summary.blocks} {summary.taken_jumps}"
    :faulted(fault) => "{written}line {line_of(fault, text) + 1}: {fault.cause}"
  }
}

test "`in` gives 0 after the last number, and calls share the registers, even r0" {
  expect outcome("fn f/a:/call g/out r0/call g/out r0/ret/fn g/a:/in r0/ret", [7]) == "7 0 ret 3 0"
}

test "any address holds a number, which is 0 at first" {
  address = each(0, -1, Int.min_value(), Int.max_value())
  expect outcome("fn f/a:/in r1/in r2/load r3, r1/out r3/store r1, r2/load r3, r1/out r3/halt", [
    address,
    5,
  ]) == "0 5 halt 1 0"
}

test "the limit stops a run as it enters a block, and coming back from a call enters none" {
  code = "fn f/a:/out r1/call g/out r1/jmp b/b:/c:/halt/fn g/a:/li r1, 1/ret"
  (blocks, expected) = each(
    (1, "limit 1 0"),
    (2, "0 limit 2 0"),
    (3, "0 1 limit 3 1"),
    (4, "0 1 limit 4 1"),
    (5, "0 1 halt 4 1"),
  )
  expect outcome(code, limits: Limits { blocks }) == expected
}

test "a division by 0 or a call of a missing function faults, but only if it's reached" {
  expect outcome("fn f/a:/out r1/{each("div", "rem")} r1, r1, r1/ret") == "0 line 4: division by 0"
  code = "fn f/a:/in r1/beq r1, r0, c/b:/call g/c:/ret"
  expect outcome(code, [0]) == "ret 2 1"
  expect outcome(code, [1]) == "line 6: the program has no function called `g`"
}

test "just so many calls can be waiting, and the run's start isn't one" {
  code = "fn f/a:/in r1/beq r1, r0, c/b:/call f/c:/ret"
  limits = Limits { blocks: 100, waiting_calls: 2 }
  expect outcome(code, [1, 1], limits) == "ret 8 1"
  expect outcome(code, [1, 1, 1], Limits { ..limits, blocks: each(7, 100) })
    == "line 6: 2 calls are already waiting to return"
}

test "just so many addresses can be stored to, even with 0, and loads don't count" {
  code = "fn f/a:/in r1/addi r2, r1, 50/load r2, r2/store r1, r0/bne r1, r0, a/b:/ret"
  limits = Limits { blocks: 100, addresses: 3 }
  expect outcome(code, [1, 2, 1, 0], limits) == "ret 5 3"
  expect outcome(code, [1, 2, 3, 2, 0], limits) == "line 6: 3 addresses have already been stored to"
}

test "any program writes and ends as it does in the emulator, within any limits" (seed: u32) {
  var rng = random.new(seed)
  text = samples.any_program(edit rng)
  for function in parser.parse(text).functions {
    input = samples.random_input(edit rng).first_items(rng.below(100))
    limits = Limits {
      blocks: samples.random_limit(edit rng),
      waiting_calls: rng.below(10),
      addresses: rng.below(6),
    }

    expected = emulator.run(text, input, limits.blocks, emulator.Setup {
      entry: function.name,
      max_calls: limits.waiting_calls,
      max_addresses: limits.addresses,
    })

    ran = pipeline.run(text, function.name, input, limits)
    expect ran.output == expected.output
    match ran.end {
      :faulted(fault) => { expect expected.end == :fault(line_of(fault, text)) }
      :finished(summary) => {
        expect summary.end.name == "{expected.end}"
        expect summary.blocks == expected.visited.size
        expect summary.taken_jumps == expected.taken_jumps.values().sum()
      }
    }
  }
}

test "the counts of several runs make the profile that the emulator's do" (seed: u32) {
  given = samples.batch(seed)
  program = parser.parse(given.text)
  profiles = pipeline.counts_of(program, given)
  text = profile.text_of(program, profiles)
  expect text == emulator.recorded_profile(given.text, given.runs_of(given.text))
  expect profile.parse(text, program) == profiles
}
