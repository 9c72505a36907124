import random
import ./parser
import ./plain
import ./profile as profiles
import ./samples
import ./shorthand { with_breaks }

// Returns the function and the label of each rare block.
fn rare_in(text: Str, counts: Str, threshold: Threshold?) -> List<(Text, Text)> {
  program = parser.parse(text)
  counted = profiles.parse(counts, program)
  ran = coverage.of(program, counted)
  var places = List<(Text, Text)>()
  for position, function in program.functions {
    for id, is_rare in of(function, counted[position], ran[position], threshold) {
      if is_rare { places.push((function.name, function.blocks[id].label)) }
    }
  }

  places
}

// Returns the labels of the rare blocks.
fn rare(code: Str, counts: Str, threshold: Threshold?) -> Text {
  rare_in(with_breaks(code), with_breaks(counts), threshold).map(place => place.1).join(" ")
}

const skip = "fn f/a:/beq r1, r2, d/b:/c:/jmp d/never:/d:/ret"

test "a block that ran is rare if its count is the threshold or less" {
  expect rare(skip, "fn f 100/a: beq 97 3", 3) == "b c"
  expect rare(skip, "fn f 100/a: beq 97 3", each(2, 1)) == ""
  expect rare(skip, "fn f 100/a: beq 97 3", none) == ""
}

test "a block's count is the larger of how often it was reached and left" {
  expect rare(skip, "fn f 100/a: beq 97 3/b: left 4/c: left 1", 3) == ""
  expect rare(skip, "fn f 100/a: beq 96 4/b: left 3", 3) == "c"
}

test "all the ways into a block add up" {
  code = "fn f/a:/beq r1, r2, error/b:/beq r1, r3, error/c:/ret/error:/halt"
  expect rare(code, "fn f 100/a: beq 2 98/b: beq 2 96", 3) == ""
  expect rare(code, "fn f 100/a: beq 2 98/b: beq 2 96", 4) == "error"
}

test "an entry is rare only if every block that ran is, and calls reach it" {
  code = "fn f/a:/b:/blt r1, r2, b/c:/ret/never:/ret"
  expect rare(code, "fn f 1/b: blt 8 1", 8) == "c"
  expect rare(code, "fn f 1/b: blt 8 1", each(9, Int.max_value())) == "a b c"
  expect rare(code, "fn f 10/a: left 1/b: blt 8 1", 9) == "b c"
  expect rare(code, "fn f 0/b: blt 8 1", 9) == "a b c"
}

test "a function that the profile leaves out has no rare blocks" {
  expect rare("fn f/f1:/call g/ret/fn g/g1:/ret", "fn f 1", 5) == "f1"
}

test "a branch that's left out is a gap only if it counts as having run" {
  code = "fn f/a:/beq r1, r2, d/b:/out r1/beq r1, r3, d/c:/d:/ret/fn die/e:/halt"
  expect rare(code, "fn f 3/a: beq 2 1", 5) == ""
  expect rare(code, "fn f 3/a: beq 3 0", 5) == "a d"
  expect rare(code.replace("out r1", "call die"), "fn f 3/a: beq 2 1", 5) == "a b d"
}

test "for any counts and any gaps, the rare blocks are those that a plain version finds" (
  seed: u32,
) {
  given = samples.sample(seed)
  var rng = random.new(seed)
  for whole in [given.profile, samples.random_counts(edit rng, given.text)] {
    for counts in [copy whole, samples.with_gaps(edit rng, whole)] {
      threshold = samples.random_threshold(edit rng)
      expect Set.of(rare_in(given.text, counts, threshold))
        == plain.rare(given.text, counts, threshold)
    }
  }
}
