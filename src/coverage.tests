import ./parser
import ./profile as profiles
import ./shorthand { with_breaks }

// Returns the labels of the blocks that ran.
fn that_ran(code: Str, counts: Str) -> Text {
  text = with_breaks(code)
  program = parser.parse(text)
  ran = of(program, profiles.parse(with_breaks(counts), program))
  var labels = List<Str>()
  for position, function in program.functions {
    for id, block in function.blocks {
      if ran[position][id] { labels.push(block.label) }
    }
  }

  labels.join(" ")
}

test "calls of unlisted functions are followed to any depth, in any order, and round cycles" {
  code = "fn h/h1:/call f/ret/fn f/f1:/call g/ret/fn g/g1:/beq r1, r2, g3/g2:/call h/g3:/ret"
  expect that_ran(code, each("fn f 1", "fn g 1", "fn h 1")) == "h1 f1 g1 g2 g3"
  expect that_ran("{code}/fn other/o1:/ret", "fn other 0") == ""
}

test "a function that's listed with 0 is believed, and so isn't taken to call others" {
  expect that_ran("fn f/f1:/call g/ret/fn g/g1:/call h/ret/fn h/h1:/ret", "fn f 1/fn g 0") == "f1"
}

test "a call from a block that never ran doesn't count" {
  expect that_ran("fn f/f1:/f2:/call g/ret/fn g/g1:/ret", "fn f 1/f1: left 0") == "f1"
}

test "a call after one that can't return doesn't count, even if the block is listed as left" {
  callees = "fn early/e:/ret/fn die/d:/halt/fn late/l:/ret"
  code = "fn f/f1:/call early/call die/call late/f2:/call elsewhere/ret/{callees}"
  expect that_ran(code, "fn f 1") == "f1 e d"
  expect that_ran(code, "fn f 1/f1: left 1") == "f1 f2 e d"
  expect that_ran(code.replace("elsewhere", "late"), "fn f 1/f1: left 1") == "f1 f2 e d l"
}
