import ./emulator
import ./parser
import ./plain
import ./samples
import ./shorthand { with_breaks }

// Returns the labels of the dead ends.
fn dead_ends(lines: Str) -> List<Text> {
  text = with_breaks(lines)
  program = parser.parse(text)
  var labels = List<Text>()
  for function in program.functions {
    for block in function.blocks {
      if block.is_dead_end { labels.push(block.label) }
    }
  }

  labels
}

test "a function can't return if it only halts or loops, or has no way to its ret" {
  body = each("halt", "jmp b", "jmp b/c:/ret", "beq r1, r2, b/c:/halt")
  expect dead_ends("fn f/a:/call g/ret/fn g/b:/{body}") == ["a"]
  expect dead_ends("fn f/a:/call g/ret/fn g/b:/call h/ret/fn h/c:/halt") == ["a", "b"]
  expect dead_ends("fn f/a:/call g/ret/fn g/b:/call f/ret") == ["a", "b"]
}

test "a function can return if any way through it does, or if it's in another file" {
  other_way = each("halt", "call elsewhere/ret", "call f/call g/ret")
  expect dead_ends("fn f/a:/call g/ret/fn g/b:/beq r1, r2, d/c:/{other_way}/d:/ret").is_empty()
  expect dead_ends("fn f/a:/call g/ret/fn g/b:/call elsewhere/ret").is_empty()
}

test "the dead ends are those that a plain search of the text finds" (seed: u32) {
  text = samples.sample(seed).text
  program = parser.parse(text)
  lines = emulator.lines_of(text)
  returning = plain.returning(text)
  last_calls = lines.filter(line => {
    line.words.first() == "call" and not returning.has(line.words[1])
  })

  for function in program.functions {
    for block in function.blocks {
      expect block.is_dead_end
        == last_calls.any(line => line.function == function.name and line.label == block.label)
    }
  }
}
