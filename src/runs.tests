import ./parser
import ./profile as profiles

fn visit(block: BlockId, r1: Int) -> Visit {
  var registers = [0; 16]
  registers[1] = r1
  Visit { block, registers }
}

// The claims about real calls would say nothing if no visits could meet their condition.
test "a profile fits the calls that it counts, and no others" {
  program = parser.parse("fn f\na:\nb:\n  blt r1, r0, a\nc:\n  ret\nfn other\na:\n  ret")
  straight: List<Visit> = [visit(0, 5), visit(1, 5), visit(2, 5)]
  lap: List<Visit> = [visit(0, -1), visit(1, -1)]
  cases: List<(List<Visit>, Str, Bool)> = [
    ([], "fn other 0", true),
    (straight, "fn f 1\nb: blt 0 1", true),
    (lap + straight + straight, "fn f 2\nb: blt 1 2", true),
    (lap + straight + straight, "fn f 1\nb: blt 1 2", false),
    (lap + straight + straight, "fn f 2\nb: blt 2 1", false),
    (lap, "fn f 0\nb: blt 1 0", false),
  ]

  for (visits, counts, fits) in cases {
    profile = profiles.parse(counts, program)[0]
    claim gave(visits, program.functions[0], profile) == fits
  }
}

test "a profile fits a call that's cut short at a dead end, and none that goes past one" {
  program = parser.parse("fn f\na:\n  call die\nb:\n  ret\nfn die\na:\n  halt")
  profile = profiles.parse("fn f 1", program)[0]
  cut_short: List<Visit> = [Visit { ..visit(0, 0), is_cut_short: true }]
  past: List<Visit> = [visit(0, 0), visit(1, 0)]
  claim gave(cut_short, program.functions[0], profile)
  claim not gave(past, program.functions[0], profile)
}

test "a profile fits a call that halted inside another, if it lists the block that made that call" {
  program = parser.parse("fn f\na:\n  call elsewhere\nb:\n  jmp a")
  visits: List<Visit> = [visit(0, 0), visit(1, 0), Visit { ..visit(0, 0), is_cut_short: true }]
  for (counts, fits) in [("a: left 1", true), ("a: left 2", false), ("b: left 1", false)] {
    profile = profiles.parse("fn f 1\n{counts}", program)[0]
    claim gave(visits, program.functions[0], profile) == fits
  }
}
