import ./parser
import ./profile as profiles

fn visit(block: BlockId, r1: Int) -> Visit {
  var registers = [0; 16]
  registers[1] = r1
  Visit { block, registers }
}

// The claims about real calls would say nothing if no visits could meet their condition.
test "a profile fits the calls that it counts, and no others" {
  program = parser.parse("fn f\na:\nb:\n  blt r1, r0, a\nc:\n  ret")
  straight: List<Visit> = [visit(0, 5), visit(1, 5), visit(2, 5)]
  lap: List<Visit> = [visit(0, -1), visit(1, -1)]
  cases: List<(List<Visit>, Str, Bool)> = [
    ([], "", true),
    (straight, "fn f 1\nb: blt 0 1", true),
    (lap + straight + straight, "fn f 2\nb: blt 1 2", true),
    (lap + straight + straight, "fn f 1\nb: blt 1 2", false),
    (lap + straight + straight, "fn f 2\nb: blt 2 1", false),
    (lap, "fn f 0\nb: blt 1 0", false),
  ]

  for (visits, counts, fits) in cases {
    profile = profiles.parse(counts, program)[0]
    claim gave(visits, program.functions[0], profile) == fits
  }
}
