// Runs the real main on a simulated machine.
import server/scenarios { CommandResult, read_file, run_command, write_file }
import ./main
import ./shorthand { with_breaks, with_slashes }

// The smallest program, and the report on it.
pub const tiny_program = "fn f\na:\n  ret\n\n"
pub const tiny_report = """
  function  taken jumps  after  change  hot bytes  after  change
  f                   0      0       =          4      4       =
  (total)             0      0       =          4      4       =

  """

// One way of its branch leads to the cold area.
pub const partly_cold = "fn main/start:/  in r1/  bge r1, r0, positive/negative:/  ret//"
  + "cold//fn main/positive:/  out r1/  ret//"

// The machine starts with `tiny_program` in in.s, its profile in counts, and an old out.s.
pub fn with_tool(scene: fn()) {
  files: List<(Str, Str)> = [("in.s", tiny_program), ("counts", "fn f 1"), ("out.s", "old")]
  scenarios.run(main.main, autostart: false, files: files.map(x => (x.0, x.1.bytes)), scene)
}

// Lays out p.s by p.profile, expects this report, and returns the new program, with a `/` for each
// line break.
pub fn laid_out(code: Str, counts: Str, report: Str, options: Str = "-o out.s") -> Text {
  write_file("p.s", with_breaks(code))
  write_file("p.profile", with_breaks(counts))
  expect run_command("p.s p.profile {options}") == CommandResult { stdout: "{report}\n" }
  with_slashes(read_file("out.s") else panic("it was written"))
}

// Runs `record p.s` on the inputs, which it names a.in, b.in and c.in.
pub fn run_record(code: Str, inputs: [Str], options: Str = "-o p.profile") -> CommandResult {
  write_file("p.s", with_breaks(code))
  names = ["a.in", "b.in", "c.in"][..inputs.size]
  for at, numbers in inputs { write_file(names[at], numbers) }
  run_command("record p.s {names.join(" ")} {options}")
}
