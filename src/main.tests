// These tests run the real main on a simulated machine.
import server/scenarios { CommandResult, check_all_or_nothing, read_file, run_command, write_file }

const program = "fn f\na:\n  ret\n\n"
const comparison = """
  function  taken jumps  after  change  hot bytes  after  change
  f                   0      0       =          4      4       =
  (total)             0      0       =          4      4       =

  """

fn with_tool(scene: fn()) {
  files: List<(Str, Str)> = [("in.s", program), ("counts", "fn f 1"), ("out.s", "old")]
  scenarios.run(main, autostart: false, files: files.map(x => (x.0, x.1.bytes)), scene)
}

test "the program is written to the output, and the comparison is printed" with scenarios {
  with_tool(() => {
    expect run_command("in.s counts -o out.s") == CommandResult { stdout: comparison }
    expect read_file("out.s") == program
  })
}

test "a mistake is reported with its place, and nothing is written" with scenarios {
  with_tool(() => {
    write_file("bad.s", "fn f\na:\n  jmp b\n")
    expect run_command("bad.s counts -o out.s")
      == CommandResult { exit_code: 1, stderr: "hotpath: bad.s:3:7: `f` has no block called `b`\n" }
    write_file("bad", "fn f 1\nfn g 1\n")
    expect run_command("in.s bad -o out.s") == CommandResult {
      exit_code: 1,
      stderr: "hotpath: bad:2:4: the program has no function called `g`\n",
    }

    expect read_file("out.s") == "old"
  })
}

test "an input is never overwritten" with scenarios {
  with_tool(() => {
    expect run_command("in.s counts -o ./in.s")
      == CommandResult { exit_code: 2, stderr: "hotpath: the output would overwrite in.s\n" }
    expect run_command("in.s counts -o counts")
      == CommandResult { exit_code: 2, stderr: "hotpath: the output would overwrite counts\n" }
  })
}

test "a file that can't be read or written is named" with scenarios {
  with_tool(() => {
    expect run_command("x.s counts -o out.s")
      == CommandResult { exit_code: 2, stderr: "hotpath: \"x.s\": no such file or folder\n" }
    expect run_command("in.s counts -o x/out.s")
      == CommandResult { exit_code: 3, stderr: "hotpath: \"x/out.s\": no such file or folder\n" }
  })
}

test "whatever fails, the output is the old file or the whole new one" with scenarios {
  with_tool(() => check_all_or_nothing("in.s counts -o out.s"))
}

test "a file whose lines end in a lone CR is refused, and isn't taken for one comment"
    with scenarios {
  with_tool(() => {
    message = "a CR has to be followed by an LF\n"
    write_file("cr.s", "; f\rfn f\ra:\r  ret\r")
    write_file("cr", "; f\rfn f 1\r")
    expect run_command("cr.s cr -o out.s")
      == CommandResult { exit_code: 1, stderr: "hotpath: cr.s:1:4: {message}" }
    expect run_command("in.s cr -o out.s")
      == CommandResult { exit_code: 1, stderr: "hotpath: cr:1:4: {message}" }
    expect read_file("out.s") == "old"
  })
}

// Runs the tool, expects this report, and returns the new program. In the inputs and the result, a
// `/` stands for a line break.
fn laid_out(code: Str, counts: Str, report: Str) -> Text {
  write_file("p.s", code.replace("/", "\n"))
  write_file("p.profile", counts.replace("/", "\n"))
  expect run_command("p.s p.profile -o out.s") == CommandResult { stdout: "{report}\n" }
  (read_file("out.s") else panic("it was written")).replace("\n", "/")
}

fn expect_refusal(code: Str, counts: Str, message: Str) {
  write_file("p.s", code.replace("/", "\n"))
  write_file("p.profile", counts.replace("/", "\n"))
  expect run_command("p.s p.profile -o out.s")
    == CommandResult { exit_code: 1, stderr: "hotpath: p.profile:{message}\n" }
  expect read_file("out.s") == "old"
}

const checked = "fn main/a:/  in r1/  beq r1, r0, c/b:/  call check/  jmp d/c:/d:/  halt/"
const check = "fn check/a:/  beq r1, r0, ok/stop:/  halt/ok:/  ret/"

test "a jump after a call that halted every time costs nothing, so none is added to save it"
    with scenarios {
  counts = "fn main 100/  a: beq 40 60/  b: left 0/fn check 60/  a: beq 0 60/"
  report = """
    function  taken jumps  after  change  hot bytes  after  change
    main               40     40       =         20     20       =
    check               0      0       =         12      8  -33.3%
    (total)            40     40       =         32     28  -12.5%
    """

  with_tool(() => {
    expect laid_out(checked + check, counts, report)
      == "{checked}/fn check/a:/  beq r1, r0, ok/stop:/  halt//cold//fn check/ok:/  ret//"
  })
}

test "the laps of a loop with no branch can be counted" with scenarios {
  looping = "fn main/again:/  call step/back:/  out r1/  jmp again/"
  step = "fn step/a:/  in r1/  beq r1, r0, stop/b:/  ret/stop:/  halt/"
  counts = "fn main 1/  again: left 999/fn step 1000/  a: beq 1 999/"
  report = """
    function  taken jumps  after  change  hot bytes  after  change
    main              999    999       =         12     12       =
    step                1      1       =         16     16       =
    (total)          1000   1000       =         28     28       =
    """

  with_tool(() => {
    expect laid_out(looping + step, counts, report) == "{looping}/{step}/"
  })
}

test "`left` is refused for a block with a branch, and for one that's listed already"
    with scenarios {
  with_tool(() => {
    expect_refusal(checked + check, "fn main 100/  a: left 100/", "2:6: `a` branches by `beq`")
    expect_refusal(
      checked + check,
      "fn main 100/  b: left 0/  b: left 0/",
      "3:3: `b` is listed twice",
    )
  })
}

const two_branches =
  "fn main/a:/  in r1/  beq r1, r0, b/rare:/  out r1/b:/  in r2/  blt r2, r0, neg/"

const arms = "pos:/  out r2/  ret/neg:/  out r0/  ret/"

test "both ways of a branch that ran but isn't listed stay hot, and join the chains"
    with scenarios {
  report = """
    function  taken jumps  after  change  hot bytes  after  change
    main               99      2  -98.0%         36     40  +11.1%
    (total)            99      2  -98.0%         36     40  +11.1%
    """

  with_tool(() => {
    expect laid_out(two_branches + arms, "fn main 100/  a: beq 99 1/", report)
      == "fn main/a:/  in r1/  bne r1, r0, rare/b:/  in r2/  blt r2, r0, neg/pos:/  out r2/  ret/"
        + "rare:/  out r1/  jmp b/neg:/  out r0/  ret//"
  })
}

test "both ways of a branch that's listed with 0 go cold" with scenarios {
  report = """
    function  taken jumps  after  change  hot bytes  after  change
    main               99      2  -98.0%         36     28  -22.2%
    (total)            99      2  -98.0%         36     28  -22.2%
    """

  with_tool(() => {
    expect laid_out(two_branches + arms, "fn main 100/  a: beq 99 1/  b: blt 0 0/", report)
      .ends_with("/cold//fn main/{arms}/")
  })
}

test "an unlisted function stays hot if a block that ran calls it" with scenarios {
  caller = "fn main/a:/  call f/  call quiet/  call die/  call late/  ret/"
  f = "fn f/a:/  beq r1, r0, c/b:/  call g/c:/  ret/"
  g = "fn g/a:/  ret/"
  quiet = "fn quiet/a:/  ret/"
  die = "fn die/a:/  halt/"
  late = "fn late/a:/  ret/"
  report = """
    function  taken jumps  after  change  hot bytes  after   change
    main                0      0       =         20     20        =
    f                   0      0       =         12     12        =
    g                   0      0       =          4      4        =
    quiet               0      0       =          4      0  -100.0%
    die                 0      0       =          4      4        =
    late                0      0       =          4      0  -100.0%
    (total)             0      0       =         48     40   -16.7%
    """

  with_tool(() => {
    expect laid_out(caller + f + g + quiet + die + late, "fn main 1/fn quiet 0/", report)
      == "{caller}/{f}/{g}/{die}/cold//{quiet}/{late}/"
  })
}

test "a count that has no space before it is refused" with scenarios {
  with_tool(() => {
    message = "2:14: expected a space or a tab before this count"
    expect_refusal(checked + check, "fn main 1000/  a: beq 1000-0/", message)
  })
}
