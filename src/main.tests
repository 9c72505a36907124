// These tests run the real main on a simulated machine.
import server/scenarios { CommandResult, check_all_or_nothing, read_file, run_command, write_file }
import ./shorthand { with_breaks, with_slashes }

const program = "fn f\na:\n  ret\n\n"
const comparison = """
  function  taken jumps  after  change  hot bytes  after  change
  f                   0      0       =          4      4       =
  (total)             0      0       =          4      4       =

  """

fn with_tool(scene: fn()) {
  files: List<(Str, Str)> = [("in.s", program), ("counts", "fn f 1"), ("out.s", "old")]
  scenarios.run(main, autostart: false, files: files.map(x => (x.0, x.1.bytes)), scene)
}

test "the program is written to the output, and the comparison is printed" with scenarios {
  with_tool(() => {
    expect run_command("in.s counts -o out.s") == CommandResult { stdout: comparison }
    expect read_file("out.s") == program
  })
}

test "a mistake is reported with its place, and nothing is written" with scenarios {
  with_tool(() => {
    write_file("bad.s", "fn f\na:\n  jmp b\n")
    expect run_command("bad.s counts -o out.s")
      == CommandResult { exit_code: 1, stderr: "hotpath: bad.s:3:7: `f` has no block called `b`\n" }
    write_file("bad", "fn f 1\nfn g 1\n")
    expect run_command("in.s bad -o out.s") == CommandResult {
      exit_code: 1,
      stderr: "hotpath: bad:2:4: the program has no function called `g`\n",
    }

    expect read_file("out.s") == "old"
  })
}

test "an input is never overwritten" with scenarios {
  with_tool(() => {
    expect run_command("in.s counts -o ./in.s")
      == CommandResult { exit_code: 2, stderr: "hotpath: the output would overwrite in.s\n" }
    expect run_command("in.s counts -o counts")
      == CommandResult { exit_code: 2, stderr: "hotpath: the output would overwrite counts\n" }
    expect run_command("in.s counts -o ./counts")
      == CommandResult { exit_code: 2, stderr: "hotpath: the output would overwrite counts\n" }
    expect read_file("in.s") == program and read_file("counts") == "fn f 1"
  })
}

test "a file that can't be read or written is named" with scenarios {
  with_tool(() => {
    expect run_command("x.s counts -o out.s")
      == CommandResult { exit_code: 2, stderr: "hotpath: \"x.s\": no such file or folder\n" }
    expect run_command("in.s counts -o x/out.s")
      == CommandResult { exit_code: 3, stderr: "hotpath: \"x/out.s\": no such file or folder\n" }
  })
}

test "whatever fails, the output is the old file or the whole new one" with scenarios {
  with_tool(() => check_all_or_nothing("in.s counts -o out.s"))
}

test "a file whose lines end in a lone CR is refused, and isn't taken for one comment"
    with scenarios {
  with_tool(() => {
    message = "a CR has to be followed by an LF\n"
    write_file("cr.s", "; f\rfn f\ra:\r  ret\r")
    write_file("cr", "; f\rfn f 1\r")
    expect run_command("cr.s cr -o out.s")
      == CommandResult { exit_code: 1, stderr: "hotpath: cr.s:1:4: {message}" }
    expect run_command("in.s cr -o out.s")
      == CommandResult { exit_code: 1, stderr: "hotpath: cr:1:4: {message}" }
    expect read_file("out.s") == "old"
  })
}

// Runs the tool, expects this report, and returns the new program.
fn laid_out(code: Str, counts: Str, report: Str, options: Str = "-o out.s") -> Text {
  write_file("p.s", with_breaks(code))
  write_file("p.profile", with_breaks(counts))
  expect run_command("p.s p.profile {options}") == CommandResult { stdout: "{report}\n" }
  with_slashes(read_file("out.s") else panic("it was written"))
}

fn expect_refusal(code: Str, counts: Str, message: Str) {
  write_file("p.s", with_breaks(code))
  write_file("p.profile", with_breaks(counts))
  expect run_command("p.s p.profile -o out.s")
    == CommandResult { exit_code: 1, stderr: "hotpath: p.profile:{message}\n" }
  expect read_file("out.s") == "old"
}

const checked = "fn main/a:/  in r1/  beq r1, r0, c/b:/  call check/  jmp d/c:/d:/  halt/"
const check = "fn check/a:/  beq r1, r0, ok/stop:/  halt/ok:/  ret/"

test "a jump after a call that halted every time costs nothing, so none is added to save it"
    with scenarios {
  counts = "fn main 100/  a: beq 40 60/  b: left 0/fn check 60/  a: beq 0 60/"
  report = """
    function  taken jumps  after  change  hot bytes  after  change
    main               40     40       =         20     20       =
    check               0      0       =         12      8  -33.3%
    (total)            40     40       =         32     28  -12.5%
    """

  with_tool(() => {
    expect laid_out(checked + check, counts, report)
      == "{checked}/fn check/a:/  beq r1, r0, ok/stop:/  halt//cold//fn check/ok:/  ret//"
  })
}

test "the laps of a loop with no branch can be counted" with scenarios {
  looping = "fn main/again:/  call step/back:/  out r1/  jmp again/"
  step = "fn step/a:/  in r1/  beq r1, r0, stop/b:/  ret/stop:/  halt/"
  counts = "fn main 1/  again: left 999/fn step 1000/  a: beq 1 999/"
  report = """
    function  taken jumps  after  change  hot bytes  after  change
    main              999    999       =         12     12       =
    step                1      1       =         16     16       =
    (total)          1000   1000       =         28     28       =
    """

  with_tool(() => {
    expect laid_out(looping + step, counts, report) == "{looping}/{step}/"
  })
}

test "`left` is refused for a block with a branch, and for one that's listed already"
    with scenarios {
  with_tool(() => {
    expect_refusal(checked + check, "fn main 100/  a: left 100/", "2:6: `a` branches by `beq`")
    expect_refusal(
      checked + check,
      "fn main 100/  b: left 0/  b: left 0/",
      "3:3: `b` is listed twice",
    )
  })
}

const two_branches =
  "fn main/a:/  in r1/  beq r1, r0, b/rare:/  out r1/b:/  in r2/  blt r2, r0, neg/"

const arms = "pos:/  out r2/  ret/neg:/  out r0/  ret/"

test "both ways of a branch that ran but isn't listed stay hot, and join the chains"
    with scenarios {
  report = """
    function  taken jumps  after  change  hot bytes  after  change
    main               99      2  -98.0%         36     40  +11.1%
    (total)            99      2  -98.0%         36     40  +11.1%
    """

  with_tool(() => {
    expect laid_out(two_branches + arms, "fn main 100/  a: beq 99 1/", report)
      == "fn main/a:/  in r1/  bne r1, r0, rare/b:/  in r2/  blt r2, r0, neg/pos:/  out r2/  ret/"
        + "rare:/  out r1/  jmp b/neg:/  out r0/  ret//"
  })
}

test "both ways of a branch that's listed with 0 go cold" with scenarios {
  report = """
    function  taken jumps  after  change  hot bytes  after  change
    main               99      2  -98.0%         36     28  -22.2%
    (total)            99      2  -98.0%         36     28  -22.2%
    """

  with_tool(() => {
    expect laid_out(two_branches + arms, "fn main 100/  a: beq 99 1/  b: blt 0 0/", report)
      .ends_with("/cold//fn main/{arms}/")
  })
}

test "an unlisted function stays hot if a block that ran calls it" with scenarios {
  caller = "fn main/a:/  call f/  call quiet/  call die/  call late/  ret/"
  f = "fn f/a:/  beq r1, r0, c/b:/  call g/c:/  ret/"
  g = "fn g/a:/  ret/"
  quiet = "fn quiet/a:/  ret/"
  die = "fn die/a:/  halt/"
  late = "fn late/a:/  ret/"
  report = """
    function  taken jumps  after  change  hot bytes  after   change
    main                0      0       =         20     20        =
    f                   0      0       =         12     12        =
    g                   0      0       =          4      4        =
    quiet               0      0       =          4      0  -100.0%
    die                 0      0       =          4      4        =
    late                0      0       =          4      0  -100.0%
    (total)             0      0       =         48     40   -16.7%
    """

  with_tool(() => {
    expect laid_out(caller + f + g + quiet + die + late, "fn main 1/fn quiet 0/", report)
      == "{caller}/{f}/{g}/{die}/cold//{quiet}/{late}/"
  })
}

test "a count that has no space before it is refused" with scenarios {
  with_tool(() => {
    message = "2:14: expected a space or a tab before this count"
    expect_refusal(checked + check, "fn main 1000/  a: beq 1000-0/", message)
  })
}

// Runs `record p.s` on the inputs, which it names a.in, b.in and c.in.
fn run_record(code: Str, inputs: [Str], options: Str = "-o p.profile") -> CommandResult {
  write_file("p.s", with_breaks(code))
  names = ["a.in", "b.in", "c.in"][..inputs.size]
  for at, numbers in inputs { write_file(names[at], numbers) }
  run_command("record p.s {names.join(" ")} {options}")
}

const sum: Str = embed "../examples/sum.s"

test "a recorded profile lays out a program that then takes the jumps that the report says"
    with scenarios {
  report = """
    function  taken jumps  after  change  hot bytes  after   change
    main               27     11  -59.3%         64     56   -12.5%
    complain            0      0       =         16      0  -100.0%
    note                0      0       =          8      8        =
    (total)            27     11  -59.3%         88     64   -27.3%

    """

  with_tool(() => {
    expect run_record(sum, ["1 2 3 16 ; one multiple of 16\n5\n", "7\t9\r\n0 11\r\n"])
      == CommandResult {
        stdout: "43\na.in: halt, blocks 25, taken jumps 19\n16\nb.in: halt, blocks 11, taken jumps 8\n",
      }

    expect run_command("p.s p.profile -o out.s") == CommandResult { stdout: report }
    expect run_command("record out.s a.in b.in -o out.profile") == CommandResult {
      stdout: "43\na.in: halt, blocks 25, taken jumps 7\n16\nb.in: halt, blocks 11, taken jumps 4\n",
    }
  })
}

test "a profile has every function and each block that was entered, and can be printed"
    with scenarios {
  code = "fn main/top:/  in r1/  call check/  call note/tally:/  addi r2, r2, 1/  jmp top/"
    + "unused:/  call elsewhere/  jmp top//fn note/start:/  ret//fn spare/start:/  jmp start//"
    + "fn check/start:/  bge r1, r0, ok/bad:/  halt/ok:/  ret/"
  counts = """
    fn main 2
      top: left 3
      tally: left 3
    fn note 3
    fn spare 0
    fn check 5
      start: bge 3 1

    """

  with_tool(() => {
    expect run_record(code, ["4 -1\n", ""], "--limit 12 -o /dev/stdout") == CommandResult {
      stdout: counts,
      stderr: "a.in: halt, blocks 8, taken jumps 2\nb.in: limit, blocks 12, taken jumps 4\n",
    }
  })
}

test "an empty block that's entered at the limit is listed, but not as having been left"
    with scenarios {
  with_tool(() => {
    expect run_record("fn main/a:/b:/c:/  halt/", [""], "--limit 2 -o p.profile")
      == CommandResult { stdout: "a.in: limit, blocks 2, taken jumps 0\n" }
    expect read_file("p.profile") == "fn main 1\n  a: left 1\n  b: left 0\n"
  })
}

test "each run starts afresh at the entry" with scenarios {
  code = "fn calc/start:/  load r5, r0/  out r5/  out r6/  in r1/  in r2/  div r3, r1, r2/  out r3/"
    + "  rem r3, r1, r2/  out r3/  add r6, r1, r2/  store r0, r6/  store r2, r1/  load r4, r0/"
    + "  out r4/  ret/"
  printed = "0\n0\n-3\n-1\n-5\na.in: ret, blocks 1, taken jumps 0\n"
    + "0\n0\n-9223372036854775808\n0\n9223372036854775807\nb.in: ret, blocks 1, taken jumps 0\n"
  with_tool(() => {
    expect run_record(code, ["-7 2\n", "-9223372036854775808 -1\n"], "--entry calc -o p.profile")
      == CommandResult { stdout: printed }
    expect read_file("p.profile") == "fn calc 2\n"
  })
}

const divide = "fn main/start:/  in r1/  out r1/  in r2/  div r3, r1, r2/  out r3/  halt/"

test "a fault ends the recording, after all that came before it is printed" with scenarios {
  printed = "9\n4\na.in: halt, blocks 1, taken jumps 0\n8\n"
  message = "hotpath: p.s:6:3: on b.in: division by 0\n"
  with_tool(() => {
    for out in ["p.profile", "counts"] {
      expect run_record(divide, ["9 2\n", "8\n", "6 3\n"], "-o {out}")
        == CommandResult { exit_code: 4, stdout: printed, stderr: message }
    }

    expect read_file("p.profile") is none and read_file("counts") == "fn f 1"
    expect run_command("record p.s a.in b.in c.in -o /dev/stdout")
      == CommandResult { exit_code: 4, stderr: printed + message }
  })
}

test "endless recursion is a fault" with scenarios {
  code =
    "fn main/start:/  li r1, 5/  out r1/  call again/  halt//fn again/start:/  call again/  ret/"
  with_tool(() => {
    expect run_record(code, [""]) == CommandResult {
      exit_code: 4,
      stdout: "5\n",
      stderr: "hotpath: p.s:10:3: on a.in: 1,000,000 calls are already waiting to return\n",
    }

    expect read_file("p.profile") is none
  })
}

test "a mistake in any file is refused before anything runs" with scenarios {
  message = "expected a space, a tab or the end of the line after this number"
  with_tool(() => {
    expect run_record(divide, ["9 2\n", "6 3\n4-2\n"])
      == CommandResult { exit_code: 1, stderr: "hotpath: b.in:2:1: {message}\n" }
    expect run_record("{divide}b:/  nop/", ["9 2\n"]) == CommandResult {
      exit_code: 1,
      stderr: "hotpath: p.s:10:3: there's no instruction called `nop`\n",
    }

    expect read_file("p.profile") is none
  })
}

test "a wrong command line is refused before anything runs" with scenarios {
  cases: List<(Str, Str)> = [
    ("--entry f -o counts", "p.s has no function called `f`"),
    ("--limit 0 -o counts", "--limit: has to be at least 1 (see --help)"),
    ("--limit 1e3 -o counts", "--limit has to be an integer (see --help)"),
    ("-o ./p.s", "the output would overwrite p.s"),
    ("-o a.in", "the output would overwrite a.in"),
    ("-o b.in", "the output would overwrite b.in"),
    ("x.in -o counts", "\"x.in\": no such file or folder"),
  ]

  with_tool(() => {
    for (options, message) in cases {
      expect run_record(divide, ["9 2", "6 3"], options)
        == CommandResult { exit_code: 2, stderr: "hotpath: {message}\n" }
      expect read_file("counts") == "fn f 1" and read_file("b.in") == "6 3"
    }

    for arguments in ["record p.s -o counts", "record p.s a.in", "p.s -o out.s"] {
      expect run_command(arguments).exit_code == 2
    }
  })
}

test "`record` is the command only as the first operand" with scenarios {
  with_tool(() => {
    write_file("record", program)
    expect run_command("./record counts -o out.s") == CommandResult { stdout: comparison }
    write_file("record", "fn f 1")
    expect run_command("in.s record -o out.s") == CommandResult { stdout: comparison }
  })
}

test "whatever fails, the profile is the old file or the whole new one" with scenarios {
  with_tool(() => {
    write_file("a.in", "")
    check_all_or_nothing("record in.s a.in a.in --entry f -o counts")
  })
}

test "an error path that ran once goes cold with `--rare 1`, and still works" with scenarios {
  counts = "fn main 1/  next: bne 1001 0/  check: bge 1000 1/  negative: left 1/"
    + "  classify: bne 938 62/fn complain 1/fn note 62/"
  report = """
    function  taken jumps  after  change  hot bytes  after   change
    main             3940   1003  -74.5%         64     48   -25.0%
    complain            0      0       =         16      0  -100.0%
    note                0      0       =          8      8        =
    (total)          3940   1003  -74.5%         88     56   -36.4%
    """

  with_tool(() => {
    _ = laid_out(sum, counts, report, "-o out.s --rare 1")
    write_file("a.in", "1 2 16 3 -4\n")
    expect run_command("record out.s a.in -o out.profile")
      == CommandResult { stdout: "-1\n-4\n-1\na.in: halt, blocks 24, taken jumps 7\n" }
  })
}

const get = "fn get/start:/  in r1/  bge r1, r0, sized/below:/  call warn/  li r1, 0/"
  + "sized:/  ble r1, r2, round/clip:/  mov r1, r2/  bne r2, r0, round/broken:/  halt/"
  + "round:/  beq r3, r0, done/up:/  addi r1, r1, 1/done:/  ret//fn warn/start:/  out r1/  ret/"

test "rare blocks keep their order among those that never ran, and what they call can stay hot"
    with scenarios {
  counts = "fn get 500/  start: bge 495 5/  sized: ble 497 3/  clip: bne 3 0/  round: beq 494 6/"
  written = "fn get/start:/  in r1/  blt r1, r0, below/sized:/  bgt r1, r2, clip/"
    + "round:/  bne r3, r0, up/done:/  ret/up:/  addi r1, r1, 1/  jmp done//"
    + "fn warn/start:/  out r1/  ret//cold//fn get/below:/  call warn/  li r1, 0/  jmp sized/"
    + "clip:/  mov r1, r2/  bne r2, r0, round/broken:/  halt//"
  report = """
    function  taken jumps  after  change  hot bytes  after  change
    get              1489     28  -98.1%         44     28  -36.4%
    warn                0      0       =          8      8       =
    (total)          1489     28  -98.1%         52     36  -30.8%
    """

  with_tool(() => {
    expect laid_out(get, counts, report, "-o out.s --rare 5") == written
  })
}

test "a function has no rare blocks if a branch that ran isn't listed" with scenarios {
  counts = "fn get 500/  start: bge 495 5/  sized: ble 497 3/  round: beq 494 6/"
  report = """
    function  taken jumps  after  change  hot bytes  after  change
    get              1486     25  -98.3%         44     52  +18.2%
    warn                0      0       =          8      8       =
    (total)          1486     25  -98.3%         52     60  +15.4%
    """

  with_tool(() => {
    expect laid_out(get, counts, report, "-o out.s --rare 5") == laid_out(get, counts, report)
  })
}

test "a block isn't rare if it was either reached or left too often" with scenarios {
  counts = "fn get 500/  start: bge 498 2/  below: left 9/  sized: ble 497 3/  clip: bne 4 0/"
    + "  round: beq 492 8/  up: left 1/fn warn 2/"
  report = """
    function  taken jumps  after  change  hot bytes  after   change
    get              1491     27  -98.2%         44     40    -9.1%
    warn                0      0       =          8      0  -100.0%
    (total)          1491     27  -98.2%         52     40   -23.1%
    """

  with_tool(() => {
    expect laid_out(get, counts, report, "-o out.s --rare 4").ends_with(
      "/cold//fn get/clip:/  mov r1, r2/  bne r2, r0, round/broken:/  halt//"
        + "fn warn/start:/  out r1/  ret//"
    )
  })
}

test "rare blocks move even if that saves fewer jumps" with scenarios {
  code = "fn main/start:/  in r1/test:/  beq r1, r0, finish/body:/  addi r1, r1, -1/  jmp step/"
    + "finish:/  out r2/  out r3/  halt/step:/  addi r2, r2, 1/  bge r2, r3, test/"
    + "wrap:/  li r2, 0/  jmp finish/"
  counts = "fn main 2/  start: left 2/  test: beq 0 100/  body: left 100/  step: bge 98 2/"
    + "  wrap: left 2/"
  report = """
    function  taken jumps  after  change  hot bytes  after  change
    main              200    102  -49.0%         44     24  -45.5%
    (total)           200    102  -49.0%         44     24  -45.5%
    """

  with_tool(() => {
    expect laid_out(code, counts, report, "-o out.s --rare 2")
      .ends_with("/cold//fn main/finish:/  out r2/  out r3/  halt/wrap:/  li r2, 0/  jmp finish//")
  })
}

test "a bad N, or `--rare` with `record`, is refused and nothing is written" with scenarios {
  too_low = "--rare: has to be at least 1"
  not_a_number = "--rare has to be an integer"
  misplaced = "--rare can't be used with `record`"
  cases: List<(Str, Str)> = [
    ("in.s counts -o other --rare 0", too_low),
    ("in.s counts -o other --rare -1", too_low),
    ("in.s counts -o other --rare 1.5", not_a_number),
    ("in.s counts -o other --rare few", not_a_number),
    ("record in.s a.in --entry f -o other --rare 2", misplaced),
    ("--rare 2 record in.s a.in --entry f -o other", misplaced),
  ]

  with_tool(() => {
    write_file("a.in", "3\n")
    for (arguments, message) in cases {
      expect run_command(arguments)
        == CommandResult { exit_code: 2, stderr: "hotpath: {message} (see --help)\n" }
      expect read_file("other") is none
    }
  })
}

const summing = "fn main/start:/  li r1, 0/next:/  in r2/  blt r2, r0, negative/"
  + "count:/  add r1, r1, r2/  bne r2, r0, next/finish:/  out r1/  halt/"

const negative = "negative:/  out r2/  li r1, -1/  jmp finish/"

test "an error path goes cold, or stays so, when the exit that it leads to can't" with scenarios {
  counts = "fn main 3/  start: left 3/  next: blt 2 3001/  count: bne 3000 1/  negative: left 2/"
  written = "{summing}/cold//fn main/{negative}/"
  stays = """
    function  taken jumps  after  change  hot bytes  after  change
    main             3004   3004       =         28     28       =
    (total)          3004   3004       =         28     28       =
    """

  moves = """
    function  taken jumps  after  change  hot bytes  after  change
    main             3004   3004       =         40     28  -30.0%
    (total)          3004   3004       =         40     28  -30.0%
    """

  with_tool(() => {
    for most in [2, 3, 100] {
      options = "-o out.s --rare {most}"
      expect laid_out("{summing}cold/fn main/{negative}", counts, stays, options) == written
      expect laid_out(summing + negative, counts, moves, options) == written
    }
  })
}

const signs = "fn main/start:/  in r1/  bge r1, r0, positive/negative:/  ret//"
  + "cold//fn main/positive:/  out r1/  ret//"

test "a rare block that's cold doesn't change places with a hot one" with scenarios {
  report = """
    function  taken jumps  after  change  hot bytes  after  change
    main                2      2       =         12     12       =
    (total)             2      2       =         12     12       =
    """

  with_tool(() => {
    expect laid_out(signs, "fn main 4/  start: bge 2 2/", report, "-o out.s --rare 2") == signs
  })
}

const countdown = "loop:/  addi r1, r1, -1/  bne r1, r0, loop/"
const laps = "fn main 1/  loop: bne 99 1/"

test "a rare block comes back if keeping it cold would add a jump" with scenarios {
  code = "fn main/start:/  in r1/{countdown}done:/  out r1/  ret//"
  report = """
    function  taken jumps  after  change  hot bytes  after  change
    main               99     99       =          0     20     new
    (total)            99     99       =          0     20     new
    """

  with_tool(() => {
    expect laid_out("cold/{code}", laps, report, "-o out.s --rare 1") == code
  })
}

test "a lone `ret` stays hot, since a jump in its place would save no byte" with scenarios {
  report = """
    function  taken jumps  after  change  hot bytes  after  change
    main              100     99   -1.0%         20     16  -20.0%
    (total)           100     99   -1.0%         20     16  -20.0%
    """

  with_tool(() => {
    code = "fn main/start:/  in r1/  jmp loop/{countdown}done:/  ret/"
    expect laid_out(code, laps, report, "-o out.s --rare 1") == laid_out(code, laps, report)
  })
}

test "a lone `ret` that's already cold stays so" with scenarios {
  code = "fn main/start:/  in r1/{countdown}  jmp done//cold//fn main/done:/  ret//"
  report = """
    function  taken jumps  after  change  hot bytes  after  change
    main              100    100       =         16     16       =
    (total)           100    100       =         16     16       =
    """

  with_tool(() => {
    expect laid_out(code, laps, report, "-o out.s --rare 1") == code
  })
}

test "a profile that lists no function is refused, and the output is left alone" with scenarios {
  with_tool(() => {
    for counts in ["", "; no counts//", "/ \t\r/;fn main 1", "\u{feff}"] {
      expect_refusal(signs, counts, "1:1: this profile lists no function")
    }
  })
}

test "a function that's listed with 0 goes cold" with scenarios {
  report = """
    function  taken jumps  after  change  hot bytes  after   change
    main                0      0       =         12      0  -100.0%
    (total)             0      0       =         12      0  -100.0%
    """

  with_tool(() => {
    expect laid_out(signs, "fn main 0/", report).starts_with("cold/")
  })
}

test "a program with no functions may have an empty profile" with scenarios {
  report = """
    function  taken jumps  after  change  hot bytes  after  change
    (total)             0      0       =          0      0       =
    """

  with_tool(() => { expect laid_out("; nothing/", "", report) == "" })
}

test "a block keeps its comments, a cold one that ran comes back, and the program can be printed"
    with scenarios {
  code = "; clamp/fn main/start:  ; read one/  in r1  ; may be negative/"
    + "  bge r1, r0, fine  ; dropped/bad:/  call die/after:/  out r0/  ret//"
    + "fn die/start:/  halt//cold//fn main/fine:/  out r1/  ret/"
  written = "fn main/start:  ; read one/  in r1  ; may be negative/  blt r1, r0, bad/"
    + "fine:/  out r1/  ret/bad:/  call die/  jmp after//"
    + "fn die/start:/  halt//cold//fn main/after:/  out r0/  ret//"
  report = """
    function  taken jumps  after  change  hot bytes  after  change
    main                9      1  -88.9%         20     24  +20.0%
    die                 0      0       =          4      4       =
    (total)             9      1  -88.9%         24     28  +16.7%

    """

  with_tool(() => {
    write_file("p.s", with_breaks(code))
    write_file("p.profile", "fn main 10\n  start: blt 1 9\nfn die 1\n")
    expect run_command("p.s p.profile -o /dev/stdout")
      == CommandResult { stdout: with_breaks(written), stderr: report }
  })
}

test "the function where the runs start goes cold if the profile leaves it out" with scenarios {
  main_function = "fn main/again:/  call step/  bne r1, r0, again/done:/  halt//"
  step = "fn step/start:/  in r1/  ret//"
  report = """
    function  taken jumps  after  change  hot bytes  after   change
    main                0      0       =         12      0  -100.0%
    step                0      0       =          8      8        =
    (total)             0      0       =         20      8   -60.0%
    """

  with_tool(() => {
    expect laid_out(main_function + step, "fn step 50/", report) == "{step}cold//{main_function}"
  })
}

test "the cheaper of two rare blocks moves, and a second pass leaves it so" with scenarios {
  loops = "one:/  addi r1, r1, -1/  bne r1, r0, one/between:/  out r1/  in r1/"
    + "two:/  addi r1, r1, -1/  bne r1, r0, two/"
  done = "done:/  out r1/  out r2/  ret/"
  counts = "fn main 4/  start: left 4/  one: bne 90 4/  between: left 4/  two: bne 90 4/"
  written = "fn main/start:/  in r1/{loops}  jmp done//cold//fn main/{done}/"
  report = """
    function  taken jumps  after  change  hot bytes  after  change
    main              184    184       =         44     32  -27.3%
    (total)           184    184       =         44     32  -27.3%
    """

  with_tool(() => {
    code = "fn main/start:/  in r1/  jmp one/{loops}{done}"
    expect laid_out(code, counts, report, "-o out.s --rare 4") == written
    again = run_command("out.s p.profile -o /dev/stdout --rare 4")
    expect again.exit_code == 0 and again.stdout == with_breaks(written)
  })
}

test "a block that would run on out of the hot area is refused" with scenarios {
  with_tool(() => {
    write_file("p.s", "fn f\nstart:\n  in r1\n  beq r1, r0, start\n\ncold\n\nfn f\ndone:\n  halt\n")
    expect run_command("p.s counts -o out.s") == CommandResult {
      exit_code: 1,
      stderr: "hotpath: p.s:2:1: `start` can run off the end of `f`\n",
    }

    expect read_file("out.s") == "old"
  })
}

test "a call of a function that the program lacks is a fault, once a run gets to it"
    with scenarios {
  code = "fn main/start:/  in r1/  out r1/  bge r1, r0, done/bad:/  call elsewhere/done:/  ret/"
  with_tool(() => {
    expect run_record(code, ["5\n", "-5\n"]) == CommandResult {
      exit_code: 4,
      stdout: "5\na.in: ret, blocks 2, taken jumps 1\n-5\n",
      stderr: "hotpath: p.s:7:3: on b.in: the program has no function called `elsewhere`\n",
    }

    expect read_file("p.profile") is none
  })
}
