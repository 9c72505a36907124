// These tests run the command that lays out. Those of which rare blocks move are in split.tests.
import server/scenarios { CommandResult, check_all_or_nothing, read_file, run_command, write_file }
import ../shorthand { with_breaks }
import ../tool { laid_out, partly_cold, tiny_program, tiny_report, with_tool }

// `main` calls `check`, which may halt, and then jumps.
const calls_check = "fn main/a:/  in r1/  beq r1, r0, c/b:/  call check/  jmp d/c:/d:/  halt/"
const halts_in_a_call = calls_check + "fn check/a:/  beq r1, r0, ok/stop:/  halt/ok:/  ret/"

// The second branch leads to a block for each sign.
const block_for_each_sign = "pos:/  out r2/  ret/neg:/  out r0/  ret/"

const two_branches = "fn main/a:/  in r1/  beq r1, r0, b/rare:/  out r1/"
  + "b:/  in r2/  blt r2, r0, neg/{block_for_each_sign}"

// `get` reads a number, and has a block to mend it if it's too low, too high or to be rounded up.
const clamping = "fn get/start:/  in r1/  bge r1, r0, sized/below:/  call warn/  li r1, 0/"
  + "sized:/  ble r1, r2, round/clip:/  mov r1, r2/  bne r2, r0, round/broken:/  halt/"
  + "round:/  beq r3, r0, done/up:/  addi r1, r1, 1/done:/  ret//fn warn/start:/  out r1/  ret/"

// Expects the profile to be refused with this message, and the output to be left alone.
fn expect_refusal(code: Str, counts: Str, message: Str) {
  write_file("p.s", with_breaks(code))
  write_file("p.profile", with_breaks(counts))
  expect run_command("p.s p.profile -o out.s")
    == CommandResult { exit_code: 1, stderr: "hotpath: p.profile:{message}\n" }
  expect read_file("out.s") == "old"
}

// ## Files and streams

test "the program is written to the output, and the comparison is printed" with scenarios {
  with_tool(() => {
    expect run_command("in.s counts -o out.s") == CommandResult { stdout: tiny_report }
    expect read_file("out.s") == tiny_program
  })
}

test "a block keeps its comments, a cold one that ran comes back, and the program can be printed"
    with scenarios {
  code = "; clamp/fn main/start:  ; read one/  in r1  ; may be negative/"
    + "  bge r1, r0, fine  ; dropped/bad:/  call die/after:/  out r0/  ret//"
    + "fn die/start:/  halt//cold//fn main/fine:/  out r1/  ret/"
  written = "fn main/start:  ; read one/  in r1  ; may be negative/  blt r1, r0, bad/"
    + "fine:/  out r1/  ret/bad:/  call die/  jmp after//"
    + "fn die/start:/  halt//cold//fn main/after:/  out r0/  ret//"
  report = """
    function  taken jumps  after  change  hot bytes  after  change
    main                9      1  -88.9%         20     24  +20.0%
    die                 0      0       =          4      4       =
    (total)             9      1  -88.9%         24     28  +16.7%

    """

  with_tool(() => {
    write_file("p.s", with_breaks(code))
    write_file("p.profile", "fn main 10\n  start: blt 1 9\nfn die 1\n")
    expect run_command("p.s p.profile -o /dev/stdout")
      == CommandResult { stdout: with_breaks(written), stderr: report }
  })
}

test "an input is never overwritten" with scenarios {
  with_tool(() => {
    expect run_command("in.s counts -o ./in.s")
      == CommandResult { exit_code: 2, stderr: "hotpath: the output would overwrite in.s\n" }
    expect run_command("in.s counts -o counts")
      == CommandResult { exit_code: 2, stderr: "hotpath: the output would overwrite counts\n" }
    expect run_command("in.s counts -o ./counts")
      == CommandResult { exit_code: 2, stderr: "hotpath: the output would overwrite counts\n" }
    expect read_file("in.s") == tiny_program and read_file("counts") == "fn f 1"
  })
}

test "a file that can't be read or written is named" with scenarios {
  with_tool(() => {
    expect run_command("x.s counts -o out.s")
      == CommandResult { exit_code: 2, stderr: "hotpath: \"x.s\": no such file or folder\n" }
    expect run_command("in.s counts -o x/out.s")
      == CommandResult { exit_code: 3, stderr: "hotpath: \"x/out.s\": no such file or folder\n" }
  })
}

test "whatever fails, the output is the old file or the whole new one" with scenarios {
  with_tool(() => check_all_or_nothing("in.s counts -o out.s"))
}

// ## Mistakes in the program or the profile

test "a mistake is reported with its place, and nothing is written" with scenarios {
  with_tool(() => {
    write_file("bad.s", "fn f\na:\n  jmp b\n")
    expect run_command("bad.s counts -o out.s")
      == CommandResult { exit_code: 1, stderr: "hotpath: bad.s:3:7: `f` has no block called `b`\n" }
    write_file("bad", "fn f 1\nfn g 1\n")
    expect run_command("in.s bad -o out.s") == CommandResult {
      exit_code: 1,
      stderr: "hotpath: bad:2:4: the program has no function called `g`\n",
    }

    expect read_file("out.s") == "old"
  })
}

test "a block that would run on out of the hot area is refused" with scenarios {
  with_tool(() => {
    write_file("p.s", "fn f\nstart:\n  in r1\n  beq r1, r0, start\n\ncold\n\nfn f\ndone:\n  halt\n")
    expect run_command("p.s counts -o out.s") == CommandResult {
      exit_code: 1,
      stderr: "hotpath: p.s:2:1: `start` can run off the end of `f`\n",
    }

    expect read_file("out.s") == "old"
  })
}

test "a file whose lines end in a lone CR is refused, and isn't taken for one comment"
    with scenarios {
  with_tool(() => {
    message = "a CR has to be followed by an LF\n"
    write_file("cr.s", "; f\rfn f\ra:\r  ret\r")
    write_file("cr", "; f\rfn f 1\r")
    expect run_command("cr.s cr -o out.s")
      == CommandResult { exit_code: 1, stderr: "hotpath: cr.s:1:4: {message}" }
    expect run_command("in.s cr -o out.s")
      == CommandResult { exit_code: 1, stderr: "hotpath: cr:1:4: {message}" }
    expect read_file("out.s") == "old"
  })
}

test "`left` is refused for a block with a branch, and for one that's listed already"
    with scenarios {
  with_tool(() => {
    expect_refusal(halts_in_a_call, "fn main 100/  a: left 100/", "2:6: `a` branches by `beq`")
    expect_refusal(
      halts_in_a_call,
      "fn main 100/  b: left 0/  b: left 0/",
      "3:3: `b` is listed twice",
    )
  })
}

test "a count that has no space before it is refused" with scenarios {
  with_tool(() => {
    message = "2:14: expected a space or a tab before this count"
    expect_refusal(halts_in_a_call, "fn main 1000/  a: beq 1000-0/", message)
  })
}

test "a profile that lists no function is refused, and the output is left alone" with scenarios {
  with_tool(() => {
    for counts in ["", "; no counts//", "/ \t\r/;fn main 1", "\u{feff}"] {
      expect_refusal(partly_cold, counts, "1:1: this profile lists no function")
    }
  })
}

test "a program with no functions may have an empty profile" with scenarios {
  report = """
    function  taken jumps  after  change  hot bytes  after  change
    (total)             0      0       =          0      0       =
    """

  with_tool(() => { expect laid_out("; nothing/", "", report) == "" })
}

// ## Calls that halt, and loops with no branch

test "a jump after a call that halted every time costs nothing, so none is added to save it"
    with scenarios {
  counts = "fn main 100/  a: beq 40 60/  b: left 0/fn check 60/  a: beq 0 60/"
  report = """
    function  taken jumps  after  change  hot bytes  after  change
    main               40     40       =         20     20       =
    check               0      0       =         12      8  -33.3%
    (total)            40     40       =         32     28  -12.5%
    """

  with_tool(() => {
    expect laid_out(halts_in_a_call, counts, report)
      == "{calls_check}/fn check/a:/  beq r1, r0, ok/stop:/  halt//cold//fn check/ok:/  ret//"
  })
}

test "the laps of a loop with no branch can be counted" with scenarios {
  looping = "fn main/again:/  call step/back:/  out r1/  jmp again/"
  step = "fn step/a:/  in r1/  beq r1, r0, stop/b:/  ret/stop:/  halt/"
  counts = "fn main 1/  again: left 999/fn step 1000/  a: beq 1 999/"
  report = """
    function  taken jumps  after  change  hot bytes  after  change
    main              999    999       =         12     12       =
    step                1      1       =         16     16       =
    (total)          1000   1000       =         28     28       =
    """

  with_tool(() => {
    expect laid_out(looping + step, counts, report) == "{looping}/{step}/"
  })
}

// ## What a profile leaves out, or lists with 0

test "both ways of a branch that ran but isn't listed stay hot, and join the chains"
    with scenarios {
  report = """
    function  taken jumps  after  change  hot bytes  after  change
    main               99      2  -98.0%         36     40  +11.1%
    (total)            99      2  -98.0%         36     40  +11.1%
    """

  with_tool(() => {
    expect laid_out(two_branches, "fn main 100/  a: beq 99 1/", report)
      == "fn main/a:/  in r1/  bne r1, r0, rare/b:/  in r2/  blt r2, r0, neg/pos:/  out r2/  ret/"
        + "rare:/  out r1/  jmp b/neg:/  out r0/  ret//"
  })
}

test "both ways of a branch that's listed with 0 go cold" with scenarios {
  report = """
    function  taken jumps  after  change  hot bytes  after  change
    main               99      2  -98.0%         36     28  -22.2%
    (total)            99      2  -98.0%         36     28  -22.2%
    """

  with_tool(() => {
    expect laid_out(two_branches, "fn main 100/  a: beq 99 1/  b: blt 0 0/", report)
      .ends_with("/cold//fn main/{block_for_each_sign}/")
  })
}

test "an unlisted function stays hot if a block that ran calls it" with scenarios {
  caller = "fn main/a:/  call f/  call quiet/  call die/  call late/  ret/"
  f = "fn f/a:/  beq r1, r0, c/b:/  call g/c:/  ret/"
  g = "fn g/a:/  ret/"
  quiet = "fn quiet/a:/  ret/"
  die = "fn die/a:/  halt/"
  late = "fn late/a:/  ret/"
  report = """
    function  taken jumps  after  change  hot bytes  after   change
    main                0      0       =         20     20        =
    f                   0      0       =         12     12        =
    g                   0      0       =          4      4        =
    quiet               0      0       =          4      0  -100.0%
    die                 0      0       =          4      4        =
    late                0      0       =          4      0  -100.0%
    (total)             0      0       =         48     40   -16.7%
    """

  with_tool(() => {
    expect laid_out(caller + f + g + quiet + die + late, "fn main 1/fn quiet 0/", report)
      == "{caller}/{f}/{g}/{die}/cold//{quiet}/{late}/"
  })
}

test "the function where the runs start goes cold if the profile leaves it out" with scenarios {
  main_function = "fn main/again:/  call step/  bne r1, r0, again/done:/  halt//"
  step = "fn step/start:/  in r1/  ret//"
  report = """
    function  taken jumps  after  change  hot bytes  after   change
    main                0      0       =         12      0  -100.0%
    step                0      0       =          8      8        =
    (total)             0      0       =         20      8   -60.0%
    """

  with_tool(() => {
    expect laid_out(main_function + step, "fn step 50/", report) == "{step}cold//{main_function}"
  })
}

test "a function that's listed with 0 goes cold" with scenarios {
  report = """
    function  taken jumps  after  change  hot bytes  after   change
    main                0      0       =         12      0  -100.0%
    (total)             0      0       =         12      0  -100.0%
    """

  with_tool(() => {
    expect laid_out(partly_cold, "fn main 0/", report).starts_with("cold/")
  })
}

// ## Which blocks count as rare

test "rare blocks keep their order among those that never ran, and what they call can stay hot"
    with scenarios {
  counts = "fn get 500/  start: bge 495 5/  sized: ble 497 3/  clip: bne 3 0/  round: beq 494 6/"
  written = "fn get/start:/  in r1/  blt r1, r0, below/sized:/  bgt r1, r2, clip/"
    + "round:/  bne r3, r0, up/done:/  ret/up:/  addi r1, r1, 1/  jmp done//"
    + "fn warn/start:/  out r1/  ret//cold//fn get/below:/  call warn/  li r1, 0/  jmp sized/"
    + "clip:/  mov r1, r2/  bne r2, r0, round/broken:/  halt//"
  report = """
    function  taken jumps  after  change  hot bytes  after  change
    get              1489     28  -98.1%         44     28  -36.4%
    warn                0      0       =          8      8       =
    (total)          1489     28  -98.1%         52     36  -30.8%
    """

  with_tool(() => {
    expect laid_out(clamping, counts, report, "-o out.s --rare 5") == written
  })
}

test "a function has no rare blocks if a branch that ran isn't listed" with scenarios {
  counts = "fn get 500/  start: bge 495 5/  sized: ble 497 3/  round: beq 494 6/"
  report = """
    function  taken jumps  after  change  hot bytes  after  change
    get              1486     25  -98.3%         44     52  +18.2%
    warn                0      0       =          8      8       =
    (total)          1486     25  -98.3%         52     60  +15.4%
    """

  with_tool(() => {
    expect laid_out(clamping, counts, report, "-o out.s --rare 5")
      == laid_out(clamping, counts, report)
  })
}

test "a block isn't rare if it was either reached or left too often" with scenarios {
  counts = "fn get 500/  start: bge 498 2/  below: left 9/  sized: ble 497 3/  clip: bne 4 0/"
    + "  round: beq 492 8/  up: left 1/fn warn 2/"
  report = """
    function  taken jumps  after  change  hot bytes  after   change
    get              1491     27  -98.2%         44     40    -9.1%
    warn                0      0       =          8      0  -100.0%
    (total)          1491     27  -98.2%         52     40   -23.1%
    """

  with_tool(() => {
    expect laid_out(clamping, counts, report, "-o out.s --rare 4").ends_with(
      "/cold//fn get/clip:/  mov r1, r2/  bne r2, r0, round/broken:/  halt//"
        + "fn warn/start:/  out r1/  ret//"
    )
  })
}
