// These tests run the command that records a profile.
import server/scenarios { CommandResult, check_all_or_nothing, read_file, run_command, write_file }
import ../tool { run_record, with_tool }

// It writes the first number that it reads, and then that divided by the second.
const dividing = "fn main/start:/  in r1/  out r1/  in r2/  div r3, r1, r2/  out r3/  halt/"

// ## The runs and their profile

test "a profile has every function and each block that was entered, and can be printed"
    with scenarios {
  code = "fn main/top:/  in r1/  call check/  call note/tally:/  addi r2, r2, 1/  jmp top/"
    + "unused:/  call elsewhere/  jmp top//fn note/start:/  ret//fn spare/start:/  jmp start//"
    + "fn check/start:/  bge r1, r0, ok/bad:/  halt/ok:/  ret/"
  counts = """
    fn main 2
      top: left 3
      tally: left 3
    fn note 3
    fn spare 0
    fn check 5
      start: bge 3 1

    """

  with_tool(() => {
    expect run_record(code, ["4 -1\n", ""], "--limit 12 -o /dev/stdout") == CommandResult {
      stdout: counts,
      stderr: "a.in: halt, blocks 8, taken jumps 2\nb.in: limit, blocks 12, taken jumps 4\n",
    }
  })
}

test "an empty block that's entered at the limit is listed, but not as having been left"
    with scenarios {
  with_tool(() => {
    expect run_record("fn main/a:/b:/c:/  halt/", [""], "--limit 2 -o p.profile")
      == CommandResult { stdout: "a.in: limit, blocks 2, taken jumps 0\n" }
    expect read_file("p.profile") == "fn main 1\n  a: left 1\n  b: left 0\n"
  })
}

test "each run starts afresh at the entry" with scenarios {
  code = "fn calc/start:/  load r5, r0/  out r5/  out r6/  in r1/  in r2/  div r3, r1, r2/  out r3/"
    + "  rem r3, r1, r2/  out r3/  add r6, r1, r2/  store r0, r6/  store r2, r1/  load r4, r0/"
    + "  out r4/  ret/"
  printed = "0\n0\n-3\n-1\n-5\na.in: ret, blocks 1, taken jumps 0\n"
    + "0\n0\n-9223372036854775808\n0\n9223372036854775807\nb.in: ret, blocks 1, taken jumps 0\n"
  with_tool(() => {
    expect run_record(code, ["-7 2\n", "-9223372036854775808 -1\n"], "--entry calc -o p.profile")
      == CommandResult { stdout: printed }
    expect read_file("p.profile") == "fn calc 2\n"
  })
}

test "whatever fails, the profile is the old file or the whole new one" with scenarios {
  with_tool(() => {
    write_file("a.in", "")
    check_all_or_nothing("record in.s a.in a.in --entry f -o counts")
  })
}

// ## Faults

test "a fault ends the recording, after all that came before it is printed" with scenarios {
  printed = "9\n4\na.in: halt, blocks 1, taken jumps 0\n8\n"
  message = "hotpath: p.s:6:3: on b.in: division by 0\n"
  with_tool(() => {
    for out in ["p.profile", "counts"] {
      expect run_record(dividing, ["9 2\n", "8\n", "6 3\n"], "-o {out}")
        == CommandResult { exit_code: 4, stdout: printed, stderr: message }
    }

    expect read_file("p.profile") is none and read_file("counts") == "fn f 1"
    expect run_command("record p.s a.in b.in c.in -o /dev/stdout")
      == CommandResult { exit_code: 4, stderr: printed + message }
  })
}

test "a call of a function that the program lacks is a fault, once a run gets to it"
    with scenarios {
  code = "fn main/start:/  in r1/  out r1/  bge r1, r0, done/bad:/  call elsewhere/done:/  ret/"
  with_tool(() => {
    expect run_record(code, ["5\n", "-5\n"]) == CommandResult {
      exit_code: 4,
      stdout: "5\na.in: ret, blocks 2, taken jumps 1\n-5\n",
      stderr: "hotpath: p.s:7:3: on b.in: the program has no function called `elsewhere`\n",
    }

    expect read_file("p.profile") is none
  })
}

test "endless recursion is a fault" with scenarios {
  code =
    "fn main/start:/  li r1, 5/  out r1/  call again/  halt//fn again/start:/  call again/  ret/"
  with_tool(() => {
    expect run_record(code, [""]) == CommandResult {
      exit_code: 4,
      stdout: "5\n",
      stderr: "hotpath: p.s:10:3: on a.in: 1,000,000 calls are already waiting to return\n",
    }

    expect read_file("p.profile") is none
  })
}

// ## Refusals

test "a mistake in any file is refused before anything runs" with scenarios {
  message = "expected a space, a tab or the end of the line after this number"
  with_tool(() => {
    expect run_record(dividing, ["9 2\n", "6 3\n4-2\n"])
      == CommandResult { exit_code: 1, stderr: "hotpath: b.in:2:1: {message}\n" }
    expect run_record("{dividing}b:/  nop/", ["9 2\n"]) == CommandResult {
      exit_code: 1,
      stderr: "hotpath: p.s:10:3: there's no instruction called `nop`\n",
    }

    expect read_file("p.profile") is none
  })
}

test "a wrong command line is refused before anything runs" with scenarios {
  cases: List<(Str, Str)> = [
    ("--entry f -o counts", "p.s has no function called `f`"),
    ("--limit 0 -o counts", "--limit: has to be at least 1 (see --help)"),
    ("--limit 1e3 -o counts", "--limit has to be an integer (see --help)"),
    ("-o ./p.s", "the output would overwrite p.s"),
    ("-o a.in", "the output would overwrite a.in"),
    ("-o b.in", "the output would overwrite b.in"),
    ("x.in -o counts", "\"x.in\": no such file or folder"),
  ]

  with_tool(() => {
    for (options, message) in cases {
      expect run_record(dividing, ["9 2", "6 3"], options)
        == CommandResult { exit_code: 2, stderr: "hotpath: {message}\n" }
      expect read_file("counts") == "fn f 1" and read_file("b.in") == "6 3"
    }

    for arguments in ["record p.s -o counts", "record p.s a.in", "p.s -o out.s"] {
      expect run_command(arguments).exit_code == 2
    }
  })
}
