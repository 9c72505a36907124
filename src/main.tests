// These tests run the real main on a simulated machine.
import server/scenarios { CommandResult, check_all_or_nothing, read_file, run_command, write_file }

const program = "fn f\na:\n  ret\n\n"

fn with_tool(scene: fn()) {
  scenarios.run(main, autostart: false, files: [("in.s", program), ("out.s", "old")], scene)
}

test "the program is written to the output" with scenarios {
  with_tool(() => {
    expect run_command("in.s -o out.s") == CommandResult {}
    expect read_file("out.s") == program
  })
}

test "a mistake is reported with its place, and nothing is written" with scenarios {
  with_tool(() => {
    write_file("bad.s", "fn f\na:\n  jmp b\n")
    expect run_command("bad.s -o out.s")
      == CommandResult { exit_code: 1, stderr: "hotpath: bad.s:3:7: `f` has no block called `b`\n" }
    expect read_file("out.s") == "old"
  })
}

test "an input is never overwritten" with scenarios {
  with_tool(() => {
    expect run_command("in.s -o ./in.s")
      == CommandResult { exit_code: 2, stderr: "hotpath: the output would overwrite in.s\n" }
  })
}

test "a file that can't be read or written is named" with scenarios {
  with_tool(() => {
    expect run_command("x.s -o out.s")
      == CommandResult { exit_code: 2, stderr: "hotpath: \"x.s\": no such file or folder\n" }
    expect run_command("in.s -o x/out.s")
      == CommandResult { exit_code: 3, stderr: "hotpath: \"x/out.s\": no such file or folder\n" }
  })
}

test "whatever fails, the output is the old file or the whole new one" with scenarios {
  with_tool(() => check_all_or_nothing("in.s -o out.s"))
}
