// These tests run the real main on a simulated machine.
import server/scenarios { CommandResult, run_command, write_file }

fn with_tool(scene: fn()) { scenarios.run(main, autostart: false, scene) }

test "a mistake in the program is reported with its place" with scenarios {
  with_tool(() => {
    write_file("bad.s", "fn f\na:\n  jmp b\n")
    expect run_command("bad.s")
      == CommandResult { exit_code: 1, stderr: "hotpath: bad.s:3:7: `f` has no block called `b`\n" }
  })
}
