// These tests run the real main. Each command's own tests are beside it, in commands/.
import server/scenarios { CommandResult, read_file, run_command, write_file }
import ./tool { laid_out, run_record, tiny_program, tiny_report, with_tool }

const sum_example: Str = embed "../examples/sum.s"

// ## Choosing the command

test "`record` is the command only as the first operand" with scenarios {
  with_tool(() => {
    write_file("record", tiny_program)
    expect run_command("./record counts -o out.s") == CommandResult { stdout: tiny_report }
    write_file("record", "fn f 1")
    expect run_command("in.s record -o out.s") == CommandResult { stdout: tiny_report }
  })
}

test "a bad N, or `--rare` with `record`, is refused and nothing is written" with scenarios {
  too_low = "--rare: has to be at least 1"
  not_a_number = "--rare has to be an integer"
  misplaced = "--rare can't be used with `record`"
  cases: List<(Str, Str)> = [
    ("in.s counts -o other --rare 0", too_low),
    ("in.s counts -o other --rare -1", too_low),
    ("in.s counts -o other --rare 1.5", not_a_number),
    ("in.s counts -o other --rare few", not_a_number),
    ("record in.s a.in --entry f -o other --rare 2", misplaced),
    ("--rare 2 record in.s a.in --entry f -o other", misplaced),
  ]

  with_tool(() => {
    write_file("a.in", "3\n")
    for (arguments, message) in cases {
      expect run_command(arguments)
        == CommandResult { exit_code: 2, stderr: "hotpath: {message} (see --help)\n" }
      expect read_file("other") is none
    }
  })
}

// ## Both commands together

test "a recorded profile lays out a program that then takes the jumps that the report says"
    with scenarios {
  report = """
    function  taken jumps  after  change  hot bytes  after   change
    main               27     11  -59.3%         64     56   -12.5%
    complain            0      0       =         16      0  -100.0%
    note                0      0       =          8      8        =
    (total)            27     11  -59.3%         88     64   -27.3%

    """

  with_tool(() => {
    expect run_record(sum_example, ["1 2 3 16 ; one multiple of 16\n5\n", "7\t9\r\n0 11\r\n"])
      == CommandResult {
        stdout: "43\na.in: halt, blocks 25, taken jumps 19\n16\nb.in: halt, blocks 11, taken jumps 8\n",
      }

    expect run_command("p.s p.profile -o out.s") == CommandResult { stdout: report }
    expect run_command("record out.s a.in b.in -o out.profile") == CommandResult {
      stdout: "43\na.in: halt, blocks 25, taken jumps 7\n16\nb.in: halt, blocks 11, taken jumps 4\n",
    }
  })
}

test "an error path that ran once goes cold with `--rare 1`, and still works" with scenarios {
  counts = "fn main 1/  next: bne 1001 0/  check: bge 1000 1/  negative: left 1/"
    + "  classify: bne 938 62/fn complain 1/fn note 62/"
  report = """
    function  taken jumps  after  change  hot bytes  after   change
    main             3940   1003  -74.5%         64     48   -25.0%
    complain            0      0       =         16      0  -100.0%
    note                0      0       =          8      8        =
    (total)          3940   1003  -74.5%         88     56   -36.4%
    """

  with_tool(() => {
    _ = laid_out(sum_example, counts, report, "-o out.s --rare 1")
    write_file("a.in", "1 2 16 3 -4\n")
    expect run_command("record out.s a.in -o out.profile")
      == CommandResult { stdout: "-1\n-4\n-1\na.in: halt, blocks 24, taken jumps 7\n" }
  })
}
