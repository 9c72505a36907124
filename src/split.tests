// These tests are of which rare blocks go to the cold area.
import server/scenarios { run_command }
import ./shorthand { with_breaks }
import ./tool { laid_out, partly_cold, with_tool }

// A busy loop for `main`, and the profile of one call. What's before and after it is rare.
const countdown = "loop:/  addi r1, r1, -1/  bne r1, r0, loop/"
const countdown_counts = "fn main 1/  loop: bne 99 1/"

test "rare blocks move even if that saves fewer jumps" with scenarios {
  code = "fn main/start:/  in r1/test:/  beq r1, r0, finish/body:/  addi r1, r1, -1/  jmp step/"
    + "finish:/  out r2/  out r3/  halt/step:/  addi r2, r2, 1/  bge r2, r3, test/"
    + "wrap:/  li r2, 0/  jmp finish/"
  counts = "fn main 2/  start: left 2/  test: beq 0 100/  body: left 100/  step: bge 98 2/"
    + "  wrap: left 2/"
  report = """
    function  taken jumps  after  change  hot bytes  after  change
    main              200    102  -49.0%         44     24  -45.5%
    (total)           200    102  -49.0%         44     24  -45.5%
    """

  with_tool(() => {
    expect laid_out(code, counts, report, "-o out.s --rare 2")
      .ends_with("/cold//fn main/finish:/  out r2/  out r3/  halt/wrap:/  li r2, 0/  jmp finish//")
  })
}

test "an error path goes cold, or stays so, when the exit that it leads to can't" with scenarios {
  summing = "fn main/start:/  li r1, 0/next:/  in r2/  blt r2, r0, negative/"
    + "count:/  add r1, r1, r2/  bne r2, r0, next/finish:/  out r1/  halt/"
  negative = "negative:/  out r2/  li r1, -1/  jmp finish/"
  counts = "fn main 3/  start: left 3/  next: blt 2 3001/  count: bne 3000 1/  negative: left 2/"
  written = "{summing}/cold//fn main/{negative}/"
  stays = """
    function  taken jumps  after  change  hot bytes  after  change
    main             3004   3004       =         28     28       =
    (total)          3004   3004       =         28     28       =
    """

  moves = """
    function  taken jumps  after  change  hot bytes  after  change
    main             3004   3004       =         40     28  -30.0%
    (total)          3004   3004       =         40     28  -30.0%
    """

  with_tool(() => {
    for most in [2, 3, 100] {
      options = "-o out.s --rare {most}"
      expect laid_out("{summing}cold/fn main/{negative}", counts, stays, options) == written
      expect laid_out(summing + negative, counts, moves, options) == written
    }
  })
}

test "a rare block that's cold doesn't change places with a hot one" with scenarios {
  report = """
    function  taken jumps  after  change  hot bytes  after  change
    main                2      2       =         12     12       =
    (total)             2      2       =         12     12       =
    """

  with_tool(() => {
    counts = "fn main 4/  start: bge 2 2/"
    expect laid_out(partly_cold, counts, report, "-o out.s --rare 2") == partly_cold
  })
}

test "a rare block comes back if keeping it cold would add a jump" with scenarios {
  code = "fn main/start:/  in r1/{countdown}done:/  out r1/  ret//"
  report = """
    function  taken jumps  after  change  hot bytes  after  change
    main               99     99       =          0     20     new
    (total)            99     99       =          0     20     new
    """

  with_tool(() => {
    expect laid_out("cold/{code}", countdown_counts, report, "-o out.s --rare 1") == code
  })
}

test "a lone `ret` stays hot, since a jump in its place would save no byte" with scenarios {
  report = """
    function  taken jumps  after  change  hot bytes  after  change
    main              100     99   -1.0%         20     16  -20.0%
    (total)           100     99   -1.0%         20     16  -20.0%
    """

  with_tool(() => {
    code = "fn main/start:/  in r1/  jmp loop/{countdown}done:/  ret/"
    expect laid_out(code, countdown_counts, report, "-o out.s --rare 1")
      == laid_out(code, countdown_counts, report)
  })
}

test "a lone `ret` that's already cold stays so" with scenarios {
  code = "fn main/start:/  in r1/{countdown}  jmp done//cold//fn main/done:/  ret//"
  report = """
    function  taken jumps  after  change  hot bytes  after  change
    main              100    100       =         16     16       =
    (total)           100    100       =         16     16       =
    """

  with_tool(() => {
    expect laid_out(code, countdown_counts, report, "-o out.s --rare 1") == code
  })
}

test "the cheaper of two rare blocks moves, and a second pass leaves it so" with scenarios {
  loops = "one:/  addi r1, r1, -1/  bne r1, r0, one/between:/  out r1/  in r1/"
    + "two:/  addi r1, r1, -1/  bne r1, r0, two/"
  done = "done:/  out r1/  out r2/  ret/"
  counts = "fn main 4/  start: left 4/  one: bne 90 4/  between: left 4/  two: bne 90 4/"
  written = "fn main/start:/  in r1/{loops}  jmp done//cold//fn main/{done}/"
  report = """
    function  taken jumps  after  change  hot bytes  after  change
    main              184    184       =         44     32  -27.3%
    (total)           184    184       =         44     32  -27.3%
    """

  with_tool(() => {
    code = "fn main/start:/  in r1/  jmp one/{loops}{done}"
    expect laid_out(code, counts, report, "-o out.s --rare 4") == written
    again = run_command("out.s p.profile -o /dev/stdout --rare 4")
    expect again.exit_code == 0 and again.stdout == with_breaks(written)
  })
}
