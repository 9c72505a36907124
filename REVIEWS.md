# Reviews

## 2027-01-07, at 9ec5be8
One bug, in `--rare`. Nothing that I tried changed what a program does, damaged a file or panicked.

### Bug: `--rare` keeps a rare error path hot, or brings it back from the cold area, to save one jump
p.s adds up numbers, and its error path is already cold. The profile is what `record` writes for
three runs on the numbers 1 to 1000, two of which then have a -1.

    fn main                       fn main 3
    start:                          start: left 3
      li r1, 0                      next: blt 2 3001
    next:                           count: bne 3000 1
      in r2                         negative: left 2
      blt r2, r0, negative
    count:
      add r1, r1, r2
      bne r2, r0, next
    finish:
      out r1
      halt
    cold
    fn main
    negative:
      out r2
      li r1, -1
      jmp finish

    hotpath p.s p.profile -o out.s --rare 3

**The right answer** leaves `negative` cold, with 3004 jumps and 28 hot bytes. It ran twice, so it's
rare. TICKET.md moves rare blocks "wherever that can be done", and takes "a smaller saving in jumps
for the smaller hot area". NOTES.md says that a cold block that ran comes back "unless it's rare".
The rule against a rise isn't in the way, since the input itself is such a layout.

**The program** brings `negative` back, writes no cold area, and exits with 0:

    function  taken jumps  after  change  hot bytes  after  change
    main             3004   3003   -0.0%         28     40  +42.9%

- With 1,000 `out`s in `negative`, the hot area goes from 28 bytes to 4036 for that one jump.
- Without the `cold` and second `fn main` lines, `--rare 2` moves `negative` (40 bytes to 28), but
  `--rare 3` and `--rare 100` move nothing. So a larger N gives a larger hot area. The p.s above is
  what `--rare 2` writes.
- README.md does warn that the search "needn't find the most that could move". But this is the
  ticket's own example, an error path beside a loop's exit, and it undoes a move already made.

### For the owner to decide
The documents name each of these gaps. I tried them, and each could hurt without a warning.
1. **A busy loop can go cold.** Take `top: call step`, `jmp top` as all of `main`, with the profile
   `fn main 1`, `fn step 1001` and no `left` for `top`. With `--rare 1`, `main` moves whole, though
   it went round 1,000 times. Should an unlisted loop with no branch be a gap?
2. **Without `left`, real jumps can rise while the report shows a fall.** Take the first program in
   examples.jsonl, and five runs of which three halt inside `check`. By their exact profile less its
   `left` lines, the report says 5 jumps before and 4 after. The runs really take 2 and then 4.
3. **An empty profile makes the whole program cold.** So if `record … -o /dev/stdout` fails while
   it's piped into laying out, the second command still writes its output and exits with 0. A
   profile that's cut off inside its last count is believed too. Should an empty one be refused?
4. **Some rare blocks that could move stay hot,** even apart from the bug. Of 8,972 small random
   functions that kept a rare block hot, 25 had one that could move alone at no cost. In 742, all
   could have moved with no rise, had the hot blocks been ordered another way. One is a loop that's
   entered by a jump to its test, at the bottom. The ticket does say to order them "as today".

### What I tried
- 10,000 random programs against a model and an emulator of my own, written from the documents. I
  compared what `record` prints and saves, and each block's successors, area and costs. That was
  with and without `--rare`, by exact profiles, ones with gaps and made-up ones. They had untidy
  text, and names such as `fn`, `cold` and `ret`. All agreed.
- 8,000 programs and profiles with a cut or a stray character. Each was refused with a line number
  and the output left alone, or gave an output that could be read back and ran as its input did.
- Outputs by symbolic, hard and dangling links, appended streams, a full or closed standard output,
  the tool piped into itself, an input given twice, odd file names, and odd values of N.
- A million blocks, functions or calls, counts of 2^63 - 1, 20,000 inputs, 380 MB of input, and
  stores at regular strides up to the limit. None took over 4 s.

## 2027-01-07, second review, at 0b400b1
Two more bugs. The code hasn't changed since the first review, so all that it lists is still open.

### Bug 1: `--rare` brings a rare block back from the cold area, and saves no jump by it
This is like the first review's bug, but here nothing at all is gained, so it isn't a matter of how
jumps are weighed against bytes. The profile is what `record` writes for runs on 1, 1, -1 and -1.

    fn main                       fn main 4
    start:                          start: bge 2 2
      in r1
      bge r1, r0, positive
    negative:
      ret
    cold
    fn main
    positive:
      out r1
      ret

    hotpath p.s p.profile -o out.s --rare 2

**The right answer** leaves `positive` cold, with 2 jumps and 12 hot bytes, as in the input. It's
rare, and NOTES.md says that a cold block that ran comes back "unless it's rare". The ticket's
purpose is "the smaller hot area".

**The program** brings `positive` back, sends `negative` out in its place, and exits with 0:

    function  taken jumps  after  change  hot bytes  after  change
    main                2      2       =         12     16  +33.3%

- With 1,000 `out`s in `positive`, the hot area goes from 12 bytes to 4012, for the same 2 jumps.
- It never settles. Run on out.s, the same command swaps them back, and so on each time. So p.s is
  itself a program that `--rare 2` writes.

### Bug 2, minor: at a terminal, `-o /dev/stdout` doesn't send the report to standard error

    hotpath examples/sum.s examples/sum.profile -o /dev/stdout 2> report.txt

**The right answer** has the report in report.txt. README.md says, with no exception, "With
`-o /dev/stdout`, the program goes to standard output and the report to standard error". `record`
keeps its own such promise.

**The program,** when its standard output is a terminal, prints the report there after the new
program, leaves report.txt empty, and exits with 0. With `-o /dev/stdout > /dev/null`, to see just
the report, it shows nothing. Pipes and files are right.

### For the owner to decide
1. **A profile that leaves out `main` sends all of `main` cold,** without a warning, even if it
   counts a function that only `main` calls. With examples/sum.s and just `fn note 62`, the busy
   loop goes cold, and the report shows 88 hot bytes falling to 8. That follows the rules under
   Profiles. But README.md also lists as tested that "a function which ran stays hot when an exact
   profile leaves it out". That isn't so for the one where the runs start, whose `fn` line the test
   always keeps. Should that function stay hot?
2. **`--rare` can add jumps and not shrink the hot area.** If a loop runs on into a `done: ret` that
   ran once, `--rare 1` may move `done` and put a `jmp done` in its place. In 30,000 layouts of
   random functions, 242 took more jumps than without `--rare` for the same hot bytes, and 64 had
   more of both. The ticket says to move rare blocks "wherever that can be done", but accepts the
   jumps "for the smaller hot area". Should a block stay if moving it saves no byte?
3. **`--rare` moves less in a program that has already been laid out,** since the first pass has
   used up the jumps that it could trade. With the example and `--rare 62`, the hot area is 40 bytes
   from examples/sum.s, but 48 from its plain layout. That follows from the rule against a rise, but
   README.md doesn't say to start from the original.
4. **A terminal or /dev/null is refused as both an input and the output.** Typing numbers into
   `record p.s /dev/stdin -o /dev/stdout` exits with 2, "the output would overwrite /dev/stdin", and
   `record p.s /dev/null -o /dev/null` is refused likewise. Neither could damage anything.
5. **The output is compared with the inputs only before the runs.** When I made its name a link to
   the program during a long recording, the profile replaced the program. That's unlikely by chance.
6. **The default limit can take far longer than README.md's "a second or two",** since it counts
   blocks. An endless loop of 100 instructions took 29 s.

### What I tried
- 10,000 functions shaped like a compiler's (nested ifs, loops, breaks and early returns), recorded
  and laid out with no `--rare` and with N of 1, 3 and 20. I ran each output, and laid it out again
  by the old profile and by its own. The runs and the report's jumps always agreed. A second pass
  never grew the hot area without `--rare`, and grew it in 97 of the 30,000 with it.
- Signals during a run, 120 kills spread over laying out, a limit on file size, eight saves at once,
  and the program edited or the output's folder removed during a run. The output was always the old
  file or the whole new one.
- Terminals, sockets, named pipes, a closed standard error, programs and profiles joined by `cat`,
  and about 30 odd command lines, with options repeated, out of order or after `--`.
- A million blocks with random branches or all counts tied, 300,000 functions that call one another
  in cycles, two million calls in one block, names of 4,000 characters, and nine million stores at
  scattered addresses, in six patterns. None took over 5 s.
