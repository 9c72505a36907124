# hotpath

hotpath rearranges a program so that its common paths run straight through, with fewer jumps. It's
for a performance engineer who has a program for the small invented machine that's
[described below](#programs).

It goes by a *profile*, which counts how often each branch went each way, and it can record one by
running the program. In each function, it joins the *blocks*, which are straight runs of
instructions, into chains along the busiest edges. It flips branches and adds or drops jumps to
suit, and moves the blocks that never ran to a distant, *cold* area. It can move
[those that hardly ever ran](#moving-rare-blocks) there too. The rest of the code is the *hot* area.

It's proved that each block leads where it did in the new layout, and that no function takes more
jumps by the profile. Reading and writing the text, and recording, are mostly only tested.
[The last section](#whats-proved-and-whats-tested) has the details.

## An example
examples/sum.s adds up the numbers that it reads, and counts each multiple of 16 twice.
examples/sum.in has the numbers 1 to 100. Run these commands from the top of the project. First,
build the tool:

    stet build -o tmp/hotpath

Record a profile, by running the program on that input:

    $ tmp/hotpath record examples/sum.s examples/sum.in -o tmp/sum.profile
    5386
    examples/sum.in: halt, blocks 415, taken jumps 394

Lay out the program by that profile. This writes the new program to tmp/sum.s, and reports the
costs before and after:

    $ tmp/hotpath examples/sum.s tmp/sum.profile -o tmp/sum.s
    function  taken jumps  after  change  hot bytes  after   change
    main              394    102  -74.1%         64     56   -12.5%
    complain            0      0       =         16      0  -100.0%
    note                0      0       =          8      8        =
    (total)           394    102  -74.1%         88     64   -27.3%

*Taken jumps* are the `jmp`s, and the branches whose conditions held, in the profiled runs. Calls
and returns aren't counted. *Hot bytes* is the size of the code that isn't in the cold area.

To run the new program, record it and throw that profile away. It writes the same sum, and takes the
102 jumps that the report said it would:

    $ tmp/hotpath record tmp/sum.s examples/sum.in -o /dev/null
    5386
    examples/sum.in: halt, blocks 415, taken jumps 102

## Laying out a program

    hotpath PROGRAM PROFILE -o OUT [--rare N]

With `-o /dev/stdout`, the new program goes to standard output and the report to standard error.

Both this command and `record` exit with 1 for a mistake in the program, the profile or an input,
with 2 for a wrong command line or a file that can't be read as UTF-8, with 3 if they couldn't
write, and with 4 if a run faults. A closed pipe ends them quietly, with 141.

## Limits
- A profile that leaves out the function where the runs start sends that function cold, with no
  warning, unless a block that ran calls it. So list it, as a recorded profile always does.
- A run's limit counts blocks, and not instructions or time. At the default limit, an endless loop
  of short blocks takes a second or two, but one of 100 instructions took 31 s. A run that keeps
  using all of memory takes nearer ten seconds and 370 MB.
- Laying out a million blocks (50 MB) takes about a second and 370 MB. With `--rare`, the search for
  the blocks to move has taken nearly 5 s.
- The output can't be one of the inputs, but it's compared with them only before the runs. So if its
  name becomes a link to an input during a recording, that input is overwritten. A terminal or
  /dev/null can't be both an input and the output either.

## Programs
The machine has 16 registers of signed 64-bit numbers, r0 to r15. Each instruction takes 4 bytes,
and a branch or a jump can reach any block of its own function.

    fn main                 ; a function starts at its first block in the file
    start:                  ; each block begins with a label, on a line of its own
      in r1
      blt r1, r0, negative
    done:
      halt

    cold                    ; everything below this line is in the cold area
    fn main
    negative:
      out r1
      jmp done

| Instruction | What it does |
|-|-|
| `li d, N` and `mov d, a` | sets d to a number, or to a |
| `add sub mul div rem and or xor`, as in `add d, a, b` | sets d to a + b, and so on |
| `addi d, a, N` | sets d to a + N |
| `load d, a` and `store a, b` | reads address a into d, or writes b there |
| `in d` and `out a` | reads or writes a number |
| `call NAME` | calls a function, which may be in another file |
| `beq bne blt bge bgt ble`, as in `blt a, b, LABEL` | goes to the label if a < b, and so on |
| `jmp LABEL`, `ret` and `halt` | goes to the label, returns, or stops the machine |

A block ends with `ret`, `halt`, a `jmp`, a branch, or a branch and then a `jmp`, or else just at
the next label. It can run on into the next block, but not out of its function or its area. A
function can have one part in each area. Names are made of ASCII letters, digits, `_`, `.` and `$`.

## Profiles

    fn main 100             ; main was called 100 times
      start: blt 3 97       ; the condition of start's branch held 3 times, and failed 97 times
      negative: left 3      ; negative has no branch, and went on to the block it leads to 3 times

You can [record](#recording-a-profile) a profile, or write one yourself, like examples/sum.profile.

A branch can be listed by its opposite condition, as in `start: bge 97 3`, and `left` fits a block
whether it jumps or runs on, so the same profile also fits the new program. `left` is refused for a
block with a branch, a `ret` or a `halt`. Each count needs a space or a tab before it.

A profile that lists no function is refused, unless the program has none. So if a recording fails
while it's piped into laying out, the output is left alone.

**A listed 0 is believed,** so a way that's listed with 0 can go cold even if sampling only missed
it. But what isn't listed stays hot if a block that ran leads straight to it:
- If a block ran and isn't listed, each of its ways out counts as having run, unless the block calls
  a function that can't return.
- If a block that ran calls a function that isn't listed at all, that function's entry counts as
  having run. A call that comes after one that can't return, in the same block, doesn't count.

That carries on to any depth, and adds to no count, so the report has no jumps for those ways.

**`left` is optional, but without it a block's count is only an estimate.** The block is taken to
have been left as often as it was reached, or never if it calls a function that can't return. A loop
of such blocks counts as one lap for each arrival. So if a run halted inside a call of a function
that can also return, the report can be wrong, a block that never ran can stay hot, and the real
jumps can rise. To rule that out, list every block that makes a call and then jumps or runs on.

## Moving rare blocks

    hotpath PROGRAM PROFILE -o OUT --rare N

This moves rare blocks to the cold area too. N is a whole number, at least 1.

**A block that ran is rare** if it was reached at most N times and left at most N times, by the same
counts and estimates as the report. A function's calls reach its entry.
- An entry is rare only if every block of its function that ran is. Then the function moves whole.
- A gap may hide a busy path. So a function has no rare blocks if the profile leaves it out, or
  leaves out a branch of it that counts as having run. One after a call that can't return doesn't.
- A loop with no branch counts as one lap for each arrival, so list it with `left` if it's busy.

In the cold area, a function's blocks keep their written order. The hot ones are chained by the
edges among them. A rare block still ran, so an unlisted function that it calls stays hot.

**A rare block that's already cold stays cold,** unless its function would take more jumps than it
did, with all such blocks kept cold and no other rare block moved. Then they all come back, and may
move again like any other rare block.

**Rare blocks leave a function's hot area only if that makes it smaller** than it would be with none
of them leaving. That's judged for the whole function: a lone `ret` isn't swapped for a jump by
itself, but can leave with other blocks. If all can leave with no rise in jumps, and that makes it
smaller, they all do. This never brings back a block that's already cold.

**A function still never takes more jumps than it did,** counting those to, from and within the cold
area. It may save fewer. If its rare blocks don't all move, a search moves some, as far as the
jumps allow. It tries these in turn:
1. All the rare paths that are written out of line, so that the profiled runs only jumped into them,
   and jumped out or stopped. So an error path can go cold where the exit that it leads to can't.
2. Stretches of rare blocks that run on into one another, beginning with those that look cheapest.
3. Single blocks, likewise.

**The search may miss a smaller hot area.** It tries only the cheapest few at each step, and takes
no move back. So it can miss:
- a long block that's worth more than the out-of-line or cheaper ones that it spent the jumps on
- a part of a stretch that's several blocks long, or blocks that can only move together
- a block that looks dearer than one that can't move, but that could move itself
- a move that would fit only if the hot blocks were in an order that the chains don't give

It can only spend the jumps that laying out saves, so it moves most if it's given the original
program, and not one that has been laid out already.

## Recording a profile

    hotpath record PROGRAM INPUT... -o PROFILE [--entry NAME] [--limit N]

This runs the program on each INPUT in order, and writes one profile of those runs added together.
It prints each number that `out` writes, and after each run a line like this:

    a.in: halt, blocks 25, taken jumps 19

With `-o /dev/stdout`, all that goes to standard error. To lay out a program that's named `record`,
write `./record`.

**An input** holds signed 64-bit decimal numbers, set apart by spaces, tabs or line ends. It can
have `;` comments, and may be empty. `in` gives its next number, or 0 after the last.

**A run** starts at `main`, or at `--entry`'s function, with all registers and memory at 0. r0 is an
ordinary register, and calls share the registers. Every 64-bit address holds one number. Arithmetic
wraps, `div` rounds toward zero, and `rem` has its first operand's sign.

It ends by `halt`, by a `ret` with no call to go back to, or at the `limit`: on entering its Nth
block, before that block's first instruction. That block counts as having run, and the jump or call
that led there is counted. Coming back from a call enters no block. N is 100,000,000 by default.

**A run faults** on reaching any of these. The message names the line, the input and the cause.
Later inputs aren't run, and no profile is written.
- a `div` or `rem` by 0
- a call of a function that the program lacks
- a call while 1,000,000 calls are already waiting to return
- a store to a new address when 10,000,000 have been stored to

**The profile** lists every function with its calls, which include a run's start. Under each are the
blocks that some run entered, even with counts of 0, except those that end with `ret` or `halt`. So
laying out by it estimates nothing, however the runs ended.

## Working on it
`stet prove --thorough` proves the claims, and `stet test --thorough --scripts` runs the tests and
the scripts in test/. One of those, test/run.sh, needs util-linux's `script` command, which gives it
a terminal. NOTES.md has the rules that must always hold, and the smaller ones that aren't here.

The two commands are in src/commands/. Laying out goes on from src/rewrite.stet, and recording from
src/interpreter.stet.

## What's proved, and what's tested
The tool reads text into blocks and counts, chooses a layout for each function, and writes text. The
proofs are mostly about the middle step. They show this for every program and profile:
- In the new layout, each block leads to the same block as before under the same conditions, and no
  block is lost or doubled.
- No function takes more jumps than it did, as the report counts them. If the profile is exact,
  those are the jumps that the profiled runs really take.
- The blocks that never ran, going by the profile, are cold. Without `--rare`, no others are.

It's also proved that the tool saves nothing but its output, and only once it has accepted the files
that it read.

The rest is proved only in parts, or only tested. In particular, it's only tested that the files are
read and written correctly, that a recorded profile is exact, that the old and new programs write
the same numbers over a whole run, and that the new layout saves any jumps.

### In detail

**Proved for any program and profile** (src/rewrite.stet):
- Whatever is in the registers, each block leads to the same block as before, and the function
  starts at the same block. Each block is placed exactly once.
- A function's taken jumps, as the report counts them, don't rise, with or without `--rare`.
- Its row in the report measures the function that was read and the layout that was chosen. Where
  the profile isn't exact, the row's jumps rest on estimates, which are only tested.
- Without `--rare`, the hot area has just the blocks that count as having run. Those are the ones
  that a count leads to or from, the entry of a function that has any count above 0, and whatever
  the two rules under [Profiles](#profiles) add for what isn't listed.
- With `--rare N`, a block that doesn't count as having run is still cold. One that does is cold
  only if its function has no gap, and its listed counts add up to at most N in and at most N out.

**Proved for an exact profile,** wherever the runs halted (src/rewrite.stet):
- The report has the jumps that those runs really take, before and after, with or without `--rare`.
- Without `--rare`, a listed function's cold blocks are just those that no run entered.
- With `--rare N`, those are still cold, and no block that was entered more than N times is. A
  listed function moves whole if none of its blocks was entered more than N times.
- If lines for blocks are then left out, no block that ran goes cold, unless its whole function
  does. With `--rare`, that's proved only where the function, or a branch that was reached,
  is left out.

A profile is *exact* if it has the true counts of a function's calls, of each branch that was
reached, and of each block that makes a call and then jumps or runs on. It can skip a block that
calls a function that can't return, or one with no branch whose calls all came back. If a limit cut
a run short, it has to count the block where that happened, and those with calls still waiting.
`record` is meant to write such a profile, but that's only tested.

**Proved of rare blocks,** in parts that aren't joined up (src/rarity.stet and src/split.stet):
- By an exact profile, a block after a listed function's entry is found to be rare just if it was
  entered from 1 to N times.
- A function's rare blocks that were cold stay cold, unless the one layout that the tool tries for
  that, with no other rare block moved, takes more jumps than the function did.
- A function gets a layout in which no rare block leaves the hot area, or else a hot area that's
  smaller than that one's, or empty.
- Its rare blocks all go cold, unless the one layout that the tool tries for that takes more jumps
  than the function did, or saves no byte. In that case nothing says that any of them moves.

**Proved of recording,** in parts that aren't joined up (src/interpreter.stet and
src/instruction.stet):
- The arithmetic for `add`, `sub`, `mul`, `div` and `rem` gives the exact answer, wrapped to 64
  bits, and refuses only a division by 0.
- When a run leaves a block, it goes where the block's branch or jump says, and counts a jump just
  if it took one. The block's counts go up by just that one exit. The block that it enters is listed
  in the profile, unless that one ends with `ret` or `halt`.
- A run that doesn't fail counts no more blocks than its limit, and ends with `limit` just if it
  counts that many.

**Proved of the text,** in parts that aren't joined up:
- In a program that's accepted, no two blocks of a function have the same label, each branch and
  jump leads to a block of its own function, and no block runs off the end of its area.
- A register is read as the number that its name gives.
- A function's part of an area is written as its `fn` line and then, in the layout's order, each
  block's kept text and the branch and jump that the layout gives it.

**Proved of files** (src/main.stet and src/commands/): the tool changes files by at most one save.
That's to the output, after the files that it read have been accepted and the output has been found
to be none of them. Laying out saves only if the profile lists a function, or the program has none.
A recording runs nothing until its files have all been accepted. It saves only after as many runs as
there are inputs, with no fault and no failure to print, and it succeeds just if that save does.

**Where the proofs stop.** They're about runs that don't panic, and don't show that a run ends.
They take the machine to be what src/machine.stet, src/runs.stet and `Function.next` say it is.
Indexes and sums that aren't proved safe are checked at run time.

**Only tested:**
- That the blocks, their instruction counts, their calls and the profile's counts are the ones in
  the text, that a valid file is accepted, and that any other mistake is refused, at its line.
- Finding the functions that never return, and the calls that come after a call of one. A mistake
  there could spoil the counts or which blocks are hot, but not what the program does.
- That a function which ran stays hot when an exact profile leaves it out, unless the runs started
  there. The proof covers each step from a hot block to what it calls, but doesn't follow a real run
  from one function to another.
- Putting the functions' parts together into a file, and that this text means what the layouts do.
- The report's table, with its totals and percentages, and which stream it goes to.
- That the chains save any jumps. They're compared with a plain version, and so are the estimates.
- With `--rare`, that estimates add to a block's count as they should when the profile isn't exact,
  that the blocks found to be rare are the ones that the tool tries to move, and which of them move
  when not all do. That includes the error paths that are written out of line.
- That the cold blocks keep their written order.
- That the output file is written whole or not at all.
- That a whole recording's counts are exact, and that its text fits the program and has those
  counts. The report's jumps and the cold area rest on that.
- That the old and new programs write the same numbers and end the same way, over a whole run.
- That each instruction does the operation that it names, on the registers that it names. That
  includes the five whose arithmetic is proved.
- That a run is given `--entry` and `--limit`, and counts each block that it enters.
- Reading inputs, the other faults, what a recording prints, and the exit codes.

An emulator that shares no code with the tool runs random programs before and after. They use every
instruction and register, recursion, calls that never return or sometimes halt, odd names and untidy
spacing. The tests compare the blocks visited, the output, each block's exact text, the jumps really
taken, the hot bytes and which blocks are cold, and they leave lines out of the profiles at random.
The rare blocks are compared with those that a plain version finds.
Each condition is also tried on each pair of registers, flipped and not. The tool's own runs are
compared with the emulator's, from any entry and with small limits on blocks, calls and addresses,
and so are the profiles that it records. A script reaches each real limit in the built tool.
