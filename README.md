# hotpath

Reorders the blocks of each function in a program, by counts of how its branches went, so that the
common paths run straight through. It joins blocks into chains along the busiest edges, flips
branches and adds or drops jumps to suit, and moves blocks that never ran to a distant, cold area.

    stet build -o tmp/hotpath
    tmp/hotpath examples/sum.s examples/sum.profile -o tmp/sum.s

That writes the new program to tmp/sum.s, and prints the costs before and after:

    function  taken jumps  after  change  hot bytes  after   change
    main             3938   1002  -74.6%         64     56   -12.5%
    complain            0      0       =         16      0  -100.0%
    note                0      0       =          8      8        =
    (total)          3938   1002  -74.6%         88     64   -27.3%

*Taken jumps* are the `jmp`s, and the branches whose conditions held, in the profiled runs. Calls
and returns aren't counted. *Hot bytes* is the size of the code that isn't in the cold area.

It exits with 1 for a mistake in the program or the profile, with 2 for a wrong command line or a
file that can't be read as UTF-8, and with 3 if it couldn't write. A million blocks (50 MB) take
about 0.6 s and 320 MB.

## Programs
The machine has 16 registers of signed 64-bit numbers, r0 to r15. Each instruction takes 4 bytes,
and a branch or a jump can reach any block of its own function.

    fn main                 ; a function starts at its first block in the file
    start:                  ; each block begins with a label, on a line of its own
      in r1
      blt r1, r0, negative
    done:
      halt

    cold                    ; everything below this line is in the cold area
    fn main
    negative:
      out r1
      jmp done

| Instruction | What it does |
|-|-|
| `li d, N` and `mov d, a` | sets d to a number, or to a |
| `add sub mul div rem and or xor`, as in `add d, a, b` | sets d to a + b, and so on |
| `addi d, a, N` | sets d to a + N |
| `load d, a` and `store a, b` | reads address a into d, or writes b there |
| `in d` and `out a` | reads or writes a number |
| `call NAME` | calls a function, which may be in another file |
| `beq bne blt bge bgt ble`, as in `blt a, b, LABEL` | goes to the label if a < b, and so on |
| `jmp LABEL`, `ret` and `halt` | goes to the label, returns, or stops the machine |

A block ends with `ret`, `halt`, a `jmp`, a branch, or a branch and then a `jmp`, or else just at
the next label. It can run on into the next block, but not out of its function or its area. A
function can have one part in each area. Names are made of ASCII letters, digits, `_`, `.` and `$`.

## Profiles

    fn main 100             ; main was called 100 times
      start: blt 3 97       ; the condition of start's branch held 3 times, and failed 97 times

A function or a branch that isn't listed has counts of 0. A branch can be listed by its opposite
condition, as in `start: bge 97 3`, so the same profile also fits the new program.

## What's proved, and what's tested
These are proved of the layout that's chosen for a function, for any program and any counts:
- Whatever is in the registers, each block leads to the same block as before, and the function
  starts at the same block.
- Each block is placed exactly once.
- Unless the function is left just as it was, its cold area has the blocks that were found never to
  have run, and no others. Finding them is only tested.
- Its count of taken jumps doesn't rise. That holds because the counts are compared on every run,
  and the function is left as it was if they would. The counting is only tested.

The rest is only tested: reading and writing the text, the report, that the chains save any jumps,
and that the output file is written whole or not at all. An emulator that shares no code with the
tool runs random programs before and after, and the tests compare the blocks visited, the output,
the jumps really taken and which blocks are cold. The chains are compared with a plain version.
Indexes and sums that aren't proved safe are checked at run time.
