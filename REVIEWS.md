# Reviews

## 2027-01-07, at 9ec5be8
One bug, in `--rare`. Nothing that I tried changed what a program does, damaged a file or panicked.

### Bug: `--rare` keeps a rare error path hot, or brings it back from the cold area, to save one jump
p.s adds up numbers, and its error path is already cold. The profile is what `record` writes for
three runs on the numbers 1 to 1000, two of which then have a -1.

    fn main                       fn main 3
    start:                          start: left 3
      li r1, 0                      next: blt 2 3001
    next:                           count: bne 3000 1
      in r2                         negative: left 2
      blt r2, r0, negative
    count:
      add r1, r1, r2
      bne r2, r0, next
    finish:
      out r1
      halt
    cold
    fn main
    negative:
      out r2
      li r1, -1
      jmp finish

    hotpath p.s p.profile -o out.s --rare 3

**The right answer** leaves `negative` cold, with 3004 jumps and 28 hot bytes. It ran twice, so it's
rare. TICKET.md moves rare blocks "wherever that can be done", and takes "a smaller saving in jumps
for the smaller hot area". NOTES.md says that a cold block that ran comes back "unless it's rare".
The rule against a rise isn't in the way, since the input itself is such a layout.

**The program** brings `negative` back, writes no cold area, and exits with 0:

    function  taken jumps  after  change  hot bytes  after  change
    main             3004   3003   -0.0%         28     40  +42.9%

- With 1,000 `out`s in `negative`, the hot area goes from 28 bytes to 4036 for that one jump.
- Without the `cold` and second `fn main` lines, `--rare 2` moves `negative` (40 bytes to 28), but
  `--rare 3` and `--rare 100` move nothing. So a larger N gives a larger hot area. The p.s above is
  what `--rare 2` writes.
- README.md does warn that the search "needn't find the most that could move". But this is the
  ticket's own example, an error path beside a loop's exit, and it undoes a move already made.

### For the owner to decide
The documents name each of these gaps. I tried them, and each could hurt without a warning.
1. **A busy loop can go cold.** Take `top: call step`, `jmp top` as all of `main`, with the profile
   `fn main 1`, `fn step 1001` and no `left` for `top`. With `--rare 1`, `main` moves whole, though
   it went round 1,000 times. Should an unlisted loop with no branch be a gap?
2. **Without `left`, real jumps can rise while the report shows a fall.** Take the first program in
   examples.jsonl, and five runs of which three halt inside `check`. By their exact profile less its
   `left` lines, the report says 5 jumps before and 4 after. The runs really take 2 and then 4.
3. **An empty profile makes the whole program cold.** So if `record … -o /dev/stdout` fails while
   it's piped into laying out, the second command still writes its output and exits with 0. A
   profile that's cut off inside its last count is believed too. Should an empty one be refused?
4. **Some rare blocks that could move stay hot,** even apart from the bug. Of 8,972 small random
   functions that kept a rare block hot, 25 had one that could move alone at no cost. In 742, all
   could have moved with no rise, had the hot blocks been ordered another way. One is a loop that's
   entered by a jump to its test, at the bottom. The ticket does say to order them "as today".

### What I tried
- 10,000 random programs against a model and an emulator of my own, written from the documents. I
  compared what `record` prints and saves, and each block's successors, area and costs. That was
  with and without `--rare`, by exact profiles, ones with gaps and made-up ones. They had untidy
  text, and names such as `fn`, `cold` and `ret`. All agreed.
- 8,000 programs and profiles with a cut or a stray character. Each was refused with a line number
  and the output left alone, or gave an output that could be read back and ran as its input did.
- Outputs by symbolic, hard and dangling links, appended streams, a full or closed standard output,
  the tool piped into itself, an input given twice, odd file names, and odd values of N.
- A million blocks, functions or calls, counts of 2^63 - 1, 20,000 inputs, 380 MB of input, and
  stores at regular strides up to the limit. None took over 4 s.
