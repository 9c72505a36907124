# Notes

## Open questions about the spec
None.

## Rules that must always hold
1. Whatever my profile says or leaves out, my program does what it did before. Whatever is in the
   registers, each block leads to the same block as it used to, and each function starts at the
   same block. On any input and limit, the old and new programs write the same numbers, and end the
   same way after the same number of blocks.
2. No function takes more jumps than it did before, going by my profile.
3. No block is lost, doubled or edited, apart from the branch and jump at its end.
4. Blocks that never ran end up in the cold area, and blocks that ran don't, unless I give `--rare`
   and they're rare. Where my profile has a gap, a listed 0 is believed, but what isn't listed ran
   if a block that ran leads straight to it.
5. The report's numbers are those of the program that I gave and the one that was written. By an
   exact profile, however the runs ended, its jumps are just those that the two programs take on
   those runs, no function's rise, and the cold area has just the blocks that no run entered, apart
   from rare ones. A profile is exact if it truly counts every function, every branch, and every
   block that makes a call and then jumps or runs on. A recorded profile is always exact, and
   always fits its program.
6. A program, profile or input with a mistake in it is refused before anything runs, with the line
   at fault. So is a profile that lists none of my program's functions, unless the program has none.
   Neither a refusal nor a recording that fails changes any file.
7. With `--rare`, a function's rare blocks that were cold stay cold, unless keeping them there,
   with no other rare block moved, would add jumps.
8. A rare block leaves the hot area only if its function's hot area is then smaller than with none
   leaving.

## Other rules
- The spec's "size of the busy code" is the hot bytes. Blocks that never ran count for as long as
  they sit in the hot area, since they spread out the ones that did. Added jumps can make it grow.
- Chains are used only if they take strictly fewer jumps than the written order does once its cold
  blocks are gone. Otherwise the hot blocks keep their order. Chains are built greedily, so needn't
  be the best order.
- The entry's chain is first. The others follow in the order of the busiest edge that touches each.
  Hot blocks with no edge to or from a hot block come last, in their written order.
- The ways out of an unlisted block that ran and isn't a dead end join the chains even with no
  count, after all the counted edges. In a tie, an edge from a block with no branch is first. Then
  they go by the order of their blocks, and a branch's failing way is before the other.
- In each area, functions are written in the order in which the program first names them, which
  needn't be the order that they had in the cold area.
- Of the layouts that the search for rare blocks tries, it keeps the one with the smallest hot area,
  or the first in a tie.
- `--rare`'s N is from 1 to 2^63 - 1, as `--limit`'s is. `record` refuses `--rare`.
- A function can return if there's a way from its entry to a `ret` on which every call can. One in
  another file is taken to return. A block that calls a function that can't return is a *dead end*.
  It keeps its branch or jump, but is never left, unless the profile has counts for it.
- A function's entry ran if any of its blocks did, even if the profile lists its calls as 0.
- Counts needn't add up, since a profile may be sampled. But one function's counts together can't
  be more than 2^63 - 1.
- A profile is refused if it names a function, a block or a condition that the program doesn't
  have, or lists one twice.
- A block's label and instructions are copied as they are, with the comments and line endings among
  them. Branches and jumps are written anew, and their comments and all other comments are dropped.
- Lines end in LF or CR LF. A CR with more text after it on its line is refused, even in a comment.
- What a command prints goes to standard error if its output is /dev/stdout or /dev/fd/1, whatever
  standard output is. So it does for any other name of the same file or pipe, but not of a terminal
  or /dev/null.
- In the report, `=` means no change, and `new` means a rise from 0. A name of more than 80
  characters is shown whole, but its row isn't lined up with the others.
- `record` is the command only as the first operand, so a profile or an input can have that name.
- An input's numbers are written as a program's are, so one may have leading zeros, but no `+`.
- A run's start isn't one of the 1,000,000 calls that may be waiting to return.
- A store of 0 counts toward the 10,000,000 addresses, and a load doesn't. Each run counts afresh.
- A call that faults does so even if it would have entered the last block that the limit allows.
- A recording saves its profile last. So if what it prints is lost, it fails and saves nothing, and
  a profile that can't be written may only be found out after the runs.
