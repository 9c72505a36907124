# Notes

## Open questions about the spec
- **What is "the size of the busy code"?** It's taken to be the bytes of the hot area, which is all
  the code that isn't in the distant (cold) area. Blocks that never ran count for as long as they
  sit there, since they spread out the ones that did. Added jumps can make it grow.
- **Do branch counts say which blocks ran?** Not in a function that has no branches, so a profile
  also gives the number of calls of each function. The counts of jumps are worked out from those.
- **What happens when the chains would take more jumps than the function does now?** Its blocks keep
  their order, but those that never ran still move to the cold area, since that costs no jump.

## Rules that must always hold
1. My program does what it did before: whatever is in the registers, each block leads to the same
   block as it used to, and each function starts at the same block.
2. No function takes more jumps than it did before, going by my profile.
3. No block is lost, doubled or edited, apart from the branch and jump at its end.
4. Blocks that never ran end up in the cold area, and blocks that ran don't.
5. The report's numbers are those of the program that I gave and the one that was written.
6. A program or profile with a mistake in it is refused, with the line at fault, and none of my
   files is damaged.
