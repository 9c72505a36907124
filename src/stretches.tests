import ./parser
import ./shorthand { fork, go, stop }

fn blocks_of(moves: [Move]) -> List<List<BlockId>> { moves.map(move => move.blocks) }

fn ranked(blocks: [Traffic], order: [BlockId], rare: [BlockId]) -> List<List<BlockId>> {
  blocks_of(whole(blocks, List.filled_by(blocks.size, id => rare.has(id)), order))
}

test "rare blocks that run on into one another are a stretch, and one that's jumped to is free" {
  blocks = [fork(3, 1, 1, 99), fork(0, 97, 2, 2), stop, go(4, 1), stop]
  expect ranked(blocks, [0, 1, 2, 3, 4], rare: [2, 3, 4]) == [[3, 4], [2]]
}

test "a stretch costs both the way in and the way out" {
  blocks = [go(1, 2), go(2, 2), fork(2, 99, 3, 3), stop]
  expect ranked(blocks, [0, 1, 2, 3], rare: [1, 3]) == [[3], [1]]
}

test "a stretch is cheaper if the block before it could then run on into the one after" {
  blocks = [fork(0, 99, 1, 2), go(2, 2), fork(4, 3, 3, 2), go(4, 2), stop]
  expect ranked(blocks, [0, 1, 2, 3, 4], rare: [1, 3]) == [[3], [1]]
}

test "a stretch costs more if the cold area's order would part its blocks" {
  blocks = [stop, stop, go(1, 1), go(5, 1), stop, stop]
  expect ranked(blocks, [0, 2, 1, 3, 5, 4], rare: [1, 2, 3, 5]) == [[3, 5], [2, 1]]
}

test "a block that never ran would part a stretch in the cold area, but a hot one wouldn't" {
  never_ran = Traffic { ..stop, has_run: false }
  blocks = [stop, go(3, 1), never_ran, stop, go(6, 1), stop, stop]
  expect ranked(blocks, [0, 1, 3, 4, 6, 5], rare: [1, 3, 4, 6]) == [[4, 6], [1, 3]]
}

test "rare blocks are out of line if nothing counted runs on between them and the others" {
  function = parser.parse("fn f\n0:\n1:\n2:\n3:\n4:\n5:\n6:\n7:\n  ret").functions[0]
  blocks = [go(1, 1), go(6, 1), go(3, 1), fork(5, 1, 4, 0), stop, go(6, 1), fork(6, 9, 2, 1), stop]
  is_rare = [false, true, true, true, false, true, false, true]
  expect blocks_of(out_of_line(blocks, is_rare, function)) == [[2, 3, 7]]
  expect out_of_line(blocks, List.filled(blocks.size, false), function).is_empty()
}

test "a block is affordable alone if parting it from its neighbors takes only the spare jumps" {
  blocks = [fork(0, 99, 2, 1), go(2, 2), go(3, 3), fork(3, 99, 1, 2)]
  is_rare = [false, true, true, false]
  expect single_blocks(blocks, is_rare, [0, 1, 2, 3], 0).is_empty()
  expect blocks_of(single_blocks(blocks, is_rare, [0, 1, 2, 3], 1)) == [[1]]
  expect blocks_of(single_blocks(blocks, is_rare, [0, 1, 2, 3], 5)) == [[1], [2]]
}
