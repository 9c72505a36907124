import ./machine { Comparison }
import ./profile { Exits }
import ./parser

const equal = Comparison { condition: :beq, left: 0, right: 1 }
const stop = Traffic { exit: :stop, has_run: true, exits: Exits { total: 0, held: 0 } }

fn go(target: BlockId, count: Count) -> Traffic {
  Traffic { exit: :go(target), has_run: true, exits: Exits { total: count, held: 0 } }
}

fn fork(if_held: BlockId, held: Count, if_not: BlockId, failed: Count) -> Traffic {
  Traffic {
    exit: :fork(equal, if_held, if_not),
    has_run: true,
    exits: Exits { total: held + failed, held },
  }
}

fn ranked(blocks: [Traffic], order: [BlockId], rare: [BlockId]) -> List<List<BlockId>> {
  cheapest_first(blocks, order, List.filled_by(blocks.size, id => not rare.has(id)))
}

test "rare blocks that run on into one another are a stretch, and one that's jumped to is free" {
  blocks = [fork(3, 1, 1, 99), fork(0, 97, 2, 2), stop, go(4, 1), stop]
  expect ranked(blocks, [0, 1, 2, 3, 4], rare: [2, 3, 4]) == [[3, 4], [2]]
}

test "a stretch costs both the way in and the way out" {
  blocks = [go(1, 2), go(2, 2), fork(2, 99, 3, 3), stop]
  expect ranked(blocks, [0, 1, 2, 3], rare: [1, 3]) == [[3], [1]]
}

test "a stretch is cheaper if the block before it could then run on into the one after" {
  blocks = [fork(0, 99, 1, 2), go(2, 2), fork(4, 3, 3, 2), go(4, 2), stop]
  expect ranked(blocks, [0, 1, 2, 3, 4], rare: [1, 3]) == [[3], [1]]
}

test "a stretch costs more if the cold area's order would part its blocks" {
  blocks = [stop, stop, go(1, 1), go(5, 1), stop, stop]
  expect ranked(blocks, [0, 2, 1, 3, 5, 4], rare: [1, 2, 3, 5]) == [[3, 5], [2, 1]]
}

test "rare blocks are out of line if nothing counted runs on between them and the others" {
  function = parser.parse("fn f\n0:\n1:\n2:\n3:\n4:\n5:\n6:\n7:\n  ret").functions[0]
  blocks = [go(1, 1), go(6, 1), go(3, 1), fork(5, 1, 4, 0), stop, go(6, 1), fork(6, 9, 2, 1), stop]
  is_rare = [false, true, true, true, false, true, false, true]
  expect out_of_line(function, blocks, is_rare) == [2, 3, 7]
}

test "a block is affordable alone if parting it from its neighbors takes only the spare jumps" {
  blocks = [fork(0, 99, 2, 1), go(2, 2), go(3, 3), fork(3, 99, 1, 2)]
  is_common = [true, false, false, true]
  expect affordable_alone(blocks, [0, 1, 2, 3], is_common, 0).is_empty()
  expect affordable_alone(blocks, [0, 1, 2, 3], is_common, 1) == [[1]]
  expect affordable_alone(blocks, [0, 1, 2, 3], is_common, 5) == [[1], [2]]
}
