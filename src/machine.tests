const less = Comparison { condition: :blt, left: 1, right: 2 }
const not_less = Comparison { condition: :bge, left: 1, right: 2 }

test "a jump is dropped when its target is next, and added when it isn't" {
  expect Exit.go(4).ending(4, false) == :fall
  expect Exit.go(4).ending(each(5, none), false) == :jump(4)
}

test "a branch runs on into whichever of its blocks is next" (usually_holds: Bool) {
  expect Exit.fork(less, 4, 5).ending(5, usually_holds) == :branch(less, 4)
  expect Exit.fork(less, 4, 5).ending(4, usually_holds) == :branch(not_less, 5)
}

test "when neither block is next, the busier way is the branch" {
  expect Exit.fork(less, 4, 5).ending(6, true) == :branch_and_jump(less, 4, 5)
  expect Exit.fork(less, 4, 5).ending(none, false) == :branch_and_jump(not_less, 5, 4)
}

test "when both ways lead to the next block, the quieter way is the branch" {
  expect Exit.fork(less, 4, 4).ending(4, true) == :branch(not_less, 4)
  expect Exit.fork(less, 4, 4).ending(4, false) == :branch(less, 4)
}
