const lowest = Int.min_value()
const highest = Int.max_value()

test "arithmetic wraps" {
  expect Operator.add.apply(highest, 1) == lowest
  expect Operator.sub.apply(lowest, 1) == highest
  expect Operator.mul.apply(highest, 2) == -2
}

test "a quotient is rounded toward zero, and a remainder has the first operand's sign" {
  (left, right, quotient, remainder) = each(
    (7, 2, 3, 1),
    (-7, 2, -3, -1),
    (7, -2, -3, 1),
    (-7, -2, 3, -1),
    (7, -1, -7, 0),
    (lowest, -1, lowest, 0),
  )
  expect Operator.div.apply(left, right) == quotient
  expect Operator.rem.apply(left, right) == remainder
}

test "nothing can be divided by 0" (left: Int) {
  expect each(Operator.div, Operator.rem).apply(left, 0) is none
}
