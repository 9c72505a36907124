import random

test "numbers are set apart by spaces, tabs, comments and line ends" {
  expect parse("1 2 3 16 ; one multiple of 16\n5\n") == [1, 2, 3, 16, 5]
  expect parse("\u{feff}7\t9\r\n\r\n 007;8\n-0") == [7, 9, 7, 0]
  expect parse("-9223372036854775808 9223372036854775807") == [Int.min_value(), Int.max_value()]
  expect parse(each("", " \n", "; 1")).is_empty()
}

// Returns the line and the message with which an input is refused.
fn refusal(text: Str) -> Text {
  _ = parse(text) catch e { return "{e.line}: {e.message}" }
  "accepted"
}

test "a number that runs into something else is refused" {
  expect refusal("6 3\n{each("4-2", "1,2", "1.5", "0x10", "1_000", "4:")}\n")
    == "2: expected a space, a tab or the end of the line after this number"
}

test "anything but a 64-bit number is refused" {
  word = each("a", "-", "- 1", "--1", "+1", "9223372036854775808", "-9223372036854775809")
  expect refusal("1\n\n2 {word}") == "3: expected a number that fits in 64 bits"
}

test "no number can hide behind a CR" {
  expect refusal(each("1\r2", "1 ; a\r2")) == "1: a CR has to be followed by an LF"
}

test "any numbers are read back, however they're set apart" (numbers: List<Int>, seed: u32) {
  gaps = [" ", "\t", " \t ", "\n", "\r\n", "\n\n", "; 1 x\n", " ;\r\n"]
  var rng = random.new(seed), text = ""
  for number in numbers { text.add("{gaps[rng.below(gaps.size)]}{number}") }
  expect parse(text) == numbers
}
