// Reads a profile's text, in the format that README.md describes.
import scan { ParseError }
import ./machine { Condition, opposite }
import ./program { Function, Program }
import ./source { Reader, Word }

pub type Count = Int where it >= 0

// How often the condition of a block's branch, as the program has it, held and didn't.
pub data Outcomes { held: Count, failed: Count }

// One function's counts. `branches` has an item for each block, which is none if it wasn't listed.
// The sum of all the counts fits in a Count, and so does any count that's worked out from them.
pub data Profile { calls: Count, branches: List<Outcomes?> }

// Returns a profile for each of the program's functions, which is all zeros if it wasn't listed.
pub fn parse(text: Str, program: Program) -> List<Profile> fails ParseError {
  var profiles = program.functions.map(function => {
    Profile { calls: 0, branches: List<Outcomes?>.filled(function.blocks.size, none) }
  })

  var reader = Reader(text), is_listed = List.filled(profiles.size, false)
  var current: Size? = none, total: Count = 0
  while reader.start_line() is some(word) {
    if reader.eat_colon() {
      position = current else fail reader.error(word.at, "a `fn` line has to come first")
      read_branch(
        edit reader,
        word,
        program.functions[position],
        edit profiles[position],
        edit total,
      )
    } else if word.text == "fn" {
      name = reader.word("a function's name")
      position = program.names.get(name.text)
        else fail reader.error(name.at, "the program has no function called `{name.text}`")
      if is_listed[position] { fail reader.error(name.at, "`{name.text}` is listed twice") }
      is_listed[position] = true
      current = position
      total = 0
      profiles[position].calls = read_count(edit reader, edit total)
    } else {
      fail reader.error(word.at, "expected `fn` or a label")
    }

    reader.end_line()
  }

  profiles
}

fn read_branch(
  edit reader: Reader,
  label: Word,
  function: Function,
  edit profile: Profile,
  edit total: Count,
) {
  id = function.labels.get(label.text)
    else fail reader.error(label.at, "`{function.name}` has no block called `{label.text}`")
  :fork(comparison, _, _) =
    function.exit(id) else fail reader.error(label.at, "`{label.text}` has no conditional branch")
  if profile.branches[id] is not none {
    fail reader.error(label.at, "`{label.text}` is listed twice")
  }

  mnemonic = reader.word("a branch's mnemonic")
  first = read_count(edit reader, edit total)
  second = read_count(edit reader, edit total)

  // The opposite condition is accepted so that a profile still fits a program that was laid out.
  counted = Condition.from_name(mnemonic.text)
  profile.branches[id] = if counted == comparison.condition {
    Outcomes { held: first, failed: second }
  } else if counted == opposite(comparison.condition) {
    Outcomes { held: second, failed: first }
  } else {
    fail reader.error(mnemonic.at, "`{label.text}` branches by `{comparison.condition.name}`")
  }
}

// Reads a count, and adds it to its function's total.
fn read_count(edit reader: Reader, edit total: Count) -> Count {
  (number, at) = reader.number()
  count = Count.of(number) else fail reader.error(at, "a count can't be negative")
  total = total.checked_add(count)
    else fail reader.error(at, "this function's counts add up to more than 2^63 - 1")
  count
}
