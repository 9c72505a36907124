// Reads and writes a profile's text, in the format that README.md describes.
import scan { ParseError }
import ./machine { BlockId, Comparison, Condition, opposite }
import ./program { Function, Program }
import ./source { Reader, Word }

pub type Count = Int where it >= 0

// How often control went from a block to another, or to itself. `held` is how many of those times
// the condition of its branch, as the program has it, held. It's 0 if the block has no branch.
pub data Exits { total: Count, held: Count } where held <= total

// Returns how many of those times no branch's condition held.
pub fn Exits.failed(self) -> Count { @total - @held }

// One function's counts. `exits` has an item for each block, which is none if it wasn't listed.
// The sum of all the counts fits in a Count, and so does any count that's worked out from them.
pub data Profile { is_listed: Bool, calls: Count, exits: List<Exits?> }

// A block is open if it's neither listed nor a dead end, so that nothing rules out any way out.
pub fn Profile.is_open(self, function: Function, id: BlockId) -> Bool {
  @exits.get(id) is some(none) and function.blocks.get(id)?.is_dead_end == false
}

// Returns the block that's taken to run after this one every time, if there is one. That's only an
// estimate, so a block that's listed has none.
pub fn Profile.onward(self, function: Function, id: BlockId) -> BlockId? {
  if not @is_open(function, id) { return none }
  if function.blocks[id].ending.exit(function.next(id)) is some(:go(target)) {
    target
  } else {
    none
  }
}

// Returns a profile for each of the program's functions, with no calls and no blocks.
pub fn without_counts(program: Program, is_listed: Bool) -> List<Profile> {
  program.functions.map(function => {
    Profile { is_listed, calls: 0, exits: List<Exits?>.filled(function.blocks.size, none) }
  })
}

// Returns the text that `parse` reads as these profiles. Each function has one in `profiles`.
pub fn text_of(program: Program, profiles: [Profile]) -> Text {
  require profiles.size == program.functions.size

  var text = ""
  for position, function in program.functions {
    profile = profiles[position]
    if not profile.is_listed { continue }
    text.add("fn {function.name} {profile.calls}\n")
    for id, listed in profile.exits {
      exits = listed else continue
      text.add("  {function.blocks[id].label}: ")
      if function.exit(id) is :fork(comparison, _, _) {
        text.add("{comparison.condition.name} {exits.held} {exits.failed()}\n")
      } else {
        text.add("left {exits.total}\n")
      }
    }
  }

  text
}

// Returns a profile for each of the program's functions, which has no counts if it wasn't listed.
pub fn parse(text: Str, program: Program) -> List<Profile> fails ParseError {
  claim if succeeds {
    program.functions.is_empty() or result.any(profile => profile.is_listed)
  }

  var profiles = without_counts(program, is_listed: false)
  var reader = Reader(text), current: Size? = none, total: Count = 0
  while reader.start_line() is some(word) {
    if reader.eat_colon() {
      position = current else fail reader.error(word.at, "a `fn` line has to come first")
      read_block(
        edit reader,
        word,
        program.functions[position],
        edit profiles[position],
        edit total,
      )
    } else if word.text == "fn" {
      name = reader.word("a function's name")
      position = program.names.get(name.text)
        else fail reader.error(name.at, "the program has no function called `{name.text}`")
      if profiles[position].is_listed {
        fail reader.error(name.at, "`{name.text}` is listed twice")
      }

      profiles[position].is_listed = true
      current = position
      total = 0
      profiles[position].calls = read_count(edit reader, edit total)
    } else {
      fail reader.error(word.at, "expected `fn` or a label")
    }

    reader.end_line()
  }

  // This is all that a recording leaves in a pipe if it fails, so it mustn't mean that nothing ran.
  if not program.functions.is_empty() and not profiles.any(profile => profile.is_listed) {
    fail reader.error(0, "this profile lists no function")
  }

  profiles
}

fn read_block(
  edit reader: Reader,
  label: Word,
  function: Function,
  edit profile: Profile,
  edit total: Count,
) {
  id = function.labels.get(label.text)
    else fail reader.error(label.at, "`{function.name}` has no block called `{label.text}`")
  if profile.exits[id] is not none {
    fail reader.error(label.at, "`{label.text}` is listed twice")
  }

  profile.exits[id] = match function.exit(id) {
    :stop => fail reader.error(label.at, "`{label.text}` ends with `ret` or `halt`")
    :go(_) => read_left(edit reader, label, edit total)
    :fork(comparison, _, _) => read_branch(edit reader, label, comparison, edit total)
  }
}

fn read_left(edit reader: Reader, label: Word, edit total: Count) -> Exits {
  if reader.word("`left`").text != "left" {
    fail reader.error(label.at, "`{label.text}` has no conditional branch")
  }

  Exits { total: read_count(edit reader, edit total), held: 0 }
}

fn read_branch(
  edit reader: Reader,
  label: Word,
  comparison: Comparison,
  edit total: Count,
) -> Exits {
  mnemonic = reader.word("a branch's mnemonic")

  // The opposite condition is accepted so that a profile still fits a program that was laid out.
  counted = Condition.from_name(mnemonic.text)
  if counted != comparison.condition and counted != opposite(comparison.condition) {
    fail reader.error(mnemonic.at, "`{label.text}` branches by `{comparison.condition.name}`")
  }

  first = read_count(edit reader, edit total)
  second = read_count(edit reader, edit total)
  Exits {
    total: first + second,
    held: if counted == comparison.condition { first } else { second },
  }
}

// Reads a count, and adds it to its function's total.
fn read_count(edit reader: Reader, edit total: Count) -> Count {
  is_set_apart = reader.is_at_blank()
  (number, at) = reader.number()
  if not is_set_apart {
    fail reader.error(at, "expected a space or a tab before this count")
  }

  count = Count.of(number) else fail reader.error(at, "a count can't be negative")
  total = total.checked_add(count)
    else fail reader.error(at, "this function's counts add up to more than 2^63 - 1")
  count
}
