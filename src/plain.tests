// Slow and obvious answers, worked out from the text of a program and a profile. Like the emulator,
// this shares no code with the tool.
import ./emulator { Place }

// Returns the functions that can return.
pub fn returning(program: Str) -> Set<Text> {
  lines = emulator.lines_of(program)
  functions = Set.of(lines.map(line => line.function))
  var found = Set<Text>()
  for _ in functions {
    for function in functions {
      if gets_to_ret(lines, function, found) { _ = found.add(function) }
    }
  }

  found
}

// Follows the function's lines from its first, and goes past only the calls that are known to
// return.
fn gets_to_ret(lines: [emulator.Line], function: Str, returning: Set<Text>) -> Bool {
  var seen = Set<Int>(), left = List<Int>()
  left.push(lines.find_where(line => line.function == function) else panic("it has a label"))
  while left.pop() is some(at) {
    if seen.has(at) { continue }
    _ = seen.add(at)
    line = lines[at]
    if line.names_a_block() {
      target = lines.find_where(other => {
        other.function == function and other.label == line.words[line.words.size - 1]
      })

      left.push(target else panic("the label is defined"))
    }

    match line.words.first() else "" {
      "ret" => return true
      "halt" | "jmp" => {}
      "call" => if returning.has(line.words[1]) { left.push(at + 1) }
      else => left.push(at + 1)
    }
  }

  false
}

// Returns the blocks that count as having run. A branch has to be listed by its own condition.
pub fn what_ran(program: Str, profile: Str) -> Set<Place> {
  (calls, listed) = counts_in(profile)
  blocks = emulator.blocks_of(program)
  can_return = returning(program)
  var entries = Map<Text, Place>()
  for block in blocks {
    _ = entries.get_or_insert(block.function, (block.function, block.label))
  }

  var ran = Set<Place>()
  for function, count in calls {
    if count > 0 { _ = ran.add(entries[function]) }
  }

  loop {
    size_before = ran.size
    for at, block in blocks {
      place: Place = (block.function, block.label)
      callees = block.lines.filter(line => line.words[0] == "call").map(line => line.words[1])
      is_dead_end = callees.any(callee => not can_return.has(callee))
      for position, way in ways_out(blocks, at) {
        is_taken = match listed.get(place) {
          some(counts) => counts[position] > 0
          none => ran.has(place) and not is_dead_end
        }

        if is_taken {
          ran.extend([entries[block.function], place, (block.function, way)])
        }
      }

      for callee in callees {
        if ran.has(place) and not calls.has(callee) { _ = ran.add(entries[callee]) }
        if not can_return.has(callee) { break }
      }
    }

    if ran.size == size_before { return ran }
  }
}

// Returns the blocks that are rare with `--rare most`.
pub fn rare(program: Str, profile: Str, most: Int) -> Set<Place> {
  (calls, listed) = counts_in(profile)
  blocks = emulator.blocks_of(program)
  can_return = returning(program)
  ran = what_ran(program, profile)
  var found = Set<Place>()
  for function, call_count in calls {
    own = blocks.filter(block => block.function == function)
    places: List<Place> = own.map(block => (block.function, block.label))
    is_open = List.filled_by(own.size, at => {
      not listed.has(places[at])
        and own[at].lines.all(line => line.words[0] != "call" or can_return.has(line.words[1]))
    })

    // Each count is followed by itself, along the open blocks that have no branch.
    var arrivals: List<(Text, Int)> = [(own[0].label, call_count)]
    for at, place in places {
      counts = listed.get(place) else continue
      for position, way in ways_out(own, at) { arrivals.push((way, counts[position])) }
    }

    var reached = Map<Text, Int>()
    for (first, count) in arrivals {
      var label = first, passed = Set<Text>()
      while passed.add(label) {
        reached.get_or_insert(label, 0) += count
        at = own.find_where(block => block.label == label) else panic("the label is defined")
        if is_open[at] and ways_out(own, at) is [next] { label = next }
      }
    }

    var has_gap = false, quiet = List<Place>()
    for at, place in places {
      if not ran.has(place) { continue }
      if is_open[at] and ways_out(own, at).size == 2 { has_gap = true }
      left = listed.get(place)?.sum() else 0
      if left <= most and (reached.get(place.1) else 0) <= most { quiet.push(place) }
    }

    is_whole = quiet.size == places.count(place => ran.has(place))
    if not has_gap {
      found.extend(quiet.filter(place => is_whole or place != places[0]))
    }
  }

  found
}

// Returns the labels that a block leads to, in the order in which a profile counts them.
fn ways_out(blocks: [emulator.Block], at: Size) -> List<Text> {
  block = blocks[at]
  jumps = block.lines.filter(line => line.names_a_block())
  var ways = jumps.map(line => line.words[line.words.size - 1])
  if not (block.has("jmp") or block.has("ret") or block.has("halt")) {
    ways.push(blocks[at + 1].label)
  }

  ways
}

// Returns the calls of each function that's listed, and the counts of each block that is.
fn counts_in(profile: Str) -> (Map<Text, Int>, Map<Place, List<Int>>) {
  var calls = Map<Text, Int>(), listed = Map<Place, List<Int>>(), function = ""
  for line in profile.lines() {
    words = line.words().list()
    counts = words[2..].map(word => word.to_int() else panic("a count"))
    if words[0].strip_suffix(":") is some(label) {
      listed[(function, "{label}")] = counts
    } else {
      function = words[1]
      calls[function] = counts[0]
    }
  }

  (calls, listed)
}
