// Works out which blocks count as having run. A listed 0 is believed, but what isn't listed ran if
// a block that ran leads straight to it.
import ./machine { BlockId }
import ./profile { Exits, Profile }
import ./program { Function }

// The marks are on just the blocks that count as having run. For any profile, only one list fits.
pub spec fn is_what_ran(marks: [Bool], function: Function, profile: Profile) -> Bool {
  explains(marks, function, profile) and every others: List<Bool> {
    if explains(others, function, profile) { is_within(marks, others) }
  }
}

spec fn is_within(marks: [Bool], others: [Bool]) -> Bool {
  marks.size == others.size and every id, is_marked in marks { others[id] or not is_marked }
}

// The marks include every block of this function that counts as having run, by its own profile.
pub spec fn explains(marks: [Bool], function: Function, profile: Profile) -> Bool {
  marks.size == function.blocks.size
    and marks.size == profile.exits.size
    and (marks[0] or (profile.calls == 0 and not marks.has(true)))
    and every id, listed in profile.exits {
      if listed is some(exits) {
        explains_counts(marks, function, id, exits)
      } else {
        not marks[id] or function.blocks[id].is_dead_end or has_every_way(marks, function, id)
      }
    }
}

// If a way is counted at all, the blocks at both of its ends are marked.
spec fn explains_counts(marks: [Bool], function: Function, id: BlockId, exits: Exits) -> Bool {
  if exits.total > 0 {
    marks.get(id) == true and match function.leads(id) {
      none | some(:stop) => true
      some(:go(target)) => marks.get(target) == true
      some(:fork(_, if_held, if_not)) => (exits.held == 0 or marks.get(if_held) == true)
        and (exits.held == exits.total or marks.get(if_not) == true)
    }
  }
}

spec fn has_every_way(marks: [Bool], function: Function, id: BlockId) -> Bool {
  match function.leads(id) {
    none | some(:stop) => true
    some(:go(target)) => marks.get(target) == true
    some(:fork(_, if_held, if_not)) => marks.get(if_held) == true and marks.get(if_not) == true
  }
}

// Returns whether each of the function's blocks ran.
pub fn in_function(function: Function, profile: Profile) -> List<Bool> {
  require profile.exits.size == function.blocks.size
  claim is_what_ran(result, function, profile)

  var reached = List<BlockId>()
  for id, listed in profile.exits {
    if listed is some(exits) and exits.total > 0 { reached.push(id) }
  }

  // A sampled profile can miss the calls, but nothing runs unless the entry did.
  if profile.calls > 0 or not reached.is_empty() { reached.push(0) }

  var ran = List.filled(function.blocks.size, false)
  while reached.pop() is some(id) {
    if ran[id] { continue }
    ran[id] = true
    is_open = profile.is_open(function, id)
    exits = profile.exits[id] else Exits { total: 0, held: 0 }
    match function.exit(id) {
      :stop => {}
      :go(target) => if is_open or exits.total > 0 { reached.push(target) }
      :fork(_, if_held, if_not) => {
        if is_open or exits.held > 0 { reached.push(if_held) }
        if is_open or exits.total > exits.held { reached.push(if_not) }
      }
    }
  }

  ran
}
