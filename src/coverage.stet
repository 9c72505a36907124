// Works out which blocks count as having run. A listed 0 is believed, but what isn't listed ran if
// a block that ran leads straight to it.
part proofs/coverage

import ./machine { BlockId }
import ./profile { Exits, Profile }
import ./program { Call, Function, Program }
import ./runs { Visit, agrees_with, are_whole_calls, endings_of, gave, times_held, visits_to }

// The marks are on just the blocks that count as having run. For any profile, only one list fits.
pub spec fn is_what_ran(marks: [List<Bool>], program: Program, profiles: [Profile]) -> Bool {
  explains_program(marks, program, profiles) and every others: List<List<Bool>> {
    if explains_program(others, program, profiles) {
      every position, own in marks { is_within(own, others[position]) }
    }
  }
}

// The marks include every block that counts as having run.
spec fn explains_program(marks: [List<Bool>], program: Program, profiles: [Profile]) -> Bool {
  marks.size == program.functions.size
    and profiles.size == program.functions.size
    and every position, function in program.functions {
      explains(marks[position], function, profiles[position])
        and has_its_calls(marks, position, function.calls, program, profiles)
    }
}

// If a marked block gets to a call of an unlisted function, that function's entry is marked.
spec fn has_its_calls(
  marks: [List<Bool>],
  caller: Int,
  calls: [Call],
  program: Program,
  profiles: [Profile],
) -> Bool {
  every call in calls {
    if marks.get(caller)?.get(call.block) == true
        and not call.is_cut_off
        and program.names.get(call.callee) is some(callee)
        and profiles.get(callee)?.is_listed == false {
      marks.get(callee)?.first() == true
    }
  }
}

// No block is marked that this function's own profile doesn't call for.
pub spec fn has_none_extra(marks: [Bool], function: Function, profile: Profile) -> Bool {
  every others: List<Bool> {
    if explains(others, function, profile) { is_within(marks, others) }
  }
}

spec fn is_within(marks: [Bool], others: [Bool]) -> Bool {
  marks.size == others.size and every id, is_marked in marks { others[id] or not is_marked }
}

// The marks include every block of this function that counts as having run, by its own profile.
pub spec fn explains(marks: [Bool], function: Function, profile: Profile) -> Bool {
  marks.size == function.blocks.size
    and marks.size == profile.exits.size
    and (marks[0] or (profile.calls == 0 and not marks.has(true)))
    and every id, listed in profile.exits {
      if listed is some(exits) {
        explains_counts(marks, function, id, exits)
      } else {
        not marks[id] or function.blocks[id].is_dead_end or has_every_way(marks, function, id)
      }
    }
}

// If a way is counted at all, the blocks at both of its ends are marked.
spec fn explains_counts(marks: [Bool], function: Function, id: BlockId, exits: Exits) -> Bool {
  if exits.total > 0 {
    marks.get(id) == true and match function.leads(id) {
      none | some(:stop) => true
      some(:go(target)) => marks.get(target) == true
      some(:fork(_, if_held, if_not)) => (exits.held == 0 or marks.get(if_held) == true)
        and (exits.held == exits.total or marks.get(if_not) == true)
    }
  }
}

spec fn has_every_way(marks: [Bool], function: Function, id: BlockId) -> Bool {
  match function.leads(id) {
    none | some(:stop) => true
    some(:go(target)) => marks.get(target) == true
    some(:fork(_, if_held, if_not)) => marks.get(if_held) == true and marks.get(if_not) == true
  }
}

// Returns whether each block of each function ran.
pub fn of(program: Program, profiles: [Profile]) -> List<List<Bool>> {
  require profiles.size == program.functions.size
  claim is_what_ran(result, program, profiles)
  claim every position, profile in profiles {
    if profile.is_listed {
      has_none_extra(result[position], program.functions[position], profile)
    }
  }

  var ran = List.filled_by(profiles.size, position => {
    in_function(program.functions[position], profiles[position], is_called: false)
  })

  var callers = List<Size>.filled_by(profiles.size, position => position)
  while callers.pop() is some(caller) {
    invariant is_on_the_way(ran, program, profiles)
    invariant every position, function in program.functions {
      callers.has(position) or has_its_calls(ran, position, function.calls, program, profiles)
    }

    for at, call in program.functions[caller].calls {
      invariant is_on_the_way(ran, program, profiles)
      invariant every position, function in program.functions {
        callers.has(position)
          or position == caller
          or has_its_calls(ran, position, function.calls, program, profiles)
      }

      invariant callers.has(caller)
        or has_its_calls(ran, caller, program.functions[caller].calls[..at], program, profiles)

      if call.is_cut_off or not ran[caller][call.block] { continue }
      callee = program.names.get(call.callee) else continue
      if profiles[callee].is_listed or ran[callee][0] { continue }
      ran[callee] = in_function(program.functions[callee], profiles[callee], is_called: true)
      callers.push(callee)
    }
  }

  ran
}

// Returns whether each of one function's blocks ran. If `is_called`, the entry did, counted or not.
fn in_function(function: Function, profile: Profile, is_called: Bool) -> List<Bool> {
  require profile.exits.size == function.blocks.size
  claim explains(result, function, profile) and (result[0] or not is_called)
  claim every others: List<Bool> {
    if explains(others, function, profile) and (others[0] or not is_called) {
      is_within(result, others)
    }
  }

  var reached = List<BlockId>()
  for id, listed in profile.exits {
    if listed is some(exits) and exits.total > 0 { reached.push(id) }
  }

  // A sampled profile can miss the calls, but nothing runs unless the entry did.
  if is_called or profile.calls > 0 or not reached.is_empty() { reached.push(0) }

  var ran = List.filled(function.blocks.size, false)
  while reached.pop() is some(id) {
    invariant if is_called or profile.calls > 0 or ran.has(true) or not reached.is_empty() {
      is_found(ran, reached, 0)
    }

    invariant every each in 0..ran.size {
      (not is_counted(profile, each) or is_found(ran, reached, each))
        and (not ran[each] or has_found_ways(ran, reached, function, profile, each))
    }

    invariant every others: List<Bool> {
      if explains(others, function, profile) and (others[0] or not is_called) {
        is_within(ran, others) and reached.all(each => others.get(each) == true)
      }
    }

    if ran[id] { continue }
    ran[id] = true
    is_open = profile.is_open(function, id)
    exits = profile.exits[id] else Exits { total: 0, held: 0 }
    match function.exit(id) {
      :stop => {}
      :go(target) => if is_open or exits.total > 0 { reached.push(target) }
      :fork(_, if_held, if_not) => {
        if is_open or exits.held > 0 { reached.push(if_held) }
        if is_open or exits.total > exits.held { reached.push(if_not) }
      }
    }
  }

  ran
}
