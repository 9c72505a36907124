// What holds while the search runs, and lemmas that compare its marks with real calls.
part of coverage

// Each function's marks fit its own profile, and none is on a block that doesn't count as having
// run.
spec fn is_on_the_way(marks: [List<Bool>], program: Program, profiles: [Profile]) -> Bool {
  marks.size == program.functions.size
    and profiles.size == program.functions.size
    and (every position, function in program.functions {
      explains(marks[position], function, profiles[position])
        and if profiles[position].is_listed {
          has_none_extra(marks[position], function, profiles[position])
        }
    })
    and every others: List<List<Bool>> {
      if explains_program(others, program, profiles) {
        every position, own in marks { is_within(own, others[position]) }
      }
    }
}

spec fn is_counted(profile: Profile, id: Int) -> Bool {
  profile.exits.get(id) is some(some(exits)) and exits.total > 0
}

spec fn is_found(ran: [Bool], reached: [BlockId], id: BlockId) -> Bool {
  ran.get(id) == true or reached.has(id)
}

spec fn has_found_ways(
  ran: [Bool],
  reached: [BlockId],
  function: Function,
  profile: Profile,
  id: BlockId,
) -> Bool {
  is_open = profile.is_open(function, id)
  exits = (profile.exits.get(id) else none) else Exits { total: 0, held: 0 }
  match function.leads(id) {
    none | some(:stop) => true
    some(:go(target)) => if is_open or exits.total > 0 { is_found(ran, reached, target) }
    some(:fork(_, if_held, if_not)) => (if is_open or exits.held > 0 {
      is_found(ran, reached, if_held)
    }) and if is_open or exits.total > exits.held { is_found(ran, reached, if_not) }
  }
}

// Whatever the profile leaves out, if the entry is marked, so is each block that really ran.
pub proof fn misses_no_visit(marks: [Bool], function: Function, profile: Profile, visits: [Visit]) {
  require explains(marks, function, profile), marks[0], agrees_with(visits, function, profile)
  require every id in 0..marks.size { function.leads(id) is not none }
  claim every visit in visits { marks[visit.block] }

  prove every at, visit in visits { marks[visit.block] } by {
    is_marked_at(marks, function, profile, visits, at)
  }
}

proof fn is_marked_at(
  marks: [Bool],
  function: Function,
  profile: Profile,
  visits: [Visit],
  at: Int,
) {
  require explains(marks, function, profile), marks[0], agrees_with(visits, function, profile)
  require every id in 0..marks.size { function.leads(id) is not none }
  require 0 <= at < visits.size
  decreases at
  claim marks[visits[at].block]

  if at > 0 { is_marked_at(marks, function, profile, visits, at - 1) }
}

// With exact counts, the marks are on just the blocks that really ran.
pub proof fn marks_just_the_visits(
  marks: [Bool],
  function: Function,
  profile: Profile,
  visits: [Visit],
) {
  require explains(marks, function, profile), gave(visits, function, profile)
  require every id in 0..marks.size { function.leads(id) is not none }
  claim every visit in visits { marks[visit.block] }
  claim if has_none_extra(marks, function, profile) {
    every id, is_marked in marks { visits_to(visits, id) > 0 or not is_marked }
  }

  if not visits.is_empty() {
    prove visits[visits.size - 1].step(function) is :stops
    misses_no_visit(marks, function, profile, visits)
  }

  visited = List.filled_by(marks.size, id => visits_to(visits, id) > 0)
  prove every id in 0..marks.size {
    (endings_of(visits, id) == 0 or visited[id]) and has_ways_taken(visited, visits, function, id)
  } by {
    ways_taken_are_visited(visited, visits, function, id)
  }

  prove every id, listed in profile.exits {
    if listed is some(exits) { explains_counts(visited, function, id, exits) }
  }

  prove every visit in visits {
    profile.exits[visit.block] is not none
      or function.blocks[visit.block].is_dead_end
      or has_every_way(visited, function, visit.block)
  }

  prove explains(visited, function, profile)
}

spec fn has_ways_taken(marks: [Bool], visits: [Visit], function: Function, id: BlockId) -> Bool {
  match function.leads(id) {
    none | some(:stop) => true
    some(:go(target)) => endings_of(visits, id) == 0 or marks.get(target) == true
    some(:fork(comparison, if_held, if_not)) => {
      held = times_held(visits, id, comparison)
      (held == 0 or marks.get(if_held) == true)
        and (held == endings_of(visits, id) or marks.get(if_not) == true)
    }
  }
}

proof fn ways_taken_are_visited(marks: [Bool], visits: [Visit], function: Function, id: BlockId) {
  require are_whole_calls(visits, function)
  require every visit in visits { marks.get(visit.block) == true }
  claim has_ways_taken(marks, visits, function, id)

  prove every visit in visits {
    if visit.step(function) is :goes_to(target) { marks.get(target) == true }
  }
}
