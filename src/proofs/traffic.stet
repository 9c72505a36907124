// Lemmas that add up a profile's branches to the visits of real calls.
part of traffic

// How many of the visits went to `id` by a branch of one of the blocks before `end`.
spec fn branched_to(visits: [Visit], function: Function, end: Int, id: Int) -> Int {
  visits.count(visit => {
    visit.block < end
      and function.leads(visit.block) is some(:fork(_, _, _))
      and goes_to(visit, function, id)
  })
}

spec fn goes_to(visit: Visit, function: Function, id: Int) -> Bool {
  visit.step(function) is :goes_to(target) and target == id
}

spec fn has_branches_up_to(
  arrivals: [Count],
  visits: [Visit],
  function: Function,
  calls: Int,
  end: Int,
) -> Bool {
  every id, count in arrivals {
    count == branched_to(visits, function, end, id) + if id == 0 { calls } else { 0 }
  }
}

// How often the profile says that block `at` went to `id`.
spec fn listed_to(function: Function, profile: Profile, at: BlockId, id: Int) -> Int {
  some(some(exits)) = profile.exits.get(at) else return 0
  match function.leads(at) {
    none | some(:stop) => 0
    some(:go(target)) => if id == target { exits.total } else { 0 }
    some(:fork(_, if_held, if_not)) => (if id == if_held { exits.held } else { 0 })
      + if id == if_not { exits.total - exits.held } else { 0 }
  }
}

proof fn one_more_branch(
  earlier: [Count],
  arrivals: [Count],
  visits: [Visit],
  function: Function,
  profile: Profile,
  at: BlockId,
) {
  require gave(visits, function, profile), at < function.blocks.size, earlier.size == arrivals.size
  require has_branches_up_to(earlier, visits, function, profile.calls, at)
  require every id, count in arrivals {
    count == earlier[id] + listed_to(function, profile, at, id)
  }

  claim has_branches_up_to(arrivals, visits, function, profile.calls, at + 1)

  prove every id in 0..arrivals.size {
    branched_to(visits, function, at + 1, id)
      == branched_to(visits, function, at, id) + listed_to(function, profile, at, id)
  } by {
    branch_adds(visits, function, at, id)
  }
}

proof fn branch_adds(visits: [Visit], function: Function, at: BlockId, id: Int) {
  claim branched_to(visits, function, at + 1, id)
    == branched_to(visits, function, at, id)
      + if function.leads(at) is some(:fork(comparison, if_held, if_not)) {
        held = times_held(visits, at, comparison)
        (if id == if_held { held } else { 0 })
          + if id == if_not { endings_of(visits, at) - held } else { 0 }
      } else {
        0
      }

  if not visits.is_empty() { branch_adds(visits[..visits.size - 1], function, at, id) }
}

proof fn only_jumps_are_left(
  arrivals: [Count],
  onward: [BlockId?],
  visits: [Visit],
  function: Function,
  profile: Profile,
) {
  require gave(visits, function, profile)
  require arrivals.size == function.blocks.size, onward.size == function.blocks.size
  require has_branches_up_to(arrivals, visits, function, profile.calls, function.blocks.size)
  require every id, next in onward {
    function.leads(id) is not none and next == function.onward(id)
  }

  claim flow.balances(visits, arrivals, onward)

  prove every id, count in arrivals {
    count + flow.pending(visits, onward, id) == visits_to(visits, id)
  } by {
    each_visit_has_a_source(onward, visits, function, id, visits.size)
  }
}

// Each visit after the first is the start of another call, or comes by a branch or without one.
proof fn each_visit_has_a_source(
  onward: [BlockId?],
  visits: [Visit],
  function: Function,
  id: Int,
  end: Int,
) {
  require runs.are_whole_calls(visits, function),
    0 <= end <= visits.size,
    onward.size == function.blocks.size
  require every each, next in onward {
    function.leads(each) is not none and next == function.onward(each)
  }

  decreases end
  claim visits_to(visits[..end], id) + Int(id == (visits.get(end)?.block else 0))
    == branched_to(visits[..end], function, function.blocks.size, id)
      + flow.pending(visits[..end], onward, id)
      + if id == 0 {
        1 + visits[..end].count(visit => visit.step(function) is :stops)
      } else {
        0
      }

  if end > 0 {
    each_visit_has_a_source(onward, visits, function, id, end - 1)
  }
}
