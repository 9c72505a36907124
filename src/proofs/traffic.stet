// Lemmas that add up a profile's counts to the visits of real calls.
part of traffic

// How many of the visits went to `id` from one of the listed blocks before `end`.
spec fn counted_to(
  visits: [Visit],
  function: Function,
  profile: Profile,
  end: Int,
  id: Int,
) -> Int {
  visits.count(visit => {
    visit.block < end
      and profile.exits.get(visit.block) is some(some(_))
      and goes_to(visit, function, id)
  })
}

spec fn goes_to(visit: Visit, function: Function, id: Int) -> Bool {
  visit.step(function) is :goes_to(target) and target == id
}

spec fn has_counts_up_to(
  arrivals: [Count],
  visits: [Visit],
  function: Function,
  profile: Profile,
  end: Int,
) -> Bool {
  every id, count in arrivals {
    count
      == counted_to(visits, function, profile, end, id) + if id == 0 { profile.calls } else { 0 }
  }
}

// How often the profile says that block `at` went to `id`.
spec fn listed_to(function: Function, profile: Profile, at: BlockId, id: Int) -> Int {
  some(some(exits)) = profile.exits.get(at) else return 0
  match function.leads(at) {
    none | some(:stop) => 0
    some(:go(target)) => if id == target { exits.total } else { 0 }
    some(:fork(_, if_held, if_not)) => (if id == if_held { exits.held } else { 0 })
      + if id == if_not { exits.total - exits.held } else { 0 }
  }
}

proof fn one_more_block(
  earlier: [Count],
  arrivals: [Count],
  visits: [Visit],
  function: Function,
  profile: Profile,
  at: BlockId,
) {
  require gave(visits, function, profile),
    function.leads(at) is not none,
    earlier.size == arrivals.size
  require has_counts_up_to(earlier, visits, function, profile, at)
  require every id, count in arrivals {
    count == earlier[id] + listed_to(function, profile, at, id)
  }

  claim has_counts_up_to(arrivals, visits, function, profile, at + 1)

  prove every id in 0..arrivals.size {
    counted_to(visits, function, profile, at + 1, id)
      == counted_to(visits, function, profile, at, id) + listed_to(function, profile, at, id)
  } by {
    block_adds(visits, function, profile, at, id)
  }
}

proof fn block_adds(visits: [Visit], function: Function, profile: Profile, at: BlockId, id: Int) {
  require function.leads(at) is not none
  claim counted_to(visits, function, profile, at + 1, id)
    == counted_to(visits, function, profile, at, id)
      + if profile.exits.get(at) is some(some(_)) { went_to(visits, function, at, id) } else { 0 }

  if not visits.is_empty() {
    block_adds(visits[..visits.size - 1], function, profile, at, id)
  }
}

// How often the visits went from block `at` to `id`.
spec fn went_to(visits: [Visit], function: Function, at: BlockId, id: Int) -> Int {
  match function.leads(at) {
    none | some(:stop) => 0
    some(:go(target)) => if id == target { endings_of(visits, at) } else { 0 }
    some(:fork(comparison, if_held, if_not)) => {
      held = times_held(visits, at, comparison)
      (if id == if_held { held } else { 0 })
        + if id == if_not { endings_of(visits, at) - held } else { 0 }
    }
  }
}

proof fn only_jumps_are_left(
  arrivals: [Count],
  onward: [BlockId?],
  visits: [Visit],
  function: Function,
  profile: Profile,
) {
  require gave(visits, function, profile)
  require arrivals.size == function.blocks.size, onward.size == function.blocks.size
  require has_counts_up_to(arrivals, visits, function, profile, function.blocks.size)
  require every id, next in onward {
    function.leads(id) is not none and next == profile.onward(function, id)
  }

  claim flow.balances(visits, arrivals, onward)

  prove every id, count in arrivals {
    count + flow.pending(visits, onward, id) == visits_to(visits, id)
  } by {
    each_visit_has_a_source(onward, visits, function, profile, id, visits.size)
  }
}

// Each visit after the first is the start of another call, or comes from a block that's listed or
// from one that's estimated.
proof fn each_visit_has_a_source(
  onward: [BlockId?],
  visits: [Visit],
  function: Function,
  profile: Profile,
  id: Int,
  end: Int,
) {
  require gave(visits, function, profile),
    0 <= end <= visits.size,
    onward.size == function.blocks.size
  require every each, next in onward {
    function.leads(each) is not none and next == profile.onward(function, each)
  }

  decreases end
  claim visits_to(visits[..end], id) + Int(id == (visits.get(end)?.block else 0))
    == counted_to(visits[..end], function, profile, function.blocks.size, id)
      + flow.pending(visits[..end], onward, id)
      + if id == 0 {
        1 + visits[..end].count(visit => visit.step(function) is :stops)
      } else {
        0
      }

  if end > 0 {
    each_visit_has_a_source(onward, visits, function, profile, id, end - 1)
  }
}
