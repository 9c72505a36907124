// Lemmas about passing counts on.
part of flow

// Each block leads to at most one, so if each that's left has a source, none has a second.
proof fn only_loops_are_left(onward: [BlockId?]) {
  require is_in_range(onward)
  require every id, next in onward { next is none or sources(onward, id) > 0 }
  claim has_only_loops(onward)

  ids = range_list(0, onward.size)
  sources_add_up(onward, onward.size)
  prove ids.sum(id => Int(onward[id] is not none)) == onward.count(next => next is not none)
  prove every id in 0..onward.size { sources(onward, id) == Int(onward[id] is not none) } by {
    sum_le(ids.without(id), each => Int(onward[each] is not none), each => sources(onward, each))
  }
}

proof fn sources_add_up(onward: [BlockId?], end: Int) {
  require end >= 0
  claim range_list(0, end).sum(id => sources(onward, id))
    == onward.count(next => next is some(target) and target < end)
}

proof fn passing_keeps_balance(
  visits: [Visit],
  arrivals: [Count],
  onward: [BlockId?],
  passed: [Count],
  at: BlockId,
  target: BlockId,
) {
  require arrivals.size == onward.size,
    passed.size == onward.size,
    balances(visits, arrivals, onward)
  require at < onward.size, onward[at] == target, sources(onward, at) == 0
  require every id, count in passed {
    count == arrivals[id] + if id == target { arrivals[at] } else { 0 }
  }

  claim balances(visits, passed, onward.with_item_at(at, none))

  prove pending(visits, onward, at) == 0
  prove every id in 0..onward.size {
    pending(visits, onward, id)
      == pending(visits, onward.with_item_at(at, none), id)
        + if id == target { visits_to(visits, at) } else { 0 }
  }
}

// A call that got into a loop with no branch would never have finished.
proof fn loops_are_never_entered(visits: [Visit], arrivals: [Count], onward: [BlockId?]) {
  require arrivals.size == onward.size, has_only_loops(onward), balances(visits, arrivals, onward)
  claim every id, count in arrivals {
    count == visits_to(visits, id) and (count == 0 or onward[id] is none)
  }

  prove every at, visit in visits { onward[visit.block] is none } by {
    is_outside_loops(visits, onward, at)
  }
}

proof fn is_outside_loops(visits: [Visit], onward: [BlockId?], at: Int) {
  require has_only_loops(onward), follows(visits, onward), 0 <= at < visits.size
  decreases visits.size - at
  claim onward[visits[at].block] is none

  if at + 1 < visits.size { is_outside_loops(visits, onward, at + 1) }
}
