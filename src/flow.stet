// Passes counts along the unlisted blocks that have no branch. Throughout, `onward` is where each
// such block leads, until its count has been passed on there.
part proofs/flow

import ./machine { BlockId }
import ./profile { Count }
import ./runs { Visit, visits_to }

// The marked blocks include each one that has a count, and each one that a marked block leads to.
pub spec fn spans(marks: [Bool], arrivals: [Count], onward: [BlockId?]) -> Bool {
  is_closed(marks, onward)
    and marks.size == arrivals.size
    and every id, count in arrivals { count == 0 or marks[id] }
}

// The visits go where `onward` says, and each one has been counted or has still to be passed on.
pub spec fn balances(visits: [Visit], arrivals: [Count], onward: [BlockId?]) -> Bool {
  follows(visits, onward)
    and every id, count in arrivals { count + pending(visits, onward, id) == visits_to(visits, id) }
}

pub spec fn follows(visits: [Visit], onward: [BlockId?]) -> Bool {
  every at, visit in visits {
    visit.block < onward.size
      and if onward[visit.block] is some(target) {
        at + 1 < visits.size and visits[at + 1].block == target
      }
  }
}

// How many visits to this block come from one whose count hasn't been passed on.
pub spec fn pending(visits: [Visit], onward: [BlockId?], id: Int) -> Int {
  visits.count(
    visit => visit.block < onward.size and onward[visit.block] is some(target) and target == id
  )
}

// Adds each block's count to that of the block that it leads to.
pub fn pass_on(edit arrivals: [Count], take onward: List<BlockId?>) {
  proved require arrivals.size == onward.size
  claim every id in 0..arrivals.size { arrivals[id] >= (old arrivals)[id] }
  claim every id, next in onward {
    if next is some(target) { target < arrivals.size and arrivals[id] <= arrivals[target] }
  }

  // No count gets to a block that it has no way to.
  claim every marks: List<Bool> {
    if spans(marks, old arrivals, onward) { spans(marks, arrivals, onward) }
  }

  // The counts of real calls come out exact.
  claim every visits: List<Visit> {
    if balances(visits, old arrivals, onward) {
      every id, count in arrivals { count == visits_to(visits, id) }
    }
  }

  var left = onward
  pass_along_paths(edit arrivals, edit left)
  spec passed = arrivals
  spec loops = left
  spec outside = loops.map(next => next is none)
  prove every visits: List<Visit> {
    if balances(visits, passed, loops) {
      spans(outside, passed, loops) and every id, count in passed { count == visits_to(visits, id) }
    }
  } by {
    loops_are_never_entered(visits, passed, loops)
  }

  pass_round_loops(edit arrivals, edit left)
}

// How many blocks have still to pass their counts to this one.
spec fn sources(onward: [BlockId?], id: Int) -> Int {
  onward.count(next => next is some(target) and target == id)
}

spec fn is_in_range(onward: [BlockId?]) -> Bool {
  every next in onward {
    if next is some(target) { target < onward.size }
  }
}

// Just one block leads to each block that's left, and none to any other.
spec fn has_only_loops(onward: [BlockId?]) -> Bool {
  is_in_range(onward) and every id, next in onward { sources(onward, id) == Int(next is not none) }
}

// Each block either still leads where it did, or has passed all of its count on.
spec fn is_passed(arrivals: [Count], onward: [BlockId?], given: [BlockId?]) -> Bool {
  arrivals.size == given.size and onward.size == given.size and every id, next in given {
    onward[id] == next
      or (onward[id] is none
        and next is some(target)
        and target < given.size
        and arrivals[id] <= arrivals[target])
  }
}

// Passes on a block's count once it has had all those that lead to it, which leaves only loops.
fn pass_along_paths(edit arrivals: [Count], edit onward: [BlockId?]) {
  proved require arrivals.size == onward.size
  claim has_only_loops(onward)
  claim is_passed(arrivals, onward, old onward)
  claim every id in 0..arrivals.size { arrivals[id] >= (old arrivals)[id] }
  claim every marks: List<Bool> {
    if spans(marks, old arrivals, old onward) { spans(marks, arrivals, old onward) }
  }

  claim every visits: List<Visit> {
    if balances(visits, old arrivals, old onward) { balances(visits, arrivals, onward) }
  }

  var awaited = count_sources(onward)
  for start in 0..onward.size {
    var at: BlockId = start
    while awaited[at] == 0 and onward[at] is some(target) {
      invariant every id in 0..onward.size { awaited[id] == sources(onward, id) }
      invariant every id in 0..=start { id == at or onward[id] is none or awaited[id] > 0 }
      invariant every id in 0..onward.size { onward[id] == (old onward)[id] or awaited[id] == 0 }

      // The target still waits for this block, so it can't have passed its own count on too soon.
      prove awaited[target] > 0
      spec was_arrivals = arrivals
      spec was_onward = onward
      onward[at] = none
      arrivals[target] += arrivals[at]
      awaited[target] -= 1
      prove every visits: List<Visit> {
        if balances(visits, was_arrivals, was_onward) { balances(visits, arrivals, onward) }
      } by {
        passing_keeps_balance(visits, was_arrivals, was_onward, arrivals, at, target)
      }

      at = target
    }
  }

  proof only_loops_are_left(onward)
}

fn count_sources(onward: [BlockId?]) -> List<Int> {
  claim is_in_range(onward)
  claim result.size == onward.size
  claim every id in 0..onward.size { result[id] == sources(onward, id) }

  var counts = List.filled(onward.size, 0)
  for next in onward {
    if next is some(target) { counts[target] += 1 }
  }

  counts
}

// Nothing counts the laps of a loop that has no branch and no listed block. Each arrival at such a
// loop is taken to go round it once.
fn pass_round_loops(edit arrivals: [Count], edit onward: [BlockId?]) {
  proved require arrivals.size == onward.size and has_only_loops(onward)
  claim every id, next in old onward {
    if next is some(target) {
      arrivals[id] <= arrivals[target]
    } else {
      arrivals[id] == (old arrivals)[id]
    }
  }

  claim every id in 0..arrivals.size { arrivals[id] >= (old arrivals)[id] }
  claim every marks: List<Bool> {
    if spans(marks, old arrivals, old onward) { spans(marks, arrivals, old onward) }
  }

  var members = List<BlockId>()
  for start in 0..onward.size {
    invariant has_only_loops(onward) and is_passed(arrivals, onward, old onward)
    invariant every id in 0..start { onward[id] is none }
    invariant every id, next in old onward {
      next is not none or arrivals[id] == (old arrivals)[id]
    }

    take_loop(edit onward, start, edit members)
    share(edit arrivals, members)
  }
}

// Gives each member the total of all their counts.
fn share(edit arrivals: [Count], members: [BlockId]) {
  claim every id in 0..arrivals.size {
    arrivals[id]
      == if members.has(id) {
        members.sum(member => (old arrivals)[member])
      } else {
        (old arrivals)[id]
      }
  }

  claim every id in 0..arrivals.size { arrivals[id] >= (old arrivals)[id] }

  laps = members.sum(member => arrivals[member])
  for member in members { arrivals[member] = laps }
}

// Takes the loop that `start` is in out of `onward`, if there is one, and lists its blocks.
fn take_loop(edit onward: [BlockId?], start: BlockId, edit members: List<BlockId>) {
  proved require start < onward.size and has_only_loops(onward)
  claim has_only_loops(onward) and onward[start] is none
  claim every id in 0..onward.size {
    onward[id] == if members.has(id) { none } else { (old onward)[id] }
  }

  claim every id in members {
    id < onward.size and (old onward)[id] is some(target) and members.has(target)
  }

  claim every marks: List<Bool> {
    if is_closed(marks, old onward) and members.any(id => marks[id]) {
      members.all(id => marks[id])
    }
  }

  var at = start
  members.clear()
  while onward[at] is some(target) {
    invariant at < onward.size and is_in_range(onward)
    invariant every id, next in onward {
      sources(onward, id) + Int(id == at) == Int(next is not none) + Int(id == start)
    }

    invariant every id in 0..onward.size {
      onward[id] == if members.has(id) { none } else { (old onward)[id] }
    }

    invariant every id in members {
      id < onward.size and (old onward)[id] is some(next) and (next == at or members.has(next))
    }

    invariant every marks: List<Bool> {
      if is_closed(marks, old onward) {
        (members.all(id => not marks[id]) or marks[at])
          and (not marks[start] or (marks[at] and members.all(id => marks[id])))
      }
    }

    onward[at] = none
    members.push(at)
    at = target
  }

  // No block has two sources, so the walk can only end where it began.
  prove at == start
}

// A marked block only leads to a marked one.
spec fn is_closed(marks: [Bool], onward: [BlockId?]) -> Bool {
  marks.size == onward.size and every id, next in onward {
    if marks[id] and next is some(target) { marks.get(target) == true }
  }
}
