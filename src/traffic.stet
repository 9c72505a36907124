// Works out how often each block ran. A profile needn't list the blocks that jump or run on, so
// their counts may have to follow from the others.
part proofs/traffic

import ./flow
import ./machine { BlockId, Exit }
import ./profile { Count, Exits, Profile }
import ./program { Function }
import ./runs { Visit, endings_of, gave, times_held, visits_to }

// `exits` is how often control went from this block to another, or to itself. `held` is how many of
// those times its branch's condition, as it was written, held. A block can have run and have no
// exits, if it stops, if it's a dead end or if the profile leaves out its branch.
pub data Traffic { exit: Exit, has_run: Bool, exits: Count, held: Count } where held <= exits

// Each item has the exit of the block at its position, and no block has run unless the entry has.
pub spec fn describes(traffic: [Traffic], function: Function) -> Bool {
  traffic.size == function.blocks.size and every id, block in traffic {
    function.leads(id) == block.exit and (traffic[0].has_run or not block.has_run)
  }
}

// Each block that the profile lists has those counts, and a branch that it doesn't list has none.
pub spec fn has_listed_counts(traffic: [Traffic], profile: Profile) -> Bool {
  traffic.size == profile.exits.size and every id, block in traffic {
    if profile.exits[id] is some(listed) {
      block.exits == listed.total and block.held == listed.held
    } else {
      block.exits == 0 or block.exit is :go(_)
    }
  }
}

// The marks include every block that has to have run, going by the profile.
pub spec fn explains(marks: [Bool], function: Function, profile: Profile) -> Bool {
  marks.size == function.blocks.size
    and marks.size == profile.exits.size
    and (marks[0] or (profile.calls == 0 and not marks.has(true)))
    and follows_jumps(marks, function, profile)
    and every id in 0..marks.size {
      explains_counts(marks, id, function.leads(id), profile.exits[id])
    }
}

spec fn follows_jumps(marks: [Bool], function: Function, profile: Profile) -> Bool {
  marks.size == function.blocks.size and every id in 0..marks.size {
    if marks[id] and profile.onward(function, id) is some(target) { marks.get(target) == true }
  }
}

spec fn explains_counts(marks: [Bool], id: Int, exit: Exit?, listed: Exits?) -> Bool {
  if listed is some(exits) and exits.total > 0 {
    marks.get(id) == true and match exit {
      none | some(:stop) => true
      some(:go(target)) => marks.get(target) == true
      some(:fork(_, if_held, if_not)) => (exits.held == 0 or marks.get(if_held) == true)
        and (exits.held == exits.total or marks.get(if_not) == true)
    }
  }
}

// The marks are on just the blocks that have to have run. For any profile, only one list fits.
pub spec fn is_what_ran(marks: [Bool], function: Function, profile: Profile) -> Bool {
  explains(marks, function, profile) and every others: List<Bool> {
    if explains(others, function, profile) {
      every id, is_marked in marks { others[id] or not is_marked }
    }
  }
}

// Nothing is counted on the way out of a block that never ran, or on the way into one.
pub spec fn stays_in_what_ran(traffic: [Traffic]) -> Bool {
  every block in traffic {
    (block.has_run or block.exits == 0) and match block.exit {
      :stop => true
      :go(target) => block.exits == 0 or has_run(traffic, target)
      :fork(_, if_held, if_not) => (block.held == 0 or has_run(traffic, if_held))
        and (block.held == block.exits or has_run(traffic, if_not))
    }
  }
}

spec fn has_run(traffic: [Traffic], id: BlockId) -> Bool {
  id < traffic.size and traffic[id].has_run
}

// Each block's traffic is that of these visits.
pub spec fn tallies(traffic: [Traffic], visits: [Visit]) -> Bool {
  every id, block in traffic {
    block.has_run == (visits_to(visits, id) > 0)
      and (block.exit is :stop or block.exits == endings_of(visits, id))
      and if block.exit is :fork(comparison, _, _) {
        block.held == times_held(visits, id, comparison)
      }
  }
}

// Returns the traffic of each of the function's blocks.
pub fn of(function: Function, profile: Profile) -> List<Traffic> {
  require profile.exits.size == function.blocks.size
  claim describes(result, function)
  claim has_listed_counts(result, profile)
  claim stays_in_what_ran(result)
  claim is_what_ran(result.map(block => block.has_run), function, profile)
  claim every visits: List<Visit> {
    if gave(visits, function, profile) { tallies(result, visits) }
  }

  var traffic = as_counted(function, profile)

  // A sampled profile can miss the calls, but nothing runs unless the entry did.
  if traffic.any(block => block.has_run) { mark_from_entry(edit traffic, function, profile) }

  traffic
}

// Returns the traffic in which a block has run only if a count leads to it or from it.
fn as_counted(function: Function, profile: Profile) -> List<Traffic> {
  proved require profile.exits.size == function.blocks.size
  claim result.size == function.blocks.size and (profile.calls == 0 or result[0].has_run)
  claim stays_in_what_ran(result)
  claim has_listed_counts(result, profile)
  claim every id, block in result { function.leads(id) == block.exit }
  claim every id, block in result {
    if block.has_run and profile.onward(function, id) is some(target) { has_run(result, target) }
  }

  claim every marks: List<Bool> {
    if explains(marks, function, profile) {
      every id, block in result { marks[id] or not block.has_run }
    }
  }

  claim every visits: List<Visit> {
    if gave(visits, function, profile) { tallies(result, visits) }
  }

  arrivals = count_arrivals(function, profile)
  List.filled_by(function.blocks.size, id => {
    exit = function.exit(id)
    (exits, held) = match (exit, profile.exits[id]) {
      (_, some(listed)) => (listed.total, listed.held)
      (:go(_), none) if not function.blocks[id].is_dead_end => (arrivals[id], 0)
      else => (0, 0)
    }

    Traffic { exit, has_run: arrivals[id] > 0 or exits > 0, exits, held }
  })
}

// Marks the entry as having run, and each block that it can only go on to.
fn mark_from_entry(edit traffic: [Traffic], function: Function, profile: Profile) {
  proved require traffic.size == function.blocks.size
  claim traffic.size > 0 and traffic[0].has_run
  claim if (old traffic)[0].has_run { traffic == old traffic }
  claim every id, block in old traffic {
    traffic[id] == block
      or (traffic[id] == Traffic { ..block, has_run: true }
        and if profile.onward(function, id) is some(target) { has_run(traffic, target) })
  }

  claim every marks: List<Bool> {
    if follows_jumps(marks, function, profile) and marks[0] {
      every id, block in traffic { marks[id] or block == (old traffic)[id] }
    }
  }

  var at: BlockId = 0
  while not traffic[at].has_run {
    invariant at == 0 or has_run(traffic, 0)
    invariant every id, block in old traffic {
      traffic[id] == block
        or (traffic[id] == Traffic { ..block, has_run: true }
          and if profile.onward(function, id) is some(target) {
            target == at or has_run(traffic, target)
          })
    }

    invariant every marks: List<Bool> {
      if follows_jumps(marks, function, profile) and marks[0] {
        marks.get(at) == true
          and every id, block in traffic { marks[id] or block == (old traffic)[id] }
      }
    }

    traffic[at].has_run = true
    if profile.onward(function, at) is some(target) { at = target }
  }
}

// Returns how often control reached each block.
fn count_arrivals(function: Function, profile: Profile) -> List<Count> {
  proved require profile.exits.size == function.blocks.size
  claim result.size == function.blocks.size and result[0] >= profile.calls
  claim every id in 0..result.size {
    has_listed_arrivals(result, function.leads(id), profile.exits[id])
  }

  claim every id in 0..result.size {
    if profile.onward(function, id) is some(target) {
      target < result.size and result[id] <= result[target]
    }
  }

  claim every marks: List<Bool> {
    if explains(marks, function, profile) {
      every id, count in result { count == 0 or marks[id] }
    }
  }

  claim every visits: List<Visit> {
    if gave(visits, function, profile) {
      every id, count in result { count == visits_to(visits, id) }
    }
  }

  size = function.blocks.size
  var arrivals = List<Count>.filled(size, 0)
  arrivals[0] = profile.calls
  for at in 0..size {
    invariant arrivals.size == size and arrivals[0] >= profile.calls
    invariant every id in 0..at {
      has_listed_arrivals(arrivals, function.leads(id), profile.exits[id])
    }

    invariant every marks: List<Bool> {
      if explains(marks, function, profile) {
        every id, count in arrivals { count == 0 or marks[id] }
      }
    }

    invariant every visits: List<Visit> {
      if gave(visits, function, profile) {
        has_branches_up_to(arrivals, visits, function, profile.calls, at)
      }
    }

    spec earlier = arrivals
    if profile.exits[at] is some(exits) {
      match function.exit(at) {
        :stop => {}
        :go(target) => arrivals[target] += exits.total
        :fork(_, if_held, if_not) => {
          arrivals[if_held] += exits.held
          arrivals[if_not] += exits.total - exits.held
        }
      }
    }

    prove every visits: List<Visit> {
      if gave(visits, function, profile) {
        has_branches_up_to(arrivals, visits, function, profile.calls, at + 1)
      }
    } by {
      one_more_branch(earlier, arrivals, visits, function, profile, at)
    }
  }

  onward = List.filled_by(size, id => profile.onward(function, id))
  prove every visits: List<Visit> {
    if gave(visits, function, profile) { flow.balances(visits, arrivals, onward) }
  } by {
    only_jumps_are_left(arrivals, onward, visits, function, profile)
  }

  flow.pass_on(edit arrivals, onward)
  arrivals
}

// Each block that this one leads to was reached at least as often as it's listed as going there.
spec fn has_listed_arrivals(arrivals: [Count], exit: Exit?, listed: Exits?) -> Bool {
  exits = listed else return true
  match exit {
    none | some(:stop) => true
    some(:go(target)) => target < arrivals.size and exits.total <= arrivals[target]
    some(:fork(_, if_held, if_not)) => if_held < arrivals.size
      and exits.held <= arrivals[if_held]
      and if_not < arrivals.size
      and exits.total - exits.held <= arrivals[if_not]
  }
}
