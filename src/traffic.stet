// Works out how often each block ran. A profile needn't list the blocks that jump or run on, so
// their counts may have to follow from the others.
part proofs/traffic

import ./coverage { explains }
import ./flow
import ./machine { BlockId, Exit }
import ./profile { Count, Exits, Profile }
import ./program { Function }
import ./runs { Visit, endings_of, gave, times_held, visits_to }

// `exit` is where a block leads, and `exits` is how often it went there. A block can have run and
// have no exits, if it stops, if it's a dead end or if the profile has a gap.
pub data Traffic {
  exit: Exit,
  has_run: Bool,
  exits: Exits,
  takes_every_way: Bool = false,  // It ran and is open, so even a way out with no count was used.
}

// Each item has the exit of the block at its position, and no block has run unless the entry has.
pub spec fn describes(traffic: [Traffic], function: Function) -> Bool {
  traffic.size == function.blocks.size and every id, block in traffic {
    function.leads(id) == block.exit and (traffic[0].has_run or not block.has_run)
  }
}

// Each block that the profile lists has those counts, and a branch that it doesn't list has none.
pub spec fn has_listed_counts(traffic: [Traffic], profile: Profile) -> Bool {
  traffic.size == profile.exits.size and every id, block in traffic {
    if profile.exits[id] is some(listed) {
      block.exits == listed
    } else {
      block.exits.total == 0 or block.exit is :go(_)
    }
  }
}

// Nothing is counted on the way out of a block that never ran, or on the way into one.
pub spec fn stays_in_what_ran(traffic: [Traffic]) -> Bool {
  every block in traffic {
    (block.has_run or block.exits.total == 0) and match block.exit {
      :stop => true
      :go(target) => block.exits.total == 0 or has_run(traffic, target)
      :fork(_, if_held, if_not) => (block.exits.held == 0 or has_run(traffic, if_held))
        and (block.exits.held == block.exits.total or has_run(traffic, if_not))
    }
  }
}

spec fn has_run(traffic: [Traffic], id: BlockId) -> Bool {
  id < traffic.size and traffic[id].has_run
}

// Each block's counts are those of these visits.
pub spec fn tallies(traffic: [Traffic], visits: [Visit]) -> Bool {
  every id, block in traffic {
    (block.exit is :stop or block.exits.total == endings_of(visits, id))
      and if block.exit is :fork(comparison, _, _) {
        block.exits.held == times_held(visits, id, comparison)
      }
  }
}

// How often the function's calls, and the listed blocks before `end`, are said to reach this block.
pub spec fn listed_arrivals(function: Function, profile: Profile, end: BlockId, id: Int) -> Int {
  range_list(0, end).sum(at => listed_to(function, profile, at, id))
    + if id == 0 { profile.calls } else { 0 }
}

// Returns the traffic of each of the function's blocks. `ran` says which of them ran.
pub fn of(function: Function, profile: Profile, ran: [Bool]) -> List<Traffic> {
  proved require explains(ran, function, profile)
  claim describes(result, function)
  claim has_listed_counts(result, profile)
  claim stays_in_what_ran(result)
  claim result.map(block => block.has_run) == ran
  claim every visits: List<Visit> {
    if gave(visits, function, profile) { tallies(result, visits) }
  }

  arrivals = count_arrivals(function, profile)
  List.filled_by(function.blocks.size, id => {
    exit = function.exit(id)
    estimate = if exit is :go(_) and not function.blocks[id].is_dead_end { arrivals[id] } else { 0 }
    exits = profile.exits[id] else Exits { total: estimate, held: 0 }
    takes_every_way = ran[id] and profile.is_open(function, id)
    Traffic { exit, has_run: ran[id], exits, takes_every_way }
  })
}

// Returns how often control reached each block.
pub fn count_arrivals(function: Function, profile: Profile) -> List<Count> {
  proved require profile.exits.size == function.blocks.size
  claim result.size == function.blocks.size and result[0] >= profile.calls
  claim every id, count in result { count >= listed_arrivals(function, profile, result.size, id) }
  claim every id in 0..result.size {
    has_listed_arrivals(result, function.leads(id), profile.exits[id])
  }

  claim every id in 0..result.size {
    if profile.onward(function, id) is some(target) {
      target < result.size and result[id] <= result[target]
    }
  }

  claim every marks: List<Bool> {
    if explains(marks, function, profile) {
      every id, count in result { count == 0 or marks[id] }
    }
  }

  claim every visits: List<Visit> {
    if gave(visits, function, profile) {
      every id, count in result { count == visits_to(visits, id) }
    }
  }

  size = function.blocks.size
  var arrivals = List<Count>.filled(size, 0)
  arrivals[0] = profile.calls
  for at in 0..size {
    invariant arrivals.size == size and arrivals[0] >= profile.calls
    invariant every id, count in arrivals { count == listed_arrivals(function, profile, at, id) }
    invariant every id in 0..at {
      has_listed_arrivals(arrivals, function.leads(id), profile.exits[id])
    }

    invariant every marks: List<Bool> {
      if explains(marks, function, profile) {
        every id, count in arrivals { count == 0 or marks[id] }
      }
    }

    invariant every visits: List<Visit> {
      if gave(visits, function, profile) {
        has_counts_up_to(arrivals, visits, function, profile, at)
      }
    }

    spec earlier = arrivals
    exit = function.exit(at)
    if profile.exits[at] is some(exits) {
      match exit {
        :stop => {}
        :go(target) => arrivals[target] += exits.total
        :fork(_, if_held, if_not) => {
          arrivals[if_held] += exits.held
          arrivals[if_not] += exits.failed()
        }
      }
    }

    prove every visits: List<Visit> {
      if gave(visits, function, profile) {
        has_counts_up_to(arrivals, visits, function, profile, at + 1)
      }
    } by {
      one_more_block(earlier, arrivals, visits, function, profile, at)
    }
  }

  onward = List.filled_by(size, id => profile.onward(function, id))
  prove every visits: List<Visit> {
    if gave(visits, function, profile) { flow.balances(visits, arrivals, onward) }
  } by {
    only_jumps_are_left(arrivals, onward, visits, function, profile)
  }

  flow.pass_on(edit arrivals, onward)
  arrivals
}

// Each block that this one leads to was reached at least as often as it's listed as going there.
spec fn has_listed_arrivals(arrivals: [Count], exit: Exit?, listed: Exits?) -> Bool {
  exits = listed else return true
  match exit {
    none | some(:stop) => true
    some(:go(target)) => target < arrivals.size and exits.total <= arrivals[target]
    some(:fork(_, if_held, if_not)) => if_held < arrivals.size
      and exits.held <= arrivals[if_held]
      and if_not < arrivals.size
      and exits.total - exits.held <= arrivals[if_not]
  }
}
