// What it means for a function to run, and for a profile to count that. Only claims use this.
import ./machine { BlockId, Comparison, Ending, Registers, Step }
import ./profile { Exits, Profile }
import ./program { Function }

// One pass through a block, with the registers as they are when it gets to its ending.
// A visit that's cut short never gets there, since it makes a call that doesn't come back, or since
// the run has reached its limit.
pub data Visit { block: BlockId, registers: Registers, is_cut_short: Bool = false }

pub spec fn Visit.step(self, function: Function) -> Step {
  if function.blocks.get(@block) is some(block) {
    if @is_cut_short { :stops } else { block.ending.step(function.next(@block), @registers) }
  } else {
    :runs_off
  }
}

// Whether the visit ends with a taken jump, in the function as it was read.
pub spec fn Visit.jumps(self, function: Function) -> Bool {
  function.blocks.get(@block) is some(block) and @jumps_by(block.ending)
}

pub spec fn Visit.jumps_by(self, ending: Ending) -> Bool {
  not @is_cut_short and ending.jumps(@registers)
}

pub spec fn visits_to(visits: [Visit], id: Int) -> Int { visits.count(visit => visit.block == id) }

// How many of the visits to this block get to its ending.
pub spec fn endings_of(visits: [Visit], id: Int) -> Int {
  visits.count(visit => visit.block == id and not visit.is_cut_short)
}

// The visits are those of some calls of the function, one after another, each of which gets from
// the entry to a `ret` or a `halt`, or is cut short. A dead end always cuts it short.
pub spec fn are_whole_calls(visits: [Visit], function: Function) -> Bool {
  (visits.is_empty() or visits[0].block == 0) and every at, visit in visits {
    visit.block < function.blocks.size
      and (visit.is_cut_short or not function.blocks[visit.block].is_dead_end)
      and match visit.step(function) {
        :stops => at + 1 == visits.size or visits[at + 1].block == 0
        :goes_to(target) => at + 1 < visits.size and visits[at + 1].block == target
        :runs_off => false
      }
  }
}

// The profile has the exact counts of these calls. It lists each branch that they got to, and each
// block that cut one short, unless that block is a dead end or would have stopped anyway.
pub spec fn gave(visits: [Visit], function: Function, profile: Profile) -> Bool {
  agrees_with(visits, function, profile)
    and profile.calls == visits.count(visit => visit.step(function) is :stops)
    and every visit in visits {
      profile.exits[visit.block] is not none
        or function.blocks[visit.block].is_dead_end
        or function.leads(visit.block) is some(:stop)
        or (function.leads(visit.block) is some(:go(_)) and not visit.is_cut_short)
    }
}

// Rule 5 of NOTES.md: it's enough to list every branch, and every block that makes a call and then
// jumps or runs on, whichever calls didn't come back.
pub proof fn full_profile_is_enough(visits: [Visit], function: Function, profile: Profile) {
  require function.is_well_formed(), agrees_with(visits, function, profile)
  require profile.calls == visits.count(visit => visit.step(function) is :stops)
  require every visit in visits {
    not visit.is_cut_short or makes_a_call(function, visit.block)
  }

  require every id, listed in profile.exits {
    match function.leads(id) {
      some(:fork(_, _, _)) => listed is not none
      some(:go(_)) => listed is not none or not makes_a_call(function, id)
      none | some(:stop) => true
    }
  }

  claim gave(visits, function, profile)
}

// Rule 5 of NOTES.md: it's enough to list each block that was entered and doesn't stop, wherever
// the calls were cut short.
pub proof fn recorded_profile_is_enough(visits: [Visit], function: Function, profile: Profile) {
  require agrees_with(visits, function, profile)
  require profile.calls == visits.count(visit => visit.step(function) is :stops)
  require every visit in visits {
    profile.exits[visit.block] is not none or function.blocks[visit.block].ending is :stop
  }

  claim gave(visits, function, profile)
}

spec fn makes_a_call(function: Function, id: BlockId) -> Bool {
  function.calls.any(call => call.block == id)
}

// Each block that the profile lists has the exact counts of these calls. It may leave out any.
pub spec fn agrees_with(visits: [Visit], function: Function, profile: Profile) -> Bool {
  are_whole_calls(visits, function)
    and profile.exits.size == function.blocks.size
    and every id, listed in profile.exits {
      if listed is some(exits) {
        exits.total == endings_of(visits, id)
          and if function.leads(id) is some(:fork(comparison, _, _)) {
            exits.held == times_held(visits, id, comparison)
          }
      }
    }
}

pub spec fn times_held(visits: [Visit], id: Int, comparison: Comparison) -> Int {
  visits.count(
    visit => visit.block == id and not visit.is_cut_short and comparison.holds(visit.registers)
  )
}
