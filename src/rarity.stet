// Finds the blocks that hardly ever ran.
import ./coverage { explains }
import ./machine { BlockId }
import ./profile { Profile }
import ./program { Function }
import ./runs { Visit, gave, visits_to }
import ./traffic

// The highest count that a rare block can have.
pub type Threshold = Int where it >= 1, "has to be at least 1"

// The profile has no gap, and the counts that it lists into this block, and out of it, are within
// the threshold. Estimates can still add to those.
pub spec fn allows(
  function: Function,
  profile: Profile,
  ran: [Bool],
  threshold: Threshold?,
  id: BlockId,
) -> Bool {
  threshold is some(most)
    and profile.is_listed
    and (every each, has_run in ran {
      if has_run and function.leads(each) is some(:fork(_, _, _)) {
        profile.exits.get(each) is some(some(_)) or function.blocks.get(each)?.is_dead_end == true
      }
    })
    and traffic.listed_arrivals(function, profile, function.blocks.size, id) <= most
    and (if profile.exits.get(id) is some(some(exits)) { exits.total <= most })
}

// Returns whether each of the function's blocks is rare. With no threshold, none is.
pub fn of(function: Function, profile: Profile, ran: [Bool], threshold: Threshold?) -> List<Bool> {
  proved require explains(ran, function, profile)
  claim result.size == ran.size and (not result[0] or result == ran)
  claim every id, is_rare in result {
    if is_rare { ran[id] and allows(function, profile, ran, threshold, id) }
  }

  // By an exact profile, a block's count is how often it was really visited.
  claim every visits: List<Visit> {
    if gave(visits, function, profile) and threshold is some(most) {
      every id, is_rare in result { not is_rare or visits_to(visits, id) <= most }
    }
  }

  claim every visits: List<Visit> {
    if gave(visits, function, profile)
        and threshold is some(most)
        and profile.is_listed
        and (every id, has_run in ran { has_run == (visits_to(visits, id) > 0) }) {
      (every id in 1..ran.size { result[id] == (0 < visits_to(visits, id) <= most) })
        and if (every id in 0..ran.size { visits_to(visits, id) <= most }) { result == ran }
    }
  }

  most = threshold else return List.filled(ran.size, false)
  if has_gap(function, profile, ran) { return List.filled(ran.size, false) }

  // A block that isn't listed is never taken to have been left more often than it was reached.
  arrivals = traffic.count_arrivals(function, profile)
  var is_rare = List.filled_by(ran.size, id => {
    ran[id] and max(arrivals[id], profile.exits[id]?.total else 0) <= most
  })

  // A function starts at its first block, so the entry can't move out ahead of the others.
  if is_rare != ran { is_rare[0] = false }
  is_rare
}

// Whether the profile may be hiding a busy path. A dead end never gets to its branch, so hides
// none.
fn has_gap(function: Function, profile: Profile, ran: [Bool]) -> Bool {
  if not profile.is_listed { return true }
  for id, has_run in ran {
    if has_run and profile.is_open(function, id) and function.exit(id) is :fork(_, _, _) {
      return true
    }
  }

  false
}
