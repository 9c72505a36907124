// Works out how often each block ran. A profile only counts calls and branches, so the counts of
// the blocks that jump or run on have to follow from those.
import ./machine { BlockId, Exit }
import ./profile { Count, Profile }
import ./program { Function }

// `exits` is how often control went from this block to another, or to itself. `held` is how many of
// those times its branch's condition, as it was written, held. A block can have run and have no
// exits, if it stops or if the profile leaves out its branch.
pub data Traffic { exit: Exit, has_run: Bool, exits: Count, held: Count } where held <= exits

// Each item has the exit of the block at its position, and no block has run unless the entry has.
pub spec fn describes(traffic: [Traffic], function: Function) -> Bool {
  traffic.size == function.blocks.size and every id, block in traffic {
    function.blocks[id].ending.exit(function.next(id)) == block.exit
      and (traffic[0].has_run or not block.has_run)
  }
}

// Returns the traffic of each of the function's blocks.
pub fn of(function: Function, profile: Profile) -> List<Traffic> {
  require profile.branches.size == function.blocks.size
  claim describes(result, function)

  arrivals = count_arrivals(function, profile)
  var traffic = List.filled_by(function.blocks.size, id => {
    exit = function.exit(id)
    (exits, held) = match (exit, profile.branches[id]) {
      (:go(_), _) => (arrivals[id], 0)
      (_, some(outcomes)) => (outcomes.held + outcomes.failed, outcomes.held)
      else => (0, 0)
    }

    Traffic { exit, has_run: arrivals[id] > 0 or exits > 0, exits, held }
  })

  // A sampled profile can miss the calls, but nothing runs unless the entry did.
  if traffic.any(block => block.has_run) { mark_from_entry(edit traffic) }
  traffic
}

// Marks the entry as having run, and each block that it can only go on to.
fn mark_from_entry(edit traffic: [Traffic]) {
  var id: BlockId = 0
  while not traffic[id].has_run {
    traffic[id].has_run = true
    if traffic[id].exit is :go(target) { id = target }
  }
}

// Returns how often control reached each block.
fn count_arrivals(function: Function, profile: Profile) -> List<Count> {
  size = function.blocks.size
  var arrivals = List<Count>.filled(size, 0)
  arrivals[0] = profile.calls

  // `onward` is where a block that has no branch leads, until its count has been passed on there.
  // `awaited` is how many such counts a block has still to get.
  var onward = List<BlockId?>.filled(size, none), awaited = List.filled(size, 0)
  for id in 0..size {
    match function.exit(id) {
      :stop => {}
      :go(target) => {
        onward[id] = target
        awaited[target] += 1
      }
      :fork(_, if_held, if_not) => if profile.branches[id] is some(outcomes) {
        arrivals[if_held] += outcomes.held
        arrivals[if_not] += outcomes.failed
      }
    }
  }

  for start in 0..size {
    var id: BlockId = start
    while awaited[id] == 0 and onward[id].take() is some(target) {
      arrivals[target] += arrivals[id]
      awaited[target] -= 1
      id = target
    }
  }

  // What's left is loops that have no branch, whose laps no profile counts. Each arrival at such a
  // loop is taken to go round it once.
  var members = List<BlockId>()
  for start in 0..size {
    var id: BlockId = start
    members.clear()
    while onward[id].take() is some(target) {
      members.push(id)
      id = target
    }

    laps = members.sum(member => arrivals[member])
    for member in members { arrivals[member] = laps }
  }

  arrivals
}
