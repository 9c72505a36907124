// Chooses which of a function's blocks go to the cold area.
import ./cost
import ./layout { Layout }
import ./machine { BlockId }
import ./optimizer
import ./program { Function }
import ./stretches
import ./traffic { Traffic, describes, stays_in_what_ran }

// Lays out the function with the blocks that never ran in the cold area, and the rare ones too,
// as far as that takes no more jumps than the function does as it's written.
pub fn lay_out(function: Function, traffic: [Traffic], ran: [Bool], is_rare: [Bool]) -> Layout {
  proved require describes(traffic, function) and stays_in_what_ran(traffic)
  proved require ran == traffic.map(block => block.has_run)
  proved require is_rare.size == ran.size and (not is_rare[0] or is_rare == ran)
  claim is_acceptable(result, function, traffic, is_rare)
  claim if is_rare[0] { result.hot.is_empty() }

  // A rare block stays hot only if moving all of them would add jumps.
  claim result.hot.all(placed => is_rare.get(placed.block) == false)
    or cost.taken_jumps(traffic, optimizer.best_layout(function, traffic, common(ran, is_rare)))
      > cost.jumps_as_written(function, traffic)

  if not is_rare.has(true) { return optimizer.best_layout(function, traffic, ran) }
  is_common = common(ran, is_rare)
  all_moved = optimizer.best_layout(function, traffic, is_common)

  // A function that moves whole keeps its order, which costs no jump.
  if is_rare[0] { return all_moved }

  written = layout.as_written(function)
  proof cost.written_layout_costs(function, traffic, written)
  max_jumps = cost.taken_jumps(traffic, written)
  if cost.taken_jumps(traffic, all_moved) <= max_jumps { return all_moved }

  // Move the cheapest stretches, and find how many by halving. Trying them one at a time would take
  // quadratic time.
  var best = optimizer.best_layout(function, traffic, ran)
  movable = stretches.cheapest_first(traffic, best.hot.map(placed => placed.block), is_common)
  var moved = 0, too_many = movable.size
  while moved + 1 < too_many {
    // Only a layout that has been measured is kept, so a poor guess at a price can't add jumps.
    invariant is_acceptable(best, function, traffic, is_rare)

    count = (moved + too_many) / 2
    tried = optimizer.best_layout(function, traffic, without(ran, is_common, movable[..count]))
    if cost.taken_jumps(traffic, tried) <= max_jumps {
      best = tried
      moved = count
    } else {
      too_many = count
    }
  }

  best
}

// Returns whether each block ran and isn't rare.
fn common(ran: [Bool], is_rare: [Bool]) -> List<Bool> {
  proved require is_rare.size == ran.size
  claim result.size == ran.size
  claim every id, is_common in result { is_common == (ran[id] and not is_rare[id]) }

  List.filled_by(ran.size, id => ran[id] and not is_rare[id])
}

// Returns which blocks are hot once these stretches have moved. None can move a common block.
fn without(ran: [Bool], is_common: [Bool], moved: [List<BlockId>]) -> List<Bool> {
  proved require is_common.size == ran.size
  claim result.size == ran.size
  claim every id, is_hot in result { is_hot == ran[id] or is_hot == is_common[id] }

  var is_hot = copy ran
  for stretch in moved {
    for id in stretch { is_hot[id] = is_common[id] }
  }

  is_hot
}

// The layout does what the function did, with no more jumps. Each block that never ran is cold, and
// no other is unless it's rare.
pub spec fn is_acceptable(
  chosen: Layout,
  function: Function,
  traffic: [Traffic],
  is_rare: [Bool],
) -> Bool {
  chosen.keeps_successors(function)
    and chosen.keeps_branches(function)
    and chosen.has_each_block_once(function)
    and chosen.starts_at_entry()
    and chosen.hot.all(placed => traffic.get(placed.block)?.has_run == true)
    and chosen.cold.all(placed => {
      traffic.get(placed.block)?.has_run == false or is_rare.get(placed.block) == true
    })
    and cost.jumps_in(traffic, chosen.hot) + cost.jumps_in(traffic, chosen.cold)
      <= cost.jumps_as_written(function, traffic)
}
