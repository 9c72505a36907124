// Chooses which of a function's blocks go to the cold area.
import ./cost
import ./layout { Layout }
import ./optimizer
import ./program { Function }
import ./traffic { Traffic, describes, stays_in_what_ran }

// Lays out the function with the blocks that never ran in the cold area, and the rare ones too
// unless it would then take more jumps than it does as it's written.
pub fn lay_out(function: Function, traffic: [Traffic], ran: [Bool], is_rare: [Bool]) -> Layout {
  proved require describes(traffic, function) and stays_in_what_ran(traffic)
  proved require ran == traffic.map(block => block.has_run)
  proved require is_rare.size == ran.size and (not is_rare[0] or is_rare == ran)
  claim is_acceptable(result, function, traffic, is_rare)
  claim if is_rare[0] { result.hot.is_empty() }

  if not is_rare.has(true) { return optimizer.best_layout(function, traffic, ran) }
  is_common = List.filled_by(ran.size, id => ran[id] and not is_rare[id])
  all_moved = optimizer.best_layout(function, traffic, is_common)

  // A function that moves whole keeps its order, which costs no jump.
  if is_rare[0] { return all_moved }

  written = layout.as_written(function)
  proof cost.written_layout_costs(function, traffic, written)
  if cost.taken_jumps(traffic, all_moved) <= cost.taken_jumps(traffic, written) { return all_moved }
  optimizer.best_layout(function, traffic, ran)
}

// The layout does what the function did, with no more jumps. Each block that never ran is cold, and
// no other is unless it's rare.
pub spec fn is_acceptable(
  chosen: Layout,
  function: Function,
  traffic: [Traffic],
  is_rare: [Bool],
) -> Bool {
  chosen.keeps_successors(function)
    and chosen.keeps_branches(function)
    and chosen.has_each_block_once(function)
    and chosen.starts_at_entry()
    and chosen.hot.all(placed => traffic.get(placed.block)?.has_run == true)
    and chosen.cold.all(placed => {
      traffic.get(placed.block)?.has_run == false or is_rare.get(placed.block) == true
    })
    and cost.jumps_in(traffic, chosen.hot) + cost.jumps_in(traffic, chosen.cold)
      <= cost.jumps_as_written(function, traffic)
}
