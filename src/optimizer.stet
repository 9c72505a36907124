// Chooses a function's new layout.
import ./chains
import ./cost
import ./layout { Layout, Placed }
import ./machine { BlockId }
import ./program { Function }
import ./traffic { Traffic, describes }

pub fn best_layout(function: Function, traffic: [Traffic]) -> Layout {
  proved require describes(traffic, function)
  claim result.keeps_successors(function)
  claim result.has_each_block_once(function)
  claim result.starts_at_entry()
  claim cost.taken_jumps(traffic, result) <= cost.taken_jumps(traffic, layout.as_written(function))

  // Either the function is left as it was, or its cold area has just the blocks that never ran.
  claim result == layout.as_written(function) or is_split(result, traffic)

  // Chains are built greedily, and can do worse than the order that the function already has.
  ranks = chains.ranks(traffic)
  chained = arrange(function, traffic, id => ranks[id])
  in_order = arrange(function, traffic, id => id)
  chained_jumps = cost.taken_jumps(traffic, chained)
  in_order_jumps = cost.taken_jumps(traffic, in_order)

  // Moving only the blocks that never ran shouldn't cost a jump, but the rule doesn't rest on that.
  written = layout.as_written(function)
  if min(chained_jumps, in_order_jumps) > cost.taken_jumps(traffic, written) { return written }
  if chained_jumps < in_order_jumps { chained } else { in_order }
}

spec fn is_split(layout: Layout, traffic: [Traffic]) -> Bool {
  layout.hot.all(placed => placed.block < traffic.size and traffic[placed.block].has_run)
    and layout.cold.all(placed => placed.block < traffic.size and not traffic[placed.block].has_run)
}

// Puts the blocks that ran in the hot area, the entry first and the others in order of rank. The
// rest go to the cold area in their written order. No choice of ranks can break the function.
fn arrange(function: Function, traffic: [Traffic], rank: fn(BlockId) -> Int) -> Layout {
  proved require describes(traffic, function)
  claim result.keeps_successors(function)
  claim result.has_each_block_once(function)
  claim result.starts_at_entry()
  claim is_split(result, traffic)

  hot = hot_order(traffic, rank)
  cold = blocks_where(traffic, has_run: false)
  Layout { hot: place(function, traffic, hot), cold: place(function, traffic, cold) }
}

fn hot_order(traffic: [Traffic], rank: fn(BlockId) -> Int) -> List<BlockId> {
  claim lists_once(result, traffic, true)
  claim if traffic.size > 0 and traffic[0].has_run { result.first() == 0 }

  var order = blocks_where(traffic, has_run: true)
  if order.size > 1 { order[1..].sort_by_int(rank) }
  order
}

fn blocks_where(traffic: [Traffic], has_run: Bool) -> List<BlockId> {
  claim lists_once(result, traffic, has_run)
  claim if traffic.size > 0 and traffic[0].has_run == has_run { result.first() == 0 }

  var ids = List<BlockId>()
  for id, block in traffic {
    if block.has_run == has_run { ids.push(id) }
  }

  ids
}

// The list has each block that has run, or each that hasn't, exactly once, and nothing else.
spec fn lists_once(ids: [BlockId], traffic: [Traffic], has_run: Bool) -> Bool {
  ids.all(id => id < traffic.size and traffic[id].has_run == has_run)
    and every id, block in traffic {
      ids.count(each => each == id) == Int(block.has_run == has_run)
    }
}

// Gives each block the ending that it needs when the blocks are placed in this order.
fn place(function: Function, traffic: [Traffic], order: [BlockId]) -> List<Placed> {
  proved require describes(traffic, function)
  claim result.map(placed => placed.block) == order
  claim layout.leads_as_written(result, function)

  List.filled_by(order.size, at => {
    block = traffic[order[at]]
    usually_holds = block.held >= block.exits - block.held
    Placed { block: order[at], ending: block.exit.ending(order.get(at + 1), usually_holds) }
  })
}
