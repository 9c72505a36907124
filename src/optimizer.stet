// Chooses a function's new layout.
part proofs/optimizer

import ./chains
import ./cost
import ./layout { Layout, Placed }
import ./machine { BlockId, Ending }
import ./program { Function }
import ./traffic { Traffic, describes, stays_in_what_ran }

pub fn best_layout(function: Function, traffic: [Traffic]) -> Layout {
  proved require describes(traffic, function) and stays_in_what_ran(traffic)
  claim result.keeps_successors(function)
  claim result.keeps_branches(function)
  claim result.has_each_block_once(function)
  claim result.starts_at_entry()
  claim result.is_split_by(traffic.map(block => block.has_run))
  claim cost.jumps_in(traffic, result.hot) + cost.jumps_in(traffic, result.cold)
    <= cost.jumps_as_written(function, traffic)

  ran = blocks_where(traffic, has_run: true)
  cold = blocks_where(traffic, has_run: false)
  in_order = arrange(function, traffic, ran, cold)
  proof moving_out_costs_nothing(function, traffic, ran, cold, in_order)

  // Chains are built greedily, and can do worse than the order that the function already has.
  chained = arrange(function, traffic, in_chains(traffic, ran), cold)
  if cost.taken_jumps(traffic, chained) < cost.taken_jumps(traffic, in_order) {
    chained
  } else {
    in_order
  }
}

// Places the blocks in these orders. No choice of orders can break the function.
fn arrange(function: Function, traffic: [Traffic], hot: [BlockId], cold: [BlockId]) -> Layout {
  proved require describes(traffic, function)
  proved require is_area(hot, traffic, true) and is_area(cold, traffic, false)
  claim result.keeps_successors(function)
  claim result.keeps_branches(function)
  claim result.has_each_block_once(function)
  claim result.starts_at_entry()
  claim result.is_split_by(traffic.map(block => block.has_run))
  claim is_placed(result.hot, traffic, hot) and is_placed(result.cold, traffic, cold)

  Layout { hot: place(function, traffic, hot), cold: place(function, traffic, cold) }
}

// Leaves the entry first, and puts the other blocks in order of rank. No choice of ranks can lose
// one.
fn in_chains(traffic: [Traffic], take ran: List<BlockId>) -> List<BlockId> {
  proved require is_area(ran, traffic, true)
  claim is_area(result, traffic, true)

  ranks = chains.ranks(traffic)
  var order = ran
  if order.size > 1 { order[1..].sort_by_int(id => ranks[id]) }
  order
}

fn blocks_where(traffic: [Traffic], has_run: Bool) -> List<BlockId> {
  claim is_area(result, traffic, has_run)
  claim is_in_order(result, traffic, has_run)

  var ids = List<BlockId>()
  for id, block in traffic {
    if block.has_run == has_run { ids.push(id) }
  }

  ids
}

// The list has each block that has run, or each that hasn't, exactly once, and nothing else. If the
// entry is one of them, it's first.
spec fn is_area(ids: [BlockId], traffic: [Traffic], has_run: Bool) -> Bool {
  ids.all(id => id < traffic.size and traffic[id].has_run == has_run)
    and (if traffic.size > 0 and traffic[0].has_run == has_run { ids.first() == 0 })
    and every id, block in traffic {
      ids.count(each => each == id) == Int(block.has_run == has_run)
    }
}

// The blocks keep their order, so any two that were neighbors still are.
spec fn is_in_order(ids: [BlockId], traffic: [Traffic], has_run: Bool) -> Bool {
  ids.map(id => Int(id))
      == range_list(0, traffic.size).filter(id => traffic.get(id)?.has_run == has_run)
    and every at, id in ids {
      if traffic.get(id + 1)?.has_run == has_run { ids.get(at + 1) == id + 1 }
    }
}

// Gives each block the ending that it needs when the blocks are placed in this order.
fn place(function: Function, traffic: [Traffic], order: [BlockId]) -> List<Placed> {
  proved require describes(traffic, function)
  claim result.map(placed => placed.block) == order
  claim layout.leads_as_written(result, function)
  claim is_placed(result, traffic, order)

  List.filled_by(order.size, at => {
    Placed { block: order[at], ending: best_ending(traffic[order[at]], order.get(at + 1)) }
  })
}

fn best_ending(block: Traffic, next: BlockId?) -> Ending {
  block.exit.ending(next, usually_holds: block.held >= block.exits - block.held)
}

spec fn is_placed(area: [Placed], traffic: [Traffic], order: [BlockId]) -> Bool {
  area.size == order.size and every at, placed in area {
    placed.block == order[at]
      and placed.block < traffic.size
      and placed.ending == best_ending(traffic[placed.block], order.get(at + 1))
  }
}
