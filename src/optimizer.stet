// Orders a function's blocks and chooses their endings, once it's known which of them are hot.
part proofs/optimizer

import ./chains
import ./cost
import ./layout { Layout, Placed }
import ./machine { BlockId, Ending }
import ./program { Function }
import ./traffic { Traffic, describes, stays_in_what_ran }

// Puts the blocks that `is_hot` marks in the hot area, and the others in the cold one. The hot ones
// are chained if that saves jumps, but another order might save more.
pub fn layout_for(function: Function, traffic: [Traffic], is_hot: [Bool]) -> Layout {
  proved require describes(traffic, function) and stays_in_what_ran(traffic)
  proved require is_hot.size == traffic.size and (is_hot[0] or not is_hot.has(true))
  claim result.does_the_same(function)
  claim result.is_split_by(is_hot)

  // Moving out just what never ran adds no jump, and nor does moving the whole function.
  claim if is_hot == traffic.map(block => block.has_run) or not is_hot.has(true) {
    not cost.adds_jumps(function, traffic, result)
  }

  hot = blocks_where(is_hot, true)
  cold = blocks_where(is_hot, false)
  in_order = arrange(function, traffic, is_hot, hot, cold)
  prove if is_hot == traffic.map(block => block.has_run) {
    not cost.adds_jumps(function, traffic, in_order)
  } by {
    moving_out_costs_nothing(function, traffic, is_hot, hot, cold, in_order)
  }

  prove if not is_hot.has(true) { not cost.adds_jumps(function, traffic, in_order) } by {
    moving_whole_costs_nothing(function, traffic, is_hot, hot, cold, in_order)
  }

  // Chains are built greedily, and can do worse than the order that the function already has.
  chained = arrange(function, traffic, is_hot, in_chains(traffic, is_hot, hot), cold)
  if cost.taken_jumps(traffic, chained) < cost.taken_jumps(traffic, in_order) {
    chained
  } else {
    in_order
  }
}

// Places the blocks in these orders. No choice of orders can break the function.
fn arrange(
  function: Function,
  traffic: [Traffic],
  is_hot: [Bool],
  hot: [BlockId],
  cold: [BlockId],
) -> Layout {
  proved require describes(traffic, function)
  proved require is_hot.size == traffic.size and (is_hot[0] or not is_hot.has(true))
  proved require is_area(hot, is_hot, true) and is_area(cold, is_hot, false)
  claim result.does_the_same(function)
  claim result.is_split_by(is_hot)
  claim is_placed(result.hot, traffic, hot) and is_placed(result.cold, traffic, cold)

  Layout { hot: place(function, traffic, hot), cold: place(function, traffic, cold) }
}

// Leaves the entry first, and puts the other blocks in order of rank. No choice of ranks can lose
// one.
fn in_chains(traffic: [Traffic], is_hot: [Bool], take hot: List<BlockId>) -> List<BlockId> {
  proved require is_area(hot, is_hot, true)
  claim is_area(result, is_hot, true)

  ranks = chains.ranks(traffic, is_hot)
  var order = hot
  if order.size > 1 { order[1..].sort_by_int(id => ranks[id]) }
  order
}

fn blocks_where(marks: [Bool], wanted: Bool) -> List<BlockId> {
  claim is_area(result, marks, wanted)
  claim is_in_order(result, marks, wanted)

  var ids = List<BlockId>()
  for id, mark in marks {
    if mark == wanted { ids.push(id) }
  }

  ids
}

// The list has each block whose mark is the one that's wanted, exactly once, and nothing else. If
// the entry is one of them, it's first.
spec fn is_area(ids: [BlockId], marks: [Bool], wanted: Bool) -> Bool {
  ids.all(id => id < marks.size and marks[id] == wanted)
    and (if marks.size > 0 and marks[0] == wanted { ids.first() == 0 })
    and every id, mark in marks { ids.count(each => each == id) == Int(mark == wanted) }
}

// The blocks keep their order, so any two that were neighbors still are.
spec fn is_in_order(ids: [BlockId], marks: [Bool], wanted: Bool) -> Bool {
  ids.map(id => Int(id)) == range_list(0, marks.size).filter(id => marks.get(id) == wanted)
    and every at, id in ids {
      if marks.get(id + 1) == wanted { ids.get(at + 1) == id + 1 }
    }
}

// Gives each block the ending that it needs when the blocks are placed in this order.
fn place(function: Function, traffic: [Traffic], order: [BlockId]) -> List<Placed> {
  proved require describes(traffic, function)
  claim result.map(placed => placed.block) == order
  claim layout.leads_as_written(result, function)
  claim is_placed(result, traffic, order)

  List.filled_by(order.size, at => {
    Placed { block: order[at], ending: best_ending(traffic[order[at]], order.get(at + 1)) }
  })
}

fn best_ending(block: Traffic, next: BlockId?) -> Ending {
  block.exit.ending(next, usually_holds: block.exits.held >= block.exits.failed())
}

spec fn is_placed(area: [Placed], traffic: [Traffic], order: [BlockId]) -> Bool {
  area.size == order.size and every at, placed in area {
    placed.block == order[at]
      and placed.block < traffic.size
      and placed.ending == best_ending(traffic[placed.block], order.get(at + 1))
  }
}
