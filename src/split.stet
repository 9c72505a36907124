// Chooses which of a function's blocks go to the cold area.
import ./cost { Cost }
import ./layout { Layout }
import ./machine { BlockId }
import ./optimizer
import ./program { Function }
import ./stretches { Move }
import ./traffic { Traffic, describes, stays_in_what_ran }

// Lays out the function with the blocks that never ran in the cold area, and the rare ones too,
// as far as that makes the hot area smaller, with no more jumps than the function takes as written.
pub fn choose(function: Function, traffic: [Traffic], ran: [Bool], is_rare: [Bool]) -> Layout {
  proved require describes(traffic, function) and stays_in_what_ran(traffic)
  proved require ran == traffic.map(block => block.has_run)
  proved require is_rare.size == ran.size and (not is_rare[0] or is_rare == ran)
  proved require every id, mark in is_rare { ran[id] or not mark }
  claim is_acceptable(result, function, traffic, is_rare)
  claim if is_rare[0] { result.hot.is_empty() }

  // A rare block stays hot only if moving all of them would add jumps, or save no byte.
  claim if none_leaving(function, traffic, ran, is_rare) returns start
      and optimizer.layout_for(function, traffic, common(ran, is_rare)) returns moved {
    result.hot.all(placed => is_rare.get(placed.block) == false)
      or cost.adds_jumps(function, traffic, moved)
      or moved.hot_bytes(function) >= start.layout.hot_bytes(function)
  }

  // The rare blocks that were cold stay so, unless that by itself would add jumps.
  claim if optimizer.layout_for(function, traffic, kept(function, ran, is_rare)) returns unmoved {
    cost.adds_jumps(function, traffic, unmoved) or result.hot.all(placed => {
      placed.block < function.hot_count or is_rare.get(placed.block) == false
    })
  }

  // Rare blocks leave only if that makes the hot area smaller than with none leaving, or empty.
  claim if none_leaving(function, traffic, ran, is_rare) returns start {
    result == start.layout
      or result.hot.is_empty()
      or result.hot_bytes(function) < start.layout.hot_bytes(function)
  }

  if not is_rare.has(true) { return optimizer.layout_for(function, traffic, ran) }
  is_common = common(ran, is_rare)

  // A function that moves whole keeps its order, which costs no jump.
  if is_rare[0] { return optimizer.layout_for(function, traffic, is_common) }

  max_jumps = written_jumps(function, traffic)
  var best = none_leaving(function, traffic, ran, is_rare)
  all_moved = Split(function, traffic, is_common)
  if all_moved.cost.taken_jumps <= max_jumps and all_moved.cost.hot_bytes < best.cost.hot_bytes {
    return all_moved.layout
  }

  // What's out of line goes first, before the chains can join it to a block that has to stay.
  aside = stretches.out_of_line(traffic, is_rare, function)
  best = move_some(function, traffic, is_common, max_jumps, best, aside)

  // Moving every stretch is moving all, which has been tried.
  var whole = stretches.whole(traffic, is_rare, best.hot_order())
  _ = whole.pop()
  best = move_some(function, traffic, is_common, max_jumps, best, whole)

  spare_jumps = max_jumps - best.cost.taken_jumps
  alone = stretches.single_blocks(traffic, is_rare, best.hot_order(), max_price: spare_jumps)
  move_some(function, traffic, is_common, max_jumps, best, alone).layout
}

// A choice of hot blocks, laid out and measured.
data Split { is_hot: List<Bool>, layout: Layout, cost: Cost }

fn Split.new(function: Function, traffic: [Traffic], is_hot: [Bool]) -> Split {
  proved require describes(traffic, function) and stays_in_what_ran(traffic)
  proved require is_hot.size == traffic.size and (is_hot[0] or not is_hot.has(true))
  claim result.is_hot == is_hot and result.layout == optimizer.layout_for(function, traffic, is_hot)
  claim result.is_sound(function, traffic)

  chosen = optimizer.layout_for(function, traffic, is_hot)
  Split { is_hot, cost: cost.of(function, traffic, chosen), layout: chosen }
}

// The layout does what the function did, and has just those hot blocks and that cost.
spec fn Split.is_sound(self, function: Function, traffic: [Traffic]) -> Bool {
  @is_hot.size == traffic.size
    and @layout.does_the_same(function)
    and @layout.is_split_by(@is_hot)
    and @cost.hot_bytes == @layout.hot_bytes(function)
    and @cost.taken_jumps == cost.jumps_of(traffic, @layout)
}

// Each common block is hot, and no other is unless it was.
spec fn is_between(is_hot: [Bool], is_common: [Bool], was_hot: [Bool]) -> Bool {
  is_hot.size == is_common.size and was_hot.size == is_common.size and every id, mark in is_hot {
    if mark { was_hot[id] } else { not is_common[id] }
  }
}

fn Split.hot_order(self) -> List<BlockId> { @layout.hot.map(placed => placed.block) }

// The rare blocks that were hot stay so, and those that were cold do too, unless that adds jumps.
fn none_leaving(function: Function, traffic: [Traffic], ran: [Bool], is_rare: [Bool]) -> Split {
  proved require describes(traffic, function) and stays_in_what_ran(traffic)
  proved require ran == traffic.map(block => block.has_run)
  proved require is_rare.size == ran.size and (not is_rare[0] or is_rare == ran)
  claim result.is_sound(function, traffic) and not cost.adds_jumps(function, traffic, result.layout)
  claim result.layout.cold.all(placed => {
    placed.block >= function.hot_count or ran.get(placed.block) == false
  })

  unmoved = Split(function, traffic, kept(function, ran, is_rare))
  if unmoved.cost.taken_jumps <= written_jumps(function, traffic) { return unmoved }
  Split(function, traffic, ran)
}

fn written_jumps(function: Function, traffic: [Traffic]) -> i128 {
  claim result == cost.jumps_as_written(function, traffic)

  written = layout.as_written(function)
  proof cost.written_layout_costs(function, traffic, written)
  cost.taken_jumps(traffic, written)
}

// Moves the first few of these stretches, as far as the jumps allow, and finds how many by halving.
// Trying them one at a time would take quadratic time. It keeps the smallest hot area that it has
// measured, so a poor guess at a price can't add jumps or bytes.
fn move_some(
  function: Function,
  traffic: [Traffic],
  is_common: [Bool],
  max_jumps: i128,
  take start: Split,
  movable: [Move],
) -> Split {
  proved require describes(traffic, function) and stays_in_what_ran(traffic)
  proved require start.is_sound(function, traffic) and start.cost.taken_jumps <= max_jumps
  proved require is_between(start.is_hot, is_common, start.is_hot) and is_common[0]
  claim result.is_sound(function, traffic) and result.cost.taken_jumps <= max_jumps
  claim is_between(result.is_hot, is_common, start.is_hot)
  claim result == start or result.cost.hot_bytes < start.cost.hot_bytes

  was_hot = copy start.is_hot
  var best = start, moved = 0, too_many = movable.size + 1
  while moved + 1 < too_many {
    invariant best.is_sound(function, traffic) and best.cost.taken_jumps <= max_jumps
    invariant is_between(best.is_hot, is_common, was_hot)

    count = (moved + too_many) / 2
    tried = Split(function, traffic, without(was_hot, is_common, movable[..count]))
    if tried.cost.taken_jumps <= max_jumps {
      if tried.cost.hot_bytes < best.cost.hot_bytes { best = tried }
      moved = count
    } else {
      too_many = count
    }
  }

  best
}

// Returns whether each block ran and isn't rare.
fn common(ran: [Bool], is_rare: [Bool]) -> List<Bool> {
  proved require is_rare.size == ran.size
  claim result.size == ran.size
  claim every id, is_common in result { is_common == (ran[id] and not is_rare[id]) }

  List.filled_by(ran.size, id => ran[id] and not is_rare[id])
}

// Returns which blocks are hot if each rare one is kept in the area that it was read in.
fn kept(function: Function, ran: [Bool], is_rare: [Bool]) -> List<Bool> {
  proved require is_rare.size == ran.size
  claim result.size == ran.size
  claim every id, is_hot in result {
    is_hot == (ran[id] and (id < function.hot_count or not is_rare[id]))
  }

  List.filled_by(ran.size, id => ran[id] and (id < function.hot_count or not is_rare[id]))
}

// Returns which blocks are hot once these stretches have moved. None can move a common block.
fn without(was_hot: [Bool], is_common: [Bool], moved: [Move]) -> List<Bool> {
  proved require is_common.size == was_hot.size
  claim result.size == was_hot.size
  claim every id, is_hot in result { is_hot == was_hot[id] or is_hot == is_common[id] }

  var is_hot = copy was_hot
  for move in moved {
    for id in move.blocks { is_hot[id] = is_common[id] }
  }

  is_hot
}

// The layout does what the function did, with no more jumps. Each block that never ran is cold, and
// no other is unless it's rare.
pub spec fn is_acceptable(
  chosen: Layout,
  function: Function,
  traffic: [Traffic],
  is_rare: [Bool],
) -> Bool {
  chosen.does_the_same(function)
    and chosen.hot.all(placed => traffic.get(placed.block)?.has_run == true)
    and chosen.cold.all(placed => {
      traffic.get(placed.block)?.has_run == false or is_rare.get(placed.block) == true
    })
    and not cost.adds_jumps(function, traffic, chosen)
}
