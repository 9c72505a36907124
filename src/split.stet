// Chooses which of a function's blocks go to the cold area, by the rules under "Moving rare blocks"
// in README.md. A block that never ran is always cold, and one that ran and isn't rare is always
// hot, so the only choice is where each rare block goes.
import ./cost { Cost }
import ./layout { Layout }
import ./machine { BlockId }
import ./optimizer
import ./program { Function }
import ./stretches { Move }
import ./traffic { Traffic, describes, stays_in_what_ran }

// Lays out the function with its rare blocks in the cold area, as far as that makes the hot area
// smaller, with no more jumps than the function takes as it was read.
pub fn choose(function: Function, traffic: [Traffic], is_rare: [Bool]) -> Layout {
  proved require are_consistent(function, traffic, is_rare)
  claim result.does_the_same(function) and not cost.adds_jumps(function, traffic, result)
  claim result.hot.all(placed => traffic.get(placed.block)?.has_run == true)
  claim result.cold.all(placed => {
    traffic.get(placed.block)?.has_run == false or is_rare.get(placed.block) == true
  })

  claim if is_rare[0] { result.hot.is_empty() }

  // A rare block stays hot only if moving all of them would add jumps, or save no byte.
  claim if Chooser(function, traffic, is_rare) returns chooser
      and chooser.none_leaving() returns start
      and hot_blocks(function, traffic, is_rare, :all_cold) returns is_hot
      and optimizer.layout_for(function, traffic, is_hot) returns moved {
    result.hot.all(placed => is_rare.get(placed.block) == false)
      or cost.adds_jumps(function, traffic, moved)
      or moved.hot_bytes(function) >= start.layout.hot_bytes(function)
  }

  // The rare blocks that were cold stay so, unless that by itself would add jumps.
  claim if hot_blocks(function, traffic, is_rare, :as_read) returns is_hot
      and optimizer.layout_for(function, traffic, is_hot) returns unmoved {
    cost.adds_jumps(function, traffic, unmoved) or result.hot.all(placed => {
      placed.block < function.hot_count or is_rare.get(placed.block) == false
    })
  }

  // Rare blocks leave only if that makes the hot area smaller than with none leaving, or empty.
  claim if Chooser(function, traffic, is_rare) returns chooser
      and chooser.none_leaving() returns start {
    result == start.layout
      or result.hot.is_empty()
      or result.hot_bytes(function) < start.layout.hot_bytes(function)
  }

  // There's nothing to weigh if no block is rare, or if the entry is. A rare entry takes the whole
  // function with it, in its written order, which costs no jump.
  if is_rare[0] or not is_rare.has(true) {
    is_hot = hot_blocks(function, traffic, is_rare, :all_cold)
    return optimizer.layout_for(function, traffic, is_hot)
  }

  chooser = Chooser(function, traffic, is_rare)
  start = chooser.none_leaving()
  best = chooser.all_leaving(start) else chooser.some_leaving(start)
  best.layout
}

// The traffic is the function's, and each rare block ran. If the entry is rare, so is all that ran.
spec fn are_consistent(function: Function, traffic: [Traffic], is_rare: [Bool]) -> Bool {
  describes(traffic, function)
    and stays_in_what_ran(traffic)
    and is_rare.size == traffic.size
    and every id, block in traffic {
      if is_rare[id] { block.has_run } else { not (is_rare[0] and block.has_run) }
    }
}

// Where the rare blocks go. With `as_read`, each stays in the area that it was read in.
type RarePlaces = all_cold | as_read | all_hot

// Returns whether each block is hot, with the rare ones in these places.
fn hot_blocks(
  function: Function,
  traffic: [Traffic],
  is_rare: [Bool],
  places: RarePlaces,
) -> List<Bool> {
  proved require is_rare.size == traffic.size
  claim result.size == traffic.size
  claim every id, is_hot in result {
    is_hot
      == if is_rare[id] {
        places is :all_hot or (places is :as_read and id < function.hot_count)
      } else {
        traffic[id].has_run
      }
  }

  List.filled_by(traffic.size, id => {
    if not is_rare[id] { return traffic[id].has_run }
    match places {
      :all_cold => false
      :as_read => id < function.hot_count
      :all_hot => true
    }
  })
}

// A choice of hot blocks, laid out and measured.
data Split { is_hot: List<Bool>, layout: Layout, cost: Cost }

fn Split.hot_order(self) -> List<BlockId> { @layout.hot.map(placed => placed.block) }

// Each block that's hot here is hot in the other split too.
spec fn Split.is_within(self, other: Split) -> Bool {
  @is_hot.size == other.is_hot.size
    and every id, is_hot in @is_hot { other.is_hot[id] or not is_hot }
}

// Compares the splits of one function. `max_jumps` is how many that takes as it was read.
type Chooser { function: read Function, traffic: [Traffic], is_rare: [Bool], max_jumps: i128 }
  claim are_consistent(@function, @traffic, @is_rare)
  claim @max_jumps == cost.jumps_as_written(@function, @traffic)

fn Chooser.new(function: Function, traffic: [Traffic], is_rare: [Bool]) -> Chooser {
  proved require are_consistent(function, traffic, is_rare)

  written = layout.as_written(function)
  proof cost.written_layout_costs(function, traffic, written)
  Chooser { function, traffic, is_rare, max_jumps: cost.taken_jumps(traffic, written) }
}

fn Chooser.can_afford(self, split: Split) -> Bool { split.cost.taken_jumps <= @max_jumps }

fn Chooser.improves(self, split: Split, on: Split) -> Bool {
  @can_afford(split) and split.cost.hot_bytes < on.cost.hot_bytes
}

// The rare blocks that were hot stay so, and those that were cold do too, unless that adds jumps.
fn Chooser.none_leaving(self) -> Split {
  claim @is_sound(result) and not cost.adds_jumps(@function, @traffic, result.layout)
  claim result.layout.cold.all(placed => {
    placed.block >= @function.hot_count or @traffic.get(placed.block)?.has_run == false
  })

  unmoved = @split_with(:as_read)
  if @can_afford(unmoved) { unmoved } else { @split_with(:all_hot) }
}

// Every rare block leaves, if that adds no jumps and makes the hot area smaller than at the start.
fn Chooser.all_leaving(self, start: Split) -> Split? {
  moved = @split_with(:all_cold)
  if @improves(moved, on: start) { moved } else { none }
}

// The three steps of the search. Each goes on from the best split that the last one found.
fn Chooser.some_leaving(self, take start: Split) -> Split {
  proved require not @is_rare[0] and @is_sound(start) and @can_afford(start)
  claim @is_sound(result) and result.is_within(start) and result.cost.taken_jumps <= @max_jumps
  claim result == start or result.cost.hot_bytes < start.cost.hot_bytes

  // What's out of line goes first, before the chains can join it to a block that has to stay.
  var best = @make_first_few(start, stretches.out_of_line(@traffic, @is_rare, @function))

  // The dearest stretch is left out, since moving every one is moving all, which has been tried.
  var whole = stretches.whole(@traffic, @is_rare, best.hot_order())
  _ = whole.pop()
  best = @make_first_few(best, whole)

  spare_jumps = @max_jumps - best.cost.taken_jumps
  singles = stretches.single_blocks(@traffic, @is_rare, best.hot_order(), max_price: spare_jumps)
  @make_first_few(best, singles)
}

// Makes the first few of these moves, as far as the jumps allow, and finds how many by halving.
// Trying them one at a time would take quadratic time. It keeps the smallest hot area that it has
// measured, so a poor guess at a price can't add jumps or bytes.
fn Chooser.make_first_few(self, take start: Split, moves: [Move]) -> Split {
  proved require not @is_rare[0] and @is_sound(start) and @can_afford(start)
  claim @is_sound(result) and result.is_within(start) and result.cost.taken_jumps <= @max_jumps
  claim result == start or result.cost.hot_bytes < start.cost.hot_bytes

  hot_at_start = copy start.is_hot
  var best = start, made = 0, too_many = moves.size + 1
  while made + 1 < too_many {
    count = (made + too_many) / 2
    tried = @split(@hot_after(hot_at_start, moves[..count]))
    if @can_afford(tried) { made = count } else { too_many = count }
    if @improves(tried, on: best) { best = tried }
  }

  best
}

// Returns whether each block is still hot after these moves. No move can take a block that isn't
// rare.
fn Chooser.hot_after(self, is_hot: [Bool], moves: [Move]) -> List<Bool> {
  proved require is_hot.size == @is_rare.size
  claim result.size == is_hot.size
  claim every id, stays in result { stays == is_hot[id] or (@is_rare[id] and not stays) }

  var stays = copy is_hot
  for move in moves {
    for id in move.blocks {
      if @is_rare[id] { stays[id] = false }
    }
  }

  stays
}

fn Chooser.split_with(self, places: RarePlaces) -> Split {
  @split(hot_blocks(@function, @traffic, @is_rare, places))
}

fn Chooser.split(self, take is_hot: List<Bool>) -> Split {
  proved require @is_a_choice(is_hot) and (is_hot[0] or not is_hot.has(true))
  claim result.is_hot == is_hot
    and result.layout == optimizer.layout_for(@function, @traffic, is_hot)
  claim @is_sound(result)

  chosen = optimizer.layout_for(@function, @traffic, is_hot)
  Split { is_hot, cost: cost.of(@function, @traffic, chosen), layout: chosen }
}

// Apart from the rare blocks, the hot ones are just those that ran.
spec fn Chooser.is_a_choice(self, is_hot: [Bool]) -> Bool {
  is_hot.size == @traffic.size
    and every id, block in @traffic { @is_rare[id] or is_hot[id] == block.has_run }
}

// The split's layout does what the function did, and has just those hot blocks and that cost.
spec fn Chooser.is_sound(self, split: Split) -> Bool {
  @is_a_choice(split.is_hot)
    and split.layout.does_the_same(@function)
    and split.layout.is_split_by(split.is_hot)
    and split.cost.hot_bytes == split.layout.hot_bytes(@function)
    and split.cost.taken_jumps == cost.jumps_of(@traffic, split.layout)
}
