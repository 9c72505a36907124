// Proposes moves of rare blocks to the cold area, for each step of the search in README.md. A
// stretch is rare blocks that run on into one another, so that it would cost jumps to part them.
// Like the chains, this only proposes. Whatever it says, src/split.stet keeps the rules.
import ./machine { BlockId }
import ./profile { Count }
import ./program { Function }
import ./traffic { Traffic }

// Rare blocks that would leave the hot area together. `price` is about how many jumps that adds.
pub data Move { blocks: List<BlockId>, price: i128 }

// Returns one move of all the stretches that are out of line as the function is written, if there
// are any. No other block runs on into those, and they run on into no other, so moving them adds no
// jump to that order.
pub fn out_of_line(traffic: [Traffic], is_rare: [Bool], function: Function) -> List<Move> {
  var blocks = List<BlockId>(), start = 0
  for id, block in traffic {
    if runs_on(block, function.next(id)) > 0 { continue }
    if not is_rare[start..=id].has(false) {
      for each in start..=id { blocks.push(each) }
    }

    start = id + 1
  }

  if blocks.is_empty() { [] } else { [Move { blocks, price: 0 }] }
}

// Returns a move for each stretch in `order`, cheapest first.
pub fn whole(traffic: [Traffic], is_rare: [Bool], order: [BlockId]) -> List<Move> {
  cheapest_first(traffic, is_rare, order, max_price: none, (id, next) => {
    is_rare[next] and runs_on(traffic[id], next) > 0
  })
}

// Returns a move for each rare block in `order`, cheapest first, since part of a stretch may be
// able to move where the whole can't. It leaves out those that look dearer than `max_price`.
pub fn single_blocks(
  traffic: [Traffic],
  is_rare: [Bool],
  order: [BlockId],
  max_price: i128,
) -> List<Move> {
  cheapest_first(traffic, is_rare, order, max_price, (_, _) => false)
}

// `order` is a hot area with rare blocks still in it, and `goes_with` says whether one of those is
// in the same move as the block after it. Moves of the same price keep their order.
fn cheapest_first(
  traffic: [Traffic],
  is_rare: [Bool],
  order: [BlockId],
  max_price: i128?,
  goes_with: fn(BlockId, BlockId) -> Bool,
) -> List<Move> {
  // A hot area begins with the entry, which is rare only if the function moves whole. So the first
  // move can't start until after that, and every move has a block before it.
  var moves = List<Move>(), start = 1
  for at in 1..order.size {
    after = order.get(at + 1)
    if is_rare[order[at]] {
      if after is some(next) and goes_with(order[at], next) { continue }
      blocks = order[start..=at]
      price = price_of(traffic, is_rare, order[start - 1], blocks, after)
      if price <= (max_price else price) { moves.push(Move { blocks, price }) }
    }

    start = at + 1
  }

  moves.sort_by(move => move.price)
  moves
}

// Each way that now runs on, and wouldn't once the blocks had moved, would take a jump. But the
// blocks before and after them would become neighbors.
fn price_of(
  traffic: [Traffic],
  is_rare: [Bool],
  before: BlockId,
  blocks: [BlockId],
  after: BlockId?,
) -> i128 {
  var price = i128(runs_on(traffic[before], blocks[0])) - runs_on(traffic[before], after)
  for at, id in blocks {
    next = blocks.get(at + 1)
    if next is none or next != next_when_cold(traffic, is_rare, id) {
      price += runs_on(traffic[id], next else after)
    }
  }

  price
}

// Returns the block that would follow this one in the cold area, if every rare block moved. That
// area is in written order, and also has the blocks that never ran, so it can part two blocks that
// were neighbors in the hot one.
fn next_when_cold(traffic: [Traffic], is_rare: [Bool], id: BlockId) -> BlockId? {
  for later in id + 1..traffic.size {
    if is_rare[later] or not traffic[later].has_run { return later }
  }

  none
}

// Returns how often the block would run on into `next`, if that were placed straight after it.
fn runs_on(block: Traffic, next: BlockId?) -> Count {
  match block.exit {
    :stop => 0
    :go(target) => if next == target { block.exits.total } else { 0 }
    :fork(_, if_held, if_not) => max(
      if next == if_held { block.exits.held } else { 0 },
      if next == if_not { block.exits.failed() } else { 0 },
    )
  }
}
