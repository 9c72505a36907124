// Groups a function's rare blocks into stretches, and guesses which are the cheapest to move. Like
// the chains, this only proposes. Whatever it says, src/split.stet keeps the rules.
import ./machine { BlockId }
import ./profile { Count }
import ./program { Function }
import ./traffic { Traffic }

// Rare blocks that run on into one another, so that it would cost jumps to part them. `price` is
// about how many jumps it adds to move them all.
data Stretch { blocks: List<BlockId>, price: i128 }

// Returns the rare blocks that are out of line as the function is written: those in stretches that
// no other block runs on into, and that run on into no other. Moving them adds no jump to that
// order.
pub fn out_of_line(function: Function, traffic: [Traffic], is_rare: [Bool]) -> List<BlockId> {
  var blocks = List<BlockId>(), start = 0
  for id, block in traffic {
    if runs_on(block, function.next(id)) > 0 { continue }
    if not is_rare[start..=id].has(false) {
      for each in start..=id { blocks.push(each) }
    }

    start = id + 1
  }

  blocks
}

// `order` is a hot area with rare blocks still in it, and `is_common` marks its other blocks, which
// include the entry. Stretches of the same price keep their order.
pub fn cheapest_first(
  traffic: [Traffic],
  order: [BlockId],
  is_common: [Bool],
) -> List<List<BlockId>> {
  var stretches = List<Stretch>(), start = 0
  for at, id in order {
    if is_common[id] {
      start = at + 1
      continue
    }

    after = order.get(at + 1)
    if after is some(next) and not is_common[next] and runs_on(traffic[id], next) > 0 { continue }
    blocks = order[start..=at]
    price = price_of(traffic, order[start - 1], blocks, after, is_common)
    stretches.push(Stretch { blocks, price })
    start = at + 1
  }

  stretches.sort_by(stretch => stretch.price)
  stretches.map(stretch => stretch.blocks)
}

// The same, but each rare block is a stretch by itself, since part of one may be able to move where
// the whole can't. It leaves out those that look dearer than `spare_jumps`.
pub fn affordable_alone(
  traffic: [Traffic],
  order: [BlockId],
  is_common: [Bool],
  spare_jumps: i128,
) -> List<List<BlockId>> {
  var stretches = List<Stretch>()
  for at, id in order {
    if is_common[id] { continue }
    price = price_of(traffic, order[at - 1], [id], order.get(at + 1), is_common)
    if price <= spare_jumps { stretches.push(Stretch { blocks: [id], price }) }
  }

  stretches.sort_by(stretch => stretch.price)
  stretches.map(stretch => stretch.blocks)
}

// Each way that now runs on, and wouldn't once the blocks had moved, would take a jump. But the
// blocks before and after them would become neighbors.
fn price_of(
  traffic: [Traffic],
  before: BlockId,
  blocks: [BlockId],
  after: BlockId?,
  is_common: [Bool],
) -> i128 {
  var price = i128(runs_on(traffic[before], blocks[0])) - runs_on(traffic[before], after)
  for at, id in blocks {
    next = blocks.get(at + 1)
    next_when_cold = is_common[id + 1..].find(false).map(distance => id + 1 + distance)
    if next is none or next != next_when_cold { price += runs_on(traffic[id], next else after) }
  }

  price
}

// Returns how often the block would run on into `next`, if that were placed straight after it.
fn runs_on(block: Traffic, next: BlockId?) -> Count {
  match block.exit {
    :stop => 0
    :go(target) => if next == target { block.exits.total } else { 0 }
    :fork(_, if_held, if_not) => max(
      if next == if_held { block.exits.held } else { 0 },
      if next == if_not { block.exits.failed() } else { 0 },
    )
  }
}
