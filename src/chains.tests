import random
import ./shorthand { fork, go, stop }

fn unlisted(block: Traffic) -> Traffic { Traffic { ..block, takes_every_way: true } }

fn ranks_of_all(blocks: [Traffic]) -> List<Size> { ranks(blocks, List.filled(blocks.size, true)) }

test "the busier arm of an if-else runs straight through" {
  expect ranks_of_all([fork(2, 90, 1, 10), go(3, 10), go(3, 90), stop]) == [0, 3, 1, 2]
}

test "a loop's test moves to its foot, where it needs no jump" {
  expect ranks_of_all([go(1, 1), fork(3, 1, 2, 99), go(1, 99), stop]) == [0, 2, 1, 3]
}

test "nothing goes in front of the entry" {
  expect ranks_of_all([fork(2, 1, 1, 99), go(0, 99), stop]) == [0, 1, 2]
}

test "the quietest chain is last" {
  blocks = [fork(1, 1, 2, 99), go(4, 1), fork(3, 9, 4, 90), go(4, 9), stop]
  expect ranks_of_all(blocks) == [0, 4, 1, 3, 2]
}

test "the ways out of an unlisted block join the chains after all the counted edges" {
  blocks = [fork(3, 9, 1, 1), unlisted(fork(2, 0, 3, 0)), stop, unlisted(go(4, 0)), stop]
  expect ranks_of_all(blocks) == [0, 3, 4, 1, 2]
}

test "among edges with no count, a jump is first, and then the way that a branch runs on" {
  expect ranks_of_all([unlisted(fork(1, 0, 2, 0)), stop, stop]) == [0, 2, 1]
  expect ranks_of_all([unlisted(fork(1, 0, 2, 0)), unlisted(go(2, 0)), stop]) == [0, 1, 2]
}

test "an edge to a cold block doesn't keep a quieter one out of the chains" {
  blocks = [fork(1, 3, 3, 2), go(2, 3), fork(2, 9, 1, 3), stop]
  expect ranks(blocks, [true, false, true, true]) == [0, 4, 2, 1]
}

test "a hot block that only cold ones lead to comes last, and doesn't split the entry's chain" {
  blocks = [fork(1, 2, 4, 90), go(3, 2), go(3, 2), stop, fork(2, 2, 5, 88), stop]
  found = ranks(blocks, [true, false, false, true, true, true])
  expect [found[0], found[4], found[5]] == [0, 1, 2] and found[3] > 2
}

// The same job, done plainly with a list for each chain. Returns the blocks in their new order.
fn plain_order(blocks: [Traffic], is_hot: [Bool]) -> List<Int> {
  var edges = List<(Int, Int, Int, Int)>()
  for id, block in blocks {
    match block.exit {
      :stop => {}
      :go(target) => edges.push((block.exits.total, 0, id, target))
      :fork(_, if_held, if_not) => {
        edges.push((block.exits.total - block.exits.held, 1, id, if_not))
        edges.push((block.exits.held, 1, id, if_held))
      }
    }
  }

  edges = edges.filter(edge => is_hot[edge.2] and is_hot[edge.3])
  counted = edges.filter(edge => edge.0 > 0).sorted_by(edge => (-edge.0, edge.1))
  uncounted = edges.filter(edge => edge.0 == 0 and blocks[edge.2].takes_every_way)
  used = counted + uncounted.sorted_by(edge => edge.1)
  var chains = List<List<Int>>.filled_by(blocks.size, id => [id])
  for (_, _, source, target) in used {
    front = chains.find_where(chain => chain.last() == source) else continue
    back = chains.find_where(chain => chain.first() == target) else continue
    if front != back and target != 0 {
      chains[front] = chains[front] + chains[back]
      chains.remove(back)
    }
  }

  var order = List<Int>(), mentioned: List<Int> = [0]
  for (_, _, source, target) in used { mentioned.extend([source, target]) }
  for id in mentioned {
    for chain in chains {
      if chain.has(id) and not order.has(id) { order.extend(chain) }
    }
  }

  order
}

fn expect_plain_ranks(seed: u32, counts: [Count]) {
  var rng = random.new(seed)
  size = 1 + rng.below(20)
  blocks = List.filled_by(size, _ => {
    [first, second] = List.filled_by(2, _ => counts[rng.below(counts.size)]) else panic("two")
    match rng.below(8) {
      0 => stop
      1 | 2 => go(rng.below(size), first)
      3 => unlisted(go(rng.below(size), first * rng.below(2)))
      4 => unlisted(fork(rng.below(size), 0, rng.below(size), 0))
      else => fork(rng.below(size), first, rng.below(size), second)
    }
  })

  for is_hot in [List.filled(size, true), List.filled_by(size, id => id == 0 or rng.below(3) > 0)] {
    found = ranks(blocks, is_hot)
    order = plain_order(blocks, is_hot)
    for id, rank in found { expect rank == (order.find(id) else size) }
  }
}

// The counts are small, so that there are many ties and unused edges.
test "the ranks match a plain version's" (seed: u32) {
  expect_plain_ranks(seed, [0, 1, 2, 3, 4, 5])
}

test "the ranks match it for large counts too, even those that differ by 1" (seed: u32) {
  expect_plain_ranks(seed, [1000, 70_000, 1 << 32, (1 << 32) + 1, 1 << 61, (1 << 61) + 1])
}
