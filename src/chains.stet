// Joins blocks into chains along the busiest edges, after Pettis and Hansen. This only proposes an
// order. The optimizer keeps the function correct whatever the order is, and judges its cost.
import ./machine { BlockId }
import ./profile { Count }
import ./traffic { Traffic }

data Edge { source: BlockId, target: BlockId, count: Count }

// A block's neighbors in its chain. `far_end` is the chain's other end, and is only kept up to date
// in its first and last blocks.
data Link { previous: BlockId?, next: BlockId?, far_end: BlockId, is_ranked: Bool }

// Returns the place of each hot block, going by the edges among those. The entry's chain is first,
// and the others follow in the order of the busiest edge that touches each, so that the quiet ones
// come last. The blocks that no such edge touches share a place after all of them.
pub fn ranks(traffic: [Traffic], is_hot: [Bool]) -> List<Size> {
  require traffic.size > 0 and is_hot.size == traffic.size

  var edges = busiest_first(traffic)
  edges.retain(edge => is_hot[edge.source] and is_hot[edge.target])
  var links = join(edges, traffic.size)
  var ranks = List<Size>.filled(traffic.size, traffic.size), ranked: Size = 0
  rank_chain(edit links, 0, edit ranks, edit ranked)
  for edge in edges {
    rank_chain(edit links, edge.source, edit ranks, edit ranked)
    rank_chain(edit links, edge.target, edit ranks, edit ranked)
  }

  ranks
}

// Returns the edges that were used, including any that the profile leaves uncounted. In a tie, one
// from a block with no branch is first, since that block has no other way to avoid a jump. Next is
// the one that was written first.
fn busiest_first(traffic: [Traffic]) -> List<Edge> {
  var edges = List<Edge>()
  for source, block in traffic {
    if block.exit is :go(target) {
      edges.push(Edge { source, target, count: block.exits.total })
    }
  }

  for source, block in traffic {
    if block.exit is :fork(_, if_held, if_not) {
      edges.push(Edge { source, target: if_not, count: block.exits.failed() })
      edges.push(Edge { source, target: if_held, count: block.exits.held })
    }
  }

  edges.retain(edge => edge.count > 0 or traffic[edge.source].takes_every_way)
  edges.sort_by_int(edge => -edge.count)
  edges
}

// Each edge joins two chains if it goes from the end of one to the start of another. Nothing is
// put in front of the entry.
fn join(edges: [Edge], block_count: Size) -> List<Link> {
  var links = List.filled_by(block_count, id => {
    Link { previous: none, next: none, far_end: id, is_ranked: false }
  })

  for edge in edges {
    source = links[edge.source]
    target = links[edge.target]
    if source.next is not none or target.previous is not none { continue }
    if edge.target == 0 or source.far_end == edge.target { continue }
    links[edge.source].next = edge.target
    links[edge.target].previous = edge.source
    links[source.far_end].far_end = target.far_end
    links[target.far_end].far_end = source.far_end
  }

  links
}

// Gives the next ranks to the chain that this block is in, unless it has its ranks already.
fn rank_chain(edit links: [Link], member: BlockId, edit ranks: [Size], edit ranked: Size) {
  if links[member].is_ranked { return }
  var first = member
  while links[first].previous is some(previous) { first = previous }

  var block: BlockId? = first
  while block is some(id) {
    links[id].is_ranked = true
    ranks[id] = ranked
    ranked += 1
    block = links[id].next
  }
}
