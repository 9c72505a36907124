// Lemmas about counting taken jumps.
part of cost

pub proof fn written_layout_costs(function: Function, traffic: [Traffic], written: Layout) {
  require written.is_as_written(function)
  claim jumps_of(traffic, written) == jumps_as_written(function, traffic)

  all = written.hot + written.cold
  placed_costs = all.map(placed => jumps_from(traffic, placed.block, placed.ending))
  written_costs = range_list(0, function.blocks.size).map(id => written_from(function, traffic, id))
  prove placed_costs == written_costs
  prove placed_costs.sum() == jumps_in(traffic, all)
}

proof fn counts_real_jumps(
  function: Function,
  traffic: [Traffic],
  layout: Layout,
  visits: [Visit],
) {
  require describes(traffic, function), layout.keeps_branches(function), tallies(traffic, visits)
  claim jumps_of(traffic, layout) == layout.jumps_during(visits)

  prove every placed in layout.hot + layout.cold {
    jumps_from(traffic, placed.block, placed.ending) == placed.jumps_during(visits)
  }
}

pub proof fn written_layout_jumps(function: Function, written: Layout, visits: [Visit]) {
  require written.is_as_written(function)
  claim written.jumps_during(visits) == visits.count(visit => visit.jumps(function))

  all = written.hot + written.cold
  first_blocks_jump(function, all, visits, all.size)
}

proof fn first_blocks_jump(function: Function, all: [Placed], visits: [Visit], end: Int) {
  require 0 <= end <= all.size, all.size == function.blocks.size
  require every id, placed in all {
    placed.block == id and placed.ending == function.blocks[id].ending
  }

  decreases end
  claim all[..end].sum(placed => placed.jumps_during(visits))
    == visits.count(visit => visit.block < end and visit.jumps(function))

  if end > 0 { first_blocks_jump(function, all, visits, end - 1) }
}
