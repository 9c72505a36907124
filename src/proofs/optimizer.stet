// The lemmas behind rule 2 of NOTES.md.
part of optimizer

// A block that loses its neighbor to the cold area never ran on into it, so takes no more jumps.
proof fn moving_out_costs_nothing(
  function: Function,
  traffic: [Traffic],
  ran: [Bool],
  hot: [BlockId],
  cold: [BlockId],
  moved: Layout,
) {
  require describes(traffic, function), stays_in_what_ran(traffic)
  require ran == traffic.map(block => block.has_run)
  require is_area(hot, ran, true), is_area(cold, ran, false)
  require is_in_order(hot, ran, true), is_in_order(cold, ran, false)
  require is_placed(moved.hot, traffic, hot), is_placed(moved.cold, traffic, cold)
  claim not cost.adds_jumps(function, traffic, moved)

  prove every placed in moved.hot {
    cost.jumps_from(traffic, placed.block, placed.ending)
      <= cost.written_from(function, traffic, placed.block)
  }

  prove every placed in moved.cold { cost.jumps_from(traffic, placed.block, placed.ending) == 0 }
  prove cost.jumps_in(traffic, moved.cold) == 0
  prove cost.jumps_in(traffic, moved.hot)
    <= moved.hot.sum(placed => cost.written_from(function, traffic, placed.block))
  prove moved.hot.map(placed => Int(placed.block)) == hot.map(id => Int(id))
  prove moved.hot.sum(placed => cost.written_from(function, traffic, placed.block))
    == hot.map(id => Int(id)).sum(id => cost.written_from(function, traffic, id))

  filter_sum(
    range_list(0, traffic.size),
    id => ran.get(id) == true,
    id => cost.written_from(function, traffic, id),
  )
}

// Each block is still followed by the one that it could run on into.
proof fn moving_whole_costs_nothing(
  function: Function,
  traffic: [Traffic],
  is_hot: [Bool],
  hot: [BlockId],
  cold: [BlockId],
  moved: Layout,
) {
  require describes(traffic, function), is_hot.size == traffic.size, not is_hot.has(true)
  require is_area(hot, is_hot, true), is_area(cold, is_hot, false), is_in_order(cold, is_hot, false)
  require is_placed(moved.hot, traffic, hot), is_placed(moved.cold, traffic, cold)
  claim not cost.adds_jumps(function, traffic, moved)

  prove moved.hot.is_empty()
  prove every placed in moved.cold {
    cost.jumps_from(traffic, placed.block, placed.ending)
      <= cost.written_from(function, traffic, placed.block)
  }

  prove cost.jumps_in(traffic, moved.cold)
    <= moved.cold.sum(placed => cost.written_from(function, traffic, placed.block))
  prove moved.cold.sum(placed => cost.written_from(function, traffic, placed.block))
    == cold.map(id => Int(id)).sum(id => cost.written_from(function, traffic, id))

  filter_sum(
    range_list(0, traffic.size),
    id => is_hot.get(id) == false,
    id => cost.written_from(function, traffic, id),
  )
}
