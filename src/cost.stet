// Measures a layout.
part proofs/cost

import ./layout { Layout, Placed }
import ./machine { Ending, Exit, instruction_bytes }
import ./profile { Count }
import ./program { Function }
import ./runs { Visit }
import ./traffic { Traffic, describes, tallies }

// A count that fits in a Count can pass through many jumps, so their total needs more bits.
pub data Cost { taken_jumps: i128, hot_bytes: Int }

pub fn of(function: Function, traffic: [Traffic], layout: Layout) -> Cost {
  proved require describes(traffic, function) and layout.keeps_branches(function)
  claim result.hot_bytes == layout.hot_bytes(function)
  claim result.taken_jumps == jumps_of(traffic, layout)

  // If the traffic is that of some visits, the count is of the jumps that the machine takes in
  // them.
  claim every visits: List<Visit> {
    if tallies(traffic, visits) { result.taken_jumps == layout.jumps_during(visits) }
  }

  prove every visits: List<Visit> {
    if tallies(traffic, visits) { jumps_of(traffic, layout) == layout.jumps_during(visits) }
  } by {
    counts_real_jumps(function, traffic, layout, visits)
  }

  hot_instructions = layout.hot.sum(placed => {
    function.blocks[placed.block].instruction_count + instructions_in(placed.ending)
  })

  Cost {
    taken_jumps: taken_jumps(traffic, layout),
    hot_bytes: hot_instructions * instruction_bytes,
  }
}

// Returns how many jumps, and branches whose conditions hold, the profiled runs would take.
pub fn taken_jumps(traffic: [Traffic], layout: Layout) -> i128 {
  claim result == jumps_of(traffic, layout)

  taken_in(traffic, layout.hot) + taken_in(traffic, layout.cold)
}

// The same count, in exact arithmetic.
pub spec fn jumps_of(traffic: [Traffic], layout: Layout) -> Int {
  jumps_in(traffic, layout.hot) + jumps_in(traffic, layout.cold)
}

// The layout takes more jumps than the function does as it was read.
pub spec fn adds_jumps(function: Function, traffic: [Traffic], layout: Layout) -> Bool {
  jumps_of(traffic, layout) > jumps_as_written(function, traffic)
}

// The count for one area.
pub spec fn jumps_in(traffic: [Traffic], area: [Placed]) -> Int {
  area.sum(placed => jumps_from(traffic, placed.block, placed.ending))
}

// The count for the function as it was read.
pub spec fn jumps_as_written(function: Function, traffic: [Traffic]) -> Int {
  range_list(0, function.blocks.size).sum(id => written_from(function, traffic, id))
}

pub spec fn written_from(function: Function, traffic: [Traffic], id: Int) -> Int {
  if function.blocks.get(id) is some(block) { jumps_from(traffic, id, block.ending) } else { 0 }
}

pub spec fn jumps_from(traffic: [Traffic], id: Int, ending: Ending) -> Int {
  if traffic.get(id) is some(block) { taken_by(block, ending) } else { 0 }
}

fn taken_in(traffic: [Traffic], area: [Placed]) -> i128 {
  claim result == jumps_in(traffic, area)

  area.sum(placed => i128(taken_by(traffic[placed.block], placed.ending)))
}

fn taken_by(block: Traffic, ending: Ending) -> Count {
  match ending {
    :stop | :fall => 0
    :jump(_) | :branch_and_jump(_, _, _) => block.exits.total
    :branch(comparison, _) => {
      is_as_written = block.exit is :fork(written, _, _) and written == comparison
      if is_as_written { block.exits.held } else { block.exits.failed() }
    }
  }
}

table instructions_in(ending: Ending) -> Int {
  :stop or :fall            => 0
  :jump(_) or :branch(_, _) => 1
  :branch_and_jump(_, _, _) => 2
}
