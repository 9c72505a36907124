// Measures a layout.
import ./layout { Layout, Placed }
import ./machine { Ending, instruction_bytes }
import ./profile { Count }
import ./program { Function }
import ./traffic { Traffic }

// A count that fits in a Count can pass through many jumps, so their total needs more bits.
pub data Cost { taken_jumps: i128, hot_bytes: Int }

pub fn of(function: Function, traffic: [Traffic], layout: Layout) -> Cost {
  hot_instructions = layout.hot.sum(placed => {
    function.blocks[placed.block].instruction_count + instructions_in(placed.ending)
  })

  Cost {
    taken_jumps: taken_jumps(traffic, layout),
    hot_bytes: hot_instructions * instruction_bytes,
  }
}

// Returns how many jumps, and branches whose conditions hold, the profiled runs would take.
pub fn taken_jumps(traffic: [Traffic], layout: Layout) -> i128 {
  taken_in(traffic, layout.hot) + taken_in(traffic, layout.cold)
}

fn taken_in(traffic: [Traffic], area: [Placed]) -> i128 {
  area.sum(placed => i128(taken_by(traffic[placed.block], placed.ending)))
}

fn taken_by(block: Traffic, ending: Ending) -> Count {
  match ending {
    :stop | :fall => 0
    :jump(_) | :branch_and_jump(_, _, _) => block.exits
    :branch(comparison, _) => {
      is_as_written = block.exit is :fork(written, _, _) and written == comparison
      if is_as_written { block.held } else { block.exits - block.held }
    }
  }
}

table instructions_in(ending: Ending) -> Int {
  :stop or :fall            => 0
  :jump(_) or :branch(_, _) => 1
  :branch_and_jump(_, _, _) => 2
}
