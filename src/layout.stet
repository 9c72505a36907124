// Where a function's blocks are placed, and how each of them ends there.
import ./machine { BlockId, Ending, Registers }
import ./program { Function }
import ./runs { Visit }

pub data Placed { block: BlockId, ending: Ending }

// The function starts at the first hot block, or at the first cold one if none is hot.
pub data Layout { hot: List<Placed>, cold: List<Placed> }

// Laid out like this, the function does what it did as it was read.
pub spec fn Layout.does_the_same(self, function: Function) -> Bool {
  @keeps_successors(function)
    and @keeps_branches(function)
    and @has_each_block_once(function)
    and @starts_at_entry()
}

pub spec fn Layout.keeps_successors(self, function: Function) -> Bool {
  leads_as_written(@hot, function) and leads_as_written(@cold, function)
}

// Whatever is in the registers, each block here leads where it did in the function as it was read.
pub spec fn leads_as_written(area: [Placed], function: Function) -> Bool {
  every at, placed in area {
    placed.block < function.blocks.size and every registers: Registers {
      placed.ending.step(block_after(area, at), registers)
        == function.blocks[placed.block].ending.step(function.next(placed.block), registers)
    }
  }
}

spec fn block_after(area: [Placed], at: Int) -> BlockId? {
  if 0 <= at + 1 < area.size { area[at + 1].block } else { none }
}

pub spec fn Layout.has_each_block_once(self, function: Function) -> Bool {
  every id in 0..function.blocks.size {
    @hot.count(placed => placed.block == id) + @cold.count(placed => placed.block == id) == 1
  }
}

pub spec fn Layout.starts_at_entry(self) -> Bool {
  if @hot.size > 0 { @hot[0].block == 0 } else { @cold.size > 0 and @cold[0].block == 0 }
}

// Each block has the branch that it had, or its opposite, so the same profile still fits it.
pub spec fn Layout.keeps_branches(self, function: Function) -> Bool {
  every placed in @hot + @cold {
    function.leads(placed.block) is some(exit) and placed.ending.fits(exit)
  }
}

// How many jumps the machine takes in these visits, with the blocks placed like this.
pub spec fn Layout.jumps_during(self, visits: [Visit]) -> Int {
  (@hot + @cold).sum(placed => placed.jumps_during(visits))
}

pub spec fn Placed.jumps_during(self, visits: [Visit]) -> Int {
  visits.count(visit => visit.block == @block and visit.jumps_by(@ending))
}

// Each instruction in the hot area takes 4 bytes, and that includes the branches and jumps.
pub spec fn Layout.hot_bytes(self, function: Function) -> Int {
  4 * @hot.sum(placed => {
    (function.blocks.get(placed.block)?.instruction_count else 0)
      + Int(placed.ending is :branch(_, _) | :branch_and_jump(_, _, _))
      + Int(placed.ending is :jump(_) | :branch_and_jump(_, _, _))
  })
}

// The blocks that `is_hot` marks are in the hot area, and the others are in the cold one.
pub spec fn Layout.is_split_by(self, is_hot: [Bool]) -> Bool {
  @hot.all(placed => is_hot.get(placed.block) == true)
    and @cold.all(placed => is_hot.get(placed.block) == false)
}

// Each block is in the area and the place that it was read in, and has the ending that it had.
pub spec fn Layout.is_as_written(self, function: Function) -> Bool {
  @hot.size == function.hot_count
    and (@hot + @cold).size == function.blocks.size
    and every id, placed in @hot + @cold {
      placed.block == id and placed.ending == function.blocks[id].ending
    }
}

pub fn as_written(function: Function) -> Layout {
  claim result.is_as_written(function)
  claim result.keeps_successors(function)
  claim result.has_each_block_once(function)
  claim result.starts_at_entry()

  Layout {
    hot: written_area(function, 0, function.hot_count),
    cold: written_area(function, function.hot_count, function.blocks.size),
  }
}

fn written_area(function: Function, start: BlockId, end: BlockId) -> List<Placed> {
  List.filled_by(end - start, at => {
    Placed { block: start + at, ending: function.blocks[start + at].ending }
  })
}
