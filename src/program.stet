// A program as it was read.
import ./machine { BlockId, Ending, Exit }

// `text` is the label and the instructions before the ending, exactly as they were written.
// `instruction_count` doesn't include the ending either.
pub data Block {
  label: Str,
  text: Str,
  at: Size,  // The offset of `text` in the file.
  instruction_count: Size,
  ending: Ending,
  has_ret: Bool,
  is_dead_end: Bool = false,  // It calls a function that can't return, so never gets to its ending.
}

pub data Call {
  block: BlockId,
  callee: Str,
  is_cut_off: Bool = false,  // It comes after a call that can't return, in the same block.
}

// The blocks are in their written order, and the first `hot_count` of them are in the hot area.
pub data Function {
  name: Str,
  blocks: List<Block>,
  hot_count: Size,
  labels: Map<Str, BlockId>,
  calls: List<Call>,
} where 0 < blocks.size and hot_count <= blocks.size

pub data Program { functions: List<Function>, names: Map<Str, Size> }

// Returns the block that's written straight after this one, in the same area.
pub fn Function.next(self, id: BlockId) -> BlockId? {
  if id + 1 < @blocks.size and id + 1 != @hot_count { id + 1 } else { none }
}

// Where a block leads as it's written, or none if it could run off.
pub spec fn Function.leads(self, id: BlockId) -> Exit? {
  if id < @blocks.size { @blocks[id].ending.exit(@next(id)) } else { none }
}

pub fn Function.exit(self, id: BlockId) -> Exit {
  claim @leads(id) == result

  @blocks[id].ending.exit(@next(id)) else panic("the parser refuses a block that can run off")
}

// Each label names just one block, and every block stops or leads to blocks of this function.
pub spec fn Function.is_well_formed(self) -> Bool {
  every id, block in @blocks {
    @labels.get(block.label) == id
      and block.ending.stays_below(@blocks.size)
      and @leads(id) is not none
  }
}
