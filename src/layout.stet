// Where a function's blocks are placed, and how each of them ends there.
import ./machine { BlockId, Ending }
import ./program { Function }

pub data Placed { block: BlockId, ending: Ending }

// The function starts at the first hot block, or at the first cold one if none is hot.
pub data Layout { hot: List<Placed>, cold: List<Placed> }

pub fn as_written(function: Function) -> Layout {
  Layout {
    hot: written_area(function, 0, function.hot_count),
    cold: written_area(function, function.hot_count, function.blocks.size),
  }
}

fn written_area(function: Function, start: BlockId, end: BlockId) -> List<Placed> {
  List.filled_by(end - start, at => {
    Placed { block: start + at, ending: function.blocks[start + at].ending }
  })
}
