// Short ways for a test to write a program, a profile or the traffic of a block.
import ./machine { BlockId, Comparison }
import ./profile { Count, Exits }
import ./traffic { Traffic }

// In a test's programs and profiles, a `/` can stand for a line break.
pub fn with_breaks(lines: Str) -> Text { lines.replace("/", "\n") }

pub fn with_slashes(text: Str) -> Text { text.replace("\n", "/") }

// These are blocks that ran, with each kind of exit.
pub const stop = Traffic { exit: :stop, has_run: true, exits: Exits { total: 0, held: 0 } }

pub fn go(target: BlockId, count: Count) -> Traffic {
  Traffic { exit: :go(target), has_run: true, exits: Exits { total: count, held: 0 } }
}

pub fn fork(if_held: BlockId, held: Count, if_not: BlockId, failed: Count) -> Traffic {
  equal = Comparison { condition: :beq, left: 0, right: 1 }
  exits = Exits { total: held + failed, held }
  Traffic { exit: :fork(equal, if_held, if_not), has_run: true, exits }
}
