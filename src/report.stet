// Compares each function's costs before and after.
import unicode
import ./cost { Cost }

pub data Row { name: Str, before: Cost, after: Cost }

pub fn text(rows: [Row]) -> Text {
  var cells: List<List<Text>> = [
    ["function", "taken jumps", "after", "change", "hot bytes", "after", "change"],
  ]
  for row in rows { cells.push(row.cells()) }

  // The brackets keep this apart from a function that's called total.
  total = Row {
    name: "(total)",
    before: sum(rows, row => row.before),
    after: sum(rows, row => row.after),
  }

  cells.push(total.cells())
  unicode.format_table(cells, [:left, :right, :right, :right, :right, :right, :right])
}

fn sum(rows: [Row], side: fn(Row) -> Cost) -> Cost {
  Cost {
    taken_jumps: rows.sum(row => side(row).taken_jumps),
    hot_bytes: rows.sum(row => side(row).hot_bytes),
  }
}

fn Row.cells(self) -> List<Text> {
  [
    @name,
    "{@before.taken_jumps}",
    "{@after.taken_jumps}",
    change(@before.taken_jumps, @after.taken_jumps),
    "{@before.hot_bytes}",
    "{@after.hot_bytes}",
    change(@before.hot_bytes, @after.hot_bytes),
  ]
}

// Returns the change as a percentage, to the nearest tenth.
fn change(before: i128, after: i128) -> Text {
  if after == before { return "=" }
  if before == 0 { return "new" }
  tenths = ((after - before).abs() * 1000 + before / 2) / before
  "{if after < before { "-" } else { "+" }}{tenths / 10}.{tenths % 10}%"
}
