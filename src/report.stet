// Compares each function's costs before and after.
import unicode
import ./cost { Cost }

// A longer name pushes its own row's numbers to the right, and doesn't widen the others.
const max_name_width = 80

pub data Row { name: Str, before: Cost, after: Cost }

pub fn text(rows: [Row]) -> Text {
  // The brackets keep this apart from a function that's called total.
  total = Row {
    name: "(total)",
    before: sum(rows, row => row.before),
    after: sum(rows, row => row.after),
  }

  var names: List<Str> = ["function"]
  var cells: List<List<Text>> = [["taken jumps", "after", "change", "hot bytes", "after", "change"]]
  for row in rows + [total] {
    names.push(row.name)
    cells.push(row.cells())
  }

  var width = 0
  for name in names {
    if name.size <= max_name_width { width = max(width, name.size) }
  }

  numbers = unicode.format_table(cells, [:right, :right, :right, :right, :right, :right])
  var out = ""
  for at, line in numbers.lines() { out.add("{names[at].pad_end(width)}  {line}\n") }
  out
}

fn sum(rows: [Row], side: fn(Row) -> Cost) -> Cost {
  Cost {
    taken_jumps: rows.sum(row => side(row).taken_jumps),
    hot_bytes: rows.sum(row => side(row).hot_bytes),
  }
}

fn Row.cells(self) -> List<Text> {
  [
    "{@before.taken_jumps}",
    "{@after.taken_jumps}",
    change(@before.taken_jumps, @after.taken_jumps),
    "{@before.hot_bytes}",
    "{@after.hot_bytes}",
    change(@before.hot_bytes, @after.hot_bytes),
  ]
}

// Returns the change as a percentage, to the nearest tenth.
fn change(before: i128, after: i128) -> Text {
  if after == before { return "=" }
  if before == 0 { return "new" }
  tenths = ((after - before).abs() * 1000 + before / 2) / before
  "{if after < before { "-" } else { "+" }}{tenths / 10}.{tenths % 10}%"
}
