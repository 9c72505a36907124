test "a change is shown to a tenth of a percent" {
  expect change(3, 1) == "-66.7%" and change(8, 0) == "-100.0%" and change(8, 20) == "+150.0%"
  expect change(0, 0) == "=" and change(5, 5) == "=" and change(0, 4) == "new"
  expect change(1_000_000, 999_999) == "-0.0%"
}

test "the total can pass 64 bits" {
  before = Cost { taken_jumps: Int.max_value(), hot_bytes: 8 }
  row = Row { name: "f", before, after: Cost { taken_jumps: 1, hot_bytes: 12 } }
  expect text([row, row, row]).lines()[4].words().list()
    == ["(total)", "27670116110564327421", "3", "-100.0%", "24", "36", "+50.0%"]
}

test "one long name doesn't widen every row" {
  same = Cost { taken_jumps: 1, hot_bytes: 4 }
  name = "x".repeat(20_000)
  rows: List<Row> = [
    Row { name, before: same, after: same },
    Row { name: "f", before: same, after: same },
  ]
  expect text(rows).lines()[2] == "f                   1      1       =          4      4       ="
}

test "each row has its whole name and its numbers, and is never much longer than those" (
  sizes: List<u8>,
) {
  names = sizes.map(size => "x".repeat(1 + 4 * Int(size)))
  before = Cost { taken_jumps: 8, hot_bytes: 4 }
  after = Cost { taken_jumps: 2, hot_bytes: 8 }
  report = text(names.map(name => Row { name, before, after }))
  lines = report.lines()
  expect lines.size == names.size + 2
  for position, name in names {
    line = lines[position + 1]
    expect line.words().list() == [name[..], "8", "2", "-75.0%", "4", "8", "+100.0%"]
    expect line.size <= name.size + 140
    if name.size <= 80 { expect line.size == lines[0].size }
  }
}
