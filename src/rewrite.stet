// The whole job, from a program and its profile to new layouts and their costs.
import ./cost
import ./layout { Layout }
import ./profile { Profile }
import ./program { Program }
import ./report
import ./traffic

// Both lists have an item for each of the program's functions.
pub data Rewrite { layouts: List<Layout>, rows: List<report.Row> }

pub fn of(program: Program, profiles: [Profile]) -> Rewrite {
  require profiles.size == program.functions.size

  var layouts = List<Layout>(), rows = List<report.Row>()
  for position, function in program.functions {
    counts = traffic.of(function, profiles[position])
    chosen = layout.as_written(function)
    rows.push(report.Row {
      name: function.name,
      before: cost.of(function, counts, layout.as_written(function)),
      after: cost.of(function, counts, chosen),
    })

    layouts.push(chosen)
  }

  Rewrite { layouts, rows }
}
