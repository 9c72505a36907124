// The whole job, from a program and its profile to new layouts and their costs.
import ./cost
import ./layout { Layout }
import ./optimizer
import ./profile { Profile }
import ./program { Program }
import ./report
import ./traffic

// Both lists have an item for each of the program's functions.
pub data Rewrite { layouts: List<Layout>, rows: List<report.Row> }

pub fn of(program: Program, profiles: [Profile]) -> Rewrite {
  require profiles.size == program.functions.size
  claim result.layouts.size == program.functions.size
  claim every position, chosen in result.layouts {
    function = program.functions[position]
    chosen.keeps_successors(function)
      and chosen.has_each_block_once(function)
      and chosen.starts_at_entry()
  }

  claim every position, chosen in result.layouts {
    any ran: List<Bool> {
      traffic.is_what_ran(ran, program.functions[position], profiles[position])
        and chosen.is_split_by(ran)
    }
  }

  claim every row in result.rows { row.after.taken_jumps <= row.before.taken_jumps }

  var layouts = List<Layout>(), rows = List<report.Row>()
  for position, function in program.functions {
    counts = traffic.of(function, profiles[position])
    chosen = optimizer.best_layout(function, counts)
    written = layout.as_written(function)
    proof cost.written_layout_costs(function, counts, written)
    rows.push(report.Row {
      name: function.name,
      before: cost.of(function, counts, written),
      after: cost.of(function, counts, chosen),
    })

    layouts.push(chosen)
  }

  Rewrite { layouts, rows }
}
