// The whole job, from a program and its profile to new layouts and their costs.
import ./cost
import ./coverage
import ./layout { Layout }
import ./profile { Profile }
import ./program { Function, Program }
import ./rarity { Threshold }
import ./report { Row }
import ./runs { Visit, agrees_with, gave, visits_to }
import ./split
import ./traffic { Traffic }

// Both lists have an item for each of the program's functions.
pub data Rewrite { layouts: List<Layout>, rows: List<Row> }

// With a threshold, rare blocks can go to the cold area too. src/split.stet says when they do.
pub fn of(program: Program, profiles: [Profile], threshold: Threshold?) -> Rewrite {
  require profiles.size == program.functions.size
  claim result.keeps_the_rules(program, profiles, threshold)

  ran = coverage.of(program, profiles)
  var layouts = List<Layout>(), rows = List<Row>()
  for position, function in program.functions {
    (chosen, row) = of_function(function, profiles[position], ran[position], threshold)
    layouts.push(chosen)
    rows.push(row)
  }

  Rewrite { layouts, rows }
}

// Rules 1 to 5 of NOTES.md, as far as they're about layouts and numbers, and not about text.
pub spec fn Rewrite.keeps_the_rules(
  self,
  program: Program,
  profiles: [Profile],
  threshold: Threshold?,
) -> Bool {
  size = program.functions.size
  profiles.size == size
    and @layouts.size == size
    and @rows.size == size
    and is_split_by_what_ran(@layouts, program, profiles, threshold)
    and every position, function in program.functions {
      profile = profiles[position]
      chosen = @layouts[position]
      chosen.does_the_same(function)
        and follows_the_profile(function, profile, threshold, chosen, @rows[position])
        and matches_real_calls(function, profile, threshold, chosen, @rows[position])
        and survives_gaps(function, profile, threshold, chosen)
    }
}

// For any counts and any gaps, the hot area has just the blocks that count as having run, apart
// from rare ones.
spec fn is_split_by_what_ran(
  layouts: [Layout],
  program: Program,
  profiles: [Profile],
  threshold: Threshold?,
) -> Bool {
  opaque
  any ran: List<List<Bool>> {
    coverage.is_what_ran(ran, program, profiles)
      and ran.size == layouts.size
      and every position, chosen in layouts {
        is_split_fairly(
          program.functions[position],
          profiles[position],
          threshold,
          chosen,
          ran[position],
        )
      }
  }
}

// Each hot block ran, and each cold one either didn't or may be rare. With no threshold, none may.
spec fn is_split_fairly(
  function: Function,
  profile: Profile,
  threshold: Threshold?,
  chosen: Layout,
  ran: [Bool],
) -> Bool {
  chosen.hot.all(placed => ran.get(placed.block) == true) and chosen.cold.all(placed => {
    ran.get(placed.block) == false or rarity.allows(function, profile, ran, threshold, placed.block)
  })
}

// For any counts, the row measures the function as it was read and the chosen layout by the same
// traffic.
spec fn follows_the_profile(
  function: Function,
  profile: Profile,
  threshold: Threshold?,
  chosen: Layout,
  row: Row,
) -> Bool {
  opaque
  row.name == function.name
    and row.after.taken_jumps <= row.before.taken_jumps
    and row.after.hot_bytes == chosen.hot_bytes(function)
    and (any written: Layout {
      written.is_as_written(function) and row.before.hot_bytes == written.hot_bytes(function)
    })
    and any counts: List<Traffic> {
      traffic.describes(counts, function)
        and traffic.has_listed_counts(counts, profile)
        and is_split_fairly(
          function,
          profile,
          threshold,
          chosen,
          counts.map(block => block.has_run),
        )
        and row.before.taken_jumps == cost.jumps_as_written(function, counts)
        and row.after.taken_jumps == cost.jumps_of(counts, chosen)
    }
}

// If the profile is exact, the row has the jumps that those calls take before and after, and the
// cold area has just the blocks that they never visit, though an unlisted function may stay hot.
// With a threshold, it can also have those that they visit no more often than that, and has the
// whole of a listed function that has no others. This uses none of the code that counts.
spec fn matches_real_calls(
  function: Function,
  profile: Profile,
  threshold: Threshold?,
  chosen: Layout,
  row: Row,
) -> Bool {
  opaque
  every visits: List<Visit> {
    if gave(visits, function, profile) {
      row.before.taken_jumps == visits.count(visit => visit.jumps(function))
        and row.after.taken_jumps == chosen.jumps_during(visits)
        and (not profile.is_listed or chosen.hot.all(placed => visits_to(visits, placed.block) > 0))
        and chosen.cold.all(placed => visits_to(visits, placed.block) <= (threshold else 0))
        and if profile.is_listed
            and (every id in 0..function.blocks.size {
              visits_to(visits, id) <= (threshold else 0)
            }) {
              chosen.hot.is_empty()
            }
    }
  }
}

// However many blocks an exact profile leaves out, none that really ran goes cold, so long as the
// function has a hot part at all. With a threshold, that's so if it leaves out the function, or a
// branch that the calls got to.
spec fn survives_gaps(
  function: Function,
  profile: Profile,
  threshold: Threshold?,
  chosen: Layout,
) -> Bool {
  opaque
  every visits: List<Visit> {
    has_gap = not profile.is_listed or visits.any(visit => {
      not visit.is_cut_short
        and function.leads(visit.block) is some(:fork(_, _, _))
        and profile.exits.get(visit.block) is some(none)
    })

    if agrees_with(visits, function, profile)
        and not chosen.hot.is_empty()
        and (threshold is none or has_gap) {
      chosen.cold.all(placed => visits_to(visits, placed.block) == 0)
    }
  }
}

// Returns one function's new layout, and its row in the report.
fn of_function(
  function: Function,
  profile: Profile,
  ran: [Bool],
  threshold: Threshold?,
) -> (Layout, Row) {
  proved require coverage.explains(ran, function, profile)
  proved require not profile.is_listed or coverage.has_none_extra(ran, function, profile)
  claim is_split_fairly(function, profile, threshold, result.0, ran)
  claim survives_gaps(function, profile, threshold, result.0)
  claim result.0.does_the_same(function)
  claim follows_the_profile(function, profile, threshold, result.0, result.1)
  claim matches_real_calls(function, profile, threshold, result.0, result.1)

  counts = traffic.of(function, profile, ran)
  chosen = split.choose(function, counts, rarity.of(function, profile, ran, threshold))
  written = layout.as_written(function)
  proof cost.written_layout_costs(function, counts, written)
  prove every visits: List<Visit> {
    written.jumps_during(visits) == visits.count(visit => visit.jumps(function))
  } by {
    cost.written_layout_jumps(function, written, visits)
  }

  prove every visits: List<Visit> {
    if agrees_with(visits, function, profile) and ran[0] {
      every visit in visits { ran[visit.block] }
    }
  } by {
    coverage.misses_no_visit(ran, function, profile, visits)
  }

  prove every visits: List<Visit> {
    if gave(visits, function, profile) {
      every id, has_run in ran {
        has_run == (visits_to(visits, id) > 0) or (has_run and not profile.is_listed)
      }
    }
  } by {
    coverage.marks_just_the_visits(ran, function, profile, visits)
  }

  row = Row {
    name: function.name,
    before: cost.of(function, counts, written),
    after: cost.of(function, counts, chosen),
  }

  (chosen, row)
}
