// Lowers a junction's stages to a table of lights, and checks the table before anyone sees it.
import ./blame
import ./junction { Junction }
import ./plan { Plan, TooShort }
import ./runs
import ./safety
import ./timetable { Interval }

pub data Timing { plan: Plan, table: List<Interval> }

// Fails with TooShort if the requirements don't fit in the cycle.
pub fn compile(junction: Junction) -> Timing {
  claim if succeeds { safety.never_green_together(junction, result.table) }
  claim if succeeds { safety.clearances_hold(junction, result.table) }
  claim if succeeds { safety.fills_cycle(junction, result.table) }
  claim if succeeds {
    result.table.sum(interval => interval.end - interval.start) == junction.cycle
  }

  claim if succeeds { safety.greens_are_complete(junction, result.table) }
  claim if succeeds { safety.warnings_follow_greens(junction, result.table) }
  claim if succeeds { safety.greens_follow_red_amber(junction, result.table) }
  claim if succeeds { safety.red_amber_leads_to_green(junction, result.table) }
  claim if succeeds { safety.shared_stay_green(junction, result.table) }
  claim if succeeds { safety.stages_run_in_order(junction, result.table) }

  // Each stage of the table has its needed seconds, the spare ones that its weight asks for, and
  // what it gained or gave up as the ends moved.
  claim if succeeds {
    result.plan.needed.size == junction.stages.size
      and plan.is_fair(result.plan.spare, junction.stages.map(stage => Int(stage.weight)))
      and every stage, needed in result.plan.needed {
        safety.length_of(result.table, stage)
          == needed + result.plan.spare[stage] + result.plan.moved(stage)
      }
  }

  // No second that could be spare is kept from the weights by calling it needed.
  claim if succeeds { blame.no_table_below(junction, result.plan.needed.sum()) }

  // A junction is refused only if no table could keep the rules that the others are held to. The
  // first claim here shows that `keeps_rules` asks for nothing that a real table lacks. Its five
  // rules are also claimed one by one above, so that taking one out of it can't weaken what a table
  // promises.
  claim if succeeds { safety.keeps_rules(junction, result.table) }
  claim if fails {
    every table: List<Interval> { not safety.keeps_rules(junction, table) }
  }

  claim if fails TooShort { least_cycle, chain } {
    junction.cycle < least_cycle
      and blame.needs_at_least(junction, chain, least_cycle)
      and blame.no_table_below(junction, least_cycle)
  }

  all_runs = runs.find(junction)
  chosen = plan.make(junction, all_runs)
  lengths = chosen.lengths()
  table = timetable.lay_out(junction, all_runs, lengths)
  if not safety.check_cycle(junction, table) { panic("the intervals don't fill the cycle") }
  if not safety.check_clearances(junction, table) { panic("the table breaks a clearance") }
  if not safety.check_greens(junction, table) { panic("the table breaks a green or a warning") }
  if not safety.check_red_amber(junction, table) { panic("the table misplaces red-amber") }
  if not safety.check_stages(junction, table) { panic("the table doesn't follow the stages") }
  if not safety.check_lengths(table, lengths) { panic("the table doesn't follow the plan") }
  Timing { plan: chosen, table }
}
