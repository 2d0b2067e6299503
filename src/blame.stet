// Checks that a chain of requirements rules out a cycle, without asking how the chain was found.
part proofs/blame

import ./junction { Junction, max_number }
import ./needs { Need }
import ./requirements { Requirement }
import ./safety { Span }
import ./timetable { Interval, Light }

// However it's made, no table with a cycle that's shorter than `least_cycle` keeps the rules.
pub spec fn no_table_below(junction: Junction, least_cycle: Int) -> Bool {
  every cycle in 1..min(least_cycle, max_number + 1) {
    every table: List<Interval> {
      not safety.keeps_rules(Junction { ..junction, cycle }, table)
    }
  }
}

// The seconds that the description gives for a need.
pub spec fn asked_seconds(junction: Junction, need: Need) -> Int {
  match need {
    :warning(at) => junction.movements.get(at)?.warning else 0
    :red(_) => 1
    :red_amber(at) => junction.movements.get(at)?.red_amber else 0
    :clearance(at) => junction.clearances.get(at)?.seconds else 0
    :min_green(at) => junction.movements.get(at)?.min_green else 0
    :stage_green(at) => junction.stages.get(at)?.min_green else 0
    :early_end(stage, movement) => early_seconds(junction, stage, movement)
    :early_end_backward(stage, movement) => -early_seconds(junction, stage, movement)
  }
}

pub spec fn ends_early(junction: Junction, stage: Int, movement: Int) -> Bool {
  0 <= stage < junction.stages.size and junction.stages[stage].early_ends.has(movement)
}

pub spec fn early_seconds(junction: Junction, stage: Int, movement: Int) -> Int {
  if ends_early(junction, stage, movement) {
    junction.stages[stage].early_ends[movement].seconds
  } else {
    0
  }
}

pub spec fn is_allowed(junction: Junction, stage: Int, movement: Int) -> Bool {
  0 <= stage < junction.stages.size
    and 0 <= movement < junction.movements.size
    and junction.stages[stage].allows(movement)
}

// This is the last stage of one of a movement's greens.
pub spec fn stops_after(junction: Junction, stage: Int, movement: Int) -> Bool {
  next = if stage + 1 < junction.stages.size { stage + 1 } else { 0 }
  is_allowed(junction, stage, movement) and not is_allowed(junction, next, movement)
}

// The needs are this stage's minimum, and perhaps an early end by which it has to be over.
pub spec fn is_stage_green(junction: Junction, needs: [Need], stage: Int) -> Bool {
  match needs {
    [:stage_green(at)] => at == stage
    [:stage_green(at), :early_end(ending, early)] =>
      at == stage and ending == stage and ends_early(junction, stage, early)
    else => false
  }
}

// The needs are a green that this movement has to show before this stage can end, and perhaps an
// early end that comes after that green.
pub spec fn is_last_green(junction: Junction, needs: [Need], movement: Int, stage: Int) -> Bool {
  match needs {
    [:min_green(at)] => at == movement and stops_after(junction, stage, movement)
    [:min_green(at), :early_end(ending, early)] => at == movement
      and stops_after(junction, stage, movement)
      and (ending == stage and early == movement and ends_early(junction, stage, movement))
    else => is_stage_green(junction, needs, stage) and is_allowed(junction, stage, movement)
  }
}

// The needs are the warning of a movement that stops after stage `from`, the wait that follows it,
// and then a green of the movement that waits.
pub spec fn follows_warning(junction: Junction, needs: [Need], from: Int, to: Int) -> Bool {
  match needs {
    [:warning(leaving), :red(entering), :red_amber(at), ..] => (leaving == entering
        and at == entering)
      and stops_after(junction, from, leaving)
      and is_last_green(junction, needs[3..], entering, to)
    [:warning(leaving), :red(entering), ..] => leaving == entering
      and stops_after(junction, from, leaving)
      and is_last_green(junction, needs[2..], entering, to)
    [:warning(leaving), :clearance(at), ..] => at < junction.clearances.size
      and junction.clearances[at].from == leaving
      and stops_after(junction, from, leaving)
      and is_last_green(junction, needs[2..], junction.clearances[at].to, to)
    else => false
  }
}

// The description asks for these needs, one after another, between the ends of these two stages.
pub spec fn is_asked_for(junction: Junction, link: Requirement) -> Bool {
  from = link.gap.from
  to = link.gap.to
  from < junction.stages.size
    and to < junction.stages.size
    and link.gap.seconds == link.needs.sum(need => asked_seconds(junction, need))
    and match link.needs {
      [:stage_green(_), ..] => is_stage_green(junction, link.needs, to)
      [:min_green(entering), ..] => not is_allowed(junction, from, entering)
        and is_last_green(junction, link.needs, entering, to)
      [:warning(leaving), ..] =>
        not ends_early(junction, from, leaving) and follows_warning(junction, link.needs, from, to)
      [:early_end_backward(stage, early), :warning(leaving), ..] => (stage == from
          and early == leaving
          and ends_early(junction, from, leaving))
        and follows_warning(junction, link.needs[1..], from, to)
      else => false
    }
}

pub spec fn total_seconds(chain: [Requirement]) -> Int { chain.sum(link => link.gap.seconds) }

pub spec fn laps(chain: [Requirement]) -> Int { chain.count(link => link.gap.to <= link.gap.from) }

// Each link is asked for and begins where the one before ends, and the last leads to the first.
// Together they overrun any cycle that's shorter than `least_cycle`.
pub spec fn needs_at_least(junction: Junction, chain: [Requirement], least_cycle: Int) -> Bool {
  chain.size > 0
    and (every link in chain { is_asked_for(junction, link) })
    and (every at in 1..chain.size { chain[at].gap.from == chain[at - 1].gap.to })
    and chain[0].gap.from == chain[chain.size - 1].gap.to
    and total_seconds(chain) > laps(chain) * (least_cycle - 1)
}

pub fn check_chain(junction: Junction, chain: [Requirement], least_cycle: Int) -> Bool {
  claim if result { needs_at_least(junction, chain, least_cycle) }
  claim if result { no_table_below(junction, least_cycle) } by {
    chain_rules_out_shorter(junction, chain, least_cycle)
  }

  last = chain.last() else return false
  for at, link in chain {
    previous = if at == 0 { last } else { chain[at - 1] }
    if link.gap.from != previous.gap.to or not check_link(junction, link) { return false }
  }

  chain.sum(link => link.gap.seconds) > chain.count(link => link.gap.wraps()) * (least_cycle - 1)
}

fn check_link(junction: Junction, link: Requirement) -> Bool {
  claim if result { is_asked_for(junction, link) }

  from = link.gap.from
  to = link.gap.to
  if max(from, to) >= junction.stages.size { return false }
  if link.gap.seconds != link.needs.sum(need => need.seconds(junction)) { return false }

  early_ends = junction.stages[from].early_ends
  match link.needs {
    [:stage_green(_), ..] => check_stage_green(junction, link.needs, to)
    [:min_green(entering), ..] =>
      not junction.stages[from].allows(entering) and check_green(junction, link.needs, entering, to)
    [:warning(leaving), ..] =>
      not early_ends.has(leaving) and check_wait(junction, link.needs, from, to)
    [:early_end_backward(stage, early), :warning(leaving), ..] => (stage == from
        and early == leaving
        and early_ends.has(leaving))
      and check_wait(junction, link.needs[1..], from, to)
    else => false
  }
}

fn check_wait(junction: Junction, needs: [Need], from: Size, to: Size) -> Bool {
  claim if result { follows_warning(junction, needs, from, to) }

  [:warning(leaving), ..] = needs else return false
  (entering, green) = match needs[1..] {
    [:red(at), :red_amber(again), ..] if at == leaving and again == leaving => (at, needs[3..])
    [:red(at), ..] if at == leaving => (at, needs[2..])
    [:clearance(at), ..] if junction.clearances[at].from == leaving =>
      (junction.clearances[at].to, needs[2..])
    else => return false
  }

  stops(junction, from, leaving) and check_green(junction, green, entering, to)
}

fn check_green(junction: Junction, needs: [Need], movement: Size, stage: Size) -> Bool {
  claim if result { is_last_green(junction, needs, movement, stage) }

  match needs {
    [:min_green(at)] => at == movement and stops(junction, stage, movement)
    [:min_green(at), :early_end(ending, early)] => at == movement
      and stops(junction, stage, movement)
      and (ending == stage and early == movement and junction.stages[stage].early_ends.has(early))
    else => check_stage_green(junction, needs, stage)
      and movement < junction.movements.size
      and junction.stages[stage].allows(movement)
  }
}

fn check_stage_green(junction: Junction, needs: [Need], stage: Size) -> Bool {
  claim if result { is_stage_green(junction, needs, stage) }

  match needs {
    [:stage_green(at)] => at == stage
    [:stage_green(at), :early_end(ending, early)] =>
      at == stage and ending == stage and junction.stages[stage].early_ends.has(early)
    else => false
  }
}

fn stops(junction: Junction, stage: Size, movement: Size) -> Bool {
  claim result == stops_after(junction, stage, movement)

  movement < junction.movements.size
    and junction.stages[stage].allows(movement)
    and not junction.stages[junction.stage_after(stage)].allows(movement)
}
