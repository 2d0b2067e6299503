// Checks that a chain of requirements rules out a cycle, without asking how the chain was found.
part proofs/blame

import ./junction { Junction, max_number }
import ./requirements { Need, Requirement }
import ./safety { Span }
import ./timetable { Interval, Light }

// However it's made, no table with a cycle that's shorter than `least` keeps the rules.
pub spec fn no_table_below(junction: Junction, least: Int) -> Bool {
  every cycle in 1..min(least, max_number + 1) {
    every table: List<Interval> {
      not safety.keeps_rules(Junction { ..junction, cycle }, table)
    }
  }
}

// The seconds that the description gives for a need.
pub spec fn asked_seconds(junction: Junction, need: Need) -> Int {
  match need {
    :warning(at) => junction.movements.get(at)?.warning else 0
    :red(_) => 1
    :clearance(at) => junction.clearances.get(at)?.seconds else 0
    :min_green(at) => junction.movements.get(at)?.min_green else 0
    :stage_green(at) => junction.stages.get(at)?.min_green else 0
  }
}

pub spec fn is_allowed(junction: Junction, stage: Int, movement: Int) -> Bool {
  0 <= stage < junction.stages.size
    and 0 <= movement < junction.movements.size
    and junction.stages[stage].allows(movement)
}

// A movement's green ends when this stage does.
pub spec fn stops_after(junction: Junction, stage: Int, movement: Int) -> Bool {
  next = if stage + 1 < junction.stages.size { stage + 1 } else { 0 }
  is_allowed(junction, stage, movement) and not is_allowed(junction, next, movement)
}

// The need is a green that this movement has to show before this stage can end.
pub spec fn is_last_green(junction: Junction, need: Need, movement: Int, stage: Int) -> Bool {
  match need {
    :min_green(at) => at == movement and stops_after(junction, stage, movement)
    :stage_green(at) => at == stage and is_allowed(junction, stage, movement)
    else => false
  }
}

// The description asks for these needs, one after another, between the ends of these two stages.
pub spec fn is_asked_for(junction: Junction, link: Requirement) -> Bool {
  from = link.gap.from
  to = link.gap.to
  from < junction.stages.size
    and to < junction.stages.size
    and link.gap.seconds == link.needs.sum(need => asked_seconds(junction, need))
    and match link.needs {
      [:stage_green(stage)] => stage == to
      [:min_green(entering)] =>
        not is_allowed(junction, from, entering) and stops_after(junction, to, entering)
      [:warning(leaving), :red(entering), green] => leaving == entering
        and stops_after(junction, from, leaving)
        and is_last_green(junction, green, entering, to)
      [:warning(leaving), :clearance(at), green] => at < junction.clearances.size
        and junction.clearances[at].from == leaving
        and stops_after(junction, from, leaving)
        and is_last_green(junction, green, junction.clearances[at].to, to)
      else => false
    }
}

pub spec fn total_seconds(chain: [Requirement]) -> Int { chain.sum(link => link.gap.seconds) }

pub spec fn laps(chain: [Requirement]) -> Int { chain.count(link => link.gap.to <= link.gap.from) }

// Each link is asked for and begins where the one before ends, and the last leads to the first.
// Together they overrun any cycle that's shorter than `least`.
pub spec fn needs_at_least(junction: Junction, chain: [Requirement], least: Int) -> Bool {
  chain.size > 0
    and (every link in chain { is_asked_for(junction, link) })
    and (every at in 1..chain.size { chain[at].gap.from == chain[at - 1].gap.to })
    and chain[0].gap.from == chain[chain.size - 1].gap.to
    and total_seconds(chain) > laps(chain) * (least - 1)
}

pub fn check_chain(junction: Junction, chain: [Requirement], least: Int) -> Bool {
  claim if result { needs_at_least(junction, chain, least) }
  claim if result { no_table_below(junction, least) } by {
    chain_rules_out_shorter(junction, chain, least)
  }

  last = chain.last() else return false
  for at, link in chain {
    previous = if at == 0 { last } else { chain[at - 1] }
    if link.gap.from != previous.gap.to or not check_link(junction, link) { return false }
  }

  chain.sum(link => link.gap.seconds) > chain.count(link => link.gap.wraps()) * (least - 1)
}

fn check_link(junction: Junction, link: Requirement) -> Bool {
  claim if result { is_asked_for(junction, link) }

  from = link.gap.from
  to = link.gap.to
  if max(from, to) >= junction.stages.size { return false }
  if link.gap.seconds != link.needs.sum(need => need.seconds(junction)) { return false }

  match link.needs {
    [:stage_green(stage)] => stage == to
    [:min_green(entering)] =>
      not junction.stages[from].allows(entering) and stops(junction, to, entering)
    [:warning(leaving), wait, green] => {
      entering = match wait {
        :red(at) if at == leaving => at
        :clearance(at) if junction.clearances[at].from == leaving => junction.clearances[at].to
        else => return false
      }

      stops(junction, from, leaving) and match green {
        :min_green(at) => at == entering and stops(junction, to, entering)
        :stage_green(at) =>
          at == to and entering < junction.movements.size and junction.stages[to].allows(entering)
        else => false
      }
    }
    else => false
  }
}

fn stops(junction: Junction, stage: Size, movement: Size) -> Bool {
  claim result == stops_after(junction, stage, movement)

  movement < junction.movements.size
    and junction.stages[stage].allows(movement)
    and not junction.stages[junction.stage_after(stage)].allows(movement)
}
