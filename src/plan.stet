// Decides how long each stage lasts. A stage's length runs from the end of the stage before it, so
// it includes the change of lights that leads into it.
import decimal
import ./blame
import ./junction { Junction }
import ./requirements { Requirement }
import ./ring
import ./runs { Run }
import ./shares
import ./stage_ends

// For each stage, its length in the least cycle, its spare seconds, and how far its end then
// shifts into the change that follows it.
pub data Plan { needed: List<Int>, spare: List<Int>, end_shifts: List<Int> }

// The review's `Moved`: the seconds that a stage gains as its end shifts, less those that it gives
// up to the stage before.
pub fn Plan.moved(self, stage: Int) -> Int {
  @end_shifts[stage] - @end_shifts[(stage - 1).floor_mod(@end_shifts.size)]
}

pub fn Plan.lengths(self) -> List<Int> {
  List.filled_by(@needed.size, stage => @needed[stage] + @spare[stage] + @moved(stage))
}

// Each requirement in the chain begins where the one before ends, and the last leads to the first.
pub data TooShort { least_cycle: Int, chain: List<Requirement> }

// Each stage's spare seconds are less than a second from its weight's fraction of them all, so a
// weight of 0 gets nothing.
pub spec fn is_fair(spare: [Int], weights: [Int]) -> Bool {
  spare.size == weights.size and every at in 0..weights.size {
    (spare[at] * weights.sum() - spare.sum() * weights[at]).abs() < weights.sum()
  }
}

pub fn make(junction: Junction, runs: [Run]) -> Plan {
  claim if succeeds { result.needed.sum() + result.spare.sum() == junction.cycle }
  claim if succeeds {
    is_fair(result.spare, junction.stages.map(stage => Int(stage.weight)))
  }

  claim if succeeds { blame.no_table_below(junction, result.needed.sum()) }
  claim if fails TooShort { least_cycle, chain } {
    junction.cycle < least_cycle
      and blame.needs_at_least(junction, chain, least_cycle)
      and blame.no_table_below(junction, least_cycle)
  }

  required = requirements.of(junction, runs)
  gaps = required.map(requirement => requirement.gap)
  least_cycle = ring.least_cycle(junction.stages.size, gaps)
  chain = least_cycle.chain.map(at => required[at])
  if not blame.check_chain(junction, chain, least_cycle.seconds) {
    panic("a shorter cycle may work")
  }

  if least_cycle.seconds > junction.cycle {
    fail TooShort { least_cycle: least_cycle.seconds, chain }
  }

  needed = shares.needed_lengths(junction, gaps, least_cycle.seconds)
  if needed.sum() != least_cycle.seconds { panic("the needed seconds aren't the least cycle") }

  // A longer stage only widens the gaps that span it, so spare seconds can go anywhere.
  weights: List<Int> = junction.stages.map(stage => Int(stage.weight))
  spare = divide(junction.cycle - needed.sum(), weights)
  ends = ring.ends_of(added(needed, spare))
  Plan { needed, spare, end_shifts: stage_ends.shifts(junction, runs, ends) }
}

// Divides seconds by the largest remainder method. A tie goes to the earlier stage.
fn divide(seconds: Int, weights: [Int]) -> List<Int> {
  claim result.sum() == seconds and is_fair(result, weights)

  decimal.split_by_weights(seconds, weights) else panic("some stage has a weight")
}

fn added(left: [Int], right: [Int]) -> List<Int> {
  List.filled_by(left.size, stage => left[stage] + right[stage])
}
