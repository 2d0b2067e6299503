// Decides how long each stage lasts. A stage's length runs from the end of the stage before it, so
// it includes the change of lights that leads into it.
import decimal
import ./blame
import ./junction { Junction }
import ./requirements { Requirement }
import ./ring { Gap }
import ./stage_ends

// For each stage, its length in the shortest possible cycle, its share of what's left, and how far
// its end then moves into the change that follows it.
pub data Plan { needed: List<Int>, spare: List<Int>, moves: List<Int> }

// The seconds that a stage gains by its own move, less those that it gives up to the stage before.
pub fn Plan.gain(self, stage: Int) -> Int {
  @moves[stage] - @moves[(stage - 1).floor_mod(@moves.size)]
}

pub fn Plan.lengths(self) -> List<Int> {
  List.filled_by(@needed.size, stage => @needed[stage] + @spare[stage] + @gain(stage))
}

// Each requirement in the chain begins where the one before ends, and the last leads to the first.
pub data TooShort { shortest_cycle: Int, chain: List<Requirement> }

// Each share is less than a second from its exact fraction of the total, so a weight of 0 gets
// nothing.
pub spec fn is_fair(shares: [Int], weights: [Int]) -> Bool {
  shares.size == weights.size and every at in 0..weights.size {
    (shares[at] * weights.sum() - shares.sum() * weights[at]).abs() < weights.sum()
  }
}

pub fn make(junction: Junction) -> Plan {
  claim if succeeds { result.needed.sum() + result.spare.sum() == junction.cycle }
  claim if succeeds {
    is_fair(result.spare, junction.stages.map(stage => Int(stage.weight)))
  }

  claim if succeeds { blame.no_table_below(junction, result.needed.sum()) }
  claim if fails TooShort { shortest_cycle, chain } {
    junction.cycle < shortest_cycle
      and blame.needs_at_least(junction, chain, shortest_cycle)
      and blame.no_table_below(junction, shortest_cycle)
  }

  required = requirements.of(junction)
  gaps = required.map(requirement => requirement.gap)
  shortest = ring.shortest_cycle(junction.stages.size, gaps)
  chain = shortest.chain.map(at => required[at])
  if not blame.check_chain(junction, chain, shortest.cycle) { panic("a shorter cycle may work") }
  if shortest.cycle > junction.cycle { fail TooShort { shortest_cycle: shortest.cycle, chain } }

  needed = needed_lengths(junction, gaps, shortest.cycle)
  if needed.sum() != shortest.cycle { panic("the needed seconds aren't the shortest cycle") }

  // A longer stage only widens the gaps that span it, so spare seconds can go anywhere.
  weights: List<Int> = junction.stages.map(stage => Int(stage.weight))
  spare = divide(junction.cycle - needed.sum(), weights)
  ends = ring.ends_of(added(needed, spare))
  Plan { needed, spare, moves: stage_ends.moves(junction, requirements.runs(junction), ends) }
}

// Returns lengths that add up to the shortest cycle. Each stage starts with what it needs by
// itself. What's left is needed by gaps that span several stages, and it's dealt out by weight, in
// rounds, among the stages that can take more without making the cycle longer.
fn needed_lengths(junction: Junction, gaps: [Gap], cycle: Int) -> List<Int> {
  var own = List.filled(junction.stages.size, 0)
  for gap in gaps {
    if gap.from == junction.stage_before(gap.to) { own[gap.to] = max(own[gap.to], gap.seconds) }
  }

  var lengths = copy own
  while lengths.sum() < cycle {
    weights = growth_weights(junction, gaps, cycle, lengths)

    // One second always fits, since it goes to a stage that has room for it.
    var fitting = 1, too_many = cycle - lengths.sum() + 1
    while too_many - fitting > 1 {
      middle = fitting + (too_many - fitting) / 2
      if has_room(junction, gaps, cycle, added(lengths, divide(middle, weights))) {
        fitting = middle
      } else {
        too_many = middle
      }
    }

    lengths = added(lengths, divide(fitting, weights))
  }

  even_out(junction, gaps, own, edit lengths)
  lengths
}

// Every round has its odd seconds, and they may all have gone to the same stage. So this divides
// each full gap's seconds again in one go, where the other gaps allow it.
fn even_out(junction: Junction, gaps: [Gap], own: [Int], edit lengths: List<Int>) {
  spans = ring.tight_gaps(gaps, lengths).map(gap => List.filled_by(own.size, at => gap.spans(at)))

  // The widest go first, so that they don't disturb a gap that's inside them.
  for is_spanned in spans.sorted_by(span => span.count(is_in => not is_in)) {
    kept = List.filled_by(own.size, at => if is_spanned[at] { own[at] } else { lengths[at] })
    again = added(kept, divide(lengths.sum() - kept.sum(), weights_among(junction, is_spanned)))
    if again != lengths and has_room(junction, gaps, lengths.sum(), again) { lengths = again }
  }

  // Where gaps overlap, single seconds may still be able to move. This ends, since every move
  // brings the lengths closer to the weights.
  while find_fairer_move(junction, gaps, own, lengths) is some((from, to)) {
    lengths[from] -= 1
    lengths[to] += 1
  }
}

// Returns a stage that was dealt a second too many, and one that can take it within the gaps.
fn find_fairer_move(junction: Junction, gaps: [Gap], own: [Int], lengths: [Int]) -> (Int, Int)? {
  tight = ring.tight_gaps(gaps, lengths)
  for from, giver in junction.stages {
    holding = tight.filter(gap => gap.spans(from))
    for to, taker in junction.stages {
      dealt = (lengths[from] - own[from], lengths[to] - own[to])
      is_fairer = is_second_ahead(dealt, (giver.weight, taker.weight))
      if is_fairer and holding.all(gap => gap.spans(to)) { return (from, to) }
    }
  }

  none
}

// Whether the first of two stages could give the other a second, and still have as many for its
// weight. Two stages of weight 0 share alike.
fn is_second_ahead(seconds: (Int, Int), weights: (Int, Int)) -> Bool {
  (first, other) = if weights == (0, 0) { (1, 1) } else { weights }
  (seconds.0 - 1) * other >= (seconds.1 + 1) * first
}

// Returns the weights among the stages that have room for another second.
fn growth_weights(junction: Junction, gaps: [Gap], cycle: Int, lengths: [Int]) -> List<Int> {
  can_grow = List.filled_by(lengths.size, stage => {
    var longer = copy lengths
    longer[stage] += 1
    has_room(junction, gaps, cycle, longer)
  })

  weights_among(junction, can_grow)
}

// Returns the weight of each chosen stage, and 0 for the others. If only stages of weight 0 are
// chosen, they share alike.
fn weights_among(junction: Junction, is_chosen: [Bool]) -> List<Int> {
  weights = List.filled_by(is_chosen.size, stage => {
    if is_chosen[stage] { Int(junction.stages[stage].weight) } else { 0 }
  })

  if weights.sum() > 0 {
    weights
  } else {
    is_chosen.map(chosen => if chosen { 1 } else { 0 })
  }
}

// Whether the gaps can still be met if each stage is at least this long.
fn has_room(junction: Junction, gaps: [Gap], cycle: Int, lengths: [Int]) -> Bool {
  own_gaps = List.filled_by(lengths.size, stage => {
    Gap { from: junction.stage_before(stage), to: stage, seconds: lengths[stage] }
  })

  ring.fits(lengths.size, own_gaps + gaps, cycle)
}

// Divides seconds by the largest remainder method. A tie goes to the earlier stage.
fn divide(seconds: Int, weights: [Int]) -> List<Int> {
  claim result.sum() == seconds and is_fair(result, weights)

  decimal.split_by_weights(seconds, weights) else panic("some stage has a weight")
}

fn added(left: [Int], right: [Int]) -> List<Int> {
  List.filled_by(left.size, stage => left[stage] + right[stage])
}
