// A model of the exact shares, for a few stages. It lists every closed chain of gaps, and the
// stages fit in the least cycle so long as each chain fits in its laps. It calls nothing in
// shares.stet, but takes the gaps and the least cycle from the compiler.
import big { Integer }
import ./junction { Junction }
import ./requirements
import ./ring { Gap }
import ./runs
import ./samples

// Each stage's share is its parts over `per_second`.
pub type Model {
  cycle: Int,
  gaps: List<Gap>,
  chains: List<List<Gap>>,
  parts: List<Integer>,
  per_second: Integer,
}

// Returns each way to close a trail of gaps, without coming to any stage twice or to one before its
// first.
fn closed_chains(gaps: [Gap], trail: [Gap]) -> List<List<Gap>> {
  reached = trail[trail.size - 1].to
  if reached == trail[0].from { return [trail] }
  if reached < trail[0].from or trail.any(gap => gap.from == reached) { return [] }
  gaps.filter(gap => gap.from == reached).flat_map(gap => closed_chains(gaps, trail + [gap]))
}

fn Model.is_one_stage(self, gap: Gap) -> Bool { gap.to == (gap.from + 1) % @parts.size }

fn Model.room(self, chain: [Gap]) -> Integer {
  var room = @per_second.mul_int(@cycle * chain.count(gap => gap.to <= gap.from))
  for gap in chain {
    room =
      room.sub(if @is_one_stage(gap) { @parts[gap.to] } else { @per_second.mul_int(gap.seconds) })
  }

  room
}

// Grows the stages that can, until the next of them has to stop. Returns false if none can grow.
fn Model.grow(edit self, weights: [Int]) -> Bool {
  var can_grow = List.filled(weights.size, 1)
  for chain in @chains.filter(chain => @room(chain).is_zero()) {
    for gap in chain {
      if @is_one_stage(gap) { can_grow[gap.to] = 0 }
    }
  }

  weighted = List.filled_by(weights.size, stage => can_grow[stage] * weights[stage])
  rates = if weighted.sum() > 0 { weighted } else { can_grow }
  if rates.sum() == 0 { return false }

  var time = (Integer.from_int(1), 0)  // a fraction, which starts as infinity
  for chain in @chains {
    room = @room(chain)
    rate = chain.sum(gap => if @is_one_stage(gap) { rates[gap.to] } else { 0 })
    if room.mul_int(time.1).compare(time.0.mul_int(rate)) < 0 { time = (room, rate) }
  }

  for stage, edit parts in @parts {
    parts = parts.mul_int(time.1).add(time.0.mul_int(rates[stage]))
  }

  @per_second = @per_second.mul_int(time.1)
  true
}

pub fn exact_shares(junction: Junction) -> Model {
  required = requirements.of(junction, runs.find(junction))
  gaps = required.map(requirement => requirement.gap)
  var model = Model {
    cycle: samples.least_cycle(junction),
    gaps,
    chains: gaps.flat_map(gap => closed_chains(gaps, [gap])),
    parts: List.filled(junction.stages.size, Integer.from_int(0)),
    per_second: Integer.from_int(1),
  }

  for gap in gaps {
    if model.is_one_stage(gap) { model.parts[gap.to] = Integer.from_int(gap.seconds) }
  }

  while model.grow(junction.stages.map(stage => Int(stage.weight))) {}
  model
}

fn Model.split(self, parts: Integer) -> big.Division {
  parts.div_rem_floor(@per_second) else panic("a second has some parts")
}

fn Model.whole_seconds(self, parts: Integer) -> Int {
  @split(parts).quotient.to_int() else panic("it's within a cycle")
}

// The whole seconds by which a length misses its stage's share, either way.
pub fn Model.seconds_off(self, stage: Int, length: Int) -> Int {
  @whole_seconds(@parts[stage].sub(@per_second.mul_int(length)).abs())
}

// The fewest seconds that are more than all the stages together lost by rounding down. A stage that
// has stopped growing can't take that many from one that grew on.
pub fn Model.beyond_rounding(self, lengths: [Int]) -> Int {
  var lost = Integer.from_int(0)
  for stage, length in lengths {
    short = @parts[stage].sub(@per_second.mul_int(length))
    if not short.negative { lost = lost.add(short) }
  }

  @whole_seconds(lost) + 1
}

fn meets(gap: Gap, lengths: [Int]) -> Bool {
  last = if gap.to > gap.from { gap.to } else { gap.to + lengths.size }
  (lengths + lengths)[gap.from + 1..last + 1].sum() >= gap.seconds
}

// Tries every way to give these stages an odd second or not, favoring the first of them. Returns
// the first way that fills the cycle and meets every gap.
fn first_rounding(gaps: [Gap], cycle: Int, lengths: [Int], stages: [Int]) -> List<Int>? {
  [stage, ..] = stages else {
    if lengths.sum() != cycle or not gaps.all(gap => meets(gap, lengths)) { return none }
    return lengths
  }

  var longer = copy lengths
  longer[stage] += 1
  first_rounding(gaps, cycle, longer, stages[1..])
    else first_rounding(gaps, cycle, lengths, stages[1..])
}

pub fn Model.rounded(self) -> List<Int>? {
  remainders = @parts.map(parts => @split(parts).remainder)
  var stages = List.filled_by(@parts.size, stage => Int(stage))
  stages.retain(stage => not remainders[stage].is_zero())
  stages.sort_by(stage => (remainders.count(other => other.compare(remainders[stage]) > 0), stage))
  first_rounding(@gaps, @cycle, @parts.map(parts => @whole_seconds(parts)), stages)
}
