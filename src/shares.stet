// Divides the least cycle among the stages. From what each needs by itself, they all grow in
// proportion to their weights, and each stops when more would lengthen the cycle. Where it stops is
// its share. Shares are exact fractions, and are rounded just once to give the needed seconds,
// since roundings along the way would add up. The spare seconds are divided in plan.stet.
import big { Integer }
import ./junction { Junction }
import ./ring { Gap }

// Returns lengths that add up to `cycle` and meet the gaps, each less than a second from its share.
pub fn needed_lengths(junction: Junction, gaps: [Gap], cycle: Int) -> List<Int> {
  limits = Limits { stage_count: junction.stages.size, gaps, cycle }
  weights = junction.stages.map(stage => Int(stage.weight))
  var shares = Shares {
    parts: limits.own_gaps().map(at => Integer.from_int(gaps[at].seconds)),
    per_second: Integer.from_int(1),
  }

  // Stages of weight 0 grow last, and alike.
  shares.grow(limits, weights)
  shares.grow(limits, weights.map(weight => if weight == 0 { 1 } else { 0 }))
  shares.rounded(limits)
}

// The gaps that the stages have to meet in the least cycle. A chain is a list of positions in
// `gaps`.
type Limits { stage_count: Size, gaps: [Gap], cycle: Int }

// A stage's own gap spans no other stage, so it's what the stage needs by itself. Returns the stage
// whose own gap is at this position, or none if that gap spans several.
fn Limits.owner(self, at: Size) -> Size? {
  gap = @gaps[at]
  if gap.to == (gap.from + 1) % @stage_count { gap.to } else { none }
}

// Returns the position of each stage's own gap. Together they're a chain around the whole cycle.
fn Limits.own_gaps(self) -> List<Size> {
  var found = List<Size?>.filled(@stage_count, none)
  for at in 0..@gaps.size {
    if @owner(at) is some(stage) { found[stage] = at }
  }

  found.map(at => at else panic("each stage has a minimum"))
}

// Each stage's share is its parts over `per_second`. That can be a product of many sums of weights,
// so no Int would hold it.
type Shares { parts: List<Integer>, per_second: Integer }

// Grows each stage at the rate of its weight, until a closed chain that has its own gap is full.
fn Shares.grow(edit self, limits: Limits, weights: [Int]) {
  var rates = copy weights  // A stage's rate is 0 once it has stopped.

  // A chain that isn't the next to fill is kept for later, so that it needn't be found again.
  var chains: List<List<Size>> = [limits.own_gaps()]
  while chains.pop() is some(chain) {
    stages = chain.filter_map(at => limits.owner(at))
    chain_rate = stages.sum(stage => rates[stage])
    if chain_rate == 0 { continue }

    grown = @grown(rates, @room_in(limits, chain), chain_rate)
    if grown.overfull_chain(limits) is some(sooner) {
      chains.push(chain)
      chains.push(sooner)
    } else {
      self = grown
      for stage in stages { rates[stage] = 0 }
    }
  }
}

// Returns the length of a gap in parts. A stage's own gap is as long as its share.
fn Shares.gap_parts(self, limits: Limits, at: Size) -> Integer {
  if limits.owner(at) is some(stage) { return @parts[stage] }
  @per_second.mul_int(limits.gaps[at].seconds)
}

// Returns the parts by which a closed chain falls short of its laps.
fn Shares.room_in(self, limits: Limits, chain: [Size]) -> Integer {
  var room = @per_second.mul_int(limits.cycle * chain.count(at => limits.gaps[at].wraps()))
  for at in chain { room = room.sub(@gap_parts(limits, at)) }
  room
}

// Returns the shares once the stages have grown at these rates until a chain has used up its room.
fn Shares.grown(self, rates: [Int], room: Integer, chain_rate: Int) -> Shares {
  // The time that takes is the room over the chain's rate, here in its lowest terms.
  rate = Integer.from_int(chain_rate)
  common = room.magnitude.gcd(rate.magnitude).to_integer()
  time = divided(room, common).quotient
  scale = to_int(divided(rate, common).quotient)
  Shares {
    parts: List.filled_by(rates.size, stage => {
      @parts[stage].mul_int(scale).add(time.mul_int(rates[stage]))
    }),
    per_second: @per_second.mul_int(scale),
  }
}

// Returns a closed chain that's longer than its laps, if these shares make one.
fn Shares.overfull_chain(self, limits: Limits) -> List<Size>? {
  lap = @per_second.mul_int(limits.cycle)
  lengths = List.filled_by(limits.gaps.size, at => @gap_parts(limits, at))
  var ends = List.filled(limits.stage_count, Integer.from_int(0))
  ring.settle(limits.stage_count, limits.gaps, (at, gap) => {
    var earliest = ends[gap.from].add(lengths[at])
    if gap.wraps() { earliest = earliest.sub(lap) }
    if earliest.compare(ends[gap.to]) <= 0 { return false }
    ends[gap.to] = earliest
    true
  })
}

// Odd seconds go to the largest remainders where they fit, and in a tie to the earlier stage. One
// fits if the other stages can still fill the cycle, with no more than their shares rounded up.
// They can at first, since rounding down the exact end of each stage would meet every gap.
fn Shares.rounded(self, limits: Limits) -> List<Int> {
  seconds = @parts.map(parts => divided(parts, @per_second))
  own_gaps = limits.own_gaps()
  var bounds = copy limits.gaps, uneven = List<Size>()
  for stage, share in seconds {
    bounds[own_gaps[stage]].seconds = to_int(share.quotient)
    if not share.remainder.is_zero() { uneven.push(stage) }
  }

  // A stage is no longer than `most` if the others take the rest of the cycle. Each of these gaps
  // pushes the end of the stage before, so listing the last stage first lets `ring.fits` follow
  // them all in one pass. The other order gives the same answer, but may take a pass per stage.
  for stage, share in reverse seconds {
    most = to_int(share.quotient) + share.remainder.sign()
    previous = limits.gaps[own_gaps[stage]].from
    bounds.push(Gap { from: stage, to: previous, seconds: limits.cycle - most })
  }

  uneven.sort_with((a, b) => seconds[a].remainder.compare(seconds[b].remainder) > 0)
  for stage in uneven {
    at = own_gaps[stage]
    bounds[at].seconds += 1
    if not ring.fits(limits.stage_count, bounds, limits.cycle) { bounds[at].seconds -= 1 }
  }

  own_gaps.map(at => bounds[at].seconds)
}

fn divided(number: Integer, divisor: Integer) -> big.Division {
  number.div_rem_floor(divisor) else panic("the divisor is above 0")
}

fn to_int(number: Integer) -> Int {
  number.to_int() else panic("it's no more than a cycle or a sum of weights")
}
