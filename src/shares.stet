// Divides the least cycle among the stages. From what each needs by itself, they all grow in
// proportion to their weights, and each stops when more would lengthen the cycle. Where it stops is
// its share. Shares are exact fractions, and are rounded just once to give the needed seconds,
// since roundings along the way would add up. The spare seconds are divided in plan.stet.
import big { Integer }
import ./junction { Junction }
import ./ring { Gap }

// Returns lengths that add up to `cycle` and meet the gaps, each less than a second from its share.
// Each stage has to have one gap of its own, which spans no other stage.
pub fn needed_lengths(junction: Junction, gaps: [Gap], cycle: Int) -> List<Int> {
  own: List<Size> = List.filled_by(junction.stages.size, stage => {
    gaps.find_where(gap => gap.to == stage and gap.from == junction.stage_before(stage))
      else panic("each stage has a minimum")
  })

  rounded(exact_shares(junction, gaps, own, cycle), gaps, own, cycle)
}

// The length of each gap, in fractions of a second. A stage grows by lengthening its own gap. The
// denominator can be a product of many sums of weights, so no Int would hold it.
type Exact { parts: List<Integer>, per_second: Integer }

// A stage stops when a closed chain that has its own gap is full. `own` has those gaps' positions.
fn exact_shares(junction: Junction, gaps: [Gap], own: [Size], cycle: Int) -> Exact {
  var exact = Exact {
    parts: gaps.map(gap => Integer.from_int(gap.seconds)),
    per_second: Integer.from_int(1),
  }

  // Stages of weight 0 grow last, and alike.
  weights = junction.stages.map(stage => Int(stage.weight))
  for turn in [weights, weights.map(weight => if weight == 0 { 1 } else { 0 })] {
    var rates = List.filled(gaps.size, 0)
    for stage, at in own { rates[at] = turn[stage] }

    // A chain that isn't the next to fill is kept for later, so that it needn't be found again.
    var chains: List<List<Size>> = [own]
    while chains.pop() is some(chain) {
      if chain.all(at => rates[at] == 0) { continue }
      grown = exact.filling(chain, gaps, rates, cycle)
      if grown.overfull_chain(own.size, gaps, cycle) is some(sooner) {
        chains.push(chain)
        chains.push(sooner)
      } else {
        exact = grown
        for at in chain { rates[at] = 0 }
      }
    }
  }

  exact
}

// Returns the lengths once the gaps have grown at these rates until the chain just fills its laps.
fn Exact.filling(self, chain: [Size], gaps: [Gap], rates: [Int], cycle: Int) -> Exact {
  var room = @per_second.mul_int(cycle * chain.count(at => gaps[at].wraps()))
  for at in chain { room = room.sub(@parts[at]) }

  // The time that takes is the room over the chain's rate, here in its lowest terms.
  rate = Integer.from_int(chain.sum(at => rates[at]))
  common = room.magnitude.gcd(rate.magnitude).to_integer()
  time = divided(room, common).quotient
  scale = to_int(divided(rate, common).quotient)
  Exact {
    parts: List.filled_by(gaps.size, at => @parts[at].mul_int(scale).add(time.mul_int(rates[at]))),
    per_second: @per_second.mul_int(scale),
  }
}

fn Exact.overfull_chain(self, stage_count: Size, gaps: [Gap], cycle: Int) -> List<Size>? {
  lap = @per_second.mul_int(cycle)
  var ends = List.filled(stage_count, Integer.from_int(0))
  ring.settle(stage_count, gaps, (at, gap) => {
    var earliest = ends[gap.from].add(@parts[at])
    if gap.wraps() { earliest = earliest.sub(lap) }
    if earliest.compare(ends[gap.to]) <= 0 { return false }
    ends[gap.to] = earliest
    true
  })
}

// Odd seconds go to the largest remainders where they fit, and in a tie to the earlier stage. One
// fits if the other stages can still fill the cycle, with no more than their shares rounded up.
// They can at first, since rounding down the exact end of each stage would meet every gap.
fn rounded(exact: Exact, gaps: [Gap], own: [Size], cycle: Int) -> List<Int> {
  shares = own.map(at => divided(exact.parts[at], exact.per_second))
  var bounds = copy gaps, uneven = List<Size>()
  for stage, share in shares {
    bounds[own[stage]].seconds = to_int(share.quotient)
    if not share.remainder.is_zero() { uneven.push(stage) }
  }

  // A stage is no longer than `most` if the others take the rest of the cycle.
  for stage, share in reverse shares {
    most = to_int(share.quotient) + share.remainder.sign()
    bounds.push(Gap { from: stage, to: gaps[own[stage]].from, seconds: cycle - most })
  }

  uneven.sort_with((a, b) => shares[a].remainder.compare(shares[b].remainder) > 0)
  for stage in uneven {
    bounds[own[stage]].seconds += 1
    if not ring.fits(own.size, bounds, cycle) { bounds[own[stage]].seconds -= 1 }
  }

  own.map(at => bounds[at].seconds)
}

fn divided(number: Integer, divisor: Integer) -> big.Division {
  number.div_rem_floor(divisor) else panic("the divisor is above 0")
}

fn to_int(number: Integer) -> Int {
  number.to_int() else panic("it's no more than a cycle or a sum of weights")
}
