// Places the ends of a junction's stages around a cycle, given the least time between some of them.
// These are difference constraints, so the Bellman-Ford algorithm either meets them all, or finds a
// closed chain of them that's longer than the cycles that it spans.

// At least `seconds` pass from the end of stage `from` to the next end of stage `to`. They may
// be negative, and then the gap asks for nothing of stages that run in order.
pub data Gap { from: Size, to: Size, seconds: Int }

// Whether the cycle starts again within the gap. One from a stage to itself spans a whole cycle.
pub fn Gap.wraps(self) -> Bool { @to <= @from }

pub type Outcome =
  | ends(List<Int>)    // a time for the end of each stage, which meets every gap
  | chain(List<Size>)  // the positions of gaps that each begin where the one before ends

// Returns the time at which a gap allows its `to` stage to end.
fn Gap.earliest_end(self, ends: [Int], cycle: Int) -> Int {
  ends[@from] + @seconds - if @wraps() { cycle } else { 0 }
}

// This is quickest if the gaps are in order of `to`.
pub fn place(stage_count: Size, gaps: [Gap], cycle: Int) -> Outcome {
  var ends = List.filled(stage_count, 0)
  found = settle(stage_count, gaps, (_, gap) => {
    earliest = gap.earliest_end(ends, cycle)
    if earliest <= ends[gap.to] { return false }
    ends[gap.to] = earliest
    true
  })

  if found is some(chain) { :chain(chain) } else { :ends(ends) }
}

// Goes over the gaps until they're all met, or returns a chain of them that can't be. The caller
// keeps the times: `push` delays the end of a gap's stage if it has to, and says whether it did.
pub fn settle(stage_count: Size, gaps: [Gap], push: fn(Size, Gap) -> Bool) -> List<Size>? {
  var pushed_by = List<Size?>.filled(stage_count, none)  // The gap that last delayed each end.
  loop {
    var last_pushed: Size? = none
    for index, gap in gaps {
      if push(index, gap) {
        pushed_by[gap.to] = index
        last_pushed = gap.to
      }
    }

    stage = try last_pushed

    // If the gaps can't be met, this finds a chain within `stage_count` rounds.
    if chain_behind(stage, gaps, pushed_by) is some(chain) { return chain }
  }
}

// Follows the gaps that pushed a stage backward, and returns the loop that they run into, if any.
// It begins at its earliest stage.
fn chain_behind(start: Size, gaps: [Gap], pushed_by: [Size?]) -> List<Size>? {
  var trail = List<Size>(), stage = start
  var reached_at = List<Size?>.filled(pushed_by.size, none)
  while reached_at[stage] is none {
    reached_at[stage] = trail.size
    index = try pushed_by[stage]
    trail.push(index)
    stage = gaps[index].from
  }

  chain = trail[try reached_at[stage]..].reversed()
  first = try chain.find_min_by(index => gaps[index].from)
  chain[first..] + chain[..first]
}

pub fn fits(stage_count: Size, gaps: [Gap], cycle: Int) -> Bool {
  place(stage_count, gaps, cycle) is :ends(_)
}

// Returns when stages of these lengths end, counting from the start of the first.
pub fn ends_of(lengths: [Int]) -> List<Int> {
  var ends = List<Int>(), end = 0
  for length in lengths {
    end += length
    ends.push(end)
  }

  ends
}

// The least cycle, and a chain of gaps that doesn't fit in one that's a second shorter.
pub data LeastCycle { seconds: Int, chain: List<Size> }

// The gaps have to rule out a cycle of 0 seconds, as they do if each stage takes some time.
pub fn least_cycle(stage_count: Size, gaps: [Gap]) -> LeastCycle {
  var too_short = 0, enough = gaps.sum(gap => max(gap.seconds, 0))
  while enough - too_short > 1 {
    middle = too_short + (enough - too_short) / 2
    if fits(stage_count, gaps, middle) { enough = middle } else { too_short = middle }
  }

  :chain(chain) = place(stage_count, gaps, too_short) else panic("the stages take no time")
  LeastCycle { seconds: enough, chain }
}
