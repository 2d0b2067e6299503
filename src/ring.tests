fn gaps_of(rows: [(Size, Size, Int)]) -> List<Gap> {
  rows.map(((from, to, seconds)) => Gap { from, to, seconds })
}

test "stages that follow each other add up" {
  gaps = gaps_of([(2, 0, 10), (0, 1, 20), (1, 2, 5)])
  expect least_cycle(3, gaps) == LeastCycle { seconds: 35, chain: [1, 2, 0] }
}

test "a gap across a stage takes over when it's the longer way" {
  gaps = gaps_of([(2, 0, 10), (0, 1, 20), (1, 2, 5), (1, 0, 16)])
  expect least_cycle(3, gaps) == LeastCycle { seconds: 36, chain: [1, 3] }
}

test "a chain may go around twice" {
  gaps = gaps_of([(2, 0, 1), (0, 1, 1), (1, 2, 1), (0, 2, 21), (2, 1, 20), (1, 0, 20)])
  expect least_cycle(3, gaps) == LeastCycle { seconds: 31, chain: [3, 4, 5] }
}

test "one stage follows itself" {
  expect least_cycle(1, gaps_of([(0, 0, 7)])) == LeastCycle { seconds: 7, chain: [0] }
}

test "a negative gap doesn't make the cycle shorter than its stages" {
  gaps = gaps_of([(2, 0, 10), (0, 1, 20), (1, 2, 5), (0, 2, -30)])
  expect least_cycle(3, gaps) == LeastCycle { seconds: 35, chain: [1, 2, 0] }
}

type SignedSeconds = Int where -255 <= it <= 255
type SmallStage = Int where 0 <= it < 5

// The ends show that the cycle is enough, and the chain shows that no shorter one is.
test "the least cycle comes with evidence both ways" (
  rows: List<(SmallStage, SmallStage, SignedSeconds)>,
) {
  var gaps = gaps_of([(4, 0, 1), (0, 1, 1), (1, 2, 1), (2, 3, 1), (3, 4, 1)])
  for (from, to, seconds) in rows { gaps.push(Gap { from, to, seconds }) }

  found = least_cycle(5, gaps)
  :ends(ends) = place(5, gaps, found.seconds) else panic("the least cycle doesn't fit")
  for gap in gaps {
    next_end = ends[gap.to] + if gap.to > gap.from { 0 } else { found.seconds }
    expect next_end - ends[gap.from] >= gap.seconds
  }

  chain = found.chain.map(index => gaps[index])
  for index, gap in chain { expect gap.to == chain[(index + 1) % chain.size].from }
  laps = chain.count(gap => gap.to <= gap.from)
  expect chain.sum(gap => gap.seconds) > laps * (found.seconds - 1)
}
