import ./description

fn two_roads(cycle: Int, first_weight: Int, second_weight: Int) -> Junction {
  description.read("""
    cycle {cycle}
    vehicle a min-green 10 warning 3
    vehicle b min-green 7 warning 4
    clearance a -> b 2
    clearance b -> a 1
    stage one weight {first_weight}: a
    stage two weight {second_weight}: b
    """)
}

test "spare seconds follow the weights" {
  expect make(two_roads(67, 3, 1)) == Plan { needed: [15, 12], spare: [30, 10] }
  expect make(two_roads(67, 0, 1)).spare == [0, 40]
}

test "an odd second goes to the largest remainder, and then to the earlier stage" {
  expect make(two_roads(28, 1, 2)).spare == [0, 1]
  expect make(two_roads(30, 1, 1)).spare == [2, 1]
}

test "the shortest cycle is accepted, and one second less is not" {
  expect make(two_roads(27, 1, 1)).spare == [0, 0]
  expect make(two_roads(26, 1, 1)) fails TooShort { shortest_cycle: 27, .. }
}

test "the largest numbers don't overflow" {
  expect make(two_roads(999_999_999, 999_999_999, 999_999_999)).spare == [499_999_986, 499_999_986]
}

// The road needs 5 seconds to clear and 10 of green, whatever the minimum of its stage.
fn needed_for_stage_minimum(min_green: Int) -> List<Int> {
  junction = description.read("""
    cycle 999999999
    vehicle road min-green 10 warning 3
    pedestrian walk min-green 7 warning 4
    clearance road <-> walk 1
    stage cross: walk
    stage drive min-green {min_green}: road
    """)

  make(junction).needed
}

test needed_for_stage_minimum {
  10          => [11, 15]
  11          => [11, 16]
  45          => [11, 50]
  900_000_000 => [11, 900_000_005]
}

// The first two stages need 2 seconds by themselves, and 42 together.
fn needed_for_shared_green(first_weight: Int, second_weight: Int) -> List<Int> {
  junction = description.read("""
    cycle 90
    vehicle main min-green 42 warning 0
    vehicle side min-green 10 warning 0
    stage one weight {first_weight}: main
    stage two weight {second_weight}: main
    stage three weight 50: side
    """)

  make(junction).needed
}

test needed_for_shared_green {
  1, 1 => [21, 21, 10]
  3, 1 => [31, 11, 10]
  0, 1 => [1, 41, 10]
  0, 0 => [21, 21, 10]
}

type SmallWeight = Int where 0 <= it <= 9
type SixStages = Int where 0 <= it < 6

// Each stage needs a second by itself, and `main` needs `extra` more across the `shared` stages.
fn needed_for_extra(weights: [Int], shared: [Int], extra: Int) -> List<Int> {
  var text = "cycle 999\nvehicle main min-green {shared.size + extra} warning 0\n"
  for stage, weight in weights {
    text.add("vehicle own{stage} min-green 1 warning 0\n")
    main = if shared.has(stage) { "main" } else { "" }
    text.add("stage s{stage} weight {weight}: own{stage} {main}\n")
  }

  make(description.read(text)).needed
}

test "a shared green follows its own stages' weights, wherever in the cycle they are" (
  drawn: [SmallWeight; 6],
  weighted: SixStages,
  extra: u8,
) {
  weights = List.filled_by(6, stage => drawn[stage] + if stage == weighted { 1 } else { 0 })
  for first in 0..6 {
    for count in 2..6 {
      shared = List.filled_by(count, offset => (first + offset) % 6)
      needed = needed_for_extra(weights, shared, extra)
      expect needed.sum() == 6 + Int(extra)

      // Stages of weight 0 share alike, if they're all that there is.
      are_all_zero = shared.all(stage => weights[stage] == 0)
      asked = List.filled_by(6, stage => {
        if not shared.has(stage) { 0 } else if are_all_zero { 1 } else { weights[stage] }
      })

      for stage, length in needed {
        expect ((length - 1) * asked.sum() - extra * asked[stage]).abs() < asked.sum()
      }
    }
  }
}

test "a shared green and a long clearance each follow their own stages' weights" {
  junction = description.read("""
    cycle 200
    vehicle main min-green 10 warning 0
    pedestrian walk min-green 1 warning 0
    vehicle filler min-green 1 warning 0
    vehicle side min-green 1 warning 0
    clearance walk -> side 62
    clearance side -> walk 0
    stage one weight 1: main
    stage two weight 3: main
    stage three weight 7: walk
    stage four weight 4: filler
    stage five weight 2: filler
    stage six weight 0: side
    """)

  expect make(junction).needed == [3, 7, 1, 41, 21, 1]
}

test "two stages that are alike share a green alike, whatever the stages between them need" {
  junction = description.read("""
    cycle 60
    vehicle main min-green 6 warning 0
    vehicle a min-green 3 warning 0
    vehicle b min-green 3 warning 0
    vehicle c min-green 3 warning 0
    stage first: main
    stage a1: a
    stage a2: a
    stage b1: b
    stage b2: b
    stage c1: c
    stage c2: c
    stage last: main
    """)

  expect make(junction).needed == [3, 2, 1, 2, 1, 2, 1, 3]
}
