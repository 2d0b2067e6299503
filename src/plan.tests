import ./description

fn two_roads(cycle: Int, first_weight: Int, second_weight: Int) -> Junction {
  description.read("""
    cycle {cycle}
    vehicle a min-green 10 warning 3
    vehicle b min-green 7 warning 4
    clearance a -> b 2
    clearance b -> a 1
    stage one weight {first_weight}: a
    stage two weight {second_weight}: b
    """)
}

test "spare seconds follow the weights" {
  expect make(two_roads(67, 3, 1)) == Plan { needed: [15, 12], spare: [30, 10] }
  expect make(two_roads(67, 0, 1)).spare == [0, 40]
}

test "an odd second goes to the largest remainder, and then to the earlier stage" {
  expect make(two_roads(28, 1, 2)).spare == [0, 1]
  expect make(two_roads(30, 1, 1)).spare == [2, 1]
}

test "the shortest cycle is accepted, and one second less is not" {
  expect make(two_roads(27, 1, 1)).spare == [0, 0]
  expect make(two_roads(26, 1, 1)) fails TooShort { shortest_cycle: 27, .. }
}

test "the largest numbers don't overflow" {
  expect make(two_roads(999_999_999, 999_999_999, 999_999_999)).spare == [499_999_986, 499_999_986]
}

// The road needs 5 seconds to clear and 10 of green, whatever the minimum of its stage.
fn needed_for_stage_minimum(min_green: Int) -> List<Int> {
  junction = description.read("""
    cycle 999999999
    vehicle road min-green 10 warning 3
    pedestrian walk min-green 7 warning 4
    clearance road <-> walk 1
    stage cross: walk
    stage drive min-green {min_green}: road
    """)

  make(junction).needed
}

test needed_for_stage_minimum {
  10          => [11, 15]
  11          => [11, 16]
  45          => [11, 50]
  900_000_000 => [11, 900_000_005]
}

// The first two stages need 2 seconds by themselves, and 42 together.
fn needed_for_shared_green(first_weight: Int, second_weight: Int) -> List<Int> {
  junction = description.read("""
    cycle 90
    vehicle main min-green 42 warning 0
    vehicle side min-green 10 warning 0
    stage one weight {first_weight}: main
    stage two weight {second_weight}: main
    stage three weight 50: side
    """)

  make(junction).needed
}

test needed_for_shared_green {
  1, 1 => [21, 21, 10]
  3, 1 => [31, 11, 10]
  0, 1 => [1, 41, 10]
  0, 0 => [21, 21, 10]
}
