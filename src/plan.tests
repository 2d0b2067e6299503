import ./description
import ./samples { plan_of }

fn two_roads(cycle: Int, first_weight: Int, second_weight: Int) -> Junction {
  description.read("""
    cycle {cycle}
    vehicle a min-green 10 warning 3
    vehicle b min-green 7 warning 4
    clearance a -> b 2
    clearance b -> a 1
    stage one weight {first_weight}: a
    stage two weight {second_weight}: b
    """)
}

test "spare seconds follow the weights" {
  expect plan_of(two_roads(67, 3, 1))
    == Plan { needed: [15, 12], spare: [30, 10], end_shifts: [0, 0] }
  expect plan_of(two_roads(67, 0, 1)).spare == [0, 40]
}

test "an odd second goes to the largest remainder, and then to the earlier stage" {
  expect plan_of(two_roads(28, 1, 2)).spare == [0, 1]
  expect plan_of(two_roads(30, 1, 1)).spare == [2, 1]
}

test "the least cycle is accepted, and one second less is not" {
  expect plan_of(two_roads(27, 1, 1)).spare == [0, 0]
  expect plan_of(two_roads(26, 1, 1)) fails TooShort { least_cycle: 27, .. }
}

test "the largest numbers don't overflow" {
  expect plan_of(two_roads(999_999_999, 999_999_999, 999_999_999)).spare
    == [499_999_986, 499_999_986]
}
