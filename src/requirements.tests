import ./description
import ./runs { three_stages }

fn between(from: Int, to: Int) -> (Int, List<Need>)? {
  junction = description.read(three_stages)
  all = of(junction, runs.find(junction))
  found = try all.first_where(each_one => each_one.gap.from == from and each_one.gap.to == to)
  (found.gap.seconds, found.needs)
}

test "a change of stage takes a warning, a clearance and a minimum green" {
  expect between(2, 0) == (11, [:warning(3), :clearance(1), :min_green(2)])
}

test "a movement that conflicts with nothing begins at once" {
  expect between(0, 1) == (5, [:min_green(1)])
}

test "a clearance reaches across a stage" {
  expect between(0, 2) == (27, [:warning(2), :clearance(0), :min_green(3)])
}

test "a shared movement's minimum covers all its stages" {
  expect between(1, 0) == (30, [:min_green(0)])
}

test "a movement shows its warning and red before it's green again" {
  expect between(0, 0) == (34, [:warning(0), :red(0), :min_green(0)])
}
