import ./description

// The bus runs from the last stage into the first, and the middle stage is only for the turn.
const three_stages = """
  cycle 90
  vehicle bus min-green 30 warning 3
  vehicle turn min-green 5 warning 2
  pedestrian walk min-green 6 warning 8
  vehicle side min-green 7 warning 4
  vehicle slip min-green 9 warning 3
  clearance walk -> side 12
  clearance side -> walk 1
  stage one: bus walk slip
  stage two min-green 4: turn slip
  stage three: bus side slip
  """

fn between(from: Int, to: Int) -> (Int, List<Need>)? {
  junction = description.read(three_stages)
  all = of(junction, runs(junction))
  found = try all.first_where(each_one => each_one.gap.from == from and each_one.gap.to == to)
  (found.gap.seconds, found.needs)
}

test "a run goes on across the end of the cycle, and a permanent green has none" {
  expect runs(description.read(three_stages)).map(run => (run.movement, run.first, run.last))
    == [(2, 0, 0), (1, 1, 1), (0, 2, 0), (3, 2, 2)]
}

test "a change of stage takes a warning, a clearance and a minimum green" {
  expect between(2, 0) == (11, [:warning(3), :clearance(1), :min_green(2)])
}

test "a movement that conflicts with nothing begins at once" {
  expect between(0, 1) == (5, [:min_green(1)])
}

test "a clearance reaches across a stage" {
  expect between(0, 2) == (27, [:warning(2), :clearance(0), :min_green(3)])
}

test "a shared movement's minimum covers all its stages" {
  expect between(1, 0) == (30, [:min_green(0)])
}

test "a movement shows its warning and red before it's green again" {
  expect between(0, 0) == (34, [:warning(0), :red(0), :min_green(0)])
}
