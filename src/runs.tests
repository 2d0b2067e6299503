import ./description

// The bus runs from the last stage into the first, and the middle stage is only for the turn.
pub const three_stages = """
  cycle 90
  vehicle bus min-green 30 warning 3
  vehicle turn min-green 5 warning 2
  pedestrian walk min-green 6 warning 8
  vehicle side min-green 7 warning 4
  vehicle slip min-green 9 warning 3
  clearance walk -> side 12
  clearance side -> walk 1
  stage one: bus walk slip
  stage two min-green 4: turn slip
  stage three: bus side slip
  """

test "a run goes on across the end of the cycle, and a permanent green has none" {
  expect find(description.read(three_stages)).map(run => (run.movement, run.first, run.last))
    == [(2, 0, 0), (1, 1, 1), (0, 2, 0), (3, 2, 2)]
}
