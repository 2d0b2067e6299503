import ./description
import ./ring { Gap }

// The bus runs through the first two stages.
const three_stages = """
  cycle 10
  vehicle bus min-green 20 warning 3
  vehicle turn min-green 5 warning 2
  pedestrian walk min-green 6 warning 8
  clearance bus -> walk 4
  clearance walk -> bus 1
  stage one min-green 7: bus
  stage two: bus turn
  stage three min-green 9: walk
  """

fn link_of(from: Size, to: Size, seconds: Int, needs: [Need]) -> Requirement {
  Requirement { gap: Gap { from, to, seconds }, needs: copy needs }
}

fn is_real(from: Size, to: Size, seconds: Int, needs: [Need]) -> Bool {
  check_link(description.read(three_stages), link_of(from, to, seconds, needs))
}

test is_real {
  2, 0, 7, [:stage_green(0)]                              => true
  2, 1, 20, [:min_green(0)]                               => true
  1, 2, 16, [:warning(0), :clearance(0), :stage_green(2)] => true
  1, 1, 8, [:warning(1), :red(1), :min_green(1)]          => true
  2, 0, 8, [:stage_green(0)]                              => false  // more than was asked for
  0, 1, 7, [:stage_green(0)]                              => false  // another stage's minimum
  2, 0, 20, [:min_green(0)]                               => false  // the bus can run on
  0, 1, 20, [:min_green(0)]                               => false  // the bus is already green
  0, 2, 16, [:warning(0), :clearance(0), :stage_green(2)] => false  // the bus hasn't stopped
  1, 2, 15, [:warning(1), :clearance(0), :stage_green(2)] => false  // not the turn's clearance
  1, 0, 14, [:warning(0), :clearance(0), :stage_green(0)] => false  // nobody waits for it
  1, 2, 9, [:warning(1), :red(2), :min_green(2)]          => false  // not the walk's warning
  1, 2, 15, [:warning(0), :clearance(0), :warning(2)]     => false  // it doesn't end in a green
  1, 2, 7, [:warning(0), :clearance(0)]                   => false  // nor does this
  3, 0, 7, [:stage_green(0)]                              => false  // there's no such stage
}

// The bus ends 5 s early, and the turn lasts to the end of the same stage.
fn is_real_if_early(from: Size, to: Size, seconds: Int, needs: [Need]) -> Bool {
  junction = description.read("{three_stages}\nearly bus in two by 5")
  check_link(junction, link_of(from, to, seconds, needs))
}

test is_real_if_early {
  2, 1, 25, [:min_green(0), :early_end(1, 0)]                                        => true
  0, 1, 6, [:stage_green(1), :early_end(1, 0)]                                       => true
  1, 2, 11, [:early_end_backward(1, 0), :warning(0), :clearance(0), :stage_green(2)] => true
  1, 1, 24, [:early_end_backward(1, 0), :warning(0), :red(0), :min_green(0), :early_end(1, 0)] => true
}

test "a link can't forget to count an early end backward, or count one that isn't its own" {
  expect not is_real_if_early(1, 2, 16, [:warning(0), :clearance(0), :stage_green(2)])
  expect not is_real_if_early(1, 1, 3, [
    :early_end_backward(1, 0),
    :warning(1),
    :red(1),
    :min_green(1),
  ])
  expect not is_real_if_early(1, 2, 16, [
    :early_end_backward(0, 0),
    :warning(0),
    :clearance(0),
    :stage_green(2),
  ])
  expect not is_real_if_early(0, 1, 10, [:min_green(1), :early_end(1, 0)])
  expect not is_real_if_early(2, 0, 12, [:stage_green(0), :early_end(1, 0)])
  expect not is_real_if_early(0, 1, 1, [:stage_green(1), :early_end(1, 1)])
  expect not is_real_if_early(2, 1, 30, [:min_green(0), :early_end(1, 0), :early_end(1, 0)])
}

// The bus has 4 s of red-amber, and the turn has 2.
fn is_real_if_red_amber(from: Size, to: Size, seconds: Int, needs: [Need]) -> Bool {
  text = three_stages
    .replace("vehicle bus", "vehicle bus red-amber 4")
    .replace("vehicle turn", "vehicle turn red-amber 2")
  check_link(description.read(text), link_of(from, to, seconds, needs))
}

test "red-amber only counts between a movement's own red and its green" {
  expect is_real_if_red_amber(1, 1, 10, [:warning(1), :red(1), :red_amber(1), :min_green(1)])
  expect not is_real_if_red_amber(1, 1, 12, [:warning(1), :red(1), :red_amber(0), :min_green(1)])
  expect not is_real_if_red_amber(0, 1, 7, [:red_amber(1), :min_green(1)])
  expect not is_real_if_red_amber(2, 1, 33, [
    :warning(2),
    :clearance(1),
    :red_amber(0),
    :min_green(0),
  ])
}

test "a chain has to close, and to be too long for a cycle that's a second shorter" {
  junction = description.read(three_stages)
  to_walk = link_of(1, 2, 16, [:warning(0), :clearance(0), :stage_green(2)])
  to_bus = link_of(2, 1, 29, [:warning(2), :clearance(1), :min_green(0)])
  expect check_chain(junction, [to_walk, to_bus], 45)
  expect not check_chain(junction, [to_walk, to_bus], 46)
  expect not check_chain(junction, [to_walk, to_bus, to_walk, to_bus], 46)
  expect not check_chain(junction, [to_walk, to_walk, to_bus], 45)
  expect not check_chain(junction, [to_bus], 1)
  expect not check_chain(junction, [], 1)
}
