#!/bin/sh
# Runs the built program, $PROGRAM, on small junctions with the largest numbers that it allows.
set -eu
. "$(dirname "$0")/helpers.sh"

# two_roads MIN_GREEN WARNING CLEARANCE
two_roads() {
  cat <<END
cycle 999999999
vehicle a min-green $1 warning $2
vehicle b min-green $1 warning $2
clearance a <-> b $3
stage one weight 999999999: a
stage two weight 999999999: b
END
}

# Saves the first lines of a review in the file out. The longest cycle's whole chart has gigabytes.
start_review() {
  "$PROGRAM" "$1" | head -n 20 > out
}

largest_numbers_add_up_without_overflow() {
  two_roads 999999999 999999999 999999999 > junction
  expect_exit 1 "$PROGRAM" junction
  expect_text err '5999999994 s is the least that works'
}
check largest_numbers_add_up_without_overflow

# The table isn't held in memory.
longest_cycle_begins_at_once() {
  two_roads 5 3 2 > junction
  start_review junction
  expect_text out 'Cycle of 999999999 s: 20 s needed, 999999979 s spare'
}
check longest_cycle_begins_at_once

worked_out_early_end_may_pass_the_largest_number() {
  two_roads 999999999 999999999 999999999 |
    sed 's/: a$/: a c/; 1a vehicle c min-green 1 warning 0' > junction
  echo 'early a in one' >> junction
  expect_exit 1 "$PROGRAM" junction
  expect_text err '5999999994 s is the least that works'
  expect_match err '^ *1999999998  *8  early end of a'

  # It holds up nothing, so its clearance isn't blamed.
  expect_count 'row for the early end' 1 "$(grep -c 'early end of a' err)"
}
check worked_out_early_end_may_pass_the_largest_number

longest_red_amber_fits_in_no_cycle() {
  two_roads 5 3 2 | sed 's/vehicle a/& red-amber 999999999/' > junction
  expect_exit 1 "$PROGRAM" junction
  expect_text err '1000000008 s is the least that works'
  expect_match err '^ *999999999  *2  red-amber of a'
}
check longest_red_amber_fits_in_no_cycle

red_amber_that_fills_the_longest_cycle_is_laid_out_at_once() {
  two_roads 5 3 2 | sed 's/vehicle a/& red-amber 999999990/' > junction
  start_review junction
  expect_text out 'Cycle of 999999999 s: 999999999 s needed, 0 s spare'
  expect_match out '^a  *GGGGGaaa\.++'
}
check red_amber_that_fills_the_longest_cycle_is_laid_out_at_once

end_moves_at_once_by_nearly_the_longest_cycle() {
  cat > junction <<END
cycle 999999999
pedestrian walk min-green 6 warning 999999962
vehicle side min-green 5 warning 3
vehicle road min-green 20 warning 3
clearance walk <-> road 4
clearance side <-> road 2
stage cross: walk side
stage minor: side
stage main weight 999999999: road
END
  start_review junction
  expect_match out '^minor  *1  *2  *0  *999999959  *999999961$'
  expect_match out '^main  *999999999  *999999984  *0  *-999999959  *25$'
}
check end_moves_at_once_by_nearly_the_longest_cycle
