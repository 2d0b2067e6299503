// The junctions and the expected output that the tests of several subjects share.
import server/scenarios { CommandResult }

pub const crossing = """
  cycle 30
  vehicle road min-green 7 warning 3
  pedestrian walk min-green 4 warning 5
  clearance road -> walk 2
  clearance walk -> road 1
  stage drive weight 3: road
  stage cross: walk
  """

pub const crossing_review = """
  Cycle of 30 s: 22 s needed, 8 s spare

  Stages, each with the change that leads into it
  Stage  Weight  Needed  Spare  Length
  drive       3      13      6      19
  cross       1       9      2      11

  Intervals
  Start  End  Seconds  Stage     road   walk
      0   13       13  drive     GREEN  red
     13   16        3  to cross  amber  red
     16   18        2  to cross  red    red
     18   24        6  cross     red    GREEN
     24   29        5  to drive  red    flash
     29   30        1  to drive  red    red

  Second by second: G is green, a is amber, f is flashing and . is red
        0         10        20
  road  GGGGGGGGGGGGGaaa..............
  walk  ..................GGGGGGfffff.

  """

pub const forgotten_clearance = """
  cycle 15
  vehicle road min-green 7 warning 3
  pedestrian walk min-green 4 warning 5
  stage drive weight 3 min-green 1: road
  stage cross weight 1 min-green 1: walk
  """

// Both crossings take longer to clear than the traffic beside them, so they end early.
pub const crossroads = """
  cycle 90
  vehicle N min-green 7 warning 3
  vehicle S min-green 7 warning 3
  vehicle NR min-green 4 warning 3
  vehicle E min-green 7 warning 3
  vehicle W min-green 7 warning 3
  pedestrian pE min-green 6 warning 9
  pedestrian pN min-green 6 warning 14
  clearance N <-> E 2
  clearance N <-> W 2
  clearance S <-> E 2
  clearance S <-> W 2
  clearance NR <-> S 2
  clearance NR <-> E 2
  clearance NR <-> W 2
  clearance pE <-> E 3
  clearance pE <-> W 3
  clearance pE <-> NR 3
  clearance pN <-> N 3
  clearance pN <-> S 3
  clearance pN <-> NR 3
  stage main weight 4: N S pE
  stage right weight 1: N NR
  stage side weight 2: E W pN
  early pN in side
  early pE in main
  """

// The walk takes 24 s to clear for the road, which is far longer than the stage between them needs.
pub const slow_walk = """
  cycle 57
  pedestrian walk min-green 6 warning 20
  vehicle side min-green 5 warning 3
  vehicle road min-green 20 warning 3
  clearance walk <-> road 4
  clearance side <-> road 2
  stage cross: walk side
  stage minor: side
  stage main weight 4: road
  """

pub fn refusal(message: Str) -> CommandResult {
  CommandResult { exit_code: 2, stderr: "stages: {message}\n" }
}

// Writes a CSV from its heading, and the cells that each run of rows has for so many seconds.
pub fn csv_of(heading: Str, runs: [(Int, Str)]) -> Text {
  var text = "{heading}\n"
  for second, cells in runs.flat_map(((seconds, cells)) => List.filled(seconds, cells)) {
    text.add("{second},{cells}\n")
  }

  text
}

// What `--csv` prints on standard error about the pairs that may lack a clearance.
pub fn notice(source: Str, pairs: Str) -> Text {
  "stages: {source}: check that these don't conflict, since they share no stage and have no "
    + "clearance\n{pairs}"
}
