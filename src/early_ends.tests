import ./description

// The road and the bus follow the minor stage, and the tram comes a stage later.
const minor_road = """
  cycle 90
  vehicle road min-green 7 warning 3
  vehicle bus min-green 5 warning 3
  vehicle tram min-green 5 warning 30
  vehicle side min-green 5 warning 3
  vehicle bikes min-green 5 warning 4
  pedestrian walk min-green 4 warning 14
  stage minor: side bikes walk
  stage main: road bus
  stage rails: tram
  early walk in minor
  """

// Each clearance holds in both directions.
fn walk_seconds(clearances: [Str], lines: Str = "") -> Int {
  given = clearances.map(words => "clearance {words.replace(">", "<->")}\n").join("")
  description.read("{minor_road}\n{given}{lines}").stages[0].early_seconds(5)
}

test "a crossing that needs 17 s beside traffic that needs 5 ends 12 s early" {
  expect walk_seconds(["walk > road 3", "side > road 2"]) == 12
}

test "a movement that holds up nothing ends with its stage" {
  expect walk_seconds([]) == 0
  expect walk_seconds(["walk > road 3", "side > road {each(14, 15)}"]) == 0
}

test "each movement of the next stage has its own wait" {
  expect walk_seconds(["walk > road 3", "side > bus 2"]) == 17
  expect walk_seconds(["walk > road 3", "side > road 9", "walk > bus 0", "side > bus 2"]) == 9
}

test "another movement counts with its `by`, but never for less than the stage's end" {
  clearances: List<Str> = ["walk > road 3", "bikes > road 6"]
  expect walk_seconds(clearances) == 7
  expect walk_seconds(clearances, "early bikes in minor by 4") == 11
  expect walk_seconds(clearances, "early bikes in minor by 25") == 17
}

test "another movement whose seconds are being worked out is left out" {
  clearances: List<Str> = ["walk > road 3", "bikes > road 6", "side > road 2"]
  expect walk_seconds(clearances, "early bikes in minor") == 12
}

test "movements of other stages don't count, however long they take" {
  expect walk_seconds(["walk > road 3", "side > road 2", "tram > road 40"]) == 12
  expect walk_seconds(["walk > road 3", "side > road 2", "walk > tram 40"]) == 12
}

test "the seconds may be more than a description can give" {
  expect walk_seconds(["walk > road 999999999"]) == 1_000_000_013
}
