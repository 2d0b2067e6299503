import random
import ./samples

const two_roads = """
  cycle 60
  vehicle a min-green 10 warning 3
  vehicle b min-green 7 warning 4
  clearance a <-> b 2
  stage one: a
  stage two: b
  """

// Returns the mistake in a description, as "LINE: MESSAGE".
fn mistake_in(text: Str) -> Text {
  _ = read(text) catch e { return "{e.line else 0}: {e.message}" }
  "none"
}

fn mistake_after_two_roads(lines: Str) -> Text { mistake_in("{two_roads}\n{lines}") }

test "reads every kind of statement" {
  parsed = read("""
    # A comment
    cycle 45

    vehicle road min-green 10 warning 3  # and another
    pedestrian straße warning 0 min-green 6
    clearance road -> straße 2
    clearance straße -> road 5
    stage drive weight 3: road
    stage walk min-green 8 :straße
    """)

  expect parsed == Junction {
    cycle: 45,
    movements: [
      Movement { name: "road", kind: :vehicle, min_green: 10, warning: 3, line: 4 },
      Movement { name: "straße", kind: :pedestrian, min_green: 6, warning: 0, line: 5 },
    ],
    clearances: [
      Clearance { from: 0, to: 1, seconds: 2, line: 6 },
      Clearance { from: 1, to: 0, seconds: 5, line: 7 },
    ],
    stages: [
      Stage { name: "drive", movements: Set.of([0]), min_green: 1, weight: 3, line: 8 },
      Stage { name: "walk", movements: Set.of([1]), min_green: 8, weight: 1, line: 9 },
    ],
  }
}

// The table is checked against what was read, so nothing else would notice a misread clearance.
test "reads back every number and line of a random junction" (seed: u32) {
  longest = each(15, 300, max_number)
  sample = samples.draw_each_kind(seed, most_stages: 12, most_movements: 14, longest: longest)
  expect read(sample.text) == sample.junction
}

test "a two-way clearance is one in each direction" {
  expect read(two_roads).clearances.map(c => (c.from, c.to, c.seconds)) == [(0, 1, 2), (1, 0, 2)]
}

test "reads a file from Windows" {
  expect read("\u{feff}" + two_roads.replace("\n", "\r\n")) == read(two_roads)
}

test "a stray CR or a page break at either end of a line is ignored" {
  expect read(two_roads.replace("\n", each("\r\r\n", "\n\r", "\n\u{c}"))) == read(two_roads)
}

test "a comment that ends in a lone CR doesn't hide the clearance after it" {
  expect mistake_in(two_roads.replace("clearance", "# the roads cross\rclearance"))
    == "4: there's an unusual line break (U+000D) in this line: end each line with LF or CR LF"
}

fn statement_counts(junction: Junction) -> (Int, Int, Int) {
  (junction.movements.size, junction.clearances.size, junction.stages.size)
}

// These are all the characters after which Unicode requires a new line.
test "no statement is silently lost, however the line before it ends" (seed: u32) {
  sample = samples.draw(seed, most_stages: 4, most_movements: 5, longest: 15)
  line_break = each("\n", "\u{b}", "\u{c}", "\r", "\u{85}", "\u{2028}", "\u{2029}")
  ending = each("", " # a comment") + line_break
  lines = sample.text.lines()
  for at in 1..lines.size {
    parsed = read(lines[..at].join("\n") + ending + lines[at..].join("\n")) catch mistake {
      expect line_break != "\n" and mistake.line == at
      continue
    }

    expect statement_counts(parsed) == statement_counts(sample.junction)
  }
}

test mistake_in {
  ""                 => "0: there's no `cycle` line"
  "cycle 60"         => "0: there's no `stage` line"
  "cycle"            => "1: expected `cycle SECONDS`"
  "cycle 0"          => "1: the cycle has to be a whole number from 1 to 999999999, not `0`"
  "cycle 1.5"        => "1: the cycle has to be a whole number from 1 to 999999999, not `1.5`"
  "cycle 1000000000" => "1: the cycle has to be a whole number from 1 to 999999999, not `1000000000`"
  "phase a"          => "1: expected cycle, vehicle, pedestrian, clearance, stage or early, not `phase`"
}

test "a statement that's malformed gets its usage" {
  expect mistake_after_two_roads(
    each(
      "vehicle",
      "vehicle c min-green 5",
      "vehicle c warning 3",
      "vehicle c min-green 5 warning",
      "vehicle c min-green 5 warning 3 speed 50",
      "vehicle c min-green 5 warning 3 red-amber",
      "vehicle c min-green 5 red-amber 2",
    )
  ) == "7: expected `vehicle NAME min-green SECONDS warning SECONDS [red-amber SECONDS]`"
  expect mistake_after_two_roads("pedestrian c min-green 5")
    == "7: expected `pedestrian NAME min-green SECONDS warning SECONDS`"
  expect mistake_after_two_roads(each("clearance a b 2", "clearance a <- b 2"))
    == "7: expected `clearance FROM -> TO SECONDS`, or `<->` for both directions"
  expect mistake_after_two_roads(each("stage three a", "stage : a", "stage three weight: a"))
    == "7: expected `stage NAME [weight NUMBER] [min-green SECONDS]: MOVEMENT...`"
}

test mistake_after_two_roads {
  "cycle 90"                           => "7: the cycle is given twice"
  "pedestrian a min-green 5 warning 3" => "7: movement a is already declared on line 2"
  "vehicle c warning 3 warning 4"      => "7: warning is given twice"
  "vehicle c min-green 0 warning 3"    => "7: min-green has to be a whole number from 1 to 999999999, not `0`"
  "clearance b -> a 3"                 => "7: clearance b -> a is already given on line 4"
  "clearance a -> a 3"                 => "7: a can't conflict with itself"
  "clearance a -> b -1"                => "7: a clearance has to be a whole number from 0 to 999999999, not `-1`"
  "clearance a -> c 3"                 => "7: no movement named `c` is declared above this line"
  "stage one: b"                       => "7: stage one is already declared on line 5"
  "stage three:"                       => "7: stage three allows no movement"
  "stage three: a a"                   => "7: stage three lists a twice"
  "stage a,b: a"                       => "7: `a,b` isn't a name: begin with a letter or digit, and go on with those or _ - ."
}

test "a description that contradicts itself or leaves a gap is refused" {
  expect mistake_after_two_roads("stage both: b a")
    == "7: stage both allows a and b, which conflict (line 4)"
  expect mistake_after_two_roads("vehicle c min-green 5 warning 3") == "7: no stage allows c"
  expect mistake_in(two_roads.replace("<->", "->"))
    == "4: a and b conflict, so `clearance b -> a` is needed too"
  expect mistake_in(two_roads.replace(":", " weight 0:"))
    == "0: every weight is 0, so no stage can take spare seconds"
}

test "a movement in no stage is given ahead of a one-way clearance below it" {
  text = """
    cycle 60
    vehicle bus min-green 5 warning 3
    vehicle road min-green 7 warning 3
    pedestrian walk min-green 4 warning 5
    clearance road -> walk 2
    stage drive: road
    stage cross: walk
    """

  expect mistake_in(text) == "2: no stage allows bus"
}

test "a stage with a conflict is given ahead of a one-way clearance below it" {
  text = """
    cycle 60
    vehicle road min-green 7 warning 3
    vehicle side min-green 5 warning 3
    pedestrian walk min-green 4 warning 5
    stage drive: road side
    stage cross: walk
    clearance road <-> side 2
    clearance road -> walk 2
    """

  expect mistake_in(text) == "5: stage drive allows road and side, which conflict (line 7)"
}

// Lines that are each one mistake, with the rank of their kind.
const mistaken_lines: List<(Int, Text)> = [
  (0, "phase x"),
  (0, "stage x: nobody"),
  (0, "cycle 90"),
  (1, "vehicle e min-green 1 warning 0"),
  (1, "vehicle f min-green 1 warning 0"),
  (1, "clearance a -> c 1"),
  (1, "clearance d -> b 1"),
  (1, "stage both weight 0: a b"),
  (1, "stage again weight 0: b a"),
  (3, "early a in one"),
  (3, "early b in two"),
]

test "of any mistakes, the one that's given is the earliest of the first rank" (seed: u32) {
  var rng = random.new(seed)
  var text = """
    {two_roads}
    vehicle c min-green 1 warning 0
    vehicle d min-green 1 warning 0
    stage three: c d
    """

  var ranks_and_lines = List<(Int, Int)>()
  if each(false, true) {
    text = text.replace(":", " weight 0:")
    ranks_and_lines.push((2, 0))
  }

  var lines = List.filled_by(mistaken_lines.size, at => mistaken_lines[at])
  rng.shuffle(edit lines)
  for (rank, line) in lines[..each(1..6)] {
    text.add("\n{line}")
    ranks_and_lines.push((rank, text.lines().size))
  }

  expect mistake_in(text).starts_with("{ranks_and_lines.sorted()[0].1}: ")
}

fn red_amber_of(settings: Str) -> Int {
  read("cycle 9\nvehicle a {settings}\nstage only: a").movements[0].red_amber
}

test red_amber_of {
  "min-green 7 warning 3"                     => 0
  "min-green 7 warning 3 red-amber 0"         => 0
  "red-amber 1 min-green 7 warning 3"         => 1
  "warning 3 red-amber 2 min-green 7"         => 2
  "min-green 7 warning 3 red-amber 999999999" => 999_999_999
}

test "red-amber's seconds are a whole number within the limits" {
  word = each("-1", "+1", "1.5", "1000000000", "two")
  expect mistake_after_two_roads("vehicle c min-green 5 warning 3 red-amber {word}")
    == "7: red-amber has to be a whole number from 0 to 999999999, not `{word}`"
}

test "red-amber is refused for a pedestrian, or if it's given twice, even as 0" {
  settings = "min-green 5 warning 3 red-amber {each(0, 2)}"
  expect mistake_after_two_roads("pedestrian c {settings}") == "7: only a vehicle has red-amber"
  expect mistake_after_two_roads("vehicle c red-amber 0 {settings}")
    == "7: red-amber is given twice"
}

// The bus stays green from the last stage into the first.
const three_stages = """
  cycle 60
  vehicle road min-green 7 warning 3
  vehicle bus min-green 5 warning 3
  vehicle side min-green 5 warning 3
  pedestrian walk min-green 4 warning 8
  stage one: road bus
  stage two: side walk
  stage three: bus walk
  """

fn early_mistake(lines: Str) -> Text { mistake_in("{three_stages}\n{lines}") }

test early_mistake {
  "early bus in one by 999999999"     => "none"
  "early tram in one by 2"            => "9: no movement named `tram` is declared above this line"
  "early bus in four by 2"            => "9: no stage named `four` is declared above this line"
  "early bus in x by 2\nstage x: bus" => "9: no stage named `x` is declared above this line"
  "early bus in two by 2"             => "9: stage two doesn't allow bus"
  "early walk in two by 2"            => "9: walk has to stay green, since the next stage, three, allows it too"
  "early bus in three by 2"           => "9: bus has to stay green, since the next stage, one, allows it too"
}

test "an early end's seconds are a whole number within the limits" {
  word = each("0", "-1", "+1", "1.5", "1000000000", "two")
  expect early_mistake("early bus in one by {word}")
    == "9: an early end has to be a whole number from 1 to 999999999, not `{word}`"
}

test "an `early` line that's malformed gets its usage" {
  rest = each(
    "",
    "bus",
    "bus in",
    "bus at one by 2",
    "bus in one by",
    "bus in one 2",
    "bus in one for 2",
    "bus in one by 2 s",
  )
  expect early_mistake("early {rest}") == "9: expected `early MOVEMENT in STAGE [by SECONDS]`"
}

test "a movement ends early once in a stage, and may do so in another too" {
  expect early_mistake("early bus in one{each("", " by 2")}\nearly bus in one{each("", " by 2")}")
    == "10: the early end of bus in one is already given on line 9"
  expect early_mistake("early bus in one by 2\nstage four: side\nearly bus in three by 1") == "none"
}

test "the next stage may be declared below an `early` line" {
  expect early_mistake("early bus in three by 2\nstage four: side") == "none"
  expect early_mistake("early walk in three by 2\nstage four: walk")
    == "9: walk has to stay green, since the next stage, four, allows it too"
}

test "a stage that follows itself has no early end" {
  expect mistake_in("cycle 9\nvehicle a min-green 1 warning 3\nstage only: a\nearly a in only by 1")
    == "4: a has to stay green, since the next stage, only, allows it too"
}

test "of the mistakes in early ends, the one on the earliest line is given" {
  whole_stage = "early bus in one by 1\nearly road in one by 2"
  shared = "early walk in two by 2"
  expect early_mistake("{whole_stage}\n{shared}")
    == "10: every movement of stage one ends early, so none lasts to its end"
  expect early_mistake("{shared}\n{whole_stage}").starts_with("9: walk has to stay green")
}

test "damaged text is read or refused" (position: u8, inserted: Text) {
  at = Int(position) % two_roads.size
  _ = mistake_in(two_roads[..at] + inserted + two_roads[at + 1..])
}
