import ./description

// Writes each interval as its start, its stage, a > if it's a change, and a letter for each light.
fn sketch(text: Str, lengths: [Int]) -> List<Text> {
  junction = description.read(text)
  lay_out(junction, runs.find(junction), lengths).map(interval => {
    lights =
      interval.lights.map(light => if light == :red_amber { "+" } else { light.name[..1] }).join("")
    "{interval.start} {if interval.is_change { ">" } else { "" }}{interval.stage} {lights}"
  })
}

test "each change shows a warning and then a clearance, even at the end of the cycle" {
  expect sketch(
    """
      cycle 40
      vehicle a min-green 10 warning 3
      vehicle b min-green 7 warning 4
      clearance a -> b 2
      clearance b -> a 1
      stage one: a
      stage two: b
      """,
    [25, 15],
  ) == ["0 0 gr", "20 >1 wr", "23 >1 rr", "25 1 rg", "35 >0 rw", "39 >0 rr"]
}

test "a shared movement stays green, and the others begin as soon as each may" {
  expect sketch(
    """
      cycle 30
      vehicle a min-green 5 warning 3
      vehicle b min-green 5 warning 3
      vehicle c min-green 5 warning 3
      vehicle always min-green 99 warning 3
      clearance a <-> b 0
      clearance a <-> c 2
      stage one: a always
      stage two: b c always
      """,
    [15, 15],
  ) == ["0 0 grrg", "10 >1 wrrg", "13 >1 rgrg", "15 1 rggg", "25 >0 rwwg", "28 >0 rrrg"]
}

test "a warning and its clearance run on through a short stage" {
  expect sketch(
    """
      cycle 30
      pedestrian walk min-green 5 warning 6
      vehicle turn min-green 2 warning 0
      vehicle side min-green 5 warning 0
      clearance walk -> side 4
      clearance side -> walk 0
      stage one: walk
      stage two: turn
      stage three: side
      """,
    [10, 2, 18],
  ) == ["0 0 grr", "10 1 wgr", "12 >2 wrr", "16 >2 rrr", "20 2 rrg"]
}

test "one stage is green all the time" {
  expect sketch("cycle 9\nvehicle a min-green 20 warning 3\nstage only: a", [9]) == ["0 0 g"]
}

test "red-amber runs back through a stage and across the end of the cycle, and delays nothing" {
  expect sketch(
    """
      cycle 30
      vehicle a min-green 5 warning 3
      vehicle b min-green 5 warning 3 red-amber 16
      clearance a <-> b 2
      stage one: a
      stage two: b
      """,
    [15, 15],
  ) == ["0 0 g+", "10 >1 w+", "13 >1 r+", "15 1 rg", "25 >0 rw", "28 >0 rr", "29 >0 r+"]
}

test "a green waits for its own warning, a second of red and its red-amber" {
  expect sketch(
    """
      cycle 14
      vehicle a min-green 5 warning 3 red-amber 2
      vehicle b min-green 2 warning 0
      stage one: a
      stage two: b
      """,
    [12, 2],
  ) == ["0 0 gr", "8 1 wg", "10 >0 wr", "11 >0 rr", "12 >0 +r"]
}

test "a vehicle that's always green has no red-amber, however long" {
  text = "cycle 9\nvehicle a min-green 1 warning 3 red-amber 999999999\nstage one: a\nstage two: a"
  expect sketch(text, [4, 5]) == ["0 0 g", "4 1 g"]
}
