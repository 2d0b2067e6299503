import ./description
import ./timetable { Light }

const crossing = """
  cycle 12
  vehicle a min-green 2 warning 1
  pedestrian b min-green 2 warning 2
  vehicle c min-green 3 warning 1
  clearance a -> b 1
  clearance b -> a 2
  stage one: a c
  stage two min-green 2: b c
  """

fn light_of(letter: u8) -> Light {
  if letter == 'G' { :green } else if letter == 'w' { :warning } else { :red }
}

// Makes an interval for each second. A stage is a digit, and the change into it is a letter.
fn table_of(stages: Str, a: Str, b: Str, c: Str) -> List<Interval> {
  List.filled_by(stages.size, second => {
    is_change = not stages[second].is_digit()
    Interval {
      start: second,
      end: second + 1,
      stage: Int(stages[second]) - if is_change { Int('a') } else { Int('0') },
      is_change,
      lights: [light_of(a[second]), light_of(b[second]), light_of(c[second])],
    }
  })
}

fn good_table() -> List<Interval> {
  table_of("000bb111aaaa", "GGGw........", ".....GGGww..", "GGGGGGGGGGGG")
}

test "the intervals have to fill the cycle" {
  junction = description.read(crossing)
  table = good_table()
  expect check_cycle(junction, table)
  expect not check_cycle(junction, table[..each(0..12)])
  expect not check_cycle(junction, table[..4] + table[5..])
  expect not check_cycle(junction, table[..5] + table[4..])
}

fn are_cleared(a: Str, b: Str) -> Bool {
  junction = description.read(crossing)
  table = table_of("000bb111aaaa", a, b, "GGGGGGGGGGGG")
  check_cycle(junction, table) and check_clearances(junction, table)
}

test are_cleared {
  "GGGw........", ".....GGGww.." => true
  "GGGGGGw.....", ".....GGGww.." => false  // green together
  "GGGw........", "....GGGGww.." => false  // a second too soon
  "GGGw........", ".....GGGGww." => false  // a second too soon, across the end of the cycle
}
