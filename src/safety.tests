import ./description
import ./timetable { Light }

const crossing = """
  cycle 12
  vehicle a min-green 2 warning 1
  pedestrian b min-green 2 warning 2
  vehicle c min-green 3 warning 1
  clearance a -> b 1
  clearance b -> a 2
  stage one: a c
  stage two min-green 2: b c
  """

fn light_of(letter: u8) -> Light {
  match letter {
    'G' => :green
    'w' => :warning
    '+' => :red_amber
    else => :red
  }
}

// Makes an interval for each second. A stage is a digit, and the change into it is a letter.
fn table_of(stages: Str, a: Str, b: Str, c: Str) -> List<Interval> {
  List.filled_by(stages.size, second => {
    is_change = not stages[second].is_digit()
    Interval {
      start: second,
      end: second + 1,
      stage: Int(stages[second]) - if is_change { Int('a') } else { Int('0') },
      is_change,
      lights: [light_of(a[second]), light_of(b[second]), light_of(c[second])],
    }
  })
}

fn good_table() -> List<Interval> {
  table_of("000bb111aaaa", "GGGw........", ".....GGGww..", "GGGGGGGGGGGG")
}

test "the intervals have to fill the cycle" {
  junction = description.read(crossing)
  table = good_table()
  expect check_cycle(junction, table)
  expect not check_cycle(junction, table[..each(0..12)])
  expect not check_cycle(junction, table[..4] + table[5..])
  expect not check_cycle(junction, table[..5] + table[4..])
}

test "a stage's length includes the change that leads into it" {
  expect check_lengths(good_table(), [7, 5])
  expect not check_lengths(good_table(), each([6, 6], [5, 7], [3, 3], [7, 6]))
}

fn are_cleared(a: Str, b: Str) -> Bool {
  junction = description.read(crossing)
  table = table_of("000bb111aaaa", a, b, "GGGGGGGGGGGG")
  check_cycle(junction, table) and check_clearances(junction, table)
}

test are_cleared {
  "GGGw........", ".....GGGww.." => true
  "GGGGGGw.....", ".....GGGww.." => false  // green together
  "GGGw........", "....GGGGww.." => false  // a second too soon
  "GGGw........", ".....GGGGww." => false  // a second too soon, across the end of the cycle
  "GGGw..++++++", ".....GGGww.." => true   // red-amber may show beside anything
  "GGGw++++++++", ".....GGGww.." => true   // and it counts toward its own clearance
  "GGGw......++", ".....GGGGww." => false  // but it excuses none
}

fn is_complete(b: Str) -> Bool {
  junction = description.read(crossing)
  table = table_of("000bb111aaaa", "GGGw........", b, "GGGGGGGGGGGG")
  check_cycle(junction, table) and check_greens(junction, table)
}

test is_complete {
  ".....GGGww.." => true
  "Gww........G" => true
  "w........GGw" => true
  ".......Gww.." => false  // a short green
  "ww.........G" => false  // a short green, at the end of the cycle
  ".....GGGw..." => false  // a short warning
  ".....GGGwww." => false  // a long warning
  "GGwwGGww...." => false  // no red
  "GGww+GGww..." => false  // red-amber in place of red
  "GGww.+GGww.." => true
  ".w...GGGww.." => false  // a warning without a green
  "w....GGGww.." => false  // the same, at the start of the cycle
  "wwwwwwwwwwww" => false  // a warning that never ends
}

fn shows_red_amber(seconds: Int, a: Str) -> Bool {
  junction = description.read(crossing.replace("vehicle a", "vehicle a red-amber {seconds}"))
  table = table_of("000bb111aaaa", a, ".....GGGww..", "GGGGGGGGGGGG")
  check_cycle(junction, table) and check_red_amber(junction, table)
}

test shows_red_amber {
  0, "GGGw........"  => true
  2, "GGGw......++"  => true
  2, "+GGGw......+"  => true
  2, "GGw.++GGw.++"  => true
  2, "GGGGGGGGGGGG"  => true
  2, "GGGw........"  => false  // none
  2, "GGGw.......+"  => false  // too short
  2, "+GGGw......."  => false  // cut off at the start of the cycle
  2, "GGGw.....+++"  => false  // too long
  2, "GGGw.....++."  => false  // red before the green
  2, "GGGw..+...++"  => false  // at another time too
  2, "GGw...GGw.++"  => false  // before only one of two greens
  2, "++++++++++++"  => false  // no green
  0, "GGGw.......+"  => false  // not asked for
  14, "GGGw......++" => false  // a whole cycle too short
}

test "red-amber that's too long can't hide inside an interval" {
  junction = description.read(crossing.replace("vehicle a", "vehicle a red-amber 1"))
  var table = table_of("000bb111aaaa", "GGGw......++", ".....GGGww..", "GGGGGGGGGGGG")
  table[10].end = 12
  _ = table.pop()
  expect check_cycle(junction, table) and not check_red_amber(junction, table)
}

fn follows_stages(stages: Str, a: Str, c: Str) -> Bool {
  check_stages(description.read(crossing), table_of(stages, a, ".....GGGww..", c))
}

test follows_stages {
  "000bb111aaaa", "GGGw........", "GGGGGGGGGGGG" => true
  "000bb111aaaa", "GGGw.......G", "GGGGGGGGGGGG" => true   // a begins during the change
  "000bb111aaaa", "GGGw........", "GGGw.GGGGGGG" => false  // c stops between its stages
  "000bb111aaaa", "GGGw........", "GGGGGGGGGGw." => false  // and across the end of the cycle
  "000bb111aaaa", "GGGGw.......", "GGGGGGGGGGGG" => false  // a outlasts its stage
  "000bb111aaaa", ".GGw........", "GGGGGGGGGGGG" => false  // a misses part of its stage
  "000bbbb1aaaa", "GGGw........", "GGGGGGGGGGGG" => false  // a short stage
  "000bb111aa00", "GGGw......GG", "GGGGGGGGGGGG" => false  // a stage out of order
  "aaa000bb111a", "...GGGw.....", "GGGGGGGGGGGG" => false  // the first stage isn't at second 0
  "000aa111aaaa", "GGGw........", "GGGGGGGGGGGG" => false  // a change into the wrong stage
  "000bb1b1aaaa", "GGGw........", "GGGGGGGGGGGG" => false  // a change within a stage
  "000bbbbbaaaa", "GGGw........", "GGGGGGGGGGGG" => false  // a stage that's skipped
  "000bb222aaaa", "GGGw........", "GGGGGGGGGGGG" => false  // a stage that doesn't exist
}

fn follows_three_stages(stages: Str, a: Str, b: Str, c: Str) -> Bool {
  junction = description.read("""
    cycle 6
    vehicle a min-green 1 warning 0
    vehicle b min-green 1 warning 0
    vehicle c min-green 1 warning 0
    stage one: a
    stage two: b
    stage three: c
    """)

  check_stages(junction, table_of(stages, a, b, c))
}

test follows_three_stages {
  "001122", "GG....", "..GG..", "....GG" => true
  "002211", "GG....", "....GG", "..GG.." => false  // the wrong order
  "001122", "GG....", "....GG", "..GG.." => false  // the same, with labels that hide it
  "012012", "G..G..", ".G..G.", "..G..G" => false  // twice around
}

fn with_early_end(seconds: Int) -> Junction {
  description.read("{crossing}\nearly b in two by {seconds}")
}

fn ends_early(seconds: Int, a: Str, b: Str) -> Bool {
  check_stages(with_early_end(seconds), table_of("000b111111aa", a, b, "GGGGGGGGGGGG"))
}

test ends_early {
  2, "GGGw........", "....GGGGww.." => true
  2, "GGGw......GG", "....GGGGww.." => true   // a begins as the stage ends
  4, "GGGw........", "....GGww...." => true   // the stage's minimum is just over
  2, "GGGw........", "....GGGGGGww" => false  // b lasts to the end
  2, "GGGw........", "....GGGGGww." => false  // a second late
  2, "GGGw........", "....GGGww..." => false  // a second too soon
  2, "GGGw........", "....GGGG.G.." => false  // b is green again
  2, "GGw.........", "....GGGGww.." => false  // a ends early too
  2, "GGGw.....GGG", "....GGGGww.." => false  // a begins before the stage has ended
  5, "GGGw........", "....Gww....." => false  // the stage's minimum isn't over
}

test "an early end can't hide inside an interval" {
  b = each("....GGGGGww.", "....GGGww...")
  var table = table_of("000b111111aa", "GGGw........", b, "GGGGGGGGGGGG")
  table[7].end = 9
  _ = table.remove(8)
  expect not check_stages(with_early_end(2), table)
}
