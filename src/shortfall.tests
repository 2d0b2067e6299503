import ./description
import ./samples

fn explanation(text: Str) -> Text {
  junction = description.read(text)
  _ = samples.plan_of(junction) catch too_short {
    explained = explain(junction, too_short)
    return "{explained.headline}\n{explained.details}"
  }

  "it fits"
}

test "a clearance that outlasts a stage is blamed, and not that stage" {
  expect explanation("""
    cycle 30
    pedestrian walk min-green 5 warning 6
    vehicle turn min-green 2 warning 0
    vehicle side min-green 5 warning 0
    clearance walk -> side 14
    clearance side -> walk 1
    stage one: walk
    stage two: turn
    stage three: side
    """)
    == """
      a cycle of 30 s is too short, and 31 s is the least that works

      The longest chain of requirements that have to follow one another is:
      Seconds  Line  Requirement             Then ends
            6     2  warning of walk
           14     5  clearance walk -> side
            5     4  minimum green of side   stage three
            1     6  clearance side -> walk
            5     2  minimum green of walk   stage one
           31        in all, in one cycle
      """
}

test "a movement has to reach red before its next green" {
  expect explanation("""
    cycle 10
    vehicle a min-green 2 warning 9
    vehicle b min-green 1 warning 0
    stage one min-green 3: a
    stage two: b
    """)
    == """
      a cycle of 10 s is too short, and 13 s is the least that works

      The longest chain of requirements that have to follow one another is:
      Seconds  Line  Requirement                  Then ends
            9     2  warning of a
            1     2  red before a is green again
            3     4  minimum green of stage one   stage one
           13        in all, in one cycle
      """
}

test "red-amber comes after that red, and isn't trimmed to fit" {
  expect explanation("""
    cycle 16
    vehicle a min-green 2 warning 9 red-amber 4
    vehicle b min-green 1 warning 0
    stage one min-green 3: a
    stage two: b
    """)
    == """
      a cycle of 16 s is too short, and 17 s is the least that works

      The longest chain of requirements that have to follow one another is:
      Seconds  Line  Requirement                  Then ends
            9     2  warning of a
            1     2  red before a is green again
            4     2  red-amber of a
            3     4  minimum green of stage one   stage one
           17        in all, in one cycle
      """
}

test "overlapping greens can chain through two cycles" {
  expect explanation("""
    cycle 30
    vehicle a min-green 21 warning 0
    vehicle b min-green 20 warning 0
    vehicle c min-green 20 warning 0
    stage one: a c
    stage two: a b
    stage three: b c
    """)
    == """
      a cycle of 30 s is too short, and 31 s is the least that works

      The longest chain of requirements that have to follow one another is:
      Seconds  Line  Requirement          Then ends
           20     3  minimum green of b   stage three
           21     2  minimum green of a   stage two
           20     4  minimum green of c   stage one
           61        in all, in 2 cycles
      """
}

test "an early end lengthens the chain before its stage ends, and shortens it afterward" {
  expect explanation("""
    cycle 25
    vehicle road min-green 7 warning 3
    vehicle side min-green 5 warning 3
    pedestrian walk min-green 4 warning 8
    clearance road <-> side 2
    clearance road <-> walk 2
    stage main: road
    stage minor: side walk
    early walk in minor by 3
    """)
    == """
      a cycle of 25 s is too short, and 26 s is the least that works

      The longest chain of requirements that have to follow one another is:
      Seconds  Line  Requirement             Then ends
            3     2  warning of road
            2     6  clearance road -> walk
            4     4  minimum green of walk
            3     9  early end of walk       stage minor
           -3     9  early end of walk
            8     4  warning of walk
            2     6  clearance walk -> road
            7     2  minimum green of road   stage main
           26        in all, in one cycle
      """
}

// The walk is clear just when the side road is, and would be even if its warning were shorter.
test "a movement whose seconds were worked out isn't blamed for holding up the next stage" {
  clearances = each(
    "clearance road <-> walk 2\nclearance road <-> side 2",
    "clearance road <-> side 2\nclearance road <-> walk 2",
  )

  printed = explanation("""
    cycle 30
    vehicle road min-green 7 warning 3
    vehicle side min-green 20 warning 3
    pedestrian walk min-green 4 warning 8
    {clearances}
    stage main: road
    stage minor: side walk
    early walk in minor
    """)

  expect printed.contains("warning of side") and not printed.contains("walk")
}

test "a stage's minimum comes before its first early end" {
  expect explanation("""
    cycle 13
    vehicle a min-green 1 warning 0
    vehicle b min-green 1 warning 0
    vehicle c min-green 1 warning 0
    vehicle d min-green 1 warning 0
    stage one min-green 9: a b c d
    stage two: a
    early b in one by 2
    early d in one by 4
    early c in one by 4
    """)
    == """
      a cycle of 13 s is too short, and 14 s is the least that works

      The longest chain of requirements that have to follow one another is:
      Seconds  Line  Requirement                 Then ends
            1     7  minimum green of stage two  stage two
            9     6  minimum green of stage one
            4     9  early end of d              stage one
           14        in all, in one cycle
      """
}

// Whether a line of a description asks for these seconds, for the reason that's given.
fn asks_for(line: Str, reason: [Str], seconds: Int) -> Bool {
  words = line.split(':').first()?.words().list() else return false
  is_stage = words.first() == "stage"
  match reason {
    ["warning", "of", name] => words[1] == name and words[4..6] == ["warning", "{seconds}"]
    ["red-amber", "of", name] => words[1] == name and words[6..] == ["red-amber", "{seconds}"]
    ["red", "before", name, "is", "green", "again"] => words[1] == name and seconds == 1
    ["minimum", "green", "of", name] => words[1..4] == [name, "min-green", "{seconds}"]
    ["minimum", "green", "of", "stage", name] =>
      is_stage and words[1] == name and words[4..] == ["min-green", "{seconds}"]
    ["early", "end", "of", name] =>
      words[..2] == ["early", name] and (words.size == 4 or words[4..] == ["by", "{seconds.abs()}"])
    ["clearance", from, "->", to] => words == ["clearance", from, "->", to, "{seconds}"]
      or words == ["clearance", from, "<->", to, "{seconds}"]
      or words == ["clearance", to, "<->", from, "{seconds}"]
    else => false
  }
}

fn number(word: Str) -> Int { word.to_int() else panic("the column holds numbers") }

// Whether a row is an early end that lengthens the chain.
fn is_early_end(words: [Str]) -> Bool { words[2] == "early" and number(words[0]) > 0 }

// This looks only at the two texts, as an engineer would.
test "each row quotes its line of the description, and the rows add up" (seed: u32) {
  sample =
    samples.draw_each_kind(seed, most_stages: 9, most_movements: 12, longest: each(4, 15, 300))
  least_cycle = samples.least_cycle(sample.junction)
  if least_cycle == 1 { return }

  cycle = each(1, least_cycle - 1)
  text = sample.text.replace("cycle 1", "cycle {cycle}")
  printed = explanation(text)
  lines = printed.lines()
  expect lines[0]
    == "a cycle of {cycle} s is too short, and {least_cycle} s is the least that works"

  ends_column = lines[3].find_bytes("Then ends") else panic("the table has a heading")
  var total = 0, ended = List<Int>()
  rows = lines[4..].map(row => row.first_bytes(ends_column).words().list())
  for at, row in lines[4..lines.size - 1] {
    words = rows[at]
    expect asks_for(text.lines()[number(words[1]) - 1], words[2..], number(words[0]))
    total += number(words[0])
    if words[2] == "early" {
      // A line without `by` has the seconds that were worked out for it.
      ["early", movement, "in", stage, ..] = text.lines()[number(words[1]) - 1].words().list()
        else panic("the row quotes an `early` line")
      expect number(words[0]).abs()
        == sample.junction.stages[number(stage[1..])].early_seconds(number(movement[1..]))
    }

    // Each link of the chain finishes with a green and any early end, and then its stage ends.
    is_green = words[2] == "minimum"
    expect (row.size > ends_column)
      == (is_early_end(words) or (is_green and not is_early_end(rows[at + 1])))
    if is_early_end(words) { expect rows[at - 1][2] == "minimum" }
    if row.size > ends_column {
      stage = number(row[ends_column..].trim_prefix("stage s"))
      green = words[words.size - 1]
      expect green == "s{stage}"
        or sample.junction.stages[stage].allows(number(green.trim_prefix("m")))
      ended.push(stage)
    }
  }

  var laps = 0
  for at, stage in ended {
    if ended[(at + 1) % ended.size] <= stage { laps += 1 }
  }

  cycles = if laps == 1 { "one cycle" } else { "{laps} cycles" }
  expect lines[lines.size - 1].words().list().join(" ") == "{total} in all, in {cycles}"
  expect total.ceil_div(laps) == least_cycle
}
