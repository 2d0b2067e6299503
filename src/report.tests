// Reads what's printed back, and compares it with the timing that it was printed from.
import ./compiler
import ./samples

fn timed(seed: u32, spare: Int, longest: Int) -> (Junction, Timing) {
  drawn = samples.draw_each_kind(seed, most_stages: 7, most_movements: 8, longest: longest).junction
  junction = samples.with_spare(drawn, spare)
  (junction, compiler.compile(junction))
}

// Returns the review's paragraphs, each as its lines.
fn paragraphs(junction: Junction, timing: Timing) -> List<List<Text>> {
  var printed = ""
  review(junction, timing, bytes => printed.add(bytes.utf8_lossy()))
  printed.split_text("\n\n").map(paragraph => paragraph.lines().map(line => "{line}"))
}

fn single_spaced(line: Str) -> Text { line.words().list().join(" ") }

fn interval_at(table: [Interval], second: Int) -> Interval {
  table.first_where(interval => interval.start <= second < interval.end)
    else panic("the table fills its cycle")
}

fn word_for(kind: Kind, light: Light) -> Text {
  match light {
    :green => "GREEN"
    :warning => if kind == :vehicle { "amber" } else { "flash" }
    :red => "red"
    :red_amber => "red-amber"
  }
}

// The stage's name, and then a word for each light.
fn cells_of(junction: Junction, interval: Interval) -> List<Text> {
  stage = "{if interval.is_change { "to " } else { "" }}{junction.stages[interval.stage].name}"
  var cells: List<Text> = [stage]
  for m, movement in junction.movements { cells.push(word_for(movement.kind, interval.lights[m])) }
  cells
}

// Expects a block of the chart to show the seconds from `start` up to `end`.
fn expect_block(junction: Junction, table: [Interval], lines: [Text], start: Int, end: Int) {
  expect lines.size == 1 + junction.movements.size
  margin = lines[1].size - (end - start)
  var ruler = ""
  for second in start..end by 10 { ruler.add("{second}".pad_end(10)) }
  expect lines[0] == " ".repeat(margin) + ruler.trim_end()

  for m, movement in junction.movements {
    var row = movement.name.pad_end(margin)
    for second in start..end {
      word = word_for(movement.kind, interval_at(table, second).lights[m])
      row.add(if word == "red" { "." } else if word == "red-amber" { "+" } else { word[..1] })
    }

    expect lines[1 + m] == row
  }
}

test "the review's totals, stages and intervals are the timing's" (seed: u32, spare: u8) {
  (junction, timing) = timed(seed, spare, longest: each(15, 300))
  printed = paragraphs(junction, timing)
  expect printed[0]
    == ["Cycle of {junction.cycle} s: {junction.cycle - spare} s needed, {spare} s spare"]

  has_moved = timing.plan.end_shifts.any(shift => shift != 0)
  expect single_spaced(printed[1][1])
    == "Stage Weight Needed Spare {if has_moved { "Moved " } else { "" }}Length"
  expect printed[1][2..].map(single_spaced) == List.filled_by(junction.stages.size, index => {
    stage = junction.stages[index]
    needed = timing.plan.needed[index]
    given = timing.plan.spare[index]
    length = timing.table.sum(row => if row.stage == index { row.end - row.start } else { 0 })
    moved = if has_moved { "{length - needed - given} " } else { "" }
    expect has_moved or length == needed + given
    "{stage.name} {stage.weight} {needed} {given} {moved}{length}"
  })

  names = junction.movements.map(movement => movement.name).join(" ")
  intervals = printed[if junction.stages.all(stage => stage.early_ends.is_empty()) { 2 } else { 3 }]
  expect single_spaced(intervals[1]) == "Start End Seconds Stage {names}"
  expect intervals[2..].map(single_spaced) == timing.table.map(row => {
    "{row.start} {row.end} {row.end - row.start} {cells_of(junction, row).join(" ")}"
  })
}

fn position(name: Str) -> Int {
  name[1..].to_int() else panic("a sample's names end in a number")
}

test "the review has a row for each `early` line, in the order written" (seed: u32) {
  sample = samples.draw(seed, most_stages: 7, most_movements: 8, longest: 15, may_end_early: true)
  junction = samples.with_spare(sample.junction, each(0, 50))
  printed = paragraphs(junction, compiler.compile(junction))

  var expected: List<Text> = ["Early ends", "Movement Stage Seconds"]
  for line in sample.text.lines() {
    ["early", movement, "in", stage, ..] = line.words().list() else continue
    seconds = junction.stages[position(stage)].early_seconds(position(movement))
    expected.push("{movement} {stage} {seconds}")
  }

  if expected.size == 2 {
    expect printed[2][0] == "Intervals"
  } else {
    expect printed[2].map(single_spaced) == expected
  }
}

test "the chart shows each second's lights, through the whole cycle" (seed: u32, spare: u8) {
  (junction, timing) = timed(seed, spare, longest: each(15, 100))
  printed = paragraphs(junction, timing)
  first = printed.find_where(lines => lines[0].starts_with("Second by second"))
    else panic("the review has a chart")

  blocks = printed[first..]
  expect blocks.size == junction.cycle.ceil_div(60)
  for index, block in blocks {
    lines = if index == 0 { block[1..] } else { block[..] }
    expect_block(junction, timing.table, lines, index * 60, min(index * 60 + 60, junction.cycle))
  }
}

test "the chart is right wherever a light changes in the longest cycle" (seed: u32) {
  drawn = samples.draw(
    seed,
    most_stages: 7,
    most_movements: 8,
    longest: 15,
    may_show_red_amber: each(false, true),
  ).junction
  junction = Junction { ..drawn, cycle: 999_999_999 }
  table = compiler.compile(junction).table
  for interval in table {
    start = interval.start / 60 * 60
    end = min(start + 60, junction.cycle)
    lines = chart(junction, table, start, end).lines().map(line => "{line}")
    expect_block(junction, table, lines, start, end)
  }
}

test "the CSV has each second's stage and lights" (seed: u32, spare: u8) {
  (junction, timing) = timed(seed, spare, longest: each(15, 100))
  var printed = ""
  csv(junction, timing.table, bytes => printed.add(bytes.utf8_lossy()))

  rows = printed.lines()
  expect rows.size == 1 + junction.cycle
  expect rows[0] == "second,stage,{junction.movements.map(movement => movement.name).join(",")}"
  for second, row in rows[1..] {
    expect row == "{second},{cells_of(junction, interval_at(timing.table, second)).join(",")}"
  }
}

// A model of `assumed_compatible`. It has a line for each movement that has no clearance and no
// stage in common with some later ones.
pub fn doubtful_lines(junction: Junction) -> Text {
  var lines = ""
  for a, movement in junction.movements {
    var others = List<Text>()
    for b, other in junction.movements {
      is_doubtful = a < b
        and junction.clearances.all(clearance => (clearance.from, clearance.to) != (b, a))
        and junction.stages.all(stage => not stage.movements.has_all(Set.of([a, b])))
      if is_doubtful { others.push(other.name) }
    }

    if not others.is_empty() { lines.add("{movement.name} with {others.join(", ")}\n") }
  }

  lines
}

test "just the pairs with no clearance and no stage in common are pointed out" (seed: u32) {
  (junction, timing) = timed(seed, spare: 0, longest: 5)
  listed = paragraphs(junction, timing)
    .filter(lines => lines[0].starts_with("Check that"))
    .flat_map(lines => lines[1..].map(line => "{line}\n"))

  expect listed.join("") == doubtful_lines(junction)
}
