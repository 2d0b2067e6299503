// Writes a timing for an engineer to review.
import io
import unicode
import ./compiler { Timing }
import ./junction { Junction, Kind, Movement }
import ./plan { Plan }
import ./timetable { Interval, Light }

const seconds_per_row = 60
const seconds_per_tick = 10

// The heading of the pairs from `assumed_compatible`.
pub const pairs_heading =
  "Check that these don't conflict, since they share no stage and have no clearance"

pub fn review(junction: Junction, timing: Timing, add: fn([u8]) fails io.Error) {
  needed = timing.plan.needed.sum()
  add("Cycle of {junction.cycle} s: {needed} s needed, {timing.plan.spare.sum()} s spare\n")
  add("\n{stage_table(junction, timing.plan)}")
  if junction.stages.any(stage => not stage.early_ends.is_empty()) {
    add("\n{early_end_table(junction)}")
  }

  add("\n{interval_table(junction, timing.table)}")
  pairs = assumed_compatible(junction)
  if not pairs.is_empty() { add("\n{pairs_heading}\n{pairs}\n") }
  has_red_amber = junction.movements.any(movement => movement.red_amber > 0)
  red_amber = if has_red_amber { ", + is red-amber" } else { "" }
  add("\nSecond by second: G is green, a is amber, f is flashing{red_amber} and . is red")
  for start in 0..junction.cycle by seconds_per_row {
    add("\n{chart(junction, timing.table, start, min(start + seconds_per_row, junction.cycle))}")
  }
}

const own_headings: List<Text> = ["second", "stage"]

pub fn csv_headings(junction: Junction) -> List<Text> {
  own_headings + junction.movements.map(movement => movement.name)
}

// Returns the first movement whose name is the heading of an earlier column.
pub fn repeated_heading(junction: Junction) -> Movement? {
  claim (result is none) == csv_headings(junction).all_distinct(heading => heading)

  headings = csv_headings(junction)
  var taken = Set<Text>()
  for column, heading in headings {
    invariant every name: Text { taken.has(name) == headings[..column].has(name) }

    if taken.has(heading) { return junction.movements[column - own_headings.size] }
    taken.add(heading)
  }

  none
}

// Writes a row for each second. A name never holds a comma or a quote, so none needs quoting.
pub fn csv(junction: Junction, table: [Interval], add: fn([u8]) fails io.Error) {
  add("{csv_headings(junction).join(",")}\n")
  for interval in table {
    cells = stage_and_lights(junction, interval).join(",")
    for second in interval.start..interval.end { add("{second},{cells}\n") }
  }
}

table StageColumn | heading: Str {
  stage           | "Stage"
  weight          | "Weight"
  needed          | "Needed"
  spare           | "Spare"
  moved           | "Moved"
  length          | "Length"
}

fn stage_table(junction: Junction, plan: Plan) -> Text {
  has_moved = plan.end_shifts.any(shift => shift > 0)
  columns = StageColumn.all.filter(column => column != :moved or has_moved)
  lengths = plan.lengths()

  var rows: List<List<Text>> = [columns.map(column => "{column.heading}")]
  for index, stage in junction.stages {
    rows.push(columns.map(column => match column {
      :stage => stage.name
      :weight => "{stage.weight}"
      :needed => "{plan.needed[index]}"
      :spare => "{plan.spare[index]}"
      :moved => "{plan.moved(index)}"
      :length => "{lengths[index]}"
    }))
  }

  alignments = columns.map(column => if column == :stage { unicode.Align.left } else { :right })
  "Stages, each with the change that leads into it\n" + unicode.format_table(rows, alignments)
}

fn early_end_table(junction: Junction) -> Text {
  var by_line = List<(Int, List<Text>)>()
  for stage in junction.stages {
    for movement, early in stage.early_ends {
      by_line.push((early.line, [junction.movements[movement].name, stage.name, "{early.seconds}"]))
    }
  }

  var rows: List<List<Text>> = [["Movement", "Stage", "Seconds"]]
  for (_, row) in by_line.sorted_by(((line, _)) => line) { rows.push(row) }
  "Early ends\n" + unicode.format_table(rows, [:left, :left, :right])
}

fn interval_table(junction: Junction, table: [Interval]) -> Text {
  var heading: List<Text> = ["Start", "End", "Seconds", "Stage"]
  heading.append(junction.movements.map(movement => movement.name))

  var rows: List<List<Text>> = [heading]
  for interval in table {
    times: List<Text> = ["{interval.start}", "{interval.end}", "{interval.end - interval.start}"]
    rows.push(times + stage_and_lights(junction, interval))
  }

  "Intervals\n" + unicode.format_table(rows, [:right, :right, :right])
}

fn stage_and_lights(junction: Junction, interval: Interval) -> List<Text> {
  stage = junction.stages[interval.stage].name
  var cells: List<Text> = [if interval.is_change { "to {stage}" } else { stage }]
  for index, movement in junction.movements {
    cells.push(aspect(movement.kind, interval.lights[index]).word)
  }

  cells
}

// Lists the pairs of movements that share no stage and have no clearance. One may turn green during
// the other's warning, so a clearance that was left out by mistake would be dangerous.
pub fn assumed_compatible(junction: Junction) -> Text {
  conflicts = Set.of(junction.clearances.map(clearance => (clearance.from, clearance.to)))
  var lines = List<Text>()
  for index, movement in junction.movements {
    var others = List<Text>()
    for other in index + 1..junction.movements.size {
      share_stage = junction.stages.any(stage => stage.allows(index) and stage.allows(other))
      if not share_stage and not conflicts.has((index, other)) {
        others.push(junction.movements[other].name)
      }
    }

    if not others.is_empty() { lines.push("{movement.name} with {others.join(", ")}") }
  }

  lines.join("\n")
}

// Draws the seconds from `start` up to `end`, with a row for each movement and a letter for each
// second.
fn chart(junction: Junction, table: [Interval], start: Int, end: Int) -> Text {
  var ruler = ""
  for second in start..end by seconds_per_tick {
    ruler = ruler.pad_end(second - start) + "{second}"
  }

  showing = List.filled_by(end - start, offset => {
    table.partition_point(interval => interval.end <= start + offset)
  })

  var rows: List<List<Text>> = [["", ruler]]
  for index, movement in junction.movements {
    letters = showing.map(at => aspect(movement.kind, table[at].lights[index]).letter)
    rows.push([movement.name, letters.join("")])
  }

  unicode.format_table(rows, [])
}

// How a light is printed.
table Aspect | word: Str   | letter: Str {
  green      | "GREEN"     | "G"
  amber      | "amber"     | "a"
  flashing   | "flash"     | "f"
  red        | "red"       | "."
  red_amber  | "red-amber" | "+"
}

table aspect(kind: Kind, light: Light) -> Aspect {
  _           | :green     => :green
  :vehicle    | :warning   => :amber
  :pedestrian | :warning   => :flashing
  _           | :red       => :red
  _           | :red_amber => :red_amber
}
