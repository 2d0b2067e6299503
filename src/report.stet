// Writes a timing for an engineer to review.
import unicode
import ./compiler { Timing }
import ./junction { Junction, Kind }
import ./timetable { Interval, Light }

pub fn review(junction: Junction, timing: Timing) -> Text {
  needed = timing.plan.needed.sum()
  summary = "Cycle of {junction.cycle} s: {needed} s needed, {timing.plan.spare.sum()} s spare\n"
  [summary, stage_table(junction, timing), interval_table(junction, timing.table)].join("\n")
}

fn stage_table(junction: Junction, timing: Timing) -> Text {
  var rows: List<List<Text>> = [["Stage", "Weight", "Needed", "Spare", "Length"]]
  lengths = timing.plan.lengths()
  for index, stage in junction.stages {
    needed = timing.plan.needed[index]
    spare = timing.plan.spare[index]
    rows.push([stage.name, "{stage.weight}", "{needed}", "{spare}", "{lengths[index]}"])
  }

  "Stages, each with the change that leads into it\n"
    + unicode.format_table(rows, [:left, :right, :right, :right, :right])
}

fn interval_table(junction: Junction, table: [Interval]) -> Text {
  var heading: List<Text> = ["Start", "End", "Seconds", "Stage"]
  heading.append(junction.movements.map(movement => movement.name))

  var rows: List<List<Text>> = [heading]
  for interval in table {
    times: List<Text> = ["{interval.start}", "{interval.end}", "{interval.end - interval.start}"]
    rows.push(times + stage_and_lights(junction, interval))
  }

  "Intervals\n" + unicode.format_table(rows, [:right, :right, :right])
}

fn stage_and_lights(junction: Junction, interval: Interval) -> List<Text> {
  stage = junction.stages[interval.stage].name
  var cells: List<Text> = [if interval.is_change { "to {stage}" } else { stage }]
  for index, movement in junction.movements {
    cells.push(light_name(movement.kind, interval.lights[index]))
  }

  cells
}

table light_name(kind: Kind, light: Light) -> Str {
  _           | :green   => "GREEN"
  :vehicle    | :warning => "amber"
  :pedestrian | :warning => "flash"
  _           | :red     => "red"
}
