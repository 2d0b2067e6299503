// Explains which requirements make a cycle too short.
import unicode
import ./junction { Junction }
import ./needs { Need }
import ./plan { TooShort }

// One line that gives the least cycle, and the lines that follow it.
pub data Explanation { headline: Text, details: Text }

pub fn explain(junction: Junction, too_short: TooShort) -> Explanation {
  var rows: List<List<Text>> = [["Seconds", "Line", "Requirement", "Then ends"]]
  for requirement in too_short.chain {
    needs = requirement.needs.filter(need => need.seconds(junction) != 0)
    for index, need in needs {
      (line, words) = describe(junction, need)
      var row: List<Text> = ["{need.seconds(junction)}", "{line}", words]
      if index == needs.size - 1 { row.push("stage {junction.stages[requirement.gap.to].name}") }
      rows.push(row)
    }
  }

  total = too_short.chain.sum(requirement => requirement.gap.seconds)
  laps = too_short.chain.count(requirement => requirement.gap.wraps())
  rows.push([
    "{total}",
    "",
    if laps == 1 { "in all, in one cycle" } else { "in all, in {laps} cycles" },
  ])

  Explanation {
    headline: "a cycle of {junction.cycle} s is too short, "
      + "and {too_short.least_cycle} s is the least that works",
    details: "\nThe longest chain of requirements that have to follow one another is:\n"
      + unicode.format_table(rows, [:right, :right]).trim_end(),
  }
}

// Returns the line of the description that asks for a need, and what to call it.
fn describe(junction: Junction, need: Need) -> (Int, Text) {
  movements = junction.movements
  match need {
    :warning(at) => (movements[at].line, "warning of {movements[at].name}")
    :red(at) => (movements[at].line, "red before {movements[at].name} is green again")
    :red_amber(at) => (movements[at].line, "red-amber of {movements[at].name}")
    :min_green(at) => (movements[at].line, "minimum green of {movements[at].name}")
    :stage_green(at) =>
      (junction.stages[at].line, "minimum green of stage {junction.stages[at].name}")
    :early_end(stage, at) | :early_end_backward(stage, at) =>
      (junction.stages[stage].early_ends[at].line, "early end of {movements[at].name}")
    :clearance(at) => {
      clearance = junction.clearances[at]
      (
        clearance.line,
        "clearance {movements[clearance.from].name} -> {movements[clearance.to].name}",
      )
    }
  }
}
