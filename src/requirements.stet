// Turns a junction's minimum greens, warnings and clearances into gaps between the ends of stages.
// Most gaps are one of a run's waits, and then the green that has to follow it.
import ./junction { Junction }
import ./needs { Need }
import ./ring { Gap }
import ./runs { Run, Wait }

// The needs come one after another, and add up to the gap.
pub data Requirement { gap: Gap, needs: List<Need> }

// Returns the longest requirement between each pair of stages that has any, in order of `gap.to`.
pub fn of(junction: Junction, runs: [Run]) -> List<Requirement> {
  var longest = Map<(Size, Size), Requirement>()
  for run in runs {
    own_green = movement_minimum(junction, run)
    stage_green = stage_minimum(junction, run.first)
    for wait in run.waits {
      keep_longest(edit longest, then(junction, wait, own_green, run.last))
      keep_longest(edit longest, then(junction, wait, stage_green, run.first))
    }
  }

  // A stage takes its time even if no movement begins in it.
  for stage in 0..junction.stages.size {
    no_wait = Wait { after: junction.stage_before(stage), needs: [] }
    keep_longest(edit longest, then(junction, no_wait, stage_minimum(junction, stage), stage))
  }

  longest.values().sorted_by(requirement => requirement.gap.to)
}

// A movement's minimum green is over by its own early end.
fn movement_minimum(junction: Junction, run: Run) -> List<Need> {
  var needs: List<Need> = [:min_green(run.movement)]
  if junction.stages[run.last].early_ends.has(run.movement) {
    needs.push(:early_end(run.last, run.movement))
  }

  needs
}

// A stage's minimum green is over by its first early end.
fn stage_minimum(junction: Junction, stage: Size) -> List<Need> {
  var needs: List<Need> = [:stage_green(stage)]
  early_ends = junction.stages[stage].early_ends
  if early_ends.keys().min_by(movement => -early_ends[movement].seconds) is some(first) {
    needs.push(:early_end(stage, first))
  }

  needs
}

// Requires a wait, and then a green, before stage `to` ends.
fn then(junction: Junction, wait: Wait, green: [Need], to: Size) -> Requirement {
  seconds = wait.seconds(junction) + green.sum(need => need.seconds(junction))
  Requirement { gap: Gap { from: wait.after, to, seconds }, needs: wait.needs + green }
}

fn keep_longest(edit longest: Map<(Size, Size), Requirement>, take requirement: Requirement) {
  pair = (requirement.gap.from, requirement.gap.to)
  if longest.get(pair) is some(kept) and kept.gap.seconds >= requirement.gap.seconds { return }
  longest[pair] = requirement
}
