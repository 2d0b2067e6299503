// Works out the seconds of each early end that the description gives without `by`.
import ./junction { Clearance, Junction, Stage }

pub fn work_out(edit junction: Junction) {
  for index in 0..junction.stages.size {
    if junction.stages[index].early_ends.any((_, early) => early.is_worked_out) {
      junction.stages[index] = worked_out(junction, index)
    }
  }
}

fn worked_out(junction: Junction, index: Size) -> Stage {
  stage = junction.stages[index]
  next = junction.stages[junction.stage_after(index)]
  anyway = waits_anyway(junction, stage)

  var finished = copy stage
  for movement, early in stage.early_ends {
    if not early.is_worked_out { continue }
    finished.early_ends[movement].seconds = fewest_seconds(junction, next, movement, anyway)
  }

  finished
}

// Returns how long each movement waits after a stage's end for those of the stage's movements whose
// seconds aren't being worked out.
fn waits_anyway(junction: Junction, stage: Stage) -> List<Int> {
  var waits = List.filled(junction.movements.size, 0)
  for clearance in junction.clearances {
    is_worked_out = stage.early_ends.get(clearance.from)?.is_worked_out else false
    if is_worked_out or not stage.allows(clearance.from) { continue }
    wait = seconds_to_clear(junction, clearance) - stage.early_seconds(clearance.from)
    waits[clearance.to] = max(waits[clearance.to], wait)
  }

  waits
}

fn fewest_seconds(junction: Junction, next: Stage, movement: Int, anyway: [Int]) -> Int {
  var seconds = 0
  for clearance in junction.clearances {
    if clearance.from != movement or not next.allows(clearance.to) { continue }
    seconds = max(seconds, seconds_to_clear(junction, clearance) - anyway[clearance.to])
  }

  seconds
}

fn seconds_to_clear(junction: Junction, clearance: Clearance) -> Int {
  junction.movements[clearance.from].warning + clearance.seconds
}
