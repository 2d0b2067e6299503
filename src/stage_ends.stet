// Moves each stage's end into the change that follows it. A change may be waiting for a movement of
// an earlier stage to clear, and then the stage's own greens can go on at no cost.
import ./junction { Junction }
import ./runs { Run }

// Returns how much later than `ends` each stage is to end.
pub fn shifts(junction: Junction, runs: [Run], ends: [Int]) -> List<Int> {
  // No green ends sooner, and none has to begin later.
  claim result.size == ends.size and every shift in result { shift >= 0 }
  claim every run in runs {
    every wait in run.waits {
      run.end_of_wait(wait, junction, ends) + result[wait.after] <= run.start(junction, ends)
    }
  }

  // Another second would delay a green, unless the weight is 0 or none begins in the next stage.
  claim every stage, shift in result {
    has_change = runs.any(run => run.first == junction.stage_after(stage))
    if junction.stages[stage].weight == 0 or not has_change {
      shift == 0
    } else {
      any run in runs {
        any wait in run.waits {
          wait.after == stage
            and run.end_of_wait(wait, junction, ends) + shift == run.start(junction, ends)
        }
      }
    }
  }

  // A wait counts from just one stage's end, so the ends can all use their leeway at once.
  var leeways = Map<Int, Int>()
  for index, run in runs {
    invariant every done in runs[..index] {
      every wait in done.waits {
        wait.after < ends.size
          and leeways.has(wait.after)
          and done.end_of_wait(wait, junction, ends) + leeways[wait.after]
            <= done.start(junction, ends)
      }
    }

    invariant every stage, leeway in leeways {
      leeway >= 0 and any limit in runs {
        any wait in limit.waits {
          wait.after == stage
            and limit.end_of_wait(wait, junction, ends) + leeway == limit.start(junction, ends)
        }
      }
    }

    start = run.start(junction, ends)
    for wait in run.waits {
      leeway = start - run.end_of_wait(wait, junction, ends)
      leeways[wait.after] = min(leeways.get(wait.after) else leeway, leeway)
    }
  }

  List.filled_by(ends.size, stage => {
    has_change = runs.any(run => run.first == junction.stage_after(stage))
    if junction.stages[stage].weight == 0 or not has_change { 0 } else { leeways[stage] }
  })
}
