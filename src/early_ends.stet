// Works out the seconds of each early end that the description gives without `by`.
import ./junction { Clearance, Junction, Stage }

// How long after a stage's end a clearance is over, if its movement ends this many seconds early.
spec fn overrun(junction: Junction, clearance: Clearance, seconds: Int) -> Int {
  (junction.movements.get(clearance.from)?.warning else 0) + clearance.seconds - seconds
}

// How early the description says that a movement ends. It's none if that's left to be worked out.
spec fn given_seconds(stage: Stage, movement: Int) -> Int? {
  early = stage.early_ends.get(movement) else return 0
  if early.is_worked_out { none } else { early.seconds }
}

// A movement waits at least this long for the stage's end, or for one of the stage's movements
// whose seconds are given.
spec fn waits_at_least(junction: Junction, stage: Stage, entering: Int, wait: Int) -> Bool {
  wait <= 0 or any other in junction.clearances {
    other.to == entering
      and stage.allows(other.from)
      and given_seconds(stage, other.from) is some(seconds)
      and wait <= overrun(junction, other, seconds)
  }
}

// If a movement ends this early, none of the `next` waits longer for it than it waits anyway.
spec fn holds_up_nothing(
  junction: Junction,
  stage: Stage,
  next: Set<Int>,
  movement: Int,
  seconds: Int,
) -> Bool {
  every clearance in junction.clearances {
    if clearance.from == movement and next.has(clearance.to) {
      waits_at_least(junction, stage, clearance.to, overrun(junction, clearance, seconds))
    }
  }
}

spec fn is_fewest(
  junction: Junction,
  stage: Stage,
  next: Set<Int>,
  movement: Int,
  seconds: Int,
) -> Bool {
  holds_up_nothing(junction, stage, next, movement, seconds)
    and (seconds == 0 or not holds_up_nothing(junction, stage, next, movement, seconds - 1))
}

spec fn is_finished(junction: Junction, stage: Stage, next: Set<Int>) -> Bool {
  every movement, early in stage.early_ends {
    if early.is_worked_out { is_fewest(junction, stage, next, movement, early.seconds) }
  }
}

// Each early end that's worked out has the fewest seconds for which it holds up nothing.
pub spec fn are_worked_out(junction: Junction) -> Bool {
  every index, stage in junction.stages {
    next = junction.stages[if index + 1 < junction.stages.size { index + 1 } else { 0 }]
    is_finished(junction, stage, next.movements)
  }
}

// The two stages have the same movements, and were given the same seconds.
spec fn is_given_alike(stage: Stage, other: Stage) -> Bool {
  identical(stage.movements, other.movements) and every movement: Int {
    given_seconds(stage, movement) == given_seconds(other, movement)
  }
}

pub fn work_out(edit junction: Junction) {
  claim are_worked_out(junction)
  claim junction.stages.size == (old junction).stages.size
    and every index, stage in junction.stages {
      is_given_alike(stage, (old junction).stages[index])
    }

  junction.stages = List.filled_by(junction.stages.size, index => {
    worked_out(
      junction,
      junction.stages[index],
      junction.stages[junction.stage_after(index)].movements,
    )
  })
}

fn worked_out(junction: Junction, stage: Stage, next: Set<Int>) -> Stage {
  claim is_given_alike(result, stage)
  claim is_finished(junction, result, next)

  if not stage.early_ends.any((_, early) => early.is_worked_out) { return stage }

  anyway = waits_anyway(junction, stage)
  var finished = copy stage
  for movement, early in stage.early_ends {
    invariant every done, end in finished.early_ends {
      if end.is_worked_out and not _rest.has(done) {
        is_fewest(junction, stage, next, done, end.seconds)
      }
    }

    if not early.is_worked_out { continue }
    finished.early_ends[movement].seconds = fewest_seconds(junction, next, movement, anyway)
  }

  finished
}

// Each movement's longest wait after the stage's end, for the movements whose seconds are given.
spec fn are_longest(junction: Junction, stage: Stage, waits: [Int]) -> Bool {
  every entering, longest in waits {
    every wait: Int {
      waits_at_least(junction, stage, entering, wait) == (wait <= longest)
    }
  }
}

fn waits_anyway(junction: Junction, stage: Stage) -> List<Int> {
  claim are_longest(junction, stage, result)

  var waits = List.filled(junction.movements.size, 0)
  for clearance in junction.clearances {
    is_worked_out = stage.early_ends.get(clearance.from)?.is_worked_out else false
    if is_worked_out or not stage.allows(clearance.from) { continue }
    wait = seconds_to_clear(junction, clearance) - stage.early_seconds(clearance.from)
    waits[clearance.to] = max(waits[clearance.to], wait)
  }

  waits
}

fn fewest_seconds(junction: Junction, next: Set<Int>, movement: Int, anyway: [Int]) -> Int {
  claim every stage: Stage {
    if are_longest(junction, stage, anyway) { is_fewest(junction, stage, next, movement, result) }
  }

  var seconds = 0
  for clearance in junction.clearances {
    if clearance.from != movement or not next.has(clearance.to) { continue }
    seconds = max(seconds, seconds_to_clear(junction, clearance) - anyway[clearance.to])
  }

  seconds
}

fn seconds_to_clear(junction: Junction, clearance: Clearance) -> Int {
  junction.movements[clearance.from].warning + clearance.seconds
}
