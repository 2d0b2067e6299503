// A model of the lights: a controller that steps through the stages a second at a time. It works
// from the junction alone, and calls none of the compiler's code.
import ./junction { Junction, Stage }
import ./timetable { Light }

// Returns the lights in each second, from when the first stage is all green. Returns none if stages
// of these lengths would cut a minimum green short.
pub fn run_controller(junction: Junction, lengths: [Int]) -> List<List<Light>>? {
  (seconds, origin) = try run_laps(junction, lengths)
  with_red_amber(junction, seconds[origin..] + seconds[..origin])
}

// Pencils red-amber into a finished cycle, just before each second in which a movement turns green.
pub fn with_red_amber(junction: Junction, seconds: [List<Light>]) -> List<List<Light>> {
  var penciled = copy seconds
  for m, movement in junction.movements {
    for second, lights in seconds {
      was_green = seconds[(second - 1).floor_mod(seconds.size)][m] == :green
      if was_green or lights[m] != :green { continue }
      for earlier in second - movement.red_amber..second {
        penciled[earlier.floor_mod(seconds.size)][m] = :red_amber
      }
    }
  }

  penciled
}

// Returns the lights from the end of the last stage, and how long the first takes to be all green.
pub fn run_laps(junction: Junction, lengths: [Int]) -> (List<List<Light>>, Int)? {
  count = junction.movements.size
  var green_for = List.filled(count, 0), stopped_for = List.filled(count, 1000)
  var seconds = List<List<Light>>(), origin = 0

  // The first lap starts from a junction that's all red, so it isn't judged.
  for lap in 0..3 {
    for index, stage in junction.stages {
      var all_green_for = 0
      for seconds_left in reverse 1..=lengths[index] {
        for m, movement in junction.movements {
          is_ending = green_for[m] > 0 and not may_show(stage, m, seconds_left)
          if is_ending and lap > 0 and green_for[m] < movement.min_green { return none }

          if is_ending { green_for[m] = 0 }
        }

        lights = List.filled_by(count, m => {
          if may_show(stage, m, seconds_left)
              and (green_for[m] > 0 or may_start(junction, stopped_for, m)) {
            Light.green
          } else if stopped_for[m] < junction.movements[m].warning {
            Light.warning
          } else {
            Light.red
          }
        })

        for m, light in lights {
          if light == :green { green_for[m] += 1 }
          stopped_for[m] = if light == :green { 0 } else { stopped_for[m] + 1 }
        }

        if stage.movements.all(m => lights[m] == :green) { all_green_for += 1 }
        if lap == 2 and index == 0 and all_green_for == 0 { origin += 1 }
        if lap == 2 { seconds.push(lights) }
      }

      if lap > 0 and all_green_for < stage.min_green { return none }
    }
  }

  (seconds, origin)
}

// Whether a stage that has this long to run still lets a movement be green.
fn may_show(stage: Stage, m: Int, seconds_left: Int) -> Bool {
  has_ended = stage.early_ends.get(m) is some(early) and seconds_left <= early.seconds
  stage.movements.has(m) and not has_ended
}

fn may_start(junction: Junction, stopped_for: [Int], m: Int) -> Bool {
  movement = junction.movements[m]
  stopped_for[m] > movement.warning + movement.red_amber and junction.clearances.all(c => {
    c.to != m or stopped_for[c.from] >= junction.movements[c.from].warning + c.seconds
  })
}
