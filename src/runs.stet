// Finds each unbroken green, and what it waits for before it begins.
//
// When a stage ends, so does the green of each of its movements that the next stage doesn't allow,
// or a fixed time before that if it ends early. The next stage's movements turn green one by one,
// each as soon as it may. So the stages' ends decide every light, and they're all that has to be
// chosen.
import ./junction { Junction }
import ./needs { Need }

// A green can't begin until these needs have passed, one after another, since stage `after` ended.
pub data Wait { after: Size, needs: List<Need> }

pub fn Wait.seconds(self, junction: Junction) -> Int { @needs.sum(need => need.seconds(junction)) }

fn Wait.is_worked_out(self, junction: Junction) -> Bool {
  @needs is [:early_end_backward(stage, movement), ..]
    and junction.stages[stage].early_ends[movement].is_worked_out
}

// One unbroken green, from stage `first` to the end of stage `last`, which may be in the next
// cycle.
pub data Run { movement: Size, first: Size, last: Size, waits: List<Wait> }

// When one of the run's waits is over, if the stages end at these times.
pub fn Run.end_of_wait(self, wait: Wait, junction: Junction, ends: [Int]) -> Int {
  ends[wait.after] + wait.seconds(junction) - if wait.after < @first { 0 } else { junction.cycle }
}

// A green begins as soon as all its waits are over.
pub fn Run.start(self, junction: Junction, ends: [Int]) -> Int {
  claim every wait in @waits { @end_of_wait(wait, junction, ends) <= result }
  claim any wait in @waits { @end_of_wait(wait, junction, ends) == result }

  @waits.map(wait => @end_of_wait(wait, junction, ends)).max()
    else panic("a green waits for the end of the stage before it")
}

// A movement that every stage allows has no runs, since its green never begins or ends.
pub fn find(junction: Junction) -> List<Run> {
  var found = List<Run>()
  for first, stage in junction.stages {
    previous = junction.stage_before(first)
    for movement in stage.movements {
      if junction.stages[previous].allows(movement) { continue }
      var last = first
      while junction.stages[junction.stage_after(last)].allows(movement) {
        last = junction.stage_after(last)
      }

      found.push(Run { movement, first, last, waits: waits(junction, movement, first) })
    }
  }

  found
}

// Returns all that a movement waits for before it turns green for stage `first`. A conflicting
// movement may have ended several stages ago, and still be clearing if those were short.
fn waits(junction: Junction, movement: Size, first: Size) -> List<Wait> {
  var found: List<Wait> = [Wait { after: junction.stage_before(first), needs: [] }]
  for index, clearance in junction.clearances {
    if clearance.to != movement { continue }
    found.push(wait_for(junction, clearance.from, :clearance(index), before: first))
  }

  // Red-amber runs alongside the other waits, and only has to follow the movement's own red.
  var own = wait_for(junction, movement, :red(movement), before: first)
  if junction.movements[movement].red_amber > 0 { own.needs.push(:red_amber(movement)) }
  found.push(own)

  // The first of equal waits gets the blame. One that was worked out to match another mustn't.
  found.sort_by(wait => wait.is_worked_out(junction))
  found
}

// Returns the wait for a movement's latest warning, and for the red that has to follow it.
fn wait_for(junction: Junction, leaving: Size, red: Need, before: Size) -> Wait {
  after = latest_stage(junction, leaving, before)
  var needs: List<Need> = [:warning(leaving), red]
  if junction.stages[after].early_ends.has(leaving) {
    needs.insert(0, :early_end_backward(after, leaving))
  }

  Wait { after, needs }
}

fn latest_stage(junction: Junction, movement: Size, before: Size) -> Size {
  earlier = junction.stages[..before].find_last_where(stage => stage.allows(movement))
  earlier
    else junction.stages.find_last_where(stage => stage.allows(movement))
    else panic("some stage allows each movement")
}
