// Turns a junction's minimum greens, warnings and clearances into gaps between the ends of stages.
//
// When a stage ends, so does the green of each of its movements that the next stage doesn't allow,
// or a fixed time before that if it ends early. The next stage's movements turn green one by one,
// each as soon as it may. So the stages' ends decide every light, and they're all that has to be
// chosen.
import ./junction { Junction }
import ./ring { Gap }

// One time that has to pass. Each case holds positions in the Junction's lists.
pub type Need =
  | warning(movement: Size)
  | red(movement: Size)  // between a movement's warning and its own next red-amber or green
  | red_amber(movement: Size)
  | clearance(clearance: Size)
  | min_green(movement: Size)
  | stage_green(stage: Size)
  | early_end(stage: Size, movement: Size)           // from a green's end to its stage's end
  | early_end_backward(stage: Size, movement: Size)  // from the stage's end back to the green's

const min_red = 1

pub fn Need.seconds(self, junction: Junction) -> Int {
  match self {
    :warning(movement) => junction.movements[movement].warning
    :red(_) => min_red
    :red_amber(movement) => junction.movements[movement].red_amber
    :clearance(clearance) => junction.clearances[clearance].seconds
    :min_green(movement) => junction.movements[movement].min_green
    :stage_green(stage) => junction.stages[stage].min_green
    :early_end(stage, movement) => junction.stages[stage].early_seconds(movement)
    :early_end_backward(stage, movement) => -junction.stages[stage].early_seconds(movement)
  }
}

// A green can't begin until these needs have passed, one after another, since stage `after` ended.
pub data Wait { after: Size, needs: List<Need> }

pub fn Wait.seconds(self, junction: Junction) -> Int { @needs.sum(need => need.seconds(junction)) }

fn Wait.is_worked_out(self, junction: Junction) -> Bool {
  @needs is [:early_end_backward(stage, movement), ..]
    and junction.stages[stage].early_ends[movement].is_worked_out
}

// One unbroken green, from stage `first` to the end of stage `last`, which may be in the next
// cycle.
pub data Run { movement: Size, first: Size, last: Size, waits: List<Wait> }

// When one of the run's waits is over, if the stages end at these times.
pub fn Run.end_of_wait(self, wait: Wait, junction: Junction, ends: [Int]) -> Int {
  ends[wait.after] + wait.seconds(junction) - if wait.after < @first { 0 } else { junction.cycle }
}

// A green begins as soon as all its waits are over.
pub fn Run.start(self, junction: Junction, ends: [Int]) -> Int {
  claim every wait in @waits { @end_of_wait(wait, junction, ends) <= result }
  claim any wait in @waits { @end_of_wait(wait, junction, ends) == result }

  @waits.map(wait => @end_of_wait(wait, junction, ends)).max()
    else panic("a green waits for the end of the stage before it")
}

// A movement that every stage allows has no runs, since its green never begins or ends.
pub fn runs(junction: Junction) -> List<Run> {
  var found = List<Run>()
  for first, stage in junction.stages {
    previous = junction.stage_before(first)
    for movement in stage.movements {
      if junction.stages[previous].allows(movement) { continue }
      var last = first
      while junction.stages[junction.stage_after(last)].allows(movement) {
        last = junction.stage_after(last)
      }

      found.push(Run { movement, first, last, waits: waits(junction, movement, first) })
    }
  }

  found
}

// Returns all that a movement waits for before it turns green for stage `first`. A conflicting
// movement may have ended several stages ago, and still be clearing if those were short.
fn waits(junction: Junction, movement: Size, first: Size) -> List<Wait> {
  var found: List<Wait> = [Wait { after: junction.stage_before(first), needs: [] }]
  for index, clearance in junction.clearances {
    if clearance.to != movement { continue }
    found.push(wait_for(junction, clearance.from, :clearance(index), before: first))
  }

  // Red-amber runs alongside the other waits, and only has to follow the movement's own red.
  var own = wait_for(junction, movement, :red(movement), before: first)
  if junction.movements[movement].red_amber > 0 { own.needs.push(:red_amber(movement)) }
  found.push(own)

  // The first of equal waits gets the blame. One that was worked out to match another mustn't.
  found.sort_by(wait => wait.is_worked_out(junction))
  found
}

// Returns the wait for a movement's latest warning, and for the red that has to follow it.
fn wait_for(junction: Junction, leaving: Size, red: Need, before: Size) -> Wait {
  after = latest_stage(junction, leaving, before)
  var needs: List<Need> = [:warning(leaving), red]
  if junction.stages[after].early_ends.has(leaving) {
    needs.insert(0, :early_end_backward(after, leaving))
  }

  Wait { after, needs }
}

fn latest_stage(junction: Junction, movement: Size, before: Size) -> Size {
  earlier = junction.stages[..before].find_last_where(stage => stage.allows(movement))
  earlier
    else junction.stages.find_last_where(stage => stage.allows(movement))
    else panic("some stage allows each movement")
}

// The needs come one after another, and add up to the gap.
pub data Requirement { gap: Gap, needs: List<Need> }

// Returns the longest requirement between each pair of stages that has any, in order of `gap.to`.
pub fn of(junction: Junction, all_runs: [Run]) -> List<Requirement> {
  var longest = Map<(Size, Size), Requirement>()
  for run in all_runs {
    own_green = movement_minimum(junction, run)
    stage_green = stage_minimum(junction, run.first)
    for wait in run.waits {
      keep_longest(edit longest, then(junction, wait, own_green, run.last))
      keep_longest(edit longest, then(junction, wait, stage_green, run.first))
    }
  }

  // A stage takes its time even if no movement begins in it.
  for stage in 0..junction.stages.size {
    no_wait = Wait { after: junction.stage_before(stage), needs: [] }
    keep_longest(edit longest, then(junction, no_wait, stage_minimum(junction, stage), stage))
  }

  longest.values().sorted_by(requirement => requirement.gap.to)
}

// A movement's minimum green is over by its own early end.
fn movement_minimum(junction: Junction, run: Run) -> List<Need> {
  var needs: List<Need> = [:min_green(run.movement)]
  if junction.stages[run.last].early_ends.has(run.movement) {
    needs.push(:early_end(run.last, run.movement))
  }

  needs
}

// A stage's minimum green is over by its first early end.
fn stage_minimum(junction: Junction, stage: Size) -> List<Need> {
  var needs: List<Need> = [:stage_green(stage)]
  early_ends = junction.stages[stage].early_ends
  if early_ends.keys().min_by(movement => -early_ends[movement].seconds) is some(first) {
    needs.push(:early_end(stage, first))
  }

  needs
}

// Requires a wait, and then a green, before stage `to` ends.
fn then(junction: Junction, wait: Wait, green: [Need], to: Size) -> Requirement {
  seconds = wait.seconds(junction) + green.sum(need => need.seconds(junction))
  Requirement { gap: Gap { from: wait.after, to, seconds }, needs: wait.needs + green }
}

fn keep_longest(edit longest: Map<(Size, Size), Requirement>, take requirement: Requirement) {
  pair = (requirement.gap.from, requirement.gap.to)
  if longest.get(pair) is some(kept) and kept.gap.seconds >= requirement.gap.seconds { return }
  longest[pair] = requirement
}
