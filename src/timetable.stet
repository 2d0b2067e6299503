// Lays out the lights for one cycle, given the length of each stage.
import ./junction { Junction }
import ./ring
import ./runs { Run }

pub type Light = green | warning | red | red_amber

// The seconds from `start` up to but not including `end`, in which no light changes.
pub data Interval {
  start: Int,
  end: Int,
  stage: Size,
  is_change: Bool,      // true while some movement of `stage` is still waiting for its green
  lights: List<Light>,  // one for each movement
}

pub fn Interval.shows(self, movement: Int, light: Light) -> Bool { @lights.get(movement) == light }

// Whether a movement's light holds its traffic back, which is what a clearance asks for.
pub fn Interval.stops(self, movement: Int) -> Bool {
  claim result == (@shows(movement, :red) or @shows(movement, :red_amber))

  @lights.get(movement) is some(:red | :red_amber)
}

// Second 0 is the first in which all of the first stage's movements are green.
pub fn lay_out(junction: Junction, runs: [Run], lengths: [Int]) -> List<Interval> {
  require lengths.size == junction.stages.size, lengths.sum() == junction.cycle

  layout = Layout.new(junction, runs, lengths)
  origin = layout.stages[0].all_green

  var starts = layout.moments().map(moment => layout.since(origin, moment)).sorted()
  starts.dedup()

  List.filled_by(starts.size, index => {
    moment = (origin + starts[index]) % junction.cycle
    stage = layout.stages.partition_point(times => times.end <= moment)
    Interval {
      start: starts[index],
      end: if index + 1 < starts.size { starts[index + 1] } else { junction.cycle },
      stage,
      is_change: moment < layout.stages[stage].all_green,
      lights: layout.greens.map(greens => layout.light(greens, moment)),
    }
  })
}

// The times here are counted from the end of the last stage.
type Layout {
  cycle: Int,
  stages: List<StageTimes>,
  greens: List<List<Green>>,  // for each movement, and empty if it's always green
}

type StageTimes { all_green: Int, end: Int }
type Green { start: Int, seconds: Int, warning: Int, red_amber: Int }

fn Layout.new(junction: Junction, runs: [Run], lengths: [Int]) -> Layout {
  ends = ring.ends_of(lengths)
  stages = List.filled_by(ends.size, stage => {
    StageTimes { all_green: ends[stage] - lengths[stage], end: ends[stage] }
  })

  greens = List.filled(junction.movements.size, List<Green>())
  var layout = Layout { cycle: junction.cycle, stages, greens }
  for run in runs { layout.add(junction, run, run.start(junction, ends)) }
  layout
}

fn Layout.add(edit self, junction: Junction, run: Run, start: Int) {
  @stages[run.first].all_green = max(@stages[run.first].all_green, start)
  end = @stages[run.last].end - junction.stages[run.last].early_seconds(run.movement)
  seconds = @since(start, end)
  warning = junction.movements[run.movement].warning
  red_amber = junction.movements[run.movement].red_amber
  @greens[run.movement].push(Green { start, seconds, warning, red_amber })
}

// Returns the seconds from one moment until the cycle next reaches another.
fn Layout.since(self, from: Int, to: Int) -> Int { (to - from).floor_mod(@cycle) }

// Returns each moment at which a stage or a light changes.
fn Layout.moments(self) -> List<Int> {
  var moments = @stages.map(times => times.end)
  for greens in @greens {
    for green in greens {
      moments.push(green.start - green.red_amber)
      moments.push(green.start)
      moments.push(green.start + green.seconds)
      moments.push(green.start + green.seconds + green.warning)
    }
  }

  moments
}

fn Layout.light(self, greens: [Green], moment: Int) -> Light {
  if greens.is_empty() { return :green }
  for green in greens {
    elapsed = @since(green.start, moment)
    if elapsed < green.seconds { return :green }
    if elapsed < green.seconds + green.warning { return :warning }
    if elapsed >= @cycle - green.red_amber { return :red_amber }
  }

  :red
}
