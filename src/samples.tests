// Draws random junctions for the other modules' tests.
import random
import ./early_ends
import ./junction { Clearance, EarlyEnd, Junction, Kind, Movement, Stage }
import ./plan { Plan }
import ./runs

// A description, and the junction that it's meant to describe. The two are written side by side,
// without the reader's help.
pub data Sample { text: Text, junction: Junction }

// The junction is valid apart from its cycle of 1 s, and no time in it is above `longest`.
pub fn draw(
  seed: u32,
  most_stages: Int,
  most_movements: Int,
  longest: Int,
  may_end_early: Bool = false,
  may_show_red_amber: Bool = false,
) -> Sample {
  var writer = Writer { rng: random.new(seed), longest }
  _ = writer.write("cycle 1")

  movement_count = 1 + writer.rng.below(most_movements)
  stage_count = 1 + writer.rng.below(most_stages)
  var allowed = List.filled_by(stage_count, _ => Set.of([writer.rng.below(movement_count)]))
  var movements = List<Movement>(), clearances = List<Clearance>()
  for m in 0..movement_count {
    movements.push(writer.movement(m, may_show_red_amber))
    for _ in 0..=writer.rng.below(2) { allowed[writer.rng.below(stage_count)].add(m) }
    for other in 0..m {
      share_stage = allowed.any(stage => stage.has(m) and stage.has(other))
      if not share_stage and writer.rng.below(3) > 0 {
        clearances.append(writer.conflict(m, other))
      }
    }
  }

  weighted = writer.rng.below(stage_count)
  stages = List.filled_by(stage_count, index => {
    writer.stage(index, allowed[index], least_weight: if index == weighted { 1 } else { 0 })
  })

  var junction = Junction { cycle: 1, movements, clearances, stages }
  if may_end_early { writer.early_ends(edit junction) }
  Sample { text: writer.lines.join("\n"), junction }
}

// Runs the test four times: with and without early ends, and with and without red-amber. Calls in a
// loop would multiply, so there choose the two switches once and call `draw`.
pub fn draw_each_kind(seed: u32, most_stages: Int, most_movements: Int, longest: Int) -> Sample {
  draw(
    seed,
    most_stages,
    most_movements,
    longest,
    may_end_early: each(false, true),
    may_show_red_amber: each(false, true),
  )
}

type Writer { rng: random.Rng, longest: Int, lines: List<Text> = [] }

// Adds a statement, sometimes after a line that says nothing, and returns its line number.
fn Writer.write(edit self, statement: Str) -> Int {
  match @rng.below(8) {
    0 => @lines.push("")
    1 => @lines.push("# cycle 99")
    else => {}
  }

  @lines.push(statement)
  @lines.size
}

fn Writer.movement(edit self, index: Int, may_show_red_amber: Bool) -> Movement {
  kind = Kind.all[@rng.below(Kind.all.size)]
  min_green = 1 + @rng.below(@longest)
  warning = @rng.below(@longest)
  has_setting = may_show_red_amber and kind == :vehicle and @rng.below(4) > 0
  red_amber = if has_setting { @rng.below(@longest + 1) } else { 0 }
  setting = if has_setting { " red-amber {red_amber}" } else { "" }
  line = @write("{kind.name} m{index} min-green {min_green} warning {warning}{setting}")
  Movement { name: "m{index}", kind, min_green, warning, line, red_amber }
}

fn Writer.conflict(edit self, a: Size, b: Size) -> List<Clearance> {
  there = @rng.below(@longest)
  is_two_way = @rng.below(4) == 0
  back = if is_two_way { there } else { @rng.below(@longest) }
  line = @write("clearance m{a} {if is_two_way { "<->" } else { "->" }} m{b} {there}")
  back_line = if is_two_way { line } else { @write("clearance m{b} -> m{a} {back}") }
  [
    Clearance { from: a, to: b, seconds: there, line },
    Clearance { from: b, to: a, seconds: back, line: back_line },
  ]
}

fn Writer.stage(edit self, index: Int, movements: Set<Int>, least_weight: Int) -> Stage {
  weight = least_weight + @rng.below(3)

  // Most stages may be brief, so that clearances and greens reach across them.
  min_green = 1 + @rng.below(if @rng.below(3) == 0 { @longest } else { 2 })
  names = movements.map(m => "m{m}").join(" ")
  line = @write("stage s{index} weight {weight} min-green {min_green}: {names}")
  Stage { name: "s{index}", movements, min_green, weight, line }
}

// Ends most of the greens early that can be, with the lines in any order.
fn Writer.early_ends(edit self, edit junction: Junction) {
  var stopping = List<(Int, Int)>()
  for index, stage in junction.stages {
    next = junction.stages[(index + 1) % junction.stages.size]
    for m in stage.movements.difference(next.movements) { stopping.push((index, m)) }
  }

  @rng.shuffle(edit stopping)
  for (index, m) in stopping {
    edit stage = junction.stages[index]
    if stage.early_ends.size == stage.movements.size - 1 or @rng.below(4) == 0 { continue }
    is_worked_out = @rng.below(2) == 0
    seconds = 1 + @rng.below(@longest)
    line = @write("early m{m} in s{index}{if is_worked_out { "" } else { " by {seconds}" }}")
    stage.early_ends[m] = EarlyEnd { seconds, is_worked_out, line }
  }

  early_ends.work_out(edit junction)
}

// Returns the junction with a cycle that has this many seconds to spare.
pub fn with_spare(junction: Junction, spare: Int) -> Junction {
  Junction { ..junction, cycle: least_cycle(junction) + spare }
}

pub fn least_cycle(junction: Junction) -> Int {
  _ = plan_of(Junction { ..junction, cycle: 1 }) catch too_short { return too_short.least_cycle }

  1
}

pub fn plan_of(junction: Junction) -> Plan { plan.make(junction, runs.find(junction)) }
