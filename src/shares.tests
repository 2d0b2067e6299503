// Tests which stages get the needed seconds. After the builder of their junctions come worked
// examples, rules that need no model, the exact model, and checks of what that model takes on
// trust.
import random
import ./controller_model { run_controller }
import ./description
import ./samples { plan_of }
import ./share_model

// A stage with a movement of its own. If it has a clearance, that movement waits for the warning of
// the one in the stage before, and then for the clearance.
type OwnTimes {
  weight: Int,
  warning: Int = 0,
  clearance: Int? = none,
  min_green: Int = 1,
  stage_green: Int = 1,
}

type Cause = shared_green | long_clearance

// A requirement that some stages in a row last `extra` seconds more than they need by themselves.
type Across { stages: List<Int>, extra: Int, cause: Cause = :shared_green }

// Stages of these weights, which each need one second by themselves.
fn brief_stages(weights: [Int]) -> List<OwnTimes> { weights.map(weight => OwnTimes { weight }) }

fn needs_by_itself(stages: [OwnTimes], stage: Int) -> Int {
  times = stages[stage]
  previous = stages[(stage - 1).floor_mod(stages.size)]
  wait = if times.clearance is some(clearance) { previous.warning + clearance } else { 0 }
  wait + max(times.min_green, times.stage_green)
}

fn junction_of(stages: [OwnTimes], required: [Across]) -> Junction {
  var text = "cycle 999999999\n"
  var allowed = List.filled_by(stages.size, stage => "own{stage}")
  for stage, times in stages {
    text.add("vehicle own{stage} min-green {times.min_green} warning {times.warning}\n")
  }

  for at, across in required {
    seconds = across.stages.sum(stage => needs_by_itself(stages, stage)) + across.extra
    match across.cause {
      :shared_green => {
        text.add("vehicle shared{at} min-green {seconds} warning 0\n")
        for stage in across.stages { allowed[stage].add(" shared{at}") }
      }
      :long_clearance => {
        last = across.stages[across.stages.size - 1]
        text.add("vehicle leaving{at} min-green 1 warning 0\n")
        text.add("vehicle entering{at} min-green 1 warning 0\n")
        text.add("clearance leaving{at} -> entering{at} {seconds - stages[last].stage_green}\n")
        text.add("clearance entering{at} -> leaving{at} 0\n")
        allowed[(across.stages[0] - 1).floor_mod(stages.size)].add(" leaving{at}")
        allowed[last].add(" entering{at}")
      }
    }
  }

  for stage, times in stages {
    if times.clearance is some(clearance) {
      previous = (stage - 1).floor_mod(stages.size)
      text.add("clearance own{previous} -> own{stage} {clearance}\n")
      text.add("clearance own{stage} -> own{previous} 0\n")
    }

    text.add(
      "stage s{stage} weight {times.weight} min-green {times.stage_green}: {allowed[stage]}\n"
    )
  }

  description.read(text)
}

fn draw_times(edit rng: random.Rng, longest: Int) -> List<OwnTimes> {
  stage_count = 3 + rng.below(5)
  weighted = rng.below(stage_count)
  List.filled_by(stage_count, stage => OwnTimes {
    weight: rng.below(5) + if stage == weighted { 1 } else { 0 },
    warning: rng.below(longest),
    clearance: rng.below(longest),
    min_green: 1 + rng.below(longest),
    stage_green: 1 + rng.below(longest),
  })
}

// The greens may be apart, overlap or lie inside one another.
fn draw_greens(edit rng: random.Rng, stage_count: Int, longest: Int) -> List<Across> {
  List.filled_by(1 + rng.below(stage_count), _ => {
    first = rng.below(stage_count)
    count = 2 + rng.below(min(3, stage_count - 2))
    stages = List.filled_by(count, offset => (first + offset) % stage_count)
    Across { stages, extra: rng.below(longest) }
  })
}

// These examples were worked out by hand.

// The road needs 5 seconds to clear and 10 of green, whatever the minimum of its stage.
fn needed_for_stage_minimum(min_green: Int) -> List<Int> {
  junction = description.read("""
    cycle 999999999
    vehicle road min-green 10 warning 3
    pedestrian walk min-green 7 warning 4
    clearance road <-> walk 1
    stage cross: walk
    stage drive min-green {min_green}: road
    """)

  plan_of(junction).needed
}

test needed_for_stage_minimum {
  10          => [11, 15]
  11          => [11, 16]
  45          => [11, 50]
  900_000_000 => [11, 900_000_005]
}

// The first two stages need 2 seconds by themselves, and 42 together.
fn needed_for_shared_green(first_weight: Int, second_weight: Int) -> List<Int> {
  junction = description.read("""
    cycle 90
    vehicle main min-green 42 warning 0
    vehicle side min-green 10 warning 0
    stage one weight {first_weight}: main
    stage two weight {second_weight}: main
    stage three weight 50: side
    """)

  plan_of(junction).needed
}

test needed_for_shared_green {
  1, 1 => [21, 21, 10]
  3, 1 => [31, 11, 10]
  0, 1 => [1, 41, 10]
  0, 0 => [21, 21, 10]
}

test "a shared green and a long clearance each follow their own stages' weights" {
  junction = description.read("""
    cycle 200
    vehicle main min-green 10 warning 0
    pedestrian walk min-green 1 warning 0
    vehicle filler min-green 1 warning 0
    vehicle side min-green 1 warning 0
    clearance walk -> side 62
    clearance side -> walk 0
    stage one weight 1: main
    stage two weight 3: main
    stage three weight 7: walk
    stage four weight 4: filler
    stage five weight 2: filler
    stage six weight 0: side
    """)

  expect plan_of(junction).needed == [3, 7, 1, 41, 21, 1]
}

test "two stages that are alike share a green alike, whatever the stages between them need" {
  junction = description.read("""
    cycle 60
    vehicle main min-green 6 warning 0
    vehicle a min-green 3 warning 0
    vehicle b min-green 3 warning 0
    vehicle c min-green 3 warning 0
    stage first: main
    stage a1: a
    stage a2: a
    stage b1: b
    stage b2: b
    stage c1: c
    stage c2: c
    stage last: main
    """)

  expect plan_of(junction).needed == [3, 2, 1, 2, 1, 2, 1, 3]
}

// Dividing all three seconds among the four stages would give one to the first.
test "a green that just fits around two others leaves each with its own division" {
  inner = [Across { stages: [0, 1], extra: 2 }, Across { stages: [2, 3], extra: 1 }]
  outer = Across { stages: [0, 1, 2, 3], extra: 3 }
  junction = junction_of(brief_stages([1, 4, 1, 3, 1]), [inner[0], inner[1], outer])
  expect plan_of(junction).needed == [1, 3, 1, 2, 1]
}

// The first three stages have a third of a second each, and the next two have half of one each.
test "stages of weight 0 get the odd seconds if their remainders are the largest" {
  greens = [Across { stages: [0, 1, 2, 3, 4], extra: 2 }, Across { stages: [3, 4], extra: 1 }]
  expect plan_of(junction_of(brief_stages([1, 1, 1, 0, 0, 1]), greens)).needed == [1, 1, 1, 2, 2, 1]
}

// These rules give the answer for one requirement, or compare the answers for two junctions.

// Expects just the extra seconds to be divided, by the weights of just the stages that they span.
fn expect_divided_by_weight(stages: [OwnTimes], across: Across) {
  needed = plan_of(junction_of(stages, [across])).needed
  further = List.filled_by(stages.size, stage => needed[stage] - needs_by_itself(stages, stage))
  expect further.sum() == across.extra

  // Stages of weight 0 share alike, if they're all that there is.
  are_all_zero = across.stages.all(stage => stages[stage].weight == 0)
  asked = List.filled_by(stages.size, stage => {
    if not across.stages.has(stage) { 0 } else if are_all_zero { 1 } else { stages[stage].weight }
  })

  for stage, seconds in further {
    expect (seconds * asked.sum() - across.extra * asked[stage]).abs() < asked.sum()
  }
}

type SmallWeight = Int where 0 <= it <= 9
type SixStages = Int where 0 <= it < 6

test "a shared green follows its own stages' weights, wherever in the cycle they are" (
  drawn: [SmallWeight; 6],
  weighted: SixStages,
  extra: u8,
) {
  weights = List.filled_by(6, stage => drawn[stage] + if stage == weighted { 1 } else { 0 })
  for first in 0..6 {
    for count in 2..6 {
      shared = List.filled_by(count, offset => (first + offset) % 6)
      expect_divided_by_weight(brief_stages(weights), Across { stages: shared, extra })
    }
  }
}

test "stages with unequal needs of their own divide just the further seconds" (seed: u32) {
  var rng = random.new(seed)
  cause = each(Cause.all)
  longest = each(4, 30, 10_000_000)
  stages = draw_times(edit rng, longest)
  for first in 0..stages.size {
    span = List.filled_by(2 + rng.below(stages.size - 2), offset => (first + offset) % stages.size)
    expect_divided_by_weight(stages, Across { stages: span, extra: rng.below(3 * longest), cause })
  }
}

test "a shared green is divided as if it were alone, when no other has its stages" (seed: u32) {
  var rng = random.new(seed)
  heaviest = each(1, 10, 1000)
  longest = each(30, 10_000_000)
  stage_count = 4 + rng.below(12)
  var weights = List.filled_by(stage_count, _ => rng.below(1 + rng.below(heaviest + 1)))
  weights[rng.below(stage_count)] = heaviest

  var greens = List<Across>()
  for green in draw_greens(edit rng, stage_count, longest) {
    is_apart = greens.all(kept => kept.stages.all(stage => not green.stages.has(stage)))
    if is_apart { greens.push(green) }
  }

  together = plan_of(junction_of(brief_stages(weights), greens)).needed
  for green in greens {
    alone = plan_of(junction_of(brief_stages(weights), [green])).needed
    expect green.stages.map(stage => together[stage]) == green.stages.map(stage => alone[stage])
  }
}

test "overlapping greens are divided alike, whatever the stages need by themselves" (seed: u32) {
  var rng = random.new(seed)
  heaviest = each(1, 10)
  longest = each(4, 30, 10_000_000)
  stage_count = 3 + rng.below(10)
  var weights = List.filled_by(stage_count, _ => rng.below(heaviest + 1))
  weights[rng.below(stage_count)] = heaviest
  greens = draw_greens(edit rng, stage_count, longest)

  stages = weights.map(weight => OwnTimes { weight, min_green: 1 + rng.below(longest) })
  further = plan_of(junction_of(brief_stages(weights), greens)).needed.map(length => length - 1)
  expect plan_of(junction_of(stages, greens)).needed
    == List.filled_by(stage_count, stage => stages[stage].min_green + further[stage])
}

// The model in share_model.tests gives the answer for any junction, down to its odd seconds.

// Draws junctions with many overlapping greens, and others with every kind of requirement.
fn overlapping_junctions(seed: u32) -> List<Junction> {
  var rng = random.new(seed), drawn = List<Junction>()
  for variant in 0..10 {
    heaviest = [3, 3, 10, 999_999_999][variant % 4]
    longest = [30, 30, 4, 30, 10_000_000][variant % 5]
    stage_count = 4 + rng.below(7)
    var weights = List.filled_by(stage_count, _ => rng.below(heaviest))
    weights[rng.below(stage_count)] = 1 + rng.below(9)
    stages = weights.map(weight => OwnTimes { weight, min_green: 1 + rng.below(9) })
    drawn.push(junction_of(stages, draw_greens(edit rng, stage_count, longest)))

    sample = samples.draw(
      seed +% u32(variant),
      most_stages: 7,
      most_movements: 6,
      longest: 30,
      may_end_early: variant % 2 == 0,
      may_show_red_amber: variant % 3 == 0,
    )
    drawn.push(samples.with_spare(sample.junction, variant))
  }

  drawn
}

test "each stage's needed seconds are less than a second from its exact share" (seed: u32) {
  for junction in overlapping_junctions(seed) {
    exact = share_model.exact_shares(junction)
    for stage, needed in plan_of(junction).needed { expect exact.seconds_off(stage, needed) == 0 }
  }
}

test "odd needed seconds go to the largest remainders where they fit" (seed: u32) {
  for junction in overlapping_junctions(seed) {
    expect share_model.exact_shares(junction).rounded() == plan_of(junction).needed
  }
}

// That model takes its gaps from requirements.stet, and grows the stages by the same rule as
// shares.stet. So it would agree with a gap that's too long, or with a rule that's unfair. These
// three tests catch both, since they ask the junction itself whether a stage that's ahead could
// hand seconds to another. They use the model only to say how many seconds rounding could explain.

// Whether a stage has a whole second more than its share of what it and another were given.
fn is_ahead(stage: Int, other: Int, needed: [Int], weights: [Int]) -> Bool {
  both = [stage, other]
  asked = both.map(at => if both.all(either => weights[either] == 0) { 1 } else { weights[at] })
  given = both.map(at => needed[at] - 1)
  (given[0] - 1) * asked.sum() >= given.sum() * asked[0]
}

// Here the minimum greens that the junction was built from judge, so the times can be large.
test "odd seconds apart, a stage is only ahead of another if a green needs it to be" (seed: u32) {
  var rng = random.new(seed)
  heaviest = each(1, 3, 1000)
  longest = each(4, 30, 10_000_000)
  stage_count = 3 + rng.below(10)
  var weights = List.filled_by(stage_count, _ => rng.below(heaviest + 1))
  weights[rng.below(stage_count)] = heaviest
  greens = draw_greens(edit rng, stage_count, longest)

  junction = junction_of(brief_stages(weights), greens)
  needed = plan_of(junction).needed
  seconds = share_model.exact_shares(junction).beyond_rounding(needed)
  for stage in 0..stage_count {
    for other in 0..stage_count {
      if not is_ahead(stage, other, needed, weights) { continue }
      var moved = copy needed
      moved[stage] -= seconds
      moved[other] += seconds
      expect greens.any(green => green.stages.sum(at => moved[at] - 1) < green.extra)
    }
  }
}

// Here the controller judges, so every kind of requirement is tried.
test "odd seconds apart, a stage of weight 0 has none that a weighted one could take" (seed: u32) {
  drawn = samples.draw_each_kind(seed, most_stages: 7, most_movements: 8, longest: 15).junction
  junction = samples.with_spare(drawn, 0)
  lengths = plan_of(junction).needed
  seconds = share_model.exact_shares(junction).beyond_rounding(lengths)
  for from, giver in junction.stages {
    for to, taker in junction.stages {
      if giver.weight > 0 or taker.weight == 0 { continue }
      var moved = copy lengths
      moved[from] -= seconds
      moved[to] += seconds
      expect run_controller(junction, moved) is none
    }
  }
}

// The least length that works for a stage, when all the others are long enough for any requirement.
fn least_working_length(junction: Junction, stage: Int, ample: Int) -> Int {
  var lengths = List.filled(junction.stages.size, ample)
  lengths[stage] = 1
  while run_controller(junction, lengths) is none { lengths[stage] += 1 }
  lengths[stage]
}

// Here the controller also finds what each stage needs by itself. The shared greens and the
// clearances overlap in any way.
test "beyond its own needs and odd seconds, a stage is only ahead if it must be" (seed: u32) {
  longest = 6
  drawn = samples.draw_each_kind(seed, most_stages: 6, most_movements: 5, longest: longest).junction
  junction = samples.with_spare(drawn, 0)
  needed = plan_of(junction).needed
  seconds = share_model.exact_shares(junction).beyond_rounding(needed)
  further = List.filled_by(needed.size, stage => {
    needed[stage] - least_working_length(junction, stage, ample: 5 * longest)
  })

  for from, giver in junction.stages {
    for to, taker in junction.stages {
      // Two stages of weight 0 share alike.
      asked = if giver.weight + taker.weight == 0 { [1, 1] } else { [giver.weight, taker.weight] }
      if (further[from] - 1) * asked.sum() < (further[from] + further[to]) * asked[0] { continue }
      var moved = copy needed
      moved[from] -= seconds
      moved[to] += seconds
      expect run_controller(junction, moved) is none
    }
  }
}
