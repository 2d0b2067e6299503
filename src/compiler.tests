// Runs the whole compiler on random junctions. Most tests compare it with the controller in
// controller_model.tests, which calls none of the compiler's code.
import ./controller_model { run_controller, run_laps, with_red_amber }
import ./junction { Movement, Stage }
import ./samples
import ./timetable { Light }

// Whether the remaining seconds can be given to the remaining stages in any way that works.
fn any_lengths_work(junction: Junction, chosen: [Int], remaining: Int) -> Bool {
  if chosen.size == junction.stages.size - 1 {
    return remaining > 0 and run_controller(junction, chosen + [remaining]) is not none
  }

  for length in 1..remaining {
    if any_lengths_work(junction, chosen + [length], remaining - length) { return true }
  }

  false
}

fn by_second(table: [Interval]) -> List<List<Light>> {
  table.flat_map(row => List.filled(row.end - row.start, row.lights))
}

test "the table is what a controller would show" (seed: u32, spare: u8) {
  may_end_early = each(false, true)
  may_show_red_amber = each(false, true)
  for variant in 0..10 {
    drawn = samples.draw(
      seed +% u32(variant),
      most_stages: 7,
      most_movements: 8,
      longest: 15,
      may_end_early: may_end_early,
      may_show_red_amber: may_show_red_amber,
    ).junction
    junction = samples.with_spare(drawn, spare % 30 * (variant % 2))
    timing = compile(junction)
    expect timing.plan.needed.sum() == samples.least_cycle(drawn)

    expect run_controller(junction, timing.plan.lengths()) == by_second(timing.table)
  }
}

// Every stage here is longer than any red-amber with its warning, so no green has to wait for one.
test "red-amber that has room only takes the place of red" (seed: u32) {
  longest = 6
  drawn = samples.draw(
    seed,
    most_stages: 6,
    most_movements: 8,
    longest: longest,
    may_end_early: each(false, true),
    may_show_red_amber: true,
  ).junction
  stages = drawn.stages.map(stage => Stage { ..stage, min_green: 2 * longest + 1 })
  junction = samples.with_spare(Junction { ..drawn, stages }, each(0, 7))
  movements = junction.movements.map(movement => Movement { ..movement, red_amber: 0 })
  plain = compile(Junction { ..junction, movements })
  timing = compile(junction)
  expect timing.plan == plain.plan
  expect by_second(timing.table) == with_red_amber(junction, by_second(plain.table))
}

// Returns the greens that a controller shows during one stage and the change into it.
fn greens_during(junction: Junction, lengths: [Int], stage: Int) -> List<List<Bool>> {
  (seconds, _) = run_laps(junction, lengths) else panic("the lengths work")
  start = lengths[..stage].sum()
  seconds[start..start + lengths[stage]].map(lights => lights.map(light => light == :green))
}

// Whether the next stage's movements would turn green any sooner if they didn't wait for this one.
fn holds_up(junction: Junction, lengths: [Int], stage: Int, m: Int) -> Bool {
  next = (stage + 1) % lengths.size
  clearances = junction.clearances.filter(clearance => clearance.from != m)
  greens_during(junction, lengths, next)
    != greens_during(Junction { ..junction, clearances }, lengths, next)
}

test "a worked-out early end holds up nothing, and would with a second less" (seed: u32) {
  longest = 6
  may_show_red_amber = each(false, true)
  for variant in 0..5 {
    drawn = samples.draw(
      seed +% u32(variant),
      most_stages: 4,
      most_movements: 8,
      longest: longest,
      may_end_early: true,
      may_show_red_amber: may_show_red_amber,
    ).junction
    tightest = compile(samples.with_spare(drawn, 0)).plan.lengths()

    // In stages as long as these, nothing from an earlier stage is still clearing.
    ample = List.filled(drawn.stages.size, 5 * longest)
    for index, stage in drawn.stages {
      for m, early in stage.early_ends {
        if not early.is_worked_out { continue }
        expect not holds_up(drawn, tightest, index, m) and not holds_up(drawn, ample, index, m)
        if early.seconds == 0 { continue }
        var later = copy drawn
        later.stages[index].early_ends[m].seconds -= 1
        expect holds_up(later, ample, index, m)
      }
    }
  }
}

fn lengths_between(junction: Junction, ends: [Int]) -> List<Int> {
  List.filled_by(ends.size, stage => {
    ends[stage] - if stage == 0 { ends[ends.size - 1] - junction.cycle } else { ends[stage - 1] }
  })
}

// Returns whether each movement is green in each second, if the stages end at these times. The
// clock stays where it is when the last stage ends late, so that two answers can be compared.
fn greens_for_ends(junction: Junction, ends: [Int]) -> List<List<Bool>>? {
  (seconds, _) = try run_laps(junction, lengths_between(junction, ends))
  List.filled_by(seconds.size, second => {
    seconds[(second - ends[ends.size - 1]).floor_mod(seconds.size)].map(light => light == :green)
  })
}

// Returns each second in which a green begins, with its movement.
fn beginnings(greens: [List<Bool>]) -> List<(Int, Int)> {
  var found = List<(Int, Int)>()
  for second, row in greens {
    for m, is_green in row {
      if is_green and not greens[(second - 1).floor_mod(greens.size)][m] { found.push((second, m)) }
    }
  }

  found
}

// Moves each end into the change after it, a second at a time, until some green would begin later.
fn latest_ends(junction: Junction, divided: [Int]) -> List<Int> {
  greens = greens_for_ends(junction, divided) else panic("the lengths work")
  var ends = copy divided
  for index, stage in junction.stages {
    if stage.weight == 0 { continue }
    next = junction.stages[(index + 1) % ends.size]
    while not next.movements.all(m => greens[ends[index] % junction.cycle][m]) {
      var later = copy ends
      later[index] += 1
      tried = greens_for_ends(junction, later) else break
      if beginnings(tried) != beginnings(greens) { break }
      ends = later
    }
  }

  ends
}

test "each stage with a weight ends as late as it can, and no green loses by it" (seed: u32) {
  may_end_early = each(false, true)
  may_show_red_amber = each(false, true)
  for variant in 0..6 {
    drawn = samples.draw(
      seed +% u32(variant),
      most_stages: 6,
      most_movements: 6,
      longest: 12,
      may_end_early: may_end_early,
      may_show_red_amber: may_show_red_amber,
    ).junction
    junction = samples.with_spare(drawn, variant)
    timing = compile(junction)
    divided = List.filled_by(junction.stages.size, stage => {
      timing.plan.needed[..stage + 1].sum() + timing.plan.spare[..stage + 1].sum()
    })

    ends = latest_ends(junction, divided)
    expect run_controller(junction, lengths_between(junction, ends)) == by_second(timing.table)

    before = greens_for_ends(junction, divided) else panic("the lengths work")
    after = greens_for_ends(junction, ends) else panic("the lengths work")
    for second, row in before {
      for m, was_green in row { expect after[second][m] or not was_green }
    }
  }
}

test "no lengths work in a cycle that's called too short" (seed: u32) {
  junction = samples.draw_each_kind(seed, most_stages: 4, most_movements: 5, longest: 5).junction
  least_cycle = samples.least_cycle(junction)
  expect any_lengths_work(junction, [], least_cycle)
  expect not any_lengths_work(junction, [], least_cycle - 1)
}

test "the requirements that are blamed add up to the least cycle" (seed: u32) {
  junction = samples.draw_each_kind(seed, most_stages: 7, most_movements: 8, longest: 15).junction
  _ = compile(junction) catch too_short {
    chain = too_short.chain
    for at, link in chain { expect link.gap.to == chain[(at + 1) % chain.size].gap.from }
    total = chain.sum(link => link.needs.sum(need => need.seconds(junction)))
    laps = chain.count(link => link.gap.to <= link.gap.from)
    expect total.ceil_div(laps) == too_short.least_cycle
    return
  }
}

// These are too large for the model, so it's the compiler's own checks that judge them. The claims
// say nothing about a run that one of those stops.
test "a large junction gets a table in its least cycle, and none in less" (seed: u32, spare: u16) {
  longest = each(3, 60, 10_000_000)
  drawn =
    samples.draw_each_kind(seed, most_stages: 16, most_movements: 16, longest: longest).junction
  least_cycle = samples.least_cycle(drawn)
  expect compile(Junction { ..drawn, cycle: least_cycle }).plan.spare.all(seconds => seconds == 0)
  expect compile(Junction { ..drawn, cycle: least_cycle + spare }).plan.spare.sum() == spare
  if least_cycle > 1 {
    expect compile(Junction { ..drawn, cycle: least_cycle - 1 }) fails TooShort { .. }
  }
}
