// Checks a finished table against the junction's description, without asking how it was made.
//
// The spec functions state each rule about single seconds. The checks work on whole intervals, so
// they take no longer for a long cycle.
import ./junction { Junction }
import ./timetable { Interval, Light }

// The time from one second of the cycle until the next time that it reaches another.
pub spec fn elapsed(junction: Junction, from: Int, to: Int) -> Int {
  if to >= from { to - from } else { to + junction.cycle - from }
}

// The intervals run from 0 to the end of the cycle, each beginning where the one before ends.
pub spec fn fills_cycle(junction: Junction, table: [Interval]) -> Bool {
  table.size > 0
    and table[0].start == 0
    and table[table.size - 1].end == junction.cycle
    and (every interval in table { 0 <= interval.start < interval.end <= junction.cycle })
    and (every index in 1..table.size { table[index].start == table[index - 1].end })
}

// No green comes during the warning of a conflicting movement, or until the clearance after it.
pub spec fn clearances_hold(junction: Junction, table: [Interval]) -> Bool {
  every clearance in junction.clearances {
    every leaving in table {
      every entering in table {
        if not leaving.stops(clearance.from) and entering.shows(clearance.to, :green) {
          every from in leaving.start..leaving.end {
            every to in entering.start..entering.end {
              elapsed(junction, from, to) > clearance.seconds
            }
          }
        }
      }
    }
  }
}

pub spec fn never_green_together(junction: Junction, table: [Interval]) -> Bool {
  every clearance in junction.clearances {
    every interval in table {
      not (interval.shows(clearance.from, :green) and interval.shows(clearance.to, :green))
    }
  }
}

// A stage's movements are green throughout the change into it if the stage before allows them too.
// They're green throughout the stage, unless they're to end early and the next doesn't allow them.
pub spec fn shared_stay_green(junction: Junction, table: [Interval]) -> Bool {
  every interval in table {
    count = junction.stages.size
    interval.stage < count and every movement in 0..junction.movements.size {
      previous = junction.stages[if interval.stage == 0 { count - 1 } else { interval.stage - 1 }]
      next = junction.stages[if interval.stage + 1 < count { interval.stage + 1 } else { 0 }]
      lasts = next.allows(movement) or not junction.stages[interval.stage].early_ends.has(movement)
      if junction.stages[interval.stage].allows(movement)
          and (if interval.is_change { previous.allows(movement) } else { lasts }) {
        interval.shows(movement, :green)
      }
    }
  }
}

// The seconds from `start`, when all of a stage's movements are green, up to the stage's `end`. The
// change into the next stage comes after them.
pub data Span { start: Int, end: Int }

// The second at which the change that follows a stage is over.
pub spec fn next_start(junction: Junction, spans: [Span], stage: Int) -> Int {
  if stage + 1 < spans.size { spans[stage + 1].start } else { junction.cycle }
}

// Each stage has one span, and they come in order from second 0. A stage's minimum is over by the
// end of its span, and by each of its early ends.
pub spec fn spans_are_in_order(junction: Junction, spans: [Span]) -> Bool {
  spans.size == junction.stages.size
    and spans[0].start == 0
    and (every index, span in spans {
      span.start + junction.stages[index].min_green <= span.end <= junction.cycle
    })
    and (every index, span in spans {
      every _, early in junction.stages[index].early_ends {
        span.start + junction.stages[index].min_green <= span.end - early.seconds
      }
    })
    and (every later in 0..spans.size {
      every earlier in 0..later { spans[earlier].end <= spans[later].start }
    })
}

// Every second has the right greens. This goes by the clock, and doesn't read the intervals'
// labels.
pub spec fn lights_follow_spans(junction: Junction, table: [Interval], spans: [Span]) -> Bool {
  every interval in table {
    every second in interval.start..interval.end {
      every stage in 0..spans.size { has_right_greens(junction, spans, stage, interval, second) }
    }
  }
}

// In a stage's span, exactly its movements are green, each until its early end if it has one and
// doesn't go on into the next stage. In the change that follows, those that the next stage allows
// too stay green, and none is green that the next stage doesn't allow.
pub spec fn has_right_greens(
  junction: Junction,
  spans: [Span],
  stage: Int,
  interval: Interval,
  second: Int,
) -> Bool {
  0 <= stage < spans.size == junction.stages.size and every movement in 0..junction.movements.size {
    is_green = interval.shows(movement, :green)
    is_allowed = junction.stages[stage].allows(movement)
    is_next = junction.stages[if stage + 1 < spans.size { stage + 1 } else { 0 }].allows(movement)
    if spans[stage].start <= second < spans[stage].end {
      green_end = spans[stage].end - junction.stages[stage].early_seconds(movement)
      is_green == (is_allowed and (is_next or second < green_end))
    } else if spans[stage].end <= second < next_start(junction, spans, stage) {
      if is_green { is_next } else { not (is_allowed and is_next) }
    } else {
      true
    }
  }
}

// An interval is within the span of the stage that it names, or the change that leads into it.
pub spec fn labels_follow_spans(junction: Junction, table: [Interval], spans: [Span]) -> Bool {
  every interval in table {
    interval.stage < spans.size
      and if interval.is_change {
        previous = if interval.stage == 0 { spans.size - 1 } else { interval.stage - 1 }
        spans[previous].end <= interval.start
          and interval.end <= next_start(junction, spans, previous)
      } else {
        spans[interval.stage].start <= interval.start and interval.end <= spans[interval.stage].end
      }
  }
}

// The lights run through the stages once each, in order, and the labels say truly which is running.
pub spec fn stages_run_in_order(junction: Junction, table: [Interval]) -> Bool {
  any spans: List<Span> {
    spans_are_in_order(junction, spans)
      and lights_follow_spans(junction, table, spans)
      and labels_follow_spans(junction, table, spans)
  }
}

// The seconds that a table gives to a stage, with the change that leads into it.
pub spec fn length_of(table: [Interval], stage: Int) -> Int {
  table.sum(interval => if interval.stage == stage { interval.end - interval.start } else { 0 })
}

// A movement shows this light in each of the `seconds` that begin at `start`.
pub spec fn shows_for(
  junction: Junction,
  table: [Interval],
  movement: Int,
  light: Light,
  start: Int,
  seconds: Int,
) -> Bool {
  every interval in table {
    every second in interval.start..interval.end {
      if elapsed(junction, start, second) < seconds { interval.shows(movement, light) }
    }
  }
}

// Each green lasts its minimum, and is followed by exactly its warning, and then by red.
pub spec fn greens_are_complete(junction: Junction, table: [Interval]) -> Bool {
  every index, movement in junction.movements {
    every at, before in table {
      after = table[if at + 1 < table.size { at + 1 } else { 0 }]
      match (before.shows(index, :green), after.shows(index, :green)) {
        (false, true) => shows_for(junction, table, index, :green, after.start, movement.min_green)
        (true, false) => {
          red_at = (after.start + movement.warning) % junction.cycle
          shows_for(junction, table, index, :warning, after.start, movement.warning)
            and shows_for(junction, table, index, :red, red_at, 1)
        }
        else => true
      }
    }
  }
}

// A light that isn't green, red or red-amber is a warning, and its green ended no more than the
// movement's warning time before.
pub spec fn warnings_follow_greens(junction: Junction, table: [Interval]) -> Bool {
  every index, movement in junction.movements {
    every interval in table {
      if not interval.shows(index, :green) and not interval.stops(index) {
        interval.shows(index, :warning) and any green in table {
          green.shows(index, :green) and every second in interval.start..interval.end {
            elapsed(junction, green.end - 1, second) <= movement.warning
          }
        }
      }
    }
  }
}

// Each green comes straight after its movement's seconds of red-amber.
pub spec fn greens_follow_red_amber(junction: Junction, table: [Interval]) -> Bool {
  every index, movement in junction.movements {
    every at, before in table {
      after = table[if at + 1 < table.size { at + 1 } else { 0 }]
      if not before.shows(index, :green) and after.shows(index, :green) {
        start = (after.start - movement.red_amber).floor_mod(junction.cycle)
        shows_for(junction, table, index, :red_amber, start, movement.red_amber)
      }
    }
  }
}

// Red-amber only shows when a green is no more than the movement's red-amber time away.
pub spec fn red_amber_leads_to_green(junction: Junction, table: [Interval]) -> Bool {
  every index, movement in junction.movements {
    every interval in table {
      if interval.shows(index, :red_amber) {
        green_is_near(junction, table, index, interval, movement.red_amber)
      }
    }
  }
}

// From each second of an interval, a movement is green within `seconds`.
pub spec fn green_is_near(
  junction: Junction,
  table: [Interval],
  movement: Int,
  interval: Interval,
  seconds: Int,
) -> Bool {
  any green in table {
    green.shows(movement, :green) and every second in interval.start..interval.end {
      elapsed(junction, second, green.start) <= seconds
    }
  }
}

// The rules that can make a cycle too short. A refusal claims that no table could keep them, so the
// fewer there are, the more it says. That's why this leaves out the other rules that `compile`
// claims for a table, such as that there's no stray warning or red-amber.
pub spec fn keeps_rules(junction: Junction, table: [Interval]) -> Bool {
  fills_cycle(junction, table)
    and clearances_hold(junction, table)
    and greens_are_complete(junction, table)
    and greens_follow_red_amber(junction, table)
    and stages_run_in_order(junction, table)
}

pub fn check_cycle(junction: Junction, table: [Interval]) -> Bool {
  claim if result { fills_cycle(junction, table) }
  claim if result {
    table.sum(interval => interval.end - interval.start) == junction.cycle
  }

  var reached = 0
  for index, interval in table {
    invariant reached == if index == 0 { 0 } else { table[index - 1].end }
    invariant 0 <= reached == table[..index].sum(done => done.end - done.start)

    if not (reached == interval.start < interval.end <= junction.cycle) { return false }
    reached = interval.end
  }

  reached == junction.cycle
}

pub fn check_clearances(junction: Junction, table: [Interval]) -> Bool {
  proved require fills_cycle(junction, table)
  claim if result { clearances_hold(junction, table) }
  claim if result { never_green_together(junction, table) }

  junction.clearances.all(clearance => table.all(leaving => {
    blocked = leaving.end - leaving.start + clearance.seconds
    leaving.stops(clearance.from) or table.all(entering => {
      not entering.shows(clearance.to, :green)
        or not overlaps(junction, entering, leaving.start, blocked)
    })
  }))
}

pub fn check_greens(junction: Junction, table: [Interval]) -> Bool {
  proved require fills_cycle(junction, table)
  claim if result { greens_are_complete(junction, table) }
  claim if result { warnings_follow_greens(junction, table) }

  for index, movement in junction.movements {
    for at, before in table {
      after = table[if at + 1 < table.size { at + 1 } else { 0 }]
      is_right = match (before.shows(index, :green), after.shows(index, :green)) {
        (false, true) => holds(junction, table, index, :green, after.start, movement.min_green)
        (true, false) => {
          red_at = (after.start + movement.warning) % junction.cycle
          holds(junction, table, index, :warning, after.start, movement.warning)
            and holds(junction, table, index, :red, red_at, 1)
        }
        else => true
      }

      if not is_right { return false }
    }
  }

  check_warnings(junction, table)
}

fn check_warnings(junction: Junction, table: [Interval]) -> Bool {
  proved require fills_cycle(junction, table)
  claim if result { warnings_follow_greens(junction, table) }

  for index, movement in junction.movements {
    for interval in table {
      if interval.shows(index, :green) or interval.stops(index) { continue }
      follows_green = table.any(green => {
        lap = if green.end <= interval.start { 0 } else { junction.cycle }
        green.shows(index, :green) and interval.end + lap - green.end <= movement.warning
      })

      if not (interval.shows(index, :warning) and follows_green) { return false }
    }
  }

  true
}

pub fn check_red_amber(junction: Junction, table: [Interval]) -> Bool {
  proved require fills_cycle(junction, table)
  claim if result { greens_follow_red_amber(junction, table) }
  claim if result { red_amber_leads_to_green(junction, table) }

  for index, movement in junction.movements {
    seconds = movement.red_amber
    if seconds == 0 { continue }
    for at, before in table {
      after = table[if at + 1 < table.size { at + 1 } else { 0 }]
      if before.shows(index, :green) or not after.shows(index, :green) { continue }
      start = (after.start - seconds).floor_mod(junction.cycle)
      if not holds(junction, table, index, :red_amber, start, seconds) { return false }
    }
  }

  check_stray_red_amber(junction, table)
}

fn check_stray_red_amber(junction: Junction, table: [Interval]) -> Bool {
  proved require fills_cycle(junction, table)
  claim if result { red_amber_leads_to_green(junction, table) }

  for index, movement in junction.movements {
    // Going backward, this is the next green. At the end of the table, it's the cycle's first.
    var next = table.find_where(interval => interval.shows(index, :green)) else 0
    for at, interval in reverse table {
      invariant every done in table[at..] {
        if done.shows(index, :red_amber) {
          green_is_near(junction, table, index, done, movement.red_amber)
        }
      }

      if interval.shows(index, :green) { next = at }
      if not interval.shows(index, :red_amber) { continue }
      green = table[next]
      lap = if interval.end <= green.start { 0 } else { junction.cycle }
      is_near = green.start + lap - interval.start <= movement.red_amber
      if not (green.shows(index, :green) and is_near) { return false }
    }
  }

  true
}

// Whether a movement shows this light throughout the `seconds` that begin at `start`.
fn holds(
  junction: Junction,
  table: [Interval],
  movement: Int,
  light: Light,
  start: Int,
  seconds: Int,
) -> Bool {
  proved require fills_cycle(junction, table), 0 <= start < junction.cycle
  claim if result { shows_for(junction, table, movement, light, start, seconds) }

  table.all(
    interval => interval.shows(movement, light) or not overlaps(junction, interval, start, seconds)
  )
}

pub fn check_stages(junction: Junction, table: [Interval]) -> Bool {
  claim if result { shared_stay_green(junction, table) }
  claim if result { stages_run_in_order(junction, table) }

  if not table.all(interval => interval.stage < junction.stages.size) { return false }

  spans = find_spans(junction, table)
  check_spans(junction, spans)
    and check_labels(junction, table, spans)
    and check_lights(junction, table, spans)
}

// Reads the spans from the labels. They aren't trusted until they've been checked.
fn find_spans(junction: Junction, table: [Interval]) -> List<Span> {
  var spans = List.filled(junction.stages.size, Span { start: junction.cycle, end: 0 })
  for interval in table {
    if interval.is_change { continue }
    edit span = spans[interval.stage]
    span = Span { start: min(span.start, interval.start), end: max(span.end, interval.end) }
  }

  spans
}

fn check_spans(junction: Junction, spans: [Span]) -> Bool {
  claim if result { spans_are_in_order(junction, spans) }

  if spans.size != junction.stages.size or spans[0].start != 0 { return false }

  var reached = 0
  for index, span in spans {
    invariant every earlier in 0..index { spans[earlier].end <= reached }

    if span.start < reached or span.end > junction.cycle { return false }
    stage = junction.stages[index]
    beyond_minimum = span.end - span.start - stage.min_green
    if beyond_minimum < 0 { return false }
    if stage.early_ends.any((_, early) => early.seconds > beyond_minimum) { return false }
    reached = span.end
  }

  true
}

fn check_labels(junction: Junction, table: [Interval], spans: [Span]) -> Bool {
  proved require spans.size == junction.stages.size
  claim if result { labels_follow_spans(junction, table, spans) }

  table.all(interval => {
    span = spans[interval.stage]
    (start, end) = if not interval.is_change {
      (span.start, span.end)
    } else if interval.stage == 0 {
      (spans[spans.size - 1].end, Int(junction.cycle))  // This change ends the table.
    } else {
      (spans[interval.stage - 1].end, span.start)
    }

    start <= interval.start and interval.end <= end
  })
}

// Only a stage's movements are green, each until it's to end. During a change, those that the two
// stages share stay green.
fn check_lights(junction: Junction, table: [Interval], spans: [Span]) -> Bool {
  proved require spans_are_in_order(junction, spans), labels_follow_spans(junction, table, spans)
  claim if result { shared_stay_green(junction, table) }
  claim if result { lights_follow_spans(junction, table, spans) }

  for interval in table {
    stage = junction.stages[interval.stage]
    previous = junction.stages[junction.stage_before(interval.stage)]
    next = junction.stages[junction.stage_after(interval.stage)]
    for movement in 0..junction.movements.size {
      is_green = interval.shows(movement, :green)
      is_right = if not stage.allows(movement) {
        not is_green
      } else if interval.is_change {
        is_green or not previous.allows(movement)
      } else if next.allows(movement) or not stage.early_ends.has(movement) {
        is_green
      } else {
        green_end = spans[interval.stage].end - stage.early_seconds(movement)
        if is_green { interval.end <= green_end } else { green_end <= interval.start }
      }

      if not is_right { return false }
    }
  }

  true
}

pub fn check_lengths(table: [Interval], lengths: [Int]) -> Bool {
  claim if result {
    every stage, length in lengths { length_of(table, stage) == length }
  }

  var found = List.filled(lengths.size, 0)
  for index, interval in table {
    invariant every stage in 0..found.size { found[stage] == length_of(table[..index], stage) }

    found[interval.stage] += interval.end - interval.start
  }

  found == lengths
}

// Whether any of an interval is within the `seconds` that begin at `start`, which may run on into
// the next cycle.
fn overlaps(junction: Junction, interval: Interval, start: Int, seconds: Int) -> Bool {
  if interval.end <= start { return interval.start + junction.cycle < start + seconds }
  max(interval.start, start) < start + seconds
}
