// Why no table can beat a chain of requirements. In any table that keeps the rules, each link's
// needs fit between the ends of its two stages, and a closed chain of those takes whole cycles.
part of blame

pub proof fn chain_rules_out_shorter(junction: Junction, chain: [Requirement], least_cycle: Int) {
  require needs_at_least(junction, chain, least_cycle)
  claim no_table_below(junction, least_cycle)

  prove every cycle in 1..min(least_cycle, max_number + 1) {
    every table: List<Interval> {
      not safety.keeps_rules(Junction { ..junction, cycle }, table)
    }
  } by {
    shorter = Junction { ..junction, cycle }

    prove every spans: List<Span> { not is_timed(shorter, table, spans) } by {
      if is_timed(shorter, table, spans) { chain_fits(shorter, table, spans, chain) }
    }
  }
}

// The table keeps the rules, and these are its stages' spans.
spec fn is_timed(junction: Junction, table: [Interval], spans: [Span]) -> Bool {
  opaque
  safety.fills_cycle(junction, table)
    and safety.clearances_hold(junction, table)
    and safety.greens_are_complete(junction, table)
    and safety.greens_follow_red_amber(junction, table)
    and safety.spans_are_in_order(junction, spans)
    and safety.lights_follow_spans(junction, table, spans)
}

// The induction goes through chains that aren't closed, so this allows for the time between a
// chain's two ends.
proof fn chain_fits(junction: Junction, table: [Interval], spans: [Span], chain: [Requirement]) {
  require is_timed(junction, table, spans), spans.size == junction.stages.size, chain.size > 0
  require every link in chain { is_asked_for(junction, link) }
  require every at in 1..chain.size { chain[at].gap.from == chain[at - 1].gap.to }
  claim total_seconds(chain)
    <= laps(chain) * junction.cycle
      + spans[chain[chain.size - 1].gap.to].end
      - spans[chain[0].gap.from].end

  link_fits(junction, table, spans, chain[chain.size - 1])
  if chain.size > 1 { chain_fits(junction, table, spans, chain[..chain.size - 1]) }
}

proof fn link_fits(junction: Junction, table: [Interval], spans: [Span], link: Requirement) {
  require is_timed(junction, table, spans), spans.size == junction.stages.size
  require is_asked_for(junction, link)
  claim link.gap.seconds <= time_between(junction, spans, link.gap.from, link.gap.to)

  from = link.gap.from
  to = link.gap.to
  match link.needs {
    [:min_green(entering), ..] => {
      // The green can't have begun already, since stage `from` doesn't allow it.
      green_in_span(junction, table, spans, from, entering, spans[from].end - 1, 0)
      last_green_fits(junction, table, spans, from, to, entering, link.needs, spans[from].end, 0)
    }
    [:warning(_), ..] => wait_fits(junction, table, spans, from, to, link.needs)
    [:early_end_backward(_, _), ..] => wait_fits(junction, table, spans, from, to, link.needs[1..])
    else => {}
  }
}

// A warning begins when its green ends, which may be before its stage does.
proof fn wait_fits(
  junction: Junction,
  table: [Interval],
  spans: [Span],
  from: Int,
  to: Int,
  needs: [Need],
) {
  require is_timed(junction, table, spans), 0 <= from < spans.size, 0 <= to < spans.size
  require follows_warning(junction, needs, from, to)
  claim if needs is [:warning(leaving), ..] {
    needs.sum(need => asked_seconds(junction, need))
      <= time_between(junction, spans, from, to) + early_seconds(junction, from, leaving)
  }

  match needs {
    [:warning(leaving), :red(_), :red_amber(_), ..] => {
      ended = green_end(junction, spans, from, leaving)
      wait = junction.movements[leaving].warning + 1 + junction.movements[leaving].red_amber
      waits_for_red_amber(junction, table, spans, from, leaving)
      last_green_fits(junction, table, spans, from, to, leaving, needs[3..], ended, wait)
    }
    [:warning(leaving), :red(_), ..] => {
      ended = green_end(junction, spans, from, leaving)
      wait = junction.movements[leaving].warning + 1

      // The warning ends in a second of red, so the movement can't be green again before that.
      waits_for_red(junction, table, spans, from, leaving)
      last_green_fits(junction, table, spans, from, to, leaving, needs[2..], ended, wait)
    }
    [:warning(leaving), :clearance(at), ..] => {
      ended = green_end(junction, spans, from, leaving)
      wait = junction.movements[leaving].warning + junction.clearances[at].seconds
      entering = junction.clearances[at].to
      waits_for_clearance(junction, table, spans, from, at)
      last_green_fits(junction, table, spans, from, to, entering, needs[2..], ended, wait)
    }
    else => {}
  }
}

// The second at which the green of a movement that stops after this stage is over.
spec fn green_end(junction: Junction, spans: [Span], stage: Int, movement: Int) -> Int {
  (spans.get(stage)?.end else 0) - early_seconds(junction, stage, movement)
}

// A green can't begin until `wait` seconds after `ended`, and isn't already showing.
spec fn is_held(
  junction: Junction,
  table: [Interval],
  movement: Int,
  ended: Int,
  wait: Int,
) -> Bool {
  every time in ended + min(wait - 1, 0)..ended + wait {
    not shows_at(junction, table, movement, :green, time)
  }
}

proof fn waits_for_red(
  junction: Junction,
  table: [Interval],
  spans: [Span],
  stage: Int,
  movement: Int,
) {
  require is_timed(junction, table, spans), 0 <= stage < spans.size
  require stops_after(junction, stage, movement)

  spec ended = green_end(junction, spans, stage, movement)
  spec wait = junction.movements[movement].warning + 1
  claim is_held(junction, table, movement, ended, wait)

  green_stops(junction, table, spans, stage, movement, 0)
  prove every time in ended..ended + wait {
    not shows_at(junction, table, movement, :green, time)
  } by {
    warning_then_red(junction, table, movement, ended, time)
  }
}

proof fn waits_for_red_amber(
  junction: Junction,
  table: [Interval],
  spans: [Span],
  stage: Int,
  movement: Int,
) {
  require is_timed(junction, table, spans), 0 <= stage < spans.size
  require stops_after(junction, stage, movement)

  spec ended = green_end(junction, spans, stage, movement)
  spec warning = junction.movements[movement].warning
  spec wait = warning + 1 + junction.movements[movement].red_amber
  claim is_held(junction, table, movement, ended, wait)

  green_stops(junction, table, spans, stage, movement, 0)
  waits_for_red(junction, table, spans, stage, movement)
  warning_then_red(junction, table, movement, ended, ended + warning)
  prove every time in ended + warning..ended + wait {
    not shows_at(junction, table, movement, :green, time)
  } by {
    red_amber_waits(junction, table, movement, ended + warning, time)
  }
}

proof fn waits_for_clearance(
  junction: Junction,
  table: [Interval],
  spans: [Span],
  stage: Int,
  at: Int,
) {
  require is_timed(junction, table, spans), 0 <= stage < spans.size
  require 0 <= at < junction.clearances.size

  spec clearance = junction.clearances[at]

  require stops_after(junction, stage, clearance.from)

  spec ended = green_end(junction, spans, stage, clearance.from)
  spec warning = junction.movements[clearance.from].warning
  claim is_held(junction, table, clearance.to, ended, warning + clearance.seconds)

  green_stops(junction, table, spans, stage, clearance.from, 0)
  prove every time in ended - 1..ended + warning + clearance.seconds {
    not shows_at(junction, table, clearance.to, :green, time)
  } by {
    lit = min(time, ended + warning - 1)  // The latest second so far that isn't red.
    if lit >= ended {
      warning_then_red(junction, table, clearance.from, ended, lit)
    }

    clearance_waits(junction, table, at, lit, time)
  }
}

// The time from the end of stage `from` to the next end of stage `to`.
spec fn time_between(junction: Junction, spans: [Span], from: Int, to: Int) -> Int {
  (spans.get(to)?.end else 0) + lap(junction, from, to) - (spans.get(from)?.end else 0)
}

// What to add to the times of stage `to`, to get those of its first turn after stage `from`.
spec fn lap(junction: Junction, from: Int, to: Int) -> Int {
  if to <= from { junction.cycle } else { 0 }
}

// A movement that can't be green until `wait` seconds after `ended`, which is within stage `from`
// or at its end, shows its green after that.
proof fn last_green_fits(
  junction: Junction,
  table: [Interval],
  spans: [Span],
  from: Int,
  to: Int,
  movement: Int,
  green: [Need],
  ended: Int,
  wait: Int,
) {
  require is_timed(junction, table, spans), 0 <= from < spans.size, 0 <= to < spans.size
  require is_last_green(junction, green, movement, to), wait >= 0
  require ended <= spans[from].end, is_held(junction, table, movement, ended, wait)
  claim ended + wait + green.sum(need => asked_seconds(junction, need))
    <= spans[to].end + lap(junction, from, to)

  shift = lap(junction, from, to)
  green_in_span(junction, table, spans, to, movement, spans[to].start, shift)

  // The movement is green when its stage's span begins, so the wait is over by then.
  prove ended + wait <= spans[to].start + shift
  if green is [:min_green(_), ..] {
    green_stops(junction, table, spans, to, movement, shift)
    green_lasts(
      junction,
      table,
      movement,
      ended + wait,
      green_end(junction, spans, to, movement) + shift,
    )
  }
}

proof fn green_in_span(
  junction: Junction,
  table: [Interval],
  spans: [Span],
  stage: Int,
  movement: Int,
  second: Int,
  shift: Int,
) {
  require is_timed(junction, table, spans), 0 <= stage < spans.size
  require 0 <= movement < junction.movements.size, shift == 0 or shift == junction.cycle
  require spans[stage].start <= second < spans[stage].end
  claim shows_at(junction, table, movement, :green, second + shift)
    == if stops_after(junction, stage, movement) {
      second < green_end(junction, spans, stage, movement)
    } else {
      is_allowed(junction, stage, movement)
    }

  interval = table[interval_at(junction, table, second + shift)]
  prove safety.has_right_greens(junction, spans, stage, interval, second)
}

proof fn green_stops(
  junction: Junction,
  table: [Interval],
  spans: [Span],
  stage: Int,
  movement: Int,
  shift: Int,
) {
  require is_timed(junction, table, spans), 0 <= stage < spans.size
  require stops_after(junction, stage, movement), shift == 0 or shift == junction.cycle

  spec ended = green_end(junction, spans, stage, movement)
  claim shows_at(junction, table, movement, :green, ended + shift - 1)
  claim not shows_at(junction, table, movement, :green, ended + shift)

  next = if stage + 1 < spans.size { stage + 1 } else { 0 }
  green_in_span(junction, table, spans, stage, movement, ended - 1, shift)
  if ended < spans[stage].end {
    green_in_span(junction, table, spans, stage, movement, ended, shift)
  } else if ended < safety.next_start(junction, spans, stage) {
    in_cycle(junction, ended)
    interval = table[interval_at(junction, table, ended + shift)]
    prove safety.has_right_greens(junction, spans, stage, interval, ended)
  } else {
    // The next stage begins with no change.
    green_in_span(junction, table, spans, next, movement, spans[next].start, shift)
    in_cycle(junction, spans[next].start)
  }
}

// The rest restates the rules for times, which go on past the end of the cycle.

spec fn second_of(junction: Junction, time: Int) -> Int {
  opaque

  claim 0 <= result < junction.cycle

  time.floor_mod(junction.cycle)
}

proof fn in_cycle(junction: Junction, second: Int) {
  require 0 <= second < junction.cycle
  claim second_of(junction, second) == second
  claim second_of(junction, second + junction.cycle) == second
  claim second_of(junction, second + 2 * junction.cycle) == second
}

proof fn seconds_apart(junction: Junction, from: Int, to: Int) {
  require from <= to
  claim safety.elapsed(junction, second_of(junction, from), second_of(junction, to)) <= to - from
  claim second_of(junction, to) == (second_of(junction, from) + (to - from)) % junction.cycle
}

proof fn seconds_back(junction: Junction, time: Int, seconds: Int) {
  claim second_of(junction, time - seconds)
    == (second_of(junction, time) - seconds).floor_mod(junction.cycle)
}

spec fn interval_at(junction: Junction, table: [Interval], time: Int) -> Int {
  table.find_where(interval => second_of(junction, time) < interval.end) else 0
}

spec fn shows_at(
  junction: Junction,
  table: [Interval],
  movement: Int,
  light: Light,
  time: Int,
) -> Bool {
  table.get(interval_at(junction, table, time)) is some(interval)
    and 0 <= movement < interval.lights.size
    and interval.lights[movement] == light
}

// A light can only change where one interval gives way to the next.
proof fn steps_on(junction: Junction, table: [Interval], time: Int) {
  require safety.fills_cycle(junction, table)

  spec before = interval_at(junction, table, time - 1)
  spec after = interval_at(junction, table, time)
  claim 0 <= before < table.size and 0 <= after < table.size
  claim after == before
    or (after == (if before + 1 < table.size { before + 1 } else { 0 })
      and table[after].start == second_of(junction, time))
}

proof fn shows_until(
  junction: Junction,
  table: [Interval],
  movement: Int,
  light: Light,
  start: Int,
  seconds: Int,
  time: Int,
) {
  require safety.fills_cycle(junction, table), start <= time < start + seconds
  require 0 <= movement < junction.movements.size
  require safety.shows_for(junction, table, movement, light, second_of(junction, start), seconds)
  claim shows_at(junction, table, movement, light, time)

  seconds_apart(junction, start, time)
}

// A green that begins at `start` or later, and stops at `end`, has lasted its minimum.
proof fn green_lasts(junction: Junction, table: [Interval], movement: Int, start: Int, end: Int) {
  require safety.fills_cycle(junction, table), safety.greens_are_complete(junction, table)
  require 0 <= movement < junction.movements.size, start < end
  require not shows_at(junction, table, movement, :green, start - 1)
  require shows_at(junction, table, movement, :green, end - 1)
  require not shows_at(junction, table, movement, :green, end)
  claim start + junction.movements[movement].min_green <= end
  decreases end - start

  minimum = junction.movements[movement].min_green
  if not shows_at(junction, table, movement, :green, start) {
    green_lasts(junction, table, movement, start + 1, end)
  } else if end < start + minimum {
    steps_on(junction, table, start)
    shows_until(junction, table, movement, :green, start, minimum, end)
  }
}

proof fn warning_then_red(
  junction: Junction,
  table: [Interval],
  movement: Int,
  ended: Int,
  time: Int,
) {
  require safety.fills_cycle(junction, table), safety.greens_are_complete(junction, table)
  require 0 <= movement < junction.movements.size
  require shows_at(junction, table, movement, :green, ended - 1)
  require not shows_at(junction, table, movement, :green, ended)

  spec warning = junction.movements[movement].warning

  require ended <= time <= ended + warning

  claim shows_at(
    junction,
    table,
    movement,
    if time < ended + warning { :warning } else { :red },
    time,
  )

  steps_on(junction, table, ended)
  if time < ended + warning {
    shows_until(junction, table, movement, :warning, ended, warning, time)
  } else {
    // This is the second that `greens_are_complete` calls `red_at`.
    seconds_apart(junction, ended, time)
    shows_until(junction, table, movement, :red, time, 1, time)
  }
}

// A green that began this soon after a second of red would need that second for its red-amber.
proof fn red_amber_waits(
  junction: Junction,
  table: [Interval],
  movement: Int,
  red: Int,
  time: Int,
) {
  require safety.fills_cycle(junction, table), safety.greens_follow_red_amber(junction, table)
  require 0 <= movement < junction.movements.size, shows_at(junction, table, movement, :red, red)

  spec seconds = junction.movements[movement].red_amber

  require red <= time <= red + seconds

  claim not shows_at(junction, table, movement, :green, time)

  decreases time - red

  if time > red {
    red_amber_waits(junction, table, movement, red, time - 1)
    if shows_at(junction, table, movement, :green, time) {
      steps_on(junction, table, time)
      seconds_back(junction, time, seconds)
      shows_until(junction, table, movement, :red_amber, time - seconds, seconds, red)
    }
  }
}

proof fn clearance_waits(junction: Junction, table: [Interval], at: Int, lit: Int, time: Int) {
  require safety.fills_cycle(junction, table), safety.clearances_hold(junction, table)
  require 0 <= at < junction.clearances.size

  spec clearance = junction.clearances[at]

  require not shows_at(junction, table, clearance.from, :red, lit),
    not shows_at(junction, table, clearance.from, :red_amber, lit),
    lit <= time <= lit + clearance.seconds

  claim not shows_at(junction, table, clearance.to, :green, time)

  seconds_apart(junction, lit, time)
}
