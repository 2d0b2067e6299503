// Checks a finished table against the junction's description, without asking how it was made.
//
// The spec functions state each rule about single seconds. The checks work on whole intervals, so
// they take no longer for a long cycle.
import ./junction { Junction }
import ./timetable { Interval }

// The time from one second of the cycle until the next time that it reaches another.
pub spec fn elapsed(junction: Junction, from: Int, to: Int) -> Int {
  if to >= from { to - from } else { to + junction.cycle - from }
}

// The intervals run from 0 to the end of the cycle, each beginning where the one before ends.
pub spec fn fills_cycle(junction: Junction, table: [Interval]) -> Bool {
  table.size > 0
    and table[0].start == 0
    and table[table.size - 1].end == junction.cycle
    and (every interval in table { 0 <= interval.start < interval.end <= junction.cycle })
    and (every index in 1..table.size { table[index].start == table[index - 1].end })
}

// No green comes during the warning of a conflicting movement, or until the clearance after it.
pub spec fn clearances_hold(junction: Junction, table: [Interval]) -> Bool {
  every clearance in junction.clearances {
    every leaving in table {
      every entering in table {
        if not leaving.shows(clearance.from, :red) and entering.shows(clearance.to, :green) {
          every from in leaving.start..leaving.end {
            every to in entering.start..entering.end {
              elapsed(junction, from, to) > clearance.seconds
            }
          }
        }
      }
    }
  }
}

pub spec fn never_green_together(junction: Junction, table: [Interval]) -> Bool {
  every clearance in junction.clearances {
    every interval in table {
      not (interval.shows(clearance.from, :green) and interval.shows(clearance.to, :green))
    }
  }
}

pub fn check_cycle(junction: Junction, table: [Interval]) -> Bool {
  claim if result { fills_cycle(junction, table) }
  claim if result {
    table.sum(interval => interval.end - interval.start) == junction.cycle
  }

  var reached = 0
  for index, interval in table {
    invariant reached == if index == 0 { 0 } else { table[index - 1].end }
    invariant 0 <= reached == table[..index].sum(done => done.end - done.start)

    if not (reached == interval.start < interval.end <= junction.cycle) { return false }
    reached = interval.end
  }

  reached == junction.cycle
}

pub fn check_clearances(junction: Junction, table: [Interval]) -> Bool {
  proved require fills_cycle(junction, table)
  claim if result { clearances_hold(junction, table) }
  claim if result { never_green_together(junction, table) }

  junction.clearances.all(clearance => table.all(leaving => {
    blocked = leaving.end - leaving.start + clearance.seconds
    leaving.shows(clearance.from, :red) or table.all(entering => {
      not entering.shows(clearance.to, :green)
        or not overlaps(junction, entering, leaving.start, blocked)
    })
  }))
}

// Whether any of an interval is within the `seconds` that begin at `start`, which may run on into
// the next cycle.
fn overlaps(junction: Junction, interval: Interval, start: Int, seconds: Int) -> Bool {
  if interval.end <= start { return interval.start + junction.cycle < start + seconds }
  max(interval.start, start) < start + seconds
}
