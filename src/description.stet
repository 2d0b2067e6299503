// Reads a junction's description, which has one statement on each line. README.md has the format.
import unicode
import ./early_ends
import ./junction { Clearance, EarlyEnd, Junction, Kind, Movement, Seconds, Stage, max_number }

// `line` is none if the mistake is in the description as a whole.
pub data Mistake { line: Int?, message: Text }

// Gives the first mistake that's found, so the order of these steps is the order of refusals in
// NOTES.md.
pub fn read(text: Str) -> Junction {
  claim if succeeds { early_ends.are_worked_out(result) }

  var draft = Draft {}
  for index, line in text.trim_prefix("\u{feff}").lines() {
    check_line_breaks(line, index + 1)
    (statement, _) = line.cut('#')
    draft.add(statement, index + 1) catch e { fail Mistake { line: index + 1, message: e.message } }
  }

  cycle = draft.cycle else fail Mistake { line: none, message: "there's no `cycle` line" }
  if draft.stages.is_empty() {
    fail Mistake { line: none, message: "there's no `stage` line" }
  }

  var described = Junction {
    cycle,
    movements: draft.movements.values(),
    clearances: draft.clearances.values(),
    stages: draft.stages.values(),
  }

  found = [one_way_clearance(described), conflict_in_stage(described), unused_movement(described)]
  refuse_earliest(found.filter_map(mistake => mistake))
  if described.stages.all(stage => stage.weight == 0) {
    fail Mistake { line: none, message: "every weight is 0, so no stage can take spare seconds" }
  }

  refuse_earliest(early_end_mistakes(described))

  early_ends.work_out(edit described)
  described
}

// Some editors start a new line at these characters and others don't, so there's no telling whether
// what follows one is a statement or more of a comment. At either end of a line they do no harm.
fn check_line_breaks(line: Str, number: Int) {
  for c in unicode.trim(line).chars {
    if c is not '\u{b}' | '\u{c}' | '\r' | '\u{85}' | '\u{2028}' | '\u{2029}' { continue }
    code = "U+{Int(c).hex(4).upper_ascii()}"
    fail Mistake {
      line: number,
      message: "there's an unusual line break ({code}) in this line: end each line with LF or CR LF",
    }
  }
}

fn refuse_earliest(mistakes: [Mistake]) {
  if mistakes.min_by(mistake => mistake.line else 0) is some(first) { fail first }
}

// A missing direction is refused and not taken as 0, since that guess could cause a collision.
fn one_way_clearance(described: Junction) -> Mistake? {
  given = Set.of(described.clearances.map(clearance => (clearance.from, clearance.to)))
  clearance = try described.clearances.first_where(c => not given.has((c.to, c.from)))
  from = described.movements[clearance.from].name
  to = described.movements[clearance.to].name
  Mistake {
    line: clearance.line,
    message: "{from} and {to} conflict, so `clearance {to} -> {from}` is needed too",
  }
}

fn conflict_in_stage(described: Junction) -> Mistake? {
  for stage in described.stages {
    clearance = described.clearances.first_where(c => stage.allows(c.from) and stage.allows(c.to))
      else continue
    from = described.movements[clearance.from].name
    to = described.movements[clearance.to].name
    return Mistake {
      line: stage.line,
      message: "stage {stage.name} allows {from} and {to}, which conflict (line {clearance.line})",
    }
  }

  none
}

fn unused_movement(described: Junction) -> Mistake? {
  for index, movement in described.movements {
    if not described.stages.any(stage => stage.allows(index)) {
      return Mistake { line: movement.line, message: "no stage allows {movement.name}" }
    }
  }

  none
}

// These mistakes wait for the whole description, since the next stage may be below an `early` line.
fn early_end_mistakes(described: Junction) -> List<Mistake> {
  var mistakes = List<Mistake>()
  for index, stage in described.stages {
    next = described.stages[described.stage_after(index)]
    for movement, early in stage.early_ends {
      if not next.allows(movement) { continue }
      name = described.movements[movement].name
      mistakes.push(Mistake {
        line: early.line,
        message: "{name} has to stay green, since the next stage, {next.name}, allows it too",
      })
    }

    if stage.early_ends.size == stage.movements.size {
      mistakes.push(Mistake {
        line: stage.early_ends.map((_, early) => early.line).max(),
        message: "every movement of stage {stage.name} ends early, so none lasts to its end",
      })
    }
  }

  mistakes
}

// What the lines so far have said. Each map is in the order written, as the Junction's lists are.
type Draft {
  cycle: Seconds? = none,
  movements: Map<Text, Movement> = Map(),
  clearances: Map<(Size, Size), Clearance> = Map(),
  stages: Map<Text, Stage> = Map(),
}

type BadStatement { message: Text }

fn bad(message: Str) -> BadStatement { BadStatement { message } }

fn Draft.add(edit self, statement: Str, line: Int) {
  words = unicode.words(statement)
  keyword = words.first() else return
  match keyword {
    "cycle" => @add_cycle(words)
    "vehicle" => @add_movement(:vehicle, words, line)
    "pedestrian" => @add_movement(:pedestrian, words, line)
    "clearance" => @add_clearance(words, line)
    "stage" => @add_stage(statement, line)
    "early" => @add_early_end(words, line)
    else =>
      fail bad("expected cycle, vehicle, pedestrian, clearance, stage or early, not `{keyword}`")
  }
}

fn Draft.add_cycle(edit self, words: [Str]) {
  [_, seconds] = words else fail bad("expected `cycle SECONDS`")
  if @cycle is not none { fail bad("the cycle is given twice") }
  @cycle = read_number("the cycle", seconds, minimum: 1)
}

fn Draft.add_movement(edit self, kind: Kind, words: [Str], line: Int) {
  optional = if kind == :vehicle { " [red-amber SECONDS]" } else { "" }
  usage = "expected `{kind.name} NAME min-green SECONDS warning SECONDS{optional}`"
  [_, name, ..] = words else fail bad(usage)
  check_name(name)
  if @movements.get(name) is some(earlier) {
    fail bad("movement {name} is already declared on line {earlier.line}")
  }

  settings = read_settings(words[2..], ["min-green", "warning", "red-amber"], usage)
  if kind != :vehicle and settings.has("red-amber") { fail bad("only a vehicle has red-amber") }

  min_green = read_number("min-green", settings.get("min-green") else fail bad(usage), minimum: 1)
  warning = read_number("warning", settings.get("warning") else fail bad(usage), minimum: 0)
  red_amber = read_number("red-amber", settings.get("red-amber") else "0", minimum: 0)
  @movements[name] = Movement { name, kind, min_green, warning, line, red_amber }
}

fn Draft.add_clearance(edit self, words: [Str], line: Int) {
  usage = "expected `clearance FROM -> TO SECONDS`, or `<->` for both directions"
  [_, from_name, arrow, to_name, number] = words else fail bad(usage)
  if arrow is not "->" | "<->" { fail bad(usage) }
  if from_name == to_name { fail bad("{from_name} can't conflict with itself") }

  seconds = read_number("a clearance", number, minimum: 0)
  @add_direction(from_name, to_name, seconds, line)
  if arrow == "<->" { @add_direction(to_name, from_name, seconds, line) }
}

fn Draft.add_direction(edit self, from_name: Str, to_name: Str, seconds: Seconds, line: Int) {
  from = @position(from_name)
  to = @position(to_name)
  if @clearances.get((from, to)) is some(earlier) {
    fail bad("clearance {from_name} -> {to_name} is already given on line {earlier.line}")
  }

  @clearances[(from, to)] = Clearance { from, to, seconds, line }
}

fn Draft.add_stage(edit self, statement: Str, line: Int) {
  usage = "expected `stage NAME [weight NUMBER] [min-green SECONDS]: MOVEMENT...`"
  (head, some(body)) = statement.cut(':') else fail bad(usage)
  words = unicode.words(head)
  [_, name, ..] = words else fail bad(usage)
  check_name(name)
  if @stages.get(name) is some(earlier) {
    fail bad("stage {name} is already declared on line {earlier.line}")
  }

  settings = read_settings(words[2..], ["weight", "min-green"], usage)
  weight = read_number("weight", settings.get("weight") else "1", minimum: 0)
  min_green = read_number("min-green", settings.get("min-green") else "1", minimum: 1)

  var movements = Set<Int>()
  for movement_name in unicode.words(body) {
    movement = @position(movement_name)
    if movements.has(movement) { fail bad("stage {name} lists {movement_name} twice") }
    movements.add(movement)
  }

  if movements.is_empty() { fail bad("stage {name} allows no movement") }
  @stages[name] = Stage { name, movements, min_green, weight, line }
}

fn Draft.add_early_end(edit self, words: [Str], line: Int) {
  usage = "expected `early MOVEMENT in STAGE [by SECONDS]`"
  [_, name, "in", stage_name, ..] = words else fail bad(usage)
  if words[4..] is not [] | ["by", _] { fail bad(usage) }

  movement = @position(name)
  edit stage = @stages.get(stage_name)
    else fail bad("no stage named `{stage_name}` is declared above this line")

  // Without `by`, the seconds are filled in once the whole description has been read.
  given = words.get(5)
  seconds = if given is some(number) { read_number("an early end", number, minimum: 1) } else { 0 }

  if not stage.allows(movement) { fail bad("stage {stage_name} doesn't allow {name}") }
  if stage.early_ends.get(movement) is some(earlier) {
    fail bad("the early end of {name} in {stage_name} is already given on line {earlier.line}")
  }

  stage.early_ends[movement] = EarlyEnd { seconds, is_worked_out: given is none, line }
}

fn Draft.position(self, name: Str) -> Size {
  @movements.position(name) else fail bad("no movement named `{name}` is declared above this line")
}

// Reads pairs of words such as `warning 3`, which may come in any order.
fn read_settings(words: [Str], keys: [Str], usage: Str) -> Map<Text, Text> {
  var settings = Map<Text, Text>()
  for pair in words.chunks(2) {
    [key, value] = pair else fail bad(usage)
    if not keys.has(key) { fail bad(usage) }
    if settings.has(key) { fail bad("{key} is given twice") }
    settings[key] = value
  }

  settings
}

fn read_number(what: Str, word: Str, minimum: Int) -> Seconds {
  if word.parse_digits(10) is some(number) and minimum <= number <= max_number { return number }
  fail bad("{what} has to be a whole number from {minimum} to {max_number}, not `{word}`")
}

// Names are printed as they are, so they can't hold anything that would upset a terminal or a
// table.
fn check_name(name: Str) {
  for index, c in name.char_list() {
    is_mark = unicode.category(c) is :nonspacing_mark | :spacing_mark
    can_follow = is_mark or c is '_' | '-' | '.'
    if not (unicode.is_letter(c) or unicode.is_digit(c) or (index > 0 and can_follow)) {
      fail bad("`{name}` isn't a name: begin with a letter or digit, and go on with those or _ - .")
    }
  }
}
