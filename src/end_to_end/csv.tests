// The rows of `--csv`, and the names that would repeat one of its headings.
import server/scenarios { CommandResult, run_command, write_file }
import ../main { with_tool }
import ./fixtures { csv_of, forgotten_clearance, refusal }

test "--csv has a row for each second" with scenarios {
  var expected = "second,stage,road,walk\n"
  for second in 0..30 {
    cells = match second {
      0..=12 => "drive,GREEN,red"
      13..=15 => "to cross,amber,red"
      16..=17 => "to cross,red,red"
      18..=23 => "cross,red,GREEN"
      24..=28 => "to drive,red,flash"
      else => "to drive,red,red"
    }

    expected.add("{second},{cells}\n")
  }

  with_tool(() => {
    expect run_command("--csv crossing") == CommandResult { stdout: expected }
  })
}

test "--csv reads a file from Windows, with comments and names that aren't ASCII" with scenarios {
  text = """
    cycle 16
    # from the survey
    vehicle straße warning 2 min-green 4
    pedestrian fußweg min-green 3 warning 2  # by the school
    clearance straße <-> fußweg 0
    stage 1 weight 2: straße
    stage 2.b: fußweg

    """

  expected = csv_of("second,stage,straße,fußweg", [
    (7, "1,GREEN,red"),
    (2, "to 2.b,amber,red"),
    (5, "2.b,red,GREEN"),
    (2, "to 1,red,flash"),
  ])

  with_tool(() => {
    expect run_command("--csv -", input: "\u{feff}" + text.replace("\n", "\r\n"))
      == CommandResult { stdout: expected }
  })
}

// The movements are declared on lines 2 and 3, and 12 s is the least cycle.
fn two_avenues(first: Str, second: Str, cycle: Int = 14) -> Text {
  """
    cycle {cycle}
    vehicle {first} min-green 3 warning 2
    vehicle {second} min-green 3 warning 2
    clearance {first} -> {second} 1
    clearance {second} -> {first} 1
    stage a weight 1 min-green 1: {first}
    stage b weight 1 min-green 1: {second}
    """
}

fn heading_refusal(line: Int, name: Str) -> CommandResult {
  refusal(
    "standard input:{line}: the CSV already has a column named `{name}`, so rename this movement"
  )
}

test "--csv refuses a movement that's named like one of its own columns" with scenarios {
  name = each("second", "stage")
  with_tool(() => {
    expect run_command("--csv", input: two_avenues("first", name)) == heading_refusal(3, name)
  })
}

test "a repeated heading is reported after other mistakes, and before too short" with scenarios {
  with_tool(() => {
    expect run_command("--csv", input: two_avenues("first", "stage", cycle: 11))
      == heading_refusal(3, "stage")

    unused = two_avenues("first", "second") + "\nvehicle third min-green 3 warning 2"
    expect run_command("--csv", input: unused) == refusal("standard input:8: no stage allows third")
  })
}

test "a refusal of a heading names the file, and lists no pairs" with scenarios {
  with_tool(() => {
    write_file("avenues", forgotten_clearance.replace("road", "second"))
    expect run_command("--csv avenues")
      == refusal("avenues:2: the CSV already has a column named `second`, so rename this movement")
  })
}

test "the review takes a movement that's named like a column of the CSV" with scenarios {
  review = """
    Cycle of 14 s: 12 s needed, 2 s spare

    Stages, each with the change that leads into it
    Stage  Weight  Needed  Spare  Length
    a           1       6      1       7
    b           1       6      1       7

    Intervals
    Start  End  Seconds  Stage  first  second
        0    4        4  a      GREEN  red
        4    6        2  to b   amber  red
        6    7        1  to b   red    red
        7   11        4  b      red    GREEN
       11   13        2  to a   red    amber
       13   14        1  to a   red    red

    Second by second: G is green, a is amber, f is flashing and . is red
            0         10
    first   GGGGaa........
    second  .......GGGGaa.

    """

  with_tool(() => {
    expect run_command("", input: two_avenues("first", "second"))
      == CommandResult { stdout: review }
    expect run_command("", input: two_avenues("stage", "second")).exit_code == 0
  })
}

test "--csv takes a movement named Second, and a stage named second" with scenarios {
  expected = csv_of("second,stage,first,Second", [
    (4, "a,GREEN,red"),
    (2, "to second,amber,red"),
    (1, "to second,red,red"),
    (4, "second,red,GREEN"),
    (2, "to a,red,amber"),
    (1, "to a,red,red"),
  ])

  text = two_avenues("first", "Second").replace("stage b", "stage second")
  with_tool(() => {
    expect run_command("--csv", input: text) == CommandResult { stdout: expected }
  })
}

test "an accent that's typed in two ways makes two names" with scenarios {
  with_tool(() => {
    ran = run_command("--csv", input: two_avenues("caf\u{e9}", "cafe\u{301}"))
    expect ran.exit_code == 0 and ran.stdout.starts_with("second,stage,caf\u{e9},cafe\u{301}\n")
  })
}

// The names are taken from a real CSV, so a column that's added later is tried too.
test "a CSV is refused just when it would repeat a heading" with scenarios {
  with_tool(() => {
    headings = run_command("--csv crossing").stdout.cut('\n').0.split(',').map(word => "{word}")
    own = headings.filter(heading => heading is not "road" | "walk")
    names = own.flat_map(name => [name, name.upper_ascii(), "{name}s", name[1..]])
    for first in names {
      for second in names.filter(name => name != first) {
        ran = run_command("--csv", input: two_avenues(first, second))
        if own.has(first) {
          expect ran == heading_refusal(2, first)
        } else if own.has(second) {
          expect ran == heading_refusal(3, second)
        } else {
          expect ran.exit_code == 0 and ran.stdout.starts_with("{own.join(",")},{first},{second}\n")
        }
      }
    }
  })
}
