// These tests run the real main on a simulated machine. They cover the command itself: its input,
// messages, help and exit codes. end_to_end/ has a file for each other subject.
import server/scenarios { CommandResult, run_command, start_command, write_file }
import ./end_to_end/fixtures {
  crossing, crossing_review, forgotten_clearance, notice, refusal, slow_walk,
}

// Runs a scene on a machine that has the command, and the files `crossing` and `typo`.
pub fn with_tool(scene: fn()) {
  files: List<(Str, [u8])> = [
    ("crossing", crossing.bytes),
    ("typo", "cycle 9\nstagee\u{1b}[0m".bytes),
  ]
  scenarios.run(main, autostart: false, files: files, scene)
}

test "prints the timing of a file or of standard input" with scenarios {
  with_tool(() => {
    expect run_command("crossing") == CommandResult { stdout: crossing_review }
    expect run_command(each("", "-"), input: crossing) == CommandResult { stdout: crossing_review }
  })
}

test "a long cycle's chart goes on in a second block" with scenarios {
  with_tool(() => {
    lines = run_command("", input: crossing.replace("cycle 30", "cycle 71")).stdout.lines()
    expect lines.last_items(7).join("\n") == """
            0         10        20        30        40        50
      road  GGGGGGGGGGGGGGGGGGGGGGGGGGGGGGGGGGGGGGGGGGGGaaa.............
      walk  .................................................GGGGGGGGGGG

            60        70
      road  ...........
      walk  GGGGGfffff.
      """
  })
}

test "a cycle that's too short gets an explanation and no table" with scenarios {
  explanation = """
    stages: standard input: a cycle of 21 s is too short, and 22 s is the least that works

    The longest chain of requirements that have to follow one another is:
    Seconds  Line  Requirement             Then ends
          3     2  warning of road
          2     4  clearance road -> walk
          4     3  minimum green of walk   stage cross
          5     3  warning of walk
          1     5  clearance walk -> road
          7     2  minimum green of road   stage drive
         22        in all, in one cycle

    """

  with_tool(() => {
    expect run_command(each("", "--csv"), input: crossing.replace("cycle 30", "cycle 21"))
      == CommandResult { exit_code: 1, stderr: explanation }
  })
}

test "the explanation may span several cycles" with scenarios {
  text = """
    cycle 30
    vehicle a min-green 21 warning 0
    vehicle b min-green 20 warning 0
    vehicle c min-green 20 warning 0
    stage one: a c
    stage two: a b
    stage three: b c
    """

  explanation = """
    stages: standard input: a cycle of 30 s is too short, and 31 s is the least that works

    The longest chain of requirements that have to follow one another is:
    Seconds  Line  Requirement          Then ends
         20     3  minimum green of b   stage three
         21     2  minimum green of a   stage two
         20     4  minimum green of c   stage one
         61        in all, in 2 cycles

    """

  with_tool(() => {
    expect run_command("", input: text) == CommandResult { exit_code: 1, stderr: explanation }
  })
}

test "input that can't be used is refused, with its place" with scenarios {
  with_tool(() => {
    expect run_command("missing") == refusal("\"missing\": no such file or folder")
    expect run_command("") == refusal("standard input: there's no `cycle` line")
    expect run_command("", input: [0xff]) == refusal("standard input: the text isn't UTF-8")
    expect run_command("typo") == refusal(
      "typo:2: expected cycle, vehicle, pedestrian, clearance, stage or early, not `stagee\\x1b[0m`"
    )
  })
}

test "weights that are all 0 are refused ahead of a mistaken early end" with scenarios {
  text = """
    cycle 40
    vehicle road min-green 7 warning 3
    vehicle turn min-green 4 warning 3
    stage lead weight 0: road turn
    early road in lead by 2
    stage main weight 0: road
    """

  with_tool(() => {
    expect run_command("", input: text)
      == refusal("standard input: every weight is 0, so no stage can take spare seconds")
  })
}

test "a lone CR is refused, even in a comment" with scenarios {
  text = """
    cycle 20
    vehicle a min-green 5 warning 3
    vehicle b min-green 5 warning 3
    # they cross\rclearance a <-> b 2
    stage one: a
    stage two: b
    """

  with_tool(() => {
    expect run_command("", input: text) == refusal(
      "standard input:4: there's an unusual line break (U+000D) in this line: end each line with LF or CR LF"
    )
  })
}

test "a file's name can't hide the pairs that follow it" with scenarios {
  with_tool(() => {
    write_file("mill\u{1b}[8m", forgotten_clearance)
    expect run_command("--csv mill\u{1b}[8m").stderr == notice("mill\\x1b[8m", "road with walk\n")
  })
}

test "a file's name can't split or color the message that a cycle is too short" with scenarios {
  quote = each("", "\"")
  name = "{quote}a\nb\u{1b}[31m.j{quote}"
  escaped = "{quote}a\\x0ab\\x1b[31m.j{quote}"
  with_tool(() => {
    write_file(name, slow_walk.replace("cycle 57", "cycle 56"))
    ran = run_command("{each("", "--csv")} '{name}'")
    expect (ran.exit_code, ran.stdout) == (1, "")
    expect ran.stderr.lines()[0]
      == "stages: {escaped}: a cycle of 56 s is too short, and 57 s is the least that works"
  })
}

test "--help and -h print the usage" with scenarios {
  usage = """
    usage: stages [options] [FILE]
    Compiles a junction's stages to a second-by-second table of lights.
      FILE   the junction's description, or else standard input
      --csv  print only the lights, with a row for each second
      -h, --help

    """

  with_tool(() => {
    expect run_command(each("--help", "-h")) == CommandResult { stdout: usage }
  })
}

test "a reader that goes away ends the tool with 141" with scenarios {
  with_tool(() => {
    process = start_command(each("crossing", "--help"))
    process.close_output()
    expect process.wait_for_exit(1m) == 141
  })
}
