// These tests run the real main on a simulated machine.
import server/scenarios { CommandResult, run_command, start_command, write_file }
import ./end_to_end/fixtures {
  crossing, crossing_review, forgotten_clearance, notice, refusal, slow_walk,
}

// Runs a scene on a machine that has the command, and the files `crossing` and `typo`.
pub fn with_tool(scene: fn()) {
  files: List<(Str, [u8])> = [
    ("crossing", crossing.bytes),
    ("typo", "cycle 9\nstagee\u{1b}[0m".bytes),
  ]
  scenarios.run(main, autostart: false, files: files, scene)
}

test "prints the timing of a file or of standard input" with scenarios {
  with_tool(() => {
    expect run_command("crossing") == CommandResult { stdout: crossing_review }
    expect run_command(each("", "-"), input: crossing) == CommandResult { stdout: crossing_review }
  })
}

test "a long cycle's chart goes on in a second block" with scenarios {
  with_tool(() => {
    lines = run_command("", input: crossing.replace("cycle 30", "cycle 71")).stdout.lines()
    expect lines.last_items(7).join("\n") == """
            0         10        20        30        40        50
      road  GGGGGGGGGGGGGGGGGGGGGGGGGGGGGGGGGGGGGGGGGGGGaaa.............
      walk  .................................................GGGGGGGGGGG

            60        70
      road  ...........
      walk  GGGGGfffff.
      """
  })
}

// By themselves, lead needs 17 s and through needs 1 s. The green that they share needs 16 s more.
test "only the seconds beyond what each stage needs by itself are divided" with scenarios {
  text = """
    cycle 52
    vehicle main min-green 29 warning 3
    vehicle turn min-green 12 warning 3
    vehicle side min-green 7 warning 3
    clearance main -> side 2
    clearance side -> main 2
    clearance turn -> side 2
    clearance side -> turn 2
    stage lead weight 1 min-green 1: main turn
    stage through weight 1 min-green 1: main
    stage minor weight 1 min-green 1: side
    """

  review = """
    Cycle of 52 s: 46 s needed, 6 s spare

    Stages, each with the change that leads into it
    Stage    Weight  Needed  Spare  Length
    lead          1      25      2      27
    through       1       9      2      11
    minor         1      12      2      14

    Intervals
    Start  End  Seconds  Stage     main   turn   side
        0   22       22  lead      GREEN  GREEN  red
       22   25        3  through   GREEN  amber  red
       25   33        8  through   GREEN  red    red
       33   36        3  to minor  amber  red    red
       36   38        2  to minor  red    red    red
       38   47        9  minor     red    red    GREEN
       47   50        3  to lead   red    red    amber
       50   52        2  to lead   red    red    red

    Second by second: G is green, a is amber, f is flashing and . is red
          0         10        20        30        40        50
    main  GGGGGGGGGGGGGGGGGGGGGGGGGGGGGGGGGaaa................
    turn  GGGGGGGGGGGGGGGGGGGGGGaaa...........................
    side  ......................................GGGGGGGGGaaa..

    """

  with_tool(() => {
    expect run_command("", input: text) == CommandResult { stdout: review }
  })
}

test "a file's name can't hide the pairs that follow it" with scenarios {
  with_tool(() => {
    write_file("mill\u{1b}[8m", forgotten_clearance)
    expect run_command("--csv mill\u{1b}[8m").stderr == notice("mill\\x1b[8m", "road with walk\n")
  })
}

test "a cycle that's too short gets an explanation and no table" with scenarios {
  explanation = """
    stages: standard input: a cycle of 21 s is too short, and 22 s is the least that works

    The longest chain of requirements that have to follow one another is:
    Seconds  Line  Requirement             Then ends
          3     2  warning of road
          2     4  clearance road -> walk
          4     3  minimum green of walk   stage cross
          5     3  warning of walk
          1     5  clearance walk -> road
          7     2  minimum green of road   stage drive
         22        in all, in one cycle

    """

  with_tool(() => {
    expect run_command(each("", "--csv"), input: crossing.replace("cycle 30", "cycle 21"))
      == CommandResult { exit_code: 1, stderr: explanation }
  })
}

test "input that can't be used is refused, with its place" with scenarios {
  with_tool(() => {
    expect run_command("missing") == refusal("\"missing\": no such file or folder")
    expect run_command("") == refusal("standard input: there's no `cycle` line")
    expect run_command("", input: [0xff]) == refusal("standard input: the text isn't UTF-8")
    expect run_command("typo") == refusal(
      "typo:2: expected cycle, vehicle, pedestrian, clearance, stage or early, not `stagee\\x1b[0m`"
    )
  })
}

test "a reader that goes away ends the tool with 141" with scenarios {
  with_tool(() => {
    process = start_command(each("crossing", "--help"))
    process.close_output()
    expect process.wait_for_exit(1m) == 141
  })
}

test "further seconds keep to their shares where shared greens overlap" with scenarios {
  text = """
    cycle 49
    pedestrian walk min-green 40 warning 8
    vehicle turn min-green 13 warning 4
    vehicle road min-green 16 warning 4
    clearance road -> turn 0
    clearance turn -> road 1
    stage one weight 3: turn
    stage two: walk turn
    stage three: walk
    stage four: walk
    stage five weight 6: walk road
    """

  review = """
    Cycle of 49 s: 49 s needed, 0 s spare

    Stages, each with the change that leads into it
    Stage  Weight  Needed  Spare  Length
    one         3       9      0       9
    two         1       8      0       8
    three       1       3      0       3
    four        1       3      0       3
    five        6      26      0      26

    Intervals
    Start  End  Seconds  Stage   walk   turn   road
        0    4        4  one     flash  GREEN  red
        4    5        1  one     red    GREEN  red
        5   13        8  two     GREEN  GREEN  red
       13   16        3  three   GREEN  amber  red
       16   17        1  four    GREEN  amber  red
       17   19        2  four    GREEN  red    red
       19   45       26  five    GREEN  red    GREEN
       45   49        4  to one  flash  red    amber

    Second by second: G is green, a is amber, f is flashing and . is red
          0         10        20        30        40
    walk  ffff.GGGGGGGGGGGGGGGGGGGGGGGGGGGGGGGGGGGGGGGGffff
    turn  GGGGGGGGGGGGGaaaa................................
    road  ...................GGGGGGGGGGGGGGGGGGGGGGGGGGaaaa

    """

  with_tool(() => {
    expect run_command("", input: text) == CommandResult { stdout: review }
  })
}

test "a file's name can't split or color the message that a cycle is too short" with scenarios {
  quote = each("", "\"")
  name = "{quote}a\nb\u{1b}[31m.j{quote}"
  escaped = "{quote}a\\x0ab\\x1b[31m.j{quote}"
  with_tool(() => {
    write_file(name, slow_walk.replace("cycle 57", "cycle 56"))
    ran = run_command("{each("", "--csv")} '{name}'")
    expect (ran.exit_code, ran.stdout) == (1, "")
    expect ran.stderr.lines()[0]
      == "stages: {escaped}: a cycle of 56 s is too short, and 57 s is the least that works"
  })
}

test "--help and -h print the usage" with scenarios {
  usage = """
    usage: stages [options] [FILE]
    Compiles a junction's stages to a second-by-second table of lights.
      FILE   the junction's description, or else standard input
      --csv  print only the lights, with a row for each second
      -h, --help

    """

  with_tool(() => {
    expect run_command(each("--help", "-h")) == CommandResult { stdout: usage }
  })
}
