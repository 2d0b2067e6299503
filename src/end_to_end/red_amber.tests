// The red-amber that a vehicle may show before each green.
import server/scenarios { CommandResult, run_command, write_file }
import ../main { with_tool }
import ./fixtures { crossing, crossing_review, crossroads, csv_of, refusal }

// Adds a setting to the line of the crossing's road.
fn crossing_with(setting: Str) -> Text { crossing.replace("warning 3", "warning 3 {setting}") }

test "a mistaken red-amber is refused, with its line" with scenarios {
  on_both = crossing_with("red-amber 2").replace("warning 5", "warning 5 red-amber 2")
  with_tool(() => {
    expect run_command("", input: on_both)
      == refusal("standard input:3: only a vehicle has red-amber")
    expect run_command("", input: crossing_with("red-amber 1.5")) == refusal(
      "standard input:2: red-amber has to be a whole number from 0 to 999999999, not `1.5`"
    )
  })
}

test "`red-amber 0` is the same as leaving it out" with scenarios {
  with_tool(() => {
    expect run_command("", input: crossing_with("red-amber 0"))
      == CommandResult { stdout: crossing_review }
  })
}

test "red-amber begins an interval of its own, and the chart explains it" with scenarios {
  review = """
    Cycle of 30 s: 22 s needed, 8 s spare

    Stages, each with the change that leads into it
    Stage  Weight  Needed  Spare  Length
    drive       3      13      6      19
    cross       1       9      2      11

    Intervals
    Start  End  Seconds  Stage     road       walk
        0   13       13  drive     GREEN      red
       13   16        3  to cross  amber      red
       16   18        2  to cross  red        red
       18   24        6  cross     red        GREEN
       24   28        4  to drive  red        flash
       28   29        1  to drive  red-amber  flash
       29   30        1  to drive  red-amber  red

    Second by second: G is green, a is amber, f is flashing, + is red-amber and . is red
          0         10        20
    road  GGGGGGGGGGGGGaaa............++
    walk  ..................GGGGGGfffff.

    """

  with_tool(() => {
    expect run_command("", input: crossing_with("red-amber 2")) == CommandResult { stdout: review }
  })
}

test "--csv shows red-amber" with scenarios {
  expected = csv_of("second,stage,road,walk", [
    (9, "drive,GREEN,red"),
    (3, "to cross,amber,red"),
    (2, "to cross,red,red"),
    (4, "cross,red,GREEN"),
    (5, "to drive,red,flash"),
    (1, "to drive,red-amber,red"),
  ])

  with_tool(() => {
    write_file("j.junction", crossing_with("red-amber 1").replace("cycle 30", "cycle 24"))
    expect run_command("--csv j.junction") == CommandResult { stdout: expected }
  })
}

test "every vehicle of a crossroads has red-amber, and no green moves" with scenarios {
  text = crossroads.replace("warning 3", "warning 3 red-amber 2")

  review = """
    Cycle of 90 s: 52 s needed, 38 s spare

    Stages, each with the change that leads into it
    Stage  Weight  Needed  Spare  Length
    main        4      19     22      41
    right       1       9      5      14
    side        2      24     11      35

    Early ends
    Movement  Stage  Seconds
    pN        side        12
    pE        main         7

    Intervals
    Start  End  Seconds  Stage     N          S          NR         E          W          pE     pN
        0   28       28  main      GREEN      GREEN      red        red        red        GREEN  red
       28   35        7  main      GREEN      GREEN      red        red        red        flash  red
       35   37        2  to right  GREEN      amber      red        red        red        flash  red
       37   38        1  to right  GREEN      amber      red        red        red        red    red
       38   40        2  to right  GREEN      red        red-amber  red        red        red    red
       40   49        9  right     GREEN      red        GREEN      red        red        red    red
       49   52        3  to side   amber      red        amber      red        red        red    red
       52   54        2  to side   red        red        red        red-amber  red-amber  red    red
       54   55        1  to side   red        red        red        GREEN      GREEN      red    red
       55   72       17  side      red        red        red        GREEN      GREEN      red    GREEN
       72   84       12  side      red        red        red        GREEN      GREEN      red    flash
       84   86        2  to main   red        red        red        amber      amber      red    flash
       86   87        1  to main   red        red        red        amber      amber      red    red
       87   89        2  to main   red-amber  red-amber  red        red        red        red    red
       89   90        1  to main   GREEN      GREEN      red        red        red        red    red

    Check that these don't conflict, since they share no stage and have no clearance
    pE with pN

    Second by second: G is green, a is amber, f is flashing, + is red-amber and . is red
        0         10        20        30        40        50
    N   GGGGGGGGGGGGGGGGGGGGGGGGGGGGGGGGGGGGGGGGGGGGGGGGGaaa........
    S   GGGGGGGGGGGGGGGGGGGGGGGGGGGGGGGGGGGaaa......................
    NR  ......................................++GGGGGGGGGaaa........
    E   ....................................................++GGGGGG
    W   ....................................................++GGGGGG
    pE  GGGGGGGGGGGGGGGGGGGGGGGGGGGGfffffffff.......................
    pN  .......................................................GGGGG

        60        70        80
    N   ...........................++G
    S   ...........................++G
    NR  ..............................
    E   GGGGGGGGGGGGGGGGGGGGGGGGaaa...
    W   GGGGGGGGGGGGGGGGGGGGGGGGaaa...
    pE  ..............................
    pN  GGGGGGGGGGGGffffffffffffff....

    """

  with_tool(() => {
    write_file("crossroads.junction", text)
    expect run_command("crossroads.junction") == CommandResult { stdout: review }
  })
}

test "each green has its red-amber, and a vehicle that's always green has none" with scenarios {
  text = """
    cycle 50
    vehicle slip min-green 5 warning 3 red-amber 2
    vehicle tram red-amber 1 min-green 4 warning 2
    vehicle east min-green 6 warning 3 red-amber 2
    vehicle west min-green 6 warning 3
    clearance tram <-> east 2
    clearance tram <-> west 2
    clearance east <-> west 2
    stage t1: slip tram
    stage e: slip east
    stage t2: slip tram
    stage w: slip west
    """

  review = """
    Cycle of 50 s: 38 s needed, 12 s spare

    Stages, each with the change that leads into it
    Stage  Weight  Needed  Spare  Length
    t1          1       9      3      12
    e           1      10      3      13
    t2          1       9      3      12
    w           1      10      3      13

    Intervals
    Start  End  Seconds  Stage  slip   tram       east       west
        0    7        7  t1     GREEN  GREEN      red        red
        7    9        2  to e   GREEN  amber      red        red
        9   11        2  to e   GREEN  red        red-amber  red
       11   20        9  e      GREEN  red        GREEN      red
       20   23        3  to t2  GREEN  red        amber      red
       23   24        1  to t2  GREEN  red        red        red
       24   25        1  to t2  GREEN  red-amber  red        red
       25   32        7  t2     GREEN  GREEN      red        red
       32   34        2  to w   GREEN  amber      red        red
       34   36        2  to w   GREEN  red        red        red
       36   45        9  w      GREEN  red        red        GREEN
       45   48        3  to t1  GREEN  red        red        amber
       48   49        1  to t1  GREEN  red        red        red
       49   50        1  to t1  GREEN  red-amber  red        red

    Second by second: G is green, a is amber, f is flashing, + is red-amber and . is red
          0         10        20        30        40
    slip  GGGGGGGGGGGGGGGGGGGGGGGGGGGGGGGGGGGGGGGGGGGGGGGGGG
    tram  GGGGGGGaa...............+GGGGGGGaa...............+
    east  .........++GGGGGGGGGaaa...........................
    west  ....................................GGGGGGGGGaaa..

    """

  with_tool(() => {
    expect run_command("", input: text) == CommandResult { stdout: review }
  })
}

test "red-amber falls in the stage before, if there's no change to hold it" with scenarios {
  text = """
    cycle 36
    vehicle ahead min-green 7 warning 3 red-amber 2
    vehicle turn min-green 4 warning 3 red-amber 2
    vehicle side min-green 5 warning 3 red-amber 2
    pedestrian walk min-green 4 warning 4
    clearance ahead <-> side 2
    clearance turn <-> side 2
    clearance walk <-> side 2
    clearance walk <-> turn 2
    stage main: ahead walk
    stage filter: ahead turn
    stage minor: side
    early walk in main
    """

  review = """
    Cycle of 36 s: 29 s needed, 7 s spare

    Stages, each with the change that leads into it
    Stage   Weight  Needed  Spare  Length
    main         1      15      3      18
    filter       1       4      2       6
    minor        1      10      2      12

    Early ends
    Movement  Stage  Seconds
    walk      main         6

    Intervals
    Start  End  Seconds  Stage     ahead      turn       side       walk
        0    7        7  main      GREEN      red        red        GREEN
        7   11        4  main      GREEN      red        red        flash
       11   13        2  main      GREEN      red-amber  red        red
       13   19        6  filter    GREEN      GREEN      red        red
       19   22        3  to minor  amber      amber      red        red
       22   24        2  to minor  red        red        red-amber  red
       24   31        7  minor     red        red        GREEN      red
       31   34        3  to main   red        red        amber      red
       34   36        2  to main   red-amber  red        red        red

    Second by second: G is green, a is amber, f is flashing, + is red-amber and . is red
           0         10        20        30
    ahead  GGGGGGGGGGGGGGGGGGGaaa............++
    turn   ...........++GGGGGGaaa..............
    side   ......................++GGGGGGGaaa..
    walk   GGGGGGGffff.........................

    """

  with_tool(() => {
    expect run_command("", input: text) == CommandResult { stdout: review }
  })
}

test "the chart's heading has red-amber even if it never shows" with scenarios {
  text = "cycle 3\nvehicle slip min-green 1 warning 3 red-amber 2\nstage only: slip"
  with_tool(() => {
    expect run_command("", input: text).stdout.lines().last_items(3).join("\n") == """
      Second by second: G is green, a is amber, f is flashing, + is red-amber and . is red
            0
      slip  GGG
      """
  })
}

test "a green waits for red-amber that doesn't fit in the stage before" with scenarios {
  text = """
    cycle 30
    vehicle main min-green 7 warning 3
    vehicle slip min-green 7 warning 3 red-amber 2
    stage both: main slip
    stage alone weight 0: main
    """

  review = """
    Cycle of 30 s: 13 s needed, 17 s spare

    Stages, each with the change that leads into it
    Stage  Weight  Needed  Spare  Length
    both        1      12     17      29
    alone       0       1      0       1

    Intervals
    Start  End  Seconds  Stage    main   slip
        0   24       24  both     GREEN  GREEN
       24   25        1  alone    GREEN  amber
       25   27        2  to both  GREEN  amber
       27   28        1  to both  GREEN  red
       28   30        2  to both  GREEN  red-amber

    Second by second: G is green, a is amber, f is flashing, + is red-amber and . is red
          0         10        20
    main  GGGGGGGGGGGGGGGGGGGGGGGGGGGGGG
    slip  GGGGGGGGGGGGGGGGGGGGGGGGaaa.++

    """

  with_tool(() => {
    expect run_command("", input: text) == CommandResult { stdout: review }
  })
}

test "red-amber can make a cycle too short" with scenarios {
  text = """
    cycle 12
    vehicle main min-green 7 warning 3
    vehicle slip min-green 7 warning 3 red-amber 2
    stage both: main slip
    stage alone weight 0: main
    """

  explanation = """
    stages: standard input: a cycle of 12 s is too short, and 13 s is the least that works

    The longest chain of requirements that have to follow one another is:
    Seconds  Line  Requirement                     Then ends
          3     3  warning of slip
          1     3  red before slip is green again
          2     3  red-amber of slip
          7     3  minimum green of slip           stage both
         13        in all, in one cycle

    """

  with_tool(() => {
    expect run_command("", input: text) == CommandResult { exit_code: 1, stderr: explanation }
  })
}
