// Greens that an `early` line ends before their stage does.
import server/scenarios { CommandResult, run_command, write_file }
import ../main { with_tool }
import ./fixtures { crossroads, csv_of, refusal }

test "an early end leaves the movement's other green alone" with scenarios {
  text = """
    cycle 28
    vehicle road min-green 4 warning 2
    vehicle bus min-green 2 warning 1
    vehicle side min-green 3 warning 2
    pedestrian walk min-green 2 warning 3
    clearance road <-> side 1
    clearance road <-> walk 1
    clearance bus <-> walk 1
    clearance side <-> walk 1
    stage one: road bus
    stage two: walk
    stage three min-green 2: side bus
    stage four: side
    early bus in three by 2
    """

  expected = csv_of("second,stage,road,bus,side,walk", [
    (6, "one,GREEN,GREEN,red,red"),
    (1, "to two,amber,amber,red,red"),
    (1, "to two,amber,red,red,red"),
    (1, "to two,red,red,red,red"),
    (4, "two,red,red,red,GREEN"),
    (3, "to three,red,red,red,flash"),
    (1, "to three,red,red,red,red"),
    (4, "three,red,GREEN,GREEN,red"),
    (1, "three,red,amber,GREEN,red"),
    (1, "three,red,red,GREEN,red"),
    (2, "four,red,red,GREEN,red"),
    (2, "to one,red,GREEN,amber,red"),
    (1, "to one,red,GREEN,red,red"),
  ])

  with_tool(() => {
    expect run_command("--csv", input: text) == CommandResult { stdout: expected }
  })
}

// A junction in which the walk takes 5 s longer to clear than the side road. `early` is line 9.
fn side_road(cycle: Int, early: Str, side_green: Int = 5) -> Text {
  """
    cycle {cycle}
    vehicle road min-green 7 warning 3
    vehicle side min-green {side_green} warning 3
    pedestrian walk min-green 4 warning 8
    clearance road <-> side 2
    clearance road <-> walk 2
    stage main: road
    stage minor: side walk
    {early}
    """
}

test "the review lists an early end, and its stage keeps its name" with scenarios {
  review = """
    Cycle of 40 s: 26 s needed, 14 s spare

    Stages, each with the change that leads into it
    Stage  Weight  Needed  Spare  Length
    main        1      14      7      21
    minor       1      12      7      19

    Early ends
    Movement  Stage  Seconds
    walk      minor        3

    Intervals
    Start  End  Seconds  Stage     road   side   walk
        0   14       14  main      GREEN  red    red
       14   17        3  to minor  amber  red    red
       17   19        2  to minor  red    red    red
       19   30       11  minor     red    GREEN  GREEN
       30   33        3  minor     red    GREEN  flash
       33   36        3  to main   red    amber  flash
       36   38        2  to main   red    red    flash
       38   40        2  to main   red    red    red

    Second by second: G is green, a is amber, f is flashing and . is red
          0         10        20        30
    road  GGGGGGGGGGGGGGaaa.......................
    side  ...................GGGGGGGGGGGGGGaaa....
    walk  ...................GGGGGGGGGGGffffffff..

    """

  with_tool(() => {
    expect run_command("", input: side_road(40, "early walk in minor by 3"))
      == CommandResult { stdout: review }
  })
}

test "a worked-out early end can lower the least cycle" with scenarios {
  review = """
    Cycle of 37 s: 37 s needed, 0 s spare

    Stages, each with the change that leads into it
    Stage  Weight  Needed  Spare  Length
    main        1      12      0      12
    minor       1      25      0      25

    Early ends
    Movement  Stage  Seconds
    walk      minor        5

    Intervals
    Start  End  Seconds  Stage     road   side   walk
        0    7        7  main      GREEN  red    red
        7   10        3  to minor  amber  red    red
       10   12        2  to minor  red    red    red
       12   27       15  minor     red    GREEN  GREEN
       27   32        5  minor     red    GREEN  flash
       32   35        3  to main   red    amber  flash
       35   37        2  to main   red    red    red

    Second by second: G is green, a is amber, f is flashing and . is red
          0         10        20        30
    road  GGGGGGGaaa...........................
    side  ............GGGGGGGGGGGGGGGGGGGGaaa..
    walk  ............GGGGGGGGGGGGGGGffffffff..

    """

  with_tool(() => {
    expect run_command("", input: side_road(37, "early walk in minor", side_green: 20))
      == CommandResult { stdout: review }
    expect run_command("", input: side_road(37, "", side_green: 20)).stderr
      .contains("42 s is the least")
  })
}

test "both crossings of a crossroads clear while their stages run" with scenarios {
  review = """
    Cycle of 90 s: 52 s needed, 38 s spare

    Stages, each with the change that leads into it
    Stage  Weight  Needed  Spare  Length
    main        4      19     22      41
    right       1       9      5      14
    side        2      24     11      35

    Early ends
    Movement  Stage  Seconds
    pN        side        12
    pE        main         7

    Intervals
    Start  End  Seconds  Stage     N      S      NR     E      W      pE     pN
        0   28       28  main      GREEN  GREEN  red    red    red    GREEN  red
       28   35        7  main      GREEN  GREEN  red    red    red    flash  red
       35   37        2  to right  GREEN  amber  red    red    red    flash  red
       37   38        1  to right  GREEN  amber  red    red    red    red    red
       38   40        2  to right  GREEN  red    red    red    red    red    red
       40   49        9  right     GREEN  red    GREEN  red    red    red    red
       49   52        3  to side   amber  red    amber  red    red    red    red
       52   54        2  to side   red    red    red    red    red    red    red
       54   55        1  to side   red    red    red    GREEN  GREEN  red    red
       55   72       17  side      red    red    red    GREEN  GREEN  red    GREEN
       72   84       12  side      red    red    red    GREEN  GREEN  red    flash
       84   86        2  to main   red    red    red    amber  amber  red    flash
       86   87        1  to main   red    red    red    amber  amber  red    red
       87   89        2  to main   red    red    red    red    red    red    red
       89   90        1  to main   GREEN  GREEN  red    red    red    red    red

    Check that these don't conflict, since they share no stage and have no clearance
    pE with pN

    Second by second: G is green, a is amber, f is flashing and . is red
        0         10        20        30        40        50
    N   GGGGGGGGGGGGGGGGGGGGGGGGGGGGGGGGGGGGGGGGGGGGGGGGGaaa........
    S   GGGGGGGGGGGGGGGGGGGGGGGGGGGGGGGGGGGaaa......................
    NR  ........................................GGGGGGGGGaaa........
    E   ......................................................GGGGGG
    W   ......................................................GGGGGG
    pE  GGGGGGGGGGGGGGGGGGGGGGGGGGGGfffffffff.......................
    pN  .......................................................GGGGG

        60        70        80
    N   .............................G
    S   .............................G
    NR  ..............................
    E   GGGGGGGGGGGGGGGGGGGGGGGGaaa...
    W   GGGGGGGGGGGGGGGGGGGGGGGGaaa...
    pE  ..............................
    pN  GGGGGGGGGGGGffffffffffffff....

    """

  with_tool(() => {
    write_file("crossroads.junction", crossroads)
    expect run_command("crossroads.junction") == CommandResult { stdout: review }
  })
}

test "one stage has early ends that are given, worked out and 0" with scenarios {
  text = """
    cycle 50
    vehicle road min-green 7 warning 3
    vehicle side min-green 5 warning 3
    vehicle bikes min-green 5 warning 3
    pedestrian near min-green 4 warning 2
    pedestrian far min-green 4 warning 9
    vehicle bus min-green 5 warning 3
    clearance road <-> side 1
    clearance road <-> bikes 6
    clearance road <-> near 1
    clearance road <-> far 2
    clearance bus <-> side 1
    clearance bus <-> bikes 1
    clearance bus <-> near 1
    clearance bus <-> far 1
    stage main weight 2: road bus
    stage minor min-green 6: side bikes near far
    early far in minor
    early near in minor
    early bikes in minor by 3
    """

  review = """
    Cycle of 50 s: 34 s needed, 16 s spare

    Stages, each with the change that leads into it
    Stage  Weight  Needed  Spare  Length
    main        2      13     11      24
    minor       1      21      5      26

    Early ends
    Movement  Stage  Seconds
    far       minor        6
    near      minor        0
    bikes     minor        3

    Intervals
    Start  End  Seconds  Stage     road   side   bikes  near   far    bus
        0   18       18  main      GREEN  red    red    red    red    GREEN
       18   21        3  to minor  amber  red    red    red    red    amber
       21   22        1  to minor  red    red    red    red    red    red
       22   23        1  to minor  red    GREEN  red    GREEN  red    red
       23   27        4  to minor  red    GREEN  red    GREEN  GREEN  red
       27   38       11  minor     red    GREEN  GREEN  GREEN  GREEN  red
       38   41        3  minor     red    GREEN  GREEN  GREEN  flash  red
       41   44        3  minor     red    GREEN  amber  GREEN  flash  red
       44   46        2  to main   red    amber  red    flash  flash  red
       46   47        1  to main   red    amber  red    red    flash  red
       47   48        1  to main   red    red    red    red    red    red
       48   50        2  to main   red    red    red    red    red    GREEN

    Second by second: G is green, a is amber, f is flashing and . is red
           0         10        20        30        40
    road   GGGGGGGGGGGGGGGGGGaaa.............................
    side   ......................GGGGGGGGGGGGGGGGGGGGGGaaa...
    bikes  ...........................GGGGGGGGGGGGGGaaa......
    near   ......................GGGGGGGGGGGGGGGGGGGGGGff....
    far    .......................GGGGGGGGGGGGGGGfffffffff...
    bus    GGGGGGGGGGGGGGGGGGaaa...........................GG

    """

  with_tool(() => {
    expect run_command("", input: text) == CommandResult { stdout: review }
  })
}

test "some movement has to last to the end of its stage" with scenarios {
  text = side_road(60, "early walk in minor\nearly side in minor by 1")
  with_tool(() => {
    expect run_command("--csv", input: text) == refusal(
      "standard input:10: every movement of stage minor ends early, so none lasts to its end"
    )
  })
}

test "an early end isn't trimmed to fit the cycle" with scenarios {
  explanation = """
    stages: standard input: a cycle of 30 s is too short, and 31 s is the least that works

    The longest chain of requirements that have to follow one another is:
    Seconds  Line  Requirement             Then ends
          3     2  warning of road
          2     6  clearance road -> walk
          4     4  minimum green of walk
         10     9  early end of walk       stage minor
          3     3  warning of side
          2     5  clearance side -> road
          7     2  minimum green of road   stage main
         31        in all, in one cycle

    """

  with_tool(() => {
    expect run_command("", input: side_road(30, "early walk in minor by 10"))
      == CommandResult { exit_code: 1, stderr: explanation }
  })
}

test "a movement that the next stage allows can't end early" with scenarios {
  text = """
    cycle 60
    vehicle road min-green 7 warning 3
    vehicle turn min-green 4 warning 3
    vehicle side min-green 5 warning 3
    clearance road <-> side 2
    clearance turn <-> side 2
    stage through: road
    stage minor: side
    stage turning: road turn
    early road in turning by 2
    """

  with_tool(() => {
    expect run_command("", input: text) == refusal(
      "standard input:10: road has to stay green, since the next stage, through, allows it too"
    )
  })
}
