// The ends of stages, which move into a change that's waiting for an earlier stage anyway.
import server/scenarios { CommandResult, run_command }
import ../main { with_tool }
import ./fixtures { csv_of, slow_walk }

test "a green goes on while the next stage waits for an earlier one to clear" with scenarios {
  review = """
    Cycle of 57 s: 57 s needed, 0 s spare

    Stages, each with the change that leads into it
    Stage  Weight  Needed  Spare  Moved  Length
    cross       1      13      0      0      13
    minor       1       5      0     14      19
    main        4      39      0    -14      25

    Intervals
    Start  End  Seconds  Stage     walk   side   road
        0    6        6  cross     GREEN  GREEN  red
        6   25       19  minor     flash  GREEN  red
       25   26        1  to main   flash  amber  red
       26   28        2  to main   red    amber  red
       28   30        2  to main   red    red    red
       30   50       20  main      red    red    GREEN
       50   53        3  to cross  red    red    amber
       53   55        2  to cross  red    red    red
       55   57        2  to cross  red    GREEN  red

    Second by second: G is green, a is amber, f is flashing and . is red
          0         10        20        30        40        50
    walk  GGGGGGffffffffffffffffffff...............................
    side  GGGGGGGGGGGGGGGGGGGGGGGGGaaa...........................GG
    road  ..............................GGGGGGGGGGGGGGGGGGGGaaa....

    """

  with_tool(() => {
    expect run_command("", input: slow_walk) == CommandResult { stdout: review }
  })
}

test "an early end moves with the end of its stage, even the last stage's" with scenarios {
  text = """
    cycle 63
    pedestrian walk min-green 6 warning 20
    vehicle side min-green 5 warning 3
    vehicle bike min-green 5 warning 3
    vehicle road min-green 20 warning 3 red-amber 1
    clearance walk <-> road 4
    clearance side <-> road 2
    clearance bike <-> road 4
    stage main weight 3: road
    stage cross: walk side bike
    stage minor: side bike
    early bike in minor
    """

  review = """
    Cycle of 63 s: 57 s needed, 6 s spare

    Stages, each with the change that leads into it
    Stage  Weight  Needed  Spare  Moved  Length
    main        3      37      4    -11      30
    cross       1      13      1      0      14
    minor       1       7      1     11      19

    Early ends
    Movement  Stage  Seconds
    bike      minor        2

    Intervals
    Start  End  Seconds  Stage     walk   side   bike   road
        0   25       25  main      red    red    red    GREEN
       25   28        3  to cross  red    red    red    amber
       28   30        2  to cross  red    red    red    red
       30   32        2  to cross  red    GREEN  red    red
       32   39        7  cross     GREEN  GREEN  GREEN  red
       39   56       17  minor     flash  GREEN  GREEN  red
       56   58        2  minor     flash  GREEN  amber  red
       58   59        1  to main   flash  amber  amber  red
       59   61        2  to main   red    amber  red    red
       61   62        1  to main   red    red    red    red
       62   63        1  to main   red    red    red    red-amber

    Second by second: G is green, a is amber, f is flashing, + is red-amber and . is red
          0         10        20        30        40        50
    walk  ................................GGGGGGGffffffffffffffffffff.
    side  ..............................GGGGGGGGGGGGGGGGGGGGGGGGGGGGaa
    bike  ................................GGGGGGGGGGGGGGGGGGGGGGGGaaa.
    road  GGGGGGGGGGGGGGGGGGGGGGGGGaaa................................

          60
    walk  ...
    side  a..
    bike  ...
    road  ..+

    """

  with_tool(() => {
    expect run_command("", input: text) == CommandResult { stdout: review }
  })
}

test "an end moves only as far as the first of the next greens allows" with scenarios {
  text = """
    cycle 57
    pedestrian walk min-green 6 warning 20
    vehicle side min-green 5 warning 3
    vehicle road min-green 20 warning 3
    vehicle bus min-green 5 warning 3
    clearance walk <-> road 4
    clearance walk <-> bus 1
    clearance side <-> road 2
    clearance side <-> bus 2
    stage cross: walk side
    stage minor: side
    stage main weight 5: road bus
    """

  expected = csv_of("second,stage,walk,side,road,bus", [
    (6, "cross,GREEN,GREEN,red,red"),
    (16, "minor,flash,GREEN,red,red"),
    (3, "to main,flash,amber,red,red"),
    (1, "to main,flash,red,red,red"),
    (1, "to main,red,red,red,red"),
    (3, "to main,red,red,red,GREEN"),
    (20, "main,red,red,GREEN,GREEN"),
    (3, "to cross,red,red,amber,amber"),
    (2, "to cross,red,red,red,red"),
    (2, "to cross,red,GREEN,red,red"),
  ])

  with_tool(() => {
    expect run_command("--csv", input: text) == CommandResult { stdout: expected }
  })
}

test "the end of a stage of weight 0 stays put" with scenarios {
  text = slow_walk.replace("stage minor", "stage minor weight 0")

  review = """
    Cycle of 57 s: 57 s needed, 0 s spare

    Stages, each with the change that leads into it
    Stage  Weight  Needed  Spare  Length
    cross       1      13      0      13
    minor       0       1      0       1
    main        4      43      0      43

    Intervals
    Start  End  Seconds  Stage     walk   side   road
        0    6        6  cross     GREEN  GREEN  red
        6    7        1  minor     flash  GREEN  red
        7   10        3  to main   flash  amber  red
       10   26       16  to main   flash  red    red
       26   30        4  to main   red    red    red
       30   50       20  main      red    red    GREEN
       50   53        3  to cross  red    red    amber
       53   55        2  to cross  red    red    red
       55   57        2  to cross  red    GREEN  red

    Second by second: G is green, a is amber, f is flashing and . is red
          0         10        20        30        40        50
    walk  GGGGGGffffffffffffffffffff...............................
    side  GGGGGGGaaa.............................................GG
    road  ..............................GGGGGGGGGGGGGGGGGGGGaaa....

    """

  with_tool(() => {
    expect run_command("", input: text) == CommandResult { stdout: review }
  })
}

test "two ends in a row move, and Moved is what a stage gains less what it gives up"
    with scenarios {
  text = """
    cycle 75
    pedestrian walk min-green 6 warning 18
    pedestrian far min-green 4 warning 38
    vehicle side min-green 5 warning 3
    vehicle road min-green 5 warning 3
    vehicle tram min-green 10 warning 3
    clearance walk <-> road 3
    clearance side <-> road 2
    clearance road <-> tram 2
    clearance far <-> tram 4
    clearance side <-> tram 2
    clearance walk <-> tram 2
    stage cross: walk side far
    stage minor: side
    stage main weight 2: road
    stage rails weight 5: tram
    """

  review = """
    Cycle of 75 s: 63 s needed, 12 s spare

    Stages, each with the change that leads into it
    Stage  Weight  Needed  Spare  Moved  Length
    cross       1      11      1      0      12
    minor       1       6      1      9      16
    main        2      20      3     -2      21
    rails       5      26      7     -7      26

    Intervals
    Start  End  Seconds  Stage     walk   far    side   road   tram
        0    5        5  cross     GREEN  GREEN  GREEN  red    red
        5   21       16  minor     flash  flash  GREEN  red    red
       21   23        2  to main   flash  flash  amber  red    red
       23   24        1  to main   red    flash  amber  red    red
       24   26        2  to main   red    flash  red    red    red
       26   42       16  main      red    flash  red    GREEN  red
       42   43        1  to rails  red    flash  red    amber  red
       43   45        2  to rails  red    red    red    amber  red
       45   47        2  to rails  red    red    red    red    red
       47   68       21  rails     red    red    red    red    GREEN
       68   71        3  to cross  red    red    red    red    amber
       71   73        2  to cross  red    red    red    red    red
       73   75        2  to cross  GREEN  red    GREEN  red    red

    Check that these don't conflict, since they share no stage and have no clearance
    far with road

    Second by second: G is green, a is amber, f is flashing and . is red
          0         10        20        30        40        50
    walk  GGGGGffffffffffffffffff.....................................
    far   GGGGGffffffffffffffffffffffffffffffffffffff.................
    side  GGGGGGGGGGGGGGGGGGGGGaaa....................................
    road  ..........................GGGGGGGGGGGGGGGGaaa...............
    tram  ...............................................GGGGGGGGGGGGG

          60        70
    walk  .............GG
    far   ...............
    side  .............GG
    road  ...............
    tram  GGGGGGGGaaa....

    """

  with_tool(() => {
    expect run_command("", input: text) == CommandResult { stdout: review }
  })
}
