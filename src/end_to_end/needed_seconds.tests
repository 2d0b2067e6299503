// Which stages get the needed seconds, where a green lasts through several of them.
import server/scenarios { CommandResult, run_command }
import ../main { with_tool }

// By themselves, lead needs 17 s and through needs 1 s. The green that they share needs 16 s more.
test "only the seconds beyond what each stage needs by itself are divided" with scenarios {
  text = """
    cycle 52
    vehicle main min-green 29 warning 3
    vehicle turn min-green 12 warning 3
    vehicle side min-green 7 warning 3
    clearance main -> side 2
    clearance side -> main 2
    clearance turn -> side 2
    clearance side -> turn 2
    stage lead weight 1 min-green 1: main turn
    stage through weight 1 min-green 1: main
    stage minor weight 1 min-green 1: side
    """

  review = """
    Cycle of 52 s: 46 s needed, 6 s spare

    Stages, each with the change that leads into it
    Stage    Weight  Needed  Spare  Length
    lead          1      25      2      27
    through       1       9      2      11
    minor         1      12      2      14

    Intervals
    Start  End  Seconds  Stage     main   turn   side
        0   22       22  lead      GREEN  GREEN  red
       22   25        3  through   GREEN  amber  red
       25   33        8  through   GREEN  red    red
       33   36        3  to minor  amber  red    red
       36   38        2  to minor  red    red    red
       38   47        9  minor     red    red    GREEN
       47   50        3  to lead   red    red    amber
       50   52        2  to lead   red    red    red

    Second by second: G is green, a is amber, f is flashing and . is red
          0         10        20        30        40        50
    main  GGGGGGGGGGGGGGGGGGGGGGGGGGGGGGGGGaaa................
    turn  GGGGGGGGGGGGGGGGGGGGGGaaa...........................
    side  ......................................GGGGGGGGGaaa..

    """

  with_tool(() => {
    expect run_command("", input: text) == CommandResult { stdout: review }
  })
}

test "further seconds keep to their shares where shared greens overlap" with scenarios {
  text = """
    cycle 49
    pedestrian walk min-green 40 warning 8
    vehicle turn min-green 13 warning 4
    vehicle road min-green 16 warning 4
    clearance road -> turn 0
    clearance turn -> road 1
    stage one weight 3: turn
    stage two: walk turn
    stage three: walk
    stage four: walk
    stage five weight 6: walk road
    """

  review = """
    Cycle of 49 s: 49 s needed, 0 s spare

    Stages, each with the change that leads into it
    Stage  Weight  Needed  Spare  Length
    one         3       9      0       9
    two         1       8      0       8
    three       1       3      0       3
    four        1       3      0       3
    five        6      26      0      26

    Intervals
    Start  End  Seconds  Stage   walk   turn   road
        0    4        4  one     flash  GREEN  red
        4    5        1  one     red    GREEN  red
        5   13        8  two     GREEN  GREEN  red
       13   16        3  three   GREEN  amber  red
       16   17        1  four    GREEN  amber  red
       17   19        2  four    GREEN  red    red
       19   45       26  five    GREEN  red    GREEN
       45   49        4  to one  flash  red    amber

    Second by second: G is green, a is amber, f is flashing and . is red
          0         10        20        30        40
    walk  ffff.GGGGGGGGGGGGGGGGGGGGGGGGGGGGGGGGGGGGGGGGffff
    turn  GGGGGGGGGGGGGaaaa................................
    road  ...................GGGGGGGGGGGGGGGGGGGGGGGGGGaaaa

    """

  with_tool(() => {
    expect run_command("", input: text) == CommandResult { stdout: review }
  })
}

test "a movement that's green twice gets its warning and a second of red both times"
    with scenarios {
  text = """
    cycle 8
    pedestrian north min-green 2 warning 2
    pedestrian east min-green 1 warning 2
    stage one: east
    stage two weight 3 min-green 2: north
    stage three weight 3: north east
    stage four: north
    """

  review = """
    Cycle of 8 s: 8 s needed, 0 s spare

    Stages, each with the change that leads into it
    Stage  Weight  Needed  Spare  Length
    one         1       3      0       3
    two         3       3      0       3
    three       3       1      0       1
    four        1       1      0       1

    Intervals
    Start  End  Seconds  Stage   north  east
        0    1        1  one     red    GREEN
        1    3        2  two     GREEN  flash
        3    4        1  two     GREEN  red
        4    5        1  three   GREEN  GREEN
        5    6        1  four    GREEN  flash
        6    7        1  to one  flash  flash
        7    8        1  to one  flash  red

    Second by second: G is green, a is amber, f is flashing and . is red
           0
    north  .GGGGGff
    east   Gff.Gff.

    """

  with_tool(() => {
    expect run_command("", input: text) == CommandResult { stdout: review }
  })
}
