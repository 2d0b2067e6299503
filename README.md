# Signal Stages to Seconds

This command is for engineers who time traffic signals. You describe a junction as stages, each of which
allows some vehicle and pedestrian movements, and it prints what every light shows in every second of
the cycle. It builds the changes between stages, keeps shared movements green and divides the spare
seconds by your weights. If the cycle is too short, it shows which requirements are the reason.

Before a table is printed, proved checks confirm that it keeps your clearances, minimum greens and
warnings, and adds up to your cycle. Reading your file and printing the table are only tested.
[How sure is the answer?](#how-sure-is-the-answer) has the whole list.

## Timing a junction

The file examples/crossing.junction describes a road with a pedestrian crossing:

    cycle 30

    vehicle    road  min-green 7  warning 3    # amber
    pedestrian walk  min-green 4  warning 5    # flashing

    clearance road -> walk 2
    clearance walk -> road 1

    stage drive weight 3: road
    stage cross: walk

From the top of the project, build the command and run it on that file:

    stet build
    tmp/main examples/crossing.junction

It prints this review:

    Cycle of 30 s: 22 s needed, 8 s spare

    Stages, each with the change that leads into it
    Stage  Weight  Needed  Spare  Length
    drive       3      13      6      19
    cross       1       9      2      11

    Intervals
    Start  End  Seconds  Stage     road   walk
        0   13       13  drive     GREEN  red
       13   16        3  to cross  amber  red
       16   18        2  to cross  red    red
       18   24        6  cross     red    GREEN
       24   29        5  to drive  red    flash
       29   30        1  to drive  red    red

    Second by second: G is green, a is amber, f is flashing and . is red
          0         10        20
    road  GGGGGGGGGGGGGaaa..............
    walk  ..................GGGGGGfffff.

The 22 needed seconds are the least cycle that meets every requirement. The other 8 are spare, and the
weights divide them 3 to 1. Second 0 is the first in which all of the first stage's movements are green.
For a larger junction, try examples/high-street.junction.

With `--csv`, it prints only the lights, with a row for each second:

    tmp/main --csv examples/crossing.junction | head -n 3

The first rows are:

    second,stage,road,walk
    0,drive,GREEN,red
    1,drive,GREEN,red

If you name no file, it reads standard input. This tries the same junction with a cycle of 21 s:

    sed 's/cycle 30/cycle 21/' examples/crossing.junction | tmp/main

That's too short, so it prints no table, and explains why on standard error:

    stages: standard input: a cycle of 21 s is too short, and 22 s is the least that works

    The longest chain of requirements that have to follow one another is:
    Seconds  Line  Requirement             Then ends
          3     3  warning of road
          2     6  clearance road -> walk
          4     4  minimum green of walk   stage cross
          5     4  warning of walk
          1     7  clearance walk -> road
          7     3  minimum green of road   stage drive
         22        in all, in one cycle

It exits with 0 for a table, 1 if the cycle is too short, 2 if the input can't be used, and 3 if the
output couldn't be written.

## Describing a junction

A description has one statement on each line, and `#` begins a comment. Times are whole seconds, and
the parts in brackets are optional.

    cycle SECONDS
    vehicle NAME min-green SECONDS warning SECONDS [red-amber SECONDS]
    pedestrian NAME min-green SECONDS warning SECONDS
    clearance FROM -> TO SECONDS
    stage NAME [weight NUMBER] [min-green SECONDS]: MOVEMENT...
    early MOVEMENT in STAGE [by SECONDS]

- Each vehicle or pedestrian is a movement, and has to be declared above the lines that name it. Its
  warning follows each of its greens, and is amber for a vehicle and flashing for a pedestrian.
- `clearance A -> B 2` says that A and B conflict, and that A is red for 2 seconds, after its warning,
  before B turns green. Give both directions, or write `<->` if they're the same. **Movements with no
  clearance are taken not to conflict.** The review lists such pairs if they share no stage, and
  `--csv` lists them on standard error, ahead of its table.
- Stages run in the order that they're written, and the first follows the last. A stage may have a
  `weight`, and a `min-green` for which all its movements are green together. Both default to 1.
- `--csv` refuses a movement named `second` or `stage`, since it has columns with those headings.

## How the stages are timed

When a stage ends, its movements all begin their warnings together, except those that the next stage
allows too and those that ended early. Each of the next stage's movements turns green as soon as its
own clearances have passed.

The needed seconds make up the least cycle. From what each needs by itself, all stages grow in proportion
to their weights, and each stops only when more would lengthen the least cycle. Stages of weight 0 grow
last, and alike. A stage's needed seconds are less than a second from that exact share. Odd seconds go to
the largest remainders where they fit, and in a tie to the earlier stage.

## When a change waits for an earlier stage

A change may have to wait for a movement that ended a stage or more ago. So once the needed and the spare
seconds are divided, each stage's end moves as far into the change after it as it can without any green
beginning later. The greens that end with the stage, and its early ends, move with it.

    cycle 57

    pedestrian walk  min-green 6   warning 20
    vehicle    side  min-green 5   warning 3
    vehicle    road  min-green 20  warning 3

    clearance walk <-> road 4
    clearance side <-> road 2

    stage cross: walk side
    stage minor: side
    stage main weight 4: road

The road has to wait for the walk anyway, so the side road stays green for 14 s more:

    Stage  Weight  Needed  Spare  Moved  Length
    cross       1      13      0      0      13
    minor       1       5      0     14      19
    main        4      39      0    -14      25

          0         10        20        30        40        50
    walk  GGGGGGffffffffffffffffffff...............................
    side  GGGGGGGGGGGGGGGGGGGGGGGGGaaa...........................GG
    road  ..............................GGGGGGGGGGGGGGGGGGGGaaa....

- `Moved` is the seconds that a stage gained, less those that it gave up. The column is there only if some
  end moves. `Needed`, `Spare` and the weights describe the seconds before the move.
- The end of a stage of weight 0 stays put, and so does one with no change after it.

## Ending a movement early

The line `early walk in minor by 3` ends the walk's green 3 seconds before the stage `minor` ends, so that
it clears while the rest of the stage runs. Its whole warning begins at once, and its clearances count
from the end of that warning.

Without `by`, it ends early by the fewest seconds, perhaps 0, for which it holds up nothing. That is, no
movement of the next stage waits longer for it than for the stage's end and the stage's other movements.
One of those that has `by` counts with its early end, and one that's also being worked out is left out.

    cycle 40

    vehicle    road  min-green 7  warning 3
    vehicle    side  min-green 5  warning 3
    pedestrian walk  min-green 4  warning 8

    clearance road <-> side 2
    clearance road <-> walk 2

    stage main: road
    stage minor: side walk

    early walk in minor

The walk needs 10 s to clear and the side road needs 5, so the review has these:

    Early ends
    Movement  Stage  Seconds
    walk      minor        5

          0         10        20        30
    road  GGGGGGGGGGGGGGaaa.......................
    side  ...................GGGGGGGGGGGGGGGGaaa..
    walk  ...................GGGGGGGGGGGffffffff..

- The line comes below its movement and its stage. If the movement has another green in the cycle, the
  line doesn't touch that one.
- The stage keeps its name until it ends, and none of the next stage's movements turns green before then.
- The movement still gets its whole minimum green, and the stage's minimum is over by its first early end.
- A movement that the next stage allows too can't end early, and some movement of each stage has to
  have no `early` line.
- In a "too short" chain, `early end of NAME` is positive where it lengthens the chain, and negative
  where it shortens it.

## Red and amber before a green

A vehicle with `red-amber SECONDS` shows red-amber for that long just before each of its greens. The
settings may come in any order, `red-amber 0` is the same as none, and a pedestrian can't have it. The
intervals and the CSV say `red-amber`, and the chart has `+`. Add `red-amber 2` to the road's line in
examples/crossing.junction, and its chart becomes:

    Second by second: G is green, a is amber, f is flashing, + is red-amber and . is red
          0         10        20
    road  GGGGGGGGGGGGGaaa............++
    walk  ..................GGGGGGfffff.

- The seconds may fall in an earlier stage, or run back across the end of the cycle. There are none where
  a movement stays green from one stage into the next.
- Traffic is still stopped, so red-amber counts as red in a clearance and adds nothing to one. It may
  show whatever the other movements are showing.
- It's never trimmed, and comes after the vehicle's own warning and at least a second of plain red. If
  its greens are too close together for that, the green waits. That wait counts in the needed seconds, as
  a clearance does, so the least cycle may rise. A "too short" chain shows it as `red-amber of NAME`.

### Red-amber can move other greens

The needed seconds are worked out for the least cycle, and not for yours. So red-amber that has plenty of
room in your cycle can still change them, and leave fewer seconds to spare. Here the turn is green twice:

    cycle 60
    vehicle ahead min-green 7 warning 3
    vehicle turn min-green 5 warning 3 red-amber 2
    vehicle side min-green 7 warning 3
    clearance ahead <-> side 2
    clearance turn <-> side 2
    stage lead: ahead turn
    stage main weight 3: ahead
    stage lag: ahead turn
    stage minor: side

Between the turn's greens in `lead` and `lag`, it needs 3 s of amber, 1 s of red and 2 s of red-amber.
Those last 2 s raise the least cycle from 31 s to 33 s, and go to `main` as needed seconds. That leaves
`lag` and `minor` with one spare second fewer each. Without the red-amber, the chart has these rows:

    turn   GGGGGGGGGGaaa..............GGGGGGGGGGGaaa...................
    side   ...........................................GGGGGGGGGGGGaaa..

With it, the turn's second green and the side road's green are each a second shorter:

    turn   GGGGGGGGGGaaa..............++GGGGGGGGGGaaa................++
    side   ............................................GGGGGGGGGGGaaa..

## How sure is the answer?

**Checked on every run.** Each table and each "too short" is checked against the description before
it's printed. If a check fails, the program stops and prints neither. The checks are proved, but the
code that finds the answer isn't.

A table that passes keeps these rules in every second, across the end of the cycle too:
1. Movements with a clearance between them are never green together, and every clearance holds.
2. The intervals leave no gap, and add up exactly to the cycle.
3. The stages run once each and in order. A stage's movements are green together for its minimum, with
   no other green. Each then stays green until the stage ends, or until exactly its early end. In a
   change, only the next stage's movements may be green. Each interval's lights fit the stage or the
   change that it names.
4. A movement allowed in consecutive stages stays green between them.
5. Every green lasts its minimum, and is followed by exactly its warning and then by plain red. No
   warning shows at any other time.
6. Every green comes straight after exactly its movement's seconds of red-amber, which shows at no other
   time.
7. Each stage's intervals add up to its needed, its spare and its moved seconds. No cycle shorter than
   the total of the needed seconds could keep rules 1 to 6.

When a "too short" passes:
- No table could keep rules 1 to 6 in your cycle, or in any cycle below the one that it names as the least.
- Each requirement in its chain is one that you gave, an early end that you had worked out, or the second
  of red after a movement's warning. They follow one another around the cycle, and together overrun any
  cycle below that least.

So "too short" is about your stages and early ends as written. Others might fit.

**Proved.**
- The stages' needed and spare seconds add up to the cycle, and each stage's spare seconds are
  less than a second from what its weight asks for. Which stages get the needed seconds is only tested.
- An early end without `by` gets the fewest seconds for which no movement of the next stage has to wait
  longer for it than for the stage's end and the stage's other movements. Any of those that's also being
  worked out is left out. Seconds that you gave with `by` aren't changed.
- The moves that are worked out take no stage's end backward, and delay no green. An end stays put if its
  weight is 0 or no green begins in the next stage, and any other would delay a green with one more second.
  Finding where the ends were, and what each green waits for and how long, is only tested.
- The code that prints is given the junction that was read, and the answer that passed its checks.
- Before a CSV begins, the pairs that were found to share no stage and have no clearance are sent to
  standard error. If that can't be written, you get the CSV without them.
- A CSV's headings all differ, which is checked before each one.

**Only tested.** The rest is tested by examples and on random junctions:
- That no check ever stops the program, and that the cycle named as the least does get a table, unless
  it's above the limit of 999,999,999.
- That each movement turns green as soon as it may, and then stays green for the rest of the change,
  against a model controller. So it's only tested that, in the table itself, a worked-out early end
  delays no green of the next stage.
- That in the table each stage with a weight ends as late as it can, and that no green loses a second by
  that, against the same controller.
- That the table stops saying `to STAGE` as soon as all of that stage's movements are green.
- That red-amber which has room moves no green and changes no stage's seconds. This is tested only where
  every stage's own `min-green` is longer than any warning, second of red and red-amber together.
  **Otherwise greens can move, even in a long cycle,** as [the example above](#red-amber-can-move-other-greens)
  shows.
- That each stage's needed seconds are less than a second from its exact share, and who gets the odd ones,
  against a model in exact fractions. Who gets an odd spare second is tested by examples alone.
- Finding the pairs that share no stage and have no clearance, and listing them in the review.
- Reading the description. The proofs start from what was read, so random junctions are written out
  and read back. Its refusals are tested by examples alone, except for unusual line breaks and for which
  of several mistakes is given.
- Printing. The review, its chart and the CSV are read back and compared with the table, and each row
  of a "too short" with the line of the description that it quotes.

## Working on the code

src/main.stet reads a description with src/description.stet, and hands it to `compile` in
src/compiler.stet. That finds each green and what it waits for (src/runs.stet), decides how long each
stage lasts (src/plan.stet), lays out the lights (src/timetable.stet) and checks them (src/safety.stet).
src/report.stet prints the table, and src/shortfall.stet explains a cycle that's too short. NOTES.md has
the rules that a change has to keep.

The claims are on `compile`, on `make` in src/plan.stet, on `shifts` in src/stage_ends.stet, on `read` in
src/description.stet, on `work_out` in src/early_ends.stet, on `repeated_heading` in src/report.stet, and
above `main` in src/main.stet. Their terms are defined in src/safety.stet, src/blame.stet, src/plan.stet,
src/runs.stet, src/needs.stet and src/early_ends.stet.

A module's tests are in the .tests file beside it. Those in src/end_to_end/ run the whole command, with a
file for each subject, and the scripts in test/ run the built program. These two commands check it all:

    stet prove --thorough
    stet test --thorough --scripts
