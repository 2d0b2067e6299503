# Signal Stages to Seconds

Compiles a junction's traffic stages to a second-by-second table of lights. It builds the changes
between stages, keeps shared movements green and divides the spare seconds by weight. If the cycle is
too short, it shows which requirements are the reason.

    stet build                                       # writes tmp/main
    tmp/main examples/high-street.junction           # stages, intervals and a chart, for review
    tmp/main --csv examples/high-street.junction     # a row for each second
    sed 's/cycle 70/cycle 35/' examples/high-street.junction | tmp/main    # why 35 s is too short

It exits with 0 for a table, 1 if the cycle is too short, 2 if the input can't be used, and 3 if the
output couldn't be written.

## Describing a junction

    cycle 30

    vehicle    road  min-green 7  warning 3    # amber
    pedestrian walk  min-green 4  warning 5    # flashing

    clearance road -> walk 2
    clearance walk -> road 1

    stage drive weight 3: road
    stage cross: walk

- Times are whole seconds. Declare a movement above the lines that name it.
- `clearance A -> B 2` says that A and B conflict, and that A is red for 2 seconds, after its warning,
  before B turns green. Give both directions, or write `<->` if they're the same. **Movements with no
  clearance are taken not to conflict.** The review lists such pairs if they share no stage.
- Stages run in the order that they're written, and the first follows the last. A stage may have a
  `weight`, and a `min-green` for which all its movements are green together. Both default to 1.

That junction's review is:

    Cycle of 30 s: 22 s needed, 8 s spare

    Stages, each with the change that leads into it
    Stage  Weight  Needed  Spare  Length
    drive       3      13      6      19
    cross       1       9      2      11

    Intervals
    Start  End  Seconds  Stage     road   walk
        0   13       13  drive     GREEN  red
       13   16        3  to cross  amber  red
       16   18        2  to cross  red    red
       18   24        6  cross     red    GREEN
       24   29        5  to drive  red    flash
       29   30        1  to drive  red    red

    Second by second: G is green, a is amber, f is flashing and . is red
          0         10        20
    road  GGGGGGGGGGGGGaaa..............
    walk  ..................GGGGGGfffff.

When a stage ends, its movements all begin their warnings together, except those that the next stage
allows too. Each of the next stage's movements turns green as soon as its own clearances have passed.
To end one movement before another, give the other a further stage of its own.

## How sure is the table?

**Checked on every run.** Each table is checked against the description before it's printed, and the
program stops with no table if the check fails. It's proved that a table which passes keeps these rules
in every second, across the end of the cycle too:
- Conflicting movements are never green together, and every clearance holds.
- The intervals leave no gap, and add up exactly to the cycle.
- A movement allowed in consecutive stages stays green between them.
- Every green lasts its minimum, and is followed by exactly its warning and then by red.

The same check requires the stages to run in order, each for its minimum and with no other movement
green. That part of it is only tested.

**Proved.** The stages' needed and spare seconds add up to the cycle, and each stage's share of the
spare seconds is less than a second from what its weight asks for.

**Only tested.** Reading the description and printing the table are tested by examples. That a table
is found whenever the stages can fit, that the needed seconds are the fewest possible, and that a
refusal blames the right requirements are tested on random junctions, against a model controller and
a search of every stage length.
