# Signal Stages to Seconds

Compiles a junction's traffic stages to a second-by-second table of lights. It builds the changes
between stages, keeps shared movements green and divides the spare seconds by weight. If the cycle is
too short, it shows which requirements are the reason.

    stet build                                       # writes tmp/main
    tmp/main examples/high-street.junction           # stages, intervals and a chart, for review
    tmp/main --csv examples/high-street.junction     # a row for each second
    sed 's/cycle 70/cycle 35/' examples/high-street.junction | tmp/main    # why 35 s is too short

It exits with 0 for a table, 1 if the cycle is too short, 2 if the input can't be used, and 3 if the
output couldn't be written.

## Describing a junction

    cycle 30

    vehicle    road  min-green 7  warning 3    # amber
    pedestrian walk  min-green 4  warning 5    # flashing

    clearance road -> walk 2
    clearance walk -> road 1

    stage drive weight 3: road
    stage cross: walk

- Times are whole seconds. Declare a movement above the lines that name it.
- `clearance A -> B 2` says that A and B conflict, and that A is red for 2 seconds, after its warning,
  before B turns green. Give both directions, or write `<->` if they're the same. **Movements with no
  clearance are taken not to conflict.** The review lists such pairs if they share no stage, and
  `--csv` lists them on standard error, ahead of its table.
- `--csv` refuses a movement named `second` or `stage`, since it has columns with those headings.
- Stages run in the order that they're written, and the first follows the last. A stage may have a
  `weight`, and a `min-green` for which all its movements are green together. Both default to 1.

That junction's review is:

    Cycle of 30 s: 22 s needed, 8 s spare

    Stages, each with the change that leads into it
    Stage  Weight  Needed  Spare  Length
    drive       3      13      6      19
    cross       1       9      2      11

    Intervals
    Start  End  Seconds  Stage     road   walk
        0   13       13  drive     GREEN  red
       13   16        3  to cross  amber  red
       16   18        2  to cross  red    red
       18   24        6  cross     red    GREEN
       24   29        5  to drive  red    flash
       29   30        1  to drive  red    red

    Second by second: G is green, a is amber, f is flashing and . is red
          0         10        20
    road  GGGGGGGGGGGGGaaa..............
    walk  ..................GGGGGGfffff.

When a stage ends, its movements all begin their warnings together, except those that the next stage
allows too. Each of the next stage's movements turns green as soon as its own clearances have passed.
To end one movement before another, give the other a further stage of its own.

## How sure is the answer?

**Checked on every run.** Each table and each "too short" is checked against the description before
it's printed, and the program stops with neither if a check fails. The code that finds them isn't
proved, but the checks are.

It's proved that a table which passes keeps these rules in every second, across the end of the cycle too:
- Conflicting movements are never green together, and every clearance holds.
- The intervals leave no gap, and add up exactly to the cycle.
- The lights run through the stages once each and in order. Each stage's movements are green together
  for its minimum, with no other green. In a change, only the next stage's movements may be green.
  Each interval names the stage or the change that it's really in.
- A movement allowed in consecutive stages stays green between them.
- Every green lasts its minimum, and is followed by exactly its warning and then by red. No warning
  shows at any other time.
- Each stage's intervals add up to its needed and its spare seconds.

It's proved of a "too short" which passes, for any number of stages:
- No table could keep the first five of those rules in your cycle, or in any cycle below the one that's
  named as the least. The same goes for any cycle below a table's needed seconds.
- Each requirement in the chain is one that you gave, or the second of red before a movement's next
  green. They follow one another around the cycle, and together overrun any cycle below that least.

So "too short" is about your stages as written, in which a green can't outlast its last stage or end
before it. Other stages for the same movements might fit.

**Proved.** The stages' needed and spare seconds add up to the cycle, and each stage's share of the
spare seconds is less than a second from what its weight asks for. The code that prints is given the
junction that was read, and the table or the chain that passed its checks. Before a CSV begins, the
pairs that were found to share no stage and have no clearance are sent to standard error. The headings
that a CSV is given all differ, which is checked before each one.

**Only tested,** by examples and on random junctions:
- That no check ever stops the program, and that the cycle named as the least does get a table, unless
  it's above the limit of 999,999,999.
- That each movement turns green as soon as it may, against a model controller.
- That each stage first gets what it needs by itself, and that the further seconds which a shared green
  or a long clearance needs are divided by weight, to within a second, as far as overlapping
  requirements allow. Who gets an odd second is tested by examples alone.
- Finding the pairs that share no stage and have no clearance, and listing them in the review.
- Reading the description. The proofs start from what was read, so random junctions are written out
  and read back. Its refusals are tested by examples alone, except for unusual line breaks.
- Printing. The review, its chart and the CSV are read back and compared with the table, and each row
  of a "too short" with the line of the description that it quotes.

The claims are on `compile` in src/compiler.stet, on `make` in src/plan.stet, on `repeated_heading`
in src/report.stet, and above `main` in src/main.stet. Their terms are defined in src/safety.stet,
src/blame.stet and src/plan.stet.
