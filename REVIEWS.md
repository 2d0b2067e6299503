# Reviews

## 2027-01-07, of abfade3

One small bug. I saw no unsafe table, wrong "too short", panic or slow run.

### Bug: red-amber that has plenty of room shortens other greens

    cycle 60
    vehicle ahead min-green 7 warning 3
    vehicle turn min-green 5 warning 3 red-amber 2
    vehicle side min-green 7 warning 3
    clearance ahead <-> side 2
    clearance turn <-> side 2
    stage lead: ahead turn
    stage main weight 3: ahead
    stage lag: ahead turn
    stage minor: side

- **Right answer:** the same greens as without `red-amber 2`. The stages then last 15, 17, 11 and 17 s,
  and `side` is green from 43 to 55. README.md said that red-amber "moves no green and changes no stage's
  seconds, where every stage is longer than any warning, second of red and red-amber together". Those
  come to 6 s here, and `turn` already has at least 14 s of red before each green.
- **What it did:** it exited with 0, and the stages last 15, 19, 10 and 16 s. `side` is green from 44 to
  55, so it loses a second, and so does the second green of `turn`. The table no longer matches the sheet
  on which red-amber was penciled in. Every minimum and clearance still holds.
- **For the owner:** NOTES.md allows this answer, since red-amber counts in the least cycle (33 s, up
  from 31), and the spare seconds are what's left. So the two pages disagreed. README.md now says that
  greens can move. If that's what you want, there's nothing to mend.

### Known gaps that could hurt a user, for the owner to decide

The first two were settled in an earlier ticket.
- **A forgotten clearance is silent if standard error is lost.** README.md's first junction, without its
  clearances and run with `--csv 2>&-`, exits with 0 and has the walk green during the road's amber.
- **A stage of weight 0 can keep seconds that the real cycle doesn't need.** Below, `two` lasts 18 s.
  Lengths of 40, 5 and 45 s would meet every minimum and clearance.

      cycle 90
      vehicle main min-green 30 warning 3
      vehicle turn min-green 5 warning 3
      vehicle side min-green 7 warning 3
      vehicle slip min-green 30 warning 3
      clearance main <-> side 2
      clearance turn <-> side 2
      stage one: main
      stage two weight 0: main turn slip
      stage three: side slip

- **The second of plain red before red-amber can get a cycle refused.** The bug's junction is too short
  at `cycle 32` by just that second. This is the open question in NOTES.md.

### What I tried
- All 24 given cases, which pass.
- 20,000 random junctions with shared and repeated greens, early ends and red-amber, against a controller
  written for this review. The CSV, the intervals, the chart, the stage names and the listed pairs agreed.
  Each chain added up, and for the small junctions a search found no table a second below the least cycle.
- 40,000 more with up to 30 stages, huge times and weights, or many overlapping greens, for panics and
  speed. A ring of 800 overlapping stages took 4 s.
- 40,000 with their clearances and stage lists reordered, or their weights scaled, which changed no
  stage's length. Starting from another stage changed none by more than a second.
- Red-amber that just fits and just doesn't, odd numbers, keywords and other scripts as names, control
  characters, line endings, a file cut at each byte, a description given twice, and the program's own
  output as its input. Also links, pipes, odd file names, and closed or full streams.
