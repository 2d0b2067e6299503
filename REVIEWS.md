# Reviews

## 2027-01-07, of abfade3

One small bug. I saw no unsafe table, wrong "too short", panic or slow run.

### Bug: red-amber that has plenty of room shortens other greens

    cycle 60
    vehicle ahead min-green 7 warning 3
    vehicle turn min-green 5 warning 3 red-amber 2
    vehicle side min-green 7 warning 3
    clearance ahead <-> side 2
    clearance turn <-> side 2
    stage lead: ahead turn
    stage main weight 3: ahead
    stage lag: ahead turn
    stage minor: side

- **Right answer:** the same greens as without `red-amber 2`. The stages then last 15, 17, 11 and 17 s,
  and `side` is green from 43 to 55. README.md said that red-amber "moves no green and changes no stage's
  seconds, where every stage is longer than any warning, second of red and red-amber together". Those
  come to 6 s here, and `turn` already has at least 14 s of red before each green.
- **What it did:** it exited with 0, and the stages last 15, 19, 10 and 16 s. `side` is green from 44 to
  55, so it loses a second, and so does the second green of `turn`. The table no longer matches the sheet
  on which red-amber was penciled in. Every minimum and clearance still holds.
- **For the owner:** NOTES.md allows this answer, since red-amber counts in the least cycle (33 s, up
  from 31), and the spare seconds are what's left. So the two pages disagreed. README.md now says that
  greens can move. If that's what you want, there's nothing to mend.

### Known gaps that could hurt a user, for the owner to decide

The first two were settled in an earlier ticket.
- **A forgotten clearance is silent if standard error is lost.** README.md's first junction, without its
  clearances and run with `--csv 2>&-`, exits with 0 and has the walk green during the road's amber.
- **A stage of weight 0 can keep seconds that the real cycle doesn't need.** Below, `two` lasts 18 s.
  Lengths of 40, 5 and 45 s would meet every minimum and clearance.

      cycle 90
      vehicle main min-green 30 warning 3
      vehicle turn min-green 5 warning 3
      vehicle side min-green 7 warning 3
      vehicle slip min-green 30 warning 3
      clearance main <-> side 2
      clearance turn <-> side 2
      stage one: main
      stage two weight 0: main turn slip
      stage three: side slip

- **The second of plain red before red-amber can get a cycle refused.** The bug's junction is too short
  at `cycle 32` by just that second. This is the open question in NOTES.md.

### What I tried
- All 24 given cases, which pass.
- 20,000 random junctions with shared and repeated greens, early ends and red-amber, against a controller
  written for this review. The CSV, the intervals, the chart, the stage names and the listed pairs agreed.
  Each chain added up, and for the small junctions a search found no table a second below the least cycle.
- 40,000 more with up to 30 stages, huge times and weights, or many overlapping greens, for panics and
  speed. A ring of 800 overlapping stages took 4 s.
- 40,000 with their clearances and stage lists reordered, or their weights scaled, which changed no
  stage's length. Starting from another stage changed none by more than a second.
- Red-amber that just fits and just doesn't, odd numbers, keywords and other scripts as names, control
  characters, line endings, a file cut at each byte, a description given twice, and the program's own
  output as its input. Also links, pipes, odd file names, and closed or full streams.

## 2027-01-07, a second review, of 5d25eb3

Two small bugs, neither of which touches safety. I saw no panic.

### Bug 1: further seconds can miss their weight's share by more than a second

    cycle 49
    pedestrian walk min-green 40 warning 8
    vehicle turn min-green 13 warning 4
    vehicle road min-green 16 warning 4
    clearance road -> turn 0
    clearance turn -> road 1
    stage one weight 3: turn
    stage two: walk turn
    stage three: walk
    stage four: walk
    stage five weight 6: walk road

- **Right answer:** `five` lasts 26 or 27 s. README.md says that further seconds are "divided by weight,
  to within a second, as far as overlapping requirements allow". The turn needs 17 s of the first two
  stages, and the last three need 1, 1 and 16 s by themselves. That leaves 14 s, and the shares are 1.75,
  1.75 and 10.5 s. The requirements allow that: with stage minimums of 3, 3 and 26 s, the program prints
  those lengths in the same cycle.
- **What it did:** it exited with 0, and those stages last 2, 2 and 28 s, so `five` got 12 of the 14.
- **How often:** 10 of 40,000 random junctions were more than a second off. The worst that a search found,
  with up to eight stages, was 2.25 s. NOTES.md's rule for overlaps compares only two stages at a time,
  and this table meets it.

### Bug 2: a refusal doesn't always give the first mistake

    cycle 60
    vehicle bus min-green 5 warning 3
    vehicle road min-green 7 warning 3
    pedestrian walk min-green 4 warning 5
    clearance road -> walk 2
    stage drive: road
    stage cross: walk

- **Right answer:** line 2, since no stage allows `bus`. NOTES.md says that a description is refused "at
  its first mistake", and makes exceptions only for `early` lines and the CSV's headings.
- **What it did:** it exited with 2 and gave line 5, for the missing `clearance walk -> road`. Likewise, a
  misspelled name on line 6 is given ahead of a stage on line 5 that allows conflicting movements.
- **For the owner:** each message is true, so rewording the note may be enough.

### A gap that could hurt a user, for the owner to decide

- **The whole junction can stand idle while a green could have gone on at no cost.** Below, `side` turns
  amber at second 11, and nothing is green for 19 s while `road` waits for the walk to clear. With
  `stage minor min-green 19`, `side` gets 14 s more green, and no other movement's light changes. The rules
  allow this, since the seconds of a long clearance are divided by weight, and `main` spends its share
  waiting.

      cycle 57
      pedestrian walk min-green 6 warning 20
      vehicle side min-green 5 warning 3
      vehicle road min-green 20 warning 3
      clearance walk <-> road 4
      clearance side <-> road 2
      stage cross: walk side
      stage minor: side
      stage main weight 4: road

### What I tried
- "The same table as today", against builds of earlier commits: 20,000 random junctions with no red-amber
  against 3e513f5, and 20,000 with no early end either against 2882aad and a320bb6. Every review and
  "too short" was the same, byte for byte.
- The Needed column of 40,000 junctions against a division that isn't rounded to seconds, which found bug 1.
- 15,000 tables with one thing changed. Writing worked-out seconds back with `by` never changed the CSV. A
  higher weight, or a cycle 5 s longer, now and then cost a stage one odd second, and never more.
- Many conflicts with repeated greens. 32 stages and 12,288 clearances took 0.4 s, and 100 stages with
  30,000 took 15 s. Four stages with 750,000 clearances took 2 s.
- Repeated and mistaken options, a folder, closed input, UTF-16, wide names, names that are numbers, and
  two mistakes at once. Two things were too slight to count: a "too short" prints a line break or a color
  code in the file's name as it is, and `--help` to a full device exits with 101, not 3.
