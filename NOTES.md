# Notes

## Rules that must always hold
1. Conflicting movements are never green together.
2. Every clearance that I supplied holds, across a short stage and across the end of the cycle too.
   Red-amber counts as red in a clearance.
3. The intervals add up exactly to the cycle length.
4. My stages run in order, and a movement allowed in consecutive stages stays green between them.
5. Every green lasts its minimum, and is followed by its whole warning and then by at least a second of
   plain red.
6. Each green of a vehicle with `red-amber` comes straight after exactly its seconds of red-amber, which
   shows at no other time.
7. A green that I end early ends exactly its seconds before its stage does, and no other green ends
   before its stage.
8. A movement whose early end was worked out never holds up a movement of the next stage.
9. Before the stages' ends move, the spare seconds are divided by my weights, to within a second.
10. No stage with a weight above 0 could end a second further into the change after it without some green
    beginning later. Moving an end shortens no green.
11. I'm told that the cycle is too short only when it is, and the requirements shown are the reason.
12. I never get a table, in either form, without being told of every pair that shares no stage and has
    no clearance. The one exception is `--csv` when standard error can't be written, which prints its
    table and gives the same exit code as if it could.
13. No two columns of a CSV have the same heading.

## Other rules
- A pedestrian's line is refused even for `red-amber 0`.
- A warning may run on into the next stage, if it conflicts with nothing there.
- A movement that every stage allows is green all the time, whatever its minimum.
- A shared movement's minimum green covers its whole unbroken green, and not each stage. A movement
  that's green twice in a cycle gets its minimum both times.
- An early end is never trimmed to fit the cycle, and spare seconds never change it. It counts in the
  needed seconds and in the least cycle, which may rise or fall.
- An odd needed second fits if the other stages can still make up the least cycle, each less than a
  second from its exact share. Only the remainders count, so a stage of weight 0 may get one that a stage
  with a weight could have taken.
- A stage of weight 0 may have a share of the further needed seconds, if the only way to move them also
  shortens a stage with a weight.
- An odd spare second goes to the largest remainder, and in a tie to the earlier stage.
- When the cycle is too short, only the longest chain of requirements is shown. Shortening it may bring
  another to light. A chain can span several cycles, if greens overlap.
- In a chain, the row for red-amber comes after the row for the second of red.
- A chain has no row for 0 seconds, so none for an early end that was worked out as 0. Where a stage's
  minimum is followed by several equally early ends, it names the one that was written first.
- A chain never blames a movement whose seconds were worked out for the wait of one in the next stage.
  It shows what that one waits for anyway.
- A refusal and a "too short" don't list the pairs that have no clearance.
- A refusal comes ahead of "too short". It gives one mistake, from the first of these groups that has
  any. Within a group, it's the one on the earliest line.
  1. The text isn't UTF-8.
  2. A line can't be read. That includes a number out of range, a name that isn't declared above it,
     anything that's given twice, an empty stage, and an `early` line whose seconds are 0 or whose stage
     doesn't allow its movement.
  3. There's no `cycle` line, or else no `stage` line.
  4. A clearance is given in only one direction, a stage allows conflicting movements, or a movement is
     in no stage.
  5. Every weight is 0.
  6. The next stage allows an `early` line's movement too, or the line is the last of those that leave a
     stage with no movement that lasts to its end, even if some would be worked out as 0.
  7. With `--csv`, a movement's name would repeat a heading.
- The review has a row for each `early` line, in the order written, and no such table if there's none.
- A line ends with LF or CR LF. Any other line break with text on both sides of it, such as a lone CR,
  is refused, even in a comment.
- Numbers go up to 999,999,999, so that sums can't overflow. A cycle and a minimum green are at least 1.
  An early end that's worked out may be longer, and then no cycle is long enough.
- A name begins with a letter or a digit, in any script, and may also hold `_`, `-` and `.`. Names are
  taken exactly as typed, so case matters, and an accent that's typed in two ways makes two names.
