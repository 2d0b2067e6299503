# Notes

## Open questions about the spec
- **Where does a clearance begin?** Here it begins when the warning ends, so it's time on red. If the
  engineers mean an intergreen, which begins when the green ends, their tables will be safe but
  slower than they need be.
- **Which seconds are spare?** Here they're the cycle less the shortest cycle that meets every
  requirement. The weights divide only those, and not the whole cycle.
- **Is a minimum green a movement's or a stage's?** Every movement has one, and a stage may too.

## Rules that must always hold
1. Conflicting movements are never green together.
2. Every clearance that I supplied holds, across a short stage and across the end of the cycle too.
3. The intervals add up exactly to the cycle length.
4. My stages run in order, and a movement allowed in consecutive stages stays green between them.
5. Every green lasts its minimum, and is followed by its whole warning and then by red.
6. Spare seconds are divided by my weights, to within a second.
7. I'm told that the cycle is too short only when it is, and the requirements shown are the reason.
