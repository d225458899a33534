# Notes

## Open questions
SPEC.md leaves these open. Each has the answer that the service gives today.

- **Does a parent's note excuse an absence by itself?** Yes, unless it's withdrawn. Excused absences still count toward patterns, since a child who is "ill" every Monday is the case to notice.
- **Who wins when the teacher and the office disagree?** The office, whose records have times. A child who was in for any part of a half day is present for it, however late they came.
- **Is a child absent if they were sent home, or have a note, and nobody marked the register?** No. The half day stays unmarked.
- **How much is "much of the class"?** A third of those enrolled that day, from at least three households, so that one family in a small class can't hide its own absences.

## Rules that must always hold
1. My child's present, excused, unexplained and unmarked half days add up exactly to those for which they were enrolled and school was open.
2. A register that nobody marked never makes my child absent.
3. My child is never absent for a half day during which the office saw them, and a note never makes their record worse.
4. A day when much of the class was out is never held against my child, and every date behind a pattern is one that they really missed.
5. No other parent sees my child's records, and only the principal sees patterns.
6. Only the class's teachers and the office mark a register, only the office records arrivals and pickups, and only a child's guardians and the office write notes about them.
7. What the service said it saved is still there after a crash.
