# Notes

## Open questions for the owner
- **What does settling the shifts "together" ask for?** Here they share one set of totals, rosters
  and rotation, and go in order of their starts. A shift goes earlier only where that leaves fewer
  shifts uncovered or compulsory. Nobody who is eligible is ever skipped to save them for another
  shift, and not every order is tried, so a shift can stay uncovered that another order would fill.
- **What is the required rest?** Here the agreement gives a shortest rest and a longest stretch
  between rests. A shorter break counts as part of the stretch. So staying on after a rostered shift
  is allowed, but only up to the longest stretch.
- **Is anything owed for a shift that nobody worked, or to someone compelled out of turn?** Here
  both are reported and nothing is owed, since nobody was passed over for someone else.
- **Does a shift that someone got out of turn offset one that they missed?** Here it does, minute for
  minute, if they had volunteered for it. Otherwise two people who got each other's shifts would
  both be owed one, and a single early mistake would be paid for on every shift that it displaced.
- **What is charged to someone who refuses a shift and is then compelled to work it?** Here the
  compulsory charge alone, even where the agreement makes that the smaller of the two.

## Rules that must always hold
1. Nobody is assigned a shift without its qualifications, or while they're on leave.
2. Nobody is assigned a shift that overlaps their other work, or leaves them without their rest.
3. A shift goes to the willing, eligible volunteer with the lowest total. Only when there is none is
   anyone compelled, and then it's the next eligible person in the rotation.
4. An offer that someone wasn't eligible to accept never counts as their refusal.
5. Each person's total rises by exactly the minutes charged, once per shift.
6. A volunteer whose shift went to someone else is listed with what they're owed, and nobody else is
   owed anything.
