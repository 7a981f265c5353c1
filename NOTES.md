# Notes

## Open questions for the owner
None.

## Rules that must always hold
1. Nobody is assigned a shift without its qualifications, during their leave or other work, or
   without their rest.
2. A shift goes to the first willing, eligible volunteer. Those who have makeup minutes are ahead of
   those who have none, and within each lot it's lowest total and then seniority. Only when there is
   none is anyone compelled, and then it's the next eligible person in the rotation.
3. An offer that someone wasn't eligible to accept never counts as their refusal.
4. Each person's total rises by exactly the minutes charged, once per shift.
5. No shift is settled ahead of one that starts a longest stretch plus a shortest rest before it, or
   more.
6. No group has more shifts uncovered, or as many uncovered and more compulsory, than it would have
   in order of starts from the same totals, makeup minutes, work and rotation.
7. An audit or a closing never takes an award to be of another shift, or to another person, than it
   named.
8. Awards that follow the settlement, in its order and with null where uncovered, close with no
   differences, and with its totals, makeup minutes and rotation.
9. A volunteer whose shift went to someone else is listed with what they're owed. A closing owes
   them all of it or, if it clashes, owes it to the first in its line for whom it doesn't, and owes
   nobody else. So a shift is owed to one person at most, and never clashes with their real work so
   far or with another shift owed to them, in this period or an earlier one.
10. The next period opens with exactly what this one closed with. `--from` only leaves out past
    work, leave and owed shifts, and never loses or cuts short one that ends after its time.
11. If a later period is accepted, `--from` has changed neither who is due its shifts nor what's
    owed, under the same agreement and past work.

## Other rules
These are the rules that neither SPEC.md nor README.md gives.

### Offers and charges
- A shift is for one person, and isn't split. For two nurses, list two shifts.
- Nobody is eligible for a shift that is longer than the longest stretch.
- Leave isn't work, so it needs no rest before or after it.
- A refusal is judged when its shift is settled, even if that person then gets a shift at the same
  hours. So refusing two simultaneous shifts is charged twice.
- Someone who refuses a shift and is then compelled to work it gets the compulsory charge alone,
  even where that's the smaller of the two.
- Someone who is skipped in the rotation keeps their place, and volunteering doesn't move it.
- Half a minute of a charge rounds up.
- An offer uses up makeup minutes, down to 0, even if it's charged at 0%. Being compelled uses none,
  even after a refusal. Nor does being skipped as ineligible, or being passed over, even with pay.

### The order of the shifts
- Shifts that start together are taken as listed. Audits and explanations follow the order that's
  kept.
- A new group begins at each shift that starts a longest stretch plus a shortest rest, or more,
  after the start of the one just before it. Each group is settled from what the earlier ones left.
- A shift's recent ones start less than a longest stretch plus a shortest rest before it. The people
  that it needed are those who were eligible before the first of them, were then taken by that or
  any shift after it, and who accept it or, if it's uncovered, are in the rotation.
- If recent shifts took those people, it's tried ahead of the first that did. Any older shifts that
  it would pass go just ahead of it. That becomes one of its group's moves if it leaves fewer of the
  shifts so far uncovered, or as many uncovered and fewer compulsory.

### Awards and remedies
- Whoever got a shift counts as compelled unless they volunteered and accepted. Someone who is
  compelled out of turn is reported, and is owed nothing.
- A closing charges whoever got a shift even if they were ineligible, and uses up their makeup
  minutes if they accepted it. If they were compelled and are exempt, they don't join the rotation.
- When two awards to one person clash, both are listed as ineligible. They aren't refused, even at
  the same hours.
- Nothing is owed for a shift that nobody worked. An audit reports it, and treats an award to null
  as left out once it has checked the shift's name.
- Each round of a closing takes the shifts in the awards' order, and counts all that's owed so far.
- A makeup turn is as long as the missed shift. In an audit, extra minutes cancel the shortest turns
  first.
- Pay is rounded once for each person, and half a cent goes up, but the charge for each paid shift
  is rounded by itself. Pay that comes to 0.00 is still listed and counted as a remedy.

### Carrying
- `carry` refuses whatever `close` does, including pay that's owed to someone with no rate. It
  closes the period on all of its input, before `--from` leaves anything out.
- The next period has the same agreement, staff and `from`, and no shifts. A roster and `owed` have
  what they had, followed by the new shifts in the awards' order, under either remedy.
- `--from TIME` leaves out what ended at or before TIME, even if the period's `from` is later. What
  stays keeps its order.
- The exception is work that a shift at TIME would share a stretch with. A roster is kept back to
  the person's last full rest before TIME, but no further than it takes to fill a longest stretch.
  That doesn't depend on leave, or on work that starts from TIME on, since a clerk may change those.
  The same exception is made for work and owed shifts together, and a duty stays if either keeps it.

### Files and reports
- Names and qualifications have to match exactly, including their case. An unknown field or name is
  an error, as is a repeated person, shift, award or place in the rotation. A repeated volunteer
  counts once.
- Minutes in a file are whole numbers up to 4,294,967,295, and percentages up to 65,535. A rate has
  up to four decimal places.
- Times are written in UTC. `owed` is written even if it's empty, and `from` only if there is one.
- A report puts a name in quotes, as JSON would, if it could be misread: if it has a comma, a quote,
  a stray space or "(compelled)" in it, or is `UNCOVERED`, `nobody` or `-`.
- A closing lists its differences and makeup turns in the awards' order, and NO AWARD in the
  period's. A shift is under Clashing only for the person who was due it.
- An explanation has a Makeup column only if one of the shift's volunteers held some then.
