# Notes

## Open questions for the owner
None.

## Rules that must always hold
1. Nobody is assigned a shift without its qualifications, or while they're on leave.
2. Nobody is assigned a shift that overlaps their other work, or leaves them without their rest.
3. A shift goes to the first willing, eligible volunteer. Those who have makeup minutes are ahead of
   those who have none, and within each lot it's lowest total and then seniority. Only when there is
   none is anyone compelled, and then it's the next eligible person in the rotation.
4. An offer that someone wasn't eligible to accept never counts as their refusal.
5. Each person's total rises by exactly the minutes charged, once per shift.
6. A volunteer whose shift went to someone else is listed with what they're owed. If it clashes for
   them, it's owed to the first in its line for whom it doesn't. Nobody else is owed anything, and
   a shift is owed to one person at most.
7. No shift is settled ahead of one that starts a longest stretch plus a shortest rest before it, or
   more.
8. No group has more shifts uncovered, or as many uncovered and more compulsory, than it would have
   in order of starts from the same totals, makeup minutes, work and rotation.
9. An audit or a closing never takes an award to be of another shift, or to another person, than it
   named.
10. Awards that follow the settlement, in its order and with null where uncovered, close with no
    differences, and with its totals, makeup minutes and rotation.
11. A closing never owes anyone a shift that clashes with their real work so far, or with another
    shift owed to them, in this period or an earlier one.
12. The next period opens with exactly what this one closed with, less the past work, leave and owed
    shifts that `--from` leaves out.
13. `--from` never changes the totals, makeup minutes or rotation that the next period opens with.
14. No work, leave or owed shift that ends after the TIME of `--from` is lost or cut short.
15. If a later period is accepted, `--from` has changed neither who is due its shifts nor what's
    owed, under the same agreement and past work.

## Other rules
- The required rest is a shortest rest, and a longest stretch between rests. A shorter break counts
  as part of the stretch. So staying on after a rostered shift is allowed, up to that limit.
- A shift that nobody worked is charged in the settlement, to whoever was due it. The audit reports
  it, and owes nothing for it.
- Someone who is compelled out of turn is reported, and is owed nothing.
- Someone who refuses a shift and is then compelled to work it gets the compulsory charge alone,
  even where that's the smaller of the two.
- In an audit, a shift that a volunteer got out of turn offsets one that they missed, minute for
  minute.
- A refusal is judged when its shift is settled, even if that person then gets a shift at the same
  hours.
- A shift is for one person, and isn't split. For two nurses, list two shifts.
- If recent shifts took the people that a shift needed, it's tried ahead of the first of those. That
  becomes one of its group's moves if it leaves fewer of the shifts so far uncovered, or as many
  uncovered and fewer compulsory.
- A shift is only moved ahead of recent ones, which start less than a longest stretch plus a
  shortest rest before it. Any older ones that it would pass go just ahead of it. The people that it
  needed are those who were eligible before the first recent shift, were then taken by that or any
  shift after it, and who accept it or, if it's uncovered, are in the rotation.
- Eligibility is judged when the shift is settled, so refusing two simultaneous shifts is charged
  twice.
- A refusal costs nothing if someone ahead of that person accepts.
- Someone who is skipped in the rotation keeps their place, and volunteering doesn't move it.
- Leave isn't work, so it needs no rest before or after it.
- A shift that is longer than the longest stretch is left uncovered.
- Half a minute of a charge rounds up. Pay is rounded once for each person, and half a cent goes up.
- Pay that comes to 0.00, as at a rate of 0, is still listed and counted as a remedy.
- A makeup turn is as long as the missed shift. In an audit, extra minutes cancel the shortest turns
  first.
- The totals, makeup minutes and rotation that `settle` prints are the plan's. Those of `close` come
  from the actual awards and their remedies.
- An actual award to someone who didn't volunteer, or who refused, is shown as compelled.
- When two actual awards to one person clash, both are listed as ineligible.
- Names and qualifications have to match exactly, including their case. An unknown field or name is
  an error, as is a repeated person, shift, award or place in the rotation. A repeated volunteer
  counts once.
- A report puts a name in quotes, as JSON would, if it could be misread: if it has a comma, a quote,
  a stray space or "(compelled)" in it, or is `UNCOVERED`, `nobody` or `-`.
- Minutes in a file are whole numbers up to 4,294,967,295, and percentages up to 65,535. A rate has
  up to four decimal places.

### Makeup minutes
- An offer that's charged as worked or refused, even at 0%, uses up the shift's length, down to 0.
- Someone who accepts a shift and really gets it uses them, even if they weren't eligible.
- Being compelled uses none, even after a refusal. Nor does being skipped as ineligible, or being
  passed over, even where that's paid and charged.
- An explanation has a Makeup column only if one of the shift's volunteers held some then.

### Closing
- An award is refused if that person's roster has an entry with exactly the shift's start and end.
  Two awards to one person at the same hours aren't refused, and are both listed as ineligible.
- Each award is judged from the totals, makeup minutes, work and rotation that those listed before
  it really left.
- Whoever got the shift is charged, even if ineligible: as worked if they accepted it, and otherwise
  as compelled alone. Someone compelled goes to the back of the rotation, if they're in it.
- Others are charged just if they refused, were eligible, and were ahead of any volunteer who got it.
- An award to null charges its refusals, and owes nothing. An audit checks its shift's name, and then
  treats it as left out. A shift that's left out of a closing charges nobody, and is listed under
  NO AWARD in the period's order.
- A volunteer is owed all of each shift that they were due and someone else got, unless it clashes
  with their roster, any of their awards, their `owed`, or earlier such shifts that they're owed.
- Then the shifts that clashed go down their lines, in the awards' order, counting everything owed
  so far. A line is the volunteers who accepted the shift and were eligible at that award, in the
  order of offer then. It stops before whoever got it, if they're in it.
- A shift is under Clashing only for the person who was due it.
- Remedies take effect after the last award. With pay, each shift owed is charged as worked, and
  each of those charges is rounded by itself. With makeup turns, its length is added to their makeup
  minutes, and the turns are listed in the awards' order.

### Carrying
- `carry` refuses whatever `close` does, including pay that's owed to someone with no rate.
- A roster has what it had, followed by the shifts really worked, in the awards' order. In the
  same way, `owed` is followed by the shifts that this closing owes, under either remedy.
- `--from TIME` closes the period on all of its input, and then leaves out the work, leave and owed
  shifts that ended at or before TIME. What stays keeps its order.
- The exception is work that a shift at TIME would share a stretch with. A roster is kept back to
  the person's last full rest before TIME, but no further than it takes to fill a longest stretch.
  That doesn't depend on leave, or on work that starts from TIME on, since a clerk may change those.
- The same exception is made again for work and owed shifts together, as if all were worked. A duty
  stays if either keeps it.
- A TIME before the period's `from` leaves `from` alone, and only leaves out what had ended by TIME.
- Times are written in UTC. `owed` is written even if it's empty, and `from` only if there is one.
