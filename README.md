# Whose Turn for Overtime

A library, with a small command, for hospital pay clerks. It offers each open shift to the eligible
volunteer with the least overtime, and compels the next person in the rotation if nobody accepts.
It then compares that with the actual awards, and lists the makeup turns or pay owed.

## The command

    stet build -o tmp/overtime
    tmp/overtime settle examples/week.json                        # who is due each shift
    tmp/overtime audit examples/week.json examples/awards.json    # who was passed over
    tmp/overtime explain examples/week.json tue-night             # why, for one shift

The first two print [settle.txt](examples/settle.txt) and [audit.txt](examples/audit.txt). The exit
code is 0 whatever a report finds, 2 for bad input, and 3 if the output couldn't be written.

## The files

A period is a JSON file like [week.json](examples/week.json). Fields are required unless they're
marked optional. A time is on a whole minute, and has its offset: `2027-01-11T07:00:00-05:00`.

| Field | Meaning |
|-|-|
| `agreement.rest` | `min_rest_minutes` is the shortest break that counts as rest. `max_stretch_minutes` is the longest time from one rest to the next. |
| `agreement.charges` | `worked_percent`, `refused_percent` and `compelled_percent` say how much of a shift's length is added to a total. |
| `agreement.remedy` | `"makeup_turns"`, or `{"pay_percent": 150}` for pay at that share of the person's rate. |
| `staff` | The most senior comes first. Each has a `name`, `qualifications`, `opening_minutes` and a `roster`. `leave` is optional, and so is `hourly_rate` unless they're owed pay. |
| `rotation` | Names, with the next to be compelled first. Anyone left out is exempt. |
| `shifts` | Each has a `name`, a `start`, an `end` and the qualifications that it `requires`. `volunteers` is optional, and so is `refusals`, which lists those of them who turn the offer down. |

A roster holds all work that is already fixed, including overtime just before and after the period,
but not the open shifts themselves. The actual awards, as in [awards.json](examples/awards.json),
name a `shift` and a `person` for each shift that was worked.

## The library

[demo.stet](examples/demo.stet) is a whole program to start from. These are in src/:

| Call | Returns |
|-|-|
| `reading.read_period(json)`, `reading.read_awards(json, period)` | The inputs, which you can also build as plain values |
| `settlement.settle(period)` | Each shift's outcome and charges, the closing totals and the next rotation |
| `auditing.audit(period, settlement, awards)` | The differences, the ineligible awards and what's owed |
| `explanation.explain(period, settlement, shift)` | Where everyone stood when that shift was settled |

A quarter with 5,000 staff and 20,000 shifts takes a few seconds. Shifts that can't be covered cost
the most: 10,000 shifts in a month for 300 people, over half of them uncovered, take about a minute.

## What's proved

For any period, if the call returns:

- Each shift is decided exactly once.
- Nobody is assigned without the shift's qualifications, or while on leave.
- No assignment overlaps the person's roster or other assignments, and each has its rest when all
  of them are counted.
- Each closing total is the opening total plus that person's charges, of which there is at most one
  for each shift.
- A volunteer whose shift went to someone else is listed once as passed over, and no other member
  of staff is.

For each decision, given the totals, work and rotation at that point:

- If any eligible volunteer accepts, the shift goes to the one with the lowest total, or to the more
  senior in a tie. Otherwise it goes to the first eligible person in the rotation, who moves to the
  back. It's uncovered only if there's no such person.
- A refusal is charged only to a volunteer who refused and was eligible to accept.
- Whoever works the shift is charged. Each charge is the agreement's share of the shift, to the
  nearest minute.

## What's only tested

- The order in which shifts are settled, and that a refusal is charged just when the offer got as
  far as that person. Whole settlements are compared with a separate, plain model.
- The amounts owed. Subtracting extra minutes from missed ones is proved, but choosing those shifts
  and working out the pay aren't.
- Finding ineligible actual awards, reading the files, the explanations and the printed reports.

Ids in a period or in awards that you build yourself are checked at run time, and a bad one panics.
