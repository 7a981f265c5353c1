# Whose Turn for Overtime

A library, with a small command, for hospital pay clerks. It offers each open shift to the eligible
volunteer with the least overtime, and compels the next person in the rotation if nobody accepts.
It then closes the period on the actual awards, lists the makeup turns or pay owed, and carries the
result into the next period.

## The command

    stet build src/overtime/main.stet -o tmp/overtime
    tmp/overtime settle examples/week.json                        # who is due each shift
    tmp/overtime audit examples/week.json examples/awards.json    # how that differs from the awards
    tmp/overtime close examples/week.json examples/awards.json    # what's owed, and the real totals
    tmp/overtime carry examples/week.json examples/awards.json    # the next period
    tmp/overtime explain examples/week.json tue-night             # why, for one shift

The first four print [settle.txt](examples/settle.txt), [audit.txt](examples/audit.txt),
[close.txt](examples/close.txt) and [next.json](examples/next.json). The exit code is 0 whatever a
report finds, 2 for bad input, and 3 if the output couldn't be written.

**Clerks pay from `close`.** `audit` compares the awards with the plan that `settle` makes, so after
one skipped call it can name the wrong person.

## Closing a period, and carrying it

`close` judges each award by the totals, makeup minutes, work and rotation that the earlier awards
really left. For the example week, its report has:

    PASSED OVER
    Person  Owed        Missed     Clashing
    Ann     nothing     -          mon-ward
    Dee     pay 453.00  tue-night  -

    TOTALS IN MINUTES
    Person  Opening  Charged  Closing
    Ann           0      480      480
    Bo          240      960     1200
    Cy           60      720      780
    Dee         300      480      780

    Next rotation: Bo, Dee, Ann, Cy

Dee is paid for tue-night, and so is charged as if she had worked it. Ann was due mon-ward, but she
couldn't have worked it as well as mon-icu, which she got, so she is owed nothing for it.

A shift that clashes like that is owed to the next in line for whom it doesn't, once everyone has
what they were due. The line is the volunteers who accepted it and were eligible at that award, in
the order of offer, and it stops before whoever got it if they're in it. Here Bo was next, and he
got mon-ward, so nobody is owed it.

**Check the table NO AWARD,** if there is one. It lists the shifts that the awards leave out, which
charge nobody. If one of them wasn't canceled, add its award and close again.

`carry` prints the next period, which opens with those totals and that rotation. Each roster gains
the shifts that the person really worked, so that rest holds across periods. Their `owed` gains the
shifts that this closing owes them, so that they aren't later owed one that clashes. Save it under a
new name, add the new shifts, rosters and leave, and settle it:

    tmp/overtime carry examples/week.json examples/awards.json > tmp/next.json
    tmp/overtime settle tmp/next.json

It refuses a total, or makeup minutes, over 4,294,967,295, since that couldn't be read back.

Where the remedy is makeup turns, each shift owed adds its length to the person's makeup minutes,
which are carried too. In every command, volunteers who have any are offered a shift first. Each
offer that they work or refuse uses up the shift's length.

There are two limits to what a closing can catch across periods:

- A remedy stands even if the person works a clashing shift in a later period. `owed` never makes
  anyone ineligible, and nothing is taken back.
- `close` and `carry` refuse an award if that person's roster has an entry with exactly the shift's
  start and end, as it does when a shift is listed in two periods. Any other overlap is only listed
  as "already working". That award is charged, and someone else may be owed for it. Nor is a repeat
  noticed if it's awarded to someone else.

### Leaving the past behind

Plain `carry` keeps all old work, leave and owed shifts. To drop them, say when the next period
begins. The time is written as it is in a period, and may be before, during or after this one:

    tmp/overtime carry examples/week.json examples/awards.json --from 2027-01-18T00:00:00-05:00

This leaves out those that ended at or before that time. Whatever ends later stays whole, and the
staff, totals, makeup minutes and rotation are the same as without `--from`.

**Work that someone hasn't yet rested from stays too.** If Ann works until 23:00 and the next period
begins at midnight, her roster keeps that duty, or she could be given the next shift with no rest.
In the same way, an owed shift stays while a new one could clash with it, and so does the work in
its stretch. A later `carry --from` drops them.

The time is saved as the period's `from`, unless that's already later, and `carry` keeps it. Every
command refuses a period with a shift that starts before `from`, since it would be judged without
what was left out.

## The files

A period is a JSON file like [week.json](examples/week.json). Fields are required unless they're
marked optional. A time is on a whole minute, and has its offset: `2027-01-11T07:00:00-05:00`.

| Field | Meaning |
|-|-|
| `from` | Optional. No shift may start before this time. `carry --from` sets it. |
| `agreement.rest` | `min_rest_minutes` is the shortest break that counts as rest, and is at least 1. `max_stretch_minutes` is the longest time from one rest to the next. |
| `agreement.charges` | `worked_percent`, `refused_percent` and `compelled_percent` say how much of a shift's length is added to a total. |
| `agreement.remedy` | `"makeup_turns"`, or `{"pay_percent": 150}` for pay at that share of the person's rate. |
| `staff` | The most senior comes first. Each has a `name`, `qualifications`, `opening_minutes` and a `roster`. `leave`, `owed` and `makeup_minutes` are optional, and so is `hourly_rate` unless they're owed pay. `leave` and `owed` are written like a roster. |
| `rotation` | Names, with the next to be compelled first. Anyone left out is exempt. |
| `shifts` | Each has a `name`, a `start`, an `end` and the qualifications that it `requires`. `volunteers` is optional, and so is `refusals`, which lists those of them who turn the offer down. |

A roster holds all work that is already fixed, including overtime just before and after the period,
but not the open shifts themselves. The actual awards, as in [awards.json](examples/awards.json),
each name a `shift` and a `person`, who is `null` if the shift was offered and nobody worked it.

These things are easy to get wrong:

- List the awards in the order that they were made. Another order can change who is owed.
- Leave a canceled shift out of the awards, since an award to `null` charges its refusals. For
  `settle` and `audit`, take it out of the period too, or it's charged to whoever was due it.
- Don't roster a makeup turn by hand. `carry` passes it on as makeup minutes, and it's served from
  the open shifts that the person volunteers for.
- Leave someone who chose between two clashing shifts off the volunteers for the one that they
  didn't choose, or it may be charged as a refusal.
- Take a duty that leave replaces out of the roster, or it still counts against the person's rest.
- Carry without `--from` before changing the rest rule. It keeps only the work that the old rule
  needs.
- The night when the clocks go back is an hour longer, and may exceed the longest stretch. Then
  nobody is eligible for it, so it's left uncovered and nobody is owed it.

## The order of the shifts

Shifts are taken in order of starts, with ties as listed. A new group begins at each shift that
starts a longest stretch plus a shortest rest, or more, after the start of the one just before it.
Groups are settled in turn, each from the totals, makeup minutes, work and rotation that the earlier
ones left.

Within a group, a shift can be moved ahead of recent ones that took the people it needed. The group
keeps its moves only if they leave fewer of its shifts uncovered than order of starts would, or as
many uncovered and fewer compulsory. Audits and explanations follow the order that's kept.

This isn't a search for the best order. A group's moves stand or fall together, and on a busy ward
one group can be the whole period.

## The library

In your own project, run `stet add FOLDER hospital/overtime` with this folder's path, and write
`import hospital/overtime`. [demo.stet](examples/demo.stet) is a whole program to start from, and
[overtime.stet](overtime.stet) lists every type and call.

| Call | Returns |
|-|-|
| `read_period(json)`, `read_awards(json, period)` | The inputs, which you can also build as plain values |
| `settle(period)` | Each shift's outcome and charges, the closing totals and makeup minutes, and the next rotation |
| `audit(settlement, awards)` | The differences, the ineligible awards and what's owed |
| `close(period, awards)` | The same by the real awards, with the totals, makeup minutes and rotation that they leave |
| `carry(closing)`, `write_period(period)` | The next period, and a period's JSON |
| `carry_from(closing, from)`, `instant_of(time)` | The next period as `--from` leaves it, and the `from` for a Moment on a whole minute |
| `explain(settlement, shift)` | Where everyone stood when that shift was settled |
| `settlement_text`, `audit_text`, `closing_text`, `explanation_text` | The report that the command prints for each of those |

A settlement, an audit, a closing and an explanation each borrow the period that they were made from.

Awards go by name, as in `Map.of_pairs([("night", "Ann"), ("day", none)])`, so you can keep them when
you correct a period. `audit` and `close` fail with a `NameError` if they name a shift or a person
that the period lacks, or if two of its people or two of its shifts have the same name. `close`
fails with an `AlreadyRosteredError` over an award that's already in its person's roster.

`read_period` and `write_period` fail with an `EarlyShiftError` if a shift starts before `from`. The
other calls don't check that, so if you add shifts to a carried period in code, keep to its `from`.

A quarter with 5,000 staff and 20,000 shifts takes a few seconds. When staff are short, the time
grows steeply with the shifts in one day: 3,000 for 5,000 people take about 20 seconds.
Closing or carrying that quarter takes under a second.

## What's proved

These rules are proved of the answers that the library's calls give, for any input. Reading the files
and printing the reports are only tested, and the proofs don't rule out a panic or a slow run.

Someone is *eligible* for a shift if they have its qualifications, aren't on leave or working during
it, and keep their rest. That means that the shift, with any work and short breaks around it, lies
between two full rests that are at most a longest stretch apart.

Of `settle`:

- Each shift is decided exactly once. It goes ahead of an earlier shift only if their starts are
  closer than a longest stretch plus a shortest rest.
- Groups are settled in turn. Each goes in order of starts, with ties as listed, unless its moves
  leave fewer of its shifts uncovered, or as many uncovered and fewer compulsory. That a helpful
  move is found and kept is only tested.
- Everyone is eligible for each shift that they're assigned, counting their roster and all of their
  other assignments.
- Each decision keeps these rules, by the totals, makeup minutes, work and rotation that the earlier
  ones lead to:
  - If any eligible volunteer accepts, the shift goes to the first of them: those who have makeup
    minutes are ahead, and within each lot it's lowest total and then seniority. Otherwise it goes
    to the first eligible person in the rotation. It's uncovered only if there's no such person.
  - Whoever works the shift is charged for that. Anyone else is charged just if they refused it,
    were eligible to accept, and were ahead of any volunteer who got it.
  - Each charge is the agreement's share of the shift, to the nearest minute.
- Each closing total is the opening total plus that person's charges, of which there is at most one
  for each shift.
- Makeup minutes fall by the length of each shift that's charged as worked or refused, down to 0,
  and change in no other way.
- The next rotation is the opening one, with each person moved to the back as they're compelled.
  Nobody joins or leaves it, and nobody who is exempt is compelled.
- When all is settled, no willing volunteer could still add a compulsory or uncovered shift to their
  work, and nobody in the rotation could add an uncovered one.

Of `audit`:

- Each award counts for the shift and the person that it names, and none is added. Only those to
  nobody are left out.
- The differences are just the shifts that didn't go as they were settled.
- Each award to someone who wasn't eligible, counting their roster and their other awards, is listed
  once, with a reason that's true. No other award is listed as ineligible.
- A volunteer whose shift went to someone else is listed once as passed over, and nobody else is.
- They're owed for the minutes of the shifts that they missed, less those of the shifts that they
  accepted and got out of turn, or nothing if that leaves none. Their makeup turns add up to that.
  Their pay is the agreement's share of their own rate for it, to the nearest cent.
- It fails if an award's name isn't in the period, or the period repeats a name. Otherwise it fails
  only if someone who is owed pay has no rate, or the figures overflow 64 bits.

Of `close`:

- Each award counts for the shift and the person that it names, in its own place in the order.
- Who was due each one, and who is charged, follow the rules above, by the totals, makeup minutes,
  work and rotation that the earlier awards really left. Whoever got it is charged as worked if they
  accepted it, and otherwise as compelled. A shift that's left out charges nobody.
- The differences are just the awards that didn't go to whoever was due them, in the awards' order.
  Ineligible awards are listed as in an audit. The shifts with no award are all listed, in the
  period's order, and no others are.
- A volunteer whose shift went to someone else is owed all of it, unless it clashes. That means that
  they wouldn't be eligible for it beside their roster, their awards, their `owed` and the earlier
  such shifts that they're owed.
- Then each shift that clashed is owed to the first in its line for whom it doesn't, counting
  everything owed so far. A shift is owed to one person at most.
- Everyone who lost a shift that they were due, or is owed one, is listed once as passed over, and
  nobody else is. Their turns add up to what they're owed, or their pay is right to the nearest
  cent.
- Nobody is owed for shifts that they couldn't all have worked beside their real work so far and
  their `owed`.
- The closing totals, makeup minutes and rotation are those that the awards left. On top of that,
  each shift owed is charged as worked if the remedy is pay, or else added to the makeup minutes.
- Awards that follow the settlement, in its order and with null where uncovered, close with no
  differences and nobody passed over, and with its totals, makeup minutes and rotation.
- It fails over names as an audit does, and over any award whose exact times are in its person's
  roster. Otherwise it fails only over pay that can't be worked out.

Of `carry` without `--from`:

- The next period has the same agreement, staff and `from`, and no shifts. It opens with the
  closing's totals, makeup minutes and rotation. Each roster is followed by that person's real
  awards, and each `owed` by the shifts that the closing owes them.
- It fails just if one of those figures is outside the range that a file can hold.

Of `carry_from`, which is `carry` with `--from`:

- It fails just when `carry` does. Otherwise only its rosters, leave, `owed` and `from` differ from
  `carry`'s, so it has the same staff, totals, makeup minutes and rotation.
- Its `from` is the given time, unless the period's was later.
- All work, leave and owed shifts that end after the time stay, whole and in their order, and none
  is added.
- No other leave stays, and nor does any work or owed shift that was followed by a full rest from
  both before that time.
- Dropping them never changes who is free and rested for a shift that starts at that time or later,
  with their owed shifts counted or not, whatever is added from then on. This assumes that you don't
  then change the rest rule, or the work and owed shifts that began before that time.

Of `write_period`: the JSON that it returns has the period's `from`, agreement, rotation and staff,
with all of their figures and times. Its shifts are only tested, as is reading it back.

Of `read_period`: no two people, and no two shifts, in a period that it accepts have the same name.
None of its shifts starts before its `from`.

## What's only tested

These are compared with a plain model that shares no functions with the library
([clerk.tests](src/clerk.tests), [auditor.tests](src/auditor.tests),
[bookkeeper.tests](src/bookkeeper.tests)), on small random wards, under random agreements and with
times on any minute:

- Which moves are found, and that a group keeps them when they help.
- How the minutes owed are split into makeup turns.
- Which reason is given when someone is ineligible in several ways, and the order of the lists of
  ineligible awards and of those passed over.
- The explanations.

That `--from` goes no further back into someone's last stretch than their rest needs is tested by a
search over small rosters. Random next periods are also settled, audited and closed with their past
and without it, to see that the reports are the same.

The proofs take one closing or one carry at a time. What they add up to is tested on random runs of
periods ([runs.tests](tests/runs.tests)): nobody is owed a shift that clashes with any so far,
`--from` changes neither who is due nor what's owed, and a shift that someone worked can't be
awarded to them again.

The rest of reading the files, the printed reports, and the command with its exit codes are tested
by examples. Random periods are also written out and read back, before and after they're carried,
and random audits are read back from their reports. Awards are read for one random period and
audited against another. Awkward names are tried, to see that no two outcomes or lists read the
same. A script runs a large hospital's quarter through the built program, and another adds the
library to a new project and runs the demo there.

## What's checked at run time

Ids in a period that you build yourself are checked, and a bad one panics, as does a total that
overflows. Only `read_awards`, `audit`, `close` and `write_period` check such a period for repeated
names, and only `write_period` checks its rotation for repeats. Elsewhere, someone who is in the
rotation twice has just the first of those places.
