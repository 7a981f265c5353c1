# Whose Turn for Overtime

This program helps a hospital's pay clerks to share out overtime by the union agreement. It says
whose turn it is for each open shift. Once the shifts have been given out, it says who was wrongly
passed over and what they're owed. It's a library, with a small command that drives it.

## How a shift is shared out

You work on one *period* at a time, such as a week. A period's file lists the agreement's rules, the
staff, and the open shifts with their volunteers.

Each person has a *total*, which is the minutes of overtime that have been *charged* to them. The
agreement says what share of a shift is charged for working it, refusing it or being compelled to
work it.

Someone is *eligible* for a shift if they have its qualifications, aren't on leave or working during
it, and keep their rest. The agreement sets a shortest rest, and a longest *stretch* from one rest
to the next. A shorter break counts as part of the stretch.

A shift is offered to its eligible volunteers, by lowest total and then by seniority, and is *due*
to the first who accepts. If nobody does, it falls to the first eligible person in the *rotation*,
which lists those who can be compelled, and they go to the back. Failing that, it's uncovered.

An *award* records who really got a shift. If a volunteer was due it and someone else got it, the
*remedy* is pay or a makeup turn, as the agreement says. Pay is charged as if they had worked the
shift. A turn adds the shift's length to their *makeup minutes*. Volunteers who have any of those
are offered shifts first, and each offer that they work or refuse uses up that shift's length.

## Settle, close and carry

Run these commands from this folder. The first one builds the program.

    stet build src/overtime/main.stet -o tmp/overtime
    tmp/overtime settle examples/week.json
    tmp/overtime close examples/week.json examples/awards.json
    tmp/overtime carry examples/week.json examples/awards.json > tmp/next.json
    tmp/overtime settle tmp/next.json

The exit code is 0 whatever a report finds, 2 for bad input, and 3 if the output couldn't be
written.

### Settle the period

`settle` prints [the plan](examples/settle.txt), which says who is due each shift. It takes the
shifts in order of their starts. It may move one ahead of recent ones that took the people it
needed, if that leaves fewer shifts uncovered, or as many uncovered and fewer compulsory.

This isn't a search for the best order. Shifts that follow each other closely form a *group*, whose
moves stand or fall together, and on a busy ward one group can be the whole period.

### Close it on the real awards

`close` judges each award by the totals, makeup minutes, work and rotation that the earlier awards
really left. [Its report](examples/close.txt) includes these tables:

    PASSED OVER
    Person  Owed        Missed     Clashing
    Ann     nothing     -          mon-ward
    Dee     pay 453.00  tue-night  -

    TOTALS IN MINUTES
    Person  Opening  Charged  Closing
    Ann           0      480      480
    Bo          240      960     1200
    Cy           60      720      780
    Dee         300      480      780

A shift *clashes* for someone who couldn't have worked it beside their real work and the shifts that
they're already owed. `close` decides who is owed what in two rounds:

1. Each shift that a volunteer was due and lost is owed to them, unless it clashes.
2. Each shift that clashed is owed to the first in its *line* for whom it doesn't. The line is the
   volunteers who accepted it and were eligible at that award, in the order of offer. It stops
   before whoever got the shift, if they're in it.

Here Dee is paid for tue-night. Ann was due mon-ward, but it clashes with mon-icu, which she got. Bo
was next in line, and he got mon-ward, so nobody is owed it.

**Check the table NO AWARD,** if there is one. It lists the shifts that the awards leave out, which
charge nobody. If one of them wasn't canceled, add its award and close again.

### Carry it forward

`carry` prints [the next period](examples/next.json), which opens with the closing's totals, makeup
minutes and rotation. Each person's roster gains the shifts that they worked, so that rest holds
across periods. Their `owed` list gains the shifts that they're owed, so that they aren't later owed
one that clashes. Save it under a new name, add the new shifts, rosters and leave, and settle it.

Plain `carry` keeps all old work, leave and owed shifts. To drop those that have ended by a certain
time, say when the next period begins, which may be before, during or after this one:

    tmp/overtime carry examples/week.json examples/awards.json --from 2027-01-18T00:00:00-05:00

**Work that someone hasn't yet rested from stays too.** So does an owed shift that a new one could
clash with, and the work in its stretch. A later `carry --from` drops them.

The time is saved as the period's `from`, unless that's already later. Every command refuses a shift
that starts before `from`, since it would be judged without what was left out.

### Look into a complaint

    tmp/overtime explain examples/week.json tue-night
    tmp/overtime audit examples/week.json examples/awards.json

`explain` shows where everyone stood when one shift was settled. **It follows the plan, so it can
disagree with a closing,** and no command explains a closing.

`audit` [compares the awards with the plan](examples/audit.txt), so after one skipped call it can
name the wrong person. **Clerks pay from `close`.**

## The files

A period is a JSON file like [week.json](examples/week.json). Fields are required unless they're
marked optional. A time is on a whole minute, and has its offset: `2027-01-11T07:00:00-05:00`.

| Field | Meaning |
|-|-|
| `from` | This is optional. No shift may start before it. |
| `agreement.rest` | `min_rest_minutes` is the shortest rest, and is at least 1. `max_stretch_minutes` is the longest stretch. |
| `agreement.charges` | `worked_percent`, `refused_percent` and `compelled_percent` say how much of a shift's length is added to a total. |
| `agreement.remedy` | This is `"makeup_turns"`, or `{"pay_percent": 150}` for pay at that share of the person's rate. |
| `staff` | The most senior comes first. Each has a `name`, `qualifications`, a `roster` and their total as `opening_minutes`. `leave`, `owed` and `makeup_minutes` are optional, and so is `hourly_rate` unless they're owed pay. `leave` and `owed` are written like a roster. |
| `rotation` | This lists names, with the next to be compelled first. Anyone left out is exempt. |
| `shifts` | Each has a `name`, a `start`, an `end` and the qualifications that it `requires`. `volunteers` is optional, and so is `refusals`, which lists those of them who turn the offer down. |

A roster holds all work that is already fixed, including overtime just before and after the period,
but not the open shifts themselves. The awards, as in [awards.json](examples/awards.json), each name
a `shift` and a `person`, who is `null` if the shift was offered and nobody worked it.

These things are easy to get wrong:

- List the awards in the order that they were made. Another order can change who is owed.
- Leave a canceled shift out of the awards, since an award to `null` charges its refusals. For
  `settle` and `audit`, take it out of the period too, or it's charged to whoever was due it.
- Don't roster a makeup turn by hand. `carry` passes it on as makeup minutes, and it's served from
  the open shifts that the person volunteers for.
- Leave someone who chose between two clashing shifts off the volunteers for the one that they
  didn't choose, or it may be charged as a refusal.
- Take a duty that leave replaces out of the roster, or it still counts against the person's rest.
- Carry without `--from` before changing the rest rule, since `--from` keeps only the work that the
  old rule needs.

## Limits

- Nothing limits the days worked in a row, so long as each stretch has its rest.
- The night when the clocks go back is an hour longer, and may exceed the longest stretch. Then
  nobody is eligible for it, so it's left uncovered and nobody is owed it.
- Remedies take effect after the last award, so one person can be owed a whole run of missed shifts.
- A remedy stands even if the person works a clashing shift in a later period. `owed` never makes
  anyone ineligible, and nothing is taken back.
- `close` and `carry` refuse an award if that person's roster has an entry with exactly the shift's
  start and end, as it does when a shift is listed in two periods. Any other overlap is only listed
  as "already working". That award is charged, and someone else may be owed for it. Nor is a repeat
  noticed if it's awarded to someone else.
- `carry` refuses a total, or makeup minutes, over 4,294,967,295, since that couldn't be read back.
- A quarter with 5,000 staff and 20,000 shifts takes a few seconds to settle, and under a second to
  close or carry. When staff are short, the time grows steeply with the shifts in one day: 3,000 for
  5,000 people take about 20 seconds.

## The library

In your own project, run `stet add FOLDER hospital/overtime` with this folder's path. Copy week.json
and awards.json from examples/ into its src/, and save this as src/main.stet. `stet run` then prints
the plan, the closing and the next period.

```stet
import hospital/overtime { carry, close, read_awards, read_period, settle }

const week_file: [u8] = embed "week.json"
const awards_file: [u8] = embed "awards.json"

fn main() {
  week = read_period(week_file)
  Console.print(overtime.settlement_text(settle(week)))

  closed = close(week, read_awards(awards_file, week))
  Console.print(overtime.closing_text(closed))
  Console.print(overtime.write_period(carry(closed)))
}
```

[overtime.stet](overtime.stet) lists every type and call, including `carry_from` for `--from`. A
settlement, an audit, a closing and an explanation each borrow the period that they were made from.

You can also build the inputs as plain values, as [demo.stet](examples/demo.stet) does for an audit.
Awards go by name, as in `Map.of_pairs([("night", "Ann"), ("day", none)])`, so you can keep them
when you correct a period. An unknown or repeated name is a `NameError`, and an award that's already
in its person's roster is an `AlreadyRosteredError`.

A period that you build yourself gets fewer checks than a file:

- A bad id panics, as does a total that overflows.
- Only `read_awards`, `audit`, `close` and `write_period` check it for repeated names.
- Only `write_period` checks its rotation for repeats. Elsewhere, someone who is in the rotation
  twice has just the first of those places.
- Only `write_period` refuses a shift before `from`, with an `EarlyShiftError`. So if you add shifts
  to a carried period in code, keep to its `from`.

## What's proved

These rules are proved of the answers that the library's calls give, for any input. The proofs don't
rule out a panic or a slow run.

**Settling**

- Each shift is decided once, and goes to whoever is due it after the decisions before it.
- Everyone is eligible for each shift that they're assigned, counting all of their other work.
- Whoever works a shift is charged for that. Anyone else is charged just if they refused it, were
  eligible, and were ahead of any volunteer who got it. Each total rises by exactly those charges,
  which are the agreement's shares to the nearest minute.
- Makeup minutes fall only by the offers that are worked or refused. The rotation changes only as
  people are compelled, and nobody who is exempt is compelled.
- A shift goes ahead of an earlier one only if their starts are closer than a longest stretch plus a
  shortest rest. A group goes in order of starts, unless its moves leave fewer of its shifts
  uncovered, or as many uncovered and fewer compulsory.
- In the end, no willing volunteer could add a compulsory or uncovered shift to their work, and
  nobody in the rotation could add an uncovered one.

**Closing and auditing**

- Each award counts for the shift and the person that it names.
- Both find exactly the shifts that didn't go to whoever was due them, and the awards to people who
  weren't eligible, each with a true reason. A closing also finds exactly the shifts with no award.
- A closing judges and charges each award by the same rules, from what the earlier ones left. It
  closes with those figures and the remedies.
- A closing owes just what its two rounds give. A shift is owed to one person at most, and nobody is
  owed shifts that they couldn't all have worked beside their real work so far and their `owed`.
- An audit owes each volunteer the minutes that they missed, less those of the shifts that they
  accepted and got out of turn.
- Each volunteer who lost a shift that they were due, or is owed one, is listed once as passed over,
  and nobody else is. Their makeup turns add up to what they're owed, or their pay is right to the
  nearest cent.
- Awards that follow the plan, in its order and with null where uncovered, close with no
  differences, nobody passed over, and the plan's figures.
- Both fail over an unknown or repeated name, and a closing over an award that's already rostered.
  Otherwise they fail only if someone who is owed pay has no rate, or working out the pay overflows
  64 bits.

**Carrying**

- The next period opens with exactly what this one closed with. Carrying fails just if a file
  couldn't hold one of those figures.
- `--from` changes only the rosters, leave, `owed` and `from`. All that ends after the time stays
  whole. No other leave stays, nor does work or an owed shift if a full rest from both followed it
  by then.
- What it drops never changes who is free and rested for a shift from that time on, with their owed
  shifts counted or not. This assumes that you don't then change the rest rule, or the work and owed
  shifts that began before that time.
- What `write_period` writes has the period's `from`, agreement, rotation and staff. A period that
  `read_period` accepts repeats no person's or shift's name, and has no shift before its `from`.

## What's only tested

The library is compared on small random wards with a [clerk](src/clerk.tests), an
[auditor](src/auditor.tests) and a [bookkeeper](src/bookkeeper.tests), which are plain models that
share no functions with it. These things rest on that comparison and on examples:

- Helpful moves are found and kept.
- The minutes owed are split into the right makeup turns.
- The right reason is given when someone is ineligible in several ways, and the ineligible awards
  and those passed over are listed in the right order.
- The explanations are right.

The proofs take one closing or one carry at a time. [Random runs of periods](tests/runs.tests) test
that nobody is owed a shift that clashes with any so far, that `--from` changes neither who is due
nor what's owed, and that a shift that someone worked can't be awarded to them again. A search over
small rosters tests that `--from` keeps no more of someone's last stretch than their rest needs.

The rest of reading and writing the files, the printed reports and the command's exit codes are only
tested, by examples and on random periods. The scripts in test/ run a large hospital's quarter
through the built program, and run the library's two examples in a new project.
