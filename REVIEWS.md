# Reviews

## 2027-01-07, at df08548

Unless an example says otherwise, the shortest rest is 480 minutes and the longest stretch is 720.
Every charge is 100%, the remedy is pay at 150%, and every rate is 40. Everyone is qualified and in
the rotation, with an empty roster. Times are in UTC.

### Bug: someone is owed for two clashing shifts if a period ends between them

**Input.** Ann opens at 0, and Bo and Cy at 2000.

1. The first period has sun-night, from 2027-01-17 19:00 to 07:00 the next day. Ann and Bo
   volunteer, and it's awarded to Bo. Run `close`, and then `carry`.
2. To what `carry` printed, add mon-day, on 2027-01-18 from 07:00 to 19:00. Ann and Cy volunteer,
   and it's awarded to Cy. Run `close`.

**Right answer.** Ann is owed 720.00 in all, and closes at 720, with mon-day under Clashing. The two
shifts make 24 hours without a break, and rule 11 in NOTES.md is that closing never owes anyone for
shifts that they couldn't all have worked. With both in one period, `close` gives this answer.

**What it did.** Each `close` owes Ann 720.00, so she is paid 1,440.00 and closes at 1440, with no
warning. It's the same with `--from 2027-01-18T00:00:00Z`, and even if mon-day runs from 06:00 to
18:00, so that the two overlap. With makeup turns, two such shifts give her 1440 makeup minutes.

NOTES.md says that a shift that's only owed isn't added to the next roster, but it doesn't limit
rule 11 to one period. The claims for that rule are about one closing.

### For the owner to decide

Each of these follows README.md or NOTES.md, but could hurt someone. I saw each one. Those that the
owner has already settled in a ticket, such as being compelled out of turn, are left out.

1. **The second in line for two simultaneous shifts is owed nothing.** Ann (0), Bo (60), Cy (120)
   and Dee (180) volunteer for both, and they go to Cy and Dee. `close` has both due to Ann, pays
   her for one, and doesn't list Bo, though two higher totals got the work. `audit` owes him 480.00.
2. **One makeup minute can become many turns.** Ann has a total of 9000 and 1 makeup minute, and Bo
   has 60. Both volunteer for five 8-hour days, and Bo gets them all. `settle` gives Ann one of
   them, but with makeup turns `close` owes her all five, since being passed over uses none.
3. **A short compulsory shift cancels the remedy for a long one.** Ann is passed over for 07:00 to
   19:00, and is then compelled from 20:00 to 22:00. She is owed nothing for the 12 hours.
4. **A forgotten award looks like a canceled shift.** `close` says nothing of a shift that has no
   award, so whoever really worked it isn't charged, and it isn't carried in their roster.
5. **A mistyped qualification gives no warning.** If Ann has `"RN "`, the RN shift that she should
   be due goes to Bo, and `close` finds no difference. Likewise, two names that differ only by a
   zero-width space are two people, who look the same in a report.
6. **After `--from`, an earlier shift can cost someone their rest.** Ann worked Monday from 07:00 to
   19:00, and the period is carried from Thursday. Add a 12-hour shift at 19:00 that Monday, and she
   is compelled to work it. README.md warns of this, but the program doesn't.
7. **So can a new rest rule.** Ann worked from 07:00 to 15:00, and the period is carried from
   midnight. Raise the next period's shortest rest to 660, and she is compelled from midnight to
   08:00 after 540 minutes off. After plain `carry`, she isn't.
8. **`--from` keeps some work that the ticket drops.** A duty from 15:00 to 23:00 stays when the
   period is carried from midnight. This is the open question in NOTES.md. Rest depends on it.
9. **A crowded period is slow to settle.** test/hospital.awk with 5,000 staff, 20,000 shifts, 500
   units and 6 volunteers takes 2 s over 90 days, but 81 s over 14. A quarter of that size with
   five-day rosters, a rest of 660 and a stretch of 780 took 23 s. `close` took 0.2 s on the 14 days.

### What else I tried

- 3,000 random wards, each through three periods, against a model written for this review, with
  many ties, mixed offsets, and awards that were shuffled, null or ineligible. All five commands
  agreed with it, and carrying with and without `--from` led to the same answers. The model took
  the order of the shifts from `settle`, so it didn't check which moves are found.
- Files that were cut short, doubled, nested, linked, piped or in UTF-16, with repeated or misspelled
  fields, and with rates, minutes and years at their limits. Each was read rightly or refused with
  exit code 2, and what `carry` printed read back. A full disk gives 3.
- Names in several scripts, names like options or the reports' own words, and odd `--from` times.
- The library from another project, with a repeat in the rotation and times at the ends of their
  range. One blemish: for a time that it can't write, `write_period`'s message is `"*": has a time
  that's out of range`, which doesn't say where.

## 2027-01-07, at d2a5aa9

A second look at the same code, where the review above didn't go. Examples have the same defaults.
I found no new bug, but the one above is still there, and has a second form.

### The bug above also owes a shift that clashes with real work

**Input.** Take its first period, in which Ann is passed over for sun-night, and `carry` it. Add
mon-day as before, but with Ann as its only volunteer, and award it to her. Run `close`.

**Right answer.** By rule 11 she is owed nothing, and closes at 720, since she couldn't have worked
sun-night beside mon-day. With both in one period, `close` gives this answer.

**What it did.** The first `close` owes her 720.00. The second closes her at 1440, with no warning.
Here the pay is listed before the clashing award is known, so the owner may want only a warning.

### For the owner to decide

I saw each of these. None breaks a written rule, but each could hurt someone.

1. **A shift is left uncovered that volunteers could cover.** Ann (0) has ICU and ER, Bo (60) has
   ER, and Cy (120) has neither. Three shifts at the same hours are listed as ward (Bo and Cy
   volunteer), er (Ann and Bo) and icu (Ann). `settle` gives ward to Bo and er to Ann, and icu is
   UNCOVERED. Listed in reverse, all three are covered. README.md says that it doesn't search for
   the best order. In 61 of 4,284 random wards with 3 to 5 shifts, an allowed order covered more.
2. **One person gets all the pay for a run of missed shifts.** Ann (0), Bo (0) and Cy (9000)
   volunteer for four 8-hour days, and Cy gets them all. `close` owes Ann 1,920.00 and doesn't list
   Bo, since remedies take effect after the last award. `audit` owes them 960.00 each, and carrying
   after each day also shares the shifts equally.
3. **A shift that's listed in two periods is charged twice, and pays someone else.** Ann (0) rightly
   gets Sunday 19:00 to 07:00 ahead of Bo (60). After `carry`, list that shift and its award again.
   `close` takes her to 1440, and owes Bo 720.00. The only hint is "already working" beside her
   award. Bo is also paid if the shift is in Ann's roster to begin with, which README.md rules out.
4. **Nobody is due the 12-hour night when the clocks go back.** From 2027-11-06T19:00:00-04:00 to
   2027-11-07T07:00:00-05:00 is 780 minutes, which is over the longest stretch. `settle` leaves it
   uncovered, and `explain` says "not enough rest" of people with empty rosters. If Bo (60) gets it
   ahead of Ann (0), she is owed nothing. A longest stretch of 0 is accepted, and does the same.
5. **Leave doesn't cancel a rostered duty.** Ann (0) is rostered on Monday from 07:00 to 19:00, but
   is on leave all that day. She gets Tuesday 00:00 to 08:00 ahead of Bo (60). `close` says that she
   lacked rest, and owes Bo 480.00. README.md doesn't tell clerks to take such a duty out.
6. **`explain` can contradict what's paid.** Ann (0), Bo (60) and Cy (120) volunteer for mon and
   wed, which go to Cy and then Bo. `close` pays Ann for wed. `explain` says that wed goes to Bo,
   with Ann "not reached" at 480. It follows the plan, and no command explains a closing.
7. **A refusal is charged though the offer should have stopped sooner.** Ann (0) accepts an 8-hour
   shift, and Bo (60) would refuse it. If Cy is wrongly compelled, or it's awarded to null, `close`
   charges Bo 480. `settle` charges him nothing.
8. **Nothing limits the days in a row.** Ann is new and opens at 0, and Bo at 12000. Both volunteer
   for fourteen 12-hour days running, and `settle` gives her all of them.

### What else I tried

- 10,000 random wards of up to 40 shifts, against a model that finds the moves and groups by
  replaying each order from the start. 4,138 kept a move. In all of them, `settle` had the model's
  order, outcomes and totals.
- About 90 ways to write a rate, a time, a remedy or an award, such as exponents, numbers in quotes,
  leap seconds, half-hour offsets and misplaced nulls. Each was read rightly or refused with exit
  code 2, except that a tenth of a microsecond past the minute is taken as the minute.
- Large periods of other shapes: ten years of old rosters, 1,000 volunteers for every shift, several
  qualifications, and half the shifts with nobody qualified. Each settled within about 3 s. So did
  the quarter in test/large.sh under six other rest rules, but with a rest of 2880 and a stretch of
  1440, which leaves 7,964 shifts uncovered, it took 37 s.
- The library from another project, with times before 1970, a period with shifts written and read
  back, and an award corrected in place, which keeps its order. Two blemishes: `swap_remove` on the
  awards reorders them, which matters to `close`, and a line break in a name that was built by hand
  is printed as it is after "Next rotation:", where it can pass for a finding.
