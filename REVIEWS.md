# Reviews

## 2027-01-07, at df08548

Unless an example says otherwise, the shortest rest is 480 minutes and the longest stretch is 720.
Every charge is 100%, the remedy is pay at 150%, and every rate is 40. Everyone is qualified and in
the rotation, with an empty roster. Times are in UTC.

### Bug: someone is owed for two clashing shifts if a period ends between them

**Input.** Ann opens at 0, and Bo and Cy at 2000.

1. The first period has sun-night, from 2027-01-17 19:00 to 07:00 the next day. Ann and Bo
   volunteer, and it's awarded to Bo. Run `close`, and then `carry`.
2. To what `carry` printed, add mon-day, on 2027-01-18 from 07:00 to 19:00. Ann and Cy volunteer,
   and it's awarded to Cy. Run `close`.

**Right answer.** Ann is owed 720.00 in all, and closes at 720, with mon-day under Clashing. The two
shifts make 24 hours without a break, and rule 11 in NOTES.md is that closing never owes anyone for
shifts that they couldn't all have worked. With both in one period, `close` gives this answer.

**What it did.** Each `close` owes Ann 720.00, so she is paid 1,440.00 and closes at 1440, with no
warning. It's the same with `--from 2027-01-18T00:00:00Z`, and even if mon-day runs from 06:00 to
18:00, so that the two overlap. With makeup turns, two such shifts give her 1440 makeup minutes.

NOTES.md says that a shift that's only owed isn't added to the next roster, but it doesn't limit
rule 11 to one period. The claims for that rule are about one closing.

### For the owner to decide

Each of these follows README.md or NOTES.md, but could hurt someone. I saw each one. Those that the
owner has already settled in a ticket, such as being compelled out of turn, are left out.

1. **The second in line for two simultaneous shifts is owed nothing.** Ann (0), Bo (60), Cy (120)
   and Dee (180) volunteer for both, and they go to Cy and Dee. `close` has both due to Ann, pays
   her for one, and doesn't list Bo, though two higher totals got the work. `audit` owes him 480.00.
2. **One makeup minute can become many turns.** Ann has a total of 9000 and 1 makeup minute, and Bo
   has 60. Both volunteer for five 8-hour days, and Bo gets them all. `settle` gives Ann one of
   them, but with makeup turns `close` owes her all five, since being passed over uses none.
3. **A short compulsory shift cancels the remedy for a long one.** Ann is passed over for 07:00 to
   19:00, and is then compelled from 20:00 to 22:00. She is owed nothing for the 12 hours.
4. **A forgotten award looks like a canceled shift.** `close` says nothing of a shift that has no
   award, so whoever really worked it isn't charged, and it isn't carried in their roster.
5. **A mistyped qualification gives no warning.** If Ann has `"RN "`, the RN shift that she should
   be due goes to Bo, and `close` finds no difference. Likewise, two names that differ only by a
   zero-width space are two people, who look the same in a report.
6. **After `--from`, an earlier shift can cost someone their rest.** Ann worked Monday from 07:00 to
   19:00, and the period is carried from Thursday. Add a 12-hour shift at 19:00 that Monday, and she
   is compelled to work it. README.md warns of this, but the program doesn't.
7. **So can a new rest rule.** Ann worked from 07:00 to 15:00, and the period is carried from
   midnight. Raise the next period's shortest rest to 660, and she is compelled from midnight to
   08:00 after 540 minutes off. After plain `carry`, she isn't.
8. **`--from` keeps some work that the ticket drops.** A duty from 15:00 to 23:00 stays when the
   period is carried from midnight. This is the open question in NOTES.md. Rest depends on it.
9. **A crowded period is slow to settle.** test/hospital.awk with 5,000 staff, 20,000 shifts, 500
   units and 6 volunteers takes 2 s over 90 days, but 81 s over 14. A quarter of that size with
   five-day rosters, a rest of 660 and a stretch of 780 took 23 s. `close` took 0.2 s on the 14 days.

### What else I tried

- 3,000 random wards, each through three periods, against a model written for this review, with
  many ties, mixed offsets, and awards that were shuffled, null or ineligible. All five commands
  agreed with it, and carrying with and without `--from` led to the same answers. The model took
  the order of the shifts from `settle`, so it didn't check which moves are found.
- Files that were cut short, doubled, nested, linked, piped or in UTF-16, with repeated or misspelled
  fields, and with rates, minutes and years at their limits. Each was read rightly or refused with
  exit code 2, and what `carry` printed read back. A full disk gives 3.
- Names in several scripts, names like options or the reports' own words, and odd `--from` times.
- The library from another project, with a repeat in the rotation and times at the ends of their
  range. One blemish: for a time that it can't write, `write_period`'s message is `"*": has a time
  that's out of range`, which doesn't say where.
