// Why the remedies can be worked out from the differences alone.
part of auditing

proof fn differences_suffice(
  period: Period,
  decisions: [Decision],
  awards: WorkerByShift,
  id: PersonId,
) {
  claim missed_in(differences_from_plan(decisions, awards), id)
    == missed_against_plan(decisions, awards, id)
  claim extra_in(period, differences_from_plan(decisions, awards), id)
    == extra_against_plan(period, decisions, awards, id)
}
