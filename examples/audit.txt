DIFFERENCES
Shift      Due to          Went to
tue-night  Dee             Bo
thu-ward   Bo (compelled)  Cy (compelled)

INELIGIBLE AWARDS
Shift     Went to  Problem
thu-ward  Cy       on leave

PASSED OVER
Person  Owed        Missed     Got instead
Dee     pay 453.00  tue-night  -

Shifts that match: 2 of 4. People owed a remedy: 1.
