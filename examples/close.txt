DIFFERENCES
Shift      Due to          Went to
mon-ward   Ann             Bo
tue-night  Dee             Bo
thu-ward   Bo (compelled)  Cy (compelled)

INELIGIBLE AWARDS
Shift     Went to  Problem
thu-ward  Cy       on leave

PASSED OVER
Person  Owed        Missed     Clashing
Ann     nothing     -          mon-ward
Dee     pay 453.00  tue-night  -

TOTALS IN MINUTES
Person  Opening  Charged  Closing
Ann           0      480      480
Bo          240      960     1200
Cy           60      720      780
Dee         300      480      780

Next rotation: Bo, Dee, Ann, Cy
