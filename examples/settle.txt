ASSIGNMENTS
Shift      Goes to
mon-icu    Ann
mon-ward   Bo
tue-night  Dee
thu-ward   Bo (compelled)

TOTALS IN MINUTES
Person  Opening  Charged  Closing
Ann           0      480      480
Bo          240      960     1200
Cy           60      240      300
Dee         300      480      780

Next rotation: Cy, Dee, Ann, Bo
