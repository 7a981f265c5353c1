#!/bin/sh
# Runs the built program on a large hospital's quarter: 5,000 staff and 20,000 open shifts.
set -eu

hospital="$PWD/test/hospital.awk"
scratch="$(mktemp -d)"
trap 'rm -rf "$scratch"' EXIT
cd "$scratch"

awk -v staff=5000 -v shifts=20000 -v units=500 -v volunteers=6 -v days=90 -f "$hospital"

"$PROGRAM" settle period.json > settled
[ "$(grep -c '^s[0-9]' settled)" = 20000 ]
[ "$(grep -c '^p[0-9]' settled)" = 5000 ]

"$PROGRAM" explain period.json s19999 > explained
[ "$(tail -n 1 explained)" = "$(sed -n 's/^s19999  */Goes to: /p' settled)" ]

"$PROGRAM" audit period.json awards.json > audited
grep -q '^PASSED OVER$' audited

# Awards that follow the settlement leave nothing to report.
awk 'BEGIN { printf "[" }
  /^s[0-9]/ && $2 != "UNCOVERED" {
    printf "%s{\"shift\":\"%s\",\"person\":\"%s\"}", (n++ ? "," : ""), $1, $2
  }
  END { print "]" }' settled > followed.json
"$PROGRAM" audit period.json followed.json > audited
[ "$(cat audited)" = "Shifts that match: 20000 of 20000. People owed a remedy: 0." ]

# With null for each uncovered shift, they close with just the settlement's figures.
awk 'BEGIN { printf "[" }
  /^s[0-9]/ {
    person = $2 == "UNCOVERED" ? "null" : "\"" $2 "\""
    printf "%s{\"shift\":\"%s\",\"person\":%s}", (n++ ? "," : ""), $1, person
  }
  END { print "]" }' settled > followed.json
"$PROGRAM" close period.json followed.json > closed
sed -n '/^TOTALS IN MINUTES$/,$p' settled | cmp - closed

# With no awards at all, each shift is listed as having none.
echo '[]' > none.json
"$PROGRAM" close period.json none.json > closed
[ "$(sed -n '/^NO AWARD$/,/^$/p' closed | grep -c '^s[0-9]')" = 20000 ]

# The next period opens with the totals and the rotation that the actual awards close with.
totals() { sed -n '/^TOTALS IN MINUTES$/,/^$/p' "$1" | awk -v at="$2" '/^p[0-9]/ { print $1, $at }'; }

"$PROGRAM" close period.json awards.json > closed
grep -q '^PASSED OVER$' closed
"$PROGRAM" carry period.json awards.json > next.json
"$PROGRAM" settle next.json > opened
[ "$(totals opened 2 | grep -c .)" = 5000 ]
[ "$(totals opened 2)" = "$(totals closed 4)" ]
[ "$(tail -n 1 opened)" = "$(tail -n 1 closed)" ]

# Leaving the past behind changes none of those figures, whether that's part of the quarter or all.
"$PROGRAM" carry period.json awards.json --from 2027-03-01T00:00:00Z > recent.json
"$PROGRAM" settle recent.json | cmp - opened
[ "$(grep -c '"end": "2027-01' recent.json)" = 0 ]
[ "$(grep '"end": "2027-0[34]' recent.json)" = "$(grep '"end": "2027-0[34]' next.json)" ]

"$PROGRAM" carry period.json awards.json --from 2028-01-01T00:00:00Z > bare.json
"$PROGRAM" settle bare.json | cmp - opened
[ "$(grep -c '"end"' bare.json)" = 0 ]
