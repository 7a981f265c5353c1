#!/bin/sh
# Runs the built program on a large hospital's quarter: 5,000 staff and 20,000 open shifts.
set -eu

hospital="$PWD/test/hospital.awk"
scratch="$(mktemp -d)"
trap 'rm -rf "$scratch"' EXIT
cd "$scratch"

awk -v staff=5000 -v shifts=20000 -v units=500 -v volunteers=6 -v days=90 -f "$hospital"

"$PROGRAM" settle period.json > settled
[ "$(grep -c '^s[0-9]' settled)" = 20000 ]
[ "$(grep -c '^p[0-9]' settled)" = 5000 ]

"$PROGRAM" explain period.json s19999 > explained
[ "$(tail -n 1 explained)" = "$(sed -n 's/^s19999  */Goes to: /p' settled)" ]

"$PROGRAM" audit period.json awards.json > audited
grep -q '^PASSED OVER$' audited

# Awards that follow the settlement leave nothing to report.
awk 'BEGIN { printf "[" }
  /^s[0-9]/ && $2 != "UNCOVERED" {
    printf "%s{\"shift\":\"%s\",\"person\":\"%s\"}", (n++ ? "," : ""), $1, $2
  }
  END { print "]" }' settled > followed.json
"$PROGRAM" audit period.json followed.json > audited
[ "$(cat audited)" = "Shifts that match: 20000 of 20000. People owed a remedy: 0." ]
