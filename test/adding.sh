#!/bin/sh
# Another project has to be able to add the library, and run its examples as its own program.
set -eu

library="$PWD"
scratch="$(mktemp -d)"
trap 'rm -rf "$scratch"' EXIT

stet new "$scratch/payroll" tool empty
cd "$scratch/payroll"
stet add "$library" hospital/overtime
sed 's|^import overtime|import hospital/overtime|' "$library/examples/demo.stet" > src/main.stet
stet run > audited
grep -q '^Bo  *1 makeup turn (480 min)  *night' audited

# The program in README.md settles, closes and carries the example week.
cp "$library/examples/week.json" "$library/examples/awards.json" src/
sed -n '/^```stet$/,/^```$/p' "$library/README.md" | grep -v '^```' > src/main.stet
stet run > printed
for name in settle.txt close.txt next.json; do
  cat "$library/examples/$name"
  echo
done | cmp - printed
