#!/bin/sh
# A report that couldn't be written mustn't pass for one that found nothing.
set -eu

if [ ! -w /dev/full ]; then
  echo "this system has no /dev/full" > "$SKIP_FILE"
  exit 0
fi

examples="$PWD/examples"
scratch="$(mktemp -d)"
trap 'rm -rf "$scratch"' EXIT
cd "$scratch"

status=0
"$PROGRAM" audit "$examples/week.json" "$examples/awards.json" > /dev/full 2> errors || status=$?
[ "$status" = 3 ]
grep -q '^overtime: output was lost' errors
