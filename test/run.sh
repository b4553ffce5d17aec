#!/bin/sh
# Runs the built program, $PROGRAM, as README.md does. It starts in an empty folder.
set -eu

tests=$(dirname "$0")
cp "$tests/../examples/cottage.json" .

"$PROGRAM" cottage.json --on 2026-07-06 > out
diff "$tests/expected/report.txt" out

"$PROGRAM" - --timeline --on 2026-12-31 < cottage.json > out
diff "$tests/expected/timeline.txt" out

"$PROGRAM" cottage.json --plan --on 2026-07-06 > out
diff "$tests/expected/plan.txt" out

# This one has to read the machine's time zone.
"$PROGRAM" cottage.json > out
grep -q '^Exposure on ' out

code=0
echo '{}' | "$PROGRAM" - > out 2> err || code=$?
[ "$code" = 1 ]
[ ! -s out ]
grep -q 'is needed' err
