#!/bin/sh
# Runs README.md's example through the built program, $PROGRAM. It starts in an empty folder.
set -e
cp "$(dirname "$0")/../examples/night.json" .

"$PROGRAM" night.json plan > summary
diff - summary <<END
Planned 15 of 16 measurements, with 9 backgrounds.
It takes 8:36:50 of the 9:00:00 granted: 7:00:00 counting, and 1:36:50 moving and settling.
Dropped 1 for lack of time, from priority 3 down.
Run 17 heats the rack enough to change lysozyme for good.
END
test "$(grep -c '^count ' plan/script.txt)" = 24
test "$(wc -l < plan/pairs.csv)" -eq 16
grep -q '^polymer  *330  low-q .* out of time$' plan/timetable.txt

# The plan stays unless it's replaced, and the same file always gives the same plan.
code=0
"$PROGRAM" night.json plan 2> error || code=$?
test "$code" = 3
grep -q -- --replace error
cp -r plan first
"$PROGRAM" night.json plan --replace > summary
diff -r first plan
