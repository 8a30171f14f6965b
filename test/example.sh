#!/bin/sh
# Runs README.md's example through the built program, $PROGRAM. It starts in an empty folder.
set -e
cp "$(dirname "$0")/../examples/night.json" .

"$PROGRAM" night.json plan > summary
diff - summary <<END
Planned 15 of 16 measurements, with 9 backgrounds.
It takes 8:36:50 of the 9:00:00 granted: 7:00:00 counting, and 1:36:50 moving and settling.
Dropped 1 for lack of time, from priority 3 down.
Run 17 heats the rack enough to change lysozyme for good.
END
test "$(grep -c '^count ' plan/script.txt)" = 24
test "$(wc -l < plan/pairs.csv)" -eq 16
grep -q '^polymer  *330  low-q .* out of time$' plan/timetable.txt

# The plan stays unless it's replaced, and the same file always gives the same plan.
code=0
"$PROGRAM" night.json plan 2> error || code=$?
test "$code" = 3
grep -q -- --replace error
cp -r plan first
"$PROGRAM" night.json plan --replace > summary
diff -r first plan

# README.md's closing ramp.
sed 's/"start": 295/"start": 295, "end": 295/' night.json > closed.json
"$PROGRAM" closed.json closed > summary
grep -q '^Planned 14 of 16 ' summary
test "$(tail -n 1 summary)" = 'The rack is left at 295 K.'
tail -n 2 closed/script.txt > closing
diff - closing <<END
# Closing ramp, from 7:36:10 to 8:31:10
ramp 295 1
END

# README.md's beam trip, in which the third count is lost.
sed '/ 003_/{s/^count/lost/;q;}' plan/script.txt > done.txt
sed 's/"9h"/"8h"/; s/"20:00"/"21:15"/; s/"start": 295/"start": 283/' night.json > later.json
"$PROGRAM" later.json second --done done.txt > summary
diff - summary <<END
Planned 13 of 14 measurements, with 9 backgrounds.
It takes 7:54:10 of the 8:00:00 granted: 6:30:00 counting, and 1:24:10 moving and settling.
Done already: 2 of 16. Backgrounds reused: 0. Backgrounds owed: 1. Counts not used: 0.
Dropped 1 for lack of time, from priority 3 down.
Run 18 heats the rack enough to change lysozyme for good.
END
grep -q '^001_lysozyme_283K_high-q,009_empty-quartz_283K_high-q,' second/pairs.csv

# The files that README.md supplies for that trip give the same plan.
examples="$(dirname "$0")/../examples"
"$PROGRAM" "$examples/later.json" supplied --done "$examples/done.txt" > summary
diff -r second supplied

# The log may come from a pipe, but not from the plan's folder, even by way of a link.
cat done.txt | "$PROGRAM" later.json piped --done /dev/fd/3 3<&0 < /dev/null > summary
diff -r second piped
ln -s plan/script.txt link
code=0
"$PROGRAM" later.json plan --replace --done link 2> error || code=$?
test "$code" = 3
diff -r first plan
