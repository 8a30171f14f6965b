#!/bin/sh
# Plans far more than a night's work: 100 samples at 50 temperatures and 4 settings, in three days.
# Then it adds up the script's commands, and checks that they nearly fill the time and no more.
# An argument gives the temperature to leave the rack at.
set -e
end=$1
end_field=${end:+", \"end\": $end"}

awk 'BEGIN {
  for (t = 0; t < 50; t++) kelvin = kelvin (t ? "," : "") 270 + 2 * t
  for (s = 1; s <= 100; s++) {
    limit = s % 7 == 0 ? "\"irreversible_from\": " 300 + s ", " : ""
    printf "%s\"s%d\": {\"slot\": %d, \"holder\": \"can\", %s", (s > 1 ? "," : ""), s, s, limit
    printf "\"measure\": [{\"kelvin\": [%s], \"settings\": [\"a\", \"b\", \"c\", \"d\"], ", kelvin
    printf "\"count\": \"1m\", \"priority\": %d}]}\n", s % 5 + 1
  }
}' > samples
cat > large.json <<END
{
  "granted": "72h",
  "temperature": {"start": 296$end_field, "heating_per_minute": 4, "cooling_per_minute": 2, "settle": "1m"},
  "slot_change": "10s",
  "axes": {"detector": "5m"},
  "settings": {"a": {"detector": 1}, "b": {"detector": 2}, "c": {"detector": 4}, "d": {"detector": 8}},
  "holders": {"can": {"slot": 0}},
  "samples": {$(cat samples)}
}
END

"$PROGRAM" large.json plan > summary
grep -q 'of 20,000 measurements' summary
awk -v end="$end" '
  BEGIN { kelvin = hottest = 296 }
  $1 == "ramp" {
    total += ($2 > kelvin ? $2 - kelvin : kelvin - $2) * 60 / $3
    kelvin = $2
    if (kelvin > hottest) hottest = kelvin
  }
  $1 == "wait" || $1 == "count" { total += $2 }
  $1 == "move" { total += 300 }
  $1 == "slot" { total += 10; slot = $2 }
  $1 == "count" && slot > 0 && slot % 7 == 0 && hottest >= 300 + slot && hottest > kelvin { spoiled++ }
  END {
    print total " seconds, " spoiled + 0 " spoiled"
    exit !(71.5 * 3600 <= total && total <= 72 * 3600 && !spoiled && (end == "" || kelvin == end))
  }
' plan/script.txt

# A log that finishes all 20,000 measurements, with none of their backgrounds.
awk 'BEGIN {
  split("a b c d", names)
  for (kelvin = 270; kelvin < 370; kelvin += 2) for (setting = 1; setting <= 4; setting++) {
    printf "ramp %d 4\nmove detector %d\n", kelvin, 2 ^ (setting - 1)
    for (s = 1; s <= 100; s++) printf "count 60 %03d_s%d_%dK_%s\n", ++n, s, kelvin, names[setting]
  }
}' > done.txt
"$PROGRAM" large.json second --done done.txt > summary
grep -q '20,000 of 20,000. Backgrounds reused: 0. Backgrounds owed: 200. Counts not used: 0.' summary
test "$(grep -c '^count ' second/script.txt)" = 200
test "$(wc -l < second/pairs.csv)" -eq 20001
