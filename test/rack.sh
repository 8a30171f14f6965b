#!/bin/sh
# Plans a full rack: 20 samples at 5 temperatures and 8 settings, with one slow axis. Plain nested
# loops do all 800 measurements in 11:33:30, and 752 of them in 11 hours.
set -e

# The arguments are the time granted, the slot change, the quick axis and the rest of `temperature`.
plan() {
  settings= names= samples=
  for detector in 2 8; do
    for angle in 0 10 20 30; do
      settings="$settings, \"d$detector-a$angle\": {\"detector\": $detector, \"angle\": $angle}"
      names="$names, \"d$detector-a$angle\""
    done
  done
  for slot in $(seq 20); do
    samples="$samples, \"s$slot\": {\"slot\": $slot, \"holder\": \"can\", \"measure\": [{
      \"kelvin\": [300, 310, 320, 330, 340], \"settings\": [${names#,}],
      \"count\": \"30s\", \"priority\": 1}]}"
  done
  cat > rack.json <<END
{
  "granted": "$1", "slot_change": "$2", "axes": {"detector": "30m", "angle": "$3"},
  "temperature": {"start": 295, "heating_per_minute": 10, "cooling_per_minute": 2, $4},
  "settings": {${settings#,}}, "holders": {"can": {"slot": 0}}, "samples": {${samples#,}}
}
END
  "$PROGRAM" rack.json plan --replace > summary
  cat summary
}

plan 12h 30s 5s '"settle": "1m"'
grep -q '^Planned 800 of 800 ' summary
test "$(awk '/^It takes/ { split($3, t, ":"); print t[1] * 3600 + t[2] * 60 + t[3] }' summary)" \
  -le $((11 * 3600 + 33 * 60 + 30))

plan 11h 30s 5s '"settle": "1m"'
test "$(awk '/^Planned/ { print $2 }' summary)" -ge 752

plan 8h30m 0s 0s '"settle": "0s", "end": 340'
diff - summary <<END
Planned 800 of 800 measurements, with 40 backgrounds.
It takes 8:28:30 of the 8:30:00 granted: 7:00:00 counting, and 1:28:30 moving and settling.
The rack is left at 340 K.
END
