#!/bin/sh
# Plans a hotel of 1,000 rooms, 500 parties and 80 attendants with the built program, $PROGRAM.
set -eu

awk 'function clock(m) { return sprintf("\"%02d:%02d\"", m / 60, m % 60) }
function bed(i) { return i % 3 ? "\"king\"" : "\"twin\"" }
BEGIN {
  printf "{\"now\": \"12:00\", \"rooms\": ["
  for (i = 0; i < 1000; i++) {
    k = i * 7 % 19
    state = k < 2 ? "\"ready\"" : k < 11 ? "\"dirty\"" : "\"unavailable\""
    if (k > 15) state = "{\"departing\": " clock(700 + i % 140) "}"
    printf "%s{\"number\": \"r%d\", \"floor\": %d, \"state\": %s,", i ? "," : "", i, i / 25, state
    printf " \"cleaning_minutes\": %d,", 20 + i % 5 * 5
    printf " \"features\": [%s%s%s]}\n", bed(i), i % 4 ? "" : ",\"view\"", i % 13 ? "" : ",\"ramp\""
  }

  printf "], \"parties\": ["
  for (i = 0; i < 500; i++) {
    here = i % 5 < 2
    printf "%s{\"name\": \"p%d\", \"is_here\": %s,", i ? "," : "", i, here ? "true" : "false"
    printf " \"arrival\": %s,", clock(here ? 630 + i % 90 : 720 + i * 11 % 360)
    if (i % 7 < 3) printf " \"promised\": %s,", clock(750 + i * 13 % 180)
    printf " \"needs\": [%s%s%s]}\n", bed(i), i % 11 ? "" : ",\"view\"", i % 31 ? "" : ",\"ramp\""
  }

  printf "], \"attendants\": ["
  for (i = 0; i < 80; i++) {
    printf "%s{\"name\": \"a%d\", \"floor\": %d, \"work_minutes_left\": 240}\n", i ? "," : "", i, i / 2
  }

  print "]}"
}' > hotel.json

"$PROGRAM" hotel.json > plan

expect_count() {
  [ "$2" -eq "$3" ] || { echo "$1: expected $2, but got $3"; exit 1; }
}

expect_count "different rooms given" 500 "$(awk '$1 ~ /^p/ && $4 ~ /^r/ { print $4 }' plan | sort -u | wc -l)"
expect_count "promises kept" "$(grep -c promised hotel.json)" "$(grep -c ', kept' plan)"
expect_count "rooms cleaned twice" 0 "$(awk '$1 ~ /-/ { print $2 }' plan | sort | uniq -d | wc -l)"
expect_count "attendants within their limits" 80 "$(awk '/^a/ && $2 <= 240' plan | wc -l)"

# The same hotel, with a lunch that begins between 12:00 and 13:00, and a finish at 16:00.
shift='"ends": "16:00", "breaks": [{"minutes": 30, "earliest": "12:00", "latest": "13:00"}]'
sed "s/\"work_minutes_left\"/$shift, &/" hotel.json | "$PROGRAM" > plan

expect_count "promises kept around lunch" "$(grep -c promised hotel.json)" "$(grep -c ', kept' plan)"
expect_count "lunches in time" 80 "$(awk '$2 == "break" && substr($1, 1, 5) <= "13:00"' plan | wc -l)"
expect_count "rows past the end" 0 "$(awk '$1 ~ /-/ && substr($1, 7) > "16:00"' plan | wc -l)"

# The same hotel, in which every party whose name ends in 0 is a VIP. They're all here.
sed 's/"name": "p[0-9]*0",/& "is_vip": true,/' hotel.json | "$PROGRAM" > plan

expect_count "promises kept with VIPs" "$(grep -c promised hotel.json)" "$(grep -c ', kept' plan)"
expect_count "parties left out for VIPs" 0 "$(grep -c 'no room' plan)"
expect_count "VIPs who have keys" 50 "$(grep -c '(VIP) .*give the key' plan)"
