#!/bin/sh
# Plans sold-out hotels with standing lists and one check-in time with the built program, $PROGRAM.
set -eu

# Prints a hotel with this many rooms and parties. The second argument goes into each attendant.
hotel() {
  awk -v n="$1" -v extra="${2-}" 'function features(i, most,   text, count, k) {
    text = "\"bed" i % 3 "\""
    for (k = 4; k <= 11; k += k == 4 ? 3 : 4) if (i % k == 0 && ++count < most) text = text ",\"x" k "\""
    return "[" text "]"
  }
  BEGIN {
    printf "{\"now\": \"12:00\", \"rooms\": ["
    for (i = 0; i < n; i++) {
      state = i % 10 == 0 ? "\"ready\"" : "\"dirty\""
      if (i % 10 >= 7) state = sprintf("{\"departing\": \"12:%02d\"}", i % 59)
      printf "%s{\"number\": \"r%d\", \"floor\": %d, \"state\": %s,", i ? "," : "", i, i / 25, state
      printf " \"cleaning_minutes\": %d, \"features\": %s}\n", 25 + i * 7 % 5 * 5, features(i, 4)
    }

    printf "], \"parties\": ["
    for (i = 0; i < n; i++) {
      printf "%s{\"name\": \"p%d\", \"arrival\": \"%d:%02d\",", i ? "," : "", i, 13 + i % 5, i % 59
      printf " \"promised\": \"15:00\", \"needs\": %s}\n", features(i, 1 + (i % 13 < 4))
    }

    printf "], \"attendants\": ["
    for (j = 0; j < n / 25 * 2; j++) {
      printf "%s{\"name\": \"a%d\", \"floor\": %d, %s", j ? "," : "", j, j / 2, extra
      printf " \"work_minutes_left\": 360, \"list\": ["
      first = int(j * 25 / 2)
      for (i = first; i < int((j + 1) * 25 / 2); i++) printf "%s\"r%d\"", i == first ? "" : ",", i
      print "]}"
    }

    print "]}"
  }'
}

# Plans the hotel on standard input in this many seconds of CPU time, with this many promises kept.
expect_plan() {
  (ulimit -t "$2" && exec "$PROGRAM") > plan || { echo "$1: no plan within $2 s"; exit 1; }
  kept=$(grep -c ', kept' plan)
  [ "$kept" -ge "$3" ] || { echo "$1: expected $3 promises kept, but got $kept"; exit 1; }
}

hotel 300 | expect_plan "300 rooms" 10 150
hotel 400 | expect_plan "400 rooms" 10 203
hotel 600 | expect_plan "600 rooms" 10 300
hotel 1000 | expect_plan "1,000 rooms" 60 506

# Others of the kind, each with the fewest promises that it has to keep.
hotel 400 '"breaks": [{"minutes": 30, "earliest": "12:30", "latest": "13:30"}],' |
  expect_plan "with lunches" 10 172
hotel 400 | sed 's/"list": \[.*\]}/"list": []}/' | expect_plan "without lists" 10 216
hotel 400 | sed '/"p[0-9]*[05]"/s/15:00/14:00/' | expect_plan "with two check-in times" 10 202
