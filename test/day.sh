#!/bin/sh
# Has the built program, $PROGRAM, explain a day of snapshots, one a second, for 1,000 steps.
set -eu
. "$(dirname "$0")/helpers.sh"

# Each step names 64 of the 400 facts. A few cells are drawn again each minute.
generate 'BEGIN {
  cell[0] = "false"; cell[1] = ""; cell[2] = "true"; cell[3] = ""
  for (s = 0; s < 1000; s++) {
    first = pick(400 - 63)
    printf "s%d: f%d", s, first > "book"
    for (i = 1; i < 64; i++) printf "%s f%d", (i % 8 ? " and" : " or not"), first + i > "book"
    print "" > "book"
  }

  header = "time"
  for (f = 0; f < 400; f++) { header = header ",f" f; v[f] = pick(4) }
  print header > "day.csv"
  for (minute = 0; minute < 1440; minute++) {
    for (i = 0; i < 5; i++) { f = pick(400); v[f] = pick(4) }
    row = ""
    for (f = 0; f < 400; f++) row = row "," cell[v[f]]
    for (second = 0; second < 60; second++) {
      printf "%02d:%02d:%02d%s\n", minute / 60, minute % 60, second, row > "day.csv"
    }
  }
}'

# A snapshot is explained just as it is in a file of its own, and gets the answers of `check`.
for label in 00:00:00 12:34:59 12:35:00 23:59:59; do
  grep -e '^time,' -e "^$label," day.csv > one.csv
  "$PROGRAM" explain book one.csv > expected
  "$PROGRAM" explain book day.csv --at $label > out
  cmp expected out
  grep -qx 'find out' out

  "$PROGRAM" check book one.csv > answers
  sed -e '/^           /d' -e '/^$/,$d' out | cmp answers -
done

cat day.csv | "$PROGRAM" explain book - > out
cmp expected out

# With --brief, each line is the same, or is a reason that's cut short after a fact.
"$PROGRAM" explain book day.csv --brief > brief
[ "$(wc -l < brief)" = "$(wc -l < expected)" ]
paste expected brief | awk -F '\t' '
$1 != $2 { cut++; if ($2 !~ /^ +because [^,]+,[^,]+,/ || index($1, $2 ", ") != 1) wrong++ }
END { exit wrong || !cut }'
