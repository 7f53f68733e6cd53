#!/bin/sh
# Has the built program, $PROGRAM, time costly steps on a recording, and on shorter ones like it.
set -eu

awk 'function pick(n) { seed = seed * 16807 % 2147483647; return seed % n }
BEGIN {
  seed = 1
  for (s = 0; s < 128; s++) {
    printf "s%d: ", s > "book"
    for (i = 0; i < 256; i++) printf "%s(f%d or f%d)", (i ? " and " : ""), pick(60), pick(60) > "book"
    print "" > "book"
  }

  for (f = 0; f < 60; f++) { names = names ",f" f; cells = cells ",true" }
  print "time" names > "facts.csv"
  for (row = 0; row < 26000; row++) print row cells > "facts.csv"
}'

# Prints the seconds that bench takes on the first $1 rows.
seconds_for() {
  head -n $(($1 + 1)) facts.csv > trimmed.csv
  start=$(date +%s)
  "$PROGRAM" bench book trimmed.csv > out
  echo $(($(date +%s) - start))
}

# This counts whole seconds, and other scripts run beside it, so it allows for both.
longest=$(seconds_for 26000)
for rows in 24000; do
  taken=$(seconds_for $rows)
  echo "$rows rows took $taken s, and 26000 took $longest s"
  [ "$taken" -le $((2 * longest + 3)) ]
  grep -Eq '^compiled +[0-9,.]+  [0-9.]+x' out
done
