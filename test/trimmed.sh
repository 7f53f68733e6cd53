#!/bin/sh
# Has the built program, $PROGRAM, time costly steps on a recording, and on shorter ones like it.
# It needs the optimized build of `stet test --thorough`, since a development build has no speedup.
set -eu
. "$(dirname "$0")/helpers.sh"

awk 'BEGIN {
  for (f = 0; f < 60; f++) { names = names ",f" f; cells = cells ",true" }
  print "time" names
  for (row = 0; row < 26000; row++) print row cells
}' > facts.csv

# Writes a runbook of $1 steps, each an `and` of $2 pairs.
write_book() {
  generate 'BEGIN {
    for (s = 0; s < steps; s++) {
      printf "s%d: ", s
      for (i = 0; i < pairs; i++) printf "%s(f%d or f%d)", (i ? " and " : ""), pick(60), pick(60)
      print ""
    }
  }' -v steps="$1" -v pairs="$2" > book
}

# Prints the seconds that bench takes on the first $1 rows.
seconds_for() {
  head -n $(($1 + 1)) facts.csv > trimmed.csv
  start=$(date +%s)
  "$PROGRAM" bench book trimmed.csv > out
  echo $(($(date +%s) - start))
}

# Compares each of these lengths with the first, which is the longest. This counts whole seconds,
# and other scripts run beside it, so it allows for both.
compare_lengths() {
  longest=$(seconds_for "$1")
  for rows in "$@"; do
    [ "$rows" != "$1" ] || continue
    taken=$(seconds_for "$rows")
    echo "$rows rows took $taken s, and $1 took $longest s"
    [ "$taken" -le $((2 * longest + 3)) ]
    grep -Eq '^compiled +[0-9,.]+  [0-9.]+x$' out
  done
}

write_book 128 256
compare_lengths 26000 1 100 400 1500 6000 24000

# One long step, and then many steps, for which a lap has only a few snapshots.
write_book 1 30000
compare_lengths 26000 256 257 3000 12000

write_book 4096 32
compare_lengths 1000 8 100 790
