#!/bin/sh
# Has the built program, $PROGRAM, time an incident that's spread evenly, and one that's together.
set -eu

awk 'BEGIN {
  for (f = 0; f < 16; f += 2) {
    pairs = pairs " and (f" f " or f" f + 1 ")"
    names = names ",f" f ",f" f + 1
    cells = cells ",true,true"
  }

  for (s = 0; s < 200; s++) print "s" s ": alert" pairs > "book"
  print "time,alert" names > "spread.csv"
  print "time,alert" names > "together.csv"
  for (row = 0; row < 20000; row++) {
    print row "," (row * 2 % 25 < 2 ? "true" : "false") cells > "spread.csv"
    print row "," (row >= 5000 && row < 6600 ? "true" : "false") cells > "together.csv"
  }
}'

speedup() {
  "$PROGRAM" bench book "$1" | awk '$1 == "compiled" { print $3 + 0 }'
}

# Other scripts run beside this one, so it takes the median of many pairs of runs. Leaving the
# incident out gives about 0.6.
for run in $(seq 31); do
  echo "$(speedup together.csv) $(speedup spread.csv)"
done | awk '{ print $1 / $2 }' | sort -n | awk '
NR == 16 { ratio = $1 }
END { print "together / spread: " ratio; exit !(ratio > 0.8 && ratio < 1.25) }'
