#!/bin/sh
# Runs the built program, $PROGRAM, on a recording that's long enough to be shared among the cores.
set -eu
. "$(dirname "$0")/helpers.sh"

# 60 steps on 100 facts, and 20,000 rows (9 MB) in which two cells are drawn again each time. The
# last step is as deep as one can be. awk works out the answers too, as in large.sh.
generate 'BEGIN {
  word[-1] = "false"; word[0] = "unknown"; word[1] = "true"
  cell[-1] = "false"; cell[0] = ""; cell[1] = "true"
  for (s = 0; s < 59; s++) {
    a[s] = pick(100); b[s] = pick(100); c[s] = pick(100)
    printf "s%d: f%d and (f%d or not f%d)\n", s, a[s], b[s], c[s] > "book"
  }

  printf "deep: " > "book"
  for (i = 0; i < 1000; i++) printf "f0 or f1 and (" > "book"
  printf "f2" > "book"
  for (i = 0; i < 1000; i++) printf ")" > "book"

  header = "time"
  for (f = 0; f < 100; f++) { header = header ",f" f; v[f] = pick(3) - 1 }
  print header > "facts.csv"
  for (time = 0; time < 20000; time++) {
    for (i = 0; i < 2; i++) { f = pick(100); v[f] = pick(3) - 1 }
    row = time
    for (f = 0; f < 100; f++) row = row "," cell[v[f]]
    print row > "facts.csv"
    print time > "expected"
    for (s = 0; s < 59; s++) {
      printf "  %-7s  s%d\n", word[min(v[a[s]], max(v[b[s]], 0 - v[c[s]]))], s > "expected"
    }

    printf "  %-7s  deep\n", word[max(v[0], min(v[1], v[2]))] > "expected"
  }
}'

"$PROGRAM" check book facts.csv > out
cmp expected out
"$PROGRAM" check book - < facts.csv > out
cmp expected out
cat facts.csv | "$PROGRAM" check book - > out
cmp expected out

# A label with a line break in it, halfway through, leaves the rest to the general CSV reader.
awk 'NR == 10002 { sub(/^10000/, "\"10000\n\"") } { print }' facts.csv > broken.csv
"$PROGRAM" check book broken.csv > out 2> err
cmp expected out
echo 'preconditions: broken.csv:10002: this row runs on to line 10003, so check its quotes' | cmp - err

# A mistake in the last line stops the run before anything is printed.
for file in facts broken; do
  echo 'late,true' >> $file.csv
  code=0
  "$PROGRAM" check book $file.csv > out 2> err || code=$?
  [ "$code" = 2 ]
  [ ! -s out ]
  grep -q "$file.csv:$(awk 'END { print NR }' $file.csv): a row has a different number of cells" err
done

# Three times the steps make enough laps that the recording isn't repeated.
sed '$d' facts.csv > whole.csv
{ cat book; echo; for copy in x y; do sed -n "s/^s/$copy/p" book; done; } > longer.book
"$PROGRAM" bench longer.book whole.csv > out
grep -Eqx '178 steps, [0-9]+ facts, 20,000 snapshots' out
grep -Eq '^compiled +[0-9,.]+  [0-9.]+x' out
grep -qx "No step's answers disagree." out
