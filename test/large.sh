#!/bin/sh
# Runs the built program, $PROGRAM, on the deepest, longest and widest kinds of input.
set -eu
. "$(dirname "$0")/helpers.sh"

# The deepest nesting, with two levels of the tree in each pair of parentheses, and 200,000 terms
# on one line. With a false and b true, both come to c.
awk 'BEGIN {
  printf "deep: "
  for (i = 0; i < 1000; i++) printf "a or b and ("
  printf "a or b and c"
  for (i = 0; i < 1000; i++) printf ")"
  printf "\nlong: c"
  for (i = 0; i < 100000; i++) printf " and (a or b)"
  print ""
}' > book
printf 'c is,a,b,c\ntrue,false,true,true\nfalse,false,true,false\nunknown,false,true,\n' > facts.csv
for c in true false unknown; do
  printf '%s\n  %-7s  deep\n  %-7s  long\n' $c $c $c
done > expected
"$PROGRAM" check book facts.csv > out
diff expected out
"$PROGRAM" bench book facts.csv > out

cat > expected << END
unknown
  unknown  deep
           waits on c
  unknown  long
           waits on c

find out
  c: 2 waiting, settles 2 if true, 2 if false
END
"$PROGRAM" explain book facts.csv > out
diff expected out

# The same shapes, with reasons that --brief can shorten. The deepest fact is the fourth, and is
# needed.
awk 'BEGIN {
  printf "deep: "
  for (i = 0; i < 1000; i++) printf "no or a and b and c and ("
  printf "d or e"
  for (i = 0; i < 1000; i++) printf ")"
  printf "\nlong: a"
  for (i = 0; i < 100000; i++) printf " and (b or c or d or e)"
  print ""
}' > book
printf 't,no,a,b,c,d,e\nnow,false,true,true,true,true,true\n' > facts.csv
cat > expected << END
now
  true     deep
           because a is true, b is true, c is true, d is true
  true     long
           because a is true, b is true, c is true
END
"$PROGRAM" explain book facts.csv --brief > out
diff expected out

# 5,000 steps on 1,000 facts. awk works out the answers too, with false, unknown and true as -1, 0
# and 1.
generate 'BEGIN {
  word[-1] = "false"; word[0] = "unknown"; word[1] = "true"
  for (s = 0; s < 5000; s++) {
    a[s] = pick(1000); b[s] = pick(1000); c[s] = pick(1000); d[s] = pick(1000)
    printf "s%d: f%d and not (f%d and not f%d) or f%d\n", s, a[s], b[s], c[s], d[s] > "book"
  }

  header = "time"
  for (f = 0; f < 1000; f++) header = header ",f" f
  print header > "facts.csv"
  for (time = 0; time < 100; time++) {
    row = time
    for (f = 0; f < 1000; f++) { v[f] = pick(3) - 1; row = row "," word[v[f]] }
    print row > "facts.csv"
    print time > "expected"
    for (s = 0; s < 5000; s++) {
      answer = max(min(v[a[s]], 0 - min(v[b[s]], 0 - v[c[s]])), v[d[s]])
      printf "  %-7s  s%d\n", word[answer], s > "expected"
    }
  }
}'
"$PROGRAM" check book facts.csv > out
cmp expected out
"$PROGRAM" bench book facts.csv > out
grep -qx '5,000 steps, 1,000 facts, 100 snapshots' out
grep -Eq '^compiled +[0-9,.]+  [0-9.]+x' out
grep -qx "No step's answers disagree." out
