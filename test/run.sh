#!/bin/sh
# Runs the built program, $PROGRAM, on a small runbook.
set -eu

echo 'promote: not primary_up and replica_up' > book
printf 'time,primary_up,replica_up\n09:14,false,\n' > facts.csv
printf '09:14\n  unknown  promote\n' > expected
"$PROGRAM" check book facts.csv > out
diff expected out

"$PROGRAM" bench book facts.csv > out
grep -Eq '^plain +[1-9]' out
grep -qx "No step's answers disagree." out

code=0
"$PROGRAM" check book missing.csv 2> err || code=$?
[ "$code" = 2 ]
grep -q 'no such file or folder' err

if [ -w /dev/full ]; then
  for command in check explain; do
    code=0
    "$PROGRAM" $command book facts.csv > /dev/full 2> err || code=$?
    [ "$code" = 3 ]
    grep -q 'the output is incomplete' err
  done
fi
