#!/bin/sh
# Tests the output and exit codes of the built program, $PROGRAM. It runs in an empty folder.
set -eu
here=$(dirname "$0")

"$PROGRAM" play - --scores < "$here/../seasons/first-days.txt" > out
diff "$here/first-days.out" out

code=0
"$PROGRAM" play missing 2> err || code=$?
test "$code" = 2
grep -q 'no such file or folder' err

# The longest season that `sample` makes can be played.
for seed in 1 2 3; do
  "$PROGRAM" sample --days 3650 --seed "$seed" > longest
  "$PROGRAM" play longest > out
  tail -n 1 out | grep -q '^Delivered '
done
