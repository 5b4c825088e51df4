#!/bin/sh
# Tests the output and exit codes of the built program, $PROGRAM. It runs in an empty folder.
set -eu
here=$(dirname "$0")

"$PROGRAM" play - --scores < "$here/../seasons/first-days.txt" > out
diff "$here/first-days.out" out

code=0
"$PROGRAM" play missing 2> err || code=$?
test "$code" = 2
grep -q 'no such file or folder' err
