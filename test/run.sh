#!/bin/sh
# Tests the output and exit codes of the built program, $PROGRAM. It runs in an empty folder.
set -e

examples=$(dirname "$0")/../examples
for name in first race settle waiting; do
  "$PROGRAM" run "$examples/$name.quotes" > out
  diff "$examples/$name.out" out
done

code=0
echo 'nodes a a' | "$PROGRAM" run - 2> err || code=$?
[ "$code" = 1 ]
grep -qF 'line 1: a node is named twice' err

code=0
"$PROGRAM" run "$examples/race.quotes" > /dev/full 2> err || code=$?
[ "$code" = 3 ]
