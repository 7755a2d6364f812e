#!/bin/sh
# Three branches each revise 100 quotes 300 times at once, and every edit is accepted. This runs the
# built program, $PROGRAM, in an empty folder, with each seed from 1 to $SEEDS.
set -e

awk 'BEGIN {
  print "nodes north south design"
  for (q = 1; q <= 100; q++) print "north: create " q " panels 12 price 9800"
  print "wait"
  for (i = 0; i < 300; i++) for (q = 1; q <= 100; q++) {
    edit = ": revise " q " price 9000"
    print "north" edit "\nsouth" edit "\ndesign" edit
  }
}' > script

for seed in $(seq "${SEEDS:-10}"); do
  totals=$("$PROGRAM" run script --seed "$seed" | grep '^Edits:')
  if [ "$totals" != 'Edits: 90100 accepted, 0 refused, 0 uncertain' ]; then
    echo "seed $seed: $totals"
    exit 1
  fi
done
