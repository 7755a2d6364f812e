#!/bin/sh
# Outages don't slow a run out of proportion. This times the built program, $PROGRAM, in an empty
# folder. It compares processor times, so the machine's speed and its other work matter little.
set -e

# Prints how many milliseconds a run takes, and leaves its output in `out`.
ms() {
  (
    "$PROGRAM" "$@" > out || exit
    times > spent
  ) || return
  awk -F '[ms]' 'NR == 2 { print int(1000 * (60 * $1 + $2 + 60 * $3 + $4)) }' spent
}

# The run that's given last takes at most $1 times $2 ms, and a little more for noise.
within() {
  allowed=$(($1 * $2 + 300))
  shift 2
  took=$(ms "$@")
  if [ "$took" -gt "$allowed" ]; then
    echo "$*: took $took ms, and $allowed are allowed"
    exit 1
  fi
}

calm=$(ms random --requests 1000000)
within 3 "$calm" random --requests 1000000 --outages 50

awk 'BEGIN {
  print "nodes north south design"
  for (i = 1; i <= 40000; i++) print "north: create " i " panels 12 price 9800"
  print "wait"
}' > quotes
calm=$(ms run quotes)
{ cat quotes; yes 'restart south' | head -n 40000; } > restarts
within 2 "$calm" run restarts
