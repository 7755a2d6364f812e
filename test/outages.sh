#!/bin/sh
# Outages don't slow a run out of proportion. This times the built program, $PROGRAM, in an empty
# folder. It compares processor times, so the machine's speed and its other work matter little.
set -e

# Prints how many milliseconds a run takes, and leaves its output in `out`.
ms() {
  (
    "$PROGRAM" "$@" > out || exit
    times > spent
  ) || return
  awk -F '[ms]' 'NR == 2 { print int(1000 * (60 * $1 + $2 + 60 * $3 + $4)) }' spent
}

# The run that's given last takes at most $1 times $2 ms, and a little more for noise. A shared
# processor can double one run's time, so it's the best of three that counts.
within() {
  allowed=$(($1 * $2 + 300))
  shift 2
  for _ in 1 2 3; do
    took=$(ms "$@")
    if [ "$took" -le "$allowed" ]; then return; fi
    echo "$*: took $took ms, and $allowed are allowed"
  done
  exit 1
}

calm=$(ms random --requests 1000000)
within 3 "$calm" random --requests 1000000 --outages 50

# With these, a node is seldom up for long enough to take over an erasure, so markers pile up.
calm=$(ms random --requests 400000)
within 3 "$calm" random --requests 400000 --outages 100

# Prints these lines for each quote from 1 to $1, with its number in place of the &.
for_quotes() { seq "$1" | sed "s/.*/$2/"; }

# Prints the plan, with 40,000 of these lines in place of its @.
filled() { awk -v lines="$1" '/@/ { for (i = 0; i < 40000; i++) print lines; next } 1' plan; }

# Times the plan on standard input with each kind of outage, against the same waits with none.
check_outages() {
  { echo 'nodes north south design'; cat; } > plan
  filled '' > script
  calm=$(ms run script)
  for outage in 'restart south' 'split south\nheal'; do
    filled "$outage" > script
    within 2 "$calm" run script
  done

  filled 'wait 1' > script
  calm=$(ms run script)
  filled 'crash north\nrestart north\nwait 1' > script
  within 2 "$calm" run script
}

# That holds whatever the nodes have stored: live quotes, promises, cutoffs or markers.
create='north: create & panels 12 price 9800'
{ for_quotes 40000 "$create"; printf 'wait\n@\n'; } | check_outages
{ for_quotes 40000 'north: show &'; printf 'wait\n@\n'; } | check_outages
{ for_quotes 10000 "$create\nnorth: withdraw &"; printf 'wait\nwait 3000\n@\n'; } | check_outages
{
  echo 'crash design'
  for_quotes 4000 "$create\nnorth: withdraw &"
  printf 'wait\n@\nrestart design\n'
} | check_outages
