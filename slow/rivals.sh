#!/bin/sh
# Runs test/rivals.sh with 100 seeds, which takes a minute or two. It needs the built program's
# whole path in $PROGRAM, and runs in an empty folder.
SEEDS=100 exec "$(dirname "$0")/../test/rivals.sh"
