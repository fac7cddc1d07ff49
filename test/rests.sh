#!/bin/sh
# Runs the built program, $PROGRAM, with the most nodes resting, and with a great many rests.
set -eu
. "$(dirname "$0")/check_register.sh"

# Takes how many nodes should rest in the first period of the last report.
check_resting() {
  [ "$(sed -n '/^Periods$/,/^     1 /p' out | sed '$d' | grep -c ' rests$')" -eq "$1" ]
}

# The most nodes, with 33 that rest for good. Of those that stay, 33 ignore every filing.
rests=$(for node in $(seq 0 32); do echo "--rest $node 0 1000000000"; done)
faults=$(for node in $(seq 33 65); do echo "--fault $node=ignore"; done)
check_register 24 --nodes 100 --turns 1 --max-ticks 2000 $rests $faults
check_resting 33

# A long run in which the nodes take turns to rest, and one is silent.
rests=$(awk 'BEGIN { for (i = 0; i < 5000; i++) print "--rest", i % 4, i, i + 1 }')
check_register 30000 --gap 5 --fault 2=silent $rests
check_resting 1

# Thousands of rests that keep 33 of 100 nodes resting, given last first, and then one too many.
rests=$(awk 'BEGIN { for (i = 20000; i >= 0; i--) print "--rest", i % 100, i, i + 33 }')
"$PROGRAM" --nodes 100 --filings 0 $rests > out
status=0
"$PROGRAM" --nodes 100 --filings 0 $rests --rest 50 19999 20000 > out 2> error || status=$?
[ "$status" -eq 2 ]
[ ! -s out ]
grep -q 'period 19999 ' error
