#!/bin/sh
# Runs the built program, $PROGRAM, with the most nodes resting, and with a great many rests.
set -eu

# Takes the number of filings, how many nodes rest in the first period, and then the other options.
check() {
  filings=$1
  resting=$2
  shift 2
  "$PROGRAM" --filings "$filings" "$@" > out
  sed -n '/^Register$/,/^$/p' out | awk '$1 ~ /^[0-9]+$/ { print $2 }' > registered
  [ "$(wc -l < registered)" -eq "$filings" ]
  [ "$(sort -u registered | wc -l)" -eq "$filings" ]
  [ "$(sed -n '/^Periods$/,/^     1 /p' out | sed '$d' | grep -c ' rests$')" -eq "$resting" ]
}

# The most nodes, all due to rest for good. Of those that have to stay, 33 ignore every filing.
rests=$(for node in $(seq 0 99); do echo "--rest $node 0 1000000000"; done)
faults=$(for node in $(seq 33 65); do echo "--fault $node=ignore"; done)
check 24 33 --nodes 100 --turns 1 --max-ticks 2000 $rests $faults

# A long run in which the nodes take turns to rest, and one is silent.
rests=$(awk 'BEGIN { for (i = 0; i < 5000; i++) print "--rest", i % 4, i, i + 1 }')
check 30000 1 --gap 5 --fault 2=silent $rests
