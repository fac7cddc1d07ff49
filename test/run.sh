#!/bin/sh
# Runs the built program, $PROGRAM, at large sizes, and checks the register that it prints.
set -eu
. "$(dirname "$0")/check_register.sh"

# The most nodes, with as many of them faulty as the cluster can bear.
faults=
node=0
while [ "$node" -lt 33 ]; do
  set -- ignore repeat steal equivocate silent
  shift $((node % 5))
  faults="$faults --fault $node=$1"
  node=$((node + 1))
done
check_register 300 --nodes 100 --senders 100 --gap 0 --timeout 30 --max-delay 2 $faults

# The most nodes again, with 33 silent from node 90 on: a block, every second or every third.
for stride in 1 2 3; do
  faults=$(for at in $(seq 0 32); do echo "--fault $(((90 + at * stride) % 100))=silent"; done)
  check_register 24 --nodes 100 --max-ticks 500 $faults
done

# The most filings, all at once.
check_register 1000000 --gap 0 --senders 1000 --batch-size 1000 --fault 1=repeat

# A long run on a bad network.
check_register 5000 --nodes 7 --gap 10 --loss 20 --cut 0 1000 9000 --fault 2=equivocate --fault 5=ignore
