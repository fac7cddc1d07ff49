#!/bin/sh
# Runs the built program, $PROGRAM, at large sizes, and checks the register that it prints.
set -eu

# Takes the number of filings, and then the other options.
check() {
  filings=$1
  shift
  "$PROGRAM" --filings "$filings" "$@" > out
  sed -n '/^Register$/,/^$/p' out | awk '$1 ~ /^[0-9]+$/ { print $2 }' > registered
  listed=$(wc -l < registered)
  distinct=$(sort -u registered | wc -l)
  if [ "$listed" -ne "$filings" ] || [ "$distinct" -ne "$filings" ]; then
    echo "$*: expected $filings filings, but got $listed, of which $distinct are distinct"
    exit 1
  fi
}

# The most nodes, with as many of them faulty as the cluster can bear.
faults=
node=0
while [ "$node" -lt 33 ]; do
  set -- ignore repeat steal equivocate silent
  shift $((node % 5))
  faults="$faults --fault $node=$1"
  node=$((node + 1))
done
check 300 --nodes 100 --senders 100 --gap 0 --timeout 30 --max-delay 2 $faults

# The most nodes again, with 33 silent from node 90 on: a block, every second or every third.
for stride in 1 2 3; do
  faults=$(for at in $(seq 0 32); do echo "--fault $(((90 + at * stride) % 100))=silent"; done)
  check 24 --nodes 100 --max-ticks 500 $faults
done

# The most filings, all at once.
check 1000000 --gap 0 --senders 1000 --batch-size 1000 --fault 1=repeat

# A long run on a bad network.
check 5000 --nodes 7 --gap 10 --loss 20 --cut 0 1000 9000 --fault 2=equivocate --fault 5=ignore

# Takes an awk expression for line i of a million, and then the other options. Checks that each line
# has the right receipt, and that no two filings have the same number.
check_intake() {
  line=$1
  shift
  awk "BEGIN { for (i = 0; i < 1000000; i++) print $line }" > intake
  "$PROGRAM" --intake intake --receipts "$@" > out
  paste intake out | awk -F '\t' '{
    split($1, sent, " ")
    outcome = sent[4] == $6 ? "registered" : "taken"
    if ($2 != NR || $3 != sent[2] || $4 != outcome) { print "wrong receipt: " $0; exit 1 }
    if ($5 in holders && holders[$5] != $3 " " $6) { print "number given twice: " $0; exit 1 }
    holders[$5] = $3 " " $6
  }'
}

# The most lines, all in one bucket, with a backlog that the other leaders mustn't have to search.
check_intake '0, "0/" 8 * i, "all", "Kettle" i' --batch-size 50 --fault 1=forge

# The most lines again, all for one filing, each with its own title for the forger to repeat.
check_intake '(999999 - i) % 500, "7/1", 1, "Kettle" i' --fault 1=forge

# A busy day and then a long quiet one, in which a thief has nothing to steal.
check_intake '(i ? 0 : 100000), i "/0", "all", "Kettle"' --batch-size 1000 --fault 1=steal
