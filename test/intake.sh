#!/bin/sh
# Runs the built program, $PROGRAM, on the largest intakes, and checks the receipts that it prints.
set -eu

# Takes an awk expression for line i of a million, and then the other options. Checks that each line
# has the right receipt, and that no two filings have the same number.
check() {
  line=$1
  shift
  awk "BEGIN { for (i = 0; i < 1000000; i++) print $line }" > intake
  "$PROGRAM" --intake intake --receipts "$@" > out
  paste intake out | awk -F '\t' '{
    split($1, sent, " ")
    outcome = sent[4] == $6 ? "registered" : "taken"
    if ($2 != NR || $3 != sent[2] || $4 != outcome) { print "wrong receipt: " $0; exit 1 }
    if ($5 in holders && holders[$5] != $3 " " $6) { print "number given twice: " $0; exit 1 }
    holders[$5] = $3 " " $6
  }'
}

# The most lines, all in one bucket, with a backlog that the other leaders mustn't have to search.
check '0, "0/" 8 * i, "all", "Kettle" i' --batch-size 50 --fault 1=forge

# The most lines again, all for one filing, each with its own title for the forger to repeat.
check '(999999 - i) % 500, "7/1", 1, "Kettle" i' --fault 1=forge

# A busy day and then a long quiet one, in which a thief has nothing to steal.
check '(i ? 0 : 100000), i "/0", "all", "Kettle"' --batch-size 1000 --fault 1=steal

# The skipped lines don't count toward the million, and one more filing is refused.
{ echo '# Too many'; cat intake; echo '0 1/1 all Kettle'; } > more
status=0
"$PROGRAM" --intake - < more > out 2> error || status=$?
[ "$status" -eq 2 ]
grep -q 'line 1000002:' error
