# Notes

## Rules that must always hold
1. No filing appears twice in the register.
2. An honest node rejects a proposal that takes a filing from another leader's bucket.
3. Every node derives the same next leaders, bucket assignments and timeout from the committed log
   alone.
4. Honest nodes never disagree about what a log position holds.
5. No leader keeps control of a filing: its bucket changes hands every period. Whichever f nodes are
   faulty, and however slow the network is for the timeout, every filing is registered once messages
   get through. That includes a network that picks on one bucket.
6. A stalled position is closed as empty, unless an honest node may have decided its batch. Then the
   batch stands.
7. A leader that keeps stalling its positions sits out, unless f others do, whoever rests, and
   whether or not they're closed as empty.
8. While every message arrives within a twelfth of the timeout, an honest node never fails, whatever
   f nodes say of it and however long it has rested. A node that was switched off has missed
   messages, so this doesn't cover it, and it gets no extra time to catch up.
9. A node's count of failures falls only after it has led a full term without one, and no ban is
   ever cut short. A term is 20 periods in a row, or as many as there are nodes if that's more.
10. A receipt is never false, whatever f nodes tell the sender: every honest node's register has, or
    will have, that filing at that number with that title.
11. Every line of `--intake` gets its receipt once messages get through, even one that's given only
    to faulty nodes.
12. No sender can make an honest leader fail by resending a filing or changing its title.
13. Every rest that's accepted is kept, and adds no failure, no ban and no length to that node's
    ban. This doesn't cover forgiveness. A rest starts the count toward it again, so a later failure
    can earn a longer ban than it would have without the rest.

## Other rules
These are the ones that neither SPEC.md nor README.md gives. README.md explains the words.

### Options and the intake
- `--fault`, `--cut` and `--rest` add up. Any other option that's given twice keeps its last value,
  except `--intake`.
- The command refuses more than f faulty nodes. Any number of honest nodes may be cut off.
- A drawn filing is given to every node, and nobody answers it. So without `--intake`, `forge` is
  the same as `ignore`, and `--retry` is accepted and does nothing.
- The million lines of `--intake` don't include those that are skipped. One more is a bad line.
- A line may be indented, even a comment. Numbers are plain digits, and may have leading zeros. A
  node that a line names twice is given the filing once.
- A title is UTF-8, and is trimmed of any Unicode white space. Control characters are U+0000 to
  U+001F, which includes a tab, and U+007F to U+009F.

### Senders and answers
- A sender keeps trying until the node has its filing, and a node until the sender has its answer.
  Neither arrives while that node is cut off. Nodes don't relay filings.
- A line is retried once, even if it was for `all`, and not if its receipt comes in that very tick.
- Every node answers when it registers a filing, whether or not it was given it. Of the faulty ones,
  a `silent` node never answers, and an `ignore` node only then. `repeat`, `steal` and `equivocate`
  answer truly.
- An answer counts from when it arrives. So one to an earlier line that's still on its way counts
  for a later line, which can then wait 0 ticks. A node that gives several different answers counts
  once toward each.

### Ordering
- A leader takes the filings that it received first, each with the first title that it was given.
- One bad filing spoils a whole batch. The others wait for their buckets' next owners.
- A batch with no filings isn't a failure. A leader with nothing to order proposes one, and a leader
  that only ignores filings goes on leading while rotation takes its buckets away.
- A leader's timeout starts when its proposal is due.
- A node that sits out or rests still votes, coordinates later rounds, registers filings and answers
  senders. The others don't wait for it. One answer to its report of progress gives it up to as many
  periods as can pass in a timeout, or 8 if that's more.
- Stand-ins share each absent node's buckets, but much the same ones stand in for all the absent
  nodes. So for a period, a few leaders can have many more buckets than the rest. Just after a
  period with only two leaders, a leader can have none.

### Complaints, bans and forgiveness
- A leader has one failure for each period in which it stalled, unless the complaints lapse. Nobody
  complains of a period in which one of its positions was closed, since that's already counted.
- A period upholds at most one complaint about each node: the one that its own leaders make, or else
  the earliest that has a petition. A complaint lapses once a later one about that node is upheld,
  or after as many periods as can pass in a timeout, or 8 if that's more.
- An upheld complaint is a failure of the period that upholds it. So a leader that stalls in its
  term's last period is forgiven one failure, and gets the new one afterwards.
- Two bans that are earned together follow one another. Of nodes whose bans end together, the lowest
  numbers sit out first. A resting node isn't one of the f that may sit out, and a ban runs on even
  while its node leads in spite of it.
- A failure is forgiven as the term's last period ends. The count toward the next term starts again
  then, and after any period in which the node sits out, rests or fails. A period that it leads in
  spite of a ban counts like any other.

### The report
- It shows the log of the honest node that got furthest, so its last period may be partial.
- In Periods, a leader with no buckets has `none`, and a node that doesn't lead has `-`. The note
  `one failure forgiven` is in the term's last period, and only once that period is complete.
- Still waiting is in the order of sending, and leaves out a filing whose first tick hasn't come.
  Receipts has such a line as `waiting`, and the summary counts its filing.
