# Notes

## Open questions
- **Should a rest pause the count toward forgiveness, in place of starting it again?** Rule 9 wants
  a term in a row, so today a rest starts the count again. A node that rests can therefore be
  forgiven later, and if it fails meanwhile, its count is higher and its new ban longer. Rule 13 is
  taken not to cover that.
- **Should a node that was switched off get longer to catch up?** It has missed messages, so rule 8
  doesn't cover it. Today it fails if its rest ends before it has caught up (README.md).

## Rules that must always hold
1. No filing appears twice in the register.
2. An honest node rejects a proposal that takes a filing from another leader's bucket.
3. Every node derives the same next leaders, bucket assignments and timeout from the committed log
   alone.
4. Honest nodes never disagree about what a log position holds.
5. No leader keeps control of a filing: its bucket changes hands every period. Whichever f nodes are
   faulty, and however slow the network is for the timeout, every filing is registered once messages
   get through. That includes a network that picks on one bucket.
6. A stalled position is closed as empty, unless an honest node may have decided its batch. Then the
   batch stands.
7. A leader that keeps stalling its positions sits out, unless f others do, whoever rests, and
   whether or not they're closed as empty.
8. While every message arrives within a twelfth of the timeout, an honest node never fails, whatever
   f nodes say of it and however long it has rested.
9. A node's count of failures falls only after it has led a full term without one, and no ban is
   ever cut short. A term is 20 periods in a row, or as many as there are nodes if that's more.
10. A receipt is never false, whatever f nodes tell the sender: every honest node's register has, or
    will have, that filing at that number with that title.
11. Every line of `--intake` gets its receipt once messages get through, even one that's given only
    to faulty nodes.
12. No sender can make an honest leader fail by resending a filing or changing its title.
13. Every rest that's accepted is kept, and adds no failure, no ban and no length to that node's
    ban.

## Other rules
- Two filings with the same sender and sequence number are the same filing, whatever their titles.
  A node keeps the first title that it's given, and the first to be registered stands.
- `--fault`, `--cut` and `--rest` add up, and a second `--intake` is refused. Any other option
  that's given twice keeps its last value.
- A drawn filing is given to every node, and nobody answers it. So without `--intake`, `forge` is
  the same as `ignore`, and `--retry` is accepted and does nothing.
- A sender keeps trying until the node has its filing, and a node until the sender has its answer.
  Neither arrives while that node is cut off. Nodes don't relay filings.
- The million lines of `--intake` don't include those that are skipped. One more is a bad line.
- A line may be indented, even a comment. Numbers are plain digits, and may have leading zeros. A
  node that a line names twice is given the filing once.
- A title is UTF-8, and is trimmed of any Unicode white space. Control characters are U+0000 to
  U+001F, which includes a tab, and U+007F to U+009F. Titles are compared byte for byte.
- A line is retried once, even if it was for `all`, and not if its receipt comes in that very tick.
- Every node answers when it registers a filing, whether or not it was given it. Of the faulty ones,
  a `silent` node never answers, and an `ignore` node only then. `repeat`, `steal` and `equivocate`
  answer truly.
- An answer counts from when it arrives. So one to an earlier line that's still on its way counts
  for a later line, which can then wait 0 ticks.
- A node that gives several different answers counts once toward each.
- Still waiting is in the order of sending, and leaves out a filing whose first tick hasn't come.
  Receipts has such a line as `waiting`, and the summary counts its filing.
- A sender's filings can be registered out of the order of their numbers, since different leaders
  have them. Each leader takes the filings that it received first.
- One bad filing spoils a whole batch. The others wait for their buckets' next owners.
- A leader with nothing to order proposes a batch with no filings, which isn't a failure.
- A leader that only ignores filings isn't benched. Rotation takes its buckets away.
- A resting node has no positions and no buckets, and stand-ins take its buckets. It leads again in
  period UNTIL, unless it's then banned. The nodes that aren't resting are the rota.
- At most f of the nodes on the rota sit out at once, where f = (n - 1) / 3. They're the ones whose
  bans end last, and the lowest numbers on a tie. The others lead in spite of a ban, which runs on
  meanwhile. It also runs on during a rest, but a resting node isn't one of the f.
- The command refuses rests if more than f different nodes would rest in any period, even one that
  the run wouldn't reach. The error names the first such period.
- The others don't wait for a node that isn't leading. One answer gives it up to as many periods as
  can pass in a timeout, or 8 if that's more. That's all that it can have missed on a good network.
- A leader that's slow but never late goes on leading.
- A leader has one failure for each period in which it stalled, unless the complaints lapse. Nobody
  complains of a period in which one of its positions was closed, since that's already counted.
- Each time that a node has led a full term without a failure, its count falls by one, never below
  0. That takes effect as the term's last period ends, and the counting starts again. So it does
  after a period in which the node sits out or rests, or in which the log gives it a failure. A
  period that it leads in spite of a ban counts like any other.
- A stall that only complaints show is a failure of the period that has the complaints. So a leader
  that stalls in its term's last period is forgiven one failure, and gets the new one afterwards.
- The timeout and the length of a new ban go by the counts as they then stand.
- When a count falls, the node's row of that period has the note `one failure forgiven`. A period
  that isn't complete has no such note.
- A ban that's earned while a node sits out, or together with another, follows the other one. Any
  other starts with the next period. One that's earned during a rest begins when it would have, had
  that node been on the rota in that period. So a stall just before a rest earns its whole ban,
  though the complaints come during the rest.
- Any node's complaint counts, even while it rests or sits out. A leader's batches have its own
  complaints of the period before. They also pass on a petition that more than f nodes have signed,
  which can be about an earlier period. A period counts at most one late stall for each node: the
  one that its own leaders complain of, or else the earliest.
- Complaints lapse once a later stall of that node's has been counted, or after as many periods as
  can pass in a timeout, or 8 if that's more.
- A node that sits out or rests still votes, registers filings and answers senders.
- The nodes after a position's leader take turns to coordinate its later rounds, and round r lasts r
  times `--timeout`. That includes nodes that sit out or rest. A node that has no settlement from
  the coordinator halfway through a round votes on what it knows itself.
- With the default options, a run finishes within 500 ticks whichever f nodes are silent. The others
  get past f nodes that are cut off together just as fast. Nodes that go down in turn can cost more.
- Stand-ins share each absent node's buckets, but much the same ones stand in for all the absent
  nodes. So for a period, a few leaders can have many more buckets than the rest.
- On 4 nodes, a rest and a ban can leave two leaders. They then swap all their buckets every
  period (rule 5), so a node can get a bucket one period before its turn, in place of that turn.
- Just after such a period, a leader can have no buckets. Its cell in Periods then says `none`. A
  node that doesn't lead has `-`.
- A leader's timeout starts when its proposal is due. It's `--timeout` times k + 1, where k is the
  most failures that more than f nodes each have. So it grows on a slow network, and dishonest
  leaders can't, just by failing, make k larger than some honest node's failures. It shrinks as
  failures are forgiven, down to `--timeout`.
- The command refuses more than f faulty nodes. Any number of honest nodes may be cut off.
- The report shows the log of the honest node that got furthest, so its last period may be partial.
