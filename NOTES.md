# Notes

## Open questions
- **Should a leader that's slow, but never late, sit out?** Today it doesn't. With `--timeout 600`,
  one that always proposes 550 ticks late stretches every period from 30 ticks to about 580, and
  has no failure. That's far worse than a crash, and it can keep f leaders waiting past the timeout
  too. Leaders could also complain of one that's much slower than the rest, but then an honest
  leader on a slow link would sit out, and rule 8 would promise less.
- **Should failures be forgiven?** Today they aren't, so one honest node's outage can lengthen the
  timeout for good, if f others fail too. After `--nodes 7 --fault 1=steal --fault 4=steal --cut 0 0
  20000`, a stalled period takes about 900 ticks in place of 100, however good the network is from
  then on. A slow leader gets all of that time. Failures could lapse after some clean periods, but
  then a slow network would have to earn its timeout again, and a leader could space out its stalls.

## Rules that must always hold
1. No filing appears twice in the register.
2. An honest node rejects a proposal that takes a filing from another leader's bucket.
3. Every node derives the same next leaders and bucket assignments from the committed log alone.
4. Honest nodes never disagree about what a log position holds.
5. No leader keeps control of a filing: its bucket changes hands every period. Whichever f nodes are
   faulty, and however slow the network is for the timeout, every filing is registered once messages
   get through.
6. A stalled position is closed as empty, unless an honest node may have decided its batch. Then the
   batch stands.
7. A leader that keeps stalling its positions sits out, unless f others do, whether or not they're
   closed as empty.
8. On a network that delivers well within the timeout, an honest leader never sits out, whatever the
   dishonest nodes say of it.

## Other rules
- Two filings with the same sender and sequence number are the same filing, whatever their titles.
- A sender gives its filing to every node, and retries until each has it. Nodes don't relay filings.
- A sender's filings can be registered out of the order of their numbers, since different leaders
  have them. Each leader takes the filings that it received first.
- One bad filing spoils a whole batch. The others wait for their buckets' next owners.
- A leader with nothing to order proposes a batch with no filings, which isn't a failure.
- A leader that only ignores filings isn't benched. Rotation takes its buckets away.
- At most f of the n nodes sit out at once, where f = (n - 1) / 3. They're the ones whose bans end
  last, and the lowest numbers on a tie. The others lead in spite of a ban, which runs on meanwhile.
- A leader has one failure for each period in which it stalled, and none is forgiven. Nobody
  complains of a period in which one of its positions was closed, since that's already counted.
- A ban that's earned while the node sits out, or together with another, follows the other one. No
  ban is ever cut short.
- A node complains only in the period after a stall, so complaints that miss that period's log lapse.
- A node that sits out still votes.
- The nodes after a position's leader take turns to coordinate its later rounds, and round r lasts r
  times `--timeout`. That includes nodes that sit out. A node that has no settlement from the
  coordinator halfway through a round votes on what it knows itself.
- With the default options, a run finishes within 500 ticks whichever f nodes are silent. The others
  get past f nodes that are cut off just as fast.
- Stand-ins share each absent node's buckets, but much the same ones stand in for all the absent
  nodes. So for a period, a few leaders can have many more buckets than the rest.
- A leader's timeout starts when its proposal is due. It's `--timeout` times k + 1, where k is the
  most failures that more than f nodes have each had. So it grows on a slow network, and dishonest
  leaders can't, just by failing, make k larger than some honest node's failures. It never shrinks.
- The command refuses more than f faulty nodes. Any number of honest nodes may be cut off.
- The report shows the log of the honest node that got furthest, so its last period may be partial.
