# Many Leaders, Rotating Buckets

This program simulates a cluster of computers that keeps a patent office's register of filings.
Several of them put filings in order at once, and none of them is trusted. They take turns with the
work, so that a dishonest one can neither register a filing twice nor keep it out of the register.

Use it to see how such a cluster copes with dishonest members, a bad network and planned
maintenance. It prints who ordered what, the merged register, and how long each filing waited. It
can draw the filings at random, or replay your own and give each sender a receipt.

## The words it uses

- A **filing** has a sender, that sender's own number for it, and a title. Filing 0/4 is sender 0's
  fourth. The **register** lists each filing once, in the order that the cluster has agreed on.
- A **node** is one of the cluster's n computers. Up to **f** of them may be **faulty**, which means
  dishonest or dead, where f = (n - 1) / 3, rounded down. The others are **honest**.
- A **quorum** is enough nodes to make a decision. That's more than (n + f) / 2, such as 3 of 4.
- The **log** is the list of those decisions, and a **position** is one place in it. A position
  holds a **batch** of filings, or is closed as empty. The register is read off the log.
- A **period** is a stretch of the log. Its positions are shared among its **leaders**, the nodes
  that propose batches in that period.
- A **bucket** is a share of all filings. In each period it belongs to one leader, and only that
  leader may propose its filings.
- A **tick** is the unit of simulated time. A position **stalls** if it isn't decided within a
  timeout. Its leader can then get a **failure**, which **bans** it, so that it sits out some
  periods.

## Running it

Build the program, and then run it with a cluster of 4 nodes in which node 1 steals filings from
other leaders' buckets:

    $ stet build
    $ tmp/main --filings 6 --gap 2 --turns 1 --fault 1=steal
    4 nodes, of which 1 may be faulty. 8 buckets. Seed 1.
    Node 1 proposes filings from other leaders' buckets.

    Periods
    period  node  buckets  filings  notes
         0     0  0 4            0
               1  1 5            0  position 1 closed as empty
               2  2 6            1
               3  3 7            2
         1     0  3 7            0
               1  -              -  sits out
               2  1 5            1
               3  0 2 4 6        2

    Refused proposals
    position  leader  refused by  reason
           1       1  0 2 3       0/4 is in another leader's bucket

    Register
    no.  filing  title                   bucket  period  position  leader  sent  wait
      1  0/2     Reversible plough            2       0         2       2     2    94
      2  0/3     Magnetic umbrella            3       0         3       3     4    92
      3  2/1     Self-winding mousetrap       3       0         3       3     8    88
      4  0/1     Magnetic piano               1       1         5       2     0   114
      5  0/4     Heated umbrella              4       1         6       3     6   111
      6  2/2     Folding mousetrap            4       1         6       3    10   107

    Registered 6 of 6 filings in 120 ticks.
    The mean wait was 101.0 ticks, and the longest was 114.
    The network lost 0 of 367 messages.
    The 3 honest nodes agree on the log, the leaders and the buckets.

Periods shows that node 1's position was closed, and that it sat out the next period. In the
Register, a filing's wait is the ticks from when it's sent until the first honest node registers it.

A faulty node can `ignore` filings, `repeat` them, `steal` them, `equivocate` by telling different
nodes different things, be `silent` or `forge` receipts. The network can lose a percentage of its
messages, or cut a node off between two ticks. The same options and `--seed` give the same run, and
`--help` lists all the options.

    tmp/main --fault 1=ignore
    tmp/main --nodes 7 --fault 1=repeat --fault 4=equivocate --loss 20 --cut 0 50 200
    tmp/main --help

The exit code is 0 if every honest node registered every filing, and every line of your own filings
has its receipt. It's 1 if `--max-ticks` came first, 2 for a bad option, a bad line or a file that
can't be read, and 3 if the output couldn't be written.

## Your own filings

`--intake FILE` replays up to a million lines in place of the drawn filings, so it can't be used
with `--filings`, `--senders` or `--gap`. `-` means standard input. A second `--intake` is refused.
The file examples/monday.txt has these lines:

    # TICK SENDER/NUMBER NODES TITLE
    0 7/1 all Folding kettle
    40 7/1 0,3 Pocket loom
    40 7/2 1 Pocket loom

Spaces or tabs separate the fields. The numbers are 0 to 1000000000, and the ticks can come in any
order. NODES is `all`, or node numbers joined by commas. The title is the rest, trimmed, and can't
be empty or have control characters. Blank lines and those that begin with `#` are skipped.

At its tick, a line's filing is given to those nodes only. A node answers with the register number
and the registered title when it registers a filing, and whenever it's given one that it has already
registered. A line has its receipt once more than f different nodes have given the same answer since
its tick. If it has none after `--retry` ticks, 200 by default, it's given to every node.

Lines with the same sender and number are one filing, and the first title to be registered stands. A
line with that title is `registered`, one with another is `taken`, and one with no receipt is
`waiting`. A node that forges ignores every filing, and at once answers three times that it's no. 1.
The report has a table of the lines:

    $ tmp/main --intake examples/monday.txt --fault 1=forge
    ...
    Receipts
    line  filing  outcome     no.  wait
       2  7/1     registered    1    21
       3  7/1     taken         1     6
       4  7/2     registered    2   256

Here the wait is the ticks until the receipt. In the Register, `sent` is the earliest tick of a line
with the registered title, and Still waiting shows a filing's earliest line. The summary counts each
filing once, and only the messages between nodes. `--receipts` prints no report, but for each line
its number, filing, outcome, register number and registered title, with tabs between. A `waiting`
line has only the first three.

    tmp/main --intake examples/monday.txt --receipts

## Planned maintenance

`--rest NODE FROM UNTIL` excuses a node from leading from period FROM up to, but not including,
period UNTIL. Both are 0 to 1000000000. The option can be repeated, and rests may overlap. Every
node knows them from the start. The nodes that aren't resting are called the rota.

A resting node has no positions and no buckets, and its rows in the Periods table say `rests`. It
still votes, registers filings and answers senders. A ban runs on during a rest, a stall just before
one earns its whole ban, and the count of periods toward having a failure forgiven starts again.

In the first of these runs, node 1 is switched off without a rest. It fails six times, and the mean
wait is 38.2 ticks. In the second it never fails, and the mean is 22.0.

    tmp/main --filings 1000 --cut 1 500 2500
    tmp/main --filings 1000 --cut 1 500 2500 --rest 1 14 80

**At most f nodes can rest at once,** which is 1 of 4 to 6, or 2 of 7 to 9. So the others are still
a quorum. If more are due to rest in any period, even one that the run wouldn't reach, the command
exits with 2 and names the first such period. Every other rest is granted in full.

A rest doesn't make a quorum smaller. A node that's switched off during its rest casts no votes, so
the cluster can then bear one faulty node fewer. It also has to catch up before it can lead, so end
its rest some periods after its service: 50 are enough after 100,000 ticks. A node that stays on
keeps up, however long it rests.

## How it works

- **Buckets.** A filing's bucket is (sender + its number) mod the number of buckets. In period p,
  bucket b belongs to node (b + p) mod n, or to a stand-in if that node sits out or rests
  (src/plans/owners.stet). On 4 nodes, a rest and a ban can leave just two leaders, who then swap
  all their buckets every period.
- **Ordering.** The leaders take a period's positions in turn. A leader proposes a batch for each of
  its positions, and each node checks it (src/admission.stet). A quorum votes to prepare the batch,
  and then a quorum votes to commit it, which decides the position (src/voter.stet).
- **Stalls.** If a position stalls, the nodes move to a new round of voting. They finish a batch
  that may already have been decided, or else close the position as empty (src/slot.stet). Each
  round has a coordinator, a node that says which. If it's silent for half the round, the others
  vote without it.
- **Complaints.** A position that stalled and was then finished looks like any other in the log. So
  a node that saw it stall complains of its leader, and a complaint is upheld once the log shows
  that more than f nodes make it (src/complaints.stet). A leader puts its own complaints in its
  batches of the next period. A node that rests or sits out has no batch, so every node also signs
  its complaints, and sends them with its regular reports of progress. A leader passes on any that
  more than f have signed, as a petition (src/docket.stet).
- **Periods.** When a period's last position is committed, each node works out the next period's
  plan from its log (src/plans.stet). A leader fails if one of its positions is closed, or if a
  complaint about it is upheld. It sits out 2 periods for its first failure, then 4, then 6, and so
  on (src/plans/bans.stet).
- **Forgiveness.** A term is 20 periods in a row, or n if that's more. Each term that a node leads
  without a failure takes one off its count, which the Periods table notes as `one failure
  forgiven`. New bans and the timeout go by the counts as they stand, so both come down again after
  an outage (src/plans/forgiveness.stet).
- **Receipts.** Of more than f nodes that give the same answer, one is honest, and an honest node
  only answers from its register (src/senders.stet).

src/node.stet puts these together, and has no clock or network of its own. src/simulation.stet runs
the nodes, src/sources.stet gives them their filings, and src/members.stet has the faulty ones.
NOTES.md has the rules that must always hold, and the finer points.

## Limits

### Filings and the intake

- The title that was sent first can lose to one sent a tick later, even with no faults.
- Titles are compared byte for byte, so two that look the same can differ, as `Café` does when it's
  written with a combining accent.
- A sender's filings can be registered out of their own order, since different leaders have them.
- An intake that's cut short in a title registers the stump of that title.
- An intake with only CR line ends that begins with a comment is all one comment. It registers
  nothing, and exits with 0.

### Time and memory

- Nodes keep everything in memory and don't restart, so a long run's memory grows with its log. A
  million filings on 4 nodes take about 1.5 GB.
- The nodes go on filling their log while no filings come. On 4 nodes, each million ticks take about
  3 seconds and 180 MB, so raising `--max-ticks` won't reach a line that's near the largest tick.
- One very long title pads every row of the Register. One of 20,000 characters among 100,000 lines
  takes the report from 12 MB to 2 GB. `--receipts` isn't affected.
- Thousands of cuts slow a run down. With 5,000 short ones, `--filings 300000` takes about ten times
  as long.

### Whose fault a delay is

The log can't tell a leader that held its position up from a network that did. So there's one rule:
**a stall counts against the position's leader if more than f nodes complain of it.** The Periods
table notes this in the period that has the complaints, as in `stalled in period 1, according to
nodes 0 1 3`. Those may include nodes that rest or sit out. The rule has these limits:

- A slow or lossy network, or an outage, can make an honest leader sit out. While every message
  arrives within a twelfth of `--timeout`, as it does by default, none sits out, whatever f nodes do
  and however long it has rested.
- A leader can use nearly all of the timeout in every period and go on leading. It can even keep f
  nodes waiting past it, since f complaints could all be lies. They then get the decision from the
  others, whom they ask every quarter of a timeout. The timeout is the office's own statement of
  what it will put up with.
- Complaints reach the log a period after the stall, so a leader can stall two periods in a row
  before it sits out. It then serves a ban for each. If it takes the word of nodes that don't lead,
  and periods are short, it can be three.
- A leader can space out its stalls to keep its bans short. If it stalls once in a term and three
  periods, which is 23 on up to 20 nodes, each failure is forgiven before the next, and it never
  sits out more than 2 periods at a time.

### What losing nodes costs

With the default options, a run finishes within 500 ticks whichever f nodes are silent, and the
others get past f nodes that are cut off together just as fast. Their numbers hardly matter: 31
nodes take 196 ticks with nodes 0 to 9 silent, and 151 with every third.

The 500 ticks are only for nodes that go down together. Nodes that go down in turn can cost more. If
nodes 1 to 10 of 31 are cut off for 110 ticks each, in that order, a filing waits 1,115 ticks.

Neighbors that lie can still cost far more. The nodes after a position's leader coordinate its later
rounds in turn, and round r lasts r times `--timeout`. A dishonest leader can get a batch prepared
so that only its accomplices know, and each of them can then waste its round by telling just some
nodes. So f neighbors can hold a position up for f(f - 1) / 2 more timeouts, which is 2,700 ticks
for 10 of 31 nodes. None of the `--fault` kinds sets out to do that.

## What's proved and what's only tested

The compiler proves some rules for every possible run. Tests only try some runs. In short:

- **It's proved that the register can be trusted,** as long as at most f nodes are faulty and
  signatures can't be forged. Honest nodes never disagree about the log, the register, the leaders
  or the buckets. No filing is registered twice, or from another leader's bucket. A receipt's number
  and title are never false.
- **It's proved that each period's plan keeps its rules.** Every bucket changes hands every period,
  a complaint that only f nodes make is never upheld, and bans, forgiveness and the timeout go by
  the failures that the log shows.
- **It's only tested that the work gets done.** That covers every filing being registered, every
  line getting its receipt, how long those take, and honest nodes complaining of just the leaders
  that stalled. The options, the intake's format, the simulator and the report are only tested too.

`stet prove` checks the proofs, and `stet test --scripts` runs the tests. The rest of this page
gives the details.

### What's proved

These hold of a whole cluster at any moment, whatever the network does and whatever the faulty nodes
send (src/safety.stet). They assume that at most f nodes are faulty, that the others have the same
settings, and that signatures can't be forged.

- Any two honest nodes have the same log, register, leaders, positions, buckets and timeouts, as far
  as both have got.
- No filing is in an honest node's log twice.
- Each filing in an honest node's log is from a bucket that its position's leader had in that
  period.
- A batch is only decided if an honest node voted for it in the leader's own round. A later round
  can't bring in a new one (src/agreement.stet).
- A receipt's number and title are never false, whatever f nodes tell the sender. At least one
  honest node has registered the line's filing at that number with that title. So has every honest
  node whose register is that long, and none has the filing at another number. That the others catch
  up, and that the line is rightly called `registered` or `taken`, is only tested.

These hold of one node, however many of the others are faulty:

- Its register is exactly its log's filings, by position and then in the order of the batch. Each is
  there once, with the first position that has it. The log and the register only grow at the end.
- Each answer that it gives is what its register says, then and ever after. Given a filing, it
  answers at once if that filing is registered, and not otherwise.
- A quorum voted to commit each entry in its log, at that very position. Its own votes follow the
  voting rules, and it forgets none of them.
- It accepts a proposal only from that position's leader, even one that arrives early. Each filing
  has to be in one of that leader's buckets, and not yet registered. (It can still follow a quorum
  that has accepted a proposal.)
- Its check also refuses a batch that's too large, has a filing twice, or repeats one from a batch
  that it accepted in the same period. The check refuses nothing else.

These hold of each period's leaders, buckets and timeout, which follow from the settings and the log
alone:

- No leader holds a bucket for two periods in a row.
- Each node's turn for a bucket comes once in every n periods. It then gets the bucket if it's
  leading, unless it had it in the period before, as one of only two leaders.
- A node rests exactly when it's due to. With at most f resting, which is checked in every period,
  there are always more than f leaders.
- A resting node has no positions and no buckets. It gets no failure and no ban, unless more than f
  nodes complain of it. That honest ones only do so for a stall before the rest is only tested.
- Every node starts with no failures. In a period, it gets one if any of its positions is closed as
  empty. It gets one if more than f leaders complain of it, or if a batch has the signatures of more
  than f nodes on a stall in the last 8 periods that hasn't been judged. The word of f nodes counts
  for nothing, and a petition can't make a stall count twice.
- A node's count of failures falls only at the end of a term that it led without one, and no period
  counts toward two falls. Any such term takes exactly one off a count above 0.
- Once the owners of one bucket have failed n + 1 periods in a row, nobody is forgiven for as long
  as that goes on. So their failures add up.
- A failure that brings a node's count to k bans it for 2k periods, and no ban is cut short. If the
  node is leading, the ban starts with the next period, and can overlap an earlier one. If it's
  sitting out, the ban waits for the earlier one to end.
- A ban that's earned during a rest ends just when it would have, had that node been on the rota in
  that period, and had no position closed there.
- The banned nodes on the rota sit out, and no others do. If more than f are banned, only the f
  whose bans end last sit out.
- A period's timeout is `--timeout` times k + 1, where k is the most failures that more than f nodes
  each have. So however often f nodes fail, k is at most the count of one of the others.
- The timeout shrinks only when a failure is forgiven, by at most `--timeout` in a period, and never
  below `--timeout`.

The proofs say what can't happen, and a cluster that never decided anything would keep them. They
don't rule out a panic. They stop at a node's log, register and outgoing messages, and at a sender's
receipts. They don't cover reading the options or the intake, the simulator, or anything that's
printed, which includes `--receipts`.

Signatures are modeled by types that only their signer's code can create (package.stet), and not by
cryptography. The network is trusted to say who sent a message or an answer.

### What's only tested

**Every filing is eventually registered.** The tests of this also cover how long a filing waits,
that a node gives up on a position when its timeout ends, round changes, catching up, the options,
the report and the exit codes. They mix faulty nodes with delays, losses and outages on 4 to 8
nodes, and check every honest node's log. In some, the faulty nodes also send whatever they can
forge from their keys and all that they overhear. That includes hostile word from a coordinator,
stale and misplaced votes of a quorum, and hostile questions and answers in catching up
(src/vandals.tests). A script runs 100 nodes with 33 of them faulty, and a million filings on 4
nodes.

**Every line gets its receipt.** The tests of this also cover when it does, and that no sender can
make an honest leader fail by resending or changing a title. They replay drawn lines that mostly
repeat or reword a filing, under the same mix of faults, and with faulty nodes that all tell the
same lies. They also compare the senders with a slow model of the rule. A script replays a million
lines in one bucket, and a million titles for one filing.

**The cluster keeps working while nodes rest.** The tests draw rests under the same mix of faults,
and in the plots below on 4 to 7 nodes. They also have f nodes rest for good, either switched off or
with f faulty ones among those that stay. A script does the latter on 100 nodes. A slow model checks
that the command refuses just the rests that are too many.

**A default run gets past f lost nodes within 500 ticks.** On 4 to 25 nodes, the tests draw up to f
nodes that are a block, every second, every third or scattered, and silence them or cut them off
together. The script silences 33 of 100 in the first three ways.

**Honest nodes complain of the leaders that stalled, and of no others, and pass complaints on.** So
a leader which keeps more than f honest nodes waiting sits out, whoever rests, and an honest one
doesn't while messages take at most a twelfth of the timeout. In drawn plots, f nodes delay and
withhold messages, equivocate, and complain falsely of every honest node (src/plots.tests). The
plots have 4 to 16 nodes, timeouts of 12 to 311 ticks, turn intervals of 1 to 100, and up to 16
turns on 4 nodes, falling to 2 turns from 7 nodes on. On 4 to 7 nodes with the default timeout, the
plotters also forge messages and petitions. In others on 4 to 7 nodes, honest nodes sit out while f
rest, or f nodes with slow links rest for hundreds of periods, with timeouts of up to 4,800. The
worst plot known takes most of the timeout, so the twelfth has little to spare.

### What's checked as it runs

Each run ends by checking that the honest nodes agree, and panics if they don't. Each period's plan
checks that at most f nodes rest, which leaves a quorum.
