# Reviews

## 2027-01-09, after rests were added (9a1fca5)

### What I tried
- 6,000 drawn runs of the built program on 4 to 10 nodes, mixing faults, losses, cuts, rests and
  intakes. All finished. Their rests, bans and forgiveness matched a separate model of NOTES.md, no
  bucket stayed with a leader, and the register and receipts agreed with the lines.
- 550 placings of equivocators and resting nodes, 1,500 of f silent nodes (186 ticks at worst),
  delays of up to a million ticks, 99% loss, and the edges of the options.
- Intakes with a byte order mark, CRLF, bad UTF-8, wide characters, `#` in a title and a 100 MB
  title, and from a link, a pipe, a folder and the program's own receipts. A million lines, in one
  bucket or spread out, took at most 14 s with a faulty leader.

### Bugs
1. **A rest can lengthen a node's ban.** It's a small one, and takes more than f banned nodes.
   - Input: `--filings 1000 --cut 2 600 1100 --cut 3 200 700`, without and with `--rest 2 17 18`.
     Both runs give node 2 the same three failures, in periods 14, 15 and 17.
   - Right answer: node 2 leads again in period 24, as it does without the rest. Rule 13 of NOTES.md
     and the ticket say that resting "adds no failure and no ban".
   - What it did: with the rest, node 2 also sits out periods 24 and 25.
   - NOTES.md's line "A ban that's earned while a banned node sits out or rests ... follows the
     other one" describes what happens, so that line and rule 13 can't both stand.

### For the owner to decide
README.md or NOTES.md names the first five, at least in part. I saw each one happen.

1. **A node can be called back in the middle of its service.** With `--filings 1000 --cut 1 500 2500
   --rest 2 40 45 --rest 1 14 80`, node 2's rest wins because it was given first, though it starts
   later. Node 1 has to lead while it's off, and fails twice. The exit code is 0, and the report
   still begins `Node 1 rests from period 14 to 80.` Only two rows of Periods say otherwise. Should
   such rests be refused, or a rest that has begun be kept?
2. **Rests that are granted can stop the office, with no faulty node.** 2 of 5 nodes may rest, but a
   quorum is 4. With `--nodes 5 --filings 1000 --rest 1 10 80 --rest 2 10 80 --cut 1 500 2500 --cut
   2 500 2500`, nothing is registered from tick 520 to 2500, the mean wait is 1,148 ticks, and each
   of the three working nodes gets a failure. 3 of 6 do the same. Should at most f rest at once?
3. **Stallers go unpunished while nodes rest and an honest one is banned.** In a plot on 7 nodes,
   0 and 1 rested, 6 was banned, and 2 and 3 withheld their commits and some proposals and prepares.
   Periods 16 to 22 took 85 to 123 ticks in place of 30, and earned them no failure. Rule 7 makes no
   such exception. I couldn't get this from the `--fault` kinds, which all complain truly.
4. **The title that was sent first can lose, even with no faults.** Give `0 1/1 all First` and `1
   1/1 all Second` to `--intake`: line 1 is `taken`, and Second is registered. If the first line
   goes only to a node that ignores it, a line 100 ticks later wins too.
5. **Titles that look the same can differ.** `Café` sent again with a combining accent is `taken`.
6. **Two kinds of damaged intake pass without warning.** A file that's cut short in a title
   registers the stump, as `Pocket lo`. One whose lines end in CR alone, and that begins with a
   comment, is all one comment: it registers nothing, and exits with 0.
7. **Thousands of cuts are slow.** 5,000 short ones take `--filings 300000` from 4 s to 32 s.

## 2027-01-09, a second look at the same code (d5a5dda)

### What I tried
- 6,000 drawn runs on 4 to 22 nodes, each with f faulty ones and delays of up to a twelfth of the
  timeout, and with extreme turns, buckets and batches. Half had rests. All finished, no honest
  leader failed or was refused, and the report's tables and waits agreed with each other. Those
  without `--rest` printed just what they did before rests were added (0f88ce5), and a run of
  300,000 filings is as fast.
- 500 runs with a rest of 100 to 1,000 periods and a faulty node, cuts that follow one another, the
  return from a long service, and nodes whose links differ in speed.
- Repeated and malformed options, full or closed outputs, a pipe that splits a character, joined
  files, invisible characters, one long title among many, and batches of 1,000 on 31 nodes.

### Bugs
The first review's bug is still there. These two are new.

1. **An honest node can be banned just because it rested, on a network that keeps to the twelfth.**
   It takes a long timeout and one slower link. The command gives all links the same delays, so I
   saw this only in a test that drives `Member`s as src/plots.tests does. I didn't commit it.
   - Input: `Cluster { timeout: 12000 }`, with no faults, losses or cuts. Each message between node
     1 and another takes a random 1 to 1,000 ticks, and all others take 1. Node 1 rests from period
     2 to 300.
   - Right answer: node 1 leads from period 300 on and never fails. Without the rest, it never does.
     Rules 8 and 13 of NOTES.md say so, and so does README.md: "While every message arrives within
     a twelfth of `--timeout` ... none sits out".
   - What it did: node 1 got 229 periods behind, failed in period 300, and sat out 301 and 302.
     After a rest until period 1,000, it had failed four times by period 1,020.
   - With `turns: 1, turn_interval: 1`, a timeout of 600 and delays of up to 50 are enough, after a
     rest until period 1,000. I didn't see it with the default timeout.
2. **Getting past f nodes that are cut off can take well over 500 ticks.** It happens when neighbors
   go down one after another.
   - Input: `--nodes 13 --cut 1 0 1000 --cut 2 100 1000 --cut 3 200 1000 --cut 4 300 1000
     --max-ticks 500`.
   - Right answer: 24 of 24 filings are registered. README.md and NOTES.md say that with the default
     options, the others get past f nodes that are cut off within 500 ticks, and neither asks that
     they go down together. With all four cut off from tick 0, the longest wait is 148.
   - What it did: it registered 23 of 24, on each of seeds 1 to 5. On seed 1, without
     `--max-ticks`, filing 0/1 waits 599 ticks.
   - One node down at a time is enough, as in a rolling restart. On 31 nodes, cut nodes 1 to 10 for
     110 ticks each, in that order from tick 0, and a filing waits 1,115 ticks. In the reverse
     order, the longest wait is 189.

### For the owner to decide
1. **A second `--intake` silently replaces the first.** `--intake monday.txt --intake tuesday.txt`
   registers only Tuesday's filings, and exits with 0, though `--fault`, `--cut` and `--rest` add
   up. Should it be refused? Joining the files isn't safe either: if the first has no final newline,
   the next line becomes part of a title, as in `A0 2/1 all B`.
2. **A rest that covers the whole service can still be too short.** With `--filings 40000 --cut 1
   500 100000 --rest 1 14 3084`, node 1 is back 20 periods before its rest ends. It hasn't caught
   up by then, so it fails four times and sits out 20 periods. 50 spare periods are enough.
   README.md doesn't say to leave any.
3. **A sender's filings can be numbered out of order,** as NOTES.md says. With no faults, 7/3, 7/4
   and 7/5, sent to all at ticks 0, 1 and 2, become nos. 2, 3 and 1. Does that matter for priority?
4. **A line past `--max-ticks` costs the whole run, and the error doesn't name it.** The one line
   `86400000 1/1 all Late` takes 21 s and 1 GB on 10 nodes, and then is `waiting`. README.md names
   the cost. Should such a line get a warning at the start?
5. **One long title pads every row of the Register.** One of 20,000 characters among 100,000 lines
   takes the report from 12 MB to 2 GB, and the memory to 4 GB. `--receipts` isn't affected. Should
   titles have a limit?
6. **A title can be invisible.** A lone zero-width space (U+200B) is registered, though an empty
   title is refused.
7. **A leader can have no buckets,** just after a period with only two leaders. Its cell in Periods
   is then blank, which shifts the fields for a script. See node 3 in period 8 of `--max-delay 1
   --timeout 15 --buckets-per-node 1 --batch-size 1 --senders 1 --seed 953 --filings 100 --gap 12
   --fault 0=silent --rest 2 7 9`.
