# Reviews

## 2027-01-09, after rests were added (9a1fca5)

### What I tried
- 6,000 drawn runs of the built program on 4 to 10 nodes, mixing faults, losses, cuts, rests and
  intakes. All finished. Their rests, bans and forgiveness matched a separate model of NOTES.md, no
  bucket stayed with a leader, and the register and receipts agreed with the lines.
- 550 placings of equivocators and resting nodes, 1,500 of f silent nodes (186 ticks at worst),
  delays of up to a million ticks, 99% loss, and the edges of the options.
- Intakes with a byte order mark, CRLF, bad UTF-8, wide characters, `#` in a title and a 100 MB
  title, and from a link, a pipe, a folder and the program's own receipts. A million lines, in one
  bucket or spread out, took at most 14 s with a faulty leader.

### Bugs
1. **A rest can lengthen a node's ban.** It's a small one, and takes more than f banned nodes.
   - Input: `--filings 1000 --cut 2 600 1100 --cut 3 200 700`, without and with `--rest 2 17 18`.
     Both runs give node 2 the same three failures, in periods 14, 15 and 17.
   - Right answer: node 2 leads again in period 24, as it does without the rest. Rule 13 of NOTES.md
     and the ticket say that resting "adds no failure and no ban".
   - What it did: with the rest, node 2 also sits out periods 24 and 25.
   - NOTES.md's line "A ban that's earned while a banned node sits out or rests ... follows the
     other one" describes what happens, so that line and rule 13 can't both stand.

### For the owner to decide
README.md or NOTES.md names the first five, at least in part. I saw each one happen.

1. **A node can be called back in the middle of its service.** With `--filings 1000 --cut 1 500 2500
   --rest 2 40 45 --rest 1 14 80`, node 2's rest wins because it was given first, though it starts
   later. Node 1 has to lead while it's off, and fails twice. The exit code is 0, and the report
   still begins `Node 1 rests from period 14 to 80.` Only two rows of Periods say otherwise. Should
   such rests be refused, or a rest that has begun be kept?
2. **Rests that are granted can stop the office, with no faulty node.** 2 of 5 nodes may rest, but a
   quorum is 4. With `--nodes 5 --filings 1000 --rest 1 10 80 --rest 2 10 80 --cut 1 500 2500 --cut
   2 500 2500`, nothing is registered from tick 520 to 2500, the mean wait is 1,148 ticks, and each
   of the three working nodes gets a failure. 3 of 6 do the same. Should at most f rest at once?
3. **Stallers go unpunished while nodes rest and an honest one is banned.** In a plot on 7 nodes,
   0 and 1 rested, 6 was banned, and 2 and 3 withheld their commits and some proposals and prepares.
   Periods 16 to 22 took 85 to 123 ticks in place of 30, and earned them no failure. Rule 7 makes no
   such exception. I couldn't get this from the `--fault` kinds, which all complain truly.
4. **The title that was sent first can lose, even with no faults.** Give `0 1/1 all First` and `1
   1/1 all Second` to `--intake`: line 1 is `taken`, and Second is registered. If the first line
   goes only to a node that ignores it, a line 100 ticks later wins too.
5. **Titles that look the same can differ.** `Café` sent again with a combining accent is `taken`.
6. **Two kinds of damaged intake pass without warning.** A file that's cut short in a title
   registers the stump, as `Pocket lo`. One whose lines end in CR alone, and that begins with a
   comment, is all one comment: it registers nothing, and exits with 0.
7. **Thousands of cuts are slow.** 5,000 short ones take `--filings 300000` from 4 s to 32 s.
