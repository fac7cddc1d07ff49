4 nodes, of which 1 may be faulty. 8 buckets. Seed 1.

Periods
period  node  buckets  filings  notes
     0     0  0 4            1
           1  1 5            0
           2  2 6            0
           3  3 7            0

Register
no.  filing  title           bucket  period  position  leader  sent  wait
  1  7/1     Folding kettle       0       0         0       0     0    13

Still waiting
filing  title         sent  wait so far
1/1     Heated piano     5           15

Receipts
line  filing  outcome     no.  wait
   2  7/1     registered    1    14
   3  7/1     taken         1    11
   4  1/1     waiting       -     -
   5  1/2     waiting       -     -

Registered 1 of 3 filings in 20 ticks.
The mean wait was 13.0 ticks, and the longest was 13.
The network lost 0 of 132 messages.
The 4 honest nodes agree on the log, the leaders and the buckets.
