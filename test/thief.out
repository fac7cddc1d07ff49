4 nodes, of which 1 may be faulty. 8 buckets. Seed 1.
Node 1 proposes filings from other leaders' buckets.

Periods
period  node  buckets  filings  notes
     0     0  0 4            0
           1  1 5            0  position 1 closed as empty
           2  2 6            1
           3  3 7            2
     1     0  3 7            0
           1  -              -  sits out
           2  1 5            1
           3  0 2 4 6        2

Refused proposals
position  leader  refused by  reason
       1       1  0 2 3       0/4 is in another leader's bucket

Register
no.  filing  title                   bucket  period  position  leader  sent  wait
  1  0/2     Reversible plough            2       0         2       2     2    94
  2  0/3     Magnetic umbrella            3       0         3       3     4    92
  3  2/1     Self-winding mousetrap       3       0         3       3     8    88
  4  0/1     Magnetic piano               1       1         5       2     0   114
  5  0/4     Heated umbrella              4       1         6       3     6   111
  6  2/2     Folding mousetrap            4       1         6       3    10   107

Registered 6 of 6 filings in 120 ticks.
The mean wait was 101.0 ticks, and the longest was 114.
The network lost 0 of 367 messages.
The 3 honest nodes agree on the log, the leaders and the buckets.
