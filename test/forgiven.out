4 nodes, of which 1 may be faulty. 4 buckets. Seed 1.
Node 0 is cut off from tick 0 to 60.
Node 0 rests from period 5 to 6.

Periods
period  node  buckets  filings  notes
     0     0  0              0  position 0 closed as empty
           1  1              1
           2  2              0
           3  3              0
     1     0  -              -  sits out
           1  0              0
           2  1 3            0
           3  2              0
     2     0  -              -  sits out
           1  3              0
           2  0 2            0
           3  1              0
     3     0  1              0
           1  2              0
           2  3              0
           3  0              0
     4     0  0              0
           1  1              0
           2  2              0
           3  3              0
     5     0  -              -  rests
           1  0              0
           2  1 3            0
           3  2              0
     6     0  2              0
           1  3              0
           2  0              0
           3  1              0
     7     0  1              0
           1  2              0
           2  3              0
           3  0              0
     8     0  0              0
           1  1              0
           2  2              0
           3  3              0
     9     0  3              0
           1  0              0
           2  1              0
           3  2              0
    10     0  2              0
           1  3              0
           2  0              0
           3  1              0
    11     0  1              0
           1  2              0
           2  3              0
           3  0              0
    12     0  0              0
           1  1              0
           2  2              0
           3  3              0
    13     0  3              0
           1  0              0
           2  1              0
           3  2              0
    14     0  2              0
           1  3              0
           2  0              0
           3  1              0
    15     0  1              0
           1  2              0
           2  3              0
           3  0              0
    16     0  0              0
           1  1              0
           2  2              0
           3  3              0
    17     0  3              0
           1  0              0
           2  1              0
           3  2              0
    18     0  2              0
           1  3              0
           2  0              0
           3  1              0
    19     0  1              0
           1  2              0
           2  3              0
           3  0              0
    20     0  0              0
           1  1              0
           2  2              0
           3  3              0
    21     0  3              0
           1  0              0
           2  1              0
           3  2              0
    22     0  2              0
           1  3              0
           2  0              0
           3  1              0
    23     0  1              0
           1  2              0
           2  3              0
           3  0              0
    24     0  0              0
           1  1              0
           2  2              0
           3  3              0
    25     0  3              0  one failure forgiven
           1  0              0
           2  1              0
           3  2              0
    26     0  2              0
           1  3              0
           2  0              0
           3  1              0
    27     0  1              0
           1  2              1
           2  3              0
           3  0              0

Register
no.  filing  title              bucket  period  position  leader  sent  wait
  1  0/1     Magnetic piano          1       0         1       1     0    89
  2  0/2     Reversible plough       2      27       106       1   430    10

Registered 2 of 2 filings in 441 ticks.
The mean wait was 49.5 ticks, and the longest was 89.
The network lost 69 of 3,369 messages.
The 4 honest nodes agree on the log, the leaders and the buckets.
