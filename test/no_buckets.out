4 nodes, of which 1 may be faulty. 4 buckets. Seed 3911.
Node 1 sends nothing.
Node 3 rests from period 1 to 6.

Periods
period  node  buckets  filings  notes
     0     0  0              0
           1  1              0  position 1 closed as empty
           2  2              0
           3  3              1
     1     0  2 3            2
           1  -              -  sits out
           2  0 1            3
           3  -              -  rests
     2     0  0 1            0
           1  -              -  sits out
           2  2 3            1
           3  -              -  rests
     3     0  none           0
           1  2 3            0  position 9 closed as empty
           2  0 1            1
           3  -              -  rests
     4     0  0 1            2
           1  -              -  sits out
           2  2 3            4
           3  -              -  rests

Register
no.  filing  title                 bucket  period  position  leader  sent  wait
  1  2/1     Pocket doorbell            3       0         3       3     0   100
  2  1/1     Heated loom                2       1         4       0    40    87
  3  1/2     Steam-driven kettle        3       1         4       0    60    67
  4  0/1     Steam-driven plough        1       1         5       2    20   107
  5  2/2     Pocket plough              0       1         5       2    80    47
  6  2/3     Heated telescope           1       1         5       2   100    27
  7  2/4     Reversible mousetrap       2       2         7       2   120    30
  8  1/3     Heated loom                0       3        10       2   140   112
  9  1/4     Magnetic bicycle           1       4        11       0   160   111
 10  0/4     Silent doorbell            0       4        11       0   260    11
 11  2/5     Pocket plough              3       4        12       2   180    95
 12  1/5     Heated loom                2       4        12       2   200    75
 13  0/2     Magnetic kettle            2       4        12       2   220    55
 14  0/3     Folding bicycle            3       4        12       2   240    35

Registered 14 of 40 filings in 280 ticks.
The mean wait was 68.5 ticks, and the longest was 112.
The network lost 0 of 524 messages.
The 3 honest nodes agree on the log, the leaders and the buckets.
