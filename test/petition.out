4 nodes, of which 1 may be faulty. 4 buckets. Seed 1604.
Node 2 tells different nodes different things.
Node 1 rests from period 0 to 20.

Periods
period  node  buckets  filings  notes
     0     0  0 1            0
           1  -              -  rests
           2  2              0
           3  3              0
     1     0  3              0
           1  -              -  rests
           2  1              0  stalled in period 0, according to nodes 0 2 3
           3  0 2            1
     2     0  0 2            0
           1  -              -  rests
           2  -              -  sits out
           3  1 3            2
     3     0  1 3            0
           1  -              -  rests
           2  -              -  sits out; stalled in period 1, according to nodes 1 2
           3  0 2            1

Register
no.  filing  title              bucket  period  position  leader  sent  wait
  1  1/1     Reversible plough       2       1         5       3     0   144
  2  0/1     Silent kettle           1       2         7       3    50   105
  3  1/2     Magnetic bicycle        3       2         7       3   100    55
  4  0/2     Pocket mousetrap        2       3         9       3   150    14

Registered 4 of 4 filings in 167 ticks.
The mean wait was 79.5 ticks, and the longest was 144.
The network lost 75 of 645 messages.
The 3 honest nodes agree on the log, the leaders and the buckets.
