# TICK SENDER/NUMBER NODES TITLE
0 7/1 all Folding kettle
40 7/1 0,3 Pocket loom
40 7/2 1 Pocket loom
