import ./cluster { Cluster }
import ./samples { complaints_about, entry_of }

test "the notes give every failure, and no complaint that didn't count" {
  var ledger = Ledger(Cluster { turns: 1 })
  for _ in 0..4 { ledger.append(entry_of([])) }
  for entry in [complaints_about([2]), complaints_about([0]), :empty, complaints_about([2])] {
    ledger.append(entry)
  }

  // This period is still open.
  for _ in 0..2 { ledger.append(complaints_about([2])) }

  expect periods(ledger) == """
    period  node  buckets  filings  notes
         0     0  0 4            0
               1  1 5            0
               2  2 6            0
               3  3 7            0
         1     0  3 7            0
               1  0 4            0
               2  1 5            0  position 6 closed as empty; stalled in period 0, according to nodes 0 3
               3  2 6            0
         2     0  0 2 4 6        0
               1  3 7            0
               2  -              -  sits out; stalled in period 1, according to nodes 0 1
               3  1 5            0

    """
}
