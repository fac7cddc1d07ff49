import ./samples { entry_of }

test "the register merges the batches in the order of the log" {
  var ledger = Ledger(Cluster {})
  for entry in [entry_of([4, 8]), :empty, entry_of([]), entry_of([3])] { ledger.append(entry) }

  expect ledger.register.records.map(record => (record.filing.id.number, record.position))
    == [(4, 0), (8, 0), (3, 3)]
}

test "a period ends with its last position, and only its own entries decide the next" {
  var ledger = Ledger(Cluster { turns: 1 })
  for entry in [entry_of([]), :empty, entry_of([])] { ledger.append(entry) }
  expect ledger.plan().period == 0

  ledger.append(entry_of([]))
  expect ledger.plan().period == 1 and ledger.plan().leaders == [0, 2, 3]

  for _ in 0..6 { ledger.append(entry_of([])) }
  expect ledger.plan().period == 3 and ledger.plan().leaders == [0, 1, 2, 3]
}
