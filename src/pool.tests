import ./samples { filing }

test "filings come out oldest first, once each, until they're removed" {
  var pool = Pool()
  for number in [5, 2, 9, 5, 1, 3, 7] { pool.add(filing(number)) }
  pool.remove(filing(9).id)
  pool.remove(filing(8).id)

  expect pool.oldest(3, id => id.number != 2) == [filing(5), filing(1), filing(3)]
  expect pool.oldest(9, _ => true).size == 5
}
