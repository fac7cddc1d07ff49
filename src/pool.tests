import ./samples { filing }

test "filings come out oldest first, once each, until they're removed" {
  var pool = Pool(Cluster {})
  for number in [5, 2, 9, 5, 1, 3, 7] { pool.add(filing(number)) }
  pool.remove(filing(9).id)
  pool.remove(filing(8).id)

  expect pool.oldest(3, _ => true, id => id.number != 2) == [filing(5), filing(1), filing(3)]
  expect pool.oldest(9, _ => true, _ => true).size == 5
}

test "only the leader's own buckets count, and they're merged by arrival" {
  var pool = Pool(Cluster {})
  for number in [2, 13, 1, 10, 9, 5, 17] { pool.add(filing(number)) }
  expect pool.oldest(4, bucket => bucket % 4 == 1, _ => true)
    == [filing(13), filing(1), filing(9), filing(5)]
}
