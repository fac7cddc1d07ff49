import ../cluster { NodeCount }

test "leaders only get longer once more than f of them have failed" {
  var plan = Plan.first(Cluster { nodes: 7 })
  for _ in 0..20 { plan = plan.after([1, 4]) }
  expect plan.patience() == 60
  expect plan.after([0]).patience() == 120
}

test "each 20 periods forgive one failure, and the timeout shrinks to where it began" {
  var plan = Plan.first(Cluster {}).after([0, 1, 2, 3]).after([0, 1, 2, 3])
  var changes = List<(Int, Int)>()
  expect plan.patience() == 180
  for _ in 0..100 {
    next = plan.after()
    if next.patience() != plan.patience() { changes.push((next.period, next.patience())) }
    plan = next
  }

  expect changes == [(22, 120), (42, 60)]
  expect plan.standings.all(standing => standing.failures == 0)
}

// This is the log of a network that's only ever slow for the owner of one bucket.
test "failures that go round the nodes, one a period, add up in a cluster of any size" {
  nodes = each(NodeCount(4), 20, 21, 22, 23, 24, 50, 100)
  var plan = Plan.first(Cluster { nodes, turns: 1 })
  for _ in 0..10 * nodes { plan = plan.after([plan.owners[0]]) }
  expect plan.standings.sum(standing => standing.failures) == 10 * nodes
  expect plan.patience() >= 10 * 60
}
