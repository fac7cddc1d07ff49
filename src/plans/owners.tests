import ../samples { rest }

test "buckets move on by one node, and a batch with no filings isn't a failure" {
  plan = Plan.first(Cluster {}).after()
  expect plan.leaders == [0, 1, 2, 3] and plan.start == 8
  expect plan.owners == [1, 2, 3, 0, 1, 2, 3, 0]
}

test "a benched node's buckets are shared out" {
  plan = Plan.first(Cluster { nodes: 7, buckets_per_node: 4 }).after([3])
  expect Set.of([2, 9, 16, 23].map(bucket => plan.owners[bucket])).size == 4
}

test "stand-ins take a resting node's buckets, as for one that sits out, even in period 0" {
  expect first_with([rest(2, 1, 3)]).after().owners == Plan.first(Cluster {}).after([2]).owners
  expect first_with([rest(1, 0, 1)]).owners == [0, 0, 2, 3, 0, 3, 2, 3]
}

test "whoever fails, every leader has a bucket, and no bucket stays put" (
  nodes: SmallCluster,
  failures: List<List<u8>>,
) {
  var plan = Plan.first(Cluster { nodes, buckets_per_node: 1 })
  for failed in failures {
    next = plan.after(failed.map(node => Int(node) % nodes))
    expect Set.of(next.owners) == Set.of(next.leaders)
    for bucket, owner in next.owners { expect owner != plan.owners[bucket] }
    plan = next
  }
}
