import ./samples { complaints_about, entry_of }

// Returns the next plan, after a period in which these nodes' positions were closed as empty.
fn Plan.after(self, failed: [Int]) -> Plan {
  @next(List.filled_by(@size(), at => {
    if failed.has(@leader_at(@start + at)) { Entry.empty } else { entry_of([]) }
  }))
}

test "at first every node leads, and they take the positions in turn" {
  plan = Plan.first(Cluster {})
  expect List.filled_by(plan.size(), position => plan.leader_at(position))
    == [0, 1, 2, 3, 0, 1, 2, 3]
  expect plan.turn_at(3) == 0 and plan.turn_at(4) == 1
  expect plan.owners == [0, 1, 2, 3, 0, 1, 2, 3]
}

test "buckets move on by one node, and a batch with no filings isn't a failure" {
  plan = Plan.first(Cluster {}).after([])
  expect plan.leaders == [0, 1, 2, 3] and plan.start == 8
  expect plan.owners == [1, 2, 3, 0, 1, 2, 3, 0]
}

test "a leader that keeps failing sits out for two periods, then four, then six" {
  var plan = Plan.first(Cluster {}), led_in = List<Int>()
  for period in 0..16 {
    if plan.leaders.has(2) { led_in.push(period) }
    plan = plan.after([2])
  }

  expect led_in == [0, 3, 8, 15]
}

test "one empty position is a failure" {
  var entries = List.filled(8, entry_of([]))
  entries[5] = :empty
  expect Plan.first(Cluster {}).next(entries).leaders == [0, 2, 3]
}

// Returns the next plan, after a period in which these leaders complained of a node.
fn Plan.after_complaints(self, about: NodeId, from: [Int]) -> Plan {
  @next(List.filled_by(@size(), at => {
    if from.has(@leader_at(@start + at)) { complaints_about([about]) } else { entry_of([]) }
  }))
}

test "it takes more than f leaders to bench one, however often each complains" {
  plan = Plan.first(Cluster { nodes: 7 })
  expect plan.after_complaints(2, [0, 5]).standings == plan.standings
  expect plan.after_complaints(2, [0, 5, 6]).leaders == [0, 1, 3, 4, 5, 6]
  expect plan.after_complaints(2, [0, 5, 6]) == plan.after([2])
}

test "complaints about one period and an empty position in the next are two failures" {
  entries = [complaints_about([2]), complaints_about([2]), :empty, entry_of([])]
  expect Plan.first(Cluster { turns: 1 }).next(entries).standings[2]
    == Standing { failures: 2, banned_until: 1 + 2 + 4 }
}

test "a leader that's always late sits out as long for each stall as one that crashes" {
  var plan = Plan.first(Cluster {}), led_in = List<Int>()
  for period in 0..26 {
    if plan.leaders.has(2) { led_in.push(period) }
    plan = plan.after_complaints(2, if led_in.has(period - 1) { [0, 1, 3] } else { [] })
  }

  // The gaps are of 2 + 4 periods, and then 6 + 8.
  expect led_in == [0, 1, 8, 9, 24, 25]
}

test "a benched node's buckets are shared out" {
  plan = Plan.first(Cluster { nodes: 7, buckets_per_node: 4 }).after([3])
  expect Set.of([2, 9, 16, 23].map(bucket => plan.owners[bucket])).size == 4
}

test "if every leader fails, only f sit out, and the longest ban comes first" {
  everyone = [0, 1, 2, 3]
  expect Plan.first(Cluster {}).after(everyone).leaders == [1, 2, 3]
  expect Plan.first(Cluster {}).after([2]).after([]).after([]).after(everyone).leaders == [0, 1, 3]
}

test "leaders only get longer once more than f of them have failed" {
  var plan = Plan.first(Cluster { nodes: 7 })
  for _ in 0..20 { plan = plan.after([1, 4]) }
  expect plan.patience() == 60
  expect plan.after([0]).patience() == 120
}

type SmallCluster = Int where 4 <= it <= 10

test "whoever fails, every leader has a bucket, and no bucket stays put" (
  nodes: SmallCluster,
  failures: List<List<u8>>,
) {
  var plan = Plan.first(Cluster { nodes, buckets_per_node: 1 })
  for failed in failures {
    next = plan.after(failed.map(node => Int(node) % nodes))
    expect Set.of(next.owners) == Set.of(next.leaders)
    for bucket, owner in next.owners { expect owner != plan.owners[bucket] }
    plan = next
  }
}
