// What follows from the rules of plans, for the buckets, the timeout and rests. The proofs about
// complaints are in src/complaints.stet, and those about forgiveness in src/ledger.stet.
part of plans

// Every node is a bucket's home once in any n periods in a row.
pub proof fn every_node_gets_a_turn(cluster: Cluster, bucket: Bucket, from: Period, node: NodeId) {
  require node < cluster.nodes
  claim any period in from..from + cluster.nodes { home(cluster, bucket, period) == node }

  spec gap = node - home(cluster, bucket, from)
  spec period = from + if gap < 0 { gap + cluster.nodes } else { gap }
  found_turn(cluster, bucket, from, node, period)
}

proof fn found_turn(cluster: Cluster, bucket: Bucket, from: Period, node: NodeId, found: Int) {
  require from <= found < from + cluster.nodes, home(cluster, bucket, found) == node
  claim any period in from..from + cluster.nodes { home(cluster, bucket, period) == node }
}

// However often f dishonest nodes fail, the timeout is no longer than some honest node's failures
// call for. So until an honest node fails, it's the one that the cluster was started with.
pub proof fn failing_buys_no_time(plan: Plan, dishonest: [NodeId], most: Size) {
  require dishonest.size <= plan.cluster.max_faulty()
  require every node, standing in plan.standings {
    dishonest.has(node) or standing.failures <= most
  }

  claim plan.patience() <= plan.cluster.timeout * (1 + most)

  spec worse =
    range_list(0, plan.standings.size).filter(node => plan.standings[node].failures > most)
  pigeonhole(worse, node => node, dishonest)
  prove plan.nodes_that_failed(most + 1) == worse.size
}

// The timeout only shrinks when a failure is forgiven, and then by one step, never below the first.
pub proof fn timeout_shrinks_by_forgiveness(plan: Plan, entries: [Entry], next: Plan) {
  require entries.size == plan.size(), next == plan.next(entries)

  spec is_any_forgiven = any node, after in next.standings {
    after.failures < plan.standings[node].failures
  }

  claim next.patience() >= plan.cluster.timeout
  claim next.patience() >= plan.patience() - if is_any_forgiven { plan.cluster.timeout } else { 0 }

  spec earned = plan.patience() / plan.cluster.timeout - 1
  spec too_many = next.patience() / plan.cluster.timeout
  if earned - Int(is_any_forgiven) >= too_many {
    counts_carry_over(plan.standings, earned, next.standings, too_many)
  }
}

proof fn counts_carry_over(before: [Standing], more: Int, after: [Standing], fewer: Int) {
  require before.size == after.size
  require every node, standing in before {
    if standing.failures >= more { after[node].failures >= fewer }
  }

  claim before.count(standing => standing.failures >= more)
    <= after.count(standing => standing.failures >= fewer)

  if before.size > 0 { counts_carry_over(before[1..], more, after[1..], fewer) }
}

proof fn counts_around(sorted: [Size], at: Int) {
  require 0 <= at < sorted.size
  require every i in 0..sorted.size {
    every j in i..sorted.size { sorted[i] <= sorted[j] }
  }

  claim sorted.count(each => each >= sorted[at]) >= sorted.size - at
  claim sorted.count(each => each >= sorted[at] + 1) < sorted.size - at
}

// A resting node has no position to lose and no bucket. Whatever f dishonest nodes say of it, it
// gets no failure and no ban. Only its count toward forgiveness starts again.
pub proof fn resting_is_not_held_against(
  plan: Plan,
  entries: [Entry],
  next: Plan,
  node: NodeId,
  liars: [NodeId],
) {
  require entries.size == plan.size(), next == plan.next(entries), plan.resting.has(node)
  require liars.size <= plan.cluster.max_faulty()
  require every other: NodeId {
    if has_complained(plan, other, node, entries) { liars.has(other) }
  }

  claim every position in plan.start..plan.end() { plan.leader_at(position) != node }
  claim not plan.owners.has(node)
  claim next.standings[node] == Standing { ..plan.standings[node], streak: 0 }

  liars_are_ignored(plan, entries, node, liars)
}

// A complaint that's upheld earns the same ban during a rest as it would have on the rota.
// `on_rota` is the plan that the period would have had without that node's rest.
pub proof fn resting_adds_nothing_to_a_ban(
  plan: Plan,
  entries: [Entry],
  next: Plan,
  on_rota: Plan,
  its_entries: [Entry],
  its_next: Plan,
  node: NodeId,
) {
  require entries.size == plan.size(), next == plan.next(entries)
  require its_entries.size == on_rota.size(), its_next == on_rota.next(its_entries)
  require on_rota.period == plan.period, on_rota.standings == plan.standings
  require plan.resting.has(node),
    every other: NodeId {
      on_rota.resting.has(other) == (plan.resting.has(other) and other != node)
    }

  require is_upheld_against(plan, node, entries), is_upheld_against(on_rota, node, its_entries)
  require not on_rota.was_closed(node, its_entries)

  claim next.standings[node].banned_until == its_next.standings[node].banned_until

  pigeonhole(plan.ahead_for_bench(node), other => other, on_rota.ahead_for_bench(node))
  pigeonhole(on_rota.ahead_for_bench(node), other => other, plan.ahead_for_bench(node))

  // The same nodes are ahead of it for the bench in both plans.
  prove plan.would_sit_out_on_rota(node) == on_rota.would_sit_out_on_rota(node)
  prove not plan.was_closed(node, entries)
}
