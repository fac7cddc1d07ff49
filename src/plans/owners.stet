// Which leader has each bucket in a period.
part of plans

// The one leader that may order this filing in this period.
pub fn Plan.owner_of(self, id: FilingId) -> NodeId {
  claim result == @owners[(id.sender + id.number) % @owners.size]

  @owners[id.bucket(@cluster)]
}

// A bucket's home moves on by one node each period, whoever leads, so failing on purpose can't
// change where it goes next.
pub fn home(cluster: Cluster, bucket: Bucket, period: Int) -> NodeId {
  claim result == home_node(cluster, bucket, period)

  (bucket + period).floor_mod(cluster.nodes)
}

// The same, for claims.
spec fn home_node(cluster: Cluster, bucket: Int, period: Int) -> Int {
  (bucket + period).floor_mod(cluster.nodes)
}

// If a bucket's home sits out or rests, another leader stands in. That's neither the bucket's last
// owner nor its next home, so the bucket still changes hands every period. Two leaders can only
// swap their buckets, which may give one to its next home. That node then misses its own turn.
fn choose_owner(
  cluster: Cluster,
  leaders: [NodeId],
  bucket: Bucket,
  period: Period,
  last_owner: NodeId?,
) -> NodeId {
  spec due = home_node(cluster, bucket, period)
  claim if leaders.has(due) { result == due or (last_owner is some(last) and last == due) }
  claim if leaders.size >= 2 and leaders.all_distinct(leader => leader) {
    leaders.has(result)
      and result != last_owner
      and (result != home_node(cluster, bucket, period + 1) or leaders.size == 2)
  }

  own_home = home(cluster, bucket, period)
  if leaders.has(own_home) and own_home != last_owner { return own_home }

  next_home = home(cluster, bucket, period + 1)
  stand_ins = leaders.filter(leader => leader != last_owner and leader != next_home)
  if stand_ins.is_empty() { return next_home }
  stand_ins[(bucket / cluster.nodes + period) % stand_ins.size]
}

// Whether each bucket whose home leads goes to it.
pub spec fn Plan.sends_buckets_home(self) -> Bool {
  every bucket, owner in @owners {
    spec due = home_node(@cluster, bucket, @period)
    if @leaders.has(due) { owner == due }
  }
}

// No leader holds a bucket for two periods in a row. A bucket goes to its home whenever that node
// leads, unless it has just had the bucket, as one of only two leaders.
pub spec fn Plan.hands_over_to(self, next: Plan) -> Bool {
  next.owners.size == @owners.size and every bucket, owner in next.owners {
    spec due = home_node(@cluster, bucket, next.period)
    owner != @owners[bucket]
      and if next.leaders.has(due) {
        owner == due or (@owners[bucket] == due and @leaders.size == 2)
      }
  }
}
