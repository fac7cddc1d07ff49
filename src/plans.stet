// The plan of a period: who leads, and which positions and buckets each leader has. The first plan
// follows from the cluster's settings, and each later one from the entries of the period before.
import ./cluster { Cluster, NodeId, Period, Position }
import ./complaints { has_complained, is_upheld_against, liars_are_ignored, upheld_against }
import ./entries { Entry }
import ./filings { Bucket, FilingId }

// A node is forgiven one failure each time that it has led this many periods in a row without one.
// That's long enough for every bucket to come round to it, so that a network which picks on one
// bucket makes the failures add up, and the timeout grow.
fn periods_to_forgive(cluster: Cluster) -> Size { max(20, cluster.nodes) }

// The same, for claims.
pub spec fn term(cluster: Cluster) -> Int {
  if cluster.nodes > 20 { cluster.nodes } else { 20 }
}

// A node's record as a leader.
pub data Standing {
  failures: Size = 0,        // that haven't been forgiven
  banned_until: Period = 0,  // It's banned from the periods before this one.
  streak: Size = 0,          // the periods that count toward its next forgiveness
  judged_until: Period = 0,  // A stall before this period can't be counted any more.
}

pub type Plan {
  pub readonly cluster: Cluster,
  pub readonly period: Period,
  pub readonly start: Position,
  pub readonly standings: List<Standing>,  // by node
  pub readonly resting: List<NodeId>,      // The other nodes are the rota.
  pub readonly leaders: List<NodeId>,
  pub readonly owners: List<NodeId>,  // by bucket
}
  claim @standings.size == @cluster.nodes and @owners.size == @cluster.bucket_count()
  claim follows_rests(@resting, @cluster, @period)
  claim are_leaders(@leaders, @cluster, @resting)
  claim follows_bans(@leaders, @cluster, @resting, @standings, @period)
  claim every standing in @standings { standing.streak < term(@cluster) }
  claim every standing in @standings { standing.judged_until <= @period }

  // Every bucket has a leader. That isn't its next home, unless there are only two to choose from.
  claim every bucket, owner in @owners {
    @leaders.has(owner)
      and (owner != home_node(@cluster, bucket, @period + 1) or @leaders.size == 2)
  }

// A node rests just when it's due to, and the others are enough for a quorum.
pub spec fn follows_rests(resting: [NodeId], cluster: Cluster, period: Period) -> Bool {
  resting.size <= cluster.max_faulty()
    and cluster.nodes - resting.size >= cluster.quorum()
    and resting.all_distinct(node => node)
    and (every node in resting {
      node < cluster.nodes and cluster.is_due_to_rest(node, period)
    })
    and every node in 0..cluster.nodes {
      if cluster.is_due_to_rest(node, period) { resting.has(node) }
    }
}

// Leaders are different nodes of the rota, and at most f of the rota sit out. So some leader is
// honest, and while nobody rests, most are.
pub spec fn are_leaders(leaders: [NodeId], cluster: Cluster, resting: [NodeId]) -> Bool {
  0 <= sitting_out(leaders, cluster, resting) <= cluster.max_faulty()
    and leaders.size > cluster.max_faulty()
    and leaders.all_distinct(leader => leader)
    and every leader in leaders { leader < cluster.nodes and not resting.has(leader) }
}

// How many nodes neither lead nor rest.
pub spec fn sitting_out(leaders: [NodeId], cluster: Cluster, resting: [NodeId]) -> Int {
  cluster.nodes - leaders.size - resting.size
}

// Only a banned node sits out. One leads in spite of its ban only if f others sit out whose bans
// end later, or end with its own and belong to lower numbers.
pub spec fn follows_bans(
  leaders: [NodeId],
  cluster: Cluster,
  resting: [NodeId],
  standings: [Standing],
  period: Period,
) -> Bool {
  every node, standing in standings {
    if leaders.has(node) {
      standing.banned_until <= period
        or sitting_out(leaders, cluster, resting) == cluster.max_faulty()
    } else {
      resting.has(node)
        or (standing.banned_until > period and is_banned_longest(node, leaders, standings))
    }
  }
}

spec fn is_banned_longest(node: Int, leaders: [NodeId], standings: [Standing]) -> Bool {
  require 0 <= node < standings.size

  ends = standings[node].banned_until
  every other, standing in standings {
    if leaders.has(other) {
      standing.banned_until < ends or (standing.banned_until == ends and node < other)
    }
  }
}

// A bucket's home moves on by one node each period, whoever leads, so failing on purpose can't
// change where it goes next.
pub fn home(cluster: Cluster, bucket: Bucket, period: Int) -> NodeId {
  claim result == home_node(cluster, bucket, period)

  (bucket + period).floor_mod(cluster.nodes)
}

// The same, for claims.
spec fn home_node(cluster: Cluster, bucket: Int, period: Int) -> Int {
  (bucket + period).floor_mod(cluster.nodes)
}

// Whether each bucket whose home leads goes to it.
pub spec fn Plan.sends_buckets_home(self) -> Bool {
  every bucket, owner in @owners {
    spec due = home_node(@cluster, bucket, @period)
    if @leaders.has(due) { owner == due }
  }
}

// No leader holds a bucket for two periods in a row. A bucket goes to its home whenever that node
// leads, unless it has just had the bucket, as one of only two leaders.
pub spec fn Plan.hands_over_to(self, next: Plan) -> Bool {
  next.owners.size == @owners.size and every bucket, owner in next.owners {
    spec due = home_node(@cluster, bucket, next.period)
    owner != @owners[bucket]
      and if next.leaders.has(due) {
        owner == due or (@owners[bucket] == due and @leaders.size == 2)
      }
  }
}

pub fn Plan.first(cluster: Cluster) -> Plan {
  claim result.cluster == cluster and result.period == 0 and result.start == 0
  claim result.leaders.size + result.resting.size == cluster.nodes and result.sends_buckets_home()

  // Nobody starts with a failure, so the first timeout is the one in the settings.
  claim every standing in result.standings { standing.failures == 0 and standing.streak == 0 }
  claim result.patience() == cluster.timeout

  resting = choose_resting(cluster, 0)
  leaders = rota(cluster, resting)
  owners = List.filled_by(cluster.bucket_count(), bucket => {
    choose_owner(cluster, leaders, bucket, 0, none)
  })

  standings = List.filled(cluster.nodes, Standing {})
  Plan { cluster, period: 0, start: 0, standings, resting, leaders, owners }
}

fn choose_resting(cluster: Cluster, period: Period) -> List<NodeId> {
  claim follows_rests(result, cluster, period)

  var resting = List<NodeId>()
  for rest in cluster.rests.value {
    if rest.covers(period) { resting.push_unique(rest.node) }
  }

  if resting.size > cluster.max_faulty() { panic("a cluster has no crowded period") }
  resting
}

fn rota(cluster: Cluster, resting: [NodeId]) -> List<NodeId> {
  claim result.size == cluster.nodes - resting.size and result.all_distinct(node => node)
  claim every node: NodeId {
    result.has(node) == (node < cluster.nodes and not resting.has(node))
  }

  var nodes = List.filled_by(cluster.nodes, node => NodeId(node))
  for node in resting {
    _ = nodes.remove(nodes.find(node) else panic("resting nodes are different, and in the cluster"))
  }

  nodes
}

// The number of positions in the period.
pub fn Plan.size(self) -> Size { @leaders.size * @cluster.turns }

// The first position of the next period.
pub fn Plan.end(self) -> Int { @start + @size() }

pub fn Plan.covers(self, position: Position) -> Bool { @start <= position < @end() }

// The leaders take the period's positions in turn.
pub fn Plan.leader_at(self, position: Position) -> NodeId {
  require @covers(position)

  @leaders[(position - @start) % @leaders.size]
}

// How many of the period's positions its leader has had before this one.
pub fn Plan.turn_at(self, position: Position) -> Size {
  require @covers(position)

  (position - @start) / @leaders.size
}

// The one leader that may order this filing in this period.
pub fn Plan.owner_of(self, id: FilingId) -> NodeId {
  claim result == @owners[(id.sender + id.number) % @owners.size]

  @owners[id.bucket(@cluster)]
}

// How long a leader gets before its position counts as stalled. This grows if the network is too
// slow for the timeout, but only as more than f nodes fail, or a dishonest leader could earn itself
// ever longer stalls. It shrinks again as they're forgiven.
pub fn Plan.patience(self) -> Int {
  claim result % @cluster.timeout == 0
  claim @nodes_that_failed(result / @cluster.timeout - 1) > @cluster.max_faulty()
  claim @nodes_that_failed(result / @cluster.timeout) <= @cluster.max_faulty()

  failures = @standings.map(standing => standing.failures).sorted()
  at = failures.size - 1 - @cluster.max_faulty()
  proof counts_around(failures, at)
  prove @nodes_that_failed(failures[at]) == failures.count(each => each >= failures[at])
  prove @nodes_that_failed(failures[at] + 1) == failures.count(each => each >= failures[at] + 1)
  @cluster.timeout * (1 + failures[at])
}

// How many nodes have at least this many failures.
pub spec fn Plan.nodes_that_failed(self, times: Int) -> Int {
  @standings.count(standing => standing.failures >= times)
}

// Whether one of the node's positions was closed as empty, given the period's entries.
pub fn Plan.was_closed(self, node: Int, entries: [Entry]) -> Bool {
  claim result
    == any at, entry in entries { entry is :empty and @leaders[at % @leaders.size] == node }

  for at, entry in entries {
    if entry is :empty and @leaders[at % @leaders.size] == node { return true }
  }

  false
}

spec fn Plan.has_failed(self, node: NodeId, entries: [Entry]) -> Bool {
  @was_closed(node, entries) or is_upheld_against(self, node, entries)
}

// Whether the node led in this period, and its entries give it no failure.
pub spec fn Plan.has_served(self, node: NodeId, entries: [Entry]) -> Bool {
  @leaders.has(node) and not @has_failed(node, entries)
}

// Unless a node fails, its count only changes as it ends a full term of service, and then falls by
// one if it can. The counting starts again then, and after any period without service.
pub spec fn Plan.credits_service(self, entries: [Entry], next: Plan) -> Bool {
  next.standings.size == @standings.size and every node, after in next.standings {
    spec before = @standings[node]
    spec served = if @has_served(node, entries) { before.streak + 1 } else { 0 }
    after.streak == (if served == term(@cluster) { 0 } else { served })
      and if @has_failed(node, entries) {
        after.failures > before.failures
      } else {
        after.failures == before.failures - Int(served == term(@cluster) and before.failures > 0)
      }
  }
}

// Returns the next period's plan, given the entries that were committed in this one.
pub fn Plan.next(self, entries: [Entry]) -> Plan {
  require entries.size == @size()
  claim result.cluster == @cluster and result.period == @period + 1 and result.start == @end()

  claim @hands_over_to(result)

  // A leader that failed sits out or rests, unless f others sit out.
  claim every node in @leaders {
    if @has_failed(node, entries) and result.leaders.has(node) {
      sitting_out(result.leaders, @cluster, result.resting) == @cluster.max_faulty()
    }
  }

  // A node that didn't fail leads, unless it's still banned for an earlier failure, or rests.
  claim every node in 0..@cluster.nodes {
    if not @has_failed(node, entries) and @standings[node].banned_until <= result.period {
      result.leaders.has(node) or result.resting.has(node)
    }
  }

  // Nothing else bans a node, and no ban is cut short.
  claim every node, after in result.standings {
    after.banned_until >= @standings[node].banned_until
      and (@has_failed(node, entries) or after.banned_until == @standings[node].banned_until)
  }

  // A failure that brings a node's count to k bans it for 2k periods. They start with the next
  // period, or if the node is sitting out or would be but for a rest, once its last ban is over.
  claim every node, after in result.standings {
    spec before = @standings[node]
    spec added = Int(is_upheld_against(self, node, entries)) + Int(@was_closed(node, entries))
    spec length = range_list(before.failures + 1, after.failures + 1).sum(k => 2 * k)
    spec starts = if @leaders.has(node)
        or (@resting.has(node) and not @would_sit_out_on_rota(node)) {
      result.period
    } else {
      max(result.period, before.banned_until)
    }

    if added > 0 {
      after.failures == before.failures + added
        and after.banned_until == max(before.banned_until, starts + length)
    }
  }

  // Otherwise its count stays as it is, unless it has earned forgiveness.
  claim @credits_service(entries, result)

  period = @period + 1
  standings = List.filled_by(@cluster.nodes, node => @standing_after(node, entries))

  resting = choose_resting(@cluster, period)
  leaders = choose_leaders(@cluster, resting, standings, period)
  owners = List.filled_by(@owners.size, bucket => {
    choose_owner(@cluster, leaders, bucket, period, @owners[bucket])
  })

  Plan { cluster: @cluster, period, start: @end(), standings, resting, leaders, owners }
}

// A node gets one failure for a complaint that's upheld, and one for its closed positions.
fn Plan.standing_after(self, node: NodeId, entries: [Entry]) -> Standing {
  var standing = @standings[node]
  upheld = upheld_against(self, node, entries)
  if upheld is some(found) { standing.judged_until = found.complaint.period + 1 }

  new_failures = Int(upheld is not none) + Int(@was_closed(node, entries))
  if new_failures > 0 { standing.ban(new_failures, @next_ban_starts(node)) }
  if new_failures == 0 and @leaders.has(node) {
    standing.credit_service(@cluster)
  } else {
    standing.streak = 0
  }

  standing
}

// The first failure costs two periods, the second four, and so on.
fn Standing.ban(edit self, new_failures: Size, starts: Period) {
  require 1 <= new_failures <= 2

  var ends = starts
  for _ in 0..new_failures {
    @failures += 1
    ends += 2 * @failures
  }

  @banned_until = max(@banned_until, ends)
}

// A complaint is upheld after its stall's period, when the node may already be sitting out. Then
// one ban follows the other, or stalling would cost a leader less than crashing.
fn Plan.next_ban_starts(self, node: NodeId) -> Period {
  require node < @cluster.nodes

  if @would_sit_out_on_rota(node) { @standings[node].banned_until } else { @period + 1 }
}

// Counts a period that the node has led without a failure. Forgiveness leaves a ban as it is.
fn Standing.credit_service(edit self, cluster: Cluster) {
  @streak += 1
  if @streak < periods_to_forgive(cluster) { return }
  @streak = 0
  if @failures > 0 { @failures -= 1 }
}

// At most f banned nodes sit out, and those with the highest priority do. That's those whose bans
// end last. The node's number is negated so that the lowest wins a tie.
fn bench_priority(standings: [Standing], node: NodeId) -> (Period, Int) {
  require node < standings.size

  (standings[node].banned_until, -node)
}

// For a node on the rota, this is whether it sits out. For one that rests, it's whether it would
// have without its rest.
fn Plan.would_sit_out_on_rota(self, node: NodeId) -> Bool {
  require node < @cluster.nodes
  claim if not @resting.has(node) { result == not @leaders.has(node) }

  if @standings[node].banned_until <= @period { return false }
  ahead = @ahead_for_bench(node)

  // A banned node on the rota leads just when f of those fill the bench.
  spec listed = @leaders + @resting + ahead
  if @leaders.has(node) {
    proof pigeonhole(range_list(0, @cluster.nodes), other => NodeId(other), listed)
  } else if not @resting.has(node) {
    proof pigeonhole_in_range(listed + [node], other => other, 0, @cluster.nodes)
  }

  ahead.size < @cluster.max_faulty()
}

// The nodes on the rota that would sit out before this one.
fn Plan.ahead_for_bench(self, node: NodeId) -> List<NodeId> {
  require node < @cluster.nodes

  priority = bench_priority(@standings, node)
  List.filled_by(@cluster.nodes, other => NodeId(other)).filter(other => {
    not @resting.has(other) and bench_priority(@standings, other) > priority
  })
}

// The leaders are the rota, less up to f banned nodes, which sit out on the bench.
fn choose_leaders(
  cluster: Cluster,
  resting: [NodeId],
  standings: [Standing],
  period: Period,
) -> List<NodeId> {
  require standings.size == cluster.nodes, resting.size <= cluster.max_faulty()
  claim are_leaders(result, cluster, resting)
  claim follows_bans(result, cluster, resting, standings, period)
  claim every node in 0..cluster.nodes {
    result.has(node) or resting.has(node) or standings[node].banned_until > period
  }

  claim sitting_out(result, cluster, resting) == cluster.max_faulty()
    or every leader in result { standings[leader].banned_until <= period }

  var leaders = rota(cluster, resting)
  for _ in 0..cluster.max_faulty() {
    first = leaders.find_max_by(node => bench_priority(standings, node))
      else panic("more than f nodes lead")
    if standings[leaders[first]].banned_until <= period { break }
    leaders.remove(first)
  }

  leaders
}

// If a bucket's home sits out or rests, another leader stands in. That's neither the bucket's last
// owner nor its next home, so the bucket still changes hands every period. Two leaders can only
// swap their buckets, which may give one to its next home. That node then misses its own turn.
fn choose_owner(
  cluster: Cluster,
  leaders: [NodeId],
  bucket: Bucket,
  period: Period,
  last_owner: NodeId?,
) -> NodeId {
  spec due = home_node(cluster, bucket, period)
  claim if leaders.has(due) { result == due or (last_owner is some(last) and last == due) }
  claim if leaders.size >= 2 and leaders.all_distinct(leader => leader) {
    leaders.has(result)
      and result != last_owner
      and (result != home_node(cluster, bucket, period + 1) or leaders.size == 2)
  }

  own_home = home(cluster, bucket, period)
  if leaders.has(own_home) and own_home != last_owner { return own_home }

  next_home = home(cluster, bucket, period + 1)
  stand_ins = leaders.filter(leader => leader != last_owner and leader != next_home)
  if stand_ins.is_empty() { return next_home }
  stand_ins[(bucket / cluster.nodes + period) % stand_ins.size]
}

// Every node is a bucket's home once in any n periods in a row.
pub proof fn every_node_gets_a_turn(cluster: Cluster, bucket: Bucket, from: Period, node: NodeId) {
  require node < cluster.nodes
  claim any period in from..from + cluster.nodes { home(cluster, bucket, period) == node }

  spec gap = node - home(cluster, bucket, from)
  spec period = from + if gap < 0 { gap + cluster.nodes } else { gap }
  found_turn(cluster, bucket, from, node, period)
}

proof fn found_turn(cluster: Cluster, bucket: Bucket, from: Period, node: NodeId, found: Int) {
  require from <= found < from + cluster.nodes, home(cluster, bucket, found) == node
  claim any period in from..from + cluster.nodes { home(cluster, bucket, period) == node }
}

// However often f dishonest nodes fail, the timeout is no longer than some honest node's failures
// call for. So until an honest node fails, it's the one that the cluster was started with.
pub proof fn failing_buys_no_time(plan: Plan, dishonest: [NodeId], most: Size) {
  require dishonest.size <= plan.cluster.max_faulty()
  require every node, standing in plan.standings {
    dishonest.has(node) or standing.failures <= most
  }

  claim plan.patience() <= plan.cluster.timeout * (1 + most)

  spec worse =
    range_list(0, plan.standings.size).filter(node => plan.standings[node].failures > most)
  pigeonhole(worse, node => node, dishonest)
  prove plan.nodes_that_failed(most + 1) == worse.size
}

// The timeout only shrinks when a failure is forgiven, and then by one step, never below the first.
pub proof fn timeout_shrinks_by_forgiveness(plan: Plan, entries: [Entry], next: Plan) {
  require entries.size == plan.size(), next == plan.next(entries)

  spec is_any_forgiven = any node, after in next.standings {
    after.failures < plan.standings[node].failures
  }

  claim next.patience() >= plan.cluster.timeout
  claim next.patience() >= plan.patience() - if is_any_forgiven { plan.cluster.timeout } else { 0 }

  spec earned = plan.patience() / plan.cluster.timeout - 1
  spec too_many = next.patience() / plan.cluster.timeout
  if earned - Int(is_any_forgiven) >= too_many {
    counts_carry_over(plan.standings, earned, next.standings, too_many)
  }
}

proof fn counts_carry_over(before: [Standing], more: Int, after: [Standing], fewer: Int) {
  require before.size == after.size
  require every node, standing in before {
    if standing.failures >= more { after[node].failures >= fewer }
  }

  claim before.count(standing => standing.failures >= more)
    <= after.count(standing => standing.failures >= fewer)

  if before.size > 0 { counts_carry_over(before[1..], more, after[1..], fewer) }
}

proof fn counts_around(sorted: [Size], at: Int) {
  require 0 <= at < sorted.size
  require every i in 0..sorted.size {
    every j in i..sorted.size { sorted[i] <= sorted[j] }
  }

  claim sorted.count(each => each >= sorted[at]) >= sorted.size - at
  claim sorted.count(each => each >= sorted[at] + 1) < sorted.size - at
}

// A resting node has no position to lose and no bucket. Whatever f dishonest nodes say of it, it
// gets no failure and no ban. Only its count toward forgiveness starts again.
pub proof fn resting_is_not_held_against(
  plan: Plan,
  entries: [Entry],
  next: Plan,
  node: NodeId,
  liars: [NodeId],
) {
  require entries.size == plan.size(), next == plan.next(entries), plan.resting.has(node)
  require liars.size <= plan.cluster.max_faulty()
  require every other: NodeId {
    if has_complained(plan, other, node, entries) { liars.has(other) }
  }

  claim every position in plan.start..plan.end() { plan.leader_at(position) != node }
  claim not plan.owners.has(node)
  claim next.standings[node] == Standing { ..plan.standings[node], streak: 0 }

  liars_are_ignored(plan, entries, node, liars)
}

// A complaint that's upheld earns the same ban during a rest as it would have on the rota.
// `on_rota` is the plan that the period would have had without that node's rest.
pub proof fn resting_adds_nothing_to_a_ban(
  plan: Plan,
  entries: [Entry],
  next: Plan,
  on_rota: Plan,
  its_entries: [Entry],
  its_next: Plan,
  node: NodeId,
) {
  require entries.size == plan.size(), next == plan.next(entries)
  require its_entries.size == on_rota.size(), its_next == on_rota.next(its_entries)
  require on_rota.period == plan.period, on_rota.standings == plan.standings
  require plan.resting.has(node),
    every other: NodeId {
      on_rota.resting.has(other) == (plan.resting.has(other) and other != node)
    }

  require is_upheld_against(plan, node, entries), is_upheld_against(on_rota, node, its_entries)
  require not on_rota.was_closed(node, its_entries)

  claim next.standings[node].banned_until == its_next.standings[node].banned_until

  pigeonhole(plan.ahead_for_bench(node), other => other, on_rota.ahead_for_bench(node))
  pigeonhole(on_rota.ahead_for_bench(node), other => other, plan.ahead_for_bench(node))

  // The same nodes are ahead of it for the bench in both plans.
  prove plan.would_sit_out_on_rota(node) == on_rota.would_sit_out_on_rota(node)
  prove not plan.was_closed(node, entries)
}
