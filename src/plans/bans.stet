// How long a failure bans a node, and which of the banned nodes sit out.
part of plans

// The first failure costs two periods, the second four, and so on.
fn Standing.ban(edit self, new_failures: Size, starts: Period) {
  require 1 <= new_failures <= 2

  var ends = starts
  for _ in 0..new_failures {
    @failures += 1
    ends += 2 * @failures
  }

  @banned_until = max(@banned_until, ends)
}

// A complaint is upheld after its stall's period, when the node may already be sitting out. Then
// one ban follows the other, or stalling would cost a leader less than crashing.
fn Plan.next_ban_starts(self, node: NodeId) -> Period {
  require node < @cluster.nodes

  if @would_sit_out_on_rota(node) { @standings[node].banned_until } else { @period + 1 }
}

// At most f banned nodes sit out, and those with the highest priority do. That's those whose bans
// end last. The node's number is negated so that the lowest wins a tie.
fn bench_priority(standings: [Standing], node: NodeId) -> (Period, Int) {
  require node < standings.size

  (standings[node].banned_until, -node)
}

// The leaders are the rota, less up to f banned nodes, which sit out on the bench.
fn choose_leaders(
  cluster: Cluster,
  resting: [NodeId],
  standings: [Standing],
  period: Period,
) -> List<NodeId> {
  require standings.size == cluster.nodes, resting.size <= cluster.max_faulty()
  claim are_leaders(result, cluster, resting)
  claim follows_bans(result, cluster, resting, standings, period)
  claim every node in 0..cluster.nodes {
    result.has(node) or resting.has(node) or standings[node].banned_until > period
  }

  claim sitting_out(result, cluster, resting) == cluster.max_faulty()
    or every leader in result { standings[leader].banned_until <= period }

  var leaders = rota(cluster, resting)
  for _ in 0..cluster.max_faulty() {
    first = leaders.find_max_by(node => bench_priority(standings, node))
      else panic("more than f nodes lead")
    if standings[leaders[first]].banned_until <= period { break }
    leaders.remove(first)
  }

  leaders
}

// For a node on the rota, this is whether it sits out. For one that rests, it's whether it would
// have without its rest.
fn Plan.would_sit_out_on_rota(self, node: NodeId) -> Bool {
  require node < @cluster.nodes
  claim if not @resting.has(node) { result == not @leaders.has(node) }

  if @standings[node].banned_until <= @period { return false }
  ahead = @ahead_for_bench(node)

  // A banned node on the rota leads just when f of those fill the bench.
  spec listed = @leaders + @resting + ahead
  if @leaders.has(node) {
    proof pigeonhole(range_list(0, @cluster.nodes), other => NodeId(other), listed)
  } else if not @resting.has(node) {
    proof pigeonhole_in_range(listed + [node], other => other, 0, @cluster.nodes)
  }

  ahead.size < @cluster.max_faulty()
}

// The nodes on the rota that would sit out before this one.
fn Plan.ahead_for_bench(self, node: NodeId) -> List<NodeId> {
  require node < @cluster.nodes

  priority = bench_priority(@standings, node)
  List.filled_by(@cluster.nodes, other => NodeId(other)).filter(other => {
    not @resting.has(other) and bench_priority(@standings, other) > priority
  })
}

// Leaders are different nodes of the rota, and at most f of the rota sit out. So some leader is
// honest, and while nobody rests, most are.
pub spec fn are_leaders(leaders: [NodeId], cluster: Cluster, resting: [NodeId]) -> Bool {
  0 <= sitting_out(leaders, cluster, resting) <= cluster.max_faulty()
    and leaders.size > cluster.max_faulty()
    and leaders.all_distinct(leader => leader)
    and every leader in leaders { leader < cluster.nodes and not resting.has(leader) }
}

// How many nodes neither lead nor rest.
pub spec fn sitting_out(leaders: [NodeId], cluster: Cluster, resting: [NodeId]) -> Int {
  cluster.nodes - leaders.size - resting.size
}

// Only a banned node sits out. One leads in spite of its ban only if f others sit out whose bans
// end later, or end with its own and belong to lower numbers.
pub spec fn follows_bans(
  leaders: [NodeId],
  cluster: Cluster,
  resting: [NodeId],
  standings: [Standing],
  period: Period,
) -> Bool {
  every node, standing in standings {
    if leaders.has(node) {
      standing.banned_until <= period
        or sitting_out(leaders, cluster, resting) == cluster.max_faulty()
    } else {
      resting.has(node)
        or (standing.banned_until > period and is_banned_longest(node, leaders, standings))
    }
  }
}

spec fn is_banned_longest(node: Int, leaders: [NodeId], standings: [Standing]) -> Bool {
  require 0 <= node < standings.size

  ends = standings[node].banned_until
  every other, standing in standings {
    if leaders.has(other) {
      standing.banned_until < ends or (standing.banned_until == ends and node < other)
    }
  }
}
