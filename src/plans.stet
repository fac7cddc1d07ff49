// The plan of a period: who leads, and which positions and buckets each leader has. The first plan
// follows from the cluster's settings, and each later one from the entries of the period before.
part plans/rota, plans/bans, plans/forgiveness, plans/timeout, plans/owners, plans/proofs

import ./cluster { Cluster, NodeId, Period, Position }
import ./complaints { has_complained, is_upheld_against, liars_are_ignored, upheld_against }
import ./entries { Entry }
import ./filings { Bucket, FilingId }

// A node's record as a leader.
pub data Standing {
  failures: Size = 0,        // that haven't been forgiven
  banned_until: Period = 0,  // It's banned from the periods before this one.
  streak: Size = 0,          // the periods that count toward its next forgiveness
  judged_until: Period = 0,  // A stall before this period can't be counted any more.
}

pub type Plan {
  pub readonly cluster: Cluster,
  pub readonly period: Period,
  pub readonly start: Position,
  pub readonly standings: List<Standing>,  // by node
  pub readonly resting: List<NodeId>,      // The other nodes are the rota.
  pub readonly leaders: List<NodeId>,
  pub readonly owners: List<NodeId>,  // by bucket
}
  claim @standings.size == @cluster.nodes and @owners.size == @cluster.bucket_count()
  claim follows_rests(@resting, @cluster, @period)
  claim are_leaders(@leaders, @cluster, @resting)
  claim follows_bans(@leaders, @cluster, @resting, @standings, @period)
  claim every standing in @standings { standing.streak < term(@cluster) }
  claim every standing in @standings { standing.judged_until <= @period }

  // Every bucket has a leader. That isn't its next home, unless there are only two to choose from.
  claim every bucket, owner in @owners {
    @leaders.has(owner)
      and (owner != home_node(@cluster, bucket, @period + 1) or @leaders.size == 2)
  }

pub fn Plan.first(cluster: Cluster) -> Plan {
  claim result.cluster == cluster and result.period == 0 and result.start == 0
  claim result.leaders.size + result.resting.size == cluster.nodes and result.sends_buckets_home()

  // Nobody starts with a failure, so the first timeout is the one in the settings.
  claim every standing in result.standings { standing.failures == 0 and standing.streak == 0 }
  claim result.patience() == cluster.timeout

  resting = choose_resting(cluster, 0)
  leaders = rota(cluster, resting)
  owners = List.filled_by(cluster.bucket_count(), bucket => {
    choose_owner(cluster, leaders, bucket, 0, none)
  })

  standings = List.filled(cluster.nodes, Standing {})
  Plan { cluster, period: 0, start: 0, standings, resting, leaders, owners }
}

// The number of positions in the period.
pub fn Plan.size(self) -> Size { @leaders.size * @cluster.turns }

// The first position of the next period.
pub fn Plan.end(self) -> Int { @start + @size() }

pub fn Plan.covers(self, position: Position) -> Bool { @start <= position < @end() }

// The leaders take the period's positions in turn.
pub fn Plan.leader_at(self, position: Position) -> NodeId {
  require @covers(position)

  @leaders[(position - @start) % @leaders.size]
}

// How many of the period's positions its leader has had before this one.
pub fn Plan.turn_at(self, position: Position) -> Size {
  require @covers(position)

  (position - @start) / @leaders.size
}

// Returns the next period's plan, given the entries that were committed in this one.
pub fn Plan.next(self, entries: [Entry]) -> Plan {
  require entries.size == @size()
  claim result.cluster == @cluster and result.period == @period + 1 and result.start == @end()

  claim @hands_over_to(result)

  // A leader that failed sits out or rests, unless f others sit out.
  claim every node in @leaders {
    if @has_failed(node, entries) and result.leaders.has(node) {
      sitting_out(result.leaders, @cluster, result.resting) == @cluster.max_faulty()
    }
  }

  // A node that didn't fail leads, unless it's still banned for an earlier failure, or rests.
  claim every node in 0..@cluster.nodes {
    if not @has_failed(node, entries) and @standings[node].banned_until <= result.period {
      result.leaders.has(node) or result.resting.has(node)
    }
  }

  // Nothing else bans a node, and no ban is cut short.
  claim every node, after in result.standings {
    after.banned_until >= @standings[node].banned_until
      and (@has_failed(node, entries) or after.banned_until == @standings[node].banned_until)
  }

  // A failure that brings a node's count to k bans it for 2k periods. They start with the next
  // period, or if the node is sitting out or would be but for a rest, once its last ban is over.
  claim every node, after in result.standings {
    spec before = @standings[node]
    spec added = Int(is_upheld_against(self, node, entries)) + Int(@was_closed(node, entries))
    spec length = range_list(before.failures + 1, after.failures + 1).sum(k => 2 * k)
    spec starts = if @leaders.has(node)
        or (@resting.has(node) and not @would_sit_out_on_rota(node)) {
      result.period
    } else {
      max(result.period, before.banned_until)
    }

    if added > 0 {
      after.failures == before.failures + added
        and after.banned_until == max(before.banned_until, starts + length)
    }
  }

  // Otherwise its count stays as it is, unless it has earned forgiveness.
  claim @credits_service(entries, result)

  period = @period + 1
  standings = List.filled_by(@cluster.nodes, node => @standing_after(node, entries))

  resting = choose_resting(@cluster, period)
  leaders = choose_leaders(@cluster, resting, standings, period)
  owners = List.filled_by(@owners.size, bucket => {
    choose_owner(@cluster, leaders, bucket, period, @owners[bucket])
  })

  Plan { cluster: @cluster, period, start: @end(), standings, resting, leaders, owners }
}

// A node gets one failure for a complaint that's upheld, and one for its closed positions.
fn Plan.standing_after(self, node: NodeId, entries: [Entry]) -> Standing {
  var standing = @standings[node]
  upheld = upheld_against(self, node, entries)
  if upheld is some(found) { standing.judged_until = found.complaint.period + 1 }

  new_failures = Int(upheld is not none) + Int(@was_closed(node, entries))
  if new_failures > 0 { standing.ban(new_failures, @next_ban_starts(node)) }
  if new_failures == 0 and @leaders.has(node) {
    standing.credit_service(@cluster)
  } else {
    standing.streak = 0
  }

  standing
}

// Whether one of the node's positions was closed as empty, given the period's entries.
pub fn Plan.was_closed(self, node: Int, entries: [Entry]) -> Bool {
  claim result
    == any at, entry in entries { entry is :empty and @leaders[at % @leaders.size] == node }

  for at, entry in entries {
    if entry is :empty and @leaders[at % @leaders.size] == node { return true }
  }

  false
}

spec fn Plan.has_failed(self, node: NodeId, entries: [Entry]) -> Bool {
  @was_closed(node, entries) or is_upheld_against(self, node, entries)
}
