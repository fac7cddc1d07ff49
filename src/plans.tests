import ./cluster { NodeCount, Rest }
import ./samples {
  DrawnRest, RestLimits, rest, allowed_rests, complaining_of, entry_of, nodes_due, passing_on,
  petition_of, with_rests,
}
import ./petitions { Petition }

// Returns the next plan. In this period, the positions of the `closed` leaders are closed as empty,
// the `complainers` complain of the `stalled` node, and the first batch passes on the `petitions`.
fn Plan.after(
  self,
  closed: [Int] = [],
  stalled: NodeId? = none,
  complainers: [Int] = [],
  petitions: [Petition] = [],
) -> Plan {
  @next(List.filled_by(@size(), at => {
    leader = @leader_at(@start + at)
    if closed.has(leader) { return Entry.empty }
    if stalled is some(node) and complainers.has(leader) {
      return complaining_of(node, @period - 1)
    }

    if at == 0 { passing_on(petitions) } else { entry_of([]) }
  }))
}

// Returns the plan after this many periods in which nobody fails.
fn Plan.after_quiet(self, periods: Int) -> Plan {
  var plan = self
  for _ in 0..periods { plan = plan.after() }
  plan
}

test "at first every node leads, and they take the positions in turn" {
  plan = Plan.first(Cluster {})
  expect List.filled_by(plan.size(), position => plan.leader_at(position))
    == [0, 1, 2, 3, 0, 1, 2, 3]
  expect plan.turn_at(3) == 0 and plan.turn_at(4) == 1
  expect plan.owners == [0, 1, 2, 3, 0, 1, 2, 3]
}

test "buckets move on by one node, and a batch with no filings isn't a failure" {
  plan = Plan.first(Cluster {}).after()
  expect plan.leaders == [0, 1, 2, 3] and plan.start == 8
  expect plan.owners == [1, 2, 3, 0, 1, 2, 3, 0]
}

test "a leader that keeps failing sits out for two periods, then four, then six" {
  var plan = Plan.first(Cluster {}), led_in = List<Int>()
  for period in 0..16 {
    if plan.leaders.has(2) { led_in.push(period) }
    plan = plan.after([2])
  }

  expect led_in == [0, 3, 8, 15]
}

test "one empty position is a failure" {
  var entries = List.filled(8, entry_of([]))
  entries[5] = :empty
  expect Plan.first(Cluster {}).next(entries).leaders == [0, 2, 3]
}

test "it takes more than f leaders to bench one, however often each complains" {
  plan = Plan.first(Cluster { nodes: 7 })
  expect plan.after(stalled: 2, complainers: [0, 5]) == plan.after()
  expect plan.after(stalled: 2, complainers: [0, 5, 6]).leaders == [0, 1, 3, 4, 5, 6]
  expect plan.after(stalled: 2, complainers: [0, 5, 6]) == plan.after([2])
}

test "a leader's own complaint counts only if it's about the period before" {
  (period, failures) = each((0, 0), (1, 1), (2, 0))
  plan = Plan.first(Cluster {}).after_quiet(2)
  expect plan.next(List.filled(8, complaining_of(2, period))).standings[2].failures == failures
}

test "complaints about one period and an empty position in the next are two failures" {
  entries = [complaining_of(2, -1), complaining_of(2, -1), :empty, entry_of([])]
  expect Plan.first(Cluster { turns: 1 }).next(entries).standings[2]
    == Standing { failures: 2, banned_until: 1 + 2 + 4 }
}

test "a leader that always stalls sits out as long for each stall as one that crashes" {
  var plan = Plan.first(Cluster {}), led_in = List<Int>()
  for period in 0..26 {
    if plan.leaders.has(2) { led_in.push(period) }
    plan = plan.after(stalled: 2, complainers: if led_in.has(period - 1) { [0, 1, 3] } else { [] })
  }

  // The gaps are of 2 + 4 periods, and then 6 + 8.
  expect led_in == [0, 1, 8, 9, 24, 25]
}

test "a benched node's buckets are shared out" {
  plan = Plan.first(Cluster { nodes: 7, buckets_per_node: 4 }).after([3])
  expect Set.of([2, 9, 16, 23].map(bucket => plan.owners[bucket])).size == 4
}

test "if every leader fails, only f sit out, and the longest ban comes first" {
  everyone = [0, 1, 2, 3]
  expect Plan.first(Cluster {}).after(everyone).leaders == [1, 2, 3]
  expect Plan.first(Cluster {}).after([2]).after().after().after(everyone).leaders == [0, 1, 3]
}

test "leaders only get longer once more than f of them have failed" {
  var plan = Plan.first(Cluster { nodes: 7 })
  for _ in 0..20 { plan = plan.after([1, 4]) }
  expect plan.patience() == 60
  expect plan.after([0]).patience() == 120
}

test "a node that fails in period 0 is forgiven as period 22 ends, and its next ban is short" {
  last = Plan.first(Cluster {}).after([2]).after_quiet(21)
  expect last.period == 22 and last.standings[2].failures == 1
  expect last.after([2]).standings[2] == Standing { failures: 2, banned_until: 23 + 4 }
  expect last.after().standings[2].failures == 0
  expect last.after().after([2]).standings[2] == Standing { failures: 1, banned_until: 24 + 2 }
}

test "each 20 periods forgive one failure, and the timeout shrinks to where it began" {
  var plan = Plan.first(Cluster {}).after([0, 1, 2, 3]).after([0, 1, 2, 3])
  var changes = List<(Int, Int)>()
  expect plan.patience() == 180
  for _ in 0..100 {
    next = plan.after()
    if next.patience() != plan.patience() { changes.push((next.period, next.patience())) }
    plan = next
  }

  expect changes == [(22, 120), (42, 60)]
  expect plan.standings.all(standing => standing.failures == 0)
}

test "a node that leads in spite of a ban is forgiven too, and its ban runs on" {
  var plan = Plan.first(Cluster {})
  for _ in 0..30 { plan = plan.after([0, 1, 2, 3]) }
  node = plan.leaders.min_by(leader => plan.standings[leader].banned_until) else panic("some lead")
  before = plan.standings[node]
  expect before.banned_until > plan.period + 20
  expect plan.after_quiet(19).standings[node].failures == before.failures
  expect plan.after_quiet(20).standings[node]
    == Standing { ..before, failures: before.failures - 1 }
}

test "a leader that stalls once in 23 periods only ever sits out two, and can't do so more often" {
  (spacing, failures) = each((23, 1), (22, 2))
  var plan = Plan.first(Cluster {})
  for period in 0..=spacing {
    plan = plan.after(if period % spacing == 0 { [2] } else { [] })
  }

  expect plan.standings[2] == Standing { failures, banned_until: plan.period + 2 * failures }
}

test "on more than 20 nodes, forgiveness takes as many periods as there are nodes" {
  (nodes, forgiven_in) = each((19, 22), (20, 22), (21, 23), (23, 25), (100, 102))
  last = Plan.first(Cluster { nodes, turns: 1 }).after([2]).after_quiet(forgiven_in - 1)
  expect last.period == forgiven_in and last.standings[2].failures == 1
  expect last.after().standings[2].failures == 0
}

// This is the log of a network that's only ever slow for the owner of one bucket.
test "failures that go round the nodes, one a period, add up in a cluster of any size" {
  nodes = each(NodeCount(4), 20, 21, 22, 23, 24, 50, 100)
  var plan = Plan.first(Cluster { nodes, turns: 1 })
  for _ in 0..10 * nodes { plan = plan.after([plan.owners[0]]) }
  expect plan.standings.sum(standing => standing.failures) == 10 * nodes
  expect plan.patience() >= 10 * 60
}

type SmallCluster = Int where 4 <= it <= 10

test "whoever fails, every leader has a bucket, and no bucket stays put" (
  nodes: SmallCluster,
  failures: List<List<u8>>,
) {
  var plan = Plan.first(Cluster { nodes, buckets_per_node: 1 })
  for failed in failures {
    next = plan.after(failed.map(node => Int(node) % nodes))
    expect Set.of(next.owners) == Set.of(next.leaders)
    for bucket, owner in next.owners { expect owner != plan.owners[bucket] }
    plan = next
  }
}

type Mishap = nothing | closed(u8) | stalled(u8) | all_closed
type Lull = Int where 0 <= it <= 45

// Returns the nodes that fail in this period, and the next plan.
fn Plan.suffer(self, mishap: Mishap) -> (List<Int>, Plan) {
  leaders = @leaders.map(leader => Int(leader))
  failed: List<Int> = match mishap {
    :nothing => []
    :closed(at) => [leaders[Int(at) % leaders.size]]
    :stalled(node) => [Int(node) % @cluster.nodes]
    :all_closed => leaders
  }

  if mishap is :stalled(_) {
    return (failed, @after(stalled: failed[0], complainers: leaders))
  }

  (failed, @after(failed))
}

test "a count is the failures so far, less one for each 20 periods of service in a row" (
  nodes: SmallCluster,
  story: [(Mishap, Lull); 12],
) {
  var plan = Plan.first(Cluster { nodes, turns: 1 })
  var counts = List.filled(nodes, 0), counting_from = List.filled(nodes, 0)
  for (mishap, lull) in story {
    for at in 0..=lull {
      (failed, next) = plan.suffer(if at == 0 { mishap } else { :nothing })
      for node in 0..nodes {
        if failed.has(node) { counts[node] += 1 }
        if failed.has(node) or not plan.leaders.has(node) { counting_from[node] = next.period }
        if next.period - counting_from[node] == 20 {
          counts[node] = max(counts[node] - 1, 0)
          counting_from[node] = next.period
        }

        expect next.standings[node].banned_until >= plan.standings[node].banned_until
      }

      expect next.standings.map(standing => Int(standing.failures)) == counts
      expect next.patience() == 60 * (1 + counts.sorted().reversed()[(nodes - 1) / 3])
      plan = next
    }
  }
}

fn first_with(rests: [Rest], nodes: NodeCount = 4) -> Plan {
  Plan.first(with_rests(Cluster { nodes }, rests))
}

// The periods in which the node leads, from this one to the tenth, if nobody fails.
fn Plan.periods_led(self, node: NodeId) -> List<Int> {
  var plan = self, led_in = List<Int>()
  while plan.period < 10 {
    if plan.leaders.has(node) { led_in.push(plan.period) }
    plan = plan.after()
  }

  led_in
}

test "a node rests from FROM up to UNTIL, however its rests overlap or are ordered" {
  expect first_with([rest(1, 2, 5)]).periods_led(1) == [0, 1, 5, 6, 7, 8, 9]
  expect first_with([rest(1, 7, 9), rest(1, 0, 3), rest(1, 1, 2), rest(1, 2, 4)]).periods_led(1)
    == [4, 5, 6, 9]
}

test "stand-ins take a resting node's buckets, as for one that sits out, even in period 0" {
  expect first_with([rest(2, 1, 3)]).after().owners == Plan.first(Cluster {}).after([2]).owners
  expect first_with([rest(1, 0, 1)]).owners == [0, 0, 2, 3, 0, 3, 2, 3]
}

test "a ban runs on during a rest, and can outlast it" {
  expect first_with([rest(2, 1, 5)]).after([2]).periods_led(2) == [5, 6, 7, 8, 9]
  expect first_with([rest(2, 1, 2)]).after([2]).periods_led(2) == [3, 4, 5, 6, 7, 8, 9]
}

test "a stall just before a rest earns its whole ban, which follows any other" {
  resting = first_with([rest(2, 5, 6)]).after_quiet(5)
  expect resting.after(stalled: 2, complainers: [0, 1]).periods_led(2) == [8, 9]

  banned = first_with([rest(2, 5, 6)]).after_quiet(4).after(stalled: 2, complainers: [0, 1])
  expect banned.after(stalled: 2, complainers: [0, 1]).standings[2]
    == Standing { failures: 2, banned_until: 5 + 2 + 4, judged_until: 5 }
}

test "a rest starts the count toward forgiveness again" {
  last = first_with([rest(2, 20, 21)]).after([2]).after_quiet(39)
  expect last.period == 40 and last.standings[2].failures == 1
  expect last.after().standings[2].failures == 0
}

test "a leader that fails while another rests sits out, even if that one's ban is longer" {
  plan = first_with([rest(0, 1, 9)]).after([0, 2])
  expect plan.resting == [0] and plan.leaders == [1, 3]
}

test "whoever rests or fails, the rota is kept to, and no bucket stays put or skips a leader" (
  nodes: SmallCluster,
  drawn: [DrawnRest; 8],
  story: [Mishap; 30],
) {
  rests = allowed_rests(drawn, RestLimits { nodes, latest_start: 12, shortest: 0, longest: 24 })
  f = (nodes - 1) / 3
  var plan = first_with(rests, nodes), waited = Map<(Int, Int), Int>()
  for mishap in story {
    expect plan.resting == nodes_due(rests, plan.period)

    var banned = 0
    for node, standing in plan.standings {
      if plan.resting.has(node) { expect not plan.leaders.has(node) }
      if not plan.resting.has(node) and standing.banned_until > plan.period { banned += 1 }

      // A node that goes on leading gets every bucket, at worst a period after its turn is due.
      for bucket, owner in plan.owners {
        waited.increment((node, bucket))
        if owner == node or not plan.leaders.has(node) { waited[(node, bucket)] = 0 }
        expect waited[(node, bucket)] <= nodes
      }
    }

    expect plan.leaders.size == nodes - plan.resting.size - min(banned, f)

    (failed, next) = plan.suffer(mishap)
    for bucket, owner in next.owners {
      expect next.leaders.has(owner) and owner != plan.owners[bucket]
    }

    for node in plan.resting {
      if not failed.has(node) {
        expect next.standings[node] == Standing { ..plan.standings[node], streak: 0 }
      }
    }

    plan = next
  }
}

test "a petition takes more than f different nodes of the cluster, whether or not they lead" {
  plan = first_with([rest(0, 0, 9), rest(1, 0, 9)], 7).after([6])
  expect plan.after(petitions: [petition_of(2, 0, [0, 1, 6])])
    == plan.after(stalled: 2, complainers: [3, 4, 5])
  for complainers in [[0, 1, 1], [0, 1, 7]] {
    expect plan.after(petitions: [petition_of(2, 0, complainers)]) == plan.after()
  }

  expect plan.after(petitions: [petition_of(7, 0, [0, 1, 6])]) == plan.after()
}

test "a petition counts from the period after the stall, for as long as a node can lag" {
  (period, failures) = each((1, 0), (2, 1), (9, 1), (10, 0), (11, 0))
  plan = Plan.first(Cluster {}).after_quiet(10)
  expect plan.after(petitions: [petition_of(2, period, [0, 1])]).standings[2].failures == failures
}

test "each stall counts once, however often it's brought up, and the earliest counts first" {
  both = [petition_of(2, 1, [0, 1]), petition_of(2, 0, [0, 3])]
  var plan = Plan.first(Cluster {}).after_quiet(2)
  for failures in [1, 2, 2] {
    plan = plan.after(petitions: both)
    expect plan.standings[2].failures == failures
  }

  complained = Plan.first(Cluster {}).after_quiet(2).after(stalled: 2, complainers: [0, 1])
  expect complained.after(petitions: both).standings[2].failures == 1
}
