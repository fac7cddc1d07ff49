// The helpers that all of the tests of plans share, and the tests of what counts as a failure. Each
// part has its own tests, in src/plans/.
import ./cluster { NodeCount, Rest }
import ./petitions { Petition }
import ./samples { complaining_of, entry_of, passing_on, petition_of, rest, with_rests }

fn first_with(rests: [Rest], nodes: NodeCount = 4) -> Plan {
  Plan.first(with_rests(Cluster { nodes }, rests))
}

// Returns the next plan. In this period, the positions of the `closed` leaders are closed as empty,
// the `complainers` complain of the `stalled` node, and the first batch passes on the `petitions`.
fn Plan.after(
  self,
  closed: [Int] = [],
  stalled: NodeId? = none,
  complainers: [Int] = [],
  petitions: [Petition] = [],
) -> Plan {
  @next(List.filled_by(@size(), at => {
    leader = @leader_at(@start + at)
    if closed.has(leader) { return Entry.empty }
    if stalled is some(node) and complainers.has(leader) {
      return complaining_of(node, @period - 1)
    }

    if at == 0 { passing_on(petitions) } else { entry_of([]) }
  }))
}

// Returns the plan after this many periods in which nobody fails.
fn Plan.after_quiet(self, periods: Int) -> Plan {
  var plan = self
  for _ in 0..periods { plan = plan.after() }
  plan
}

// The periods in which the node leads, from this one to the tenth, if nobody fails.
fn Plan.periods_led(self, node: NodeId) -> List<Int> {
  var plan = self, led_in = List<Int>()
  while plan.period < 10 {
    if plan.leaders.has(node) { led_in.push(plan.period) }
    plan = plan.after()
  }

  led_in
}

type SmallCluster = Int where 4 <= it <= 10

type Mishap = nothing | closed(u8) | stalled(u8) | all_closed

// Returns the nodes that fail in this period, and the next plan.
fn Plan.suffer(self, mishap: Mishap) -> (List<Int>, Plan) {
  leaders = @leaders.map(leader => Int(leader))
  failed: List<Int> = match mishap {
    :nothing => []
    :closed(at) => [leaders[Int(at) % leaders.size]]
    :stalled(node) => [Int(node) % @cluster.nodes]
    :all_closed => leaders
  }

  if mishap is :stalled(_) {
    return (failed, @after(stalled: failed[0], complainers: leaders))
  }

  (failed, @after(failed))
}

test "at first every node leads, and they take the positions in turn" {
  plan = Plan.first(Cluster {})
  expect List.filled_by(plan.size(), position => plan.leader_at(position))
    == [0, 1, 2, 3, 0, 1, 2, 3]
  expect plan.turn_at(3) == 0 and plan.turn_at(4) == 1
  expect plan.owners == [0, 1, 2, 3, 0, 1, 2, 3]
}

test "one empty position is a failure" {
  var entries = List.filled(8, entry_of([]))
  entries[5] = :empty
  expect Plan.first(Cluster {}).next(entries).leaders == [0, 2, 3]
}

test "it takes more than f leaders to bench one, however often each complains" {
  plan = Plan.first(Cluster { nodes: 7 })
  expect plan.after(stalled: 2, complainers: [0, 5]) == plan.after()
  expect plan.after(stalled: 2, complainers: [0, 5, 6]).leaders == [0, 1, 3, 4, 5, 6]
  expect plan.after(stalled: 2, complainers: [0, 5, 6]) == plan.after([2])
}

test "a leader's own complaint counts only if it's about the period before" {
  (period, failures) = each((0, 0), (1, 1), (2, 0))
  plan = Plan.first(Cluster {}).after_quiet(2)
  expect plan.next(List.filled(8, complaining_of(2, period))).standings[2].failures == failures
}

test "complaints about one period and an empty position in the next are two failures" {
  entries = [complaining_of(2, -1), complaining_of(2, -1), :empty, entry_of([])]
  expect Plan.first(Cluster { turns: 1 }).next(entries).standings[2]
    == Standing { failures: 2, banned_until: 1 + 2 + 4 }
}

test "a petition takes more than f different nodes of the cluster, whether or not they lead" {
  plan = first_with([rest(0, 0, 9), rest(1, 0, 9)], 7).after([6])
  expect plan.after(petitions: [petition_of(2, 0, [0, 1, 6])])
    == plan.after(stalled: 2, complainers: [3, 4, 5])
  for complainers in [[0, 1, 1], [0, 1, 7]] {
    expect plan.after(petitions: [petition_of(2, 0, complainers)]) == plan.after()
  }

  expect plan.after(petitions: [petition_of(7, 0, [0, 1, 6])]) == plan.after()
}

test "a petition counts from the period after the stall, for as long as a node can lag" {
  (period, failures) = each((1, 0), (2, 1), (9, 1), (10, 0), (11, 0))
  plan = Plan.first(Cluster {}).after_quiet(10)
  expect plan.after(petitions: [petition_of(2, period, [0, 1])]).standings[2].failures == failures
}

test "each stall counts once, however often it's brought up, and the earliest counts first" {
  both = [petition_of(2, 1, [0, 1]), petition_of(2, 0, [0, 3])]
  var plan = Plan.first(Cluster {}).after_quiet(2)
  for failures in [1, 2, 2] {
    plan = plan.after(petitions: both)
    expect plan.standings[2].failures == failures
  }

  complained = Plan.first(Cluster {}).after_quiet(2).after(stalled: 2, complainers: [0, 1])
  expect complained.after(petitions: both).standings[2].failures == 1
}
