// Dishonest nodes plot to stall a cluster whose network is good. A leader that keeps the others
// waiting has to sit out, and no honest one may. src/plots/ has the plotters' tactics, the harness
// that runs a plot, and the checks that follow it.
import random
import ./cluster { Cluster, NodeId, Share }
import ./plans { Plan }
import ./plots/checks { expect_only_stallers_sit_out }
import ./plots/harness { Pace, Plot }
import ./plots/tactics { Conduct, Tactic, obedient, straight, withholding_commits }
import ./samples { DrawnRest, RestLimits, allowed_rests, rest, with_rests }

type FewNodes = Int where 4 <= it <= 7
type FewTurns = Int where 1 <= it <= 2
type ShortDelay = Int where 1 <= it <= 5
type ShortLull = Int where 0 <= it <= 2
type Nodes = Int where 4 <= it <= 16
type Delay = Int where 1 <= it <= 25
type Remainder = Int where 0 <= it < 12
type TurnInterval = Int where 1 <= it <= 100
type LongDelay = Int where 100 <= it <= 400
type LongRest = Int where 200 <= it <= 400

fn any_f_nodes(cluster: Cluster, seed: Int) -> List<NodeId> {
  var rng = random.new(seed)
  rng.sample(Plan.first(cluster).leaders, cluster.max_faulty())
}

// Tests of drawn plots.

test "whatever the plot, a leader that keeps the others waiting sits out, and no honest one does" (
  nodes: FewNodes,
  turns: FewTurns,
  max_delay: ShortDelay,
  first: u8,
  conduct: Conduct,
  seed: u32,
) {
  set_time_limit(120s)
  cluster = Cluster { nodes, turns }
  plotters = List.filled_by(cluster.max_faulty(), at => NodeId((Int(first) + at) % nodes))
  expect_only_stallers_sit_out(Plot { cluster, plotters, conduct, max_delay, seed })
}

test "only stallers sit out, though the plotters also send whatever they can forge" (
  nodes: FewNodes,
  turns: FewTurns,
  pace: Pace,
  conduct: Conduct,
  seed: u32,
) {
  set_time_limit(120s)
  cluster = Cluster { nodes, turns }
  expect_only_stallers_sit_out(Plot {
    cluster,
    plotters: any_f_nodes(cluster, seed),
    conduct,
    max_delay: 5,
    pace,
    are_vandals: true,
    seed,
  })
}

// The timeout is always one of the shortest that README.md allows for the network.
test "only stallers sit out, whatever the cluster and its timings, with the network at its limit" (
  nodes: Nodes,
  turns: Share,
  turn_interval: TurnInterval,
  max_delay: Delay,
  remainder: Remainder,
  pace: Pace,
  conduct: Conduct,
  seed: u32,
) {
  set_time_limit(120s)

  // Only the small clusters get many turns, since a period's work grows with nodes cubed.
  cluster = Cluster {
    nodes,
    turns: min(turns, max(1024 / nodes.pow(3), 2)),
    turn_interval,
    timeout: 12 * max_delay + remainder,
  }

  plotters = any_f_nodes(cluster, seed)
  expect_only_stallers_sit_out(Plot {
    cluster,
    plotters,
    conduct,
    max_delay,
    pace,
    periods: 6,
    seed,
  })
}

test "only stallers sit out while up to f nodes rest" (
  nodes: FewNodes,
  turns: FewTurns,
  pace: Pace,
  conduct: Conduct,
  drawn: [DrawnRest; 6],
  seed: u32,
) {
  set_time_limit(120s)
  rests = allowed_rests(drawn, RestLimits { nodes, latest_start: 7, longest: 10 })
  cluster = with_rests(Cluster { nodes, turns }, rests)
  plotters = any_f_nodes(Cluster { nodes }, seed)
  expect_only_stallers_sit_out(Plot { cluster, plotters, conduct, max_delay: 5, pace, seed })
}

// With a turn interval of 1, many periods can pass while word of a stall is on its way.
test "stallers sit out while f nodes rest and honest ones are banned, however short the periods" (
  nodes: FewNodes,
  turns: FewTurns,
  turn_interval: ShortDelay,
  max_delay: Delay,
  pace: Pace,
  lull: ShortLull,
  conduct: Conduct,
  seed: u32,
) {
  set_time_limit(120s)
  cluster = Cluster { nodes, turns, turn_interval, timeout: 12 * max_delay }
  f = cluster.max_faulty()
  var rng = random.new(seed), order = copy Plan.first(cluster).leaders
  rng.shuffle(edit order)
  resting = order[f..2 * f]
  expect_only_stallers_sit_out(Plot {
    cluster: with_rests(cluster, resting.map(node => rest(node, 9, 30))),
    plotters: order[..f],
    conduct,
    lull,
    begins_in: 9,
    unlucky: order[2 * f..][..1 + rng.below(f)],
    max_delay,
    pace,
    remote: if rng.below(2) == 0 { resting } else { [] },
    periods: 20,
    seed,
  })
}

// The plotters can help the near nodes to leave the others behind, and then leave them to depend on
// those nodes' votes. So a node has to keep up all through its rest, and not just by the end.
test "only stallers sit out, however far the others could get ahead of the nodes that rest" (
  nodes: FewNodes,
  turns: FewTurns,
  turn_interval: ShortDelay,
  max_delay: LongDelay,
  pace: Pace,
  length: LongRest,
  lead: Remainder,
  conduct: Conduct,
  seed: u32,
) {
  set_time_limit(120s)
  cluster = Cluster { nodes, turns, turn_interval, timeout: 12 * max_delay }
  remote = List.filled_by(cluster.max_faulty(), at => NodeId(1 + at))
  until = 2 + length
  expect_only_stallers_sit_out(Plot {
    cluster: with_rests(cluster, remote.map(node => rest(node, 2, until))),
    plotters: any_f_nodes(cluster, seed),
    conduct,
    lull: until - lead,
    max_delay,
    pace,
    remote,
    periods: until + 4,
    seed,
  })
}

// Tests of plots to stall without sitting out.

test "a leader sits out if it has its batch prepared, but keeps it from being committed" {
  var as_leader = straight
  as_leader.propose[1] = :withheld
  as_leader.prepare[2] = :withheld
  as_leader.prepare[3] = :withheld
  plot = Plot {
    cluster: Cluster { turns: 1 },
    plotters: [0],
    conduct: Conduct { as_leader, as_voter: straight },
    max_delay: 1,
  }

  expect plot.run()[0].plans[..3].map(plan => plan.leaders.has(0)) == [true, true, false]
  expect_only_stallers_sit_out(plot)
}

test "a leader that keeps f leaders and a resting node waiting sits out" {
  var as_leader = straight
  as_leader.propose[0] = :late(46)
  as_leader.propose[1] = :late(50)
  plot = Plot {
    cluster: with_rests(Cluster { turns: 1 }, [rest(0, 0, 2)]),
    plotters: [2],
    conduct: Conduct { as_leader, as_voter: straight },
    max_delay: 5,
    pace: :uneven,
    seed: 14,
  }

  diaries = plot.run()
  expect diaries.filter(diary => diary.held_up_by(0) == 2).map(diary => diary.node) == [0, 1]
  expect diaries[0].plans.any(plan => plan.standings[2].failures > 0)
  expect_only_stallers_sit_out(plot)
}

// Node 6 is unlucky four times, and so sits out periods 16 to 23. That leaves only two honest
// leaders.
test "leaders that keep everyone waiting sit out, though two nodes rest and an honest one sits out" {
  var tactic = withholding_commits
  for to in [0, 1] {
    tactic.propose[to] = :withheld
    tactic.prepare[to] = :withheld
  }

  diaries = Plot {
    cluster: with_rests(Cluster { nodes: 7 }, [rest(0, 16, 30), rest(1, 16, 30)]),
    plotters: [2, 3],
    conduct: Conduct { as_leader: tactic, as_voter: tactic },
    begins_in: 16,
    unlucky: [6],
    max_delay: 5,
    periods: 20,
  }.run()

  plans = diaries[0].plans
  expect plans[16].leaders == [2, 3, 4, 5] and plans[17].leaders == [2, 3, 4, 5]
  expect diaries.all(diary => diary.held_up_by(16) == 2)
  expect plans[18].standings[2].failures == 1 and plans[18].standings[3].failures == 1

  // With node 6, that makes f that sit out.
  expect plans[18].leaders == [3, 4, 5]
}

// Tests of plots and slow links that could make an honest leader sit out.

// Node 1 may then decide without having voted to commit, which leaves the others a vote short.
test "a plotter can't bench an honest leader by helping just one node to decide" {
  var as_voter = withholding_commits
  as_voter.prepare[1] = :withheld
  as_voter.commit[1] = :prompt
  plot = Plot {
    cluster: Cluster {},
    plotters: [0],
    conduct: Conduct { as_leader: Tactic { ..straight, propose: [:withheld; 7] }, as_voter },
    max_delay: 5,
    seed: u32(each(0..50)),
  }

  expect_only_stallers_sit_out(plot)
}

// This is the worst that's known for an honest leader. Node 3 lets only node 2 finish a period, so
// node 0 begins the next one late, and then it lets only node 1 decide node 0's position. Each of
// those is made up for by a report of progress and its answer, and both fit in node 2's timeout.
test "a plotter can't bench an honest leader by making it start late as well" (seed: u32) {
  set_time_limit(120s)
  var rng = random.new(seed)
  var as_leader = withholding_commits
  var as_voter = copy as_leader
  as_leader.propose[0] = :withheld
  as_leader.prepare[0] = :withheld
  as_leader.commit[2] = :late(rng.below(30))
  as_voter.prepare[1] = :withheld
  as_voter.commit[1] = :prompt
  plot = Plot {
    cluster: Cluster { turns: 1, turn_interval: 1 + rng.below(20) },
    plotters: [3],
    conduct: Conduct { as_leader, as_voter },
    max_delay: 5,
    pace: :racing,
    periods: 50,
    seed,
  }

  expect_only_stallers_sit_out(plot)
}

// Node 3 hurries the others a few periods ahead of node 1, which so hears a proposal long before it
// can use it. Then it lets only node 1 decide, and without having voted.
fn ambush(seed: u32) -> Plot {
  var rng = random.new(seed)
  var tactic = withholding_commits
  tactic.prepare[0] = :late(20 + rng.below(10))
  tactic.prepare[2] = tactic.prepare[0]
  tactic.prepare[1] = :withheld
  tactic.commit[1] = :late(35 + rng.below(10))
  Plot {
    cluster: with_rests(Cluster { turns: 1, turn_interval: 1 + rng.below(5), timeout: 600 }, [
      rest(1, 0, 100),
    ]),
    plotters: [3],
    conduct: Conduct { as_leader: tactic, as_voter: tactic },
    lull: 3,
    max_delay: 50,
    pace: :racing,
    remote: [1],
    periods: 60,
    seed,
  }
}

test "a plotter can't bench an honest leader by leaving a resting node behind" (seed: u32) {
  set_time_limit(120s)
  expect_only_stallers_sit_out(ambush(seed))
}

test "leaving a resting node behind benches no honest leader, even with timings known to be bad" {
  expect_only_stallers_sit_out(ambush(36))
}

// While it leads, the others keep to its pace. While it rests, they don't.
test "an honest node with slow links doesn't fail on its return from a long rest" {
  plot = Plot {
    cluster: with_rests(Cluster { timeout: 12_000 }, [rest(1, 2, each(300, 1000))]),
    plotters: [],
    conduct: obedient,
    max_delay: 1000,
    remote: [1],
  }

  expect_only_stallers_sit_out(Plot { ..plot, periods: plot.cluster.rests.value[0].until + 20 })
}
