// Dishonest nodes plot to stall a cluster whose network is good. These tests go by the clock, and
// not by what the nodes say, to tell who kept the others waiting.
import random
import ./cluster { Cluster, Interval, NodeId, Period, Share, Tick }
import ./complaints { Complaint }
import ./entries { Batch, Proposal }
import ./members { Fault, Member }
import ./messages { Message, Stall, Step }
import ./network { Conditions, Network }
import ./plans { Plan }
import ./samples { DrawnRest, RestLimits, allowed_rests, filing, rest, with_rests }
import ./vandals { Vandals }
import ./votes { Vote }

type Lag = Int where 0 <= it <= 90  // in sixtieths of the timeout

type Timing = prompt | late(Lag) | withheld

// When a plotter sends each kind of message, by the number of the node that it's for, mod 7.
data Tactic { propose: [Timing; 7], prepare: [Timing; 7], commit: [Timing; 7], other: [Timing; 7] }

data Conduct { is_two_faced: Bool = false, as_leader: Tactic, as_voter: Tactic }

// An `uneven` network takes either one tick or as long as it may, and nothing in between.
// A `racing` one is the same, but the only votes that it delays are the prepares for node 1, which
// may then see a position decided before it has voted to commit.
type Pace = random | uneven | racing

data Plot {
  cluster: Cluster,
  plotters: List<NodeId>,
  conduct: Conduct,
  lull: Size = 0,  // the periods before each attack, in which they only hold back from remote nodes
  begins_in: Period = 0,  // Until then the plotters hold nothing back,
  unlucky: List<NodeId> = [],  // and these honest nodes' proposals are lost.
  max_delay: Interval,
  pace: Pace = :random,
  remote: List<NodeId> = [],  // If there are any, the links between the other nodes take one tick.
  are_vandals: Bool = false,  // whether they also send whatever they can forge
  periods: Size = 10,
  seed: u32 = 0,
} where plotters.size <= cluster.max_faulty(), 12 * max_delay <= cluster.timeout

// An honest node's plans, and the tick at which it committed each position.
data Diary { node: NodeId, plans: List<Plan> = [], committed_at: List<Tick> = [] }

fn Plot.includes(self, node: NodeId) -> Bool { @plotters.has(node) }

fn Plot.has_begun(self, member: Member) -> Bool { member.node.ledger.plan().period >= @begins_in }

fn Plot.loses(self, from: Member, message: Message) -> Bool {
  message is :step(_, :propose(_)) and @unlucky.has(from.node.id()) and not @has_begun(from)
}

fn Plot.timing(self, is_leader: Bool, to: NodeId, message: Message) -> Timing {
  tactic = if is_leader { @conduct.as_leader } else { @conduct.as_voter }
  match message {
    :step(_, :propose(_)) => tactic.propose[to % 7]
    :step(_, :vote(signed)) if signed.vote.phase is :prepare => tactic.prepare[to % 7]
    :step(_, :vote(_)) => tactic.commit[to % 7]
    else => tactic.other[to % 7]
  }
}

// A plotter complains of every honest node in its batches, and votes for them in that form.
fn Plot.slander(self, step: Step, plan: Plan) -> Step {
  match step {
    :propose(batch) => :propose(@with_false_complaints(batch, plan))
    :vote(signed) if signed.vote.entry is :batch(batch) => {
      vote = Vote { ..signed.vote, entry: :batch(@with_false_complaints(batch, plan)) }
      :vote(votes.issue_key(signed.signer).sign(vote))
    }
    else => step
  }
}

fn Plot.with_false_complaints(self, batch: Batch, plan: Plan) -> Batch {
  var complaints = List<Complaint>()
  for leader in 0..@cluster.nodes {
    if not @includes(leader) {
      complaints.push(Complaint { leader, period: plan.period - 1 })
    }
  }

  Frozen.of(Proposal { filings: batch.filings, complaints })
}

// The plot's network. It loses nothing, and takes no longer than `max_delay`.
type Wire { network: Network, rng: random.Rng, pace: Pace, hold: Size, remote: List<NodeId> }

fn Wire.new(plot: Plot) -> Wire {
  is_plain = plot.pace is :random and plot.remote.is_empty()
  (max_delay, hold) = if is_plain { (plot.max_delay, 0) } else { (1, plot.max_delay - 1) }
  network = Network(Conditions { max_delay }, random.new(plot.seed))
  Wire { network, rng: random.stream(plot.seed, 1), pace: plot.pace, hold, remote: plot.remote }
}

fn Wire.send(edit self, now: Tick, from: NodeId, to: NodeId, message: Message) {
  held = match message {
    _ if @pace is :random => @rng.below(@hold + 1)
    :step(_, :vote(signed)) if @pace is :racing => if to == 1 and signed.vote.phase is :prepare {
      @hold
    } else {
      0
    }
    else => if @rng.below(4) > 0 { @hold } else { 0 }
  }

  is_slow = from != to and (@remote.is_empty() or @remote.has(from) or @remote.has(to))
  @network.send(if is_slow { now + held } else { now }, from, to, Frozen.of(message))
}

fn Plot.send(self, edit wire: Wire, now: Tick, plotter: Member, to: NodeId, message: Message) {
  from = plotter.node.id()
  var is_leader = false, is_in_lull = false, told = message
  if message is :step(position, step) and position < plotter.node.ledger.plan().end() {
    plan = plotter.node.ledger.plan_at(position)
    leader = plan.leader_at(position)
    is_leader = leader == from
    is_in_lull = plan.period % (@lull + 1) < @lull
    if is_leader { told = :step(position, @slander(step, plan)) }

    // It says that every honest leader's position has stalled.
    if not @includes(leader) {
      alarm = Message.step(position, :stalled(Stall { wanted: 1, prepared: none }))
      wire.send(now, from, to, alarm)
    }
  }

  timing: Timing = if @includes(to) or not @has_begun(plotter) {
    :prompt
  } else if is_in_lull {
    if @remote.has(to) { :withheld } else { :prompt }
  } else {
    @timing(is_leader, to, message)
  }

  match timing {
    :prompt => wire.send(now, from, to, told)
    :late(lag) => wire.send(now + lag * @cluster.timeout / 60, from, to, told)
    :withheld => {}
  }
}

// Returns the honest nodes' diaries, once each of them has finished enough periods.
fn Plot.run(self) -> List<Diary> {
  var wire = Wire(self), vandals = Vandals(@plotters, @seed)
  var diaries = Map<NodeId, Diary>(), now = 0
  var nodes = List.filled_by(@cluster.nodes, id => {
    if not @includes(id) { diaries[id] = Diary { node: id } }
    fault: Fault? = if @includes(id) and @conduct.is_two_faced { :equivocate } else { none }
    Member(votes.issue_key(id), @cluster, fault)
  })

  while diaries.any((_, diary) => diary.plans.size <= @periods) {
    expect now < (@cluster.turns * @cluster.turn_interval + 16 * @cluster.timeout) * @periods
    for delivery in wire.network.take_arrivals(now) {
      if @are_vandals { vandals.overhear(delivery.packet) }
      if delivery.packet is :message(from, message) {
        nodes[delivery.to].receive(now, from, message.value)
      }
    }

    if now % 3 == 0 and @are_vandals { vandals.overhear(:filing(filing(now / 3))) }
    for id, edit member in nodes {
      if now % 3 == 0 { _ = member.submit(filing(now / 3)) }
      for outgoing in member.tick(now) {
        for to in 0..@cluster.nodes {
          if not outgoing.is_for(to) { continue }
          if @includes(id) {
            @send(edit wire, now, member, to, outgoing.message)
          } else if not @loses(member, outgoing.message) {
            wire.send(now, id, to, outgoing.message)
          }
        }
      }

      if edit diaries.get(id) is some(diary) {
        if @are_vandals {
          for (from, message) in vandals.attack(member.node) { wire.send(now, from, id, message) }
        }

        diary.committed_at.grow_to(member.node.ledger.log.size, now)
        diary.plans.extend(member.node.ledger.plans[diary.plans.size..])
      }
    }

    now += 1
  }

  diaries.values()
}

// The leader of the period's first position for which the node waited out the timeout. A later
// position may only have been waiting for that one.
fn Diary.held_up_by(self, period: Int) -> NodeId? {
  plan = @plans[period]
  began = if period == 0 { 0 } else { @committed_at[plan.start - 1] }
  for at in 0..plan.size() {
    due = began + (at / plan.leaders.size + 1) * plan.cluster.turn_interval
    if @committed_at[plan.start + at] > due + plan.patience() {
      return plan.leaders[at % plan.leaders.size]
    }
  }

  none
}

fn Plot.expect_only_stallers_sit_out(self) {
  diaries = @run()
  plans = diaries[0].plans[..=@periods]
  for diary in diaries { expect diary.plans[..=@periods] == plans }

  for node in 0..@cluster.nodes {
    // A plotter's longer ban could hide an honest leader's, so this looks at the failures too.
    if @unlucky.has(node) {
      for period in @begins_in..@periods { expect not fails_in(plans, period, node) }
    } else if not @includes(node) {
      expect plans.all(plan => plan.leaders.has(node) or plan.resting.has(node))
      expect plans.all(plan => plan.standings[node].failures == 0)
    }

    for period in 0..@periods - 1 {
      waiting = diaries.filter_map(diary => if diary.held_up_by(period) == node {
        diary.node
      } else {
        none
      })

      if waiting.size <= @cluster.max_faulty() { continue }

      // The next period's leaders can complain at once. Word from other nodes has to reach them.
      if waiting.count(other => plans[period + 1].leaders.has(other)) > @cluster.max_faulty() {
        expect is_off_duty(plans[period + 2], node)
      }

      last = @first_to_hear_of(period, diaries) else continue
      expect List.filled_by(last + 1 - period, at => period + at).any(later => {
        fails_in(plans, later, node) and is_off_duty(plans[later + 1], node)
      })
    }
  }
}

fn fails_in(plans: [Plan], period: Int, node: NodeId) -> Bool {
  plans[period + 1].standings[node].failures > plans[period].standings[node].failures
}

// Whether the node doesn't lead, or only does because f others sit out.
fn is_off_duty(plan: Plan, node: NodeId) -> Bool {
  not plan.leaders.has(node)
    or plan.leaders.size + plan.resting.size + plan.cluster.max_faulty() == plan.cluster.nodes
}

// The first period to begin once every honest node has finished this one, and has had time to tell
// the others.
fn Plot.first_to_hear_of(self, period: Int, diaries: [Diary]) -> Int? {
  plans = diaries[0].plans[..@periods]
  ended = diaries.map(diary => diary.committed_at[plans[period].end() - 1]).max() else return none
  heard = ended + @cluster.resend_interval() + @max_delay
  plans[period + 1..].first_where(
    plan => diaries.all(diary => diary.committed_at[plan.start - 1] >= heard)
  )?.period
}

type FewNodes = Int where 4 <= it <= 7
type FewTurns = Int where 1 <= it <= 2
type ShortDelay = Int where 1 <= it <= 5
type ShortLull = Int where 0 <= it <= 2

test "whatever the plot, a leader that keeps the others waiting sits out, and no honest one does" (
  nodes: FewNodes,
  turns: FewTurns,
  max_delay: ShortDelay,
  first: u8,
  conduct: Conduct,
  seed: u32,
) {
  set_time_limit(120s)
  cluster = Cluster { nodes, turns }
  plotters = List.filled_by(cluster.max_faulty(), at => NodeId((Int(first) + at) % nodes))
  Plot { cluster, plotters, conduct, max_delay, seed }.expect_only_stallers_sit_out()
}

test "the same goes for plotters that also send whatever they can forge" (
  nodes: FewNodes,
  turns: FewTurns,
  pace: Pace,
  conduct: Conduct,
  seed: u32,
) {
  set_time_limit(120s)
  cluster = Cluster { nodes, turns }
  Plot {
    cluster,
    plotters: any_f_nodes(cluster, seed),
    conduct,
    max_delay: 5,
    pace,
    are_vandals: true,
    seed,
  }.expect_only_stallers_sit_out()
}

test "the same goes while up to f nodes rest" (
  nodes: FewNodes,
  turns: FewTurns,
  pace: Pace,
  conduct: Conduct,
  drawn: [DrawnRest; 6],
  seed: u32,
) {
  set_time_limit(120s)
  rests = allowed_rests(drawn, RestLimits { nodes, latest_start: 7, longest: 10 })
  cluster = with_rests(Cluster { nodes, turns }, rests)
  plotters = any_f_nodes(Cluster { nodes }, seed)
  Plot { cluster, plotters, conduct, max_delay: 5, pace, seed }.expect_only_stallers_sit_out()
}

// With a turn interval of 1, many periods can pass while word of a stall is on its way.
test "the same goes while f nodes rest and honest ones sit out, however short the periods" (
  nodes: FewNodes,
  turns: FewTurns,
  turn_interval: ShortDelay,
  max_delay: Delay,
  pace: Pace,
  lull: ShortLull,
  conduct: Conduct,
  seed: u32,
) {
  set_time_limit(120s)
  cluster = Cluster { nodes, turns, turn_interval, timeout: 12 * max_delay }
  f = cluster.max_faulty()
  var rng = random.new(seed), order = copy Plan.first(cluster).leaders
  rng.shuffle(edit order)
  resting = order[f..2 * f]
  Plot {
    cluster: with_rests(cluster, resting.map(node => rest(node, 9, 30))),
    plotters: order[..f],
    conduct,
    lull,
    begins_in: 9,
    unlucky: order[2 * f..][..1 + rng.below(f)],
    max_delay,
    pace,
    remote: if rng.below(2) == 0 { resting } else { [] },
    periods: 20,
    seed,
  }.expect_only_stallers_sit_out()
}

test "a leader that keeps f leaders and a resting node waiting sits out" {
  var as_leader = straight
  as_leader.propose[0] = :late(46)
  as_leader.propose[1] = :late(50)
  plot = Plot {
    cluster: with_rests(Cluster { turns: 1 }, [rest(0, 0, 2)]),
    plotters: [2],
    conduct: Conduct { as_leader, as_voter: straight },
    max_delay: 5,
    pace: :uneven,
    seed: 14,
  }

  diaries = plot.run()
  expect diaries.filter(diary => diary.held_up_by(0) == 2).map(diary => diary.node) == [0, 1]
  expect diaries[0].plans.any(plan => plan.standings[2].failures > 0)
  plot.expect_only_stallers_sit_out()
}

fn any_f_nodes(cluster: Cluster, seed: Int) -> List<NodeId> {
  var rng = random.new(seed)
  rng.sample(Plan.first(cluster).leaders, cluster.max_faulty())
}

type Nodes = Int where 4 <= it <= 16
type Delay = Int where 1 <= it <= 25
type Remainder = Int where 0 <= it < 12
type TurnInterval = Int where 1 <= it <= 100

// The timeout is always one of the shortest that README.md allows for the network.
test "the same goes for other clusters, timeouts and turns, with the network at its limit" (
  nodes: Nodes,
  turns: Share,
  turn_interval: TurnInterval,
  max_delay: Delay,
  remainder: Remainder,
  pace: Pace,
  conduct: Conduct,
  seed: u32,
) {
  set_time_limit(120s)

  // Only the small clusters get many turns, since a period's work grows with nodes cubed.
  cluster = Cluster {
    nodes,
    turns: min(turns, max(1024 / nodes.pow(3), 2)),
    turn_interval,
    timeout: 12 * max_delay + remainder,
  }

  plotters = any_f_nodes(cluster, seed)
  Plot {
    cluster,
    plotters,
    conduct,
    max_delay,
    pace,
    periods: 6,
    seed,
  }.expect_only_stallers_sit_out()
}

const straight = Tactic {
  propose: [:prompt; 7],
  prepare: [:prompt; 7],
  commit: [:prompt; 7],
  other: [:prompt; 7],
}

test "a leader sits out if it has its batch prepared, but keeps it from being committed" {
  var as_leader = straight
  as_leader.propose[1] = :withheld
  as_leader.prepare[2] = :withheld
  as_leader.prepare[3] = :withheld
  plot = Plot {
    cluster: Cluster { turns: 1 },
    plotters: [0],
    conduct: Conduct { as_leader, as_voter: straight },
    max_delay: 1,
  }

  expect plot.run()[0].plans[..3].map(plan => plan.leaders.has(0)) == [true, true, false]
  plot.expect_only_stallers_sit_out()
}

// Node 1 may then decide without having voted to commit, which leaves the others a vote short.
test "a plotter can't bench an honest leader by helping just one node to decide" {
  var as_voter = Tactic { ..straight, commit: [:withheld; 7], other: [:withheld; 7] }
  as_voter.prepare[1] = :withheld
  as_voter.commit[1] = :prompt
  plot = Plot {
    cluster: Cluster {},
    plotters: [0],
    conduct: Conduct { as_leader: Tactic { ..straight, propose: [:withheld; 7] }, as_voter },
    max_delay: 5,
    seed: u32(each(0..50)),
  }

  plot.expect_only_stallers_sit_out()
}

// This is the worst that's known for an honest leader. Node 3 lets only node 2 finish a period, so
// node 0 begins the next one late, and then it lets only node 1 decide node 0's position. Each of
// those is made up for by a report of progress and its answer, and both fit in node 2's timeout.
test "a plotter can't bench an honest leader by making it start late as well" (seed: u32) {
  set_time_limit(120s)
  var rng = random.new(seed)
  var as_leader = Tactic { ..straight, commit: [:withheld; 7], other: [:withheld; 7] }
  var as_voter = copy as_leader
  as_leader.propose[0] = :withheld
  as_leader.prepare[0] = :withheld
  as_leader.commit[2] = :late(rng.below(30))
  as_voter.prepare[1] = :withheld
  as_voter.commit[1] = :prompt
  plot = Plot {
    cluster: Cluster { turns: 1, turn_interval: 1 + rng.below(20) },
    plotters: [3],
    conduct: Conduct { as_leader, as_voter },
    max_delay: 5,
    pace: :racing,
    periods: 50,
    seed,
  }

  plot.expect_only_stallers_sit_out()
}

const obedient = Conduct { as_leader: straight, as_voter: straight }

// While it leads, the others keep to its pace. While it rests, they don't.
test "an honest node with slow links doesn't fail on its return from a long rest" {
  plot = Plot {
    cluster: with_rests(Cluster { timeout: 12_000 }, [rest(1, 2, each(300, 1000))]),
    plotters: [],
    conduct: obedient,
    max_delay: 1000,
    remote: [1],
  }

  Plot { ..plot, periods: plot.cluster.rests.value[0].until + 20 }.expect_only_stallers_sit_out()
}

type LongDelay = Int where 100 <= it <= 400
type LongRest = Int where 200 <= it <= 400

// The plotters can help the near nodes to leave the others behind, and then leave them to depend on
// those nodes' votes. So a node has to keep up all through its rest, and not just by the end.
test "the same goes however far the others could get ahead of the nodes that rest" (
  nodes: FewNodes,
  turns: FewTurns,
  turn_interval: ShortDelay,
  max_delay: LongDelay,
  pace: Pace,
  length: LongRest,
  lead: Remainder,
  conduct: Conduct,
  seed: u32,
) {
  set_time_limit(120s)
  cluster = Cluster { nodes, turns, turn_interval, timeout: 12 * max_delay }
  remote = List.filled_by(cluster.max_faulty(), at => NodeId(1 + at))
  until = 2 + length
  Plot {
    cluster: with_rests(cluster, remote.map(node => rest(node, 2, until))),
    plotters: any_f_nodes(cluster, seed),
    conduct,
    lull: until - lead,
    max_delay,
    pace,
    remote,
    periods: until + 4,
    seed,
  }.expect_only_stallers_sit_out()
}

// Node 3 hurries the others a few periods ahead of node 1, which so hears a proposal long before it
// can use it. Then it lets only node 1 decide, and without having voted.
fn ambush(seed: u32) -> Plot {
  var rng = random.new(seed)
  var tactic = Tactic { ..straight, commit: [:withheld; 7], other: [:withheld; 7] }
  tactic.prepare[0] = :late(20 + rng.below(10))
  tactic.prepare[2] = tactic.prepare[0]
  tactic.prepare[1] = :withheld
  tactic.commit[1] = :late(35 + rng.below(10))
  Plot {
    cluster: with_rests(Cluster { turns: 1, turn_interval: 1 + rng.below(5), timeout: 600 }, [
      rest(1, 0, 100),
    ]),
    plotters: [3],
    conduct: Conduct { as_leader: tactic, as_voter: tactic },
    lull: 3,
    max_delay: 50,
    pace: :racing,
    remote: [1],
    periods: 60,
    seed,
  }
}

test "a plotter can't bench an honest leader by leaving a resting node behind" (seed: u32) {
  set_time_limit(120s)
  ambush(seed).expect_only_stallers_sit_out()
}

test "nor with timings that are known to be bad" { ambush(36).expect_only_stallers_sit_out() }

// Node 6 is unlucky four times, and so sits out periods 16 to 23. That leaves only two honest
// leaders.
test "leaders that keep everyone waiting sit out, though two nodes rest and an honest one sits out" {
  var tactic = Tactic { ..straight, commit: [:withheld; 7], other: [:withheld; 7] }
  for to in [0, 1] {
    tactic.propose[to] = :withheld
    tactic.prepare[to] = :withheld
  }

  diaries = Plot {
    cluster: with_rests(Cluster { nodes: 7 }, [rest(0, 16, 30), rest(1, 16, 30)]),
    plotters: [2, 3],
    conduct: Conduct { as_leader: tactic, as_voter: tactic },
    begins_in: 16,
    unlucky: [6],
    max_delay: 5,
    periods: 20,
  }.run()

  plans = diaries[0].plans
  expect plans[16].leaders == [2, 3, 4, 5] and plans[17].leaders == [2, 3, 4, 5]
  expect diaries.all(diary => diary.held_up_by(16) == 2)
  expect plans[18].standings[2].failures == 1 and plans[18].standings[3].failures == 1

  // With node 6, that makes f that sit out.
  expect plans[18].leaders == [3, 4, 5]
}
