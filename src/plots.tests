// Dishonest nodes plot to stall a cluster whose network is good. These tests go by the clock, and
// not by what the nodes say, to tell who kept the others waiting.
import random
import ./cluster { Cluster, NodeId, Tick }
import ./entries { Batch, Proposal }
import ./members { Fault, Member }
import ./messages { Message, Stall, Step }
import ./network { Conditions, Network }
import ./plans { Plan }
import ./samples { filing }
import ./votes { Vote }

type Nodes = Int where 4 <= it <= 7
type Turns = Int where 1 <= it <= 2
type Delay = Int where 1 <= it <= 5  // up to a twelfth of the timeout
type Lag = Int where 0 <= it <= 90   // up to half as long again as the timeout

type Timing = prompt | late(Lag) | withheld

// When a plotter sends each kind of message, by the node that it's for.
data Tactic { propose: [Timing; 7], prepare: [Timing; 7], commit: [Timing; 7], other: [Timing; 7] }

// The plotters are f nodes in a row, counting from `first`.
data Plot {
  nodes: Nodes,
  turns: Turns,
  max_delay: Delay,
  first: u8,
  is_two_faced: Bool,
  as_leader: Tactic,
  as_voter: Tactic,
  seed: u32,
}

// An honest node's plans, and the tick at which it committed each position.
data Diary { plans: List<Plan> = [], committed_at: List<Tick> = [] }

const periods = 10

fn Plot.cluster(self) -> Cluster { Cluster { nodes: @nodes, turns: @turns } }

fn Plot.includes(self, node: NodeId) -> Bool {
  (node - Int(@first)).floor_mod(@nodes) < @cluster().max_faulty()
}

fn Plot.timing(self, is_leader: Bool, to: NodeId, message: Message) -> Timing {
  tactic = if is_leader { @as_leader } else { @as_voter }
  match message {
    :step(_, :propose(_)) => tactic.propose[to]
    :step(_, :vote(signed)) if signed.vote.phase is :prepare => tactic.prepare[to]
    :step(_, :vote(_)) => tactic.commit[to]
    else => tactic.other[to]
  }
}

// A plotter complains of every honest node in its batches, and votes for them in that form.
fn Plot.slander(self, step: Step) -> Step {
  match step {
    :propose(batch) => :propose(@with_false_complaints(batch))
    :vote(signed) if signed.vote.entry is :batch(batch) => {
      vote = Vote { ..signed.vote, entry: :batch(@with_false_complaints(batch)) }
      :vote(votes.issue_key(signed.signer).sign(vote))
    }
    else => step
  }
}

fn Plot.with_false_complaints(self, batch: Batch) -> Batch {
  var complaints = List<NodeId>()
  for node in 0..@nodes {
    if not @includes(node) { complaints.push(node) }
  }

  Frozen.of(Proposal { filings: batch.filings, complaints })
}

fn Plot.send(
  self,
  edit network: Network,
  now: Tick,
  plotter: Member,
  to: NodeId,
  message: Message,
) {
  from = plotter.node.id()
  var is_leader = false, told = message
  if message is :step(position, step) and position < plotter.node.ledger.plan().end() {
    leader = plotter.node.ledger.plan_at(position).leader_at(position)
    is_leader = leader == from
    if is_leader { told = :step(position, @slander(step)) }

    // It says that every honest leader's position has stalled.
    if not @includes(leader) {
      alarm = Message.step(position, :stalled(Stall { wanted: 1, prepared: none }))
      network.send(now, from, to, Frozen.of(alarm))
    }
  }

  match if @includes(to) { Timing.prompt } else { @timing(is_leader, to, message) } {
    :prompt => network.send(now, from, to, Frozen.of(told))
    :late(lag) => network.send(now + lag, from, to, Frozen.of(told))
    :withheld => {}
  }
}

// Returns the honest nodes' diaries, once each of them has finished enough periods.
fn Plot.run(self) -> List<Diary> {
  var network = Network(Conditions { max_delay: @max_delay }, random.new(@seed))
  var diaries = Map<NodeId, Diary>(), now = 0
  var nodes = List.filled_by(@nodes, id => {
    if not @includes(id) { diaries[id] = Diary {} }
    fault: Fault? = if @includes(id) and @is_two_faced { :equivocate } else { none }
    Member(votes.issue_key(id), @cluster(), fault)
  })

  while diaries.any((_, diary) => diary.plans.size <= periods) {
    expect now < 1000 * periods
    for delivery in network.take_arrivals(now) {
      if delivery.packet is :message(from, message) {
        nodes[delivery.to].receive(now, from, message.value)
      }
    }

    for id, edit member in nodes {
      if now % 3 == 0 { member.submit(filing(now / 3)) }
      for outgoing in member.tick(now) {
        for to in 0..@nodes {
          if not outgoing.is_for(to) { continue }
          if @includes(id) {
            @send(edit network, now, member, to, outgoing.message)
          } else {
            network.send(now, id, to, Frozen.of(outgoing.message))
          }
        }
      }

      if edit diaries.get(id) is some(diary) {
        diary.committed_at.grow_to(member.node.ledger.log.size, now)
        diary.plans.extend(member.node.ledger.plans[diary.plans.size..])
      }
    }

    now += 1
  }

  diaries.values()
}

// The leader of the period's first position for which the node waited out the timeout. A later
// position may only have been waiting for that one.
fn Diary.held_up_by(self, period: Int) -> NodeId? {
  plan = @plans[period]
  began = if period == 0 { 0 } else { @committed_at[plan.start - 1] }
  for at in 0..plan.size() {
    due = began + (at / plan.leaders.size + 1) * plan.cluster.turn_interval
    if @committed_at[plan.start + at] > due + plan.cluster.timeout {
      return plan.leaders[at % plan.leaders.size]
    }
  }

  none
}

fn Plot.expect_only_stallers_sit_out(self) {
  diaries = @run()
  plans = diaries[0].plans[..=periods]
  for diary in diaries { expect diary.plans[..=periods] == plans }

  for node in 0..@nodes {
    if not @includes(node) { expect plans.all(plan => plan.leaders.has(node)) }
    for period in 0..periods - 1 {
      kept_waiting = diaries.count(diary => diary.held_up_by(period) == node)
      if kept_waiting > @cluster().max_faulty() { expect not plans[period + 2].leaders.has(node) }
    }
  }
}

test "whatever the plot, a leader that keeps the others waiting sits out, and no honest one does" (
  plot: Plot,
) {
  set_time_limit(120s)
  plot.expect_only_stallers_sit_out()
}

const straight = Tactic {
  propose: [:prompt; 7],
  prepare: [:prompt; 7],
  commit: [:prompt; 7],
  other: [:prompt; 7],
}

test "a leader sits out if it has its batch prepared, but keeps it from being committed" {
  var as_leader = straight
  as_leader.propose[1] = :withheld
  as_leader.prepare[2] = :withheld
  as_leader.prepare[3] = :withheld
  plot = Plot {
    nodes: 4,
    turns: 1,
    max_delay: 1,
    first: 0,
    is_two_faced: false,
    as_leader,
    as_voter: straight,
    seed: 0,
  }

  expect plot.run()[0].plans[..3].map(plan => plan.leaders.has(0)) == [true, true, false]
  plot.expect_only_stallers_sit_out()
}

// Node 1 may then decide without having voted to commit, which leaves the others a vote short.
test "a plotter can't bench an honest leader by helping just one node to decide" {
  var as_voter = Tactic { ..straight, commit: [:withheld; 7], other: [:withheld; 7] }
  as_voter.prepare[1] = :withheld
  as_voter.commit[1] = :prompt
  plot = Plot {
    nodes: 4,
    turns: 2,
    max_delay: 5,
    first: 0,
    is_two_faced: false,
    as_leader: Tactic { ..straight, propose: [:withheld; 7] },
    as_voter,
    seed: u32(each(0..50)),
  }

  plot.expect_only_stallers_sit_out()
}
