// Runs a cluster in which some nodes plot, and keeps a diary of what each honest node commits.
import random
import ../cluster { Cluster, Interval, NodeId, Period, Tick }
import ../complaints { Complaint }
import ../entries { Batch, Proposal }
import ../members { Fault, Member }
import ../messages { Message, Stall, Step }
import ../network { Conditions, Network }
import ../plans { Plan }
import ../samples { filing }
import ../vandals { Vandals }
import ../votes { Vote }
import ./tactics { Conduct, Timing }

// An `uneven` network takes either one tick or as long as it may, and nothing in between.
// A `racing` one is the same, but the only votes that it delays are the prepares for node 1, which
// may then see a position decided before it has voted to commit.
pub type Pace = random | uneven | racing

pub data Plot {
  cluster: Cluster,
  plotters: List<NodeId>,
  conduct: Conduct,
  lull: Size = 0,  // the periods before each attack, in which they only hold back from remote nodes
  begins_in: Period = 0,  // Until then the plotters hold nothing back,
  unlucky: List<NodeId> = [],  // and these honest nodes' proposals are lost.
  max_delay: Interval,
  pace: Pace = :random,
  remote: List<NodeId> = [],  // If there are any, the links between the other nodes take one tick.
  are_vandals: Bool = false,  // whether they also send whatever they can forge
  periods: Size = 10,
  seed: u32 = 0,
} where plotters.size <= cluster.max_faulty(), 12 * max_delay <= cluster.timeout

// An honest node's plans, and the tick at which it committed each position.
pub data Diary { node: NodeId, plans: List<Plan> = [], committed_at: List<Tick> = [] }

// Returns the honest nodes' diaries, once each of them has finished enough periods.
pub fn Plot.run(self) -> List<Diary> {
  var wire = Wire(self), vandals = Vandals(@plotters, @seed)
  var diaries = Map<NodeId, Diary>(), now = 0
  var nodes = List.filled_by(@cluster.nodes, id => {
    if not @includes(id) { diaries[id] = Diary { node: id } }
    fault: Fault? = if @includes(id) and @conduct.is_two_faced { :equivocate } else { none }
    Member(votes.issue_key(id), @cluster, fault)
  })

  while diaries.any((_, diary) => diary.plans.size <= @periods) {
    expect now < (@cluster.turns * @cluster.turn_interval + 16 * @cluster.timeout) * @periods
    for delivery in wire.network.take_arrivals(now) {
      if @are_vandals { vandals.overhear(delivery.packet) }
      if delivery.packet is :message(from, message) {
        nodes[delivery.to].receive(now, from, message.value)
      }
    }

    if now % 3 == 0 and @are_vandals { vandals.overhear(:filing(filing(now / 3))) }
    for id, edit member in nodes {
      if now % 3 == 0 { _ = member.submit(filing(now / 3)) }
      for outgoing in member.tick(now) {
        for to in 0..@cluster.nodes {
          if not outgoing.is_for(to) { continue }
          if @includes(id) {
            @send(edit wire, now, member, to, outgoing.message)
          } else if not @loses(member, outgoing.message) {
            wire.send(now, id, to, outgoing.message)
          }
        }
      }

      if edit diaries.get(id) is some(diary) {
        if @are_vandals {
          for (from, message) in vandals.attack(member.node) { wire.send(now, from, id, message) }
        }

        diary.committed_at.grow_to(member.node.ledger.log.size, now)
        diary.plans.extend(member.node.ledger.plans[diary.plans.size..])
      }
    }

    now += 1
  }

  diaries.values()
}

// The leader of the period's first position for which the node waited out the timeout. A later
// position may only have been waiting for that one.
pub fn Diary.held_up_by(self, period: Int) -> NodeId? {
  plan = @plans[period]
  began = if period == 0 { 0 } else { @committed_at[plan.start - 1] }
  for at in 0..plan.size() {
    due = began + (at / plan.leaders.size + 1) * plan.cluster.turn_interval
    if @committed_at[plan.start + at] > due + plan.patience() {
      return plan.leaders[at % plan.leaders.size]
    }
  }

  none
}

pub fn Plot.includes(self, node: NodeId) -> Bool { @plotters.has(node) }

fn Plot.has_begun(self, member: Member) -> Bool { member.node.ledger.plan().period >= @begins_in }

fn Plot.loses(self, from: Member, message: Message) -> Bool {
  message is :step(_, :propose(_)) and @unlucky.has(from.node.id()) and not @has_begun(from)
}

fn Plot.send(self, edit wire: Wire, now: Tick, plotter: Member, to: NodeId, message: Message) {
  from = plotter.node.id()
  var is_leader = false, is_in_lull = false, told = message
  if message is :step(position, step) and position < plotter.node.ledger.plan().end() {
    plan = plotter.node.ledger.plan_at(position)
    leader = plan.leader_at(position)
    is_leader = leader == from
    is_in_lull = plan.period % (@lull + 1) < @lull
    if is_leader { told = :step(position, @slander(step, plan)) }

    // It says that every honest leader's position has stalled.
    if not @includes(leader) {
      alarm = Message.step(position, :stalled(Stall { wanted: 1, prepared: none }))
      wire.send(now, from, to, alarm)
    }
  }

  timing: Timing = if @includes(to) or not @has_begun(plotter) {
    :prompt
  } else if is_in_lull {
    if @remote.has(to) { :withheld } else { :prompt }
  } else {
    @conduct.timing(is_leader, to, message)
  }

  match timing {
    :prompt => wire.send(now, from, to, told)
    :late(lag) => wire.send(now + lag * @cluster.timeout / 60, from, to, told)
    :withheld => {}
  }
}

// A plotter complains of every honest node in its batches, and votes for them in that form.
fn Plot.slander(self, step: Step, plan: Plan) -> Step {
  match step {
    :propose(batch) => :propose(@with_false_complaints(batch, plan))
    :vote(signed) if signed.vote.entry is :batch(batch) => {
      vote = Vote { ..signed.vote, entry: :batch(@with_false_complaints(batch, plan)) }
      :vote(votes.issue_key(signed.signer).sign(vote))
    }
    else => step
  }
}

fn Plot.with_false_complaints(self, batch: Batch, plan: Plan) -> Batch {
  var complaints = List<Complaint>()
  for leader in 0..@cluster.nodes {
    if not @includes(leader) {
      complaints.push(Complaint { leader, period: plan.period - 1 })
    }
  }

  Frozen.of(Proposal { filings: batch.filings, complaints })
}

// The plot's network. It loses nothing, and takes no longer than `max_delay`.
type Wire { network: Network, rng: random.Rng, pace: Pace, hold: Size, remote: List<NodeId> }

fn Wire.new(plot: Plot) -> Wire {
  is_plain = plot.pace is :random and plot.remote.is_empty()
  (max_delay, hold) = if is_plain { (plot.max_delay, 0) } else { (1, plot.max_delay - 1) }
  network = Network(Conditions { max_delay }, random.new(plot.seed))
  Wire { network, rng: random.stream(plot.seed, 1), pace: plot.pace, hold, remote: plot.remote }
}

fn Wire.send(edit self, now: Tick, from: NodeId, to: NodeId, message: Message) {
  held = match message {
    _ if @pace is :random => @rng.below(@hold + 1)
    :step(_, :vote(signed)) if @pace is :racing => if to == 1 and signed.vote.phase is :prepare {
      @hold
    } else {
      0
    }
    else => if @rng.below(4) > 0 { @hold } else { 0 }
  }

  is_slow = from != to and (@remote.is_empty() or @remote.has(from) or @remote.has(to))
  @network.send(if is_slow { now + held } else { now }, from, to, Frozen.of(message))
}
