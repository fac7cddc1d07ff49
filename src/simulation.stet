// Runs a cluster on the simulated network until every honest node has registered every filing.
import random
import ./cluster { Cluster, NodeId, Tick }
import ./filings { FilingId }
import ./ledger { Ledger }
import ./members { Fault, Member }
import ./network { Conditions, Delivery, Network }
import ./node { Node, Outgoing }
import ./votes
import ./workload { Submission, Workload }

pub data Scenario {
  cluster: Cluster = Cluster {},
  workload: Workload = Workload {},
  conditions: Conditions = Conditions {},
  faults: Map<NodeId, Fault> = Map(),
  seed: Int = 1,
  max_ticks: Tick = 1_000_000,
}

pub data Outcome {
  honest: List<Node>,
  submissions: List<Submission>,
  registered_at: Map<FilingId, Tick>,  // when the first honest node registered it
  is_complete: Bool,                   // whether they all registered every filing in time
  ticks: Tick,
  messages: Size,
  lost_messages: Size,
}

// The nodes stop at slightly different points. This is the ledger of the one that got furthest.
pub fn Outcome.longest_ledger(self) -> read Ledger {
  (@honest.max_by(node => node.ledger.log.size) else panic("most nodes are honest")).ledger
}

// Whether the honest nodes have the same log, plans and register, as far as each has got.
pub fn Outcome.is_unanimous(self) -> Bool {
  longest = @longest_ledger()
  @honest.all(node => {
    begins_with(longest.log, node.ledger.log)
      and begins_with(longest.plans, node.ledger.plans)
      and begins_with(longest.register.records, node.ledger.register.records)
  })
}

fn begins_with<T: Equal>(whole: [T], part: [T]) -> Bool { whole.first_items(part.size) == part }

// The ticks from sending to registering, for each filing that was registered.
pub fn Outcome.waits(self) -> List<Int> {
  @submissions.filter_map(
    submission => (try @registered_at.get(submission.filing.id)) - submission.sent
  )
}

type Simulation {
  members: List<Member>,
  network: Network,
  submissions: List<Submission>,
  submitted: Size = 0,
  registered_at: Map<FilingId, Tick> = Map(),
  now: Tick = 0,
}

pub fn run(scenario: Scenario) -> Outcome {
  var simulation = Simulation(scenario)
  while not simulation.is_complete() and simulation.now < scenario.max_ticks { simulation.step() }
  simulation.outcome()
}

fn Simulation.new(scenario: Scenario) -> Simulation {
  Simulation {
    members: List.filled_by(scenario.cluster.nodes, id => {
      Member(votes.issue_key(id), scenario.cluster, scenario.faults.get(id))
    }),
    network: Network(scenario.conditions, random.new(scenario.seed)),
    submissions: scenario.workload.submissions(scenario.seed),
  }
}

fn Simulation.outcome(take self) -> Outcome {
  Outcome {
    is_complete: @is_complete(),
    ticks: @now,
    messages: @network.sent,
    lost_messages: @network.lost,
    honest: @members.filter_map(member => if member.fault is none { member.node } else { none }),
    submissions: @submissions,
    registered_at: @registered_at,
  }
}

fn Simulation.is_complete(self) -> Bool {
  @members.all(member => {
    member.fault is not none or member.node.ledger.register.records.size == @submissions.size
  })
}

fn Simulation.step(edit self) {
  @submit_due_filings()
  for delivery in @network.take_arrivals(@now) { @deliver(delivery) }
  for id in 0..@members.size {
    for outgoing in @members[id].tick(@now) { @send(id, outgoing) }
    if @members[id].fault is none { @note_registrations(id) }
  }

  @now += 1
}

fn Simulation.deliver(edit self, delivery: Delivery) {
  match delivery.packet {
    :message(from, message) => @members[delivery.to].receive(@now, from, message.value)
    :filing(filing) => _ = @members[delivery.to].submit(filing)
  }
}

// A sender can't know whom to trust, so it sends its filing to every node.
fn Simulation.submit_due_filings(edit self) {
  while @submissions.get(@submitted) is some(submission) and submission.sent <= @now {
    for to in 0..@members.size { @network.submit(@now, to, submission.filing) }
    @submitted += 1
  }
}

fn Simulation.send(edit self, from: NodeId, outgoing: Outgoing) {
  message = Frozen.of(outgoing.message)
  for to in 0..@members.size {
    if outgoing.is_for(to) { @network.send(@now, from, to, message) }
  }
}

// Honest registers are prefixes of each other, so only the end of the longest can be news.
fn Simulation.note_registrations(edit self, id: NodeId) {
  records = @members[id].node.ledger.register.records
  for at in @registered_at.size..records.size { @registered_at[records[at].filing.id] = @now }
}
