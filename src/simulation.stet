// Runs a cluster on the simulated network until every honest node has registered every filing.
import random
import ./cluster { Cluster, NodeId, Tick }
import ./filings { FilingId }
import ./network { Conditions, Network }
import ./node { Node }
import ./votes
import ./workload { Submission, Workload }

pub data Scenario {
  cluster: Cluster = Cluster {},
  workload: Workload = Workload {},
  conditions: Conditions = Conditions {},
  seed: Int = 1,
  max_ticks: Tick = 1_000_000,
}

pub data Outcome {
  honest: List<Node>,
  submissions: List<Submission>,
  registered_at: Map<FilingId, Tick>,  // when the first honest node registered it
  is_complete: Bool,                   // whether they all registered every filing in time
  ticks: Tick,
  messages: Size,
  lost_messages: Size,
}

type Simulation {
  nodes: List<Node>,
  network: Network,
  submissions: List<Submission>,
  submitted: Size = 0,
  registered_at: Map<FilingId, Tick> = Map(),
  now: Tick = 0,
}

pub fn run(scenario: Scenario) -> Outcome {
  cluster = scenario.cluster
  var simulation = Simulation {
    nodes: List.filled_by(cluster.nodes, id => Node(votes.issue_key(id), cluster)),
    network: Network(scenario.conditions, random.new(scenario.seed)),
    submissions: scenario.workload.submissions(scenario.seed),
  }

  while not simulation.is_complete() and simulation.now < scenario.max_ticks { simulation.step() }

  Outcome {
    is_complete: simulation.is_complete(),
    ticks: simulation.now,
    messages: simulation.network.sent,
    lost_messages: simulation.network.lost,
    honest: simulation.nodes,
    submissions: simulation.submissions,
    registered_at: simulation.registered_at,
  }
}

fn Simulation.is_complete(self) -> Bool {
  @nodes.all(node => node.ledger.register.records.size == @submissions.size)
}

fn Simulation.step(edit self) {
  @submit_due_filings()
  for delivery in @network.take_arrivals(@now) {
    match delivery.packet {
      :message(from, message) => @nodes[delivery.to].receive(@now, from, message.value)
      :filing(filing) => @nodes[delivery.to].submit(filing)
    }
  }

  for id in 0..@nodes.size {
    @nodes[id].tick(@now)
    @send_outbox(id)
    @note_registrations(id)
  }

  @now += 1
}

// A sender can't know whom to trust, so it sends its filing to every node.
fn Simulation.submit_due_filings(edit self) {
  while @submissions.get(@submitted) is some(submission) and submission.sent <= @now {
    for to in 0..@nodes.size { @network.submit(@now, to, submission.filing) }
    @submitted += 1
  }
}

fn Simulation.send_outbox(edit self, from: NodeId) {
  for outgoing in @nodes[from].take_outbox() {
    message = Frozen.of(outgoing.message)
    for to in 0..@nodes.size {
      if outgoing.to is none or outgoing.to == to { @network.send(@now, from, to, message) }
    }
  }
}

// Honest registers are prefixes of each other, so only the end of the longest can be news.
fn Simulation.note_registrations(edit self, id: NodeId) {
  records = @nodes[id].ledger.register.records
  for at in @registered_at.size..records.size { @registered_at[records[at].filing.id] = @now }
}
