// Runs a cluster on the simulated network until every honest node has registered every filing,
// and every line of an intake has its receipt.
import random
import ./cluster { Cluster, NodeId, Tick }
import ./filings { FilingId }
import ./intake { Intake }
import ./ledger { Ledger }
import ./members { Fault, Member }
import ./network { Conditions, Delivery, Network }
import ./node { Node, Outgoing }
import ./register { Answer }
import ./senders { Receipt, Senders }
import ./votes
import ./workload { Submission, Workload }

pub data Scenario {
  cluster: Cluster = Cluster {},
  workload: Workload = Workload {},
  intake: Intake? = none,  // replaces the workload
  conditions: Conditions = Conditions {},
  faults: Map<NodeId, Fault> = Map(),
  seed: Int = 1,
  max_ticks: Tick = 1_000_000,
}

pub data Outcome {
  honest: List<Node>,
  submissions: List<Submission>,       // one for each filing
  registered_at: Map<FilingId, Tick>,  // when the first honest node registered it
  receipts: List<Receipt?>,            // for each line of the intake
  is_complete: Bool,                   // whether the run ended before its time was up
  ticks: Tick,
  messages: Size,
  lost_messages: Size,
}

// The nodes stop at slightly different points. This is the ledger of the one that got furthest.
pub fn Outcome.longest_ledger(self) -> read Ledger {
  (@honest.max_by(node => node.ledger.log.size) else panic("most nodes are honest")).ledger
}

// Whether the honest nodes have the same log, plans and register, as far as each has got.
pub fn Outcome.is_unanimous(self) -> Bool {
  longest = @longest_ledger()
  @honest.all(node => {
    begins_with(longest.log, node.ledger.log)
      and begins_with(longest.plans, node.ledger.plans)
      and begins_with(longest.register.records, node.ledger.register.records)
  })
}

fn begins_with<T: Equal>(whole: [T], part: [T]) -> Bool { whole.first_items(part.size) == part }

// The ticks from sending to registering, for each filing that was registered.
pub fn Outcome.waits(self) -> List<Int> {
  @submissions.filter_map(
    submission => (try @registered_at.get(submission.filing.id)) - submission.sent
  )
}

type Simulation {
  members: List<Member>,
  network: Network,
  filing_count: Size,
  drawn: List<Submission> = [],
  submitted: Size = 0,       // of those
  senders: Senders? = none,  // of the intake, if there is one
  registered_at: Map<FilingId, Tick> = Map(),
  now: Tick = 0,
}

pub fn run(scenario: Scenario) -> Outcome {
  var simulation = Simulation(scenario)
  while not simulation.is_complete() and simulation.now < scenario.max_ticks { simulation.step() }
  simulation.outcome()
}

fn Simulation.new(scenario: Scenario) -> Simulation {
  members = List.filled_by(scenario.cluster.nodes, id => {
    Member(votes.issue_key(id), scenario.cluster, scenario.faults.get(id))
  })

  network = Network(scenario.conditions, random.new(scenario.seed))
  if scenario.intake is some(intake) {
    filing_count = Set.of(intake.lines.map(line => line.filing.id)).size
    senders = Senders(scenario.cluster, intake.lines, intake.retry)
    return Simulation { members, network, filing_count, senders }
  }

  drawn = scenario.workload.submissions(scenario.seed)
  Simulation { members, network, filing_count: drawn.size, drawn }
}

fn Simulation.outcome(take self) -> Outcome {
  is_complete = @is_complete()
  var honest = List<Node>()
  for member in take @members {
    if member.fault is none { honest.push(member.into_node()) }
  }

  var outcome = Outcome {
    is_complete,
    ticks: @now,
    messages: @network.sent,
    lost_messages: @network.lost,
    honest,
    submissions: @drawn,
    registered_at: @registered_at,
    receipts: [],
  }

  if @senders is some(senders) {
    outcome.submissions = senders.submissions(outcome.longest_ledger().register)
    outcome.receipts = senders.receipts
  }

  outcome
}

fn Simulation.is_complete(self) -> Bool {
  if @senders is some(senders) and not senders.are_satisfied() { return false }
  @members.all(member => {
    member.fault is not none or member.node.ledger.register.records.size == @filing_count
  })
}

fn Simulation.step(edit self) {
  @submit_drawn_filings()
  @run_senders()
  for delivery in @network.take_arrivals(@now) { @deliver(delivery) }
  for id in 0..@members.size {
    for outgoing in @members[id].tick(@now) { @send(id, outgoing) }
    if @members[id].fault is none { @note_registrations(id) }
    if @senders is not none { @reply(id, @members[id].take_announcements()) }
  }

  @now += 1
}

fn Simulation.deliver(edit self, delivery: Delivery) {
  match delivery.packet {
    :message(from, message) => @members[delivery.to].receive(@now, from, message.value)
    :filing(filing) => @reply(delivery.to, @members[delivery.to].submit(filing))
  }
}

// Nobody waits for an answer to a drawn filing.
fn Simulation.reply(edit self, from: NodeId, take answers: List<Answer>) {
  if @senders is none { return }
  for answer in take answers { @network.reply(@now, from, answer) }
}

// A drawn filing's sender can't know whom to trust, so it gives it to every node.
fn Simulation.submit_drawn_filings(edit self) {
  while @drawn.get(@submitted) is some(submission) and submission.sent <= @now {
    for to in 0..@members.size { @network.submit(@now, to, submission.filing) }
    @submitted += 1
  }
}

fn Simulation.run_senders(edit self) {
  edit senders = @senders else return
  for line in senders.take_due(@now) {
    match line.recipients {
      :all => for to in 0..@members.size { @network.submit(@now, to, line.filing) }
      :only(nodes) => for to in nodes { @network.submit(@now, to, line.filing) }
    }
  }

  for reply in @network.take_replies(@now) { senders.hear(@now, reply.from, reply.answer) }
  for filing in senders.take_overdue(@now) {
    for to in 0..@members.size { @network.submit(@now, to, filing) }
  }
}

fn Simulation.send(edit self, from: NodeId, outgoing: Outgoing) {
  message = Frozen.of(outgoing.message)
  for to in 0..@members.size {
    if outgoing.is_for(to) { @network.send(@now, from, to, message) }
  }
}

// Honest registers are prefixes of each other, so only the end of the longest can be news.
fn Simulation.note_registrations(edit self, id: NodeId) {
  records = @members[id].node.ledger.register.records
  for at in @registered_at.size..records.size { @registered_at[records[at].filing.id] = @now }
}
