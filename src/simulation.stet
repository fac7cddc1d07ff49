// Runs a cluster on the simulated network until every honest node has registered every filing,
// and every line of an intake has its receipt.
import random
import ./cluster { Cluster, NodeId, Tick }
import ./filings { FilingId }
import ./ledger { Ledger }
import ./members { Fault, Member }
import ./network { Conditions, Delivery, Network }
import ./node { Node, Outgoing }
import ./register { Answer }
import ./senders { Receipt }
import ./sources { Feed, Source }
import ./votes
import ./workload { Submission, Workload }

pub data Scenario {
  cluster: Cluster = Cluster {},
  source: Source = :drawn(Workload {}),
  conditions: Conditions = Conditions {},
  faults: Map<NodeId, Fault> = Map(),
  seed: Int = 1,
  max_ticks: Tick = 1_000_000,
}

pub data Outcome {
  honest: List<Node>,
  submissions: List<Submission>,       // one for each filing
  registered_at: Map<FilingId, Tick>,  // when the first honest node registered it
  receipts: List<Receipt?>,            // for each line of the intake
  is_complete: Bool,                   // whether the run ended before its time was up
  ticks: Tick,
  messages: Size,
  lost_messages: Size,
}

pub fn Outcome.longest_ledger(self) -> read Ledger { longest_ledger_of(@honest) }

// The nodes stop at slightly different points. This is the ledger of the one that got furthest.
fn longest_ledger_of(honest: [Node]) -> read Ledger {
  (honest.max_by(node => node.ledger.log.size) else panic("most nodes are honest")).ledger
}

// Whether the honest nodes have the same log, plans and register, as far as each has got.
pub fn Outcome.is_unanimous(self) -> Bool {
  longest = @longest_ledger()
  @honest.all(node => {
    begins_with(longest.log, node.ledger.log)
      and begins_with(longest.plans, node.ledger.plans)
      and begins_with(longest.register.records, node.ledger.register.records)
  })
}

fn begins_with<T: Equal>(whole: [T], part: [T]) -> Bool { whole.first_items(part.size) == part }

// The ticks from sending to registering, for each filing that was registered.
pub fn Outcome.waits(self) -> List<Int> {
  @submissions.filter_map(
    submission => (try @registered_at.get(submission.filing.id)) - submission.sent
  )
}

type Simulation {
  members: List<Member>,
  network: Network,
  feed: Feed,
  filing_count: Size,
  registered_at: Map<FilingId, Tick> = Map(),
  now: Tick = 0,
}

pub fn run(scenario: Scenario) -> Outcome {
  var simulation = Simulation(scenario)
  while not simulation.is_complete() and simulation.now < scenario.max_ticks { simulation.step() }
  simulation.outcome()
}

fn Simulation.new(scenario: Scenario) -> Simulation {
  members = List.filled_by(scenario.cluster.nodes, id => {
    Member(votes.issue_key(id), scenario.cluster, scenario.faults.get(id))
  })

  network = Network(scenario.conditions, random.new(scenario.seed))
  feed = Feed(scenario.source, scenario.cluster, scenario.seed)
  Simulation { members, network, filing_count: feed.filing_count(), feed }
}

fn Simulation.outcome(take self) -> Outcome {
  is_complete = @is_complete()
  var honest = List<Node>()
  for member in take @members {
    if member.fault is none { honest.push(member.into_node()) }
  }

  (submissions, receipts) = @feed.finish(longest_ledger_of(honest).register)
  Outcome {
    honest,
    submissions,
    registered_at: @registered_at,
    receipts,
    is_complete,
    ticks: @now,
    messages: @network.sent,
    lost_messages: @network.lost,
  }
}

fn Simulation.is_complete(self) -> Bool {
  if @feed.lacks_receipts() { return false }
  @members.all(member => {
    member.fault is not none or member.node.ledger.register.records.size == @filing_count
  })
}

fn Simulation.step(edit self) {
  @feed.tick(@now, edit @network, @members.size)
  for delivery in @network.take_arrivals(@now) { @deliver(delivery) }
  for id in 0..@members.size {
    for outgoing in @members[id].tick(@now) { @send(id, outgoing) }
    if @members[id].fault is none { @note_registrations(id) }
    if @feed.wants_answers() { @reply(id, @members[id].take_announcements()) }
  }

  @now += 1
}

fn Simulation.deliver(edit self, delivery: Delivery) {
  match delivery.packet {
    :message(from, message) => @members[delivery.to].receive(@now, from, message.value)
    :filing(filing) => {
      answers = @members[delivery.to].submit(filing)
      if @feed.wants_answers() { @reply(delivery.to, answers) }
    }
  }
}

fn Simulation.reply(edit self, from: NodeId, take answers: List<Answer>) {
  for answer in take answers { @network.reply(@now, from, answer) }
}

fn Simulation.send(edit self, from: NodeId, outgoing: Outgoing) {
  message = Frozen.of(outgoing.message)
  for to in 0..@members.size {
    if outgoing.is_for(to) { @network.send(@now, from, to, message) }
  }
}

// Honest registers are prefixes of each other, so only the end of the longest can be news.
fn Simulation.note_registrations(edit self, id: NodeId) {
  records = @members[id].node.ledger.register.records
  for at in @registered_at.size..records.size { @registered_at[records[at].filing.id] = @now }
}
