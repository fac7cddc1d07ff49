// Where a run's filings come from. This is the only part of a simulation that tells drawn filings
// from an intake.
import ./cluster { Cluster, NodeCount, Tick }
import ./intake { Intake }
import ./network { Network }
import ./register { Register }
import ./senders { Receipt, Senders }
import ./workload { Submission, Workload }

pub type Source = drawn(Workload) | replayed(Intake)

// A Source while it's running.
pub type Feed = drawn(Draw) | replayed(Senders)

pub type Draw { submissions: List<Submission>, sent: Size = 0 }

pub fn Feed.new(source: Source, cluster: Cluster, seed: Int) -> Feed {
  match source {
    :drawn(workload) => :drawn(Draw { submissions: workload.submissions(seed) })
    :replayed(intake) => :replayed(Senders(cluster, intake.lines, intake.retry))
  }
}

// How many different filings it sends in all.
pub fn Feed.filing_count(self) -> Size {
  match self {
    :drawn(draw) => draw.submissions.size
    :replayed(senders) => Set.of(senders.lines.map(line => line.filing.id)).size
  }
}

// Nobody waits for an answer to a drawn filing.
pub fn Feed.wants_answers(self) -> Bool { self is :replayed(_) }

pub fn Feed.lacks_receipts(self) -> Bool {
  self is :replayed(senders) and not senders.are_satisfied()
}

// Sends what's due, and hears any answers. Call this for every tick in turn.
pub fn Feed.tick(edit self, now: Tick, edit network: Network, nodes: NodeCount) {
  match edit self {
    :drawn(draw) => draw.send_due(now, edit network, nodes)
    :replayed(senders) => run_senders(edit senders, now, edit network, nodes)
  }
}

// A drawn filing's sender can't know whom to trust, so it gives it to every node.
fn Draw.send_due(edit self, now: Tick, edit network: Network, nodes: NodeCount) {
  while @submissions.get(@sent) is some(submission) and submission.sent <= now {
    network.submit_to_all(now, nodes, submission.filing)
    @sent += 1
  }
}

fn run_senders(edit senders: Senders, now: Tick, edit network: Network, nodes: NodeCount) {
  for line in senders.take_due(now) {
    match line.recipients {
      :all => network.submit_to_all(now, nodes, line.filing)
      :only(named) => for to in named { network.submit(now, to, line.filing) }
    }
  }

  for reply in network.take_replies(now) { senders.hear(now, reply.from, reply.answer) }
  for filing in senders.take_overdue(now) { network.submit_to_all(now, nodes, filing) }
}

// Returns one submission for each filing, and the receipt of each line of an intake.
pub fn Feed.finish(take self, register: Register) -> (List<Submission>, List<Receipt?>) {
  match take self {
    :drawn(draw) => (draw.submissions, [])
    :replayed(senders) => (senders.submissions(register), senders.receipts)
  }
}
