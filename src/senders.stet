// The senders of the office's own filings. Like a node, they have no clock or network of their own.
// They can't know which nodes are honest, so they only believe what more than f of them say.
import ./cluster { Cluster, Interval, NodeId, Tick }
import ./filings { Filing, FilingId }
import ./intake { Line }
import ./register { Answer, Register }
import ./workload { Submission }

pub data Receipt { answer: Answer, at: Tick }

// A node that has given an answer, and when that last arrived.
data Witness { node: NodeId, heard: Tick }

// An answer as it reached a sender.
pub data Heard { from: NodeId, answer: Answer, at: Tick }

// The lines that are waiting for one filing's receipt, earliest first, and what they've been told.
// They share one record of that, so an answer costs the same however often the filing was sent.
type Inquiry { waiting: Deque<Size> = Deque(), witnesses: Map<Answer, List<Witness>> = Map() }

pub type Senders {
  pub readonly cluster: Cluster,
  retry: Interval,
  pub readonly lines: List<Line>,         // in the file's order
  pub readonly receipts: List<Receipt?>,  // by line
  schedule: List<Size>,                   // the lines by tick, and then in the file's order
  sent: Size = 0,                         // how many of the schedule's lines were sent
  past_retry: Size = 0,                   // and how many were retried, or didn't need to be
  inquiries: Map<FilingId, Inquiry> = Map(),
  pub readonly heard: ProofOnly<List<Heard>> = proof_only([]),
  pub readonly backers: ProofOnly<List<List<NodeId>>>,  // of each line's receipt
}
  claim @receipts.size == @lines.size and @backers.size == @lines.size

  // More than f different nodes gave a receipt's answer, about that line's filing, since its tick.
  claim every at, line in @lines {
    if @receipts[at] is some(receipt) {
      receipt.answer.id == line.filing.id
        and @backers[at].size > @cluster.max_faulty()
        and @backers[at].all_distinct(node => node)
        and every node in @backers[at] {
          node < @cluster.nodes and has_said(@heard, node, receipt.answer, line.sent)
        }
    }
  }

  claim every id, inquiry in @inquiries {
    every at in inquiry.waiting { at < @lines.size and @lines[at].filing.id == id }
  }

  claim every _, inquiry in @inquiries {
    every answer, witnesses in inquiry.witnesses {
      are_genuine(witnesses, answer, @heard, @cluster)
    }
  }

  claim every method except [hear] { @heard == old @heard }

pub spec fn has_said(heard: [Heard], node: NodeId, answer: Answer, since: Tick) -> Bool {
  any each in heard {
    each.from == node and each.answer == answer and each.at >= since
  }
}

spec fn are_genuine(
  witnesses: [Witness],
  answer: Answer,
  heard: [Heard],
  cluster: Cluster,
) -> Bool {
  witnesses.all_distinct(witness => witness.node) and every witness in witnesses {
    witness.node < cluster.nodes
      and heard.has(Heard { from: witness.node, answer, at: witness.heard })
  }
}

pub fn Senders.new(cluster: Cluster, take lines: List<Line>, retry: Interval) -> Senders {
  claim result.cluster == cluster and result.lines == lines and result.heard.is_empty()

  var schedule = List.filled_by(lines.size, at => Size(at))
  schedule.sort_by_int(at => lines[at].sent)
  spec nobody = lines.map(_ => List<NodeId>())
  Senders {
    cluster,
    retry,
    receipts: List.filled(lines.size, none),
    lines,
    schedule,
    backers: proof_only(nobody),
  }
}

// Whether every line has its receipt.
pub fn Senders.are_satisfied(self) -> Bool { @sent == @lines.size and @inquiries.is_empty() }

// Each filing once, in the order of sending. That's its earliest line with the registered title,
// or with any title if it isn't registered.
pub fn Senders.submissions(self, register: Register) -> List<Submission> {
  var earliest = Map<FilingId, Submission>()
  for at in @schedule {
    Line { filing, sent, .. } = @lines[at]
    is_taken = register.answer_for(filing.id) is some(answer) and answer.title != filing.title
    if not is_taken and not earliest.has(filing.id) {
      earliest[filing.id] = Submission { filing, sent }
    }
  }

  earliest.values()
}

// Returns the lines to send now. Call this for every tick, before that tick's answers.
pub fn Senders.take_due(edit self, now: Tick) -> List<Line> {
  var due = List<Line>()
  while @schedule.get(@sent) is some(at) and @lines[at].sent <= now {
    @inquiries.get_or_insert(@lines[at].filing.id, Inquiry {}).waiting.push_back(at)
    due.push(@lines[at])
    @sent += 1
  }

  due
}

// Returns the filings to give to every node now. Once is enough, since they're sure to arrive.
pub fn Senders.take_overdue(edit self, now: Tick) -> List<Filing> {
  var overdue = List<Filing>()
  while @schedule.get(@past_retry) is some(at) and @lines[at].sent + @retry <= now {
    if @receipts[at] is none { overdue.push(@lines[at].filing) }
    @past_retry += 1
  }

  overdue
}

pub fn Senders.hear(edit self, now: Tick, from: NodeId, answer: Answer) {
  claim @heard == old @heard + [Heard { from, answer, at: now }]

  @heard = proof_only(@heard + [Heard { from, answer, at: now }])
  if from >= @cluster.nodes { return }
  edit inquiry = @inquiries.get(answer.id) else return
  edit witnesses = inquiry.witnesses.get_or_insert(answer, [])
  needed = @cluster.max_faulty() + 1
  keep_latest(edit witnesses, Witness { node: from, heard: now }, needed)
  if witnesses.size < needed { return }

  while inquiry.waiting.first() is some(at) {
    if witnesses.any(witness => witness.heard < @lines[at].sent) { return }
    @receipts[at] = Receipt { answer, at: now }
    @backers =
      proof_only(@backers[..at] + [witnesses.map(witness => witness.node)] + @backers[at + 1..])
    _ = inquiry.waiting.pop_front()
  }

  _ = @inquiries.swap_remove(answer.id)
}

// Adds a witness, and keeps the `most` different nodes that were heard from last.
fn keep_latest(edit witnesses: List<Witness>, latest: Witness, most: Size) {
  proved require witnesses.all_distinct(witness => witness.node)
  claim witnesses.all_distinct(witness => witness.node)
  claim every witness in witnesses { witness == latest or (old witnesses).has(witness) }

  witnesses.retain(witness => witness.node != latest.node)
  witnesses.push(latest)
  if witnesses.size > most { witnesses.remove(0) }
}
