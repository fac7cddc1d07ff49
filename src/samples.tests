// Values that the tests share.
import ./cluster { Cluster, NodeId, Period, Rest }
import ./complaints { Complaint }
import ./entries { Batch, Entry, Proposal }
import ./filings { Filing, FilingId }
import ./petitions { Petition }
import ./votes { Tally, Vote }

// Sender 0's filing. In a default cluster it's in bucket `number % 8`, and in the first period that
// belongs to node `number % 4`.
pub fn filing(number: Size) -> Filing { filings.sign(FilingId { sender: 0, number }, "kettle") }

pub fn batch_of(numbers: [Int]) -> Batch {
  Frozen.of(Proposal { filings: numbers.map(number => filing(number)) })
}

pub fn entry_of(numbers: [Int]) -> Entry { :batch(batch_of(numbers)) }

// A batch with nothing but its leader's complaint.
pub fn complaining_of(leader: NodeId, period: Int) -> Entry {
  :batch(Frozen.of(Proposal { filings: [], complaints: [Complaint { leader, period }] }))
}

pub fn petition_of(leader: NodeId, period: Size, complainers: [Int]) -> Petition {
  signatures =
    complainers.map(node => petitions.sign(votes.issue_key(node), Complaint { leader, period }))
  var petition = Petition.of(signatures[0])
  for signed in signatures { petition.add(signed) }
  petition
}

// A batch with nothing but these petitions.
pub fn passing_on(passed: [Petition]) -> Entry {
  :batch(Frozen.of(Proposal { filings: [], petitions: passed }))
}

pub fn tally_of(vote: Vote, signers: [Int]) -> Tally {
  var tally = Tally.of(votes.issue_key(signers[0]).sign(vote))
  for signer in signers { tally.add(votes.issue_key(signer).sign(vote)) }
  tally
}

// In the order of `--rest NODE FROM UNTIL`.
pub fn rest(node: NodeId, from: Period, until: Period) -> Rest { Rest { node, from, until } }

pub fn with_rests(cluster: Cluster, rests: [Rest]) -> Cluster {
  Cluster { ..cluster, rests: Frozen.of(copy rests) }
}

// A test takes these as parameters, and fits them to its own cluster and its length of run.
pub data DrawnRest { node: u8, from: u8, length: u8 }

pub data RestLimits { nodes: Size, latest_start: Period, shortest: Size = 1, longest: Size }

pub fn DrawnRest.fitted(self, limits: RestLimits) -> Rest {
  from = Int(@from) % (limits.latest_start + 1)
  length = limits.shortest + Int(@length) % (limits.longest - limits.shortest + 1)
  rest(Int(@node) % limits.nodes, from, from + length)
}

// Takes each rest in turn, and leaves out any that would have more than f nodes resting in some
// period, since the command refuses that.
pub fn allowed_rests(drawn: [DrawnRest], limits: RestLimits) -> List<Rest> {
  var kept = List<Rest>()
  for wanted in drawn {
    kept.push(wanted.fitted(limits))
    if kept.any(other => nodes_due(kept, other.from).size > (limits.nodes - 1) / 3) {
      _ = kept.pop()
    }
  }

  kept
}

// A slow model of who rests in a period.
pub fn nodes_due(rests: [Rest], period: Int) -> List<NodeId> {
  var due = List<NodeId>()
  for Rest { node, from, until } in rests {
    if from <= period < until { due.push_unique(node) }
  }

  due
}
