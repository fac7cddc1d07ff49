// Values that the tests share.
import ./cluster { Cluster, NodeId, Rest }
import ./entries { Batch, Entry, Proposal }
import ./filings { Filing, FilingId }
import ./petitions { Charge, Petition }
import ./votes { Tally, Vote }

// Sender 0's filing. In a default cluster it's in bucket `number % 8`, and in the first period that
// belongs to node `number % 4`.
pub fn filing(number: Size) -> Filing { filings.sign(FilingId { sender: 0, number }, "kettle") }

pub fn batch_of(numbers: [Int]) -> Batch {
  Frozen.of(Proposal { filings: numbers.map(number => filing(number)) })
}

pub fn entry_of(numbers: [Int]) -> Entry { :batch(batch_of(numbers)) }

// A batch with no filings, and with complaints about these nodes.
pub fn complaints_about(nodes: [NodeId]) -> Entry {
  :batch(Frozen.of(Proposal { filings: [], complaints: nodes }))
}

pub fn petition_of(leader: NodeId, period: Size, signers: [Int]) -> Petition {
  signatures =
    signers.map(signer => petitions.sign(votes.issue_key(signer), Charge { leader, period }))
  var petition = Petition.of(signatures[0])
  for signed in signatures { petition.add(signed) }
  petition
}

// A batch with nothing but these petitions.
pub fn passing_on(passed: [Petition]) -> Entry {
  :batch(Frozen.of(Proposal { filings: [], petitions: passed }))
}

pub fn tally_of(vote: Vote, signers: [Int]) -> Tally {
  var tally = Tally.of(votes.issue_key(signers[0]).sign(vote))
  for signer in signers { tally.add(votes.issue_key(signer).sign(vote)) }
  tally
}

// Each rest is a node, FROM and UNTIL.
pub fn with_rests(cluster: Cluster, rests: [(Int, Int, Int)]) -> Cluster {
  Cluster {
    ..cluster,
    rests: Frozen.of(rests.map(((node, from, until)) => Rest { node, from, until })),
  }
}

// The rests that the command would accept, taking each in turn and leaving out any that would have
// more than f nodes resting in some period.
pub fn allowed_rests(nodes: Int, rests: [(Int, Int, Int)]) -> List<(Int, Int, Int)> {
  var kept = List<(Int, Int, Int)>()
  for rest in rests {
    kept.push(rest)
    if kept.any(((_, from, _)) => nodes_due(kept, from).size > (nodes - 1) / 3) { _ = kept.pop() }
  }

  kept
}

pub fn nodes_due(rests: [(Int, Int, Int)], period: Int) -> List<NodeId> {
  var due = List<NodeId>()
  for (node, from, until) in rests {
    if from <= period < until { due.push_unique(node) }
  }

  due
}
