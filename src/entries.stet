// What a position of the log can hold.
import ./cluster { NodeId, max_nodes }
import ./filings { Filing }
import ./petitions { Petition }

// The leaders whose positions a node saw stall in the period before. This is only its own word, so
// the other nodes vote for it unchecked.
pub type Complaints = List<NodeId> where it.size <= max_nodes

// At most one against each node. They aren't checked until the period's log is judged.
pub type Petitions = List<Petition> where it.size <= max_nodes

pub data Proposal { filings: List<Filing>, complaints: Complaints = [], petitions: Petitions = [] }

// The many votes for a proposal share one copy of it.
pub type Batch = Frozen<Proposal>

// A leader with nothing to order proposes a batch with no filings. That isn't `empty`, which the
// other nodes decide when the leader's position has stalled.
pub type Entry = batch(Batch) | empty
