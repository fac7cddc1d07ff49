// What a position of the log can hold.
import ./cluster { max_nodes }
import ./complaints { Complaint }
import ./filings { Filing }
import ./petitions { Petition }

// A leader's own complaints about the period before. They're only its word, so the other nodes vote
// for them unchecked.
pub type Complaints = List<Complaint> where it.size <= max_nodes

// At most one against each node. They aren't checked until the period's log is judged.
pub type Petitions = List<Petition> where it.size <= max_nodes

pub data Proposal { filings: List<Filing>, complaints: Complaints = [], petitions: Petitions = [] }

// The many votes for a proposal share one copy of it.
pub type Batch = Frozen<Proposal>

// A leader with nothing to order proposes a batch with no filings. That isn't `empty`, which the
// other nodes decide when the leader's position has stalled.
pub type Entry = batch(Batch) | empty
