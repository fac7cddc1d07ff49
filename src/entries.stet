// What a position of the log can hold.
import ./cluster { NodeId }
import ./filings { Filing }

// The complaints name the leaders whose positions this one saw stall in the period before. They're
// only its own word, so the other nodes vote for them unchecked.
pub data Proposal { filings: List<Filing>, complaints: Set<NodeId> = Set() }

// The many votes for a proposal share one copy of it.
pub type Batch = Frozen<Proposal>

// A leader with nothing to order proposes a batch with no filings. That isn't `empty`, which the
// other nodes decide when the leader's position has stalled.
pub type Entry = batch(Batch) | empty
