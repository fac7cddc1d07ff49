// What a position of the log can hold.
import ./filings { Filing }

// The many votes for a batch share one copy of it.
pub type Batch = Frozen<List<Filing>>

// A leader with nothing to order proposes a batch with no filings. That isn't `empty`, which the
// other nodes decide when the leader's position has stalled.
pub type Entry = batch(Batch) | empty
