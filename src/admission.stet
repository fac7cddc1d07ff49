// Decides whether an honest node may vote for a batch that it's offered.
import ./cluster { NodeId, Position }
import ./entries { Batch }
import ./filings { Filing, FilingId }
import ./plans { Plan }
import ./register { Register, lists }

pub type Refusal = not_the_leader | too_large | foreign_bucket(FilingId) | repeated(FilingId)

// `claimed` has the filings of the batches that the node has voted for in this period. They may not
// be in the register yet, since a leader's positions are ordered side by side.
pub fn refusal(
  plan: Plan,
  register: Register,
  claimed: Set<FilingId>,
  proposer: NodeId,
  position: Position,
  batch: Batch,
) -> Refusal? {
  require plan.covers(position)
  claim (result is none)
    == (proposer == plan.leader_at(position)
      and batch.filings.size <= plan.cluster.batch_size
      and batch.filings.all_distinct(filing => filing.id)
      and every filing in batch.filings {
        plan.owner_of(filing.id) == proposer
          and not lists(register.records, filing.id)
          and not claimed.has(filing.id)
      })

  if proposer != plan.leader_at(position) { return :not_the_leader }
  if batch.filings.size > plan.cluster.batch_size { return :too_large }
  for at, filing in batch.filings {
    id = filing.id
    if plan.owner_of(id) != proposer { return :foreign_bucket(id) }
    if register.has(id) or claimed.has(id) or batch.filings[..at].any(earlier => earlier.id == id) {
      return :repeated(id)
    }
  }

  none
}
