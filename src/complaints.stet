// How a stall comes to count against its leader.
import ./cluster { NodeId }

// That one of the leader's positions stalled in this period. The period is an Int because a batch
// in period 0 can complain of the one before, though no honest leader's does.
pub data Complaint { leader: NodeId, period: Int }
