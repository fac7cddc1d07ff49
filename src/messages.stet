// What nodes send to each other. The network says truly who sent a message, and nothing more.
import ./cluster { Position }
import ./entries { Batch, Entry }
import ./petitions { SignedComplaint }
import ./votes { Round, SignedVote, Tally }

pub type Message =
  | step(Position, Step)
  | progress(Progress)      // sent regularly, so that a node that's ahead can help
  | decisions(List<Tally>)  // the answer to that: certificates of commits, in the order of the log

// How far a node has got, which positions of its current period it hasn't decided, and which of its
// complaints are still open.
pub data Progress {
  log_size: Position,
  undecided: List<Position>,
  complaints: List<SignedComplaint> = [],
}

// A message about one position.
pub type Step =
  | propose(Batch)  // from the position's leader, in round 0
  | vote(SignedVote)
  | stalled(Stall)
  | settle(Settlement)  // from a later round's coordinator

// Asks to move on to a round, and passes on the newest certificate of prepares that the node has.
pub data Stall { wanted: Round, prepared: Tally? }

// Proposes to finish what a quorum had already prepared, or with none, to close the position.
pub data Settlement { round: Round, prepared: Tally? }

pub fn Settlement.entry(self) -> Entry { @prepared?.vote.entry else :empty }
