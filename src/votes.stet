// Signed votes, and tallies of them. Signatures are modeled, and not computed: only a node's Key
// makes its SignedVote, and a Tally only names nodes whose SignedVote it was given.
import ./cluster { Cluster, NodeId, Position }
import ./entries { Entry }

// An attempt to fill a position. Round 0 is the leader's, and later rounds follow a stall.
pub type Round = Size

pub type Phase = prepare | commit

pub data Vote { position: Position, round: Round, phase: Phase, entry: Entry }

pub type Key { pub readonly node: NodeId }

pub fn issue_key(node: NodeId) -> Key { Key { node } }

pub type SignedVote { pub readonly vote: Vote, pub readonly signer: NodeId }

pub fn Key.sign(self, take vote: Vote) -> SignedVote { SignedVote { vote, signer: @node } }

// The signatures on one vote. With a quorum of them it's a certificate, which convinces any node.
pub type Tally { pub readonly vote: Vote, pub readonly signers: List<NodeId> }
  claim @signers.all_distinct(signer => signer)

pub fn Tally.of(signed: SignedVote) -> Tally {
  claim result.vote == signed.vote and result.signers == [signed.signer]

  Tally { vote: signed.vote, signers: [signed.signer] }
}

pub fn Tally.add(edit self, signed: SignedVote) {
  require signed.vote == @vote
  claim @vote == old @vote
  claim every node: NodeId {
    @signers.has(node) == ((old @signers).has(node) or node == signed.signer)
  }

  @signers.push_unique(signed.signer)
}

// Whether a quorum of this cluster has voted in this phase for this position.
pub fn Tally.certifies(self, cluster: Cluster, position: Position, phase: Phase) -> Bool {
  @vote.position == position
    and @vote.phase == phase
    and @signers.size >= cluster.quorum()
    and @signers.all(signer => signer < cluster.nodes)
}
