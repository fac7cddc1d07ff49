// Complaints that are signed, so that a leader can pass them on for nodes that have no batch of
// their own. As with votes, only a node's Key makes its signature.
import ./cluster { NodeId, Period }
import ./votes { Key }

// That one of the leader's positions stalled in this period.
pub data Charge { leader: NodeId, period: Period }

pub type SignedCharge { pub readonly charge: Charge, pub readonly signer: NodeId }

pub fn sign(key: Key, charge: Charge) -> SignedCharge { SignedCharge { charge, signer: key.node } }

// The signatures on one charge.
pub type Petition { pub readonly charge: Charge, pub readonly signers: List<NodeId> }
  claim @signers.all_distinct(signer => signer)

pub fn Petition.of(signed: SignedCharge) -> Petition {
  Petition { charge: signed.charge, signers: [signed.signer] }
}

pub fn Petition.add(edit self, signed: SignedCharge) {
  require signed.charge == @charge

  @signers.push_unique(signed.signer)
}
