// Complaints that are signed, so that a leader can pass them on for nodes that have no batch of
// their own. As with votes, only a node's Key makes its signature.
import ./cluster { NodeId }
import ./complaints { Complaint }
import ./votes { Key }

pub type SignedComplaint { pub readonly complaint: Complaint, pub readonly complainer: NodeId }

pub fn sign(key: Key, complaint: Complaint) -> SignedComplaint {
  SignedComplaint { complaint, complainer: key.node }
}

// One complaint, with the signatures of those who make it.
pub type Petition { pub readonly complaint: Complaint, pub readonly complainers: List<NodeId> }
  claim @complainers.all_distinct(complainer => complainer)

pub fn Petition.of(signed: SignedComplaint) -> Petition {
  Petition { complaint: signed.complaint, complainers: [signed.complainer] }
}

pub fn Petition.add(edit self, signed: SignedComplaint) {
  require signed.complaint == @complaint

  @complainers.push_unique(signed.complainer)
}
