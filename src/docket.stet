// The complaints that a node has signed or heard of, and that could still count.
import ./cluster { NodeId }
import ./complaints { Complaint, can_uphold, is_open }
import ./entries { Petitions }
import ./petitions { Petition, SignedComplaint }
import ./plans { Plan }

pub type Docket { petitions: Map<Complaint, Petition> }

pub fn Docket.new() -> Docket { Docket { petitions: Map() } }

// It only keeps a complaint that's open, so that nobody can flood it.
pub fn Docket.add(edit self, plan: Plan, signed: SignedComplaint) {
  if signed.complainer >= plan.cluster.nodes or not is_open(plan, signed.complaint) { return }
  @petitions.get_or_insert(signed.complaint, Petition.of(signed)).add(signed)
}

// Forgets the complaints that have been counted, or have lapsed.
pub fn Docket.begin_period(edit self, plan: Plan) {
  @petitions.retain((complaint, _) => is_open(plan, complaint))
}

pub fn Docket.signed_by(self, node: NodeId) -> List<Complaint> {
  @petitions.filter_map((complaint, petition) => {
    if petition.complainers.has(node) { complaint } else { none }
  })
}

// The earliest petition against each leader that has enough signatures.
pub fn Docket.ready(self, plan: Plan) -> Petitions {
  var ready = @petitions.values().filter(petition => can_uphold(plan, petition))
  ready.sort_by(petition => (petition.complaint.leader, petition.complaint.period))
  ready.dedup_by(petition => petition.complaint.leader)
  ready
}
