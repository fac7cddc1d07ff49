// The charges that a node has signed or heard of, and that could still count.
import ./cluster { NodeId }
import ./entries { Petitions }
import ./petitions { Charge, Petition, SignedCharge }
import ./plans { Plan }

pub type Docket { petitions: Map<Charge, Petition> }

pub fn Docket.new() -> Docket { Docket { petitions: Map() } }

// It only keeps a charge that's open, so that nobody can flood it.
pub fn Docket.add(edit self, plan: Plan, signed: SignedCharge) {
  if signed.signer >= plan.cluster.nodes or not plan.is_open(signed.charge) { return }
  @petitions.get_or_insert(signed.charge, Petition.of(signed)).add(signed)
}

// Forgets the charges that have been counted, or have lapsed.
pub fn Docket.begin_period(edit self, plan: Plan) {
  @petitions.retain((charge, _) => plan.is_open(charge))
}

pub fn Docket.signed_by(self, node: NodeId) -> List<Charge> {
  @petitions.filter_map((charge, petition) => {
    if petition.signers.has(node) { charge } else { none }
  })
}

// The earliest petition against each leader that has enough signatures.
pub fn Docket.ready(self, plan: Plan) -> Petitions {
  var ready = @petitions.values().filter(petition => plan.upholds(petition))
  ready.sort_by(petition => (petition.charge.leader, petition.charge.period))
  ready.dedup_by(petition => petition.charge.leader)
  ready
}
