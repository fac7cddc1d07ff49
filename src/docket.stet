// The open complaints that a node has made or heard of, on their way into the log
// (src/complaints.stet).
import ./cluster { NodeId }
import ./complaints { Complaint, can_uphold, is_open }
import ./entries { Complaints, Petitions }
import ./petitions { Petition, SignedComplaint }
import ./plans { Plan }
import ./votes { Key }

// The signatures on a complaint, and whether this node saw the stall itself. The signatures don't
// show that, since an equivocator's twin signs with the same key (src/members.stet).
type Item { petition: Petition, is_own: Bool = false }

pub type Docket { key: Key, items: Map<Complaint, Item> = Map() }

pub fn Docket.new(key: Key) -> Docket { Docket { key } }

// Forgets the complaints that were upheld or have lapsed, and complains of the leaders that the
// node saw stall in the period that has just ended.
pub fn Docket.begin_period(edit self, plan: Plan, stallers: [NodeId]) {
  @items.retain((complaint, _) => is_open(plan, complaint))
  for leader in stallers {
    complaint = Complaint { leader, period: plan.period - 1 }
    petition = Petition.of(petitions.sign(@key, complaint))
    @items[complaint] = Item { petition, is_own: true }
  }
}

// It only keeps a complaint that's open, so that nobody can flood it.
pub fn Docket.hear(edit self, plan: Plan, signed: SignedComplaint) {
  if signed.complainer >= plan.cluster.nodes or not is_open(plan, signed.complaint) { return }
  edit item = @items.get_or_insert(signed.complaint, Item { petition: Petition.of(signed) })
  item.petition.add(signed)
}

// For the node's reports of progress: each complaint that has its signature.
pub fn Docket.signatures(self) -> List<SignedComplaint> {
  @items.filter_map((complaint, item) => {
    if item.petition.complainers.has(@key.node) { petitions.sign(@key, complaint) } else { none }
  })
}

// For the node's batches: its own complaints about the period before.
pub fn Docket.own_complaints(self, plan: Plan) -> Complaints {
  @items.filter_map((complaint, item) => {
    if item.is_own and complaint.period == plan.period - 1 { complaint } else { none }
  })
}

// For its batches too: the earliest petition about each leader that has enough signatures.
pub fn Docket.ready_petitions(self, plan: Plan) -> Petitions {
  var ready = @items.filter_map((_, item) => {
    if can_uphold(plan, item.petition) { item.petition } else { none }
  })

  ready.sort_by(petition => (petition.complaint.leader, petition.complaint.period))
  ready.dedup_by(petition => petition.complaint.leader)
  ready
}
