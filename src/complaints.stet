// How a stall comes to count against its leader.
//
// A position *stalls* when a node waits out the timeout for it. If it's then finished all the same,
// it looks like any other in the log. So a node that saw it stall makes a *complaint*, and is one
// of that complaint's *complainers*. A period *upholds* a complaint if its entries show more than f
// complainers, since one of those is honest. The leader then gets a failure.
//
// A complaint has two routes into the log:
// - A leader puts its own complaints in its batches of the next period.
// - Rests and bans can leave too few honest leaders for that. So every node also signs its
//   complaints, and a leader passes the signatures on as a *petition* (src/petitions.stet).
//
// This module judges what's in the log. Until then, a node keeps complaints in its *docket*
// (src/docket.stet).
import ./cluster { NodeId }
import ./entries { Entry }
import ./petitions { Petition }
import ./plans { Plan }

// That one of the leader's positions stalled in this period. The period is an Int because a batch
// in period 0 can complain of the one before, though no honest leader's does.
pub data Complaint { leader: NodeId, period: Int }

pub data UpheldComplaint { complaint: Complaint, complainers: List<NodeId> }

// The complaint about the node that the period upholds, given its entries. There's at most one.
pub fn upheld_against(plan: Plan, node: NodeId, entries: [Entry]) -> UpheldComplaint? {
  complaint = Complaint { leader: node, period: plan.period - 1 }
  complainers = complaining_leaders(plan, complaint, entries)
  if are_enough(plan, complainers) { return UpheldComplaint { complaint, complainers } }

  petition = try earliest_petition(plan, node, entries)
  UpheldComplaint { complaint: petition.complaint, complainers: petition.complainers }
}

pub spec fn is_upheld_against(plan: Plan, node: NodeId, entries: [Entry]) -> Bool {
  upheld_against(plan, node, entries) is not none
}

fn are_enough(plan: Plan, complainers: [NodeId]) -> Bool {
  complainers.size > plan.cluster.max_faulty()
}

// The first route: the leaders that make the complaint in their own batches.
fn complaining_leaders(plan: Plan, complaint: Complaint, entries: [Entry]) -> List<NodeId> {
  claim result.all_distinct(leader => leader)
  claim every leader: NodeId {
    result.has(leader) == has_complained_as_leader(plan, leader, complaint, entries)
  }

  var found = List<NodeId>()
  for at, entry in entries {
    if entry is :batch(batch) and batch.complaints.has(complaint) {
      found.push_unique(plan.leaders[at % plan.leaders.size])
    }
  }

  found
}

pub spec fn has_complained_as_leader(
  plan: Plan,
  leader: NodeId,
  complaint: Complaint,
  entries: [Entry],
) -> Bool {
  any at, entry in entries {
    plan.leaders[at % plan.leaders.size] == leader
      and entry is :batch(batch)
      and batch.complaints.has(complaint)
  }
}

// The second route: a petition about the node. If several could be upheld, those about later
// stalls stay open for later periods.
fn earliest_petition(plan: Plan, node: NodeId, entries: [Entry]) -> Petition? {
  claim if result is some(petition) {
    petition.complaint.leader == node
      and can_uphold(plan, petition)
      and has_petition(entries, petition)
  }

  claim every petition: Petition {
    if has_petition(entries, petition)
        and petition.complaint.leader == node
        and can_uphold(plan, petition) {
      result is not none
    }
  }

  // Nearly every period has none, and this is much quicker than collecting them.
  if not entries.any(entry => entry is :batch(batch) and not batch.petitions.is_empty()) {
    return none
  }

  entries
    .flat_map(entry => {
      :batch(batch) = entry else return []
      batch.petitions.filter(
        petition => petition.complaint.leader == node and can_uphold(plan, petition)
      )
    })
    .min_by(petition => petition.complaint.period)
}

pub spec fn has_petition(entries: [Entry], petition: Petition) -> Bool {
  any entry in entries { entry is :batch(batch) and batch.petitions.has(petition) }
}

pub fn can_uphold(plan: Plan, petition: Petition) -> Bool {
  is_open(plan, petition.complaint)
    and are_enough(plan, petition.complainers)
    and petition.complainers.all(complainer => complainer < plan.cluster.nodes)
}

// Whether a petition can bring the complaint up in this period. Signatures may take many periods to
// reach a leader, but no stall counts twice, and none can be saved up for long.
pub fn is_open(plan: Plan, complaint: Complaint) -> Bool {
  complaint.leader < plan.cluster.nodes
    and plan.standings[complaint.leader].judged_until <= complaint.period
    and 1 <= plan.period - complaint.period <= plan.cluster.max_lag()
}

// Whether the entries have a complaint about the node from this complainer, by either route.
pub spec fn has_complained(plan: Plan, complainer: NodeId, node: NodeId, entries: [Entry]) -> Bool {
  spec complaint = Complaint { leader: node, period: plan.period - 1 }
  has_complained_as_leader(plan, complainer, complaint, entries) or any petition: Petition {
    has_petition(entries, petition)
      and petition.complaint.leader == node
      and petition.complainers.has(complainer)
  }
}

// Whatever f dishonest nodes say of a leader, it isn't upheld.
pub proof fn liars_are_ignored(plan: Plan, entries: [Entry], node: NodeId, liars: [NodeId]) {
  require liars.size <= plan.cluster.max_faulty()
  require every other: NodeId {
    if has_complained(plan, other, node, entries) { liars.has(other) }
  }

  claim not is_upheld_against(plan, node, entries)

  if upheld_against(plan, node, entries) is some(upheld) {
    pigeonhole(upheld.complainers, complainer => complainer, liars)
  }
}

// The word of any f + 1 leaders is enough, whatever the others say.
pub proof fn leaders_are_heard(plan: Plan, entries: [Entry], node: NodeId, complainers: [NodeId]) {
  spec complaint = Complaint { leader: node, period: plan.period - 1 }

  require complainers.size > plan.cluster.max_faulty(), complainers.all_distinct(leader => leader)
  require every leader in complainers { has_complained_as_leader(plan, leader, complaint, entries) }

  claim is_upheld_against(plan, node, entries)

  pigeonhole(complainers, leader => leader, complaining_leaders(plan, complaint, entries))
}

// So are the signatures of any f + 1 nodes in one batch, whether or not those nodes lead. That's so
// for a stall that hasn't been judged, in any of the eight periods after it.
pub proof fn petitions_are_heard(plan: Plan, entries: [Entry], petition: Petition) {
  spec complaint = petition.complaint

  require has_petition(entries, petition), petition.complainers.size > plan.cluster.max_faulty()
  require complaint.leader < plan.cluster.nodes,
    every complainer in petition.complainers { complainer < plan.cluster.nodes }
  require plan.standings[complaint.leader].judged_until <= complaint.period
  require complaint.period < plan.period <= complaint.period + 8

  claim is_upheld_against(plan, complaint.leader, entries)
}

// Once a complaint has been upheld, it isn't open again, in the next period or ever after.
pub proof fn no_stall_counts_twice(plan: Plan, entries: [Entry], next: Plan, complaint: Complaint) {
  require entries.size == plan.size(), next == plan.next(entries)
  require complaint.leader < plan.cluster.nodes, complaint.period < plan.period
  require not is_open(plan, complaint)
    or (upheld_against(plan, complaint.leader, entries) is some(upheld)
      and upheld.complaint.period == complaint.period)

  claim not is_open(next, complaint)
}
