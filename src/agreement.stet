// The proof that nodes which vote through a Voter can't decide a position in two ways, whatever the
// network does and whatever up to f other nodes sign.
import ./cluster { Cluster, NodeId, Position }
import ./entries { Entry }
import ./voter { Cast, are_consistent, includes, is_founded, is_lawful }
import ./votes { Phase, Tally }

// The votes that each node has cast on one position, at any moment. Those of the faulty nodes play
// no part.
pub spec data World {
  cluster: Cluster,
  position: Position,
  histories: List<List<Cast>>,
  faulty: List<NodeId>,
}

// At most f nodes are faulty, the others vote as a Voter does, and their signatures aren't forged.
pub spec fn World.is_possible(self) -> Bool {
  @faulty.size <= @cluster.max_faulty()
    and @histories.size == @cluster.nodes
    and every node, history in @histories {
      @faulty.has(node)
        or (is_lawful(history, @cluster, @position) and every cast in history {
          if cast.basis is some(basis) { @is_genuine(basis) }
        })
    }
}

// Each honest node that the tally names did cast that vote.
pub spec fn World.is_genuine(self, tally: Tally) -> Bool {
  every signer in tally.signers {
    if signer < @histories.size and not @faulty.has(signer) {
      includes(@histories[signer], tally.vote)
    }
  }
}

pub spec fn World.has_certificate(self, tally: Tally, phase: Phase) -> Bool {
  tally.certifies(@cluster, @position, phase) and @is_genuine(tally)
}

// Any two decisions on a position hold the same entry.
pub proof fn decisions_agree(world: World, a: Tally, b: Tally) {
  require world.is_possible(), world.has_certificate(a, :commit), world.has_certificate(b, :commit)
  claim a.vote.entry == b.vote.entry

  spec for_a = basis_of(world, a)
  spec for_b = basis_of(world, b)
  if a.vote.round <= b.vote.round {
    decision_stands(world, a, for_b)
  } else {
    decision_stands(world, b, for_a)
  }
}

// A batch is only decided if an honest node prepared it in round 0, as its leader's proposal.
pub proof fn decided_batch_was_admitted(world: World, decision: Tally) {
  require world.is_possible(), world.has_certificate(decision, :commit)
  require decision.vote.entry is :batch(_)
  claim world.was_admitted(decision.vote.entry)

  spec first = first_prepares(world, decision)
  spec node = shared_honest_node(world, first, first)
  prove includes(world.histories[node], first.vote)
}

pub spec fn World.was_admitted(self, entry: Entry) -> Bool {
  any node, history in @histories {
    not @faulty.has(node) and any cast in history {
      cast.vote.phase is :prepare and cast.vote.round == 0 and cast.vote.entry == entry
    }
  }
}

// The quorum that prepared a decided batch in round 0, whichever round decided it.
pub spec fn first_prepares(world: World, decision: Tally) -> Tally {
  opaque

  require world.is_possible(), world.has_certificate(decision, :commit)
  require decision.vote.entry is :batch(_)
  claim world.has_certificate(result, :prepare)
  claim result.vote.round == 0 and result.vote.entry == decision.vote.entry

  traced_back(world, basis_of(world, decision))
}

spec fn traced_back(world: World, prepared: Tally) -> Tally {
  opaque

  require world.is_possible(), world.has_certificate(prepared, :prepare)
  require prepared.vote.entry is :batch(_)
  decreases prepared.vote.round
  claim world.has_certificate(result, :prepare)
  claim result.vote.round == 0 and result.vote.entry == prepared.vote.entry

  cast = cast_by(world, shared_honest_node(world, prepared, prepared), prepared)
  if cast.basis is some(earlier) { traced_back(world, earlier) } else { prepared }
}

// From the round of a decision on, no quorum prepares anything else. One of that quorum is locked
// by the decision, so it needed an earlier such quorum, and so on back to the decision's own round.
proof fn decision_stands(world: World, decision: Tally, prepared: Tally) {
  require world.is_possible(), decision.vote.round <= prepared.vote.round
  require world.has_certificate(decision, :commit), world.has_certificate(prepared, :prepare)
  decreases prepared.vote.round
  claim prepared.vote.entry == decision.vote.entry

  if prepared.vote.round == decision.vote.round {
    spec first = basis_of(world, decision)
    spec node = shared_honest_node(world, first, prepared)
    prove are_consistent(cast_by(world, node, first), cast_by(world, node, prepared))
  } else {
    spec node = shared_honest_node(world, decision, prepared)
    spec later = cast_by(world, node, prepared)
    prove are_consistent(cast_by(world, node, decision), later)
    if later.basis is some(earlier) { decision_stands(world, decision, earlier) }
  }
}

// The quorum of prepares on which an honest node based its vote for this decision.
spec fn basis_of(world: World, decision: Tally) -> Tally {
  opaque

  require world.is_possible(), world.has_certificate(decision, :commit)
  claim world.has_certificate(result, :prepare)
  claim result.vote.round == decision.vote.round and result.vote.entry == decision.vote.entry

  cast_by(world, shared_honest_node(world, decision, decision), decision).basis else decision
}

spec fn cast_by(world: World, node: NodeId, tally: Tally) -> Cast {
  opaque

  require world.is_possible(), world.is_genuine(tally)
  require tally.signers.has(node), node < world.histories.size, not world.faulty.has(node)
  claim result.vote == tally.vote and world.histories[node].has(result)
  claim is_founded(result, world.cluster, world.position)
  claim if result.basis is some(basis) { world.is_genuine(basis) }

  world.histories[node].first_where(cast => cast.vote == tally.vote)
    else Cast { vote: tally.vote, basis: none }
}

// The two quorums can be for different positions.
pub spec fn shared_honest_node(world: World, a: Tally, b: Tally) -> NodeId {
  opaque

  require world.faulty.size <= world.cluster.max_faulty()
  require a.certifies(world.cluster, a.vote.position, a.vote.phase)
  require b.certifies(world.cluster, b.vote.position, b.vote.phase)
  claim a.signers.has(result) and b.signers.has(result)
  claim result < world.cluster.nodes and not world.faulty.has(result)

  proof quorums_overlap(world.cluster, world.faulty, a.signers, b.signers)

  a.signers.first_where(node => b.signers.has(node) and not world.faulty.has(node)) else 0
}

proof fn quorums_overlap(cluster: Cluster, faulty: [NodeId], a: [NodeId], b: [NodeId]) {
  require faulty.size <= cluster.max_faulty()
  require a.all_distinct(node => node),
    a.size >= cluster.quorum(),
    a.all(node => node < cluster.nodes)
  require b.all_distinct(node => node),
    b.size >= cluster.quorum(),
    b.all(node => node < cluster.nodes)
  claim any node in a { b.has(node) and not faulty.has(node) }

  spec honest = a.filter(node => not faulty.has(node))
  pigeonhole(a.filter(node => faulty.has(node)), node => node, faulty)

  // Even without its faulty members, `a` is too large to fit beside `b` in the cluster.
  prove honest.size >= a.size - faulty.size
  if not honest.any(node => b.has(node)) {
    pigeonhole_in_range(honest + b, node => node, 0, cluster.nodes)
  }
}
