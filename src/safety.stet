// The proofs about a whole cluster of Nodes. They hold whatever the network does, and whatever up
// to f faulty nodes send.
import ./agreement { World, decisions_agree }
import ./cluster { Cluster, NodeId, Position }
import ./ledger { longer_log_extends_register, same_log_same_plan }
import ./node { Node }
import ./voter { includes }
import ./votes { Tally }

// Every node of a cluster, at any moment. The faulty ones' states play no part.
pub spec data Office { cluster: Cluster, nodes: List<Node>, faulty: List<NodeId> }

pub spec fn Office.is_honest(self, id: Int) -> Bool {
  0 <= id < @nodes.size and not @faulty.has(id)
}

// All that's assumed: at most f nodes are faulty, the others have the same settings, and no
// certificate that one of those has acted on has a forged signature.
pub spec fn Office.is_possible(self) -> Bool {
  @faulty.size <= @cluster.max_faulty()
    and @nodes.size == @cluster.nodes
    and every id, node in @nodes {
      @faulty.has(id) or (node.ledger.cluster == @cluster and @holds_no_forgery(node))
    }
}

spec fn Office.holds_no_forgery(self, node: Node) -> Bool {
  (every decision in node.decisions { @is_genuine(decision) }) and every position: Position {
    every cast in node.votes_at(position) {
      if cast.basis is some(basis) { @is_genuine(basis) }
    }
  }
}

// Each honest node that the tally names did cast that vote.
spec fn Office.is_genuine(self, tally: Tally) -> Bool {
  every signer in tally.signers {
    if @is_honest(signer) {
      includes(@nodes[signer].votes_at(tally.vote.position), tally.vote)
    }
  }
}

// Two honest nodes have the same log, register and plans, as far as the one that's behind has got.
pub proof fn honest_nodes_agree(office: Office, behind: NodeId, ahead: NodeId) {
  require office.is_possible(), office.is_honest(behind), office.is_honest(ahead)

  spec a = office.nodes[behind].ledger
  spec b = office.nodes[ahead].ledger

  require a.log.size <= b.log.size

  claim a.log.is_prefix_of(b.log)
  claim a.register.records.is_prefix_of(b.register.records)
  claim every period in 0..min(a.plans.size, b.plans.size) { a.plans[period] == b.plans[period] }

  prove every position in 0..a.log.size { a.log[position] == b.log[position] } by {
    entries_agree(office, behind, ahead, position)
  }

  longer_log_extends_register(a.log, b.log)
  prove every period in 0..min(a.plans.size, b.plans.size) {
    a.plans[period] == b.plans[period]
  } by {
    same_log_same_plan(a, b, period)
  }
}

proof fn entries_agree(office: Office, a: NodeId, b: NodeId, position: Position) {
  require office.is_possible(), office.is_honest(a), office.is_honest(b)
  require position < office.nodes[a].ledger.log.size, position < office.nodes[b].ledger.log.size
  claim office.nodes[a].ledger.log[position] == office.nodes[b].ledger.log[position]

  decisions_agree(
    office.world_at(position),
    office.nodes[a].decisions[position],
    office.nodes[b].decisions[position],
  )
}

spec fn Office.world_at(self, position: Position) -> World {
  require @is_possible()
  claim result.is_possible()

  histories = @nodes.map(node => node.votes_at(position))
  World { cluster: @cluster, position, histories, faulty: @faulty }
}
