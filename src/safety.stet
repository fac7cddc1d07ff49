// The proofs about a whole cluster of Nodes. They hold whatever the network does, and whatever up
// to f faulty nodes send.
import ./agreement { World, decisions_agree, first_prepares, shared_honest_node }
import ./cluster { Cluster, NodeId, Position }
import ./entries { Entry }
import ./filings { FilingId }
import ./ledger { has_no_repeat, holds, longer_log_extends_register, same_log_same_plan }
import ./node { Node }
import ./register { Answer, confirms }
import ./senders { Senders, has_said }
import ./slot { has_accepted }
import ./voter { includes }
import ./votes { Tally, Vote }

// Every node of a cluster, at any moment. The faulty ones' states play no part.
pub spec data Office { cluster: Cluster, nodes: List<Node>, faulty: List<NodeId> }

pub spec fn Office.is_honest(self, id: Int) -> Bool {
  0 <= id < @nodes.size and not @faulty.has(id)
}

// All that's assumed: at most f nodes are faulty, the others have the same settings, and no
// certificate that one of those has acted on has a forged signature.
pub spec fn Office.is_possible(self) -> Bool {
  @faulty.size <= @cluster.max_faulty()
    and @nodes.size == @cluster.nodes
    and every id, node in @nodes {
      @faulty.has(id) or (node.ledger.cluster == @cluster and @holds_no_forgery(node))
    }
}

spec fn Office.holds_no_forgery(self, node: Node) -> Bool {
  (every decision in node.decisions { @is_genuine(decision) }) and every position: Position {
    every cast in node.votes_at(position) {
      if cast.basis is some(basis) { @is_genuine(basis) }
    }
  }
}

// Each honest node that the tally names did cast that vote.
spec fn Office.is_genuine(self, tally: Tally) -> Bool {
  every signer in tally.signers {
    if @is_honest(signer) {
      includes(@nodes[signer].votes_at(tally.vote.position), tally.vote)
    }
  }
}

// Two honest nodes have the same log, register and plans, as far as the one that's behind has got.
pub proof fn honest_nodes_agree(office: Office, behind: NodeId, ahead: NodeId) {
  require office.is_possible(), office.is_honest(behind), office.is_honest(ahead)

  spec a = office.nodes[behind].ledger
  spec b = office.nodes[ahead].ledger

  require a.log.size <= b.log.size

  claim a.log.is_prefix_of(b.log)
  claim a.register.records.is_prefix_of(b.register.records)
  claim every period in 0..min(a.plans.size, b.plans.size) { a.plans[period] == b.plans[period] }

  prove every position in 0..a.log.size { a.log[position] == b.log[position] } by {
    entries_agree(office, behind, ahead, position)
  }

  longer_log_extends_register(a.log, b.log)

  // Plans follow from the log alone.
  prove every period in 0..min(a.plans.size, b.plans.size) {
    a.plans[period] == b.plans[period]
  } by {
    same_log_same_plan(a, b, period)
  }
}

// The senders know the cluster's settings, and the network says truly who sent an answer. The
// faulty nodes' answers can be anything.
pub spec fn Office.serves(self, senders: Senders) -> Bool {
  senders.cluster == @cluster and every heard in senders.heard {
    if @is_honest(heard.from) { @nodes[heard.from].answers.has(heard.answer) }
  }
}

// A receipt is never false. Some honest node's register already has the line's filing at that
// number with that title, and so has that of every honest node which has got that far. None has
// the filing at another number.
pub proof fn receipts_are_true(
  office: Office,
  senders: Senders,
  line: Size,
  answer: Answer,
  node: NodeId,
) {
  require office.is_possible(), office.serves(senders), office.is_honest(node)
  require line < senders.lines.size,
    senders.receipts[line] is some(receipt) and receipt.answer == answer

  spec records = office.nodes[node].ledger.register.records
  claim answer.id == senders.lines[line].filing.id
  claim any id, other in office.nodes {
    office.is_honest(id) and confirms(other.ledger.register.records, answer)
  }

  claim records.size < answer.number or confirms(records, answer)
  claim every at, record in records { record.filing.id != answer.id or at + 1 == answer.number }

  spec backer = office.honest_backer(senders.backers[line])
  prove has_said(senders.heard, backer, answer, senders.lines[line].sent)
  prove confirms(office.nodes[backer].ledger.register.records, answer)
  if office.nodes[node].ledger.log.size <= office.nodes[backer].ledger.log.size {
    honest_nodes_agree(office, node, backer)
  } else {
    honest_nodes_agree(office, backer, node)
  }
}

// Of more than f different nodes, one is honest.
spec fn Office.honest_backer(self, backers: [NodeId]) -> NodeId {
  opaque

  require backers.size > @faulty.size, backers.all_distinct(node => node)
  claim backers.has(result) and not @faulty.has(result)

  if backers.all(node => @faulty.has(node)) { proof pigeonhole(backers, node => node, @faulty) }
  backers.first_where(node => not @faulty.has(node)) else 0
}

// No leader gets a filing from another leader's bucket into an honest node's log, even at a
// position whose proposal that node never saw.
pub proof fn nothing_is_stolen(office: Office, node: NodeId, position: Position, id: FilingId) {
  require office.is_possible(), office.is_honest(node)

  spec ledger = office.nodes[node].ledger

  require position < ledger.log.size, holds(ledger.log[position], id)

  spec plan = ledger.plans[ledger.period_of(position)]
  claim plan.owner_of(id) == plan.leader_at(position)

  spec witness = office.witness(node, position, position)
  same_period(office, node, witness, position, id)
}

// No filing is in an honest node's log twice, so the register never has a repeat to leave out.
pub proof fn nothing_is_repeated(office: Office, node: NodeId) {
  require office.is_possible(), office.is_honest(node)

  spec log = office.nodes[node].ledger.log
  claim every entry in log { has_no_repeat(entry) }
  claim every later in 0..log.size {
    every earlier in 0..later {
      every id: FilingId { not (holds(log[earlier], id) and holds(log[later], id)) }
    }
  }

  prove every position in 0..log.size { has_no_repeat(log[position]) } by {
    batch_has_no_repeat(office, node, position)
  }

  prove every later in 0..log.size {
    every earlier in 0..later {
      every id: FilingId { not (holds(log[earlier], id) and holds(log[later], id)) }
    }
  } by {
    not_at_both(office, node, earlier, later, id)
  }
}

proof fn batch_has_no_repeat(office: Office, node: NodeId, position: Position) {
  require office.is_possible(), office.is_honest(node)

  spec log = office.nodes[node].ledger.log

  require position < log.size

  claim has_no_repeat(log[position])

  if log[position] is :batch(_) {
    spec witness = office.witness(node, position, position)
    prove includes(office.nodes[witness].votes_at(position), first_vote(position, log[position]))
  }
}

// One honest node accepted both batches. It would have refused the later one if the earlier was in
// its log, and else whichever it was offered second.
proof fn not_at_both(
  office: Office,
  node: NodeId,
  earlier: Position,
  later: Position,
  id: FilingId,
) {
  require office.is_possible(), office.is_honest(node)

  spec log = office.nodes[node].ledger.log

  require earlier < later < log.size

  claim not (holds(log[earlier], id) and holds(log[later], id))

  if holds(log[earlier], id) and holds(log[later], id) {
    spec witness = office.witness(node, earlier, later)
    prove has_accepted(office.nodes[witness].votes_at(earlier), id)
    prove has_accepted(office.nodes[witness].votes_at(later), id)
    spec theirs = office.nodes[witness].ledger
    spec plan = theirs.plans[theirs.period_of(later)]
    prove not plan.covers(earlier)

    // So the earlier batch was in its log before it accepted the later one.
    prove earlier < plan.start <= theirs.log.size
    entries_agree(office, node, witness, earlier)
  }
}

// A node that accepted a filing for a position had the same plan for it as a node that's committed
// it.
proof fn same_period(
  office: Office,
  node: NodeId,
  witness: NodeId,
  position: Position,
  id: FilingId,
) {
  require office.is_possible(), office.is_honest(node), office.is_honest(witness)

  spec ours = office.nodes[node].ledger
  spec theirs = office.nodes[witness].ledger

  require position < ours.log.size, has_accepted(office.nodes[witness].votes_at(position), id)

  claim position < theirs.plan().end()
    and ours.plans[ours.period_of(position)] == theirs.plans[theirs.period_of(position)]

  prove every at in 0..min(ours.log.size, theirs.log.size) { ours.log[at] == theirs.log[at] } by {
    entries_agree(office, node, witness, at)
  }

  same_log_same_plan(ours, theirs, min(ours.period_of(position), theirs.period_of(position)))
}

// An honest node that voted in round 0 for both of these batches of the node's log.
spec fn Office.witness(self, node: NodeId, a: Position, b: Position) -> NodeId {
  opaque

  require @is_possible(), @is_honest(node)

  spec log = @nodes[node].ledger.log

  require a < log.size, log[a] is :batch(_), b < log.size, log[b] is :batch(_)

  claim @is_honest(result)
  claim includes(@nodes[result].votes_at(a), first_vote(a, log[a]))
  claim includes(@nodes[result].votes_at(b), first_vote(b, log[b]))

  for_a = first_prepares(@world_at(a), @nodes[node].decisions[a])
  for_b = first_prepares(@world_at(b), @nodes[node].decisions[b])
  shared_honest_node(@world_at(a), for_a, for_b)
}

spec fn first_vote(position: Position, entry: Entry) -> Vote {
  Vote { position, round: 0, phase: :prepare, entry }
}

proof fn entries_agree(office: Office, a: NodeId, b: NodeId, position: Position) {
  require office.is_possible(), office.is_honest(a), office.is_honest(b)
  require position < office.nodes[a].ledger.log.size, position < office.nodes[b].ledger.log.size
  claim office.nodes[a].ledger.log[position] == office.nodes[b].ledger.log[position]

  decisions_agree(
    office.world_at(position),
    office.nodes[a].decisions[position],
    office.nodes[b].decisions[position],
  )
}

spec fn Office.world_at(self, position: Position) -> World {
  require @is_possible()
  claim result.is_possible()

  histories = @nodes.map(node => node.votes_at(position))
  World { cluster: @cluster, position, histories, faulty: @faulty }
}
