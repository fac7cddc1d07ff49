// Dishonest nodes that follow no rules at all. They overhear every message, pool their keys, and
// send whatever they can build from the two. They only lack the honest nodes' keys.
import random
import ./cluster { NodeId, Position }
import ./complaints { Complaint }
import ./entries { Batch, Entry, Proposal }
import ./filings { Filing }
import ./messages { Message, Progress, Settlement, Stall, Step }
import ./network { Packet }
import ./node { Node }
import ./petitions { Petition, SignedComplaint }
import ./register { Answer }
import ./votes { Phase, Round, SignedVote, Tally, Vote }

const largest = 1 << 56  // of a position or a round

pub type Vandals {
  nodes: List<NodeId>,
  rng: random.Rng,
  filings: List<Filing> = [],
  tallies: Map<Position, List<Tally>> = Map(),  // of every vote that they've heard, and theirs too
  last_votes: Map<(NodeId, Position), SignedVote> = Map(),
  wanted: Map<(NodeId, Position), Round> = Map(),
  complaints: List<SignedComplaint> = [],
}

pub fn Vandals.new(nodes: [NodeId], seed: Int) -> Vandals {
  Vandals { nodes, rng: random.stream(seed, 2) }
}

pub fn Vandals.overhear(edit self, packet: Packet) {
  match packet {
    :filing(filing) => @filings.push_unique(filing)
    :message(from, message) => match message.value {
      :step(position, :vote(signed)) if not @nodes.has(from) => {
        @last_votes[(from, position)] = signed
        @collect(signed)
      }
      :step(position, :stalled(stall)) => @wanted[(from, position)] = stall.wanted
      :progress(progress) => for signed in progress.complaints {
        if not @nodes.has(signed.complainer) { @complaints.push_unique(signed) }
      }
      else => {}
    }
  }
}

fn Vandals.collect(edit self, signed: SignedVote) {
  edit tallies = @tallies.get_or_insert(signed.vote.position, [])
  if edit tallies.first_where(tally => tally.vote == signed.vote) is some(tally) {
    return tally.add(signed)
  }

  var tally = Tally.of(signed)
  for node in @nodes { tally.add(votes.issue_key(node).sign(signed.vote)) }
  tallies.push(tally)
}

// Returns messages for one honest node, each with its sender. Every vandal tries the same trick on
// the same position, so one of them is likely to be its leader or its round's coordinator.
pub fn Vandals.attack(edit self, target: Node) -> List<(NodeId, Message)> {
  position = @position_near(target)
  round = @round_near(target, position)
  var tricks = List<Message>()
  match @rng.below(10) {
    0 => tricks.push(:step(position, :propose(@batch(target))))
    1 => {
      wanted = @pick([round, round + 1, largest])
      tricks.push(:step(position, :stalled(Stall { wanted, prepared: @tally_near(position) })))
    }
    2 | 3 | 4 => {
      settlement = Settlement { round, prepared: @tally_near(position) }
      tricks.push(:step(position, :settle(settlement)))
    }
    5 => tricks.push(:progress(@question(target)))
    6 => tricks.push(:decisions(@answer(target)))
    7 => {
      // Somebody else's vote, perhaps for a position that it wasn't cast for.
      signer = NodeId(@rng.below(target.ledger.cluster.nodes))
      if @last_votes.get((signer, @position_near(target))) is some(signed) {
        tricks.push(:step(position, :vote(signed)))
      }
    }
    else => return @false_votes(target, position, round)
  }

  @nodes.flat_map(from => tricks.map(message => (from, message)))
}

// An answer about a filing that they've overheard, with a title that it was sent with, or another.
pub fn Vandals.false_answer(edit self) -> Answer? {
  filing = try @rng.choice(@filings)
  title = if @rng.below(4) == 0 { "Perpetual motion" } else { filing.title }
  Answer { id: filing.id, number: @rng.below(4), title }
}

// They mostly tell each node that they agree with it, in both phases.
fn Vandals.false_votes(
  edit self,
  target: Node,
  position: Position,
  round: Round,
) -> List<(NodeId, Message)> {
  var entry = if @rng.below(2) == 0 { Entry.empty } else { :batch(@batch(target)) }
  if @last_votes.get((target.id(), position)) is some(signed) and @rng.below(4) > 0 {
    entry = signed.vote.entry
  }

  @nodes.flat_map(from => Phase.all.map(phase => {
    signed = votes.issue_key(from).sign(Vote { position, round, phase, entry })
    (from, Message.step(position, :vote(signed)))
  }))
}

// Mostly a position that the node still has open, and else a closed one or one that's yet to come.
fn Vandals.position_near(edit self, target: Node) -> Position {
  ledger = target.ledger
  match @rng.below(20) {
    0 => largest
    1 | 2 => @rng.below(ledger.plan().end() + 2 * ledger.cluster.longest_period())
    3..=9 => ledger.log.size
    else => @rng.between(ledger.log.size, ledger.plan().end() - 1)
  }
}

fn Vandals.round_near(edit self, target: Node, position: Position) -> Round {
  wanted = @wanted.get((target.id(), position)) else 0
  @pick([wanted, wanted, wanted, max(wanted - 1, 0), wanted + 1])
}

// It can be of any round and either phase, short of a quorum, or for another position.
fn Vandals.tally_near(edit self, position: Position) -> Tally? {
  at = match @rng.below(4) {
    0 => return none
    1 => position - 1 - @rng.below(8)
    else => position
  }

  @rng.choice(try @tallies.get(try Position.of(at)))
}

// It may be fair, or too large, or have filings that are repeats or in other leaders' buckets.
fn Vandals.batch(edit self, target: Node) -> Batch {
  plan = target.ledger.plan()
  is_stealing = @rng.below(3) == 0
  choices = @filings.filter(filing => is_stealing or @nodes.has(plan.owner_of(filing.id)))
  var filings = List<Filing>()
  for _ in 0..@pick([0, 1, 1, 2, plan.cluster.batch_size + 1]) {
    if @rng.choice(choices) is some(filing) { filings.push(filing) }
  }

  complaints = plan.leaders
    .filter(node => not @nodes.has(node))
    .map(leader => Complaint { leader, period: plan.period - 1 })
  signatures = @signatures(target)
  var petition = Petition.of(signatures[0])
  for signed in signatures { petition.add(signed) }
  Frozen.of(Proposal { filings, complaints, petitions: [petition] })
}

// They all sign one complaint. It's made up, or else an honest node's, however old.
fn Vandals.signatures(edit self, target: Node) -> List<SignedComplaint> {
  plan = target.ledger.plan()
  var signatures = List<SignedComplaint>()
  if @rng.below(2) == 0 and @rng.choice(@complaints) is some(signed) { signatures.push(signed) }
  complaint = signatures.first()?.complaint else Complaint {
    leader: @rng.below(plan.cluster.nodes + 1),
    period: @pick([max(plan.period - 1, 0), @rng.below(plan.period + 2), largest]),
  }

  signatures + @nodes.map(node => petitions.sign(votes.issue_key(node), complaint))
}

fn Vandals.question(edit self, target: Node) -> Progress {
  Progress {
    log_size: @pick([0, target.ledger.log.size, target.ledger.log.size + 1, largest]),
    undecided: List.filled_by(@rng.below(20), _ => @position_near(target)),
    complaints: @signatures(target),
  }
}

fn Vandals.answer(edit self, target: Node) -> List<Tally> {
  var tallies = List<Tally>()
  for _ in 0..@rng.below(8) {
    if @tally_near(@position_near(target)) is some(tally) { tallies.push(tally) }
  }

  tallies
}

fn Vandals.pick(edit self, choices: [Int]) -> Int { choices[@rng.below(choices.size)] }
