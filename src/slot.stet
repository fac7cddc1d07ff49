// One node's part in deciding one position: counting votes, noticing a stall, changing rounds and
// sending again what may have been lost. All that it sends goes to every node, including itself.
import ./cluster { Cluster, NodeId, Position, Tick }
import ./entries { Batch, Entry }
import ./filings { FilingId }
import ./ledger { has_no_repeat, holds }
import ./messages { Settlement, Stall, Step }
import ./voter { Cast, Voter, includes }
import ./votes { Key, Round, SignedVote, Tally }

pub type Slot {
  me: NodeId,
  pub readonly leader: NodeId,
  pub readonly voter: Voter,
  deadline: Tick,           // when the current round counts as stalled
  wanted: List<Round>,      // the highest round that each node has asked for
  settle_at: Tick? = none,  // when to settle the round on what this node knows
  resend_at: Tick = 0,
  sent: List<Step> = [],      // in the current round
  tallies: List<Tally> = [],  // of the current round
  prepared: Tally? = none,    // the newest certificate of prepares
  outbox: List<Step> = [],
  pub readonly decision: Tally? = none,
}
  // Only a quorum of commits decides a position.
  claim if @decision is some(tally) { tally.certifies(@voter.cluster, @voter.position, :commit) }

  // Its voter remembers every vote that it sends.
  claim are_on_record(@sent, @voter.history) and are_on_record(@outbox, @voter.history)

  claim every cast in @voter.history {
    if cast.vote.round == 0 and cast.vote.phase is :prepare { has_no_repeat(cast.vote.entry) }
  }

  // Only `accept` votes for a leader's proposal.
  claim every method except [accept] {
    every id: FilingId {
      has_accepted(@voter.history, id) == has_accepted(old @voter.history, id)
    }
  }

  claim every method except [accept] {
    every entry: Entry {
      has_backed(@voter.history, entry) == has_backed(old @voter.history, entry)
    }
  }

  // It keeps its place and its voter's memory, and never goes back on a decision.
  claim every method {
    @leader == old @leader
      and @voter.cluster == old @voter.cluster
      and @voter.position == old @voter.position
      and (old @voter.history).is_prefix_of(@voter.history)
      and if old @decision is not none { @decision == old @decision }
  }

pub spec fn are_on_record(steps: [Step], history: [Cast]) -> Bool {
  every step in steps {
    if step is :vote(signed) { includes(history, signed.vote) }
  }
}

// Whether one of the votes is to prepare, in the leader's own round, a batch that has this filing.
pub spec fn has_accepted(history: [Cast], id: FilingId) -> Bool {
  any cast in history {
    cast.vote.round == 0 and cast.vote.phase is :prepare and holds(cast.vote.entry, id)
  }
}

// Whether one of the votes is to prepare this entry in the leader's own round.
pub spec fn has_backed(history: [Cast], entry: Entry) -> Bool {
  any cast in history {
    cast.vote.round == 0 and cast.vote.phase is :prepare and cast.vote.entry == entry
  }
}

pub fn Slot.new(
  key: Key,
  cluster: Cluster,
  position: Position,
  leader: NodeId,
  deadline: Tick,
) -> Slot {
  claim result.voter.cluster == cluster and result.voter.position == position
  claim result.leader == leader and result.voter.history.is_empty() and result.decision is none

  Slot {
    me: key.node,
    leader,
    voter: Voter(key, cluster, position),
    deadline,
    wanted: List.filled(cluster.nodes, 0),
  }
}

pub fn Slot.has_steps_to_send(self) -> Bool { not @outbox.is_empty() }

pub fn Slot.take_outbox(edit self) -> List<Step> {
  claim are_on_record(result, @voter.history)

  replace(edit @outbox, [])
}

// Whether the node can still vote for the leader's proposal.
pub fn Slot.awaits_batch(self) -> Bool {
  @decision is none and @voter.round == 0 and not @voter.has_prepared
}

// Whether the node gave up on the leader's round, whatever was decided afterwards.
pub fn Slot.has_stalled(self) -> Bool { @wanted[@me] > 0 }

// Votes for the leader's batch, which the caller has checked. The leader also sends it out.
pub fn Slot.accept(edit self, now: Tick, batch: Batch) {
  require @awaits_batch()
  proved require has_no_repeat(:batch(batch))
  claim every id: FilingId {
    has_accepted(@voter.history, id)
      == (has_accepted(old @voter.history, id) or holds(:batch(batch), id))
  }

  claim every entry: Entry {
    has_backed(@voter.history, entry)
      == (has_backed(old @voter.history, entry) or entry == :batch(batch))
  }

  if @me == @leader { @send(now, :propose(batch)) }
  if @voter.prepare(:batch(batch), none) is some(signed) { @send(now, :vote(signed)) }
}

// Counts each node's first vote in each phase of the current round. A vote for a later round will
// be sent again.
pub fn Slot.count_vote(edit self, now: Tick, signed: SignedVote) {
  vote = signed.vote
  if @decision is not none or signed.signer >= @voter.cluster.nodes { return }
  if vote.position != @voter.position or vote.round != @voter.round { return }
  if @tallies.any(tally => tally.vote.phase == vote.phase and tally.signers.has(signed.signer)) {
    return
  }

  at = @tallies.find_where(tally => tally.vote == vote) else {
    @tallies.push(Tally.of(signed))
    return
  }

  @tallies[at].add(signed)
  if @tallies[at].signers.size == @voter.cluster.quorum() { @learn(now, @tallies[at]) }
}

// Acts on a certificate, whether this node collected it or another one did.
pub fn Slot.learn(edit self, now: Tick, tally: Tally) {
  if @decision is not none { return }
  if not tally.certifies(@voter.cluster, @voter.position, tally.vote.phase) { return }
  match tally.vote.phase {
    :commit => @decision = tally
    :prepare => {
      if tally.vote.round > (@prepared?.vote.round else -1) { @prepared = tally }
      if @voter.commit(tally) is some(signed) { @send(now, :vote(signed)) }
    }
  }
}

pub fn Slot.hear_stall(edit self, now: Tick, from: NodeId, stall: Stall) {
  if stall.prepared is some(tally) { @learn(now, tally) }
  if @decision is not none or stall.wanted <= @wanted[from] { return }
  @wanted[from] = stall.wanted

  // Of f + 1 nodes that ask for a round, one is honest, so it's safe to join them.
  @ask_for(now, @round_wanted_by(@voter.cluster.max_faulty() + 1))
}

pub fn Slot.hear_settlement(edit self, now: Tick, from: NodeId, settlement: Settlement) {
  // A settlement can't bring in a round 0 batch that the node hasn't checked.
  claim before Voter.prepare(voter, _, _) { voter.round > 0 }

  if @decision is not none or settlement.round != @voter.round { return }
  if from == @coordinator() { @follow(now, settlement) }
}

// Votes as the settlement says, unless the node has already voted in this round.
fn Slot.follow(edit self, now: Tick, settlement: Settlement) {
  if @voter.round == 0 { return }
  if @voter.prepare(settlement.entry(), settlement.prepared) is some(signed) {
    @send(now, :vote(signed))
  }
}

pub fn Slot.tick(edit self, now: Tick) {
  // The node's own settlement is no way around its check of a batch either.
  claim before Voter.prepare(voter, _, _) { voter.round > 0 }

  if @decision is not none { return }
  if now >= @deadline and @wanted[@me] <= @voter.round { @ask_for(now, @voter.round + 1) }
  if @settle_at is some(due) and now >= due {
    @settle_at = none
    own = Settlement { round: @voter.round, prepared: @prepared }
    if @coordinator() == @me { @send(now, :settle(own)) } else { @follow(now, own) }
  }

  if now >= @resend_at {
    @resend_at = now + @voter.cluster.resend_interval()
    @outbox.extend(@sent)
    if @has_stalled() { @outbox.push(@stall()) }
  }
}

// The nodes take turns, so at most f rounds in a row have a faulty coordinator.
fn Slot.coordinator(self) -> NodeId { (@leader + @voter.round) % @voter.cluster.nodes }

// Each round is longer than the last, so one is eventually long enough for the network. Its
// coordinator spends the first quarter hearing what the others have prepared. They wait for its
// settlement until halfway, and then each follows its own, so a dead coordinator doesn't cost the
// round. They only need a live one if they know of different certificates.
fn Slot.enter(edit self, now: Tick, round: Round) {
  length = @voter.cluster.timeout * round
  @voter.enter(round)
  @deadline = now + length
  @settle_at = now + if @coordinator() == @me { length / 4 } else { length / 2 }
  @sent.clear()
  @tallies.clear()
}

// A node only enters a round that a quorum has asked for. By then every honest node is bound to ask
// for it too, so none runs ahead alone.
fn Slot.ask_for(edit self, now: Tick, round: Round) {
  is_new = round > @wanted[@me]
  if is_new { @wanted[@me] = round }
  agreed = @round_wanted_by(@voter.cluster.quorum())
  is_entering = agreed > @voter.round
  if is_entering { @enter(now, agreed) }
  if is_new or is_entering { @outbox.push(@stall()) }
}

// The highest round that this many nodes have asked for, or gone past.
fn Slot.round_wanted_by(self, nodes: Size) -> Round { @wanted.sorted()[@wanted.size - nodes] }

fn Slot.stall(self) -> Step {
  :stalled(Stall { wanted: @wanted[@me], prepared: @prepared })
}

fn Slot.send(edit self, now: Tick, take step: Step) {
  proved require if step is :vote(signed) { includes(@voter.history, signed.vote) }

  @resend_at = now + @voter.cluster.resend_interval()
  @sent.push(step)
  @outbox.push(step)
}
