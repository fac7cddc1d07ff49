// An honest node. It has no clock or network of its own: its caller passes in the time, filings and
// messages, and takes out what it has to send.
import ./admission { Refusal }
import ./cluster { Cluster, NodeId, Position, Tick }
import ./docket { Docket }
import ./entries { Batch, Entry, Proposal }
import ./filings { Filing, FilingId }
import ./ledger { Ledger, holds }
import ./messages { Message, Progress, Step }
import ./plans { Plan }
import ./pool { Pool }
import ./register { Answer, confirms, lists }
import ./slot { Slot, has_accepted, has_backed }
import ./voter { Cast, includes, is_lawful }
import ./votes { Key, Phase, Tally }

// A message for every node, including its sender, unless it names one.
pub data Outgoing { to: NodeId? = none, message: Message }

pub fn Outgoing.is_for(self, node: NodeId) -> Bool { @to is none or @to == node }

// Where a message for a later period is kept. Each of a period's positions has its own place, which
// those of later periods use again. For each place, a node's proposal is kept, which has no phase,
// and one of its votes in each phase. That vote can be of any round, and the next one replaces it.
data EarlyKey { from: NodeId, place: Size, phase: Phase? }

data EarlyStep { position: Position, step: Step }

// A batch that `from` proposed for a position, whether or not that's its own.
data Offer { from: NodeId, position: Position, entry: Entry }

pub type Node {
  key: Key,
  pub readonly ledger: Ledger,
  pub readonly decisions: List<Tally> = [],  // the certificate for each position in the log
  pool: Pool,
  period_began: Tick = 0,
  slots: List<Slot>,  // for the current period's positions
  retired: ProofOnly<List<Slot>> = proof_only([]),  // for all earlier positions
  claimed: Set<FilingId> = Set(),  // in the batches that it has voted for in this period
  docket: Docket,
  pub readonly refusals: Map<Position, Refusal> = Map(),  // of leaders' proposals
  early: Map<EarlyKey, EarlyStep> = Map(),  // from nodes that are already in a later period
  offers: ProofOnly<List<Offer>> = proof_only([]),  // all that it has received or made
  report_progress_at: Tick = 0,
  outbox: List<Outgoing> = [],
  announced: Size = 0,  // how many of the register's filings it has told their senders of
  pub readonly answers: ProofOnly<List<Answer>> = proof_only([]),  // all that it has given
}
  claim are_slots_of(@slots, @ledger.plan())
  claim @retired.size == @ledger.plan().start and every position, slot in @retired {
    slot.voter.cluster == @ledger.cluster and slot.voter.position == position
  }

  claim are_certificates_of(@decisions, @ledger.log, @ledger.cluster)

  // Every vote that it sends is one that its position's voter remembers.
  claim every outgoing in @outbox { is_on_record(outgoing.message, @retired, @slots) }

  claim every id: FilingId {
    @claimed.has(id) == any slot in @slots { has_accepted(slot.voter.history, id) }
  }

  claim every plan in @ledger.plans { were_admissible(plan, @ledger.log, @retired, @slots) }

  // Nobody can propose in a leader's name, not even while the node is behind.
  claim every slot in @slots {
    every entry: Entry {
      if has_backed(slot.voter.history, entry) {
        @offers.has(Offer { from: slot.leader, position: slot.voter.position, entry })
      }
    }
  }

  claim every key, early in @early { is_offered(@offers, key.from, early.position, early.step) }

  // Whatever it has told a sender is in its register, and stays there.
  claim every answer in @answers { confirms(@ledger.register.records, answer) }
  claim every method except [slot] { (old @answers).is_prefix_of(@answers) }

  // `receive` and `tick` say which offers they add.
  claim every method except [slot, receive, tick, propose] { @offers == old @offers }

  // A position's voter is never replaced, and forgets nothing.
  claim every method except [slot] {
    every position: Position {
      (old self).votes_at(position).is_prefix_of(@votes_at(position))
    }
  }

  // What's committed stays as it is.
  claim every method except [slot] {
    @ledger.cluster == old @ledger.cluster and (old @ledger.log).is_prefix_of(@ledger.log)
  }

// All the votes that the node has ever cast on the position.
pub spec fn Node.votes_at(self, position: Position) -> [Cast] {
  claim is_lawful(result, @ledger.cluster, position)

  history_at(@retired, @slots, position)
}

spec fn history_at(retired: [Slot], slots: [Slot], position: Position) -> [Cast] {
  if position < retired.size { return retired[position].voter.history }
  if position - retired.size >= slots.size { return [] }
  slots[position - retired.size].voter.history
}

spec fn is_on_record(message: Message, retired: [Slot], slots: [Slot]) -> Bool {
  if message is :step(position, :vote(signed)) {
    includes(history_at(retired, slots, position), signed.vote)
  } else {
    true
  }
}

spec fn is_offered(offers: [Offer], from: NodeId, position: Position, step: Step) -> Bool {
  if step is :propose(batch) {
    offers.has(Offer { from, position, entry: :batch(batch) })
  } else {
    true
  }
}

// Each filing that the node accepted in this period was in a bucket of its position's leader. It
// wasn't in an earlier period's log, and the node accepted it for no other position of the period.
spec fn were_admissible(plan: Plan, log: [Entry], retired: [Slot], slots: [Slot]) -> Bool {
  every position: Position {
    every id: FilingId {
      if plan.covers(position) and has_accepted(history_at(retired, slots, position), id) {
        plan.owner_of(id) == plan.leader_at(position)
          and (every at, entry in log { at >= plan.start or not holds(entry, id) })
          and every other: Position {
            if plan.covers(other) and has_accepted(history_at(retired, slots, other), id) {
              other == position
            }
          }
      }
    }
  }
}

// There's one slot for each of the period's positions, in order.
spec fn are_slots_of(slots: [Slot], plan: Plan) -> Bool {
  slots.size == plan.size() and every at, slot in slots {
    slot.voter.cluster == plan.cluster
      and slot.voter.position == plan.start + at
      and slot.leader == plan.leaders[at % plan.leaders.size]
  }
}

// A quorum committed each of the log's entries, for the very position that holds it.
spec fn are_certificates_of(decisions: [Tally], log: [Entry], cluster: Cluster) -> Bool {
  decisions.size == log.size and every position, decision in decisions {
    decision.certifies(cluster, position, :commit) and decision.vote.entry == log[position]
  }
}

// The node's clock starts at 0.
pub fn Node.new(key: Key, cluster: Cluster) -> Node {
  require key.node < cluster.nodes

  ledger = Ledger(cluster)
  slots = open_slots(key, ledger.plan(), 0)
  Node { key, ledger, pool: Pool(cluster), slots, docket: Docket(key) }
}

pub fn Node.id(self) -> NodeId { @key.node }

pub fn Node.take_outbox(edit self) -> List<Outgoing> { replace(edit @outbox, []) }

// Returns the answer for the sender, if the filing is already registered.
pub fn Node.submit(edit self, filing: Filing) -> Answer? {
  claim (result is not none) == lists(@ledger.register.records, filing.id)
  claim if result is some(answer) { answer.id == filing.id and @answers.has(answer) }

  answer = @ledger.register.answer_for(filing.id) else {
    @pool.add(filing)
    return none
  }

  @answers = proof_only(@answers + [answer])
  answer
}

// Returns an answer for the sender of each filing that it has registered since the last call.
pub fn Node.take_announcements(edit self) -> List<Answer> {
  claim @answers == old @answers + result

  register = @ledger.register
  first = replace(edit @announced, register.records.size)
  news = List.filled_by(register.records.size - first, at => register.answer_at(first + at))
  @answers = proof_only(@answers + news)
  news
}

pub fn Node.receive(edit self, now: Tick, from: NodeId, message: Message) {
  claim never uses Slot.accept except [Node.consider]

  // A proposal is only ever taken for the word of the node that sent it.
  claim every offer in @offers {
    (old @offers).has(offer)
      or (offer.from == from
        and offer.entry is :batch(batch)
        and message == :step(offer.position, :propose(batch)))
  }

  if from >= @ledger.cluster.nodes { return }
  if message is :step(position, :propose(batch)) {
    @offers = proof_only(@offers + [Offer { from, position, entry: :batch(batch) }])
  }

  match message {
    :step(position, step) => @handle(now, from, position, step)
    :progress(progress) => {
      for signed in progress.complaints { @docket.hear(@ledger.plan(), signed) }
      @help_catch_up(from, progress)
    }
    :decisions(tallies) => @catch_up(now, from, tallies)
  }

  @commit_decided(now)
}

pub fn Node.tick(edit self, now: Tick) {
  claim never uses Slot.accept except [Node.consider]
  claim every offer in @offers { (old @offers).has(offer) or offer.from == (old self).id() }

  for position in @ledger.log.size..@ledger.plan().end() {
    if @is_turn_to_propose(now, position) { @propose(now, position) }
    @slot(position).tick(now)
    @collect(position)
  }

  if now >= @report_progress_at {
    @report_progress_at = now + @ledger.cluster.resend_interval()
    @outbox.push(Outgoing { message: :progress(@progress()) })
  }
}

fn Node.slot(self, position: Position) -> edit Slot { @slots[position - @ledger.plan().start] }

// Moves what a slot has to send into the node's outbox. On most ticks there's nothing.
fn Node.collect(edit self, position: Position) {
  if not @slot(position).has_steps_to_send() { return }
  steps = @slot(position).take_outbox()
  for step in take steps { @outbox.push(Outgoing { message: :step(position, step) }) }
}

fn Node.handle(edit self, now: Tick, from: NodeId, position: Position, step: Step) {
  proved require is_offered(@offers, from, position, step)

  if position < @ledger.plan().start { return }
  if position >= @ledger.plan().end() { return @keep_for_later(from, position, step) }
  match step {
    :propose(batch) => @consider(now, from, position, batch)
    :vote(signed) => @slot(position).count_vote(now, signed)
    :stalled(stall) => @slot(position).hear_stall(now, from, stall)
    :settle(settlement) => @slot(position).hear_settlement(now, from, settlement)
  }

  @collect(position)
}

// Keeps a period's worth of messages from each node, so that it can vote as soon as it has caught
// up, but nobody can flood it. What it drops will be sent again, or made up for by a decision.
fn Node.keep_for_later(edit self, from: NodeId, position: Position, step: Step) {
  proved require is_offered(@offers, from, position, step)

  places = @ledger.cluster.longest_period()
  if position >= @ledger.plan().end() + places and not @may_be_left_behind() { return }
  phase: Phase? = match step {
    :propose(_) => none
    :vote(signed) => signed.vote.phase
    :stalled(_) | :settle(_) => return
  }

  key = EarlyKey { from, place: position % places, phase }
  if @early.get(key) is some(kept) and kept.position > position { return }
  @early[key] = EarlyStep { position, step }
}

// The others wait for a leader in each period, but can get many periods ahead of any other node.
fn Node.may_be_left_behind(self) -> Bool {
  plan = @ledger.plan()
  not plan.leaders.has(@id()) or plan.cluster.is_due_to_rest(@id(), plan.period + 1)
}

fn Node.progress(self) -> Progress {
  var undecided = List<Position>()
  for position in @ledger.log.size..@ledger.plan().end() {
    if @slot(position).decision is none { undecided.push(position) }
  }

  Progress { log_size: @ledger.log.size, undecided, complaints: @docket.signatures() }
}

// On a good network, one answer brings a node up to date. It has no more periods than that takes,
// so that one question can't cost the whole log.
fn Node.help_catch_up(edit self, to: NodeId, progress: Progress) {
  var missing = List<Tally>()
  if progress.log_size < @decisions.size {
    most = @ledger.cluster.max_lag() * @ledger.cluster.longest_period()
    missing.extend(@decisions[progress.log_size..].first_items(most))
  }

  // A node stops voting on a position once it has decided it. If it kept the decision to itself
  // until it was committed, one leader's stall could make the next leader's position stall too.
  for position in @ledger.log.size..@ledger.plan().end() {
    if @slot(position).decision is some(decision) and progress.undecided.has(position) {
      missing.push(decision)
    }
  }

  if not missing.is_empty() { @outbox.push(Outgoing { to, message: :decisions(missing) }) }
}

fn Node.catch_up(edit self, now: Tick, from: NodeId, tallies: [Tally]) {
  size_before = @ledger.log.size
  for tally in tallies {
    if @ledger.plan().covers(tally.vote.position) {
      @slot(tally.vote.position).learn(now, tally)
      @commit_decided(now)
    }
  }

  // Asking for more at once lets it gain on the nodes that are still working.
  if @ledger.log.size > size_before {
    @outbox.push(Outgoing { to: from, message: :progress(@progress()) })
  }
}

fn Node.is_turn_to_propose(self, now: Tick, position: Position) -> Bool {
  plan = @ledger.plan()
  plan.leader_at(position) == @id()
    and now >= proposal_time(plan, position, @period_began)
    and @slot(position).awaits_batch()
}

// A leader proposes even if it has no filings, so that it isn't taken for a failed one.
fn Node.propose(edit self, now: Tick, position: Position) {
  chosen = @pool.oldest(
    @ledger.cluster.batch_size,
    bucket => @ledger.plan().owners[bucket] == @id(),
    id => not @claimed.has(id),
  )

  batch = Frozen.of(Proposal {
    filings: chosen,
    complaints: @docket.own_complaints(@ledger.plan()),
    petitions: @docket.ready_petitions(@ledger.plan()),
  })

  @offers = proof_only(@offers + [Offer { from: @id(), position, entry: :batch(batch) }])
  @consider(now, @id(), position, batch)
}

// Every batch comes through here before the node votes for it in round 0, even its own.
fn Node.consider(edit self, now: Tick, proposer: NodeId, position: Position, batch: Batch) {
  proved require is_offered(@offers, proposer, position, :propose(batch))
  claim before Slot.accept(_, _, accepted) {
    spec plan = (old @ledger).plan()
    proposer == plan.leader_at(position) and every filing in accepted.filings {
      plan.owner_of(filing.id) == proposer
        and not lists(old @ledger.register.records, filing.id)
        and not (old @claimed).has(filing.id)
    }
  }

  if not @slot(position).awaits_batch() { return }
  match admission.refusal(@ledger.plan(), @ledger.register, @claimed, proposer, position, batch) {
    some(:not_the_leader) => {}  // Anyone can send this, so it isn't held against the leader.
    some(refusal) => @refusals[position] = refusal
    none => {
      add_ids(edit @claimed, batch.filings)
      @slot(position).accept(now, batch)
    }
  }
}

fn add_ids(edit ids: Set<FilingId>, filings: [Filing]) {
  claim every id: FilingId {
    ids.has(id) == ((old ids).has(id) or any filing in filings { filing.id == id })
  }

  for filing in filings { ids.add(filing.id) }
}

// Positions are decided in any order, and committed in the order of the log.
fn Node.commit_decided(edit self, now: Tick) {
  while @slot(@ledger.log.size).decision is not none {
    @commit_next(now)
    if @ledger.log.size == @ledger.plan().start { @handle_early_steps(now) }
  }
}

// If the position is the last of its period, this begins the next period.
fn Node.commit_next(edit self, now: Tick) {
  decision = @slot(@ledger.log.size).decision else panic("the position is decided")
  entry = decision.vote.entry
  if entry is :batch(batch) {
    for filing in batch.filings { @pool.remove(filing.id) }
  }

  @decisions.push(decision)
  @ledger.append(entry)
  if @ledger.log.size == @ledger.plan().start {
    @period_began = now
    @docket.begin_period(@ledger.plan(), stallers(@slots))
    @retired = proof_only(@retired + @slots)
    @slots = open_slots(@key, @ledger.plan(), now)
    @claimed.clear()
  }

  // Retiring the slots changes no position's votes.
  prove every position: Position {
    every id: FilingId {
      has_accepted(history_at(@retired, @slots, position), id)
        == has_accepted(history_at(old @retired, old @slots, position), id)
    }
  }
}

fn Node.handle_early_steps(edit self, now: Tick) {
  for key, early in replace(edit @early, Map()) {
    @handle(now, key.from, early.position, early.step)
  }
}

// The leaders whose positions stalled in a period that has ended. One with an empty position is
// left out, since the log already counts that as its failure for the period.
fn stallers(slots: [Slot]) -> List<NodeId> {
  var stalled = Set<NodeId>(), closed = Set<NodeId>()
  for slot in slots {
    if slot.has_stalled() { stalled.add(slot.leader) }
    if slot.decision?.vote.entry is some(:empty) { closed.add(slot.leader) }
  }

  stalled.difference(closed).keys()
}

fn open_slots(key: Key, plan: Plan, now: Tick) -> List<Slot> {
  claim are_slots_of(result, plan)

  patience = plan.patience()
  List.filled_by(plan.size(), at => {
    position = plan.start + at
    leader = plan.leader_at(position)
    Slot(key, plan.cluster, position, leader, proposal_time(plan, position, now) + patience)
  })
}

fn proposal_time(plan: Plan, position: Position, period_began: Tick) -> Tick {
  period_began + (plan.turn_at(position) + 1) * plan.cluster.turn_interval
}
