import ./complaints { Complaint }
import ./entries { Entry }
import ./filings
import ./petitions
import ./samples { batch_of, entry_of, filing, passing_on, petition_of, rest, tally_of, with_rests }
import ./votes { Vote }

fn new_node(id: NodeId) -> Node { Node(votes.issue_key(id), Cluster {}) }

// Whether the node votes for this proposal.
fn Node.accepts(edit self, from: NodeId, position: Position, numbers: [Int]) -> Bool {
  @receive(1, from, :step(position, :propose(batch_of(numbers))))
  @take_outbox()
    .any(sent => sent.message is :step(_, :vote(signed)) and signed.vote.entry == entry_of(numbers))
}

fn Node.hear_commits(edit self, position: Position, entry: Entry) {
  for from in 0..3 {
    signed = votes.issue_key(from).sign(Vote { position, round: 0, phase: :commit, entry })
    @receive(1, from, :step(position, :vote(signed)))
  }
}

fn Node.proposals_at(edit self, now: Tick) -> List<(Position, Batch)> {
  @tick(now)
  @take_outbox().filter_map(sent => {
    if sent.message is :step(position, :propose(batch)) { (position, batch) } else { none }
  })
}

test "a leader proposes its own buckets' oldest filings, each in one turn" {
  var node = new_node(1)
  for number in [21, 2, 1, 5, 3, 9, 13] { _ = node.submit(filing(number)) }
  expect node.proposals_at(9) == []
  expect node.proposals_at(10) == [(1, batch_of([21, 1, 5, 9]))]
  expect node.proposals_at(20) == [(5, batch_of([13]))]
}

test "a proposal from another leader's bucket gets no vote" {
  var node = new_node(3)
  expect not node.accepts(1, 1, [1, 2])
  expect node.refusals.get(1) == :foreign_bucket(filing(2).id)
  expect node.accepts(2, 2, [2])
}

test "an impostor can't take a position, or spoil it for its leader" {
  var node = new_node(3)
  expect not node.accepts(2, 1, [2]) and not node.accepts(2, 1, [1])
  expect node.accepts(1, 1, [1]) and node.refusals.is_empty()
}

test "a leader can't have one filing in two open positions" {
  var node = new_node(3)
  expect node.accepts(1, 5, [1])
  expect not node.accepts(1, 1, [1])
}

test "a proposal that arrives after its votes is accepted, and its next copy isn't a repeat" {
  var node = new_node(3)
  for from in 0..3 {
    vote = Vote { position: 1, round: 0, phase: :prepare, entry: entry_of([1]) }
    node.receive(1, from, :step(1, :vote(votes.issue_key(from).sign(vote))))
  }

  _ = node.take_outbox()
  expect node.accepts(1, 1, [1])
  expect not node.accepts(1, 1, [1]) and node.refusals.is_empty()
}

test "positions are committed in order, whatever order they're decided in" {
  var node = new_node(3)
  node.hear_commits(1, entry_of([1]))
  expect node.ledger.log == []

  node.hear_commits(0, :empty)
  expect node.ledger.log == [:empty, entry_of([1])]
}

test "a bucket's next owner takes over what's left in it, and can't repeat the rest" {
  var node = new_node(2)
  for number in [1, 5] { _ = node.submit(filing(number)) }
  expect node.accepts(1, 1, [5])
  for position in 0..8 {
    node.hear_commits(position, entry_of(if position == 5 { [1, 4] } else { [] }))
  }

  _ = node.submit(filing(1))
  expect node.proposals_at(11) == [(10, batch_of([5]))]
  expect not node.accepts(1, 9, [4])
}

test "a node answers once as it registers a filing, and whenever it's given that filing again" {
  var node = new_node(3)
  reworded = filings.sign(filing(5).id, "loom")
  expect node.submit(reworded) is none

  // A position that's decided isn't registered until those before it are.
  node.hear_commits(1, entry_of([1, 5]))
  expect node.take_announcements() == [] and node.submit(reworded) is none

  node.hear_commits(0, entry_of([4]))
  answers = node.take_announcements()
  expect answers.map(answer => (answer.id.number, answer.number)) == [(4, 1), (1, 2), (5, 3)]
  expect node.take_announcements() == []
  expect node.submit(reworded) == Answer { id: reworded.id, number: 3, title: "kettle" }
}

test "a leader proposes a filing once, with its first title, however it's sent again" {
  var node = new_node(1)
  reworded = filings.sign(filing(1).id, "loom")
  for sent in [filing(1), filing(1), reworded] { _ = node.submit(sent) }
  expect node.proposals_at(10) == [(1, batch_of([1]))]

  _ = node.submit(reworded)
  expect node.proposals_at(20) == [(5, batch_of([]))]
}

test "a node complains for one period of a leader that stalled, unless its position was closed" {
  var node = new_node(3)
  for position in [0, 3, 4, 7] { node.hear_commits(position, entry_of([])) }
  node.tick(80)
  for position in [1, 2, 5, 6] {
    node.hear_commits(position, if position == 6 { :empty } else { entry_of([]) })
  }

  complaint = Complaint { leader: 1, period: 0 }
  expect node.proposals_at(21).map(((_, batch)) => batch.complaints) == [[complaint], [complaint]]

  for position in 8..14 { node.hear_commits(position, entry_of([])) }
  expect node.proposals_at(21) == [(16, batch_of([])), (19, batch_of([]))]
}

test "a node complains of every leader that stalled" {
  var node = new_node(3)
  for position in [1, 3, 5, 7] { node.hear_commits(position, entry_of([])) }
  node.tick(80)
  for position in [0, 2, 4, 6] { node.hear_commits(position, entry_of([])) }
  expect node.proposals_at(11).map(((_, batch)) => batch.complaints)
    == [[Complaint { leader: 0, period: 0 }, Complaint { leader: 2, period: 0 }]]
}

test "a resting node keeps sending its complaint until it's upheld, or has lapsed" {
  (is_upheld, period, is_sent) =
    each((false, 1, true), (true, 2, false), (false, 8, true), (false, 9, false))
  var node = Node(votes.issue_key(3), with_rests(Cluster { turns: 1 }, [rest(3, 0, 99)]))
  for position in [0, 2] { node.hear_commits(position, entry_of([])) }
  node.tick(80)
  if is_upheld {
    node.hear_commits(3, passing_on([petition_of(1, 0, [0, 3])]))
  }

  node.hear_decisions(3 * period)

  expected: List<Complaint> = if is_sent { [Complaint { leader: 1, period: 0 }] } else { [] }
  expect node.progress().complaints
    == expected.map(complaint => petitions.sign(node.key, complaint))
}

fn Node.hear_complaint(edit self, complainer: NodeId, leader: NodeId, period: Size) {
  complaints = [petitions.sign(votes.issue_key(complainer), Complaint { leader, period })]
  @receive(1, 0, :progress(Progress { log_size: 0, undecided: [], complaints }))
}

test "a leader passes on each node's earliest stall that more than f nodes have signed for" {
  var node = new_node(0)
  node.hear_decisions(8 * 3)
  for (leader, period) in [(1, 2), (1, 1), (2, 2), (3, 3), (4, 2)] {
    for complainer in [2, 4, 3] { node.hear_complaint(complainer, leader, period) }
  }

  for _ in 0..2 { node.hear_complaint(2, 1, 0) }
  expect node.proposals_at(11).map(((_, batch)) => batch.petitions)
    == [[petition_of(1, 1, [2, 3]), petition_of(2, 2, [2, 3])]]
}

test "a complaint that an equivocator's twin has signed is sent on, but isn't the node's own" {
  var node = new_node(0)
  node.hear_decisions(8)
  node.hear_complaint(0, 1, 0)
  expect node.progress().complaints.size == 1
  expect node.proposals_at(11) == [(8, batch_of([]))]
}

test "a node waits twice as long for a leader once more than f have failed" {
  (failed, timeout) = each((1, 60), (2, 120))
  var node = new_node(3)
  for position in 0..8 {
    node.hear_commits(position, if position < failed { :empty } else { entry_of([]) })
  }

  // The period began at tick 1, so its first proposal is due at 11.
  node.tick(11 + timeout - 1)
  expect not node.slots[0].has_stalled()

  node.tick(11 + timeout)
  expect node.slots[0].has_stalled()
}

test "messages for the next period are kept until it begins, and later ones aren't" {
  var node = new_node(3)
  for position in 8..1000 { node.hear_commits(position, entry_of([position])) }
  expect node.early.size == 3 * 8

  for position in 0..8 { node.hear_commits(position, entry_of([])) }
  expect node.ledger.log.size == 16
}

fn Node.hear_decisions(edit self, until: Position) {
  @receive(1, 0, :decisions(List.filled_by(until, position => {
    tally_of(Vote { position, round: 0, phase: :commit, entry: entry_of([]) }, [0, 1, 2])
  })))
}

test "a node that's due to rest keeps the newest period's worth of messages, and no more" {
  var node = Node(votes.issue_key(3), with_rests(Cluster {}, [rest(3, 1, 1000)]))
  var positions = List.filled_by(992, at => 8 + at)
  if each(false, true) { positions.reverse() }
  for position in positions { node.hear_commits(position, entry_of([])) }
  expect node.early.size == 3 * 8

  node.hear_decisions(992)
  expect node.ledger.log.size == 1000
}

test "a node that sits out keeps messages for periods beyond the next" {
  var node = new_node(3)
  for position in 0..8 {
    node.hear_commits(position, if position == 3 { :empty } else { entry_of([]) })
  }

  // These are period 3's positions, and the node is in period 1.
  for position in 20..28 { node.hear_commits(position, entry_of([])) }
  node.hear_decisions(20)
  expect node.ledger.log.size == 28
}

test "an early proposal gets its vote as the period begins, and an impostor's doesn't" {
  var node = new_node(3)
  for from in each([1, 2], [2, 1]) {
    node.receive(1, from, :step(9, :propose(batch_of([4 * from]))))
  }

  for position in 0..8 { node.hear_commits(position, entry_of([])) }
  vote = Vote { position: 9, round: 0, phase: :prepare, entry: entry_of([4]) }
  expect node.take_outbox() == [Outgoing { message: :step(9, :vote(node.key.sign(vote))) }]
}

test "a node that missed several periods catches up from one other node" {
  var ahead = new_node(0), behind = new_node(3)
  for position in 0..100 {
    ahead.hear_commits(position, if position == 2 { :empty } else { entry_of([position]) })
  }

  behind.tick(0)
  for expected_size in [64, 100] {
    for sent in behind.take_outbox() { ahead.receive(1, 3, sent.message) }
    for sent in ahead.take_outbox() {
      if sent.to == 3 { behind.receive(2, 0, sent.message) }
    }

    expect behind.ledger.log.size == expected_size
  }

  expect behind.ledger.log == ahead.ledger.log and behind.ledger.plans == ahead.ledger.plans
}

test "a decision is passed on while an earlier position is still open" {
  var ahead = new_node(0), behind = new_node(3)
  for position in [1, 2] { ahead.hear_commits(position, entry_of([position])) }
  behind.hear_commits(2, entry_of([2]))

  behind.tick(0)
  for sent in behind.take_outbox() { ahead.receive(1, 3, sent.message) }
  answers = ahead.take_outbox()
  expect answers == [
    Outgoing { to: 3, message: :decisions(ahead.slots[1..2].filter_map(slot => slot.decision)) },
  ]

  behind.receive(2, 0, answers[0].message)
  behind.hear_commits(0, :empty)
  expect behind.ledger.log == [:empty, entry_of([1]), entry_of([2])]
}

test "a decision without a quorum of commits isn't believed" {
  var node = new_node(3)
  vote = Vote { position: 0, round: 0, phase: :commit, entry: entry_of([1]) }
  prepared = tally_of(Vote { ..vote, phase: :prepare }, [0, 1, 2])
  node.receive(1, 0, :decisions([tally_of(vote, [0, 1]), prepared]))
  expect node.ledger.log == []
}

fn Node.answer_size(edit self, from: NodeId, question: Progress) -> Int {
  @receive(1, from, :progress(question))
  @take_outbox().sum(sent => if sent.message is :decisions(tallies) { tallies.size } else { 0 })
}

test "no question gets more than eight periods and the open decisions, and a stranger's gets none" {
  var node = new_node(0)
  for position in 0..98 {
    if position != 96 { node.hear_commits(position, entry_of([])) }
  }

  undecided = List.filled(1000, Position(97)) + [0, 96, 104, 1 << 56]
  expect node.answer_size(3, Progress { log_size: 0, undecided }) == 64 + 1
  expect node.answer_size(3, Progress { log_size: 1 << 56, undecided }) == 1
  expect node.answer_size(4, Progress { log_size: 0, undecided }) == 0
}

test "with a long timeout, an answer has as many periods as could pass in it, and no more" {
  var node = Node(votes.issue_key(0), Cluster { timeout: 400 })
  for position in 0..200 { node.hear_commits(position, entry_of([])) }
  expect node.answer_size(3, Progress { log_size: 0, undecided: [] }) == 20 * 8
}
