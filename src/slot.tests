import ./entries { Entry }
import ./samples { batch_of, entry_of, tally_of }
import ./votes { Vote }

// A slot for a position that node 0 leads, and that stalls at tick 60.
fn new_slot(node: NodeId) -> Slot { Slot(votes.issue_key(node), Cluster {}, 0, 0, 60) }

type Group { slots: List<Slot>, now: Tick = 0 }

fn Group.new() -> Group { Group { slots: List.filled_by(4, node => new_slot(node)) } }

fn Group.run(edit self, ticks: Int, arrives: fn(NodeId, NodeId, Step) -> Bool) {
  for _ in 0..ticks {
    @now += 1
    for from in 0..4 {
      @slots[from].tick(@now)
      for step in @slots[from].take_outbox() {
        for to in 0..4 {
          if arrives(from, to, step) { @deliver(from, to, step) }
        }
      }
    }
  }
}

fn Group.deliver(edit self, from: NodeId, to: NodeId, step: Step) {
  edit slot = @slots[to]
  match step {
    :propose(batch) => if slot.awaits_batch() { slot.accept(@now, batch) }
    :vote(signed) => slot.count_vote(@now, signed)
    :stalled(stall) => slot.hear_stall(@now, from, stall)
    :settle(settlement) => slot.hear_settlement(@now, from, settlement)
  }
}

fn Group.move_to(edit self, round: Round) {
  for from in 0..4 {
    for to in 0..4 {
      @deliver(from, to, :stalled(Stall { wanted: round, prepared: none }))
    }
  }
}

fn Group.has_decided(self, nodes: [Int], round: Round, entry: Entry) -> Bool {
  nodes.all(
    node => @slots[node].decision?.vote == Vote { position: 0, round, phase: :commit, entry }
  )
}

test "a leader's batch is decided in round 0, even if its first messages are lost" {
  var group = Group()
  group.slots[0].accept(0, batch_of([4]))
  group.run(each(0, 20), (_, _, _) => false)
  group.run(25, (_, _, _) => true)
  expect group.has_decided([0, 1, 2, 3], 0, entry_of([4]))
}

test "a silent leader's position is closed as empty, but not before its deadline" {
  var group = Group()
  group.run(59, (from, _, _) => from != 0)
  expect group.slots.all(slot => slot.awaits_batch())

  group.run(30, (from, _, _) => from != 0)
  expect group.has_decided([1, 2, 3], 1, :empty)
}

test "a coordinator that missed a prepared batch hears of it from the others, and finishes it" {
  var group = Group()
  group.slots[0].accept(0, batch_of([4]))
  group.run(
    10,
    (_, to, step) => to != 1 and not (step is :vote(signed) and signed.vote.phase is :commit),
  )

  group.run(100, (_, _, step) => not (step is :vote(signed) and signed.vote.round == 0))
  expect group.has_decided([0, 1, 2, 3], 1, entry_of([4]))
}

test "a silent coordinator doesn't cost the round" {
  var group = Group()
  group.run(100, (from, _, _) => from != 1)
  expect group.has_decided([0, 2, 3], 1, :empty)
}

test "with a silent coordinator, the others finish a batch that only one of them saw prepared" {
  var group = Group()
  group.slots[3].learn(0, prepared_in(0, entry_of([4])))
  group.run(100, (from, _, _) => from != 1)
  expect group.has_decided([0, 2, 3], 1, entry_of([4]))
}

test "nodes that would each settle differently are brought together by the next coordinator" {
  var group = Group()
  group.slots[2].learn(0, prepared_in(0, entry_of([4])))

  // Node 1 is silent, and only a settlement can tell the others of node 2's certificate.
  group.move_to(1)
  group.run(55, (from, _, step) => from != 1 and step is :vote(_))
  expect [0, 2, 3].all(node => group.slots[node].voter.has_prepared)

  group.move_to(2)
  group.run(50, (from, _, step) => from != 1 and step is :vote(_) | :settle(_))
  expect group.has_decided([0, 2, 3], 2, entry_of([4]))
}

test "a dishonest coordinator can waste its round with a certificate that only it has" {
  var group = Group()
  group.move_to(1)
  group.deliver(1, 3, :settle(Settlement { round: 1, prepared: prepared_in(0, entry_of([4])) }))
  group.run(200, (from, _, _) => from != 1)
  expect group.has_decided([0, 2, 3], 2, :empty)
}

test "a batch that one node has decided isn't closed by the others" {
  var group = Group()
  group.slots[0].accept(0, batch_of([4]))
  group.run(
    10,
    (_, to, step) => to == 0 or not (step is :vote(signed) and signed.vote.phase is :commit),
  )
  expect group.has_decided([0], 0, entry_of([4])) and group.slots[1].decision is none

  group.run(
    100,
    (from, _, step) => from != 0 and not (step is :vote(signed) and signed.vote.round == 0),
  )
  expect group.has_decided([1, 2, 3], 1, entry_of([4]))
}

test "one node can't force a new round, and two can" {
  var slot = new_slot(3)
  slot.hear_stall(1, 0, Stall { wanted: 1 << 56, prepared: none })
  expect slot.voter.round == 0 and slot.take_outbox() == []

  slot.hear_stall(1, 1, Stall { wanted: 2, prepared: none })
  expect slot.voter.round == 2
}

test "a node joins f + 1 that ask for a round, and only enters it with a quorum" {
  var slot = Slot(votes.issue_key(6), Cluster { nodes: 7 }, 0, 0, 60)
  for (from, has_stalled, round) in [(0, false, 0), (1, false, 0), (2, true, 0), (3, true, 1)] {
    slot.hear_stall(1, from, Stall { wanted: 1, prepared: none })
    expect slot.has_stalled() == has_stalled and slot.voter.round == round
  }
}

test "only the round's coordinator can settle it for another node" {
  var slot = new_slot(3)
  for from in 0..2 {
    slot.hear_stall(1, from, Stall { wanted: 1, prepared: none })
  }

  slot.hear_settlement(2, 2, Settlement { round: 1, prepared: none })
  expect not slot.voter.has_prepared

  slot.hear_settlement(2, 1, Settlement { round: 1, prepared: none })
  expect slot.voter.has_prepared
}

fn prepared_in(round: Round, entry: Entry, position: Position = 0) -> Tally {
  tally_of(Vote { position, round, phase: :prepare, entry }, [0, 1, 2])
}

fn Slot.move_to(edit self, round: Round, prepared: Tally? = none) {
  for from in [0, 1] { @hear_stall(1, from, Stall { wanted: round, prepared }) }
}

test "round r lasts r timeouts" {
  round = each(1..=3)
  var slot = new_slot(3)
  slot.move_to(round)
  slot.tick(round * 60)
  expect slot.wanted[3] == round

  slot.tick(1 + round * 60)
  expect slot.wanted[3] == round + 1
}

test "a node waits half a round for the coordinator, and then votes without it" {
  round = each(1, 2, 4)
  var slot = new_slot(3)
  slot.move_to(round)
  slot.tick(round * 30)
  expect not slot.voter.has_prepared

  _ = slot.take_outbox()
  slot.tick(1 + round * 30)
  vote = Vote { position: 0, round, phase: :prepare, entry: :empty }
  expect slot.take_outbox() == [:vote(votes.issue_key(3).sign(vote))]
}

test "a settlement can't undo a lock with a stale, misplaced, short or missing certificate" {
  var slot = new_slot(3)
  slot.move_to(1)
  slot.learn(1, prepared_in(1, entry_of([4])))
  slot.move_to(4)
  hostile: List<Tally?> = [
    none,
    prepared_in(0, entry_of([8])),
    prepared_in(2, entry_of([8]), position: 4),
    prepared_in(4, entry_of([8])),
    tally_of(prepared_in(2, :empty).vote, [0, 1]),
  ]

  for prepared in hostile {
    slot.hear_settlement(2, 0, Settlement { round: 4, prepared })
  }

  expect not slot.voter.has_prepared

  slot.hear_settlement(2, 0, Settlement { round: 4, prepared: prepared_in(1, entry_of([4])) })
  expect slot.voter.has_prepared
}

test "a coordinator settles on the newest certificate that it's told of, in any order" {
  var slot = new_slot(3)
  newest = prepared_in(1, entry_of([4]))
  slot.move_to(3, prepared_in(0, :empty))
  for prepared in [newest, prepared_in(0, :empty), prepared_in(2, :empty, position: 4)] {
    slot.hear_stall(1, 2, Stall { wanted: 3, prepared })
  }

  slot.tick(100)
  expect slot.take_outbox().has(:settle(Settlement { round: 3, prepared: newest }))
}

test "a vote for another position doesn't use up its signer's vote" {
  var slot = new_slot(3)
  vote = Vote { position: 0, round: 0, phase: :commit, entry: :empty }
  slot.count_vote(1, votes.issue_key(0).sign(Vote { ..vote, position: 1 }))
  for signer in 0..3 { slot.count_vote(1, votes.issue_key(signer).sign(vote)) }
  expect slot.decision?.vote == vote
}

test "a vote counts once, and a stranger's or a short certificate doesn't count" {
  var slot = new_slot(3)
  vote = Vote { position: 0, round: 0, phase: :commit, entry: :empty }
  for signer in [0, 0, 1, 4] { slot.count_vote(1, votes.issue_key(signer).sign(vote)) }
  slot.learn(1, tally_of(vote, [0, 1]))
  expect slot.decision is none

  slot.count_vote(1, votes.issue_key(2).sign(vote))
  expect slot.decision?.vote == vote
}
