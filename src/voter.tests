import ./samples { entry_of, tally_of }

fn new_voter() -> Voter { Voter(votes.issue_key(0), Cluster {}, 5) }

fn prepared(round: Round, entry: Entry, signers: [Int] = [1, 2, 3]) -> Tally {
  tally_of(Vote { position: 5, round, phase: :prepare, entry }, signers)
}

test "a node prepares one entry in a round, and commits once" {
  var voter = new_voter()
  expect voter.prepare(entry_of([1]), none)?.vote == prepared(0, entry_of([1])).vote
  expect voter.prepare(entry_of([5]), none) is none
  expect voter.commit(prepared(0, entry_of([1])))?.vote.phase == Phase.commit
  expect voter.commit(prepared(0, entry_of([1]))) is none
}

test "a commit needs a quorum of this cluster, for this position and this round" {
  var voter = new_voter()
  vote = prepared(0, :empty).vote
  expect voter.commit(tally_of(vote, [1, 2, 2])) is none
  expect voter.commit(tally_of(vote, [1, 2, 4])) is none
  expect voter.commit(tally_of(Vote { ..vote, position: 6 }, [1, 2, 3])) is none
  expect voter.commit(prepared(1, :empty)) is none
}

test "after a stall, nobody can slip in a new batch" {
  var voter = new_voter()
  voter.enter(1)
  expect voter.prepare(entry_of([1]), none) is none
  expect voter.prepare(entry_of([1]), prepared(0, entry_of([5]))) is none
  expect voter.prepare(entry_of([1]), prepared(0, entry_of([1]), [1, 2])) is none
  expect voter.prepare(:empty, none) is not none
}

test "a locked node only follows a certificate that's as new as its lock" {
  var voter = new_voter()
  voter.enter(1)
  expect voter.commit(prepared(1, entry_of([1]))) is not none

  voter.enter(3)
  expect voter.prepare(:empty, none) is none
  expect voter.prepare(entry_of([5]), prepared(0, entry_of([5]))) is none
  expect voter.prepare(entry_of([1]), prepared(1, entry_of([1]))) is not none

  voter.enter(4)
  expect voter.prepare(:empty, prepared(2, :empty)) is not none
}
