// The rules for how one node votes on one position. Only this module signs votes, so agreement
// doesn't depend on timers, retries or anything else in the node.
//
// In each round a node votes to prepare at most one entry. If it sees a quorum prepare an entry, it
// votes to commit it, and is then locked. A quorum of commits decides the position.
import ./cluster { Cluster, Position }
import ./entries { Entry }
import ./votes { Key, Phase, Round, SignedVote, Tally, Vote }

// A vote, with the certificate that allowed it.
pub data Cast { vote: Vote, basis: Tally? }

pub type Voter {
  key: Key,
  pub readonly cluster: Cluster,
  pub readonly position: Position,
  pub readonly round: Round = 0,
  pub readonly has_prepared: Bool = false,  // in this round
  locked_round: Round? = none,              // the last round in which it voted to commit
  pub readonly history: ProofOnly<List<Cast>> = proof_only([]),
}
  claim every cast in @history { is_founded(cast, @cluster, @position) }
  claim every a in @history {
    every b in @history { are_consistent(a, b) }
  }
  claim every cast in @history {
    cast.vote.round <= @round and match cast.vote.phase {
      :prepare => cast.vote.round < @round or @has_prepared
      :commit => @locked_round is some(locked) and cast.vote.round <= locked
    }
  }

// Whether these votes on one position follow the rules, as those of every Voter do.
pub spec fn is_lawful(history: [Cast], cluster: Cluster, position: Position) -> Bool {
  every a in history {
    is_founded(a, cluster, position) and every b in history { are_consistent(a, b) }
  }
}

pub spec fn includes(history: [Cast], vote: Vote) -> Bool {
  any cast in history { cast.vote == vote }
}

// A commit rests on a quorum of prepares in its own round. A prepare rests on one from an earlier
// round, unless it's for the leader's own proposal or for closing the position.
pub spec fn is_founded(cast: Cast, cluster: Cluster, position: Position) -> Bool {
  vote = cast.vote
  basis =
    cast.basis else return vote.phase is :prepare and (vote.round == 0 or vote.entry is :empty)
  basis.certifies(cluster, position, :prepare)
    and basis.vote.entry == vote.entry
    and match vote.phase {
      :prepare => basis.vote.round < vote.round
      :commit => basis.vote.round == vote.round
    }
}

// A node prepares one entry in a round, and after a commit, only what a quorum has prepared since.
pub spec fn are_consistent(a: Cast, b: Cast) -> Bool {
  if b.vote.phase is :commit { return true }
  match a.vote.phase {
    :prepare => a.vote.round != b.vote.round or a.vote.entry == b.vote.entry
    :commit =>
      b.vote.round <= a.vote.round or (b.basis is some(basis) and a.vote.round <= basis.vote.round)
  }
}

pub fn Voter.new(key: Key, cluster: Cluster, position: Position) -> Voter {
  Voter { key, cluster, position }
}

pub fn Voter.enter(edit self, round: Round) {
  require round > @round
  claim @history == old @history

  @round = round
  @has_prepared = false
}

// Votes to prepare the entry in the current round, if the rules allow it. `basis` shows that a
// quorum prepared the entry in an earlier round.
pub fn Voter.prepare(edit self, entry: Entry, basis: Tally?) -> SignedVote? {
  claim @history
    == old @history + if result is some(signed) { [Cast { vote: signed.vote, basis }] } else { [] }

  if @has_prepared or not @may_prepare(entry, basis) { return none }
  vote = Vote { position: @position, round: @round, phase: :prepare, entry }
  @has_prepared = true
  @history = proof_only(@history + [Cast { vote, basis }])
  @key.sign(vote)
}

fn Voter.may_prepare(self, entry: Entry, basis: Tally?) -> Bool {
  prepared = basis else return @round == 0 or (@locked_round is none and entry is :empty)
  if @locked_round is some(locked) and prepared.vote.round < locked { return false }
  prepared.certifies(@cluster, @position, :prepare)
    and prepared.vote.round < @round
    and prepared.vote.entry == entry
}

// Votes once to commit an entry that a quorum has prepared in the current round.
pub fn Voter.commit(edit self, prepared: Tally) -> SignedVote? {
  claim @history
    == old @history
      + if result is some(signed) { [Cast { vote: signed.vote, basis: prepared }] } else { [] }

  if @locked_round == @round or prepared.vote.round != @round { return none }
  if not prepared.certifies(@cluster, @position, :prepare) { return none }
  vote = Vote { ..prepared.vote, phase: :commit }
  @locked_round = @round
  @history = proof_only(@history + [Cast { vote, basis: prepared }])
  @key.sign(vote)
}
