// What a plotter does with the messages that the honest rules would have it send.
import ../cluster { NodeId }
import ../messages { Message }

pub type Lag = Int where 0 <= it <= 90  // in sixtieths of the timeout

pub type Timing = prompt | late(Lag) | withheld

// When a plotter sends each kind of message, by the number of the node that it's for, mod 7.
pub data Tactic {
  propose: [Timing; 7],
  prepare: [Timing; 7],
  commit: [Timing; 7],
  other: [Timing; 7],
}

// A plotter has one tactic for its own positions, and one for all else. If it's two-faced, it also
// equivocates.
pub data Conduct { is_two_faced: Bool = false, as_leader: Tactic, as_voter: Tactic }

pub const straight = Tactic {
  propose: [:prompt; 7],
  prepare: [:prompt; 7],
  commit: [:prompt; 7],
  other: [:prompt; 7],
}

// It holds back its commits and all that could make up for them, such as its answers.
pub const withholding_commits = Tactic { ..straight, commit: [:withheld; 7], other: [:withheld; 7] }

pub const obedient = Conduct { as_leader: straight, as_voter: straight }

pub fn Conduct.timing(self, is_leader: Bool, to: NodeId, message: Message) -> Timing {
  tactic = if is_leader { @as_leader } else { @as_voter }
  match message {
    :step(_, :propose(_)) => tactic.propose[to % 7]
    :step(_, :vote(signed)) if signed.vote.phase is :prepare => tactic.prepare[to % 7]
    :step(_, :vote(_)) => tactic.commit[to % 7]
    else => tactic.other[to % 7]
  }
}
