import ./cluster { Cluster }
import ./samples { batch_of, filing }

// Judges a batch for position 1, which is node 1's. Filing 9 is registered, and 13 is claimed.
fn judge(proposer: NodeId, numbers: [Int]) -> Refusal? {
  var register = Register()
  register.enter(filing(9), 0)
  claimed = Set.of([filing(13).id])
  refusal(Plan.first(Cluster {}), register, claimed, proposer, 1, batch_of(numbers))
}

test "a leader may propose new filings from its own buckets, or none" {
  expect judge(1, [1, 5, 17, 21]) is none
  expect judge(1, []) is none
}

test "one filing from another leader's bucket spoils the batch" {
  expect judge(1, [1, 2]) == :foreign_bucket(filing(2).id)
}

test "a repeat is refused, whether it's registered, claimed or in the same batch" {
  expect judge(1, [1, 9]) == :repeated(filing(9).id)
  expect judge(1, [1, 13]) == :repeated(filing(13).id)
  expect judge(1, [1, 5, 1]) == :repeated(filing(1).id)
}

test "another leader's position and an oversized batch are refused" {
  expect judge(2, [2]) == :not_the_leader
  expect judge(1, [1, 5, 17, 21, 25]) == :too_large
}
