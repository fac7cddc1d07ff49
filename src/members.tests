import ./filings
import ./samples { entry_of, filing, tally_of }
import ./votes { Vote }

test "what each kind of member tells a sender" {
  reworded = filings.sign(filing(4).id, "loom")
  truth = Answer { id: reworded.id, number: 2, title: "kettle" }
  lie = Answer { id: reworded.id, number: 1, title: "loom" }
  fault: Fault? = each(none, :ignore, :repeat, :steal, :equivocate, :silent, :forge)
  var member = Member(votes.issue_key(3), Cluster {}, fault)
  before = member.submit(reworded)

  vote = Vote { position: 0, round: 0, phase: :commit, entry: entry_of([8, 4]) }
  member.receive(1, 0, :decisions([tally_of(vote, [0, 1, 2])]))
  announced = member.take_announcements().filter(answer => answer.id == reworded.id)
  after = member.submit(reworded)

  answers = (before, announced, after)
  match fault {
    none | some(:repeat | :steal | :equivocate) => expect answers == ([], [truth], [truth])
    some(:ignore) => expect answers == ([], [truth], [])
    some(:silent) => expect answers == ([], [], [])
    some(:forge) => expect answers == ([lie, lie, lie], [], [lie, lie, lie])
  }
}
