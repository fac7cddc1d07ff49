stet 55 sha384:26ddffcae810c9e652173bd82c143449b901fbec22662ef3d37be99e9c436ea6b13803723d2f2c6d0cbd96cded67af8a

// All that this program may access. If its code needs more, stet check says what to add.
limits src/main.stet
  may read $--intake
  only src/main may use ports

  // These lines stand in for cryptography: nobody can sign in another's name.
  only src/workload, src/intake may use src/filings.sign
  only src/simulation may use src/votes.issue_key
  only src/voter may use src/votes.Key.sign
  only src/docket may use src/petitions.sign

  // A vote for a leader's batch has no way around the node's check of it.
  only src/slot may use src/voter.Voter.new
  only src/slot may use src/voter.Voter.prepare
  only src/slot may use src/voter.Voter.commit
  only src/node may use src/slot.Slot.accept
