import ./filings

test "a repeat keeps its first place and its first title" {
  first = filings.sign(FilingId { sender: 0, number: 1 }, "kettle")
  second = filings.sign(FilingId { sender: 1, number: 1 }, "kettle")
  var register = Register()
  register.enter(first, 0)
  register.enter(second, 1)
  register.enter(filings.sign(first.id, "a better kettle"), 2)

  expect register.records
    == [Record { filing: first, position: 0 }, Record { filing: second, position: 1 }]
  expect register.has(first.id) and not register.has(FilingId { sender: 0, number: 2 })
}
