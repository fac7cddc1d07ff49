import ./filings

// A line for sender 0's filing, which is given to node 0.
fn line(sent: Tick, filing: Size) -> Line {
  id = FilingId { sender: 0, number: filing }
  Line { number: 1, sent, filing: filings.sign(id, "kettle"), recipients: :only([0]) }
}

fn answer(filing: Size, number: Size, title: Str) -> Answer {
  Answer { id: FilingId { sender: 0, number: filing }, number, title }
}

test "a receipt takes the same answer from more than f different nodes" {
  var senders = Senders(Cluster { nodes: 7 }, [line(0, 1)], 200)
  _ = senders.take_due(0)
  for from in [1, 4, 1, 4, 1, 4, 7] { senders.hear(1, from, answer(1, 5, "loom")) }
  senders.hear(2, 0, answer(1, 6, "loom"))
  senders.hear(2, 2, answer(1, 5, "kettle"))
  senders.hear(2, 3, answer(2, 5, "loom"))
  expect senders.receipts == [none] and not senders.are_satisfied()

  senders.hear(3, 5, answer(1, 5, "loom"))
  expect senders.receipts == [Receipt { answer: answer(1, 5, "loom"), at: 3 }]
  expect senders.are_satisfied()
}

test "answers from before a line's tick don't count for it" {
  var senders = Senders(Cluster {}, [line(5, 1), line(0, 1)], 200)
  expect senders.take_due(0) == [line(0, 1)]
  senders.hear(4, 0, answer(1, 1, "kettle"))
  expect senders.take_due(5) == [line(5, 1)]
  senders.hear(5, 1, answer(1, 1, "kettle"))
  senders.hear(6, 1, answer(1, 1, "kettle"))
  senders.hear(7, 0, answer(1, 1, "kettle"))
  expect senders.receipts.map(receipt => receipt?.at) == [7, 5]
}

type Early = Int where 0 <= it <= 12
type Few = Int where 1 <= it <= 2
type Retry = Int where 1 <= it <= 10

data Told { at: Early, from: u8, filing: Few, number: Few, is_reworded: Bool }

fn Told.answer(self) -> Answer {
  answer(@filing, @number, if @is_reworded { "loom" } else { "kettle" })
}

// Goes through the answers for one line alone, as the rule is worded.
fn slow_receipt(line: Line, told: [Told], nodes: Int) -> Receipt? {
  var said = Map<Answer, Set<Int>>()
  for each_told in told {
    answer = each_told.answer()
    if each_told.at < line.sent or answer.id != line.filing.id { continue }
    said.get_or_insert(answer, Set()).add(Int(each_told.from) % nodes)
    if said[answer].size > (nodes - 1) / 3 { return Receipt { answer, at: each_told.at } }
  }

  none
}

test "whatever the nodes say, each line is sent, retried and answered as if it were alone" (
  is_large: Bool,
  retry: Retry,
  drawn_lines: [(Early, Few); 6],
  drawn_answers: [Told; 40],
) {
  nodes = if is_large { 7 } else { 4 }
  lines = drawn_lines.map(((sent, filing)) => line(sent, filing))
  told = drawn_answers.sorted_by(answer => answer.at)
  expected = lines.map(line => slow_receipt(line, told, nodes))

  var senders = Senders(Cluster { nodes }, lines, retry)
  for now in 0..30 {
    expect senders.take_due(now) == lines.filter(line => line.sent == now)
    for answer in told {
      if answer.at == now { senders.hear(now, Int(answer.from) % nodes, answer.answer()) }
    }

    var overdue = List<Filing>(), is_any_waiting = false
    for at, line in lines {
      is_waiting = not (expected[at] is some(receipt) and receipt.at <= now)
      if is_waiting and line.sent + retry == now { overdue.push(line.filing) }
      if is_waiting { is_any_waiting = true }
    }

    expect senders.take_overdue(now) == overdue
    expect senders.are_satisfied() == not is_any_waiting
  }

  expect senders.receipts == expected
}
