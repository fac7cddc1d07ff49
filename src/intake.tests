fn parse(text: [u8]) -> List<Line> {
  var parser = Parser(4)
  for line in text.split('\n') { parser.add(line) }
  parser.finish()
}

fn signed(sender: Size, number: Size, title: Str) -> Filing {
  filings.sign(FilingId { sender, number }, title)
}

test "lines keep the file's order, and skipped ones count in their numbers" {
  text = "# Monday\n40 7/2 0,3 Folding kettle\n\n \t\n  # Early\n0 1000000000/0 all Loom #2\n"
  expect parse(text) == [
    Line { number: 2, sent: 40, filing: signed(7, 2, "Folding kettle"), recipients: :only([0, 3]) },
    Line { number: 6, sent: 0, filing: signed(1_000_000_000, 0, "Loom #2"), recipients: :all },
  ]
}

test "the same line can be spaced and spelled in several ways" {
  text = each(
    "40\t7/2\t3,0\tFolding  kettle",
    " \t40  7/2 \t 3,0 \t Folding  kettle \t\r",
    "040 07/002 03,0,3 \u{a0}Folding  kettle\u{3000}",
  )

  expect parse(text) == parse("40 7/2 3,0 Folding  kettle")
}

test "a title can be in any script, and a comment needn't be UTF-8" {
  title = each("Théière à vapeur", "\u{200f}קומקום", "急須", "# 1", "all")
  expect parse(concat(["# ", [u8(0xe9)], "\n0 1/1 2 {title}"]))[0].filing.title == title
}

test "a bad line is refused, with its number and its first problem" {
  (text, problem) = each(
    ("soon 7/1 all Kettle", Problem.bad_tick),
    ("-1 7/1 all Kettle", Problem.bad_tick),
    ("+1 7/1 all Kettle", Problem.bad_tick),
    ("1000000001 7/1 all Kettle", Problem.bad_tick),
    ("99999999999999999999 7/1 all Kettle", Problem.bad_tick),
    ("0", Problem.bad_filing),
    ("0 7 all Kettle", Problem.bad_filing),
    ("0 7/ all Kettle", Problem.bad_filing),
    ("0 /1 all Kettle", Problem.bad_filing),
    ("0 7/1/2 all Kettle", Problem.bad_filing),
    ("0 1000000001/1 all Kettle", Problem.bad_filing),
    ("0 7/1000000001 all Kettle", Problem.bad_filing),
    ("0 7/1", Problem.bad_nodes),
    ("0 7/1 Folding kettle", Problem.bad_nodes),
    ("0 7/1 0, Kettle", Problem.bad_nodes),
    ("0 7/1 0,,1 Kettle", Problem.bad_nodes),
    ("0 7/1 all,1 Kettle", Problem.bad_nodes),
    ("0 7/1 0,4 Kettle", Problem.unknown_node),
    ("0 7/1 100 Kettle", Problem.unknown_node),
    ("0 7/1 all", Problem.no_title),
    ("0 7/1 all \t ", Problem.no_title),
    ("0 7/1 all Folding\tkettle", Problem.bad_title),
    ("0 7/1 all Folding\rkettle", Problem.bad_title),
    ("0 7/1 all Kettle\u{0}", Problem.bad_title),
    ("0 7/1 all \u{1b}[1mKettle", Problem.bad_title),
    ("0 7/1 all Ket\u{7f}tle", Problem.bad_title),
    ("0 7/1 all Ket\u{9f}tle", Problem.bad_title),
  )

  expect parse("\n0 1/1 all Loom\n{text}\nworse") fails BadLine { number: 3, problem }
}

expect parse(concat(["0 7/1 all Th", [u8(0xe9)]])) fails BadLine { number: 1, problem: :not_utf8 }

test "no bytes make it panic" (start: Bool, bytes: List<u8>) {
  _ = parse(concat([if start { "0 7/1 0" } else { "" }, bytes])) catch _ { [] }
}
