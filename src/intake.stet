// The office's own filings, which are read from a file and replayed in place of drawn ones.
import unicode
import ./cluster { Interval, NodeCount, NodeId, Tick }
import ./filings { Filing, FilingId }

const max_lines = 1_000_000       // not counting those that are skipped
const max_number = 1_000_000_000  // for a tick, a sender or a sequence number
pub const default_retry = 200
const separators = ascii_set(" \t")

pub type Recipients = all | only(List<NodeId>)

// At the tick `sent`, a sender gives a filing to some of the nodes.
pub data Line { number: Size, sent: Tick, filing: Filing, recipients: Recipients }

// A line that has no receipt after `retry` ticks is given to every node.
pub data Intake { lines: List<Line>, retry: Interval = default_retry }

pub table Problem | message: LogLine {
  not_utf8        | "it isn't UTF-8"
  bad_tick        | "TICK has to be 0 to 1000000000"
  bad_filing      | "expected SENDER/NUMBER, each 0 to 1000000000"
  bad_nodes       | "NODES has to be all, or node numbers joined by commas"
  unknown_node    | "NODES has a node that isn't in the cluster"
  no_title        | "TITLE is missing"
  bad_title       | "TITLE has a control character"
  too_many        | "there are more than a million filings"
}

pub data BadLine { number: Size, problem: Problem }

// Takes a file's lines in turn.
pub type Parser { nodes: NodeCount, line_number: Size = 0, lines: List<Line> = [] }

pub fn Parser.new(nodes: NodeCount) -> Parser { Parser { nodes } }

pub fn Parser.add(edit self, bytes: [u8]) {
  @line_number += 1
  parsed = parse_line(bytes, @line_number, @nodes) catch problem {
    fail BadLine { number: @line_number, problem }
  }

  line = parsed else return
  if @lines.size == max_lines { fail BadLine { number: @line_number, problem: :too_many } }
  @lines.push(line)
}

pub fn Parser.finish(take self) -> List<Line> { @lines }

// Reads `TICK SENDER/NUMBER NODES TITLE`. Returns none for a blank line or a comment.
fn parse_line(bytes: [u8], number: Size, nodes: NodeCount) -> Line? {
  if bytes.trim_start().starts_with("#") { return none }
  text = bytes.utf8() else fail Problem.not_utf8
  if unicode.trim(text).is_empty() { return none }

  (tick, after_tick) = first_field(text)
  (id, after_id) = first_field(after_tick)
  (to, title) = first_field(after_id)
  sent = parse_number(tick) else fail Problem.bad_tick
  filing_id = parse_id(id) else fail Problem.bad_filing
  recipients = parse_recipients(to, nodes)
  Line { number, sent, filing: filings.sign(filing_id, parse_title(title)), recipients }
}

// Returns the field, and all that follows it.
fn first_field(text: Str) -> (Str, Str) {
  rest = text[text.skip(0, separators)..]
  end = rest.find_in(separators) else rest.size
  (rest[..end], rest[end..])
}

fn parse_number(text: Str) -> Size? { text.parse_digits_max(10, max_number) }

fn parse_id(text: Str) -> FilingId? {
  (sender, number) = text.cut('/')
  FilingId { sender: try parse_number(sender), number: try parse_number(try number) }
}

fn parse_recipients(text: Str, nodes: NodeCount) -> Recipients {
  if text == "all" { return :all }

  var named = List<NodeId>()
  for part in text.split(',') {
    node = part.parse_digits(10) else fail Problem.bad_nodes
    if node >= nodes { fail Problem.unknown_node }
    named.push_unique(node)
  }

  :only(named)
}

fn parse_title(text: Str) -> Text {
  title = unicode.trim(text)
  if title.is_empty() { fail Problem.no_title }
  for char in title.chars {
    if Int(char) is 0..=0x1f | 0x7f..=0x9f { fail Problem.bad_title }
  }

  title
}
