// Describes a finished simulation: the periods, the merged register, each filing's wait and each
// line's receipt.
import unicode
import ./admission { Refusal }
import ./cluster { NodeId, Position }
import ./complaints
import ./intake { Line }
import ./ledger { Ledger }
import ./plans { Plan }
import ./senders { Receipt }
import ./simulation { Outcome, Scenario }

pub fn report(scenario: Scenario, outcome: Outcome) -> Text {
  ledger = outcome.longest_ledger()
  sections = [
    introduction(scenario),
    section("Periods", periods(ledger)),
    section("Refused proposals", refusals(outcome)),
    section("Register", register(ledger, outcome)),
    section("Still waiting", unregistered(outcome)),
    section("Receipts", receipts(scenario, outcome)),
    summary(outcome),
  ]

  sections.filter(text => not text.is_empty()).join("\n")
}

fn section(title: Str, body: Str) -> Text {
  if body.is_empty() { "" } else { "{title}\n{body}" }
}

fn spaced(numbers: [Int]) -> Text { numbers.map(number => "{number}").join(" ") }

fn introduction(scenario: Scenario) -> Text {
  cluster = scenario.cluster
  var text = "{cluster.nodes} nodes, of which {cluster.max_faulty()} may be faulty. "
  text.add("{cluster.bucket_count()} buckets. Seed {scenario.seed}.\n")
  for node, fault in scenario.faults { text.add("Node {node} {fault.description}.\n") }
  for outage in scenario.conditions.outages {
    text.add("Node {outage.node} is cut off from tick {outage.from} to {outage.until}.\n")
  }

  for rest in cluster.rests.value {
    text.add("Node {rest.node} rests from period {rest.from} to {rest.until}.\n")
  }

  text
}

fn periods(ledger: Ledger) -> Text {
  var rows: List<List<Text>> = [["period", "node", "buckets", "filings", "notes"]]
  for plan in ledger.plans {
    if plan.start == ledger.log.size { break }
    for node in 0..ledger.cluster.nodes {
      period = if node == 0 { "{plan.period}" } else { "" }
      rows.push([period, "{node}"] + leader_cells(ledger, plan, node))
    }
  }

  if rows.size == 1 { return "" }
  unicode.format_table(rows, [:right, :right, :left, :right, :left])
}

// What a node had in a period, and what it did with it.
fn leader_cells(ledger: Ledger, plan: Plan, node: NodeId) -> List<Text> {
  stall = upheld_complaint(ledger, plan, node)
  if plan.resting.has(node) { return ["-", "-", notes(["rests", stall])] }
  if not plan.leaders.has(node) { return ["-", "-", notes(["sits out", stall])] }

  var buckets = List<Int>(), closed = List<Int>(), ordered = 0
  for bucket, owner in plan.owners {
    if owner == node { buckets.push(bucket) }
  }

  for position in plan.start..min(plan.end(), ledger.log.size) {
    if plan.leader_at(position) != node { continue }
    match ledger.log[position] {
      :batch(batch) => ordered += batch.filings.size
      :empty => closed.push(position)
    }
  }

  closures = match closed.size {
    0 => ""
    1 => "position {closed[0]} closed as empty"
    else => "positions {spaced(closed)} closed as empty"
  }

  owned = if buckets.is_empty() { "none" } else { spaced(buckets) }
  [owned, "{ordered}", notes([closures, stall, forgiveness(ledger, plan, node)])]
}

fn notes(parts: [Text]) -> Text { parts.filter(part => not part.is_empty()).join("; ") }

// This is noted in the period that upholds it, since that's when it counts as a failure.
fn upheld_complaint(ledger: Ledger, plan: Plan, node: NodeId) -> Text {
  entries = ledger.log[plan.start..].first_items(plan.size())
  upheld = complaints.upheld_against(plan, node, entries) else return ""
  complainers = upheld.complainers.sorted().map(complainer => Int(complainer))
  "stalled in period {upheld.complaint.period}, according to nodes {spaced(complainers)}"
}

// A count falls as a period ends, so only the next period's plan shows it.
fn forgiveness(ledger: Ledger, plan: Plan, node: NodeId) -> Text {
  next = ledger.plans.get(plan.period + 1) else return ""
  has_fallen = next.standings[node].failures < plan.standings[node].failures
  if has_fallen { "one failure forgiven" } else { "" }
}

fn refusals(outcome: Outcome) -> Text {
  var refusers = Map<(Position, Refusal), List<Int>>()
  for node in outcome.honest {
    for position, refusal in node.refusals {
      refusers.get_or_insert((position, refusal), []).push(node.id())
    }
  }

  if refusers.is_empty() { return "" }
  ledger = outcome.longest_ledger()
  var rows: List<List<Text>> = [["position", "leader", "refused by", "reason"]]
  for entry in refusers.entry_list().sorted_by(entry => entry.key.0) {
    (position, refusal) = entry.key
    leader = ledger.plan_at(position).leader_at(position)
    rows.push(["{position}", "{leader}", spaced(entry.value), explain(refusal)])
  }

  unicode.format_table(rows, [:right, :right, :left, :left])
}

fn explain(refusal: Refusal) -> Text {
  match refusal {
    :not_the_leader => "the position is another leader's"
    :too_large => "the batch is too large"
    :foreign_bucket(id) => "{id} is in another leader's bucket"
    :repeated(id) => "{id} is a repeat"
  }
}

fn register(ledger: Ledger, outcome: Outcome) -> Text {
  if ledger.register.records.is_empty() { return "" }
  sent_at = Map.of(outcome.submissions, submission => (submission.filing.id, submission.sent))
  var rows: List<List<Text>> = [
    ["no.", "filing", "title", "bucket", "period", "position", "leader", "sent", "wait"],
  ]

  for at, record in ledger.register.records {
    id = record.filing.id
    plan = ledger.plan_at(record.position)
    rows.push([
      "{at + 1}",
      "{id}",
      record.filing.title,
      "{id.bucket(ledger.cluster)}",
      "{plan.period}",
      "{record.position}",
      "{plan.leader_at(record.position)}",
      "{sent_at[id]}",
      "{outcome.registered_at[id] - sent_at[id]}",
    ])
  }

  unicode.format_table(rows, [:right, :left, :left, :right, :right, :right, :right, :right, :right])
}

fn unregistered(outcome: Outcome) -> Text {
  var rows: List<List<Text>> = [["filing", "title", "sent", "wait so far"]]
  for submission in outcome.submissions {
    filing = submission.filing
    if submission.sent < outcome.ticks and not outcome.registered_at.has(filing.id) {
      rows.push([
        "{filing.id}",
        filing.title,
        "{submission.sent}",
        "{outcome.ticks - submission.sent}",
      ])
    }
  }

  if rows.size == 1 { "" } else { unicode.format_table(rows, [:left, :left, :right, :right]) }
}

fn receipts(scenario: Scenario, outcome: Outcome) -> Text {
  :replayed(intake) = scenario.source else return ""
  var rows: List<List<Text>> = [["line", "filing", "outcome", "no.", "wait"]]
  for at, line in intake.lines {
    (number, wait) = match outcome.receipts[at] {
      some(receipt) => ("{receipt.answer.number}", "{receipt.at - line.sent}")
      none => ("-", "-")
    }

    rows.push(["{line.number}", "{line.filing.id}", fate(line, outcome.receipts[at]), number, wait])
  }

  if rows.size == 1 { return "" }
  unicode.format_table(rows, [:right, :left, :left, :right, :right])
}

// The same for other programs to read, with tabs between the fields.
pub fn receipt_list(lines: [Line], receipts: [Receipt?]) -> Text {
  var text = ""
  for at, line in lines {
    text.add("{line.number}\t{line.filing.id}\t{fate(line, receipts[at])}")
    if receipts[at] is some(receipt) {
      text.add("\t{receipt.answer.number}\t{receipt.answer.title}")
    }

    text.add("\n")
  }

  text
}

fn fate(line: Line, receipt: Receipt?) -> Str {
  title = receipt?.answer.title else return "waiting"
  if title == line.filing.title { "registered" } else { "taken" }
}

fn summary(outcome: Outcome) -> Text {
  waits = outcome.waits()
  var text = "Registered {waits.size.with_commas()} of {outcome.submissions.size.with_noun("filing", "filings")}"
  text.add(" in {outcome.ticks.with_noun("tick", "ticks")}.\n")
  if waits.max() is some(longest) {
    mean = F64(waits.sum()) / F64(waits.size)
    text.add("The mean wait was {mean.to_fixed(1)} ticks, and the longest was {longest}.\n")
  }

  text.add("The network lost {outcome.lost_messages.with_commas()} of ")
  text.add("{outcome.messages.with_noun("message", "messages")}.\n")
  verdict = if outcome.is_unanimous() { "agree" } else { "DISAGREE" }
  text.add(
    "The {outcome.honest.size} honest nodes {verdict} on the log, the leaders and the buckets.\n"
  )
  text
}
