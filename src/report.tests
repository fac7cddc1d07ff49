import ./cluster { Cluster }
import ./members { Fault }
import ./network { Conditions }
import ./samples {
  DrawnRest, RestLimits, allowed_rests, complaining_of, entry_of, passing_on, petition_of, rest,
  with_rests,
}
import ./workload { Workload }

test "the notes give every failure, and no complaint that didn't count" {
  var ledger = Ledger(Cluster { turns: 1 })
  for _ in 0..4 { ledger.append(entry_of([])) }
  for entry in [complaining_of(2, 0), complaining_of(0, 0), :empty, complaining_of(2, 0)] {
    ledger.append(entry)
  }

  // This period is still open.
  for _ in 0..2 { ledger.append(complaining_of(2, 1)) }

  expect periods(ledger) == """
    period  node  buckets  filings  notes
         0     0  0 4            0
               1  1 5            0
               2  2 6            0
               3  3 7            0
         1     0  3 7            0
               1  0 4            0
               2  1 5            0  position 6 closed as empty; stalled in period 0, according to nodes 0 3
               3  2 6            0
         2     0  0 2 4 6        0
               1  3 7            0
               2  -              -  sits out; stalled in period 1, according to nodes 0 1
               3  1 5            0

    """
}

// The rows under a table's heading, with one space between words.
fn rows_of(table: Str) -> List<Text> {
  table.lines().map(line => line.words().list().join(" ")).split_off(1)
}

test "a forgiven failure is noted once its period is complete, and only if the count fell" {
  var ledger = Ledger(Cluster { turns: 1 })
  for entry in [entry_of([]), :empty] { ledger.append(entry) }
  while ledger.plan().period < 22 or ledger.log.size + 1 < ledger.plan().end() {
    ledger.append(entry_of([]))
  }

  expect not periods(ledger).contains("forgiven")

  ledger.append(entry_of([]))
  expect rows_of(periods(ledger))[4 * 22..]
    == ["22 0 2 6 0", "1 3 7 0 one failure forgiven", "2 0 4 0", "3 1 5 0"]

  while ledger.plan().period < 50 { ledger.append(entry_of([])) }
  expect periods(ledger).count("forgiven") == 1
}

test "a row says that a node rests, even if it's banned" {
  var ledger = Ledger(with_rests(Cluster { turns: 1 }, [rest(1, 1, 2)]))
  for entry in [entry_of([]), :empty, :empty, entry_of([])] { ledger.append(entry) }
  for _ in 0..2 { ledger.append(complaining_of(1, 0)) }

  expect rows_of(periods(ledger))[4..] == [
    "1 0 1 3 5 7 0",
    "1 - - rests; stalled in period 0, according to nodes 0 3",
    "2 - - sits out",
    "3 0 2 4 6 0",
  ]
}

test "the note of a petition gives the stall's own period, and complainers that don't lead" {
  var ledger = Ledger(with_rests(Cluster { turns: 1 }, [rest(3, 0, 9)]))
  for _ in 0..9 { ledger.append(entry_of([])) }
  ledger.append(passing_on([petition_of(2, 1, [3, 0])]))
  expect rows_of(periods(ledger))[4 * 3 + 2]
    .ends_with(" 0 stalled in period 1, according to nodes 0 3")
}

// The period and the leader of each position, counted out without the plans' own arithmetic.
fn schedule(ledger: Ledger) -> List<(Int, Int)> {
  var turns = List<(Int, Int)>()
  for period, plan in ledger.plans {
    for _ in 0..ledger.cluster.turns {
      for leader in plan.leaders { turns.push((period, leader)) }
    }
  }

  turns
}

type Nodes = Int where 4 <= it <= 7
type Few = Int where 1 <= it <= 3

test "the tables say what the log does, whoever leads" (
  nodes: Nodes,
  buckets_per_node: Few,
  turns: Few,
  fault: Fault,
  seed: u32,
) {
  outcome = simulation.run(Scenario {
    cluster: Cluster { nodes, buckets_per_node, turns },
    source: :drawn(Workload { filings: 60, gap: 10 }),
    conditions: Conditions { loss: 10 },
    faults: Map.of_pairs([(NodeId(1), fault)]),
    seed,
  })

  ledger = outcome.longest_ledger()
  turn_at = schedule(ledger)
  var rows = List<Text>(), ordered = Map<(Int, Int), Int>()
  for position, entry in ledger.log {
    :batch(batch) = entry else continue
    (period, leader) = turn_at[position]
    for filing in batch.filings {
      ordered.increment((period, leader))
      bucket = (filing.id.sender + filing.id.number) % (nodes * buckets_per_node)
      submission = outcome.submissions.first_where(submission => submission.filing == filing)
      sent = submission?.sent else panic("only a filing that was sent is in the log")
      wait = outcome.registered_at[filing.id] - sent
      rows.push(
        "{rows.size + 1} {filing.id} {filing.title} {bucket} {period} {position} {leader} {sent} {wait}"
      )
    }
  }

  expect rows.size == 60 and rows_of(register(ledger, outcome)) == rows

  for period, plan in ledger.plans {
    for leader in plan.leaders {
      expect leader_cells(ledger, plan, leader)[1] == "{ordered.get((period, leader)) else 0}"
    }
  }

  // Only node 1 is ever refused.
  if outcome.honest.any(node => not node.refusals.is_empty()) {
    for row in rows_of(refusals(outcome)) { expect row.words().get(1) == "1" }
  }
}

// A script sees only the words of a row, so it can't tell where a cell was left blank.
test "every row of Periods has its node, its buckets and its filings, whoever rests or fails" (
  nodes: Nodes,
  buckets_per_node: Few,
  drawn: [DrawnRest; 4],
  failing: [u8; 16],
) {
  rests = allowed_rests(drawn, RestLimits { nodes, latest_start: 8, longest: 9 })
  cluster = Cluster { nodes, buckets_per_node, turns: 1 }
  var ledger = Ledger(with_rests(cluster, rests))
  for failed in failing {
    for leader in copy ledger.plan().leaders {
      ledger.append(if leader == Int(failed) % (2 * nodes) { :empty } else { entry_of([]) })
    }
  }

  rows = rows_of(periods(ledger))
  expect rows.size == failing.size * nodes
  for at, row in rows {
    plan = ledger.plans[at / nodes]
    node = at % nodes
    var fields: List<Text> = if node == 0 { ["{plan.period}", "0"] } else { ["{node}"] }
    if plan.leaders.has(node) {
      for bucket, owner in plan.owners {
        if owner == node { fields.push("{bucket}") }
      }

      if not plan.owners.has(node) { fields.push("none") }
      fields.push("0")
    } else {
      fields.extend(["-", "-"])
    }

    expect row.words().list().first_items(fields.size).join(" ") == fields.join(" ")
  }
}
