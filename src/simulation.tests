import ./cluster { Rest, max_faulty_of }
import ./filings
import ./intake { Intake, Line, Recipients }
import ./network { Outage }
import ./samples { DrawnRest, RestLimits, allowed_rests, rest, with_rests }
import ./vandals { Vandals }

// Checks the rules against each honest node's log, without the help of the code under test.
fn expect_rules_hold(outcome: Outcome) {
  expect outcome.is_complete
  for node in outcome.honest {
    ledger = node.ledger
    var logged = List<FilingId>(), position = 0
    for plan in ledger.plans {
      for _ in 0..ledger.cluster.turns {
        for leader in plan.leaders {
          if ledger.log.get(position) is some(:batch(batch)) {
            for filing in batch.filings {
              expect plan.owners[(filing.id.sender + filing.id.number) % plan.owners.size] == leader
              logged.push(filing.id)
            }
          }

          position += 1
        }
      }
    }

    // Each filing is in the log once, so the register never had to drop a repeat.
    expect logged.size == outcome.submissions.size
    expect Set.of(logged) == Set.of(outcome.submissions.map(submission => submission.filing.id))
    expect ledger.register.records.map(record => record.filing.id) == logged

    for other in outcome.honest {
      expect ledger.log.first_items(other.ledger.log.size)
        == other.ledger.log.first_items(ledger.log.size)
      expect ledger.plans.first_items(other.ledger.plans.size)
        == other.ledger.plans.first_items(ledger.plans.size)

      // No honest leader's proposal is refused.
      for refused, _ in other.refusals {
        expect not ledger.plans.any(
          plan => plan.covers(refused) and plan.leader_at(refused) == node.id()
        )
      }
    }
  }
}

fn Outcome.longest_wait(self) -> Int { @waits().max() else panic("something was registered") }

test "on a good network, nothing stalls and no filing waits more than two periods" {
  outcome = run(Scenario { seed: each(0..10) })
  expect_rules_hold(outcome)
  expect not outcome.honest[0].ledger.log.has(:empty)
  expect outcome.longest_wait() <= 2 * (20 + 15)
}

test "a node that was cut off sits out, catches up and leads again" {
  outcome = run(Scenario {
    source: :drawn(Workload { filings: 100, gap: 10 }),
    conditions: Conditions { outages: [Outage { node: 2, from: 0, until: 400 }] },
  })

  expect_rules_hold(outcome)
  ledger = outcome.honest[2].ledger
  expect ledger.log[2] == :empty and ledger.plans[1].leaders == [0, 1, 3]
  expect ledger.plan().leaders == [0, 1, 2, 3]
}

test "without a quorum nothing is committed, and then the work resumes" {
  outages: List<Outage> = [
    Outage { node: 0, from: 0, until: 500 },
    Outage { node: 1, from: 0, until: 500 },
  ]
  scenario = Scenario { conditions: Conditions { outages } }
  stopped = run(Scenario { ..scenario, max_ticks: 500 })
  expect not stopped.is_complete and stopped.honest.all(node => node.ledger.log.is_empty())
  expect_rules_hold(run(scenario))
}

test "a network that's far slower than the timeout still makes progress" {
  expect_rules_hold(run(Scenario {
    cluster: Cluster { timeout: 8 },
    conditions: Conditions { max_delay: 60 },
    seed: each(0..3),
  }))
}

test "half of all messages can be lost" {
  expect_rules_hold(run(Scenario { conditions: Conditions { loss: 50 }, seed: each(0..10) }))
}

test "nodes from different runs aren't taken to agree" {
  var outcome = run(Scenario { seed: 1 })
  expect outcome.is_unanimous()

  outcome.honest[2] = run(Scenario { seed: 2 }).honest[2]
  expect not outcome.is_unanimous()
}

fn run_with(fault: Fault, seed: Int) -> Outcome {
  run(Scenario {
    faults: Map.of_pairs([(NodeId(1), fault)]),
    source: :drawn(Workload { filings: 60 }),
    seed,
  })
}

test "what a leader ignores is ordered by the bucket's next owner" {
  outcome = run_with(:ignore, each(0..10))
  expect_rules_hold(outcome)

  ledger = outcome.honest[0].ledger
  expect ledger.plans.all(plan => plan.leaders == [0, 1, 2, 3])
  expect ledger.register.records.all(record => record.position % 4 != 1)
  expect outcome.longest_wait() <= 3 * (20 + 15)
}

test "a leader that repeats or steals is refused by every honest node, and then sits out" {
  fault = each(Fault.repeat, Fault.steal)
  outcome = run_with(fault, each(0..10))
  expect_rules_hold(outcome)

  for node in outcome.honest {
    expect not node.refusals.is_empty()
    for position, refusal in node.refusals {
      expect if fault is :repeat { refusal is :repeated(_) } else { refusal is :foreign_bucket(_) }
      if node.ledger.log.get(position) is some(entry) { expect entry == :empty }
    }
  }

  expect outcome.honest[0].ledger.plans.any(plan => plan.leaders == [0, 2, 3])
}

test "a silent leader's positions are closed, and it sits out the next two periods" {
  outcome = run_with(:silent, each(0..10))
  expect_rules_hold(outcome)

  ledger = outcome.honest[0].ledger
  expect ledger.log[1] == :empty and ledger.log[5] == :empty
  expect ledger.plans[..3].map(plan => plan.leaders.has(1)) == [true, false, false]
}

test "a leader that fails whenever it returns can't make the waits grow" {
  outcome = run(Scenario {
    faults: Map.of_pairs([(NodeId(1), each(Fault.silent, Fault.steal))]),
    source: :drawn(Workload { filings: 1000, gap: 10 }),
  })

  expect_rules_hold(outcome)

  // A filing can miss a good period, and then wait through a stalled one and the next.
  expect outcome.longest_wait() <= 3 * (20 + 15) + 60 + 40
}

test "once an outage is forgiven, filings wait about as long as if it had never been" {
  set_time_limit(120s)
  outcome = run(Scenario {
    cluster: Cluster { nodes: 7 },
    source: :drawn(Workload { filings: 30_000 }),
    conditions: Conditions { outages: [Outage { node: 0, from: 0, until: 20_000 }] },
    faults: Map.of_pairs([(NodeId(1), Fault.steal), (NodeId(4), Fault.steal)]),
  })

  expect outcome.is_complete and outcome.longest_ledger().plan().patience() == 60

  // These are the filings sent from tick 45,000 on. Without the outage their mean wait is 23 ticks.
  later = outcome.waits()[15_000..]
  expect later.sum() <= 30 * later.size
}

test "an equivocator can't split the honest nodes" {
  expect_rules_hold(run_with(:equivocate, each(0..10)))
}

fn total_wait_with(fault: Fault) -> Int {
  outcome = run(Scenario {
    faults: Map.of_pairs([(NodeId(2), fault)]),
    source: :drawn(Workload { filings: 2000 }),
  })

  expect_rules_hold(outcome)
  outcome.waits().sum()
}

test "an equivocator makes filings wait at most twice as long as a silent leader does" {
  expect total_wait_with(:equivocate) <= 2 * total_wait_with(:silent)
}

type ManyNodes = Int where 4 <= it <= 25
type Stride = Int where 1 <= it <= 3
type Layout = spaced(first: u8, Stride) | scattered

// Up to f nodes that go down together.
data Rack { nodes: ManyNodes, spared: u8, layout: Layout, seed: u32 }

fn Rack.members(self) -> List<NodeId> {
  most = Cluster { nodes: @nodes }.max_faulty()
  size = most - Int(@spared) % most
  match @layout {
    :spaced(first, stride) =>
      List.filled_by(size, at => NodeId((Int(first) + at * stride) % @nodes))
    :scattered => {
      var rng = random.new(@seed)
      rng.sample(List.filled_by(@nodes, node => NodeId(node)), size)
    }
  }
}

fn Rack.scenario(self) -> Scenario {
  Scenario { cluster: Cluster { nodes: @nodes }, seed: @seed, max_ticks: 500 }
}

test "whichever f nodes are silent, the run finishes within 500 ticks" (rack: Rack) {
  set_time_limit(120s)
  faults = Map.of(rack.members(), node => (node, Fault.silent))
  expect_rules_hold(run(Scenario { ..rack.scenario(), faults }))
}

type Early = Int where 0 <= it <= 100  // The default run has its last proposals by then.

test "whichever f nodes are cut off, and whenever, the others finish within 500 ticks" (
  rack: Rack,
  from: Early,
) {
  set_time_limit(120s)
  lost = rack.members()
  outages = lost.map(node => Outage { node, from, until: 500 })
  outcome = run(Scenario { ..rack.scenario(), conditions: Conditions { outages } })
  for node in outcome.honest {
    if not lost.has(node.id()) { expect node.ledger.register.records.size == 24 }
  }
}

type Nodes = Int where 4 <= it <= 8
type Few = Int where 1 <= it <= 3
type Short = Int where 1 <= it <= 30
type Loss = Int where 0 <= it <= 40

// Everything at once: up to f faulty nodes, a bad network, and timeouts that may be far too short.
data Trial {
  nodes: Nodes,
  buckets_per_node: Few,
  turns: Few,
  batch_size: Few,
  turn_interval: Short,
  timeout: Short,
  max_delay: Short,
  loss: Loss,
  gap: Few,
  faults: [(u8, Fault); 2],
  outages: [(u8, u8, u8); 3],
  seed: u32,
}

fn Trial.scenario(self) -> Scenario {
  cluster = Cluster {
    nodes: @nodes,
    buckets_per_node: @buckets_per_node,
    turns: @turns,
    batch_size: @batch_size,
    turn_interval: @turn_interval,
    timeout: @timeout,
  }

  outages = @outages.map(((node, from, length)) => {
    Outage { node: Int(node) % @nodes, from, until: Int(from) + length }
  })

  Scenario {
    cluster,
    source: :drawn(Workload { filings: 20, gap: @gap }),
    conditions: Conditions { max_delay: @max_delay, loss: @loss, outages },
    faults: Map.of(
      @faults[..cluster.max_faulty()],
      ((node, fault)) => (NodeId(Int(node) % @nodes), fault),
    ),
    seed: @seed,
  }
}

test "the rules hold under any mix of faults" (trial: Trial) {
  set_time_limit(120s)
  expect_rules_hold(run(trial.scenario()))
}

test "a filing's wait ends at the first tick at which an honest node has it" (trial: Trial) {
  set_time_limit(120s)
  scenario = trial.scenario()
  var simulation = Simulation(scenario), first_seen = Map<FilingId, Int>()
  while not simulation.is_complete() {
    now = simulation.now
    expect now < scenario.max_ticks
    simulation.step()
    for member in simulation.members {
      if member.fault is not none { continue }
      for record in member.node.ledger.register.records {
        if not first_seen.has(record.filing.id) { first_seen[record.filing.id] = now }
      }
    }
  }

  outcome = simulation.outcome()
  expect outcome.waits()
    == outcome.submissions.map(submission => first_seen[submission.filing.id] - submission.sent)
}

// The faulty nodes are vandals too, and attack every honest node at every tick.
fn run_with_vandals(scenario: Scenario) -> Outcome {
  var simulation = Simulation(scenario), vandals = Vandals(scenario.faults.keys(), scenario.seed)
  while not simulation.is_complete() and simulation.now < scenario.max_ticks {
    for delivery in simulation.network.take_arrivals(simulation.now) {
      vandals.overhear(delivery.packet)
      simulation.deliver(delivery)
    }

    for to, member in simulation.members {
      if member.fault is not none { continue }
      for (from, message) in vandals.attack(member.node) {
        simulation.network.send(simulation.now, from, to, Frozen.of(message))
      }
    }

    // They also tell each sender the same lie.
    if simulation.feed.wants_answers() and vandals.false_answer() is some(answer) {
      for from, _ in scenario.faults { simulation.network.reply(simulation.now, from, answer) }
    }

    simulation.step()
  }

  simulation.outcome()
}

test "the rules hold when the faulty nodes also send whatever they can forge" (trial: Trial) {
  set_time_limit(120s)
  expect_rules_hold(run_with_vandals(trial.scenario()))
}

type Retry = Int where 1 <= it <= 300

// There are so few filings and titles that most lines are a resending, or reuse a number.
data DrawnLine { sent: u8, sender: Few, number: Few, title: Few, recipients: List<u8> }

data Post { lines: [DrawnLine; 12], retry: Retry }

fn Post.intake(self, nodes: Int) -> Intake {
  var lines = List<Line>()
  for at, drawn in @lines {
    id = FilingId { sender: drawn.sender, number: drawn.number }
    named = drawn.recipients.first_items(2).map(node => NodeId(Int(node) % nodes))
    lines.push(Line {
      number: at + 1,
      sent: drawn.sent,
      filing: filings.sign(id, "Kettle {drawn.title}"),
      recipients: if named.is_empty() { Recipients.all } else { :only(named) },
    })
  }

  Intake { lines, retry: @retry }
}

fn expect_true_receipts(intake: Intake, outcome: Outcome) {
  expect_rules_hold(outcome)
  expect outcome.submissions.size == Set.of(intake.lines.map(line => line.filing.id)).size
  for at, line in intake.lines {
    receipt = outcome.receipts[at] else panic("every line has its receipt")
    expect receipt.at >= line.sent and receipt.at > outcome.registered_at[line.filing.id]
    for node in outcome.honest {
      filing = node.ledger.register.records[receipt.answer.number - 1].filing
      expect filing.id == line.filing.id and filing.title == receipt.answer.title
    }
  }
}

test "every line gets a true receipt under any mix of faults, whatever the faulty nodes say" (
  trial: Trial,
  post: Post,
  are_vandals: Bool,
) {
  set_time_limit(120s)
  intake = post.intake(trial.nodes)
  scenario = Scenario { ..trial.scenario(), source: :replayed(intake) }
  outcome = if are_vandals { run_with_vandals(scenario) } else { run(scenario) }
  expect_true_receipts(intake, outcome)
}

test "no sender can make an honest leader fail" (
  nodes: Nodes,
  post: Post,
  fault: Fault,
  seed: u32,
) {
  set_time_limit(120s)
  intake = post.intake(nodes)
  faults = Map.of_pairs([(NodeId(1), fault)])
  outcome = run(Scenario { cluster: Cluster { nodes }, source: :replayed(intake), faults, seed })
  expect_true_receipts(intake, outcome)
  for plan in outcome.longest_ledger().plans {
    for node, standing in plan.standings { expect node == 1 or standing.failures == 0 }
  }
}

test "a line that's given only to a faulty node gets its receipt after the retry" {
  filing = filings.sign(FilingId { sender: 7, number: 1 }, "Kettle")
  intake = Intake { lines: [Line { number: 1, sent: 9, filing, recipients: :only([2]) }] }
  faults = Map.of_pairs([(NodeId(2), each(Fault.ignore, Fault.silent, Fault.forge))])
  outcome = run(Scenario { source: :replayed(intake), faults })
  expect_true_receipts(intake, outcome)
  expect outcome.registered_at[filing.id] > 9 + 200
}

test "a node that's serviced during its rest never fails, and the waits stay short" {
  outcome = run(Scenario {
    cluster: with_rests(Cluster {}, [rest(1, 14, 90)]),
    source: :drawn(Workload { filings: 1000 }),
    conditions: Conditions { outages: [Outage { node: 1, from: 500, until: 2500 }] },
    seed: each(0..5),
  })

  expect_rules_hold(outcome)
  ledger = outcome.longest_ledger()
  expect ledger.plans.all(plan => plan.standings.all(standing => standing.failures == 0))
  expect ledger.plan().leaders == [0, 1, 2, 3]

  // The mean is 20 ticks with no outage, and 38 with no rest.
  expect outcome.waits().sum() <= 24 * 1000
}

test "the rules hold under any mix of faults, whoever rests" (
  trial: Trial,
  drawn: [DrawnRest; 6],
  post: Post,
  are_vandals: Bool,
) {
  set_time_limit(120s)
  rests = allowed_rests(drawn, RestLimits { nodes: trial.nodes, latest_start: 3, longest: 16 })
  intake = post.intake(trial.nodes)
  usual = trial.scenario()
  cluster = with_rests(usual.cluster, rests)
  scenario = Scenario { ..usual, cluster, source: :replayed(intake) }
  outcome = if are_vandals { run_with_vandals(scenario) } else { run(scenario) }
  expect_true_receipts(intake, outcome)
}

// The faulty nodes are among those that stay on the rota.
test "every filing is registered though f nodes rest for good, even on a slow network" (
  nodes: Nodes,
  fault: Fault,
  is_slow: Bool,
  seed: u32,
) {
  set_time_limit(120s)
  cluster = Cluster { nodes, timeout: if is_slow { 8 } else { 60 } }
  expect_rules_hold(run(Scenario {
    cluster: with_rests(
      cluster,
      List.filled_by(cluster.max_faulty(), node => rest(node, 0, 1_000_000_000)),
    ),
    conditions: Conditions { max_delay: if is_slow { 40 } else { 5 } },
    faults: Map.of_pairs(
      List.filled_by(cluster.max_faulty(), at => (NodeId(nodes - 1 - at), fault))
    ),
    seed,
    max_ticks: 20_000,
  }))
}

test "every filing is registered though f nodes rest for good and are switched off" (
  nodes: Nodes,
  seed: u32,
) {
  off = List.filled_by(max_faulty_of(nodes), at => (Int(seed) + at) % nodes)
  outcome = run(Scenario {
    cluster: with_rests(Cluster { nodes }, off.map(node => rest(node, 0, 1_000_000_000))),
    faults: Map.of(off, node => (NodeId(node), Fault.silent)),
    seed,
  })

  expect_rules_hold(outcome)
  expect not outcome.longest_ledger().log.has(:empty)
}

// In period 17, node 2 is banned, but would lead because node 3's ban ends later.
test "a ban that's earned during a rest ends when it would have without the rest" {
  rests: List<Rest> = each([], [rest(2, 17, 18)])
  outages: List<Outage> = [
    Outage { node: 2, from: 600, until: 1100 },
    Outage { node: 3, from: 200, until: 700 },
  ]

  outcome = run(Scenario {
    cluster: with_rests(Cluster {}, rests),
    source: :drawn(Workload { filings: 1000 }),
    conditions: Conditions { outages },
  })

  expect_rules_hold(outcome)
  plans = outcome.longest_ledger().plans
  expect plans[18].standings[2].failures == 3
  expect plans[18..].first_where(plan => plan.leaders.has(2))?.period == 24
}
