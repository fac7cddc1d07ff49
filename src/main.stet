// Reads a scenario from the command line, simulates it, and prints the report.
import cli
import io
import ./cluster {
  Cluster, Count, Interval, NodeCount, NodeId, Rest, Share, Tick, first_crowded_period,
  max_faulty_of,
}
import ./intake { BadLine, Intake, Parser, default_retry }
import ./members { Fault }
import ./network { Conditions, LossPercent, Outage }
import ./report
import ./simulation { Outcome, Scenario }
import ./sources { Source }
import ./workload { FilingCount, Gap, Workload }

type RestEnd = Int where 0 <= it <= 1_000_000_000  // the period at either end of a rest
type RestOption = (NodeId, RestEnd, RestEnd)

// Simulates a patent office's intake cluster, in which several leaders order filings at once, and
// prints the merged register with each filing's wait. Times are in ticks.
data Options {
  nodes: NodeCount = 4,             // nodes in the cluster
  fault: List<(NodeId, Fault)>,     // FAULT is ignore, repeat, steal, equivocate, silent or forge
  filings: FilingCount?,            // filings to draw, 24 by default
  senders: Count?,                  // senders that they come from, 3 by default
  gap: Gap?,                        // time between them, 3 by default
  intake: cli.FileOrDash?,          // replay lines of TICK SENDER/NUMBER NODES TITLE instead
  retry: Interval = default_retry,  // time until a line with no receipt is given to every node
  receipts: Bool,                   // print only each line's receipt, with tabs between the fields
  buckets_per_node: Share = 2,      // buckets for each node
  turns: Share = 2,                 // log positions for each leader in a period
  batch_size: Count = 4,            // most filings in one position
  turn_interval: Interval = 10,     // time between a leader's proposals
  timeout: Interval = 60,           // time until a position counts as stalled
  max_delay: Interval = 5,          // longest time that a message takes
  loss: LossPercent = 0,            // percentage of messages that are lost
  cut: List<(NodeId, Tick, Tick)>,  // cut a node off from the network for a while
  rest: List<RestOption>,           // rest a node from leading, between two periods
  seed: Int = 1,                    // the same seed gives the same run
  max_ticks: Tick = 1_000_000,      // time at which to give up
}

Options is cli.Cli {
  fault as "--fault NODE=FAULT", cut as "--cut NODE FROM UNTIL", rest as "--rest NODE FROM UNTIL"
}

// Only the first mistake is reported, so the order of these steps decides which that is. The intake
// is read last, so that a bad option doesn't wait for standard input.
fn Options.scenario(self) -> Scenario {
  cluster = @cluster()
  @check_one_source()
  conditions = Conditions { max_delay: @max_delay, loss: @loss, outages: @outages() }
  faults = @faults(cluster)
  @check_intake_options()
  Scenario { cluster, source: @source(), conditions, faults, seed: @seed, max_ticks: @max_ticks }
}

// The filings are either drawn or replayed.
fn Options.check_one_source(self) {
  if @intake is not none and (@filings is not none or @senders is not none or @gap is not none) {
    fail invalid("--intake can't be used with --filings, --senders or --gap")
  }
}

fn Options.check_intake_options(self) {
  if @receipts and @intake is none { fail invalid("--receipts needs --intake") }
  if uses_of("--intake") > 1 { fail invalid("--intake can only be given once") }
}

// cli keeps only the last use of an option, unless it's a List, which the help says can be
// repeated.
fn uses_of(option: Str) -> Size { Env.args().count(arg => arg.cut('=').0 == option) }

fn Options.cluster(self) -> Cluster {
  Cluster {
    nodes: @nodes,
    buckets_per_node: @buckets_per_node,
    turns: @turns,
    batch_size: @batch_size,
    turn_interval: @turn_interval,
    timeout: @timeout,
    rests: Frozen.of(@rests()),
  }
}

fn Options.source(self) -> Source {
  if @intake is some(file) { :replayed(@read_intake(file)) } else { :drawn(@workload()) }
}

fn Options.workload(self) -> Workload {
  usual = Workload {}
  Workload {
    senders: @senders else usual.senders,
    filings: @filings else usual.filings,
    gap: @gap else usual.gap,
  }
}

fn Options.read_intake(self, file: cli.FileOrDash) -> Intake {
  var parser = Parser(@nodes)
  io.reader_or_stdin(file.path()).each_line(line => parser.add(line))
  Intake { lines: parser.finish(), retry: @retry }
}

fn Options.faults(self, cluster: Cluster) -> Map<NodeId, Fault> {
  var faults = Map<NodeId, Fault>()
  for (node, fault) in @fault {
    if node >= @nodes { fail invalid("--fault: the nodes are 0 to {@nodes - 1}") }
    if faults.has(node) { fail invalid("--fault: node {node} is named twice") }
    faults[node] = fault
  }

  if faults.size > cluster.max_faulty() {
    fail invalid(
      "--fault: {faults.size} faulty nodes need a cluster of at least {3 * faults.size + 1}"
    )
  }

  faults
}

fn Options.outages(self) -> List<Outage> {
  @cut.map(((node, from, until)) => {
    if node >= @nodes { fail invalid("--cut: the nodes are 0 to {@nodes - 1}") }
    if until <= from { fail invalid("--cut: UNTIL has to be after FROM") }
    Outage { node, from, until }
  })
}

fn Options.rests(self) -> List<Rest> {
  rests = @rest.map(((node, from, until)) => {
    if node >= @nodes { fail invalid("--rest: the nodes are 0 to {@nodes - 1}") }
    if until <= from { fail invalid("--rest: UNTIL has to be after FROM") }
    Rest { node, from, until }
  })

  most = max_faulty_of(@nodes)
  if first_crowded_period(rests, most) is some(period) {
    fail invalid(
      "--rest: only {most} of {@nodes} nodes can rest at once, and more would in period {period}"
    )
  }

  rests
}

fn invalid(message: LogLine) -> cli.Error { cli.invalid("intake", message) }

fn report_lost_output(error: io.Error) -> u8 { io.report(3, "intake: output was lost: {error}") }

fn print_help(lines: [LogLine]) -> u8 {
  text = lines.map(line => line.unquoted() + "\n").join("")
  io.write_stdout(text) catch e { return report_lost_output(e) }
  0
}

fn report_giving_up(outcome: Outcome) -> u8 {
  filings = outcome.submissions.size
  goal: LogLine = if outcome.honest.all(node => node.ledger.register.records.size == filings) {
    "every line had its receipt"
  } else {
    "every honest node had every filing"
  }

  io.report(1, "intake: gave up at tick {outcome.ticks}, before {goal}")
}

fn main() -> u8 {
  // If cli printed the help, it would choose the exit code when that output is lost.
  options = cli.read<Options>("intake", prints_help: false) catch e {
    return if e.reason is :help { print_help(e.help) } else { cli.report(e) }
  }

  scenario = options.scenario() catch e {
    return match e {
      cli.Error(error) => cli.report(error)
      io.Error(error) => io.report(2, "intake: {error}")
      BadLine(bad) => io.report(2, "intake: line {bad.number}: {bad.problem.message}")
    }
  }

  outcome = simulation.run(scenario)
  text = if options.receipts and scenario.source is :replayed(intake) {
    report.receipt_list(intake.lines, outcome.receipts)
  } else {
    report.report(scenario, outcome)
  }

  io.write_stdout(text) catch e { return report_lost_output(e) }
  if not outcome.is_unanimous() { panic("honest nodes disagree") }
  if outcome.is_complete { 0 } else { report_giving_up(outcome) }
}
