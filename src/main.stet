// Reads a scenario from the command line, simulates it, and prints the report.
import cli
import io
import ./cluster { Cluster, Count, Interval, NodeCount, NodeId, Share, Tick }
import ./members { Fault }
import ./network { Conditions, LossPercent, Outage }
import ./report
import ./simulation { Scenario }
import ./workload { FilingCount, Gap, Workload }

// Simulates a patent office's intake cluster, in which several leaders order filings at once, and
// prints the merged register with each filing's wait. Times are in ticks.
data Options {
  nodes: NodeCount = 4,             // nodes in the cluster
  fault: List<(NodeId, Fault)>,     // FAULT is ignore, repeat, steal, equivocate, silent or forge
  filings: FilingCount = 24,        // filings to send
  senders: Count = 3,               // senders that they come from
  gap: Gap = 3,                     // time between filings
  buckets_per_node: Share = 2,      // buckets for each node
  turns: Share = 2,                 // log positions for each leader in a period
  batch_size: Count = 4,            // most filings in one position
  turn_interval: Interval = 10,     // time between a leader's proposals
  timeout: Interval = 60,           // time until a position counts as stalled
  max_delay: Interval = 5,          // longest time that a message takes
  loss: LossPercent = 0,            // percentage of messages that are lost
  cut: List<(NodeId, Tick, Tick)>,  // cut a node off from the network for a while
  seed: Int = 1,                    // the same seed gives the same run
  max_ticks: Tick = 1_000_000,      // time at which to give up
}

Options is cli.Cli {
  fault as "--fault NODE=FAULT", cut as "--cut NODE FROM UNTIL"
}

fn Options.scenario(self) -> Scenario {
  cluster = Cluster {
    nodes: @nodes,
    buckets_per_node: @buckets_per_node,
    turns: @turns,
    batch_size: @batch_size,
    turn_interval: @turn_interval,
    timeout: @timeout,
  }

  Scenario {
    cluster,
    workload: Workload { senders: @senders, filings: @filings, gap: @gap },
    conditions: Conditions { max_delay: @max_delay, loss: @loss, outages: @outages() },
    faults: @faults(cluster),
    seed: @seed,
    max_ticks: @max_ticks,
  }
}

fn Options.faults(self, cluster: Cluster) -> Map<NodeId, Fault> {
  var faults = Map<NodeId, Fault>()
  for (node, fault) in @fault {
    if node >= @nodes { fail invalid("--fault: the nodes are 0 to {@nodes - 1}") }
    if faults.has(node) { fail invalid("--fault: node {node} is named twice") }
    faults[node] = fault
  }

  if faults.size > cluster.max_faulty() {
    fail invalid(
      "--fault: {faults.size} faulty nodes need a cluster of at least {3 * faults.size + 1}"
    )
  }

  faults
}

fn Options.outages(self) -> List<Outage> {
  @cut.map(((node, from, until)) => {
    if node >= @nodes { fail invalid("--cut: the nodes are 0 to {@nodes - 1}") }
    if until <= from { fail invalid("--cut: UNTIL has to be after FROM") }
    Outage { node, from, until }
  })
}

fn invalid(message: LogLine) -> cli.Error { cli.invalid("intake", message) }

fn report_lost_output(error: io.Error) -> u8 { io.report(3, "intake: output was lost: {error}") }

fn print_help(lines: [LogLine]) -> u8 {
  text = lines.map(line => line.unquoted() + "\n").join("")
  io.write_stdout(text) catch e { return report_lost_output(e) }
  0
}

fn main() -> u8 {
  // If cli printed the help, it would choose the exit code when that output is lost.
  scenario = cli.read<Options>("intake", prints_help: false).scenario() catch e {
    return if e.reason is :help { print_help(e.help) } else { cli.report(e) }
  }

  outcome = simulation.run(scenario)
  io.write_stdout(report.report(scenario, outcome)) catch e { return report_lost_output(e) }
  if not outcome.is_unanimous() { panic("honest nodes disagree") }
  if not outcome.is_complete {
    return io.report(
      1,
      "intake: gave up at tick {outcome.ticks}, before every honest node had every filing",
    )
  }

  0
}
