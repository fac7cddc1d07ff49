// The settings that every node is started with, and the numbers that follow from them.

// The simulator holds every node and every message in one process, which is what limits the sizes.
pub const max_nodes = 100

pub type NodeId = Int where 0 <= it < max_nodes
pub type NodeCount = Int where 4 <= it <= max_nodes  // Fewer than four can't outvote a liar.
pub type Share = Int where 1 <= it <= 16             // of a period's buckets or positions
pub type Count = Int where 1 <= it <= 1000
pub type Interval = Int where 1 <= it <= 1_000_000

pub type Tick = Size      // A time on a node's own clock.
pub type Position = Size  // A place in the log, counted from 0 across all periods.
pub type Period = Size

// The node is due to rest from leading in the periods `from..until`.
pub data Rest { node: NodeId, from: Period, until: Period }

pub fn Rest.covers(self, period: Period) -> Bool { @from <= period < @until }

// The first period in which more than `most` different nodes are due to rest.
pub fn first_crowded_period(rests: [Rest], most: Int) -> Period? {
  var back_in = Map<NodeId, Period>()  // for the nodes that are resting as each rest begins
  for rest in rests.sorted_by(rest => rest.from) {
    back_in[rest.node] = max(back_in.get(rest.node) else 0, rest.until)
    back_in.retain((_, until) => until > rest.from)
    if back_in.size > most { return rest.from }
  }

  none
}

pub data Cluster {
  nodes: NodeCount = 4,
  buckets_per_node: Share = 2,
  turns: Share = 2,              // The number of positions that each leader gets in a period.
  batch_size: Count = 4,         // The most filings that one position can hold.
  turn_interval: Interval = 10,  // The ticks for which a leader collects filings before each turn.
  timeout: Interval = 60,        // The ticks after which a position counts as stalled.

  // At most f nodes rest at once, so the others are a quorum even if those are switched off. Every
  // plan and every voter has these settings, so they share one list.
  rests: Frozen<List<Rest>> = Frozen.of([]),
}
  where rests.value.all(rest => rest.node < nodes),
    first_crowded_period(rests.value, max_faulty_of(nodes)) is none

// The most nodes that may be dishonest or dead, which is usually called f.
pub fn max_faulty_of(nodes: NodeCount) -> Size { (nodes - 1) / 3 }

pub fn Cluster.max_faulty(self) -> Size {
  claim 3 * result < @nodes <= 3 * result + 3

  max_faulty_of(@nodes)
}

pub fn Cluster.quorum(self) -> Size {
  // Two quorums always share an honest node, and the honest nodes can make one on their own.
  claim 2 * result - @nodes > @max_faulty()
  claim result <= @nodes - @max_faulty()

  (@nodes + @max_faulty()) / 2 + 1
}

pub fn Cluster.is_due_to_rest(self, node: Int, period: Period) -> Bool {
  claim result
    == any rest in @rests.value { rest.node == node and rest.from <= period < rest.until }

  @rests.value.any(rest => rest.node == node and rest.covers(period))
}

pub fn Cluster.bucket_count(self) -> Size { @nodes * @buckets_per_node }

// The number of positions in a period in which every node leads.
pub fn Cluster.longest_period(self) -> Size { @nodes * @turns }

// A lost message gets a few more tries before its position counts as stalled.
pub fn Cluster.resend_interval(self) -> Size {
  // Dishonest nodes can make an honest leader learn late that its period has begun, and another
  // node learn late of its decision. Each waits for its next report of progress, and the answer.
  // Both waits, a proposal and a vote have to fit in the timeout if messages take a twelfth of it.
  spec delay = @timeout / 12
  claim 2 * (result - 1 + 2 * delay) + 2 * delay <= @timeout

  @timeout.ceil_div(4)
}

// A timeout may hold only a few periods, or none, and a node that has lost messages can be further
// behind than that. So `max_lag` is never less than this, which lets such a node gain several
// periods with each answer, and gives its complaints time to be sent again. Eight is a chosen
// margin.
const min_lag_allowance = 8

// How many periods a node may fall behind on a good network. The others don't wait for one that
// isn't leading, so this covers as many as they can finish in a timeout. It sets two limits:
// - One answer gives a node that's catching up at most this many periods.
// - A complaint lapses this many periods after its stall, by when its complainers have been heard.
pub fn Cluster.max_lag(self) -> Size {
  max(min_lag_allowance, @timeout / (@turns * @turn_interval))
}

expect Cluster { nodes: 4 }.quorum() == 3
expect Cluster { nodes: 6 }.quorum() == 4
expect Cluster { nodes: 7 }.quorum() == 5
