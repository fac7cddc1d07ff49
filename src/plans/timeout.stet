// A period's timeout, which goes by the nodes' failures.
part of plans

// How long a leader gets before its position counts as stalled. This grows if the network is too
// slow for the timeout, but only as more than f nodes fail, or a dishonest leader could earn itself
// ever longer stalls. It shrinks again as they're forgiven.
pub fn Plan.patience(self) -> Int {
  claim result % @cluster.timeout == 0
  claim @nodes_that_failed(result / @cluster.timeout - 1) > @cluster.max_faulty()
  claim @nodes_that_failed(result / @cluster.timeout) <= @cluster.max_faulty()

  failures = @standings.map(standing => standing.failures).sorted()
  at = failures.size - 1 - @cluster.max_faulty()
  proof counts_around(failures, at)
  prove @nodes_that_failed(failures[at]) == failures.count(each => each >= failures[at])
  prove @nodes_that_failed(failures[at] + 1) == failures.count(each => each >= failures[at] + 1)
  @cluster.timeout * (1 + failures[at])
}

// How many nodes have at least this many failures.
pub spec fn Plan.nodes_that_failed(self, times: Int) -> Int {
  @standings.count(standing => standing.failures >= times)
}
