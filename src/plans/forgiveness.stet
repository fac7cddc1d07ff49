// How a node works its failures off.
part of plans

// A node is forgiven one failure each time that it has led this many periods in a row without one.
// That's long enough for every bucket to come round to it, so that a network which picks on one
// bucket makes the failures add up, and the timeout grow.
fn periods_to_forgive(cluster: Cluster) -> Size { max(20, cluster.nodes) }

// The same, for claims.
pub spec fn term(cluster: Cluster) -> Int {
  if cluster.nodes > 20 { cluster.nodes } else { 20 }
}

// Counts a period that the node has led without a failure. Forgiveness leaves a ban as it is.
fn Standing.credit_service(edit self, cluster: Cluster) {
  @streak += 1
  if @streak < periods_to_forgive(cluster) { return }
  @streak = 0
  if @failures > 0 { @failures -= 1 }
}

// Whether the node led in this period, and its entries give it no failure.
pub spec fn Plan.has_served(self, node: NodeId, entries: [Entry]) -> Bool {
  @leaders.has(node) and not @has_failed(node, entries)
}

// Unless a node fails, its count only changes as it ends a full term of service, and then falls by
// one if it can. The counting starts again then, and after any period without service.
pub spec fn Plan.credits_service(self, entries: [Entry], next: Plan) -> Bool {
  next.standings.size == @standings.size and every node, after in next.standings {
    spec before = @standings[node]
    spec served = if @has_served(node, entries) { before.streak + 1 } else { 0 }
    after.streak == (if served == term(@cluster) { 0 } else { served })
      and if @has_failed(node, entries) {
        after.failures > before.failures
      } else {
        after.failures == before.failures - Int(served == term(@cluster) and before.failures > 0)
      }
  }
}
