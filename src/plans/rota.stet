// Who rests in a period. The other nodes are its rota.
part of plans

fn choose_resting(cluster: Cluster, period: Period) -> List<NodeId> {
  claim follows_rests(result, cluster, period)

  var resting = List<NodeId>()
  for rest in cluster.rests.value {
    if rest.covers(period) { resting.push_unique(rest.node) }
  }

  if resting.size > cluster.max_faulty() { panic("a cluster has no crowded period") }
  resting
}

fn rota(cluster: Cluster, resting: [NodeId]) -> List<NodeId> {
  claim result.size == cluster.nodes - resting.size and result.all_distinct(node => node)
  claim every node: NodeId {
    result.has(node) == (node < cluster.nodes and not resting.has(node))
  }

  var nodes = List.filled_by(cluster.nodes, node => NodeId(node))
  for node in resting {
    _ = nodes.remove(nodes.find(node) else panic("resting nodes are different, and in the cluster"))
  }

  nodes
}

// A node rests just when it's due to, and the others are enough for a quorum.
pub spec fn follows_rests(resting: [NodeId], cluster: Cluster, period: Period) -> Bool {
  resting.size <= cluster.max_faulty()
    and cluster.nodes - resting.size >= cluster.quorum()
    and resting.all_distinct(node => node)
    and (every node in resting {
      node < cluster.nodes and cluster.is_due_to_rest(node, period)
    })
    and every node in 0..cluster.nodes {
      if cluster.is_due_to_rest(node, period) { resting.has(node) }
    }
}
