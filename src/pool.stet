// The filings that a node has received, and that aren't in its register yet.
import sorted { SortedMap }
import ./cluster { Cluster }
import ./filings { Bucket, Filing, FilingId }

// Each bucket has its own queue, so that a leader needn't look through a backlog in another's.
pub type Pool {
  cluster: Cluster,
  queues: List<SortedMap<Size, Filing>>,  // by bucket, and then by arrival
  arrivals: Map<FilingId, Size> = Map(),
  next_arrival: Size = 0,
}

pub fn Pool.new(cluster: Cluster) -> Pool {
  Pool { cluster, queues: List.filled_by(cluster.bucket_count(), _ => SortedMap.new()) }
}

pub fn Pool.add(edit self, filing: Filing) {
  if @arrivals.has(filing.id) { return }
  @arrivals[filing.id] = @next_arrival
  _ = @queues[filing.id.bucket(@cluster)].put(@next_arrival, filing)
  @next_arrival += 1
}

pub fn Pool.remove(edit self, id: FilingId) {
  if @arrivals.swap_remove(id) is some(arrival) { _ = @queues[id.bucket(@cluster)].remove(arrival) }
}

// Oldest first, so that a stream of new filings can't hold an old one back.
pub fn Pool.oldest(
  self,
  limit: Size,
  is_owned: fn(Bucket) -> Bool,
  is_wanted: fn(FilingId) -> Bool,
) -> List<Filing> {
  var candidates = List<(Size, read Filing)>()
  for bucket, queue in @queues {
    if queue.is_empty() or not is_owned(bucket) { continue }
    enough = candidates.size + limit
    for (arrival, filing) in queue.pairs() {
      if candidates.size == enough { break }
      if is_wanted(filing.id) { candidates.push((arrival, filing)) }
    }
  }

  candidates.sort_by_int(candidate => candidate.0)
  candidates.first_items(limit).map(candidate => copy candidate.1)
}
