// The filings that a node has received, and that aren't in its register yet.
import sorted { SortedMap }
import ./filings { Filing, FilingId }

pub type Pool {
  by_arrival: SortedMap<Size, Filing> = SortedMap.new(),
  arrivals: Map<FilingId, Size> = Map(),
  next_arrival: Size = 0,
}

pub fn Pool.new() -> Pool { Pool {} }

pub fn Pool.add(edit self, filing: Filing) {
  if @arrivals.has(filing.id) { return }
  @arrivals[filing.id] = @next_arrival
  _ = @by_arrival.put(@next_arrival, filing)
  @next_arrival += 1
}

pub fn Pool.remove(edit self, id: FilingId) {
  if @arrivals.swap_remove(id) is some(arrival) { _ = @by_arrival.remove(arrival) }
}

// Oldest first, so that a stream of new filings can't hold an old one back.
pub fn Pool.oldest(self, limit: Size, is_wanted: fn(FilingId) -> Bool) -> List<Filing> {
  var chosen = List<Filing>()
  for (_, filing) in @by_arrival.pairs() {
    if chosen.size == limit { break }
    if is_wanted(filing.id) { chosen.push(filing) }
  }

  chosen
}
