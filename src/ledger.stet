// A node's committed log, with all that follows from it: the register, and each period's plan.
import ./cluster { Cluster, NodeId, Period, Position }
import ./entries { Entry }
import ./filings { Bucket, FilingId }
import ./plans { Plan, home, term }
import ./register { Record, Register, lists, with_batch }

pub type Ledger {
  pub readonly cluster: Cluster,
  pub readonly log: List<Entry>,
  pub readonly plans: List<Plan>,  // by period, ending with the current one
  pub readonly register: Register,
}
  claim @plans.size > 0 and @plans[0] == Plan.first(@cluster)

  claim every period, plan in @plans { plan.cluster == @cluster and plan.period == period }

  // The periods divide the log between them, with no gap or overlap.
  claim @plans[0].start == 0
  claim every period in 1..@plans.size { @plans[period].start == @plans[period - 1].end() }
  claim every later, plan in @plans {
    every earlier in 0..later { @plans[earlier].end() <= plan.start }
  }

  // The current period is the one that has the log's first free position.
  claim @plans[@plans.size - 1].start <= @log.size < @plans[@plans.size - 1].end()

  // Each plan follows from the one before it, and that period's part of the log.
  claim every period in 1..@plans.size {
    spec before = @plans[period - 1]
    before.end() <= @log.size and @plans[period] == before.next(@log[before.start..before.end()])
  }

  // The same goes for forgiveness and for the buckets. This says so without calling `next`, which a
  // proof can't assume to return.
  claim every period in 1..@plans.size {
    spec before = @plans[period - 1]
    before.credits_service(@log[before.start..before.end()], @plans[period])
  }

  claim every standing in @plans[0].standings { standing.streak == 0 }
  claim @plans[0].sends_buckets_home()
  claim every period in 1..@plans.size { @plans[period - 1].hands_over_to(@plans[period]) }

  claim @register.records == records_of(@log)
  claim every id: FilingId {
    lists(@register.records, id) == any entry in @log { holds(entry, id) }
  }

// The register of a log: its filings by position, and within a position in the order of the batch.
// A repeat is left out.
pub spec fn records_of(log: [Entry]) -> [Record] {
  entry = log.last() else return []
  before = records_of(log[..log.size - 1])
  if entry is :batch(batch) { with_batch(before, batch.filings, log.size - 1) } else { before }
}

pub fn Ledger.new(cluster: Cluster) -> Ledger {
  claim result.cluster == cluster and result.log.is_empty() and result.register.records.is_empty()

  Ledger { cluster, log: [], plans: [Plan.first(cluster)], register: Register() }
}

// The plan of the current period.
pub fn Ledger.plan(self) -> read Plan { @plans[@plans.size - 1] }

// The plan of the period that has this position, which can't be a later one.
pub fn Ledger.plan_at(self, position: Position) -> read Plan {
  claim result.covers(position) and @plans.has(result)

  @plans[@plans.partition_point(plan => plan.end() <= position)]
}

// Commits the next position. If it's the last of its period, the next period begins.
pub fn Ledger.append(edit self, entry: Entry) {
  claim @log == old @log + [entry] and @cluster == old @cluster

  // The plans gain one just when the log fills a period.
  claim (old @plans).is_prefix_of(@plans)
  claim if @log.size == (old self).plan().end() {
    @plans.size == old @plans.size + 1 and @plan().start == @log.size
  } else {
    @plans == old @plans
  }

  // The register gains the entry's filings and no others, and loses nothing.
  claim (old @register.records).is_prefix_of(@register.records)
  claim every id: FilingId {
    lists(@register.records, id) == (lists(old @register.records, id) or holds(entry, id))
  }

  if entry is :batch(batch) { @register.enter_all(batch.filings, @log.size) }
  plan = @plans[@plans.size - 1]
  @log.push(entry)
  if @log.size == plan.end() { @plans.push(plan.next(@log[plan.start..])) }
}

// The period that has this position.
pub spec fn Ledger.period_of(self, position: Position) -> Size {
  opaque

  require position < @plan().end()
  claim result < @plans.size and @plans[result].covers(position)

  @plans.find_where(plan => position < plan.end()) else 0
}

pub spec fn holds(entry: Entry, id: FilingId) -> Bool {
  entry is :batch(batch) and any filing in batch.filings { filing.id == id }
}

pub spec fn has_no_repeat(entry: Entry) -> Bool {
  if entry is :batch(batch) { batch.filings.all_distinct(filing => filing.id) } else { true }
}

// The register loses nothing that's in the log, and each record is a filing from the position that
// it names. No filing is put ahead of one from an earlier position, or is dated later than the
// first position that has it.
pub proof fn register_is_faithful(log: [Entry]) {
  spec records = records_of(log)
  claim every id: FilingId {
    lists(records, id) == any entry in log { holds(entry, id) }
  }

  claim every record in records {
    record.position < log.size
      and log[record.position] is :batch(batch)
      and batch.filings.has(record.filing)
  }

  claim every record in records {
    every entry in log[..record.position] { not holds(entry, record.filing.id) }
  }

  claim every at in 1..records.size { records[at - 1].position <= records[at].position }

  if log.size > 0 { register_is_faithful(log[..log.size - 1]) }
}

// A node that's further on has the same register, with more at the end.
pub proof fn longer_log_extends_register(log: [Entry], longer: [Entry]) {
  require log.is_prefix_of(longer)
  claim records_of(log).is_prefix_of(records_of(longer))

  if longer.size > log.size { longer_log_extends_register(log, longer[..longer.size - 1]) }
}

// Two nodes whose logs agree as far as both go derive the same leaders, positions and buckets for
// each period that both have reached.
pub proof fn same_log_same_plan(a: Ledger, b: Ledger, period: Size) {
  require a.cluster == b.cluster, period < a.plans.size, period < b.plans.size
  require every position in 0..min(a.log.size, b.log.size) { a.log[position] == b.log[position] }
  claim a.plans[period] == b.plans[period]

  if period > 0 { same_log_same_plan(a, b, period - 1) }
}

// Whether the node led in this period, which is complete, and the log gives it no failure there.
spec fn Ledger.has_served(self, node: NodeId, period: Int) -> Bool {
  require 0 <= period < @plans.size - 1

  plan = @plans[period]
  plan.has_served(node, @log[plan.start..plan.end()])
}

// The node's count of failures as the period begins.
spec fn Ledger.failures(self, node: NodeId, period: Int) -> Int {
  require node < @cluster.nodes, 0 <= period < @plans.size

  @plans[period].standings[node].failures
}

// A node's count only falls at the end of a full term that it led without a failure. It falls by
// one, and none of those periods has earned it anything else.
pub proof fn forgiveness_is_earned(ledger: Ledger, node: NodeId, last: Period) {
  require node < ledger.cluster.nodes, last + 1 < ledger.plans.size
  require ledger.failures(node, last + 1) < ledger.failures(node, last)

  spec first = last + 1 - term(ledger.cluster)
  claim first >= 0 and every period in first..last + 1 {
    ledger.has_served(node, period)
      and ledger.failures(node, period) == ledger.failures(node, last + 1) + 1
  }

  streak_was_served(ledger, node, last)
}

proof fn streak_was_served(ledger: Ledger, node: NodeId, until: Period) {
  require node < ledger.cluster.nodes, until < ledger.plans.size

  spec from = until - ledger.plans[until].standings[node].streak
  claim from >= 0 and every period in from..until {
    ledger.has_served(node, period)
      and ledger.failures(node, period) == ledger.failures(node, until)
  }

  if until > 0 { streak_was_served(ledger, node, until - 1) }
}

// Any full term that a node leads without a failure takes one off its count, if it has any.
pub proof fn service_is_rewarded(ledger: Ledger, node: NodeId, from: Period) {
  spec until = from + term(ledger.cluster)

  require node < ledger.cluster.nodes, until < ledger.plans.size
  require every period in from..until { ledger.has_served(node, period) }

  claim ledger.failures(node, until) == max(ledger.failures(node, from) - 1, 0)

  service_adds_up(ledger, node, from, until)
}

proof fn service_adds_up(ledger: Ledger, node: NodeId, from: Period, until: Period) {
  require node < ledger.cluster.nodes, until < ledger.plans.size
  require from <= until <= from + term(ledger.cluster)
  require every period in from..until { ledger.has_served(node, period) }

  spec served = ledger.plans[from].standings[node].streak + until - from
  spec terms = Int(served >= term(ledger.cluster))
  claim ledger.plans[until].standings[node].streak == served - terms * term(ledger.cluster)
  claim ledger.failures(node, until) == max(ledger.failures(node, from) - terms, 0)

  if until > from { service_adds_up(ledger, node, from, until - 1) }
}

// While the owner of one bucket fails in every period, no node completes a term. So the failures
// add up, however many nodes they're spread over.
pub proof fn a_starved_bucket_stops_forgiveness(
  ledger: Ledger,
  bucket: Bucket,
  node: NodeId,
  last: Period,
) {
  spec first = last + 1 - ledger.cluster.nodes

  require bucket < ledger.cluster.bucket_count(), node < ledger.cluster.nodes
  require first >= 0, last + 1 < ledger.plans.size
  require every period in first..last + 1 {
    not ledger.has_served(ledger.plans[period].owners[bucket], period)
  }

  // Of just two leaders, one can get the bucket a period before its turn.
  require if first > 0 and ledger.plans[first - 1].leaders.size == 2 {
    not ledger.has_served(ledger.plans[first - 1].owners[bucket], first - 1)
  }

  claim ledger.failures(node, last + 1) >= ledger.failures(node, last)

  if ledger.failures(node, last + 1) < ledger.failures(node, last) {
    forgiveness_is_earned(ledger, node, last)

    // In its turn as the bucket's home, or just before, the node either didn't lead or failed.
    spec turn = first + (node - home(ledger.cluster, bucket, first)).floor_mod(ledger.cluster.nodes)
    prove home(ledger.cluster, bucket, turn) == node
    prove ledger.plans[turn].owners[bucket] == node
      or (turn > 0 and ledger.plans[turn - 1].owners[bucket] == node)
  }
}
