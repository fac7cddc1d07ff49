// The members of a simulated cluster. A faulty one runs the honest rules, and tampers with what
// goes into them or comes out.
import ./cluster { Cluster, NodeId, Position, Tick }
import ./entries { Batch, Proposal }
import ./filings { Filing }
import ./messages { Message }
import ./node { Node, Outgoing }
import ./register { Answer }
import ./votes { Key }

pub table Fault | description: Str {
  ignore        | "ignores every filing"
  repeat        | "proposes filings a second time"
  steal         | "proposes filings from other leaders' buckets"
  equivocate    | "tells different nodes different things"
  silent        | "sends nothing"
  forge         | "gives false receipts"
}

pub type Member {
  pub readonly node: Node,
  pub readonly fault: Fault?,
  twin: Node?,  // an equivocator's second self, which signs with the same key
  received: List<Filing> = [],
  last_proposed: Filing? = none,
  tampered: Map<Position, Batch> = Map(),  // so that a proposal is the same each time it's sent
}

pub fn Member.new(key: Key, cluster: Cluster, fault: Fault?) -> Member {
  twin = if fault is some(:equivocate) { Node(key, cluster) } else { none }
  Member { node: Node(key, cluster), fault, twin }
}

pub fn Member.into_node(take self) -> Node { @node }

// Returns what the member answers at once.
pub fn Member.submit(edit self, filing: Filing) -> List<Answer> {
  if @fault is some(:ignore) { return [] }
  if @fault is some(:forge) {
    return List.filled(3, Answer { id: filing.id, number: 1, title: filing.title })
  }

  if @fault is some(:steal) { @received.push(filing) }

  // The twin hears of only some filings, so its batches differ.
  if edit @twin is some(twin) and filing.id.number % 2 == 0 { _ = twin.submit(filing) }

  answer = @node.submit(filing) else return []
  if @fault is some(:silent) { [] } else { [answer] }
}

// Returns its answers about the filings that it has registered since the last call.
pub fn Member.take_announcements(edit self) -> List<Answer> {
  if @fault is some(:silent | :forge) { [] } else { @node.take_announcements() }
}

pub fn Member.receive(edit self, now: Tick, from: NodeId, message: Message) {
  @node.receive(now, from, message)
  if edit @twin is some(twin) { twin.receive(now, from, message) }
}

// Advances the member's clock, and returns all that it sends.
pub fn Member.tick(edit self, now: Tick) -> List<Outgoing> {
  @node.tick(now)
  var outbox = @node.take_outbox()
  match @fault {
    none | some(:ignore | :forge) => outbox
    some(:silent) => []
    some(:repeat | :steal) => {
      for edit outgoing in outbox {
        if outgoing.message is :step(position, :propose(batch)) {
          outgoing.message = :step(position, :propose(@tamper(position, batch)))
        }
      }

      outbox
    }
    some(:equivocate) => {
      edit twin = @twin else panic("an equivocator has a twin")
      twin.tick(now)
      nodes = twin.ledger.cluster.nodes
      to_every_other(outbox, 0, nodes) + to_every_other(twin.take_outbox(), 1, nodes)
    }
  }
}

// Addresses the messages to only the even nodes, or only the odd ones.
fn to_every_other(outbox: [Outgoing], first: NodeId, nodes: Size) -> List<Outgoing> {
  var addressed = List<Outgoing>()
  for outgoing in outbox {
    for to in first..nodes by 2 {
      if outgoing.is_for(to) { addressed.push(Outgoing { ..outgoing, to }) }
    }
  }

  addressed
}

// Slips a forbidden filing into the batch, if there's one to be had. The batch stays within its
// size, so that nothing else is wrong with it.
fn Member.tamper(edit self, position: Position, batch: Batch) -> Batch {
  if @tampered.get(position) is some(known) { return known }

  var filings = copy batch.filings
  if (if @fault is some(:steal) { @filing_to_steal() } else { @filing_to_repeat() })
      is some(extra) {
    filings.truncate(@node.ledger.cluster.batch_size - 1)
    filings.push(extra)
  }

  @last_proposed = filings.first()
  @tampered[position] = Frozen.of(Proposal { ..batch.value, filings })
  @tampered[position]
}

// It forgets the registered filings that it passes, or it would search them again at every turn.
fn Member.filing_to_steal(edit self) -> Filing? {
  var own = List<Filing>()
  while @received.last() is some(filing) {
    if not @node.ledger.register.has(filing.id) {
      if not @owns(filing) { break }
      own.push(filing)
    }

    _ = @received.pop()
  }

  stolen = copy @received.last()
  @received.append(own.reversed())
  stolen
}

// It repeats from its own buckets: a filing that it has just proposed, or else a registered one.
fn Member.filing_to_repeat(self) -> Filing? {
  if @last_proposed is some(filing) and @owns(filing) { return filing }
  @node.ledger.register.records.last_where(record => @owns(record.filing))?.filing
}

fn Member.owns(self, filing: Filing) -> Bool {
  @node.ledger.plan().owner_of(filing.id) == @node.id()
}
