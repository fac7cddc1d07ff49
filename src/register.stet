// The register: the filings of all the leaders, merged in the order of the log.
import ./cluster { Position }
import ./filings { Filing, FilingId }

pub data Record { filing: Filing, position: Position }

// What a node tells a sender: a filing's number in the register, counted from 1, and its title.
pub data Answer { id: FilingId, number: Size, title: Text }

pub type Register { pub readonly records: List<Record> = [], ids: Set<FilingId> = Set() }
  // No filing appears twice.
  claim @records.all_distinct(record => record.filing.id)
  claim every id: FilingId { @ids.has(id) == lists(@records, id) }
  claim @ids.size == @records.size
    and every at, record in @records { @ids.key_at(at) == record.filing.id }

// Whether the records have that filing at that number, with that title.
pub spec fn confirms(records: [Record], answer: Answer) -> Bool {
  1 <= answer.number <= records.size
    and records[answer.number - 1].filing.id == answer.id
    and records[answer.number - 1].filing.title == answer.title
}

pub spec fn lists(records: [Record], id: FilingId) -> Bool {
  any record in records { record.filing.id == id }
}

pub fn Register.new() -> Register {
  claim result.records.is_empty()

  Register {}
}

pub fn Register.has(self, id: FilingId) -> Bool {
  claim result == lists(@records, id)

  @ids.has(id)
}

// Returns none unless the filing is registered. The set keeps its ids in the records' order.
pub fn Register.answer_for(self, id: FilingId) -> Answer? {
  claim (result is not none) == lists(@records, id)
  claim if result is some(answer) { answer.id == id and confirms(@records, answer) }

  @answer_at(try @ids.position(id))
}

pub fn Register.answer_at(self, at: Size) -> Answer {
  require at < @records.size
  claim result.number == at + 1 and confirms(@records, result)

  filing = @records[at].filing
  Answer { id: filing.id, number: at + 1, title: filing.title }
}

// Honest nodes don't vote for a repeat, so none should get this far. If one does, it keeps its
// first place, so that the register doesn't depend on how many nodes are honest.
pub fn Register.enter(edit self, filing: Filing, position: Position) {
  claim if lists(old @records, filing.id) {
    @records == old @records
  } else {
    @records == old @records + [Record { filing, position }]
  }

  if @ids.add(filing.id) { @records.push(Record { filing, position }) }
}

// The records, followed by each of the batch's filings in turn that they don't list yet.
pub spec fn with_batch(records: [Record], batch: [Filing], position: Position) -> [Record] {
  claim records.is_prefix_of(result)
  claim every id: FilingId {
    lists(result, id) == (lists(records, id) or any filing in batch { filing.id == id })
  }

  claim every at in records.size..result.size {
    result[at].position == position
      and batch.has(result[at].filing)
      and not lists(records, result[at].filing.id)
  }

  filing = batch.last() else return records
  before = with_batch(records, batch[..batch.size - 1], position)
  if lists(before, filing.id) { before } else { before + [Record { filing, position }] }
}

pub fn Register.enter_all(edit self, batch: [Filing], position: Position) {
  claim @records == with_batch(old @records, batch, position)
  claim (old @records).is_prefix_of(@records)
  claim every id: FilingId {
    lists(@records, id) == (lists(old @records, id) or any filing in batch { filing.id == id })
  }

  for filing in batch { @enter(filing, position) }
}
