// All the shipments, and all the fixings that have been recorded against them.
import ./apportion { is_by_deadline, is_given, shares }
import ./fixings { Fixing }
import ./problem { Problem }
import ./reconcile { has_distinct_ids, is_in_place, is_restored, keeps, reconcile }
import ./records { Record, parts_among, parts_on }
import ./shipments { Shipment, has_distinct_places }

pub type Book { pub readonly queue: List<Shipment>, pub readonly records: Map<Text, Record> }
  claim is_by_deadline(@queue) and has_distinct_places(@queue)
  claim every id, record in @records { record.fixing.id == id }

pub data Outcome { record: Record, was_recorded: Bool }

// Fails if the sheets and the register contradict each other.
pub fn Book.new(take all: List<Shipment>, register: [Record] = []) -> Book {
  proved require has_distinct_ids(register) and has_distinct_places(all)

  // The queue has just the shipments given, once each, with all that they had or were owed.
  claim if succeeds { result.queue.size == (old all).size }
  claim if succeeds {
    every was in old all {
      any now in result.queue { is_restored(was, now, register) }
    }
  }

  claim if succeeds {
    every now in result.queue {
      any was in old all { is_restored(was, now, register) }
    }
  }

  claim if succeeds {
    every record in register {
      every part in record.parts { is_in_place(result.queue, record.fixing, part) }
    }
  }

  // The book knows all that the register did, and nothing else.
  claim if succeeds {
    every record in register { keeps(result.records, record) }
  }

  claim if succeeds {
    every id, _ in result.records {
      any record in register { record.fixing.id == id }
    }
  }

  by_id = reconcile(edit all, register)
  Book { queue: apportion.by_deadline(all), records: by_id }
}

spec fn is_recorded(book: Book, id: Text) -> Bool {
  book.records.has(id) or any shipment in book.queue {
    any entry in shipment.entries { entry.id == id }
  }
}

// Returns the record of a fixing that's on the sheets, but not in the register.
fn entered_by_hand(queue: [Shipment], fixing: Fixing) -> Record {
  claim if succeeds {
    result.fixing == fixing and result.parts == parts_among(queue, fixing.id, is_pending: false)
  }

  var record = Record(fixing)
  for shipment in queue {
    for entry in shipment.entries {
      if entry.id == fixing.id { record.adopt(shipment.terms, entry) }
    }
  }

  record
}

pub fn Book.enter(edit self, fixing: Fixing) -> Outcome {
  // A fixing that's in the register or on any sheet is never entered again.
  claim if is_recorded(old self, fixing.id) { @queue == old @queue }

  // Any other is entered, as `shares` divides it.
  claim if not is_recorded(old self, fixing.id) {
    succeeds
      and result.record.fixing == fixing
      and result.record.unassigned == shares(old @queue, fixing).unassigned
      and @queue.size == (old @queue).size
      and every i in 0..@queue.size {
        is_given((old @queue)[i], @queue[i], fixing, shares(old @queue, fixing).taken[i])
      }
  }

  // The outcome is the register's record of this trade, or else says what the shipments now have.
  claim if succeeds { result.was_recorded == is_recorded(old self, fixing.id) }
  claim if succeeds {
    if (old @records).get(fixing.id) is some(record) {
      result.record == record and record.fixing.is_same_trade(fixing)
    } else {
      result.record.fixing == fixing
        and result.record.parts
          == parts_among(@queue, fixing.id, is_pending: not result.was_recorded)
    }
  }

  // Whatever is entered goes into the register, and nothing there is changed or dropped.
  claim @queue == old @queue or (succeeds and @records.get(fixing.id) == result.record)
  claim every id, record in old @records { @records.get(id) == record }

  if @records.get(fixing.id) is some(record) {
    if not record.fixing.is_same_trade(fixing) {
      fail Problem { message: "{fixing.id} is already in the register, with other details" }
    }

    return Outcome { record, was_recorded: true }
  }

  was_recorded = @queue.any(shipment => shipment.has(fixing.id))
  record = if was_recorded {
    entered_by_hand(@queue, fixing)
  } else {
    apportion.assign(edit @queue, fixing)
  }

  // A fixing that found no shipment stays unrecorded, so that it can be given again.
  if not record.parts.is_empty() { @records[fixing.id] = record }
  Outcome { record, was_recorded }
}
