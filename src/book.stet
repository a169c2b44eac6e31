// All the shipments, and all the fixings that have been recorded against them.
import ./amounts { Tonnes, Weight }
import ./apportion { is_by_deadline, is_given, may_take, shares }
import ./fixings { Fixing }
import ./loadings { Loading, can_be_weighed, is_weighed }
import ./problem { Problem }
import ./reconcile { counts_releases, is_remembered, reconcile }
import ./records {
  Record, has_distinct_ids, has_no_lost_shipment, line_on, mirrors, parts_among, parts_on,
}
import ./restoring { is_in_place, is_restored }
import ./shipments { Shipment, entry_for, has_distinct_places }

pub type Book {
  pub readonly queue: List<Shipment>,
  pub readonly records: Map<Text, Record>,
  pub readonly half_lot: Weight,
}
  claim is_by_deadline(@queue) and has_distinct_places(@queue)
  claim every id, record in @records { record.fixing.id == id }
  // No released tonne is missing from its fixing's record.
  claim every shipment in @queue { counts_releases(@records, shipment) }
  // An odd balance is closed as soon as it arises.
  claim every shipment in @queue { not shipment.is_nearly_fixed(@half_lot) }

pub data Outcome { record: Record, was_recorded: Bool }

// Fails if the sheets and the register contradict each other.
pub fn Book.new(
  take all: List<Shipment>,
  register: [Record] = [],
  weights: [Loading] = [],
  half_lot: Weight = 0,
) -> Book {
  proved require has_distinct_ids(register) and has_distinct_places(all)
  proved require weights.all_distinct(loading => loading.place.key())
  proved require every shipment in all { can_be_weighed(shipment, weights) }
  proved require has_no_lost_shipment(register, all)
  claim if succeeds {
    result.half_lot == half_lot and every now in result.queue { is_weighed(now, weights) }
  }

  // The queue has just the shipments given, once each, with all that they had or were owed.
  claim if succeeds { result.queue.size == (old all).size }
  claim if succeeds {
    every was in old all {
      any now in result.queue { is_restored(was, now, register) }
    }
  }

  claim if succeeds {
    every now in result.queue {
      any was in old all { is_restored(was, now, register) }
    }
  }

  claim if succeeds {
    every record in register {
      every part in record.parts { is_in_place(result.queue, record.fixing, part) }
    }
  }

  claim if succeeds {
    every _, kept in result.records {
      every shipment in result.queue { mirrors(kept, shipment) }
    }
  }

  // The book knows all that the register did, and nothing else.
  claim if succeeds {
    every record in register { is_remembered(result.records, record, old all) }
  }

  claim if succeeds {
    every id, _ in result.records {
      any record in register { record.fixing.id == id }
    }
  }

  by_id = reconcile(edit all, register, weights)
  for edit shipment in all { shipment.close_odd_balance(half_lot) }
  Book { queue: apportion.by_deadline(all), records: by_id, half_lot }
}

pub spec fn is_recorded(book: Book, id: Text) -> Bool {
  book.records.has(id) or any shipment in book.queue {
    any entry in shipment.entries { entry.id == id }
  }
}

// Returns the record of a fixing that's on the sheets, but not in the register.
fn entered_by_hand(queue: [Shipment], fixing: Fixing) -> Record {
  claim if succeeds {
    result.fixing == fixing and result.parts == parts_among(queue, fixing.id, is_pending: false)
  }

  claim if succeeds {
    every shipment in queue {
      every entry in shipment.entries {
        if entry.id == fixing.id { result.parts.has(line_on(shipment, entry).part()) }
      }
    }
  }

  var record = Record(fixing)
  for at, shipment in queue {
    invariant record.parts == parts_among(queue[..at], fixing.id, is_pending: false)

    for entry in shipment.entries {
      if entry.id == fixing.id { record.adopt(line_on(shipment, entry)) }
    }
  }

  record
}

pub fn Book.enter(edit self, fixing: Fixing) -> Outcome {
  // A fixing that's in the register or on any sheet is never entered again.
  claim if is_recorded(old self, fixing.id) { @queue == old @queue }

  // Any other is entered, as `shares` divides it.
  claim if not is_recorded(old self, fixing.id) {
    succeeds
      and result.record.fixing == fixing
      and result.record.unassigned == shares(old @queue, fixing).unassigned
      and @queue.size == (old @queue).size
      and every i in 0..@queue.size {
        is_given((old @queue)[i], @queue[i], fixing, shares(old @queue, fixing).taken[i], @half_lot)
      }
  }

  // The outcome is the register's record of this trade, or else says what the shipments now have.
  claim if succeeds { result.was_recorded == is_recorded(old self, fixing.id) }
  claim if succeeds {
    if (old @records).get(fixing.id) is some(record) {
      result.record == record and record.fixing.is_same_trade(fixing)
    } else {
      result.record.fixing == fixing
        and result.record.parts
          == parts_among(@queue, fixing.id, is_pending: not result.was_recorded)
    }
  }

  claim every id, _ in @records { (old @records).has(id) or id == fixing.id }
  claim if succeeds {
    result.record.parts.is_empty() or @records.get(fixing.id) == result.record
  }

  // Whatever is entered goes into the register, and nothing there is changed or dropped.
  claim @queue == old @queue or (succeeds and @records.get(fixing.id) == result.record)
  claim every id, record in old @records { @records.get(id) == record }

  if @records.get(fixing.id) is some(record) {
    if not record.fixing.is_same_trade(fixing) {
      fail Problem { message: "{fixing.id} is already in the register, with other details" }
    }

    return Outcome { record, was_recorded: true }
  }

  was_recorded = @queue.any(shipment => shipment.has(fixing.id))
  record = if was_recorded {
    entered_by_hand(@queue, fixing)
  } else {
    apportion.assign(edit @queue, fixing, @half_lot)
  }

  // A fixing that found no shipment stays unrecorded, so that it can be given again.
  if not record.parts.is_empty() { @records[fixing.id] = record }
  Outcome { record, was_recorded }
}

pub spec fn has_id(shipment: Shipment, id: Text) -> Bool {
  any entry in shipment.entries { entry.id == id }
}

// Whether the record says where a new fixing went, and no eligible shipment was passed over: none
// is left open if one with a later deadline got a share, or if anything is unassigned.
spec fn is_apportioned(queue: [Shipment], fixing: Fixing, record: Record) -> Bool {
  record.fixing == fixing
    and record.parts == parts_among(queue, fixing.id, is_pending: true)
    and every passed in queue {
      if passed.open > 0 and may_take(passed, fixing) {
        record.unassigned == 0 and every served in queue {
          if has_id(served, fixing.id) { served.terms.deadline <= passed.terms.deadline }
        }
      }
    }
}

// Whether the book bears out what the outcome says of this fixing.
pub spec fn is_accounted_for(book: Book, fixing: Fixing, outcome: Outcome) -> Bool {
  outcome.record.fixing.is_same_trade(fixing)
    and (outcome.record.parts.is_empty() or book.records.get(fixing.id) == outcome.record)
    and (outcome.was_recorded or is_apportioned(book.queue, fixing, outcome.record))
}

// Whether all that a shipment has gained is from given fixings that were new, and that it may take.
spec fn gains_only(book: Book, given: [Fixing], was: Shipment, now: Shipment) -> Bool {
  was.grew_into(now) and now.loaded == was.loaded and every entry in now.entries {
    was.entries.has(entry) or any fixing in given {
      not is_recorded(book, fixing.id)
        and may_take(was, fixing)
        and entry == entry_for(fixing, entry.tonnes)
    }
  }
}

pub fn Book.enter_all(edit self, given: [Fixing]) -> List<Outcome> {
  proved require given.all_distinct(fixing => fixing.id)

  // No fixing is skipped, or called recorded when it's new.
  claim if succeeds { result.size == given.size }
  claim if succeeds {
    every i, fixing in given { is_accounted_for(self, fixing, result[i]) }
  }

  claim if succeeds {
    every i, fixing in given { result[i].was_recorded == is_recorded(old self, fixing.id) }
  }

  // The shipments gain nothing else, and the register loses nothing.
  claim if succeeds { @queue.size == (old @queue).size }
  claim if succeeds {
    every i, was in old @queue { gains_only(old self, given, was, @queue[i]) }
  }

  claim if succeeds {
    every id, record in old @records { @records.get(id) == record }
  }

  claim if succeeds {
    every id, _ in @records {
      (old @records).has(id) or any fixing in given { fixing.id == id }
    }
  }

  // Only a fixing that's already recorded can be refused.
  claim if fails {
    any fixing in given { is_recorded(old self, fixing.id) }
  }

  var outcomes = List<Outcome>()
  for at, fixing in given {
    invariant outcomes.size == at and @queue.size == (old @queue).size
    invariant every id, record in old @records { @records.get(id) == record }
    invariant every i, was in old @queue { gains_only(old self, given, was, @queue[i]) }
    invariant every i in at..given.size {
      is_recorded(self, given[i].id) == is_recorded(old self, given[i].id)
    }

    invariant every i in 0..at { is_accounted_for(self, given[i], outcomes[i]) }

    spec before = self
    outcome = @enter(fixing)
    prove if not outcome.was_recorded { is_apportioned(@queue, fixing, outcome.record) }
    prove every i in 0..at { is_accounted_for(self, given[i], outcomes[i]) } by {
      if not outcomes[i].was_recorded and not outcome.was_recorded {
        stays_apportioned(before.queue, @queue, fixing, given[i], outcomes[i].record, @half_lot)
      }
    }

    outcomes.push(outcome)
  }

  outcomes
}

// Entering one fixing doesn't disturb how another was apportioned.
proof fn stays_apportioned(
  was: [Shipment],
  now: [Shipment],
  entered: Fixing,
  other: Fixing,
  record: Record,
  half_lot: Weight,
) {
  require entered.id != other.id and now.size == was.size
  require every i in 0..now.size {
    any share: Tonnes { is_given(was[i], now[i], entered, share, half_lot) }
  }

  require is_apportioned(was, other, record)
  claim is_apportioned(now, other, record)

  prove every i in 0..now.size {
    parts_on(now[i], other.id, true) == parts_on(was[i], other.id, true)
  }

  prove parts_among(now, other.id, true) == parts_among(was, other.id, true)
}
