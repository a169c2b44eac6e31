// Gives the shipments what the register and the day's weights have, and their sheets don't yet.
import ./fixings { Fixing }
import ./folders { is_filed_away }
import ./loadings { Loading, can_be_weighed, is_weighed, load_each }
import ./places { PlaceKey }
import ./records { Part, Record, has_no_lost_shipment }
import ./rises
import ./sheets { mismatch }
import ./shipments { Entry, Shipment, Terms, entry_for }

// Whether an interrupted run had assigned this entry to the shipment, for the same buyer.
pub spec fn is_owed(register: [Record], terms: Terms, entry: Entry) -> Bool {
  any record in register {
    record.fixing.buyer.key == terms.buyer.key and any part in record.parts {
      part.is_pending
        and part.place.key() == terms.place.key()
        and entry == entry_for(record.fixing, part.tonnes)
    }
  }
}

// Whether a shipment is as its sheet had it, apart from entries that it was owed.
pub spec fn is_restored(was: Shipment, now: Shipment, register: [Record]) -> Bool {
  was.grew_into(now) and every entry in now.entries {
    was.entries.has(entry) or is_owed(register, was.terms, entry)
  }
}

// Whether the shipment has the part's line, whose tonnes the desk may have raised.
spec fn carries(shipment: Shipment, fixing: Fixing, part: Part) -> Bool {
  any entry in shipment.entries {
    entry == entry_for(fixing, entry.tonnes) and part.tonnes <= entry.tonnes
  }
}

// Whether a part is on its shipment, or else was entered and its contract has been filed away.
pub spec fn is_in_place(all: [Shipment], fixing: Fixing, part: Part) -> Bool {
  (any shipment in all {
    shipment.terms.place.key() == part.place.key() and carries(shipment, fixing, part)
  }) or (not part.is_pending and is_filed_away(part.place, all))
}

// New lines on the shipments leave each part in place.
pub proof fn stays_in_place(was: [Shipment], now: [Shipment], fixing: Fixing, part: Part) {
  require now.size == was.size and every i, shipment in was { shipment.grew_into(now[i]) }
  require is_in_place(was, fixing, part)
  claim is_in_place(now, fixing, part)
}

// Adds a pending part's line, if the shipment lacks it. Any other line has to be there. One that
// has gone, as when an older copy is saved over its sheet, would let the same tonnes be fixed
// twice, and only the desk knows whether it was meant to go.
fn restore_part(edit shipment: Shipment, fixing: Fixing, part: Part) {
  // Only a part that an interrupted run left pending is ever entered from the register.
  claim part.is_pending or shipment == old shipment
  claim (old shipment).grew_into(shipment) and shipment.loaded == (old shipment).loaded
  claim shipment == old shipment
    or (shipment.terms == (old shipment).terms
      and shipment.terms.buyer.key == fixing.buyer.key
      and shipment.entries == (old shipment).entries + [entry_for(fixing, part.tonnes)])
  claim if succeeds { carries(shipment, fixing, part) }

  entry = entry_for(fixing, part.tonnes)
  if shipment.entries.has(entry) { return }
  if shipment.entries.first_where(line => line.id == fixing.id) is some(line) {
    rises.check_line(shipment, line, fixing, part)
    return
  }

  if not part.is_pending { fail mismatch(part.place, entry, "that line is missing") }
  if shipment.terms.buyer.key != fixing.buyer.key {
    fail mismatch(part.place, entry, "it now has another buyer")
  }

  if shipment.misfit(entry) is some(misfit) {
    fail mismatch(part.place, entry, "that {misfit.reason}")
  }

  shipment.add(entry)
}

// Enters the parts that an interrupted run left pending, and checks that the rest are there.
fn restore_parts(edit all: List<Shipment>, register: [Record]) {
  proved require has_no_lost_shipment(register, all)
  claim all.size == (old all).size
  claim every i in 0..all.size { all[i].loaded == (old all)[i].loaded }
  claim every i in 0..all.size { is_restored((old all)[i], all[i], register) }
  claim if succeeds {
    every record in register {
      every part in record.parts { is_in_place(all, record.fixing, part) }
    }
  }

  var positions = Map<PlaceKey, Int>()
  for at, shipment in all {
    invariant every key, i in positions { 0 <= i < at and all[i].terms.place.key() == key }
    invariant every i in 0..at { positions.has(all[i].terms.place.key()) }

    positions[shipment.terms.place.key()] = at
  }

  for done, record in register {
    // The shipments gain only what they're owed, and no line disturbs a part that's been seen to.
    invariant every i in 0..all.size { is_restored((old all)[i], all[i], register) }
    invariant every r in 0..done {
      every part in register[r].parts { is_in_place(all, register[r].fixing, part) }
    }

    for checked, part in record.parts {
      invariant every i in 0..all.size { is_restored((old all)[i], all[i], register) }
      invariant every r in 0..done {
        every other in register[r].parts { is_in_place(all, register[r].fixing, other) }
      }

      invariant every p in 0..checked { is_in_place(all, record.fixing, record.parts[p]) }

      if positions.get(part.place.key()) is some(at) {
        restore_part(edit all[at], record.fixing, part)
      } else if part.is_pending {
        fail mismatch(
          part.place,
          entry_for(record.fixing, part.tonnes),
          "no sheet has that shipment",
        )
      }  // Otherwise the contract has been filed away.
    }
  }
}

// Fails if a weight or a part doesn't fit its shipment.
pub fn catch_up(edit all: List<Shipment>, register: [Record], weights: [Loading]) {
  proved require weights.all_distinct(loading => loading.place.key())
  proved require every shipment in all { can_be_weighed(shipment, weights) }
  proved require has_no_lost_shipment(register, all)
  claim all.size == (old all).size
  claim every i in 0..all.size { is_restored((old all)[i], all[i], register) }
  claim if succeeds {
    every shipment in all { is_weighed(shipment, weights) }
  }

  claim if succeeds {
    every record in register {
      every part in record.parts { is_in_place(all, record.fixing, part) }
    }
  }

  by_place = Map.of(weights, loading => (loading.place.key(), loading.weight))
  due = all.map(shipment => if shipment.loaded is none {
    by_place.get(shipment.terms.place.key())
  } else {
    none
  })

  // A pending part may have been assigned before its shipment's weight came, or after. So each
  // shipment has all the room that its tolerance gives, until its parts are in.
  load_each(edit all, List.filled_by(all.size, at => due[at].map(_ => all[at].terms.heaviest())))
  restore_parts(edit all, register)
  load_each(edit all, due)
}
