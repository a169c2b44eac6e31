// Compares the register with the sheets, which people edit between runs.
import ./amounts { Tonnes }
import ./fixings { Fixing }
import ./folders { is_filed_away, is_in_folder }
import ./loadings { Loading, can_be_weighed, is_weighed }
import ./places { PlaceKey }
import ./problem { Problem }
import ./records { Part, Record, has_distinct_ids, has_no_lost_shipment, line_on }
import ./rises
import ./sheets { mismatch }
import ./shipments { Entry, Shipment, Terms, entry_for, has_distinct_places }

// Whether an interrupted run had assigned this entry to the shipment, for the same buyer.
pub spec fn is_owed(register: [Record], terms: Terms, entry: Entry) -> Bool {
  any record in register {
    record.fixing.buyer.key == terms.buyer.key and any part in record.parts {
      part.is_pending
        and part.place.key() == terms.place.key()
        and entry == entry_for(record.fixing, part.tonnes)
    }
  }
}

// Whether a shipment is as its sheet had it, apart from entries that it was owed.
pub spec fn is_restored(was: Shipment, now: Shipment, register: [Record]) -> Bool {
  was.grew_into(now) and every entry in now.entries {
    was.entries.has(entry) or is_owed(register, was.terms, entry)
  }
}

// Whether the shipment has the part's line, whose tonnes the desk may have raised.
spec fn has_line_for(shipment: Shipment, fixing: Fixing, part: Part) -> Bool {
  any entry in shipment.entries {
    entry == entry_for(fixing, entry.tonnes) and part.tonnes <= entry.tonnes
  }
}

pub spec fn has_part(all: [Shipment], fixing: Fixing, part: Part) -> Bool {
  any shipment in all {
    shipment.terms.place.key() == part.place.key() and has_line_for(shipment, fixing, part)
  }
}

// Whether a part is on its shipment, or else was entered and its contract has been filed away.
pub spec fn is_in_place(all: [Shipment], fixing: Fixing, part: Part) -> Bool {
  has_part(all, fixing, part) or (not part.is_pending and is_filed_away(part.place, all))
}

// Whether the record is still there, with all its parts. A part's tonnes may have risen, and what
// it has released may differ, but only if its shipment is among these.
pub spec fn keeps(by_id: Map<Text, Record>, record: Record, all: [Shipment]) -> Bool {
  by_id.get(record.fixing.id) is some(kept)
    and kept.fixing == record.fixing
    and record.parts.size <= kept.parts.size
    and every i, part in record.parts { is_same_part(part, kept.parts[i], all) }
}

spec fn is_same_part(was: Part, now: Part, all: [Shipment]) -> Bool {
  now == was
    or (Part { ..now, tonnes: was.tonnes, released: was.released } == was
      and was.tonnes <= now.tonnes
      and is_in_folder(was.place, all))
}

// Whether the record is still there, with all its parts just as they were.
spec fn extends(by_id: Map<Text, Record>, record: Record) -> Bool {
  by_id.get(record.fixing.id) is some(kept)
    and kept.fixing == record.fixing
    and record.parts.is_prefix_of(kept.parts)
}

// Whether each of the record's parts on this shipment has just its line's tonnes and release.
pub spec fn mirrors(record: Record, shipment: Shipment) -> Bool {
  every part in record.parts {
    if part.place.key() == shipment.terms.place.key() {
      part.released == shipment.released(record.fixing.id)
        and shipment.entries.has(entry_for(record.fixing, part.tonnes))
    }
  }
}

// New lines on a shipment don't disturb the parts that are there.
pub proof fn stays_mirrored(record: Record, was: Shipment, now: Shipment) {
  require mirrors(record, was) and was.grew_into(now) and now.releases == was.releases
  claim mirrors(record, now)
}

// Whether the released tonnes of each fixing that has a record are counted in that record.
pub spec fn counts_releases(by_id: Map<Text, Record>, shipment: Shipment) -> Bool {
  every release in shipment.releases {
    if by_id.get(release.id) is some(record) {
      any part in record.parts {
        part.place.key() == shipment.terms.place.key() and part.released == release.tonnes
      }
    }
  }
}

// Whether the entry's fixing has a part for this shipment, if it's in the register at all.
spec fn is_counted(by_id: Map<Text, Record>, shipment: Shipment, entry: Entry) -> Bool {
  record = by_id.get(entry.id) else return true
  any part in record.parts { part.place.key() == shipment.terms.place.key() }
}

proof fn has_each_release(by_id: Map<Text, Record>, shipment: Shipment) {
  require every id, kept in by_id { kept.fixing.id == id and mirrors(kept, shipment) }
  require every entry in shipment.entries { is_counted(by_id, shipment, entry) }
  claim counts_releases(by_id, shipment)
}

// A line that has gone from its sheet, as when an older copy is saved over it, would let the same
// tonnes be fixed twice. Only the desk knows whether it was meant to go.
fn check_part(edit shipment: Shipment, fixing: Fixing, part: Part) {
  // Only a part that an interrupted run left pending is ever entered from the register.
  claim part.is_pending or shipment == old shipment
  claim (old shipment).grew_into(shipment) and shipment.loaded == (old shipment).loaded
  claim shipment == old shipment
    or (shipment.terms == (old shipment).terms
      and shipment.terms.buyer.key == fixing.buyer.key
      and shipment.entries == (old shipment).entries + [entry_for(fixing, part.tonnes)])
  claim if succeeds { has_line_for(shipment, fixing, part) }

  entry = entry_for(fixing, part.tonnes)
  if shipment.entries.has(entry) { return }
  if shipment.entries.first_where(line => line.id == fixing.id) is some(line) {
    rises.check_line(shipment, line, fixing, part)
    return
  }

  if not part.is_pending { fail mismatch(part.place, entry, "that line is missing") }
  if shipment.terms.buyer.key != fixing.buyer.key {
    fail mismatch(part.place, entry, "it now has another buyer")
  }

  if shipment.misfit(entry) is some(misfit) {
    fail mismatch(part.place, entry, "that {misfit.reason}")
  }

  shipment.add(entry)
}

// Enters the parts that an interrupted run left pending, and checks that the rest are there.
fn check_parts(edit all: List<Shipment>, register: [Record]) {
  proved require has_no_lost_shipment(register, all)
  claim all.size == (old all).size
  claim every i in 0..all.size { all[i].loaded == (old all)[i].loaded }
  claim every i in 0..all.size { is_restored((old all)[i], all[i], register) }
  claim if succeeds {
    every record in register {
      every part in record.parts { is_in_place(all, record.fixing, part) }
    }
  }

  var positions = Map<PlaceKey, Int>()
  for at, shipment in all {
    invariant every key, i in positions { 0 <= i < at and all[i].terms.place.key() == key }
    invariant every i in 0..at { positions.has(all[i].terms.place.key()) }

    positions[shipment.terms.place.key()] = at
  }

  for done, record in register {
    invariant every i in 0..all.size { is_restored((old all)[i], all[i], register) }
    invariant every r in 0..done {
      every part in register[r].parts { is_in_place(all, register[r].fixing, part) }
    }

    for checked, part in record.parts {
      invariant every i in 0..all.size { is_restored((old all)[i], all[i], register) }
      invariant every r in 0..done {
        every other in register[r].parts { is_in_place(all, register[r].fixing, other) }
      }

      invariant every p in 0..checked { is_in_place(all, record.fixing, record.parts[p]) }

      if positions.get(part.place.key()) is some(at) {
        check_part(edit all[at], record.fixing, part)
      } else if part.is_pending {
        fail mismatch(
          part.place,
          entry_for(record.fixing, part.tonnes),
          "no sheet has that shipment",
        )
      }  // Otherwise the contract has been filed away.
    }
  }
}

// Loads each shipment that has a weight in the same position.
fn load_each(edit all: List<Shipment>, weights: [Tonnes?]) {
  require weights.size == all.size
  claim all.size == (old all).size
  claim every i, was in old all { all[i].terms == was.terms and all[i].entries == was.entries }
  claim every i, was in old all { weights[i] is not none or all[i] == was }
  claim if succeeds {
    every i in 0..all.size { weights[i] is none or all[i].loaded == weights[i] }
  }

  for at, due in weights {
    weight = due else continue
    terms = all[at].terms
    if terms.objection_to(weight) is some(reason) {
      fail Problem { message: reason }.at(terms.place.title())
    }

    all[at].load(weight)
  }
}

// Gives the shipments the weights and the parts that their sheets don't have yet.
fn catch_up(edit all: List<Shipment>, register: [Record], weights: [Loading]) {
  proved require weights.all_distinct(loading => loading.place.key())
  proved require every shipment in all { can_be_weighed(shipment, weights) }
  proved require has_no_lost_shipment(register, all)
  claim all.size == (old all).size
  claim every i in 0..all.size { is_restored((old all)[i], all[i], register) }
  claim if succeeds {
    every shipment in all { is_weighed(shipment, weights) }
  }

  claim if succeeds {
    every record in register {
      every part in record.parts { is_in_place(all, record.fixing, part) }
    }
  }

  by_place = Map.of(weights, loading => (loading.place.key(), loading.weight))
  due = all.map(shipment => if shipment.loaded is none {
    by_place.get(shipment.terms.place.key())
  } else {
    none
  })

  // A pending part may have been assigned before its shipment's weight came, or after. So each
  // shipment has all the room that its tolerance gives, until its parts are in.
  load_each(edit all, List.filled_by(all.size, at => due[at].map(_ => all[at].terms.heaviest())))
  check_parts(edit all, register)
  load_each(edit all, due)
}

// Returns the part with the tonnes and the release that its sheet now has. One that has been filed
// away keeps its own.
fn as_on_sheet(part: Part, id: Text, by_place: Map<PlaceKey, Shipment>) -> Part {
  shipment = by_place.get(part.place.key()) else return part
  line = shipment.entries.first_where(entry => entry.id == id)
    else panic("each part was checked against its shipment")
  Part { ..part, tonnes: line.tonnes, released: shipment.released(id) }
}

// Returns the record as the shipments in the folder now have it, since the desk may have raised a
// line or corrected a weight.
fn with_sheets(record: Record, by_place: Map<PlaceKey, Shipment>) -> Record {
  claim if succeeds {
    result.fixing == record.fixing and result.parts.size == record.parts.size
  }

  claim if succeeds {
    every i, part in record.parts {
      result.parts[i] == as_on_sheet(part, record.fixing.id, by_place)
    }
  }

  id = record.fixing.id
  parts = record.parts.map(part => as_on_sheet(part, id, by_place))
  rises.check_remainder(record, parts)

  var now = Record(record.fixing)
  for part in parts {
    if not now.has_room_for(part) {
      fail Problem {
        message: "the parts of {id} come to more than the fixing, since tonnes that were placed "
          + "by hand are no longer released",
      }
    }

    now.add(part)
  }

  now
}

// Returns the register by id, with any parts that the desk has placed by hand.
fn with_placed_parts(all: [Shipment], register: [Record]) -> Map<Text, Record> {
  proved require has_distinct_ids(register) and has_distinct_places(all)
  proved require every record in register {
    every shipment in all { mirrors(record, shipment) }
  }

  claim if succeeds {
    every record in register { extends(result, record) }
  }

  claim if succeeds {
    every _, kept in result {
      every shipment in all { mirrors(kept, shipment) }
    }
  }

  claim if succeeds {
    every id, kept in result {
      kept.fixing.id == id and any record in register { record.fixing.id == id }
    }
  }

  claim if succeeds {
    every shipment in all {
      every entry in shipment.entries { is_counted(result, shipment, entry) }
    }
  }

  var by_id = Map.of(register, record => (record.fixing.id, record))
  for done, shipment in all {
    invariant every id, kept in by_id {
      kept.fixing.id == id and every other in all { mirrors(kept, other) }
    }

    invariant every i in 0..done {
      every entry in all[i].entries { is_counted(by_id, all[i], entry) }
    }

    for at, entry in shipment.entries {
      invariant every id, kept in by_id {
        kept.fixing.id == id and every other in all { mirrors(kept, other) }
      }

      invariant every i in 0..done {
        every other in all[i].entries { is_counted(by_id, all[i], other) }
      }

      invariant every j in 0..at { is_counted(by_id, shipment, shipment.entries[j]) }

      edit record = by_id.get(entry.id) else continue
      if not record.parts.any(part => part.place.is_same(shipment.terms.place)) {
        record.adopt(line_on(shipment, entry))
      }
    }
  }

  by_id
}

// Brings each up to date with the other, or fails if they contradict each other.
pub fn reconcile(
  edit all: List<Shipment>,
  register: [Record],
  weights: [Loading] = [],
) -> Map<Text, Record> {
  proved require has_distinct_ids(register) and has_distinct_places(all)
  proved require weights.all_distinct(loading => loading.place.key())
  proved require every shipment in all { can_be_weighed(shipment, weights) }
  proved require has_no_lost_shipment(register, all)

  // Each shipment has its weight, and each record has what its shipments have released.
  claim if succeeds {
    every shipment in all {
      is_weighed(shipment, weights) and counts_releases(result, shipment)
    }
  }

  // No record is dropped or made up, and none loses a part.
  claim if succeeds {
    every record in register { keeps(result, record, old all) }
  }

  claim if succeeds {
    every id, kept in result {
      kept.fixing.id == id and any record in register { record.fixing.id == id }
    }
  }

  // The shipments gain only what an interrupted run left pending, and they gain all of that.
  claim all.size == (old all).size
  claim every i in 0..all.size { is_restored((old all)[i], all[i], register) }
  claim if succeeds {
    every record in register {
      every part in record.parts { is_in_place(all, record.fixing, part) }
    }
  }

  // Each part has just the tonnes of its line, so a rise comes out of the remainder, and only once.
  claim if succeeds {
    every _, kept in result {
      every shipment in all { mirrors(kept, shipment) }
    }
  }

  // A line that the desk wrote for a registered fixing is counted among its parts.
  claim if succeeds {
    every shipment in all {
      every entry in shipment.entries { is_counted(result, shipment, entry) }
    }
  }

  catch_up(edit all, register, weights)
  by_place = Map.of(all, shipment => (shipment.terms.place.key(), shipment))
  by_id = with_placed_parts(all, register.map(record => with_sheets(record, by_place)))

  // Each release is of a line, and each line has its part. This spares the prover a long search.
  prove every shipment in all { counts_releases(by_id, shipment) } by {
    has_each_release(by_id, shipment)
  }

  by_id
}
