// Lines that the desk wrote by hand for a recorded fixing, to place its remainder on a shipment
// that had none of it.
import ./records { Record, has_distinct_ids, line_on, mirrors }
import ./shipments { Entry, Shipment, has_distinct_places }

// Whether the record is still there, with all its parts just as they were, and perhaps more.
spec fn only_gains_parts(by_id: Map<Text, Record>, record: Record) -> Bool {
  by_id.get(record.fixing.id) is some(kept)
    and kept.fixing == record.fixing
    and record.parts.is_prefix_of(kept.parts)
}

// Whether the entry's fixing has a part for this shipment, if it's in the register at all.
pub spec fn is_counted(by_id: Map<Text, Record>, shipment: Shipment, entry: Entry) -> Bool {
  record = by_id.get(entry.id) else return true
  any part in record.parts { part.place.key() == shipment.terms.place.key() }
}

// Returns the register by id, with a new part for each such line.
pub fn with_placed_parts(all: [Shipment], register: [Record]) -> Map<Text, Record> {
  proved require has_distinct_ids(register) and has_distinct_places(all)
  proved require every record in register {
    every shipment in all { mirrors(record, shipment) }
  }

  claim if succeeds {
    every record in register { only_gains_parts(result, record) }
  }

  claim if succeeds {
    every _, kept in result {
      every shipment in all { mirrors(kept, shipment) }
    }
  }

  claim if succeeds {
    every id, kept in result {
      kept.fixing.id == id and any record in register { record.fixing.id == id }
    }
  }

  claim if succeeds {
    every shipment in all {
      every entry in shipment.entries { is_counted(result, shipment, entry) }
    }
  }

  var by_id = Map.of(register, record => (record.fixing.id, record))
  for done, shipment in all {
    invariant every id, kept in by_id {
      kept.fixing.id == id and every other in all { mirrors(kept, other) }
    }

    invariant every i in 0..done {
      every entry in all[i].entries { is_counted(by_id, all[i], entry) }
    }

    for at, entry in shipment.entries {
      invariant every id, kept in by_id {
        kept.fixing.id == id and every other in all { mirrors(kept, other) }
      }

      invariant every i in 0..done {
        every other in all[i].entries { is_counted(by_id, all[i], other) }
      }

      invariant every j in 0..at { is_counted(by_id, shipment, shipment.entries[j]) }

      edit record = by_id.get(entry.id) else continue
      if not record.parts.any(part => part.place.is_same(shipment.terms.place)) {
        record.adopt(line_on(shipment, entry))
      }
    }
  }

  by_id
}
