// Compares the register with the sheets, which people edit between runs.
import ./adopting { is_counted }
import ./folders { is_in_folder }
import ./loadings { Loading, can_be_weighed, is_weighed }
import ./places { PlaceKey }
import ./problem { Problem }
import ./records { Part, Record, has_distinct_ids, has_no_lost_shipment, mirrors }
import ./restoring { is_in_place, is_restored }
import ./rises
import ./shipments { Shipment, has_distinct_places }

// Whether the record is still there, with all its parts. A part's tonnes may have risen, and what
// it has released may differ, but only if its shipment is among these.
pub spec fn is_remembered(by_id: Map<Text, Record>, record: Record, all: [Shipment]) -> Bool {
  by_id.get(record.fixing.id) is some(kept)
    and kept.fixing == record.fixing
    and record.parts.size <= kept.parts.size
    and every i, part in record.parts { is_same_part(part, kept.parts[i], all) }
}

spec fn is_same_part(was: Part, now: Part, all: [Shipment]) -> Bool {
  now == was
    or (Part { ..now, tonnes: was.tonnes, released: was.released } == was
      and was.tonnes <= now.tonnes
      and is_in_folder(was.place, all))
}

// Whether the released tonnes of each fixing that has a record are counted in that record.
pub spec fn counts_releases(by_id: Map<Text, Record>, shipment: Shipment) -> Bool {
  every release in shipment.releases {
    if by_id.get(release.id) is some(record) {
      any part in record.parts {
        part.place.key() == shipment.terms.place.key() and part.released == release.tonnes
      }
    }
  }
}

proof fn has_each_release(by_id: Map<Text, Record>, shipment: Shipment) {
  require every id, kept in by_id { kept.fixing.id == id and mirrors(kept, shipment) }
  require every entry in shipment.entries { is_counted(by_id, shipment, entry) }
  claim counts_releases(by_id, shipment)
}

// Returns the part with the tonnes and the release that its sheet now has. One that has been filed
// away keeps its own.
fn part_as_on_sheet(part: Part, id: Text, by_place: Map<PlaceKey, Shipment>) -> Part {
  shipment = by_place.get(part.place.key()) else return part
  line = shipment.entries.first_where(entry => entry.id == id)
    else panic("each part was checked against its shipment")
  Part { ..part, tonnes: line.tonnes, released: shipment.released(id) }
}

// Returns the record as the shipments in the folder now have it, since the desk may have raised a
// line or corrected a weight.
fn record_as_on_sheets(record: Record, by_place: Map<PlaceKey, Shipment>) -> Record {
  claim if succeeds {
    result.fixing == record.fixing and result.parts.size == record.parts.size
  }

  claim if succeeds {
    every i, part in record.parts {
      result.parts[i] == part_as_on_sheet(part, record.fixing.id, by_place)
    }
  }

  id = record.fixing.id
  parts = record.parts.map(part => part_as_on_sheet(part, id, by_place))
  rises.check_remainder(record, parts)

  var now = Record(record.fixing)
  for part in parts {
    if not now.has_room_for(part) {
      fail Problem {
        message: "the parts of {id} come to more than the fixing, since tonnes that were placed "
          + "by hand are no longer released",
      }
    }

    now.add(part)
  }

  now
}

// Brings each up to date with the other, or fails if they contradict each other.
pub fn reconcile(
  edit all: List<Shipment>,
  register: [Record],
  weights: [Loading] = [],
) -> Map<Text, Record> {
  proved require has_distinct_ids(register) and has_distinct_places(all)
  proved require weights.all_distinct(loading => loading.place.key())
  proved require every shipment in all { can_be_weighed(shipment, weights) }
  proved require has_no_lost_shipment(register, all)

  // Each shipment has its weight, and each record has what its shipments have released.
  claim if succeeds {
    every shipment in all {
      is_weighed(shipment, weights) and counts_releases(result, shipment)
    }
  }

  // No record is dropped or made up, and none loses a part.
  claim if succeeds {
    every record in register { is_remembered(result, record, old all) }
  }

  claim if succeeds {
    every id, kept in result {
      kept.fixing.id == id and any record in register { record.fixing.id == id }
    }
  }

  // The shipments gain only what an interrupted run left pending, and they gain all of that.
  claim all.size == (old all).size
  claim every i in 0..all.size { is_restored((old all)[i], all[i], register) }
  claim if succeeds {
    every record in register {
      every part in record.parts { is_in_place(all, record.fixing, part) }
    }
  }

  // Each part has just the tonnes of its line, so a rise comes out of the remainder, and only once.
  claim if succeeds {
    every _, kept in result {
      every shipment in all { mirrors(kept, shipment) }
    }
  }

  // A line that the desk wrote for a registered fixing is counted among its parts.
  claim if succeeds {
    every shipment in all {
      every entry in shipment.entries { is_counted(result, shipment, entry) }
    }
  }

  restoring.catch_up(edit all, register, weights)
  by_place = Map.of(all, shipment => (shipment.terms.place.key(), shipment))
  by_id =
    adopting.with_placed_parts(all, register.map(record => record_as_on_sheets(record, by_place)))

  // Each release is of a line, and each line has its part. This spares the prover a long search.
  prove every shipment in all { counts_releases(by_id, shipment) } by {
    has_each_release(by_id, shipment)
  }

  by_id
}
