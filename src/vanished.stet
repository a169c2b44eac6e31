// A shipment that has gone from its contract's sheet, as when that's filed away and the contract
// gets a new one. Its fixings were neither cancelled nor filed away, and would be entered again.
import ./folders { Folder, is_filed_away, is_in_folder }
import ./places { Place }
import ./problem { Problem }
import ./records { Line, has_no_lost_shipment }
import ./register { Register }
import ./sheets { mismatch }
import ./shipments { Entry, Shipment, entry_for }

// For each contract's key and each line on its sheet, what the register has in that line's place.
// There's an item for every shipment with that line, and those that the register lacks come last.
type Formers = Map<(Text, Entry), List<Entry?>>

spec fn is_on_a_sheet(contract: Text, entry: Entry, all: [Shipment]) -> Bool {
  any shipment in all {
    shipment.terms.place.contract.key == contract and shipment.entries.has(entry)
  }
}

fn formers_of(all: [Shipment], lines: [Line]) -> Formers {
  claim every key, _ in result { is_on_a_sheet(key.0, key.1, all) }

  registered = Map.of(lines, line => ((line.entry.id, line.place.key()), line.entry))
  var found = Formers()
  for shipment in all {
    for entry in shipment.entries {
      former = registered.get((entry.id, shipment.terms.place.key()))
      edit formers = found.get_or_insert((shipment.terms.place.contract.key, entry), [])
      formers.insert(if former is none { formers.size } else { 0 }, former)
    }
  }

  found
}

// Whether the line is on its sheet under another shipment's name. No line stands for two. If that
// name had a line of this fixing too, as when every cargo moves up a month, that one is looked for.
fn take_renamed(edit found: Formers, line: Line) -> Bool {
  claim every key, _ in found { (old found).has(key) }
  claim if result { (old found).has((line.place.contract.key, line.entry)) }

  var entry = line.entry
  loop {
    edit formers = found.get((line.place.contract.key, entry)) else return false
    former = formers.pop() else return false
    entry = former else return true
  }
}

fn refusal(place: Place, entry: Entry) -> Problem {
  mismatch(
    place,
    entry,
    "no sheet has that shipment\nput the shipment back on its sheet; or, if it was filed away, "
      + "give its rows in the register another contract number",
  )
}

pub fn check(register: Register, folder: Folder) {
  spec all = folder.shipments
  claim if succeeds { has_no_lost_shipment(register.records, all) }
  claim if succeeds {
    every line in register.unlisted {
      is_filed_away(line.place, all)
        or is_in_folder(line.place, all)
        or is_on_a_sheet(line.place.contract.key, line.entry, all)
    }
  }

  for record in register.records {
    for part in record.parts {
      if folder.has_lost(part.place) {
        fail refusal(part.place, entry_for(record.fixing, part.tonnes))
      }
    }
  }

  var found = formers_of(folder.shipments, register.unlisted)
  for line in register.unlisted {
    if folder.has_lost(line.place) and not take_renamed(edit found, line) {
      fail refusal(line.place, line.entry)
    }
  }
}
