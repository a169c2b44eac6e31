// Works out all that a run will do, before anything is saved.
import ./book { Book, Outcome }
import ./factors { Bushels }
import ./filling
import ./fixings { Fixing }
import ./pricing { FinalPrice }
import ./problem { Problem }
import ./reconcile { has_distinct_ids }
import ./records { Record }
import ./sheets { Sheet }
import ./shipments { Shipment, has_distinct_places }

pub data SheetFile { name: Text, sheet: Sheet }

// `final` is there if this run is the one that completes the shipment.
pub data Position { shipment: Shipment, final: FinalPrice? }

pub data Update { file: SheetFile, text: Text, positions: List<Position> }

pub data Plan { book: Book, outcomes: List<Outcome>, updates: List<Update> }

spec fn on_sheets(files: [SheetFile]) -> [Shipment] {
  files.flat_map(file => file.sheet.sections.map(section => section.shipment))
}

fn all_shipments(files: [SheetFile]) -> List<Shipment> {
  claim if succeeds { result == on_sheets(files) and has_distinct_places(result) }

  var all = List<Shipment>(), file_of = Map<Text, Text>()
  for at, file in files {
    invariant all == on_sheets(files[..at]) and has_distinct_places(all)
    invariant every shipment in all { file_of.has(shipment.terms.contract.key) }

    contract = file.sheet.contract
    if file_of.get(contract.key) is some(other) {
      fail Problem { message: "contract {contract.text} is also in {other}" }.at(file.name)
    }

    file_of[contract.key] = file.name
    all.append(file.sheet.sections.map(section => section.shipment))
  }

  all
}

fn pending_places(book: Book) -> Set<(Text, Text)> {
  var places = Set<(Text, Text)>()
  for _, record in book.records {
    for part in record.parts {
      if part.is_pending { places.add(part.place()) }
    }
  }

  places
}

// A sheet that an interrupted run has already saved is included, since that run reported nothing.
fn updates(files: [SheetFile], book: Book, per_tonne: Bushels) -> List<Update> {
  by_place = Map.of(book.queue, shipment => (shipment.terms.place(), shipment))
  pending = pending_places(book)
  var found = List<Update>()
  for file in files {
    var positions = List<Position>(), has_pending = false
    for section in file.sheet.sections {
      place = section.shipment.terms.place()
      shipment = by_place.get(place) else panic("the book has every sheet's shipments")
      if pending.has(place) { has_pending = true }
      positions.push(Position {
        shipment,
        final: if pending.has(place) { pricing.final_price(shipment, per_tonne) } else { none },
      })
    }

    text = filling.fill(file.sheet, positions.map(position => position.shipment), per_tonne)
    if has_pending or text != file.sheet.text { found.push(Update { file, text, positions }) }
  }

  found
}

pub fn plan(files: [SheetFile], register: [Record], given: [Fixing], per_tonne: Bushels) -> Plan {
  proved require has_distinct_ids(register)

  var book = Book(all_shipments(files), register), outcomes = List<Outcome>()
  for fixing in given { outcomes.push(book.enter(fixing)) }
  Plan { updates: updates(files, book, per_tonne), book, outcomes }
}
