// Where the tonnes of one fixing went.
import ./amounts { Tonnes, Weight }
import ./fixings { Fixing }
import ./folders { is_filed_away, is_in_folder }
import ./names { Name }
import ./places { Place }
import ./problem { Problem }
import ./shipments { Entry, Shipment, Terms, entry_for }

// A part is pending from when it's assigned until its sheet is known to have been saved. `tonnes`
// are as its line has them, though a short loading may have released some or all of them since.
pub data Part { place: Place, tonnes: Tonnes, released: Tonnes = 0, is_pending: Bool }

pub fn Part.kept(self) -> Weight { @tonnes - @released }

pub fn part_for(terms: Terms, tonnes: Tonnes, is_pending: Bool) -> Part {
  claim result.place.key() == terms.place.key()

  Part { place: terms.place, tonnes, is_pending }
}

// A part for each of the shipment's lines that has this id. It doesn't call `part_for`, so that it
// can't share a slip with it.
pub spec fn parts_on(shipment: Shipment, id: Text, is_pending: Bool) -> [Part] {
  shipment.entries.filter(entry => entry.id == id).map(entry => Part {
    place: shipment.terms.place,
    tonnes: entry.tonnes,
    released: shipment.released(id),
    is_pending,
  })
}

// Where the shipments themselves say that a fixing went.
pub spec fn parts_among(all: [Shipment], id: Text, is_pending: Bool) -> [Part] {
  all.flat_map(shipment => parts_on(shipment, id, is_pending))
}

// A "Fixed:" line, with what its sheet says of it.
pub data Line { place: Place, buyer: Name, entry: Entry, released: Tonnes = 0 }

pub fn line_on(shipment: Shipment, entry: Entry) -> Line {
  // Other claims name this function, so it has one of its own.
  claim result.place.key() == shipment.terms.place.key()
    and result.buyer == shipment.terms.buyer
    and result.entry == entry
    and result.released == shipment.released(entry.id)

  terms = shipment.terms
  released = shipment.released(entry.id)
  Line { place: terms.place, buyer: terms.buyer, entry, released }
}

pub fn lines_on(all: [Shipment]) -> List<Line> {
  claim every shipment in all {
    every entry in shipment.entries { result.has(line_on(shipment, entry)) }
  }

  all.flat_map(shipment => shipment.entries.map(entry => line_on(shipment, entry)))
}

pub fn Line.part(self) -> Part {
  Part { place: @place, tonnes: @entry.tonnes, released: @released, is_pending: false }
}

pub type Record {
  pub readonly fixing: Fixing,
  pub readonly parts: List<Part>,
  pub readonly unassigned: Tonnes,
}
  // Assigned and unassigned amounts add up exactly to the fixing. Released tonnes are unassigned.
  claim @parts.sum(part => part.tonnes.units - part.released.units) + @unassigned.units
    == @fixing.tonnes.units
  claim every part in @parts { part.released <= part.tonnes <= @fixing.tonnes }

pub spec fn has_distinct_ids(register: [Record]) -> Bool {
  register.all_distinct(record => record.fixing.id)
}

// Whether each part's shipment is among these, unless its whole contract is filed away.
pub spec fn has_no_lost_shipment(register: [Record], all: [Shipment]) -> Bool {
  every record in register {
    every part in record.parts {
      is_in_folder(part.place, all) or is_filed_away(part.place, all)
    }
  }
}

pub fn Record.new(fixing: Fixing) -> Record {
  Record { fixing, parts: [], unassigned: fixing.tonnes }
}

pub fn Record.has_room_for(self, part: Part) -> Bool {
  part.released <= part.tonnes <= @fixing.tonnes and part.kept() <= @unassigned
}

pub fn Record.add(edit self, part: Part) {
  proved require @has_room_for(part)
  claim @fixing == old @fixing
  claim @parts == old @parts + [part]
  claim @unassigned == old @unassigned - (part.tonnes - part.released)

  @parts.push(part)
  @unassigned -= part.kept()
}

// Counts a line that the desk wrote by hand as one of the fixing's parts.
pub fn Record.adopt(edit self, line: Line) {
  claim @fixing == old @fixing
  claim @parts == if succeeds { old @parts + [line.part()] } else { old @parts }

  // A line counts if it's for the same trade and there's enough left of it, and not otherwise.
  claim succeeds
    == ((line.entry.id, line.entry.date, line.entry.month, line.entry.price)
        == (@fixing.id, @fixing.date, @fixing.month, @fixing.price)
      and line.buyer.key == @fixing.buyer.key
      and line.released <= line.entry.tonnes <= @fixing.tonnes
      and line.entry.tonnes - line.released <= old @unassigned)

  part = line.part()
  title = "{line.entry.id} on {part.place.title()}"
  if line.entry != entry_for(@fixing, part.tonnes) or line.buyer.key != @fixing.buyer.key {
    fail Problem { message: "{title} differs from that fixing in its buyer, date, month or price" }
  }

  if not @has_room_for(part) {
    fail Problem { message: "{title} makes the fixing's parts come to more than the fixing" }
  }

  @add(part)
}

// The line of one of its parts, as the register has it.
pub fn Record.line(self, part: Part) -> Line {
  claim result.buyer == @fixing.buyer and result.entry == entry_for(@fixing, part.tonnes)
  claim result.part() == Part { ..part, is_pending: false }

  Line {
    place: part.place,
    buyer: @fixing.buyer,
    entry: entry_for(@fixing, part.tonnes),
    released: part.released,
  }
}

pub fn Record.is_pending(self) -> Bool {
  claim result == any part in @parts { part.is_pending }

  @parts.any(part => part.is_pending)
}

// Returns the record as it stands once its sheets have been saved.
pub fn Record.settled(self) -> Record {
  claim result.fixing == @fixing and result.unassigned == @unassigned
  claim result.parts.size == @parts.size
  claim every i, part in @parts { result.parts[i] == Part { ..part, is_pending: false } }

  Record { ..self, parts: @parts.map(part => Part { ..part, is_pending: false }) }
}

// Whether each of the record's parts on this shipment has just its line's tonnes and release.
pub spec fn mirrors(record: Record, shipment: Shipment) -> Bool {
  every part in record.parts {
    if part.place.key() == shipment.terms.place.key() {
      part.released == shipment.released(record.fixing.id)
        and shipment.entries.has(entry_for(record.fixing, part.tonnes))
    }
  }
}

// New lines on a shipment don't disturb the parts that are there.
pub proof fn stays_mirrored(record: Record, was: Shipment, now: Shipment) {
  require mirrors(record, was) and was.grew_into(now) and now.releases == was.releases
  claim mirrors(record, now)
}
