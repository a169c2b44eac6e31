// Where the tonnes of one fixing went.
import ./amounts { Tonnes }
import ./fixings { Fixing }
import ./names { Name }
import ./problem { Problem }
import ./shipments { Entry, Shipment, Terms, entry_for }

// A part is pending from when it's assigned until its sheet is known to have been saved.
pub data Part { contract: Name, shipment: Name, tonnes: Tonnes, is_pending: Bool }

pub fn part_for(terms: Terms, tonnes: Tonnes, is_pending: Bool) -> Part {
  claim result.place() == terms.place()

  Part { contract: terms.contract, shipment: terms.name, tonnes, is_pending }
}

// A part for each of the shipment's lines that has this id. It doesn't call `part_for`, so that it
// can't share a slip with it.
pub spec fn parts_on(shipment: Shipment, id: Text, is_pending: Bool) -> [Part] {
  shipment.entries.filter(entry => entry.id == id).map(entry => Part {
    contract: shipment.terms.contract,
    shipment: shipment.terms.name,
    tonnes: entry.tonnes,
    is_pending,
  })
}

// Where the shipments themselves say that a fixing went.
pub spec fn parts_among(all: [Shipment], id: Text, is_pending: Bool) -> [Part] {
  all.flat_map(shipment => parts_on(shipment, id, is_pending))
}

pub fn Part.place(self) -> (Text, Text) { (@contract.key, @shipment.key) }

pub fn Part.title(self) -> Text { "{@contract.text} shipment {@shipment.text}" }

pub type Record {
  pub readonly fixing: Fixing,
  pub readonly parts: List<Part>,
  pub readonly unassigned: Tonnes,
}
  // Assigned and unassigned amounts add up exactly to the fixing.
  claim @parts.sum(part => part.tonnes.units) + @unassigned.units == @fixing.tonnes.units

pub fn Record.new(fixing: Fixing) -> Record {
  Record { fixing, parts: [], unassigned: fixing.tonnes }
}

pub fn Record.add(edit self, part: Part) {
  proved require part.tonnes <= @unassigned
  claim @fixing == old @fixing
  claim @parts == old @parts + [part]
  claim @unassigned == old @unassigned - part.tonnes

  @parts.push(part)
  @unassigned -= part.tonnes
}

// Counts an entry that the desk wrote by hand as one of the fixing's parts.
pub fn Record.adopt(edit self, terms: Terms, entry: Entry) {
  claim @fixing == old @fixing
  claim @parts
    == if succeeds { old @parts + [part_for(terms, entry.tonnes, false)] } else { old @parts }

  // A line counts if it's for the same trade and there's enough left of it, and not otherwise.
  claim succeeds
    == ((entry.id, entry.date, entry.month, entry.price)
        == (@fixing.id, @fixing.date, @fixing.month, @fixing.price)
      and terms.buyer.key == @fixing.buyer.key
      and entry.tonnes <= old @unassigned)

  line = "{entry.id} on {terms.title()}"
  if entry != entry_for(@fixing, entry.tonnes) or terms.buyer.key != @fixing.buyer.key {
    fail Problem { message: "{line} differs from that fixing in its buyer, date, month or price" }
  }

  if entry.tonnes > @unassigned {
    fail Problem { message: "{line} makes the fixing's parts come to more than the fixing" }
  }

  @add(part_for(terms, entry.tonnes, is_pending: false))
}

pub fn Record.is_pending(self) -> Bool {
  claim result == any part in @parts { part.is_pending }

  @parts.any(part => part.is_pending)
}

// Returns the record as it stands once its sheets have been saved.
pub fn Record.settled(self) -> Record {
  claim result.fixing == @fixing and result.unassigned == @unassigned
  claim result.parts.size == @parts.size
  claim every i, part in @parts { result.parts[i] == Part { ..part, is_pending: false } }

  Record { ..self, parts: @parts.map(part => Part { ..part, is_pending: false }) }
}
