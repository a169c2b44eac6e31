// Where the tonnes of one fixing went.
import ./amounts { Tonnes }
import ./fixings { Fixing }
import ./names { Name }
import ./problem { Problem }
import ./shipments { Entry, Terms, entry_for }

// A part is pending from when it's assigned until its sheet is known to have been saved.
pub data Part { contract: Name, shipment: Name, tonnes: Tonnes, is_pending: Bool }

pub fn part_for(terms: Terms, tonnes: Tonnes, is_pending: Bool) -> Part {
  Part { contract: terms.contract, shipment: terms.name, tonnes, is_pending }
}

pub fn Part.place(self) -> (Text, Text) { (@contract.key, @shipment.key) }

pub fn Part.title(self) -> Text { "{@contract.text} shipment {@shipment.text}" }

pub type Record {
  pub readonly fixing: Fixing,
  pub readonly parts: List<Part>,
  pub readonly unassigned: Tonnes,
}
  // Assigned and unassigned amounts add up exactly to the fixing.
  claim @parts.sum(part => part.tonnes.units) + @unassigned.units == @fixing.tonnes.units

pub fn Record.new(fixing: Fixing) -> Record {
  Record { fixing, parts: [], unassigned: fixing.tonnes }
}

pub fn Record.add(edit self, part: Part) {
  proved require part.tonnes <= @unassigned
  claim @fixing == old @fixing
  claim @parts == old @parts + [part]
  claim @unassigned == old @unassigned - part.tonnes

  @parts.push(part)
  @unassigned -= part.tonnes
}

// Counts an entry that the desk wrote by hand as one of the fixing's parts.
pub fn Record.adopt(edit self, terms: Terms, entry: Entry) {
  claim @fixing == old @fixing

  line = "{entry.id} on {terms.title()}"
  if entry != entry_for(@fixing, entry.tonnes) or terms.buyer.key != @fixing.buyer.key {
    fail Problem { message: "{line} differs from that fixing in its buyer, date, month or price" }
  }

  if entry.tonnes > @unassigned {
    fail Problem { message: "{line} makes the fixing's parts come to more than the fixing" }
  }

  @add(part_for(terms, entry.tonnes, is_pending: false))
}

pub fn Record.is_pending(self) -> Bool { @parts.any(part => part.is_pending) }

// Returns the record as it stands once its sheets have been saved.
pub fn Record.settled(self) -> Record {
  Record { ..self, parts: @parts.map(part => Part { ..part, is_pending: false }) }
}
