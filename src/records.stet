// Where the tonnes of one fixing went.
import ./amounts { Tonnes }
import ./fixings { Fixing }
import ./names { Name }
import ./shipments { Terms }

// A part is pending from when it's assigned until its sheet is known to have been saved.
pub data Part { contract: Name, shipment: Name, tonnes: Tonnes, is_pending: Bool }

pub fn part_for(terms: Terms, tonnes: Tonnes, is_pending: Bool) -> Part {
  Part { contract: terms.contract, shipment: terms.name, tonnes, is_pending }
}

pub fn Part.place(self) -> (Text, Text) { (@contract.key, @shipment.key) }

pub fn Part.title(self) -> Text { "{@contract.text} shipment {@shipment.text}" }

pub type Record {
  pub readonly fixing: Fixing,
  pub readonly parts: List<Part>,
  pub readonly unassigned: Tonnes,
}
  // Assigned and unassigned amounts add up exactly to the fixing.
  claim @parts.sum(part => part.tonnes.units) + @unassigned.units == @fixing.tonnes.units

pub fn Record.new(fixing: Fixing) -> Record {
  Record { fixing, parts: [], unassigned: fixing.tonnes }
}

pub fn Record.add(edit self, part: Part) {
  proved require part.tonnes <= @unassigned
  claim @fixing == old @fixing
  claim @parts == old @parts + [part]
  claim @unassigned == old @unassigned - part.tonnes

  @parts.push(part)
  @unassigned -= part.tonnes
}

pub fn Record.is_pending(self) -> Bool { @parts.any(part => part.is_pending) }

// Returns the record as it stands once its sheets have been saved.
pub fn Record.settled(self) -> Record {
  Record { ..self, parts: @parts.map(part => Part { ..part, is_pending: false }) }
}
