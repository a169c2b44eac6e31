// Compares the register with the sheets, which people edit between runs.
import ./fixings { Fixing }
import ./problem { Problem }
import ./records { Part, Record }
import ./sheets
import ./shipments { Shipment, entry_for }

fn mismatch(fixing: Fixing, part: Part, trouble: Str) -> Problem {
  line = sheets.show_entry(entry_for(fixing, part.tonnes))
  Problem { message: "{part.title()} should have \"Fixed: {line}\", but {trouble}" }
}

// A line that has gone from its sheet, as when an older copy is saved over it, would let the same
// tonnes be fixed twice. Only the desk knows whether it was meant to go.
fn check_part(edit shipment: Shipment, fixing: Fixing, part: Part) {
  // Only a part that an interrupted run left pending is ever entered from the register.
  claim part.is_pending or shipment == old shipment

  entry = entry_for(fixing, part.tonnes)
  if shipment.entries.has(entry) { return }
  if shipment.has(fixing.id) { fail mismatch(fixing, part, "its line differs") }
  if not part.is_pending { fail mismatch(fixing, part, "that line is missing") }
  if shipment.terms.buyer.key != fixing.buyer.key {
    fail mismatch(fixing, part, "it now has another buyer")
  }

  if shipment.misfit(entry) is some(misfit) { fail mismatch(fixing, part, "that {misfit.reason}") }
  shipment.add(entry)
}

// Enters the parts that an interrupted run left pending, and checks that the rest are there.
fn check_parts(edit all: List<Shipment>, register: [Record]) {
  var positions = Map<(Text, Text), Int>(), contracts = Set<Text>()
  for at, shipment in all {
    positions[shipment.terms.place()] = at
    contracts.add(shipment.terms.contract.key)
  }

  for record in register {
    for part in record.parts {
      if positions.get(part.place()) is some(at) {
        check_part(edit all[at], record.fixing, part)
      } else if part.is_pending or contracts.has(part.contract.key) {
        fail mismatch(record.fixing, part, "no sheet has that shipment")
      }  // Otherwise the contract has been filed away.
    }
  }
}

// Brings each up to date with the other, or fails if they contradict each other.
pub fn reconcile(edit all: List<Shipment>, register: [Record]) -> Map<Text, Record> {
  check_parts(edit all, register)

  var by_id = Map.of(register, record => (record.fixing.id, record))
  for shipment in all {
    place = shipment.terms.place()
    for entry in shipment.entries {
      edit record = by_id.get(entry.id) else continue
      if not record.parts.any(part => part.place() == place) { record.adopt(shipment.terms, entry) }
    }
  }

  by_id
}
