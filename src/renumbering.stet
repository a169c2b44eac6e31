// A sheet with a new number looks like a new contract, and the old one looks filed away. Its
// fixings would then count under both.
import ./records { Line, Part }
import ./register { Register }
import ./shipments { Shipment }

// Whether the register has this part of a fixing, in its record or as an unlisted line.
spec fn is_registered(register: Register, id: Text, part: Part) -> Bool {
  (any record in register.records { record.fixing.id == id and record.parts.has(part) })
    or any line in register.unlisted { line.entry.id == id and line.part() == part }
}

// Whether the register lacks a line for its own contract, but has it under one that has no sheet.
pub spec fn is_renumbered(line: Line, register: Register, all: [Shipment]) -> Bool {
  (every own: Part {
    if is_registered(register, line.entry.id, own) { own.place() != line.part().place() }
  })
    and any other: Part {
      is_registered(register, line.entry.id, other)
        and other.shipment.key == line.shipment.key
        and other.tonnes == line.entry.tonnes
        and every shipment in all { shipment.terms.contract.key != other.contract.key }
    }
}
