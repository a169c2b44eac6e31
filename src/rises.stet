// The one change that the desk may make to a recorded line is to raise its tonnes, which places
// some of its fixing's remainder.
import ./fixings { Fixing }
import ./problem { Problem }
import ./records { Part, Record }
import ./sheets { mismatch }
import ./shipments { Entry, Shipment, entry_for }

// Fails unless the line differs from its part only by a rise that this shipment can take.
pub fn check_line(shipment: Shipment, line: Entry, fixing: Fixing, part: Part) {
  entry = entry_for(fixing, part.tonnes)
  if line != entry_for(fixing, line.tonnes) or line.tonnes < part.tonnes {
    fail mismatch(part.place, entry, "its line differs")
  }

  if shipment.terms.buyer.key != fixing.buyer.key {
    fail mismatch(part.place, entry, "it's raised on what's now another buyer's shipment")
  }

  // A sheet may go beyond its loaded weight if it releases the excess, but a rise needs room.
  if not shipment.releases.is_empty() {
    fail mismatch(part.place, entry, "it's raised beyond the loaded weight")
  }
}

// Fails if the rises come to more than the record's remainder. `parts` are its own, as the sheets
// now have them. A raised line counts in full, so that a new weight can't pay for a rise by
// releasing it again.
pub fn check_remainder(record: Record, parts: [Part]) {
  var raised: Part? = none, total = 0
  for at, part in parts {
    is_raised = part.tonnes > record.parts[at].tonnes
    if is_raised { raised = part }
    total += (if is_raised { part.tonnes } else { part.kept() }).units
  }

  if raised is some(part) and total > record.fixing.tonnes.units {
    fail Problem {
      message: "{record.fixing.id} on {part.place.title()} is raised by more than the fixing's remainder",
    }
  }
}
