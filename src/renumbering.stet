// A sheet with a new number looks like a new contract, and the old one looks filed away. Its
// fixings would then count under both.
import ./folders { Folder, is_filed_away }
import ./names { Name }
import ./problem { Problem }
import ./records { Line, Part, line_on }
import ./register { Register }
import ./shipments { Shipment }

// Whether the register lacks a line for its own contract, but has it under one that has no sheet.
pub spec fn is_renumbered(line: Line, register: Register, all: [Shipment]) -> Bool {
  (every own: Part {
    if register.has_part(line.entry.id, own) { own.place.key() != line.place.key() }
  })
    and any other: Part {
      register.has_part(line.entry.id, other)
        and other.place.shipment.key == line.place.shipment.key
        and other.tonnes == line.entry.tonnes
        and other.released == line.released
        and is_filed_away(other.place, all)
    }
}

// What a line keeps when its contract is renumbered. A line that places released tonnes again may
// differ from the first one only in having no release.
fn likeness(id: Text, part: Part) -> (Text, Text, Int, Int) {
  (id, part.place.shipment.key, part.tonnes.units, part.released.units)
}

// Returns the contract of each part whose sheet isn't in the folder, by the part's likeness.
fn filed_contracts(rows: [(Text, Part)], folder: Folder) -> Map<(Text, Text, Int, Int), Name> {
  claim every (id, part) in rows {
    if is_filed_away(part.place, folder.shipments) { result.has(likeness(id, part)) }
  }

  claim every key, _ in result {
    any (id, part) in rows {
      is_filed_away(part.place, folder.shipments) and likeness(id, part) == key
    }
  }

  filed = rows.filter(((_, part)) => folder.has_filed_away(part.place))
  Map.of(filed, ((id, part)) => (likeness(id, part), part.place.contract))
}

pub fn check(register: Register, folder: Folder) {
  claim succeeds == every shipment in folder.shipments {
    every entry in shipment.entries {
      not is_renumbered(line_on(shipment, entry), register, folder.shipments)
    }
  }

  rows = register.parts()
  known = Set.of(rows.map(((id, part)) => (id, part.place.key())))
  filed = filed_contracts(rows, folder)
  for shipment in folder.shipments {
    for entry in shipment.entries {
      line = line_on(shipment, entry)
      part = line.part()
      former = if known.has((entry.id, part.place.key())) {
        none
      } else {
        filed.get(likeness(entry.id, part))
      }

      prove (former is not none) == is_renumbered(line, register, folder.shipments)
      if former is some(contract) { fail renumbered(line, contract) }
    }
  }
}

fn renumbered(line: Line, former: Name) -> Problem {
  Problem {
    message: "{line.entry.id} on {line.place.title()} is in the register under {former.text}, "
      + "which isn't in the folder\nif {former.text} was renumbered, change its number in the "
      + "register too; if not, bring its sheet back for one run",
  }
}
