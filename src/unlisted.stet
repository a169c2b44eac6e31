// Lines that the desk wrote by hand, for fixings that no fixings file has listed yet. A line
// doesn't give the whole fixing's size, so it can't make a record. The register keeps the line
// until then.
import ./book { Book }
import ./fixings { Fixing }
import ./folders { Folder, is_filed_away }
import ./records { Line, Record, has_distinct_ids, line_on, lines_on }

// While a sheet is in the folder, its own lines are the ones that count, so the desk can correct
// them.
pub fn filed_away(lines: [Line], folder: Folder) -> List<Line> {
  claim every line in result {
    lines.has(line) and is_filed_away(line.place, folder.shipments)
  }

  claim every line in lines {
    result.has(line) or not is_filed_away(line.place, folder.shipments)
  }

  lines.filter(line => folder.has_filed_away(line.place))
}

fn record_of(fixing: Fixing, filed: [Line]) -> Record {
  claim if succeeds {
    result.fixing == fixing and every part in result.parts { not part.is_pending }
  }

  // Each of its lines is counted, and no other.
  claim if succeeds {
    result.parts == filed.filter(line => line.entry.id == fixing.id).map(line => line.part())
  }

  var record = Record(fixing)
  for line in filed {
    if line.entry.id == fixing.id { record.adopt(line) }
  }

  record
}

// Returns the register's records, and one more for each given fixing that has filed lines.
pub fn recall(register: [Record], filed: [Line], given: [Fixing]) -> List<Record> {
  proved require has_distinct_ids(register)
  claim if succeeds {
    has_distinct_ids(result) and every record in register { result.has(record) }
  }

  claim if succeeds {
    every fixing in given {
      every line in filed {
        line.entry.id != fixing.id or any record in result { record.fixing.id == fixing.id }
      }
    }
  }

  claim if succeeds {
    every record in result {
      register.has(record)
        or ((any line in filed { line.entry.id == record.fixing.id })
          and every part in record.parts {
            not part.is_pending and any line in filed { line.place == part.place }
          })
    }
  }

  ids = Set.of(filed.map(line => line.entry.id))
  var all = copy register
  for fixing in given {
    if ids.has(fixing.id) and not all.any(record => record.fixing.id == fixing.id) {
      all.push(record_of(fixing, filed))
    }
  }

  all
}

// Returns the lines, filed away or on the book's shipments, whose fixings have no record.
pub fn remaining(filed: [Line], book: Book) -> List<Line> {
  claim every line in filed { book.records.has(line.entry.id) or result.has(line) }
  claim every shipment in book.queue {
    every entry in shipment.entries {
      book.records.has(entry.id) or result.has(line_on(shipment, entry))
    }
  }

  (filed + lines_on(book.queue)).filter(line => not book.records.has(line.entry.id))
}
