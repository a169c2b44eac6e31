// A fixing is one trade, so its lines have to agree, wherever they are and whoever wrote them.
import ./book { Book }
import ./folders { Folder, is_filed_away }
import ./problem { Problem }
import ./records { Line, line_on, lines_on }

// Whether the line is on one of the book's shipments, or in the register for a filed-away sheet.
pub spec fn has_line(book: Book, unlisted: [Line], line: Line) -> Bool {
  (any shipment in book.queue {
    any entry in shipment.entries { line == line_on(shipment, entry) }
  })
    or unlisted.has(line)
    or (is_filed_away(line.place, book.queue) and any _, record in book.records {
      any part in record.parts { line == record.line(part) }
    })
}

fn filed_lines(book: Book, folder: Folder) -> List<Line> {
  claim every _, record in book.records {
    every part in record.parts {
      if is_filed_away(part.place, folder.shipments) { result.has(record.line(part)) }
    }
  }

  var lines = List<Line>()
  for _, record in book.records {
    for part in record.parts {
      if folder.has_filed_away(part.place) { lines.push(record.line(part)) }
    }
  }

  lines
}

fn is_same_trade(a: Line, b: Line) -> Bool {
  a.buyer.key == b.buyer.key
    and (a.entry.date, a.entry.month, a.entry.price) == (b.entry.date, b.entry.month, b.entry.price)
}

pub fn check(book: Book, unlisted: [Line], folder: Folder) {
  proved require every was in folder.shipments {
    any now in book.queue { now.terms == was.terms }
  }

  claim if succeeds {
    every a: Line {
      every b: Line {
        if has_line(book, unlisted, a)
            and has_line(book, unlisted, b)
            and a.entry.id == b.entry.id {
          is_same_trade(a, b)
        }
      }
    }
  }

  lines = lines_on(book.queue) + filed_lines(book, folder) + copy unlisted
  prove every line: Line {
    if has_line(book, unlisted, line) { lines.has(line) }
  }

  var first = Map<Text, Line>()
  for at, line in lines {
    invariant every i in 0..at {
      first.get(lines[i].entry.id) is some(other) and is_same_trade(lines[i], other)
    }

    other = first.get_or_insert(line.entry.id, line)
    if not is_same_trade(line, other) {
      fail Problem {
        message: "{line.entry.id} on {line.place.title()} differs from its line on "
          + "{other.place.title()} in its buyer, date, month or price\n"
          + "correct all its lines together; those of a filed-away sheet are in the register",
      }
    }
  }
}
