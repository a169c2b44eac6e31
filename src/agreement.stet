// A fixing is one trade, so its lines have to agree, wherever they are and whoever wrote them.
import ./book { Book }
import ./problem { Problem }
import ./records { Line, line_on }
import ./unlisted { is_filed_away }

// Whether the line is on one of the book's shipments, or in the register for a filed-away sheet.
pub spec fn has_line(book: Book, unlisted: [Line], line: Line) -> Bool {
  (any shipment in book.queue {
    any entry in shipment.entries { line == line_on(shipment, entry) }
  })
    or unlisted.has(line)
    or (is_filed_away(line, book.queue) and any _, record in book.records {
      any part in record.parts { line == record.line(part) }
    })
}

fn all_lines(book: Book, unlisted: [Line]) -> List<Line> {
  claim every line: Line {
    if has_line(book, unlisted, line) { result.has(line) }
  }

  contracts = Set.of(book.queue.map(shipment => shipment.terms.contract.key))
  current = book.queue.flat_map(shipment => shipment.entries.map(entry => line_on(shipment, entry)))
  filed = book.records.values().flat_map(record => {
    record.parts.filter(part => not contracts.has(part.contract.key)).map(part => record.line(part))
  })

  current + filed + copy unlisted
}

fn is_same_trade(a: Line, b: Line) -> Bool {
  a.buyer.key == b.buyer.key
    and (a.entry.date, a.entry.month, a.entry.price) == (b.entry.date, b.entry.month, b.entry.price)
}

pub fn check(book: Book, unlisted: [Line]) {
  claim if succeeds {
    every a: Line {
      every b: Line {
        if has_line(book, unlisted, a)
            and has_line(book, unlisted, b)
            and a.entry.id == b.entry.id {
          is_same_trade(a, b)
        }
      }
    }
  }

  lines = all_lines(book, unlisted)
  var first = Map<Text, Line>()
  for at, line in lines {
    invariant every i in 0..at {
      first.get(lines[i].entry.id) is some(other) and is_same_trade(lines[i], other)
    }

    other = first.get_or_insert(line.entry.id, line)
    if not is_same_trade(line, other) {
      fail Problem {
        message: "{line.entry.id} on {line.part().title()} differs from its line on "
          + "{other.part().title()} in its buyer, date, month or price\n"
          + "correct all its lines together; those of a filed-away sheet are in the register",
      }
    }
  }
}
