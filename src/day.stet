// Works out all that a run will do, before anything is saved.
import ./agreement { has_line }
import ./amounts { Weight }
import ./apportion { may_take }
import ./book { Book, Outcome, has_id, is_accounted_for, is_recorded }
import ./clauses
import ./factors { Bushels }
import ./filling
import ./fixings { Fixing }
import ./folders { Folder, is_filed_away, is_in_folder }
import ./loadings { Loading, Weights, is_on_a_sheet, is_weighed }
import ./places { PlaceKey }
import ./pricing { FinalPrice }
import ./problem { Problem }
import ./reconcile { is_remembered }
import ./records { Line, has_distinct_ids, line_on, mirrors, stays_mirrored }
import ./register { Register }
import ./renumbering { is_renumbered }
import ./restoring { is_in_place, is_owed, stays_in_place }
import ./sheets { Sheet }
import ./shipments { Entry, Shipment, entry_for, has_distinct_places }
import ./unlisted
import ./vanished

pub data SheetFile { name: Text, sheet: Sheet }

// `final` is there if this run is the one that completes the shipment. It's there too if the price
// needs mending, because the sheet has it wrong or has nowhere to put it.
pub data Position { shipment: Shipment, final: FinalPrice?, needs_mending: Bool }

pub data Update { file: SheetFile, text: Text, positions: List<Position> }

pub data Plan {
  book: Book,
  unlisted: List<Line>,
  weights: Weights,
  outcomes: List<Outcome>,
  updates: List<Update>,
}

spec fn on_sheets(files: [SheetFile]) -> [Shipment] {
  files.flat_map(file => file.sheet.sections.map(section => section.shipment))
}

fn all_shipments(files: [SheetFile]) -> List<Shipment> {
  claim if succeeds { result == on_sheets(files) and has_distinct_places(result) }

  var all = List<Shipment>(), file_of = Map<Text, Text>()
  for file in files {
    invariant every shipment in all { file_of.has(shipment.terms.place.contract.key) }

    contract = file.sheet.contract
    if file_of.get(contract.key) is some(other) {
      fail Problem { message: "contract {contract.text} is also in {other}" }.at(file.name)
    }

    file_of[contract.key] = file.name
    all.append(file.sheet.sections.map(section => section.shipment))
  }

  all
}

fn pending_places(book: Book) -> Set<PlaceKey> {
  var keys = Set<PlaceKey>()
  for _, record in book.records {
    for part in record.parts {
      if part.is_pending { keys.add(part.place.key()) }
    }
  }

  keys
}

// Whether the update's text is its sheet, filled with the book's own shipments for that sheet.
spec fn is_filled_from(book: Book, update: Update, per_tonne: Bushels) -> Bool {
  sections = update.file.sheet.sections
  now = update.positions.map(position => position.shipment)
  now.size == sections.size
    and (every i, shipment in now {
      book.queue.has(shipment)
        and shipment.terms.place.key() == sections[i].shipment.terms.place.key()
    })
    and filling.fill(update.file.sheet, now, per_tonne) returns text
    and text == update.text
}

// Whether the file is among the updates, unless filling it would leave it as it is.
spec fn is_seen_to(file: SheetFile, found: [Update], book: Book, per_tonne: Bushels) -> Bool {
  any update: Update {
    update.file == file
      and is_filled_from(book, update, per_tonne)
      and (found.has(update) or update.text == file.sheet.text)
  }
}

// A sheet that an interrupted run has already saved is included, since that run reported nothing.
// So is one whose final price is wrong or missing, on every run until the desk has seen to it.
fn updates(files: [SheetFile], book: Book, loaded: [Loading], per_tonne: Bushels) -> List<Update> {
  claim if succeeds {
    every update in result {
      files.has(update.file) and is_filled_from(book, update, per_tonne)
    }
  }

  claim if succeeds {
    every file in files { is_seen_to(file, result, book, per_tonne) }
  }

  by_place = Map.of(book.queue, shipment => (shipment.terms.place.key(), shipment))
  pending = pending_places(book)
  weighed = Set.of(loaded.filter(loading => loading.is_pending).map(loading => loading.place.key()))
  var found = List<Update>()
  for done, file in files {
    invariant every i in 0..done { is_seen_to(files[i], found, book, per_tonne) }

    var positions = List<Position>(), is_reported = false
    for at, section in file.sheet.sections {
      invariant positions.size == at
      invariant every i, position in positions {
        book.queue.has(position.shipment)
          and position.shipment.terms.place.key()
            == file.sheet.sections[i].shipment.terms.place.key()
      }

      key = section.shipment.terms.place.key()
      shipment = by_place.get(key) else panic("the book has every sheet's shipments")
      final = pricing.final_price(shipment, per_tonne)
      needs_mending = final is some(due) and clauses.is_wrong_or_missing(due, file.sheet, section)

      // A weight completes nothing that was already fixed to its exact quantity.
      is_news = needs_mending
        or pending.has(key)
        or shipment.odd != section.shipment.odd
        or (weighed.has(key) and (shipment.terms.tolerance is not none or shipment.odd > 0))
      if is_news or weighed.has(key) { is_reported = true }
      positions.push(Position {
        shipment,
        final: if is_news { final } else { none },
        needs_mending,
      })
    }

    text = filling.fill(file.sheet, positions.map(position => position.shipment), per_tonne)
    if is_reported or text != file.sheet.text { found.push(Update { file, text, positions }) }
  }

  found
}

// Whether a fixing's id was in the register or on a sheet when the run began.
spec fn is_known(files: [SheetFile], register: Register, id: Text) -> Bool {
  (any record in register.records { record.fixing.id == id })
    or (any line in register.unlisted {
      line.entry.id == id and is_filed_away(line.place, on_sheets(files))
    })
    or any shipment in on_sheets(files) { has_id(shipment, id) }
}

// Whether an entry is part of a given fixing that's new, and that this shipment may take.
spec fn is_new(
  files: [SheetFile],
  register: Register,
  given: [Fixing],
  shipment: Shipment,
  entry: Entry,
) -> Bool {
  not is_known(files, register, entry.id) and any fixing in given {
    may_take(shipment, fixing) and entry == entry_for(fixing, entry.tonnes)
  }
}

pub fn plan(
  files: [SheetFile],
  register: Register,
  given: [Fixing],
  per_tonne: Bushels,
  weighed: [Loading] = [],
  half_lot: Weight = 0,
) -> Plan {
  proved require has_distinct_ids(register.records) and given.all_distinct(fixing => fixing.id)
  proved require weighed.all_distinct(loading => loading.place.key())

  // The book has just the sheets' shipments, with their terms and the lines that they had.
  claim if succeeds { result.book.queue.size == on_sheets(files).size }
  claim if succeeds {
    every was in on_sheets(files) {
      any now in result.book.queue { was.grew_into(now) }
    }
  }

  // Each of the day's weights is on its shipment, and none has a weight that nobody gave.
  claim if succeeds {
    every now in result.book.queue { is_weighed(now, result.weights.known) }
  }

  claim if succeeds {
    every loading in weighed {
      any kept in result.weights.known { kept.is_like(loading) }
    }
  }

  claim if succeeds {
    every kept in result.weights.known {
      register.weights.has(kept)
        or is_on_a_sheet(kept, on_sheets(files))
        or any loading in weighed { kept.is_like(loading) }
    }
  }

  // None is left open over half a lot or less, if it's loaded and has something fixed.
  claim if succeeds {
    every now in result.book.queue { not now.is_nearly_fixed(half_lot) }
  }

  // Each of the day's fixings is either known already, or apportioned among those shipments.
  claim if succeeds { result.outcomes.size == given.size }
  claim if succeeds {
    every i, fixing in given {
      is_accounted_for(result.book, fixing, result.outcomes[i])
        and result.outcomes[i].was_recorded == is_known(files, register, fixing.id)
    }
  }

  // No line is added for a known fixing, except one that an interrupted run left pending.
  claim if succeeds {
    every now in result.book.queue {
      any was in on_sheets(files) {
        was.grew_into(now) and every entry in now.entries {
          was.entries.has(entry)
            or is_owed(register.records, now.terms, entry)
            or is_new(files, register, given, now, entry)
        }
      }
    }
  }

  // No tonne of a new fixing that names a shipment is on any other.
  claim if succeeds {
    every fixing in given {
      every now in result.book.queue {
        if fixing.target is some(target) and has_id(now, fixing.id) {
          is_known(files, register, fixing.id) or now.terms.place.key() == target.key()
        }
      }
    }
  }

  // The register forgets nothing, and each of its parts is on its shipment or has been filed away.
  claim if succeeds {
    every record in register.records {
      is_remembered(result.book.records, record, on_sheets(files))
    }
  }

  claim if succeeds {
    every record in register.records {
      every part in record.parts { is_in_place(result.book.queue, record.fixing, part) }
    }
  }

  // A raised line raises its part to the same tonnes, so the rise comes out of the remainder.
  claim if succeeds {
    every record in register.records {
      if result.book.records.get(record.fixing.id) is some(kept) {
        every shipment in result.book.queue { mirrors(kept, shipment) }
      }
    }
  }

  // It has every fixing that's on a sheet, so any sheet can be filed away.
  claim if succeeds {
    every shipment in result.book.queue {
      every entry in shipment.entries {
        result.book.records.has(entry.id) or result.unlisted.has(line_on(shipment, entry))
      }
    }
  }

  claim if succeeds {
    every line in register.unlisted {
      if is_filed_away(line.place, on_sheets(files)) {
        result.book.records.has(line.entry.id) or result.unlisted.has(line)
      }
    }
  }

  // A hand-written fixing can be forgotten only by deleting its line from a shipment that stays.
  claim if succeeds {
    every line in register.unlisted {
      is_known(files, register, line.entry.id) or is_in_folder(line.place, on_sheets(files))
    }
  }

  // No line is counted both on its sheet and under a number that the sheet used to have.
  claim if succeeds {
    every shipment in on_sheets(files) {
      every entry in shipment.entries {
        not is_renumbered(line_on(shipment, entry), register, on_sheets(files))
      }
    }
  }

  // Every line of one fixing has the same buyer, date, month and price.
  claim if succeeds {
    every a: Line {
      every b: Line {
        if has_line(result.book, result.unlisted, a)
            and has_line(result.book, result.unlisted, b)
            and a.entry.id == b.entry.id {
          a.buyer.key == b.buyer.key
            and (a.entry.date, a.entry.month, a.entry.price)
              == (b.entry.date, b.entry.month, b.entry.price)
        }
      }
    }
  }

  // It gains no id but the day's, so a later fixing can't be taken for a recorded one.
  claim if succeeds {
    every id, _ in result.book.records {
      is_known(files, register, id) or any fixing in given { fixing.id == id }
    }
  }

  // Every sheet is brought up to date with the book.
  claim if succeeds {
    every update in result.updates {
      files.has(update.file) and is_filled_from(result.book, update, per_tonne)
    }
  }

  claim if succeeds {
    every file in files { is_seen_to(file, result.updates, result.book, per_tonne) }
  }

  // One mistake may fail several of these steps, and the first to fail gives the message, so keep
  // them in order. For example, a shipment that has gone takes its weight with it, but it's
  // `vanished.check` that says how to go on.
  folder = Folder(all_shipments(files))
  renumbering.check(register, folder)
  vanished.check(register, folder)
  weights = loadings.gather(register.weights, folder, weighed)
  filed = unlisted.filed_away(register.unlisted, folder)
  recalled = unlisted.recall(register.records, filed, given)
  var book = Book(folder.shipments, recalled, weights.known, half_lot)
  spec opened = book
  prove every fixing in given {
    is_recorded(opened, fixing.id) == is_known(files, register, fixing.id)
  }

  outcomes = book.enter_all(given)
  prove every i, was in opened.queue { was.grew_into(book.queue[i]) }
  prove every _, kept in opened.records {
    every i, now in book.queue { mirrors(kept, now) }
  } by {
    stays_mirrored(kept, opened.queue[i], now)
  }

  // This spares the prover a long search.
  prove every record in register.records {
    every part in record.parts { is_in_place(book.queue, record.fixing, part) }
  } by {
    stays_in_place(opened.queue, book.queue, record.fixing, part)
  }

  prove every record in register.records {
    opened.records.get(record.fixing.id) is some(kept)
      and book.records.get(record.fixing.id) == kept
  }

  remaining = unlisted.remaining(filed, book)
  agreement.check(book, remaining, folder)
  Plan {
    updates: updates(files, book, weights.known, per_tonne),
    unlisted: remaining,
    book,
    weights,
    outcomes,
  }
}
