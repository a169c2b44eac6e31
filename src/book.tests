import ./samples { entry, fixing, shipment, terms }

fn open_tonnages(book: Book) -> Text { book.queue.map(each_one => "{each_one.open}").join(" ") }

test "a fixing is entered once, however often it's given" {
  var book = Book([shipment(terms("S-1", 100)), shipment(terms("S-2", 100))])
  expect not book.enter(fixing("F-1", 130)).was_recorded
  again = book.enter(fixing("F-1", 130))
  expect again.was_recorded
    and again.record.parts.map(part => "{part.tonnes}") == ["100.000", "30.000"]
  expect open_tonnages(book) == "0.000 70.000"
}

test "a fixing that found no shipment isn't recorded" {
  var book = Book([])
  expect book.enter(fixing("F-1", 130)).record.unassigned == 130
  expect book.records.is_empty()
}

test "a fixing that was entered by hand is recorded as it stands" {
  var book = Book([shipment(terms("S-1", 100), [entry("F-1", 60)])])
  outcome = book.enter(fixing("F-1", 70))
  expect outcome.was_recorded and outcome.record.unassigned == 10
  expect open_tonnages(book) == "40.000" and book.records.has("F-1")
}

test "a known id with other details is refused, in the register or on a sheet" {
  given = fixing("F-1", 60)
  var book = Book([shipment(terms("S-1", 100), [entry("F-1", 60)])])
  if each(true, false) { _ = book.enter(given) }
  other = each(
    fixing("F-1", 59),
    Fixing { ..given, price: 1000 },
    Fixing { ..given, month: samples.may },
    Fixing { ..given, date: samples.january(8) },
    Fixing { ..given, buyer: samples.name("Other") },
  )
  expect book.enter(other) fails Problem { .. }
}

test "a changed factor doesn't make a recorded fixing a different one" {
  var book = Book([shipment(terms("S-1", 500))])
  _ = book.enter(Fixing { ..fixing("F-1", 136.078), quantity: "1 lot" })
  again = book.enter(Fixing { ..fixing("F-1", 136.079), quantity: "1 lot" })
  expect again.was_recorded and again.record.fixing.tonnes == 136.078
}

test "every fixing in the register is known, though its sheet has been filed away" {
  ids: List<Text> = ["F-1", "F-2", "F-3"]
  var earlier = Book([shipment(terms("S-1", 100))])
  for id in ids { _ = earlier.enter(fixing(id, 40)) }

  var book = Book([shipment(terms("S-2", 100))], earlier.records.values().map(r => r.settled()))
  for id in ids { expect book.enter(fixing(id, 40)).was_recorded }
  expect open_tonnages(book) == "100.000" and book.records.keys() == ids
}

test "an odd balance closes a loaded shipment, so that the next fixing passes it by" {
  var loaded = shipment(terms("S-1", 100))
  loaded.load(100)
  var book = Book([loaded, shipment(terms("S-2", 100))], half_lot: 5)
  _ = book.enter(fixing("F-1", 94.999))
  expect open_tonnages(book) == "5.001 100.000"
  _ = book.enter(fixing("F-2", 0.001))
  _ = book.enter(fixing("F-3", 97))
  expect open_tonnages(book) == "0.000 3.000" and book.queue[0].odd == 5
}

test "a shipment with nothing fixed has no odd balance, however small it is" {
  var loaded = shipment(terms("S-1", 4))
  loaded.load(4)
  expect open_tonnages(Book([loaded], half_lot: 5)) == "4.000"
}
