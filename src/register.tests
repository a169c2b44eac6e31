import ./amounts { MarketPrice, Quantity }
import ./samples

const saved = """
  id,date,buyer,month,quantity,price,tonnes,contract,shipment,part,status
  F-1,2027-01-07,"Mills, Ltd",2027-03,1 lot,1025.25 c/bu,136.078 MT,S-1,A,100.000 MT,entered
  F-1,2027-01-07,"Mills, Ltd",2027-03,1 lot,1025.25 c/bu,136.078 MT,S-2,A,30.000 MT,pending
  F-1,2027-01-07,"Mills, Ltd",2027-03,1 lot,1025.25 c/bu,136.078 MT,,,6.078 MT,unassigned

  """

fn refusal(original: Str, changed: Str) -> Text {
  _ = read(saved.replace(original, changed)) catch e { return e.message }
  "accepted"
}

test "a register is read, and written again the same" {
  [record] = read(saved).records else panic("there's one fixing")
  expect record.parts.map(part => part.is_pending) == [false, true] and record.unassigned == 6.078
  expect write([record], []) == saved
  expect write([record.settled()], []) == saved.replace("pending", "entered")
  expect read(write([], [])) == Register {}
}

test "any name that a sheet may have reads back the same" (typed: Text) {
  name = names.read(typed, "a name") catch _ { return }
  place = places.Place { contract: name, shipment: name }
  var record = Record(fixings.Fixing { ..samples.fixing("F-1", 5), buyer: name })
  record.add(Part { place, tonnes: 2, is_pending: false })
  line = Line { place, buyer: name, entry: samples.entry("F-2", 3) }
  expect read(write([record], [line])) == Register { records: [record], unlisted: [line] }
}

// A fixing, and the parts to take from it as far as it goes.
data Division { tonnes: Quantity, price: MarketPrice, parts: List<(Quantity, Bool)> }

test "any register reads back the same" (divisions: List<Division>) {
  var all = List<Record>()
  for number, division in divisions {
    id = "{["#", "-", "F/"][number % 3]}{number}"
    var record =
      Record(fixings.Fixing { ..samples.fixing(id, division.tonnes), price: division.price })
    for at, (tonnes, is_pending) in division.parts {
      if tonnes <= record.unassigned {
        record.add(records.part_for(samples.terms("S-{at}", 1), tonnes, is_pending))
      }
    }

    all.push(record)
  }

  expect read(write(all, [])) == Register { records: all }
}

test "a remainder of one kilogram has its row" {
  text = saved.replace("30.000", "36.077").replace(",6.078", ",0.001")
  expect write(read(text).records, []) == text
}

test "a register that doesn't hold together is refused" {
  expect refusal("6.078 MT,un", "6.077 MT,un") == "the parts of F-1 don't add up to it"
  expect refusal("30.000", "37.000") == "line 3: the parts of F-1 don't add up to it"
  expect refusal("S-2", "s-1") == "line 3: F-1 has two rows for s-1 shipment A"
  expect refusal("136.078 MT,S-2", "137 MT,S-2") == "line 3: the rows of F-1 disagree"
  expect refusal("pending", "done")
    .starts_with("line 3: expected entered, pending, unassigned or unlisted")
  expect read("") fails Problem { .. }
}

const unlisted_row = "F-2,2027-01-06,Mills,2027-03,,1000 c/bu,,S-3,A,40.000 MT,unlisted\n"

test "a hand-written line has a row without the fixing's size" {
  found = read(saved + unlisted_row)
  expect found.unlisted.size == 1 and write(found.records, found.unlisted) == saved + unlisted_row
}

test "an unlisted row is refused if it's repeated, or its fixing has a record" {
  id = each("F-1", "F-2")
  expect read(saved + unlisted_row + unlisted_row.replace("F-2", id)) fails Problem {
    message: "line 6: the rows of {id} disagree",
  }
}

test "any hand-written line reads back the same" (entry: Entry) {
  if entry.tonnes == 0 { return }
  line = records.line_on(samples.shipment(samples.terms("S-1", 1)), Entry { ..entry, id: "F-1" })
  expect read(write([], [line])) == Register { unlisted: [line] }
}

// There are few ids and places, so that lines often share them.
type Few = Int where 1 <= it <= 3

data Jotting { id: Few, contract: Few, shipment: Few, tonnes: Quantity, price: MarketPrice }

test "any hand-written lines read back the same, beside any records" (jottings: List<Jotting>) {
  var unlisted = List<Line>(), seen = Set<(Int, Int, Int)>()
  for jotting in jottings {
    if not seen.add((jotting.id, jotting.contract, jotting.shipment)) { continue }
    unlisted.push(Line {
      place: samples.place("S-{jotting.contract}", "{jotting.shipment}"),
      buyer: samples.name("Buyer {jotting.contract}"),
      entry: samples.entry("H-{jotting.id}", jotting.tonnes, jotting.price),
    })
  }

  all = read(each(saved, write([], []))).records
  expect read(write(all, unlisted)) == Register { records: all, unlisted }
}

fn release_row(id: Str, contract: Str, tonnes: Str) -> Text {
  "{id},,,,,,,{contract},A,{tonnes} MT,released\n"
}

test "released tonnes have a row below their part, and count as unassigned" {
  text = saved
      .replace("entered\n", "entered\n{release_row("F-1", "S-1", "100.000")}")
      .replace(",30.000", ",130.000")
    + unlisted_row
    + release_row("F-2", "S-3", "0.001")
  found = read(text)
  expect found.records[0].unassigned == 6.078 and found.unlisted[0].released == 0.001
  expect write(found.records, found.unlisted) == text
}

test "a release is refused if it's repeated, or no part has its tonnes" {
  rows = each(
    release_row("F-1", "S-1", "1"),
    release_row("F-1", "S-3", "1"),
    release_row("F-9", "S-3", "1"),
    release_row("F-2", "S-3", "40.001"),
    release_row("F-2", "S-3", "1").repeat(2),
  )
  expect read(saved + unlisted_row + rows) fails Problem { .. }
}

const weight_row = ",,,,loaded weight,,,S-1,A,100.500 MT,pending\n"

test "a loaded weight has one row, which is pending or entered" {
  text = saved + weight_row + weight_row.replace("A", "B").replace("pending", "entered")
  found = read(text)
  expect found.weights.map(loading => loading.is_pending) == [true, false]
  expect write(found.records, found.unlisted, found.weights) == text
  expect read(saved + weight_row.repeat(2)) fails Problem { .. }
  expect read(
    saved + weight_row.replace("pending", each("unassigned", "unlisted", "released", ""))
  ) fails Problem { .. }
}
