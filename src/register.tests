import ./amounts { MarketPrice, Quantity }
import ./samples

const saved = """
  id,date,buyer,month,quantity,price,tonnes,contract,shipment,part,status
  F-1,2027-01-07,"Mills, Ltd",2027-03,1 lot,1025.25 c/bu,136.078 MT,S-1,A,100.000 MT,entered
  F-1,2027-01-07,"Mills, Ltd",2027-03,1 lot,1025.25 c/bu,136.078 MT,S-2,A,30.000 MT,pending
  F-1,2027-01-07,"Mills, Ltd",2027-03,1 lot,1025.25 c/bu,136.078 MT,,,6.078 MT,unassigned

  """

fn refusal(original: Str, changed: Str) -> Text {
  _ = read(saved.replace(original, changed)) catch e { return e.message }
  "accepted"
}

test "a register is read, and written again the same" {
  [record] = read(saved) else panic("there's one fixing")
  expect record.parts.map(part => part.is_pending) == [false, true] and record.unassigned == 6.078
  expect write([record]) == saved
  expect write([record.settled()]) == saved.replace("pending", "entered")
  expect read(write([])).is_empty()
}

test "any name that a sheet may have reads back the same" (typed: Text) {
  name = names.read(typed, "a name") catch _ { return }
  var record = Record(fixings.Fixing { ..samples.fixing("F-1", 5), buyer: name })
  record.add(Part { contract: name, shipment: name, tonnes: 2, is_pending: false })
  expect read(write([record])) == [record]
}

// A fixing, and the parts to take from it as far as it goes.
data Division { tonnes: Quantity, price: MarketPrice, parts: List<(Quantity, Bool)> }

test "any register reads back the same" (divisions: List<Division>) {
  var all = List<Record>()
  for number, division in divisions {
    id = "{["#", "-", "F/"][number % 3]}{number}"
    var record =
      Record(fixings.Fixing { ..samples.fixing(id, division.tonnes), price: division.price })
    for at, (tonnes, is_pending) in division.parts {
      if tonnes <= record.unassigned {
        record.add(records.part_for(samples.terms("S-{at}", 1), tonnes, is_pending))
      }
    }

    all.push(record)
  }

  expect read(write(all)) == all
}

test "a remainder of one kilogram has its row" {
  text = saved.replace("30.000", "36.077").replace(",6.078", ",0.001")
  expect write(read(text)) == text
}

test "a register that doesn't hold together is refused" {
  expect refusal("6.078 MT,un", "6.077 MT,un") == "the parts of F-1 don't add up to it"
  expect refusal("30.000", "37.000") == "line 3: the parts of F-1 don't add up to it"
  expect refusal("S-2", "s-1") == "line 3: F-1 has two rows for s-1 shipment A"
  expect refusal("136.078 MT,S-2", "137 MT,S-2") == "line 3: the rows of F-1 disagree"
  expect refusal("pending", "done").starts_with("line 3: expected entered, pending or unassigned")
  expect read("") fails Problem { .. }
}
