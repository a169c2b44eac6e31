import ./samples { fixings_header }

fn read_rows(lines: Str) -> List<Fixing> { read(fixings_header + lines, samples.factors()) }

fn refusal(lines: Str) -> Text {
  _ = read_rows(lines) catch e { return e.message }
  "accepted"
}

test "a spreadsheet's export is read, whatever the order of its columns" {
  text = "\u{feff}Price,ID,Broker,Date,Buyer,Month,Quantity\r\n"
    + "1025.25 c/bu, f-1 ,JB,7 Jan 2027,Golden Mills,Mar 2027,\"1,000 MT\"\r\n,,,,,,\r\n"
  expect read(text, samples.factors())
    == [Fixing { ..samples.fixing("F-1", 1000), quantity: "1,000 MT" }]
}

test "fixings are taken oldest first, and then in the file's order" {
  listed = [("C", 7), ("B", 7), ("A", 6)]
  lines = listed.map(((id, day)) => "{id},2027-01-0{day},X,2027-03,1 lot,1000 c/bu\n")
  expect read_rows(lines.join("")).map(fixing => fixing.id).join("") == "ACB"
}

test "a mistake is refused with its line" {
  row = "F-1,2027-01-07,X,2027-03,1 lot,1000 c/bu\n"
  expect refusal(row + row.replace("F-1", "f-1")) == "line 3: F-1 is listed twice"
  expect refusal(row.replace("lot", "bag")) == "line 2: there's no factor for the unit \"bag\""
  expect refusal(row.replace("F-1", "F;1")).starts_with("line 2: expected a fixing's id")
  expect refusal(row.replace("X", " ")).starts_with("line 2: expected a buyer's name")
  expect refusal(row.replace("1 lot", "1,000 MT")).starts_with("line 2: ")
}

test "a file without the columns is refused" {
  expect read(each("", "id,date,buyer,month,quantity\n"), samples.factors()) fails Problem { .. }
}

test "a trade is the same in another unit, but not under another id" {
  given = samples.fixing("F-1", 1000)
  expect given.is_same_trade(Fixing { ..given, quantity: "36,743.7 bu" })
  expect not given.is_same_trade(Fixing { ..given, id: "F-2" })
}

// Reads one fixing, with these further columns and their cells.
fn target_in(columns: Str, cells: Str) -> Place? {
  text = "{fixings_header.trim()},{columns}\nF-1,2027-01-07,X,2027-03,1 lot,1000 c/bu,{cells}\n"
  read(text, samples.factors())[0].target
}

const both_columns = "for contract,for shipment"

test "a row may name a shipment" {
  expect target_in(both_columns, "S-1,Mar") == samples.place("S-1", "Mar")
  expect target_in("For Shipment, FOR CONTRACT", " Late  Mar ,S-1")
    == samples.place("S-1", "Late Mar")
}

test "blank cells and missing columns name no shipment" {
  expect target_in(both_columns, each(",", " ,\u{a0}")) is none
  expect target_in(each("for contract", "for shipment"), "") is none
  expect target_in("contract,cargo", "S-1,Mar") is none
}

test "a row that has just one of the two names is refused" {
  (columns, cells) = each(
    (both_columns, "S-1,"),
    (both_columns, " ,Mar"),
    ("for contract", "S-1"),
    ("for shipment", "Mar"),
  )
  expect target_in(columns, cells) fails Problem {
    message: `line 2: fill in both "for contract" and "for shipment", or neither`,
  }
}

const fillers: List<Text> = ["", "", "", " ", "_", "-", ".", "\u{a0}", "\u{feff}", "2", "#"]

// Spells the word in any capitals, with anything but letters before, between and after them.
fn misspelled(word: Str, slips: [(u8, Bool)]) -> Text {
  var heading = ""
  for at in 0..=word.size {
    (filler, is_capital) = slips.get(at) else (0, false)
    letter = word[at..min(at + 1, word.size)]
    heading.add(fillers[Int(filler) % fillers.size])
    heading.add(if is_capital { letter.upper_ascii() } else { Text(letter) })
  }

  heading
}

test "no spelling of the shipment's heading lets its cargo be ignored" (slips: List<(u8, Bool)>) {
  heading = misspelled(each("shipment", "forshipment"), slips)
  contract = each("for contract", "contract")
  if heading.trim().equals_no_case_ascii("for shipment") {
    expect target_in("for contract,{heading}", "S-1,Mar") == samples.place("S-1", "Mar")
    return
  }

  for rows in ["", "F-1,2027-01-07,X,2027-03,1 lot,1000 c/bu,,Mar\n"] {
    outcome = {
      _ = read("{fixings_header.trim()},{contract},{heading}\n{rows}", samples.factors())
      Text("accepted")
    } catch e {
      e.message
    }

    expect outcome.contains(`"for shipment"`)
  }

  // Beside the right heading it's just another column, as is one with any other letter.
  expect target_in("{both_columns},{heading}", "S-1,Mar,Feb") == samples.place("S-1", "Mar")
  expect target_in("{contract},{heading}{each("s", " no", "é")}", ",Mar") is none
}
