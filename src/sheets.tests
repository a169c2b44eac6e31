import ./samples

fn refusal(original: Str, changed: Str) -> Text {
  _ = read(samples.sheet.replace(original, changed)) catch e { return e.message }
  "accepted"
}

const open_line = "Open tonnage: 100 MT"
const entry_line = "Fixed: F-1; 2027-01-07; 60 MT; March 2027; 1025.25 c/bu"
const second_terms = "Quantity: 1 MT\nMarket month: 2027-05\nPremium: 0 c/bu\nFix by: 2027-04-01"

test "a sheet's terms are read, and its free wording is passed over" {
  [section] = read(samples.sheet).sections else panic("there's one shipment")
  expect section.shipment == Shipment(samples.terms("S-1", 100))
}

test "fixings on the sheet count against the quantity" {
  open = each("Open tonnage: 40 MT", "Open tonnage:", "Open tonnage: ____", "Note: none")
  sheet = read(samples.sheet.replace(open_line, "{open}\n{entry_line}"))
  expect sheet.sections[0].shipment
    == samples.shipment(samples.terms("S-1", 100), [samples.entry("F-1", 60)])
}

test "an entry reads back the same" (entry: Entry) {
  if entry.tonnes == 0 { return }
  named = Entry { ..entry, id: "F-1" }
  expect read_entry(show_entry(named)) == named
}

test "fixings that break the rules are refused" {
  expect refusal(open_line, "{entry_line}\n{entry_line.replace("F-1", "F-2")}")
    == "line 11: F-2 takes the shipment beyond its quantity"
  expect refusal(open_line, "{entry_line}\n{entry_line}")
    == "line 11: F-1 is on the shipment twice; raise the first line's tonnes instead"
  expect refusal(open_line, entry_line.replace("March", "May"))
    == "line 10: F-1 is against another market month than the shipment"
}

test "an open tonnage that the fixings don't explain is refused" {
  expect refusal(open_line, "Open tonnage: 40 MT")
    == `line 10: the open tonnage is 40 MT, but the quantity less the "Fixed:" lines is 100.000 MT`
}

test "an open tonnage of none means that nothing is open" {
  expect refusal(open_line, "Open tonnage: none")
    == `line 10: the open tonnage is none, but the quantity less the "Fixed:" lines is 100.000 MT`
  expect refusal(open_line, "Open tonnage: None\n{entry_line.replace("60", "100")}") == "accepted"
}

test "a figure on the line below its label isn't taken for a blank" {
  expect refusal(open_line, "Open tonnage:\n  40 MT").starts_with("line 10: expected tonnes")
}

test "an average that no fixing explains is refused" {
  expect refusal("{open_line}\nAverage price: -", "Average price: 1030 c/bu")
    == `line 10: there's an average price, but no "Fixed:" line`
}

test "words under an empty figure are never passed over" (words: Text) {
  label = each("Open tonnage", "Average price")
  figure = "{label}:{each("", " -", " ____")}\n{each("  ", "\t")}4{words.replace("\n", " ")}"
  expect refusal("{open_line}\nAverage price: -", figure).starts_with("line 10: expected ")
}

test "a remark in place of a figure is refused, so that it isn't overwritten" {
  expect refusal("price: -", "price: see clause 7").starts_with("line 11: expected a market price")
  expect refusal("price: -", "price: {each("- as agreed", "none until shipped", "not below 1000")}")
    .starts_with("line 11: expected a market price")
  expect refusal(open_line, "{open_line} (JB)").starts_with("line 10: expected tonnes")
}

test "a line that's missing, repeated or out of place is refused" {
  expect refusal("Fix by", "Fix bye") == `line 4: the shipment has no "Fix by:" line`
  expect refusal("Contract:", "Contract") == `there's no "Contract:" line`
  expect refusal("Shipment:", "Lot:") == `there's no "Shipment:" line`
  expect refusal(open_line, "Quantity: 5 MT") == `line 10: there's a second "Quantity:" line`
  expect refusal(open_line, "Buyer: Other") == `line 10: "Buyer:" belongs above the shipments`
  expect refusal(open_line, "Contract: S-2") == `line 10: "Contract:" belongs above the shipments`
  expect refusal("Buyer: ________", entry_line)
    == `line 15: "Fixed:" belongs to a shipment, with no blank line above it`
}

test "a figure outside the shipments is refused, since it would never be updated" {
  label = each("Open tonnage", "Average price")
  expect refusal("Buyer: ________", "{label}: -")
    == "line 15: \"{label}:\" belongs to a shipment, with no blank line above it"
}

test "a fixing's line with a part missing or added is refused" {
  line = each(entry_line.replace("; March 2027", ""), "{entry_line}; by phone")
  expect refusal(open_line, line).starts_with("line 10: expected id; date; tonnes;")
}

test "two shipments of a sheet have one buyer, and different names" {
  expect refusal("Buyer: ________", "Shipment: B\n{second_terms}") == "accepted"
  expect refusal("Buyer: ________", "Shipment: a\n{second_terms}")
    == "line 15: another shipment has the same name"
  expect refusal("________", "Other\nShipment: B\n{second_terms}")
    == `line 15: there's a second "Buyer:" line`
}

test "a shipment needs a name, which can't look provisional" {
  expect refusal("Shipment: A", each("Shipment:", "Shipment: [to be fixed]"))
    .starts_with("line 4: expected ")
}

test "a shipment whose heading is mistyped is refused" {
  expect refusal("Buyer: ________", "\nShipment 2: B\n{second_terms}\nPrice: [to be fixed]")
    == `line 18: "Market month:" belongs to a shipment, with no blank line above it`
  expect refusal("Buyer: ________", "Fix by: noon, Chicago time") == "accepted"
}

test "a fixing's line whose label is mistyped is refused" {
  line = each(
    "- {entry_line}",
    entry_line.replace(":", ""),
    entry_line.replace("Fixed:", " "),
    "7. ;2027-01-07;6MT;Mar 2027;1c/bu",
  )
  expect refusal(open_line, line)
    == `line 10: this looks like a fixing, but isn't labelled "Fixed:"`
}

test "a label may have a no-break space" {
  expect refusal(open_line, "Open\u{a0}tonnage: 40 MT").starts_with("line 10: the open tonnage is")
}

fn shipments_in(text: Str) -> List<Shipment> {
  read(text).sections.map(section => section.shipment)
}

test "no slip in one label changes the shipments that are read" (before: Text, after: Text) {
  var lines = [
    "Contract: S-1\nBuyer: X\n",
    "Shipment: A\n{second_terms}\n",
    "Shipment: B\n{second_terms.replace("1 MT", "90 MT").replace("05", "03")}\n{entry_line}",
  ].join("\n")
    .lines()
    .map(line => Text(line))
  meant = shipments_in(lines.join("\n"))

  at = each(0..lines.size)
  (label, some(value)) = lines[at].cut(':') else return
  lines[at] = "{before}{label}{after}".replace("\n", " ").replace(":", "") + each(":", "") + value
  found = shipments_in(lines.join("\n")) catch _ { return }
  expect found == meant
}

test "only a shipment's own clause prices it flat" {
  flat_price = "Price: 400 USD/MT flat"
  (original, changed, is_flat) = each(
    ("Price: [to be fixed]", flat_price, true),
    ("Price: [to be fixed]", "Price:\n  400\u{a0}USD/MT\n  flat", true),
    ("Price: [to be fixed]", "{flat_price}, was 398 USD/MT (fixed at 1 c/bu, at 40 bu/MT)", true),
    ("Price: [to be fixed]", "{flat_price}, or [to be fixed]", false),
    ("Price: [to be fixed]", "Washout:\n  {flat_price}", false),
    ("Price: [to be fixed], FOB Santos.\n{open_line}\nAverage price: -", "\n{flat_price}", false),
  )
  [shipment] = shipments_in(samples.sheet.replace(original, changed)) else panic("there's one")
  expect shipment.terms.is_flat == is_flat and shipment.open == if is_flat { 0 } else { 100 }
}

test "a flat shipment is refused for any fixing, or for a figure inside its clause" {
  flat_price = "400 USD/MT flat\n"
  line = each(entry_line, entry_line.replace("60", "100"), "Fixed: by phone")
  expect refusal("[to be fixed], FOB Santos.", flat_price + line)
    == "line 10: a shipment that's priced flat can't have a fixing"
  expect refusal("[to be fixed], FOB Santos.", flat_price + "  average price: 990 c/bu")
    .starts_with(`line 10: "Average price:" is indented further`)
}

test "any one line that belongs to a shipment gives away a mistyped heading" {
  (label, value) = each(
    ("Market month", "March 2027"),
    ("Market month", "2027-03"),
    ("Fix by", "29 Jan 2027"),
    ("Fix by", "2027-01-29"),
    ("Open tonnage", "5 MT"),
    ("Average price", "-"),
    ("Fixed", "by phone"),
  )
  stray = "{each("", "  ")}{label}: {value}"
  var parts: List<Text> = [
    "Contract: S-1\nBuyer: X",
    "Shipment: A\n{second_terms}",
    "Shipment: B\n{second_terms}",
  ]
  parts.insert(each(1..=3), "Shipment 2: C\nQuantity: 5 MT\nFix by: noon\n{stray}\nPremium: 0 c/bu")
  text = parts.join("\n\n")
  number = text[..text.find_bytes(stray) else panic("it's there")].count("\n") + 1
  expect read(text) fails Problem {
    message: "line {number}: \"{label}:\" belongs to a shipment, with no blank line above it",
  }
}

test "no slips hide a shipment while its month or its deadline is labelled" (slips: [Bool; 6]) {
  meant = "Shipment: B\n{second_terms.replace("1 MT", "90 MT").replace("05", "03")}\n{entry_line}"
  var lines = meant.lines().map(line => Text(line))
  for at, is_slip in slips {
    if is_slip { lines[at] = lines[at].replace(":", " 2:") }
  }

  // Half of the time there's no fixing's line to give it away.
  size = each(5, 6)
  if slips[2] and slips[4] { return }
  above = "Contract: S-1\nBuyer: X\nShipment: A\n{second_terms}\n{each("", "\n")}"
  found = shipments_in(above + lines[..size].join("\n")) catch _ { return }
  expect found == shipments_in(above + meant.lines()[..size].join("\n"))
}

// A sheet for 100 MT, 10% more or less, whose shipment has these lines from line 10 on.
fn tolerant(lines: Str) -> Text {
  samples.sheet
    .replace("{open_line}\nAverage price: -", lines)
    .replace("100 MT\nMarket", "100 MT, 10% more or less\nMarket")
}

fn tolerant_refusal(lines: Str) -> Text {
  _ = read(tolerant(lines)) catch e { return e.message }
  "accepted"
}

test "a loaded weight is the shipment's quantity" {
  lines = "{entry_line.replace("60", "105")}\nLoaded weight: 110 MT\nOpen tonnage: 5 MT"
  [shipment] = shipments_in(tolerant(lines)) else panic("there's one")
  expect shipment.loaded == 110 and shipment.open == 5
  expect tolerant_refusal("Loaded weight: 110 MT\n{open_line}")
    .starts_with("line 11: the open tonnage is 100 MT, but")
}

test "a loaded weight that doesn't fit its shipment is refused" {
  expect tolerant_refusal("Loaded weight: 110.001 MT")
    == "line 10: 110.001 MT is outside the tolerance, which is from 90.000 MT to 110.000 MT"
  expect refusal(open_line, "Loaded weight: 99 MT")
    == "line 10: the shipment has no tolerance, so it has to load 100.000 MT"
  expect refusal("[to be fixed], FOB Santos.", "400 USD/MT flat\nLoaded weight: 100 MT")
    == "line 10: a shipment that's priced flat can't have a loaded weight"
  expect tolerant_refusal("Loaded weight: 95 MT\nLoaded weight: 95 MT")
    == `line 11: there's a second "Loaded weight:" line`
  expect tolerant_refusal("Loaded weight: 95 MT at least").starts_with("line 10: expected tonnes")
}

test "a loaded weight is refused outside a shipment, or where it may be part of a clause" {
  expect tolerant_refusal("\nLoaded weight: 95 MT").contains("belongs to a shipment")
  expect tolerant_refusal("  loaded weight: 95 MT").contains("is indented further")
}

const overfixed = "Loaded weight: 95 MT\n{entry_line.replace("60", "98")}\n"
  + entry_line.replace("F-1", "F-2").replace("60", "7")

test "a short cargo's releases are read in any order" {
  (first, second) = ("Released fixing: F-2; 7.000 MT", "released fixing: f-1;3mt")
  lines = each("{first}\n{second}", "{second}\n{first}")
  [shipment] = shipments_in(tolerant("{lines}\n{overfixed}")) else panic("there's one")
  expect shipment.releases == [samples.entry("F-2", 7), samples.entry("F-1", 3)]
}

test "releases that aren't just those that are due are refused" {
  lines =
    each("", "F-2; 7 MT", "F-1; 10 MT", "F-2; 7 MT\nF-9; 3 MT", "F-2; 7 MT\nF-1; 3 MT\nF-1; 3 MT")
  stated = lines.lines().map(line => "Released fixing: {line}\n").join("")
  expect tolerant_refusal(stated + overfixed)
    == `line 10: the "Fixed:" lines go beyond the loaded weight, and call for just `
      + `"Released fixing: F-2; 7.000 MT" and "Released fixing: F-1; 3.000 MT"`
}

test "a release is refused unless the cargo loaded short" {
  line = "Released fixing: F-1; 1 MT"
  expect tolerant_refusal("{line}\n{entry_line}{each("", "\nLoaded weight: 90 MT")}")
    == "line 10: nothing is fixed beyond a loaded weight, so nothing can be released"
  expect tolerant_refusal("\n{line}").contains("belongs to a shipment")
}

test "no release lets a cargo be fixed beyond its tolerance" {
  lines = "{entry_line.replace("60", "111")}\nLoaded weight: 110 MT\nReleased fixing: F-1; 1 MT"
  expect tolerant_refusal(lines) == "line 10: F-1 takes the shipment beyond its quantity"
}

test "an odd balance has to be all that's left of a loaded shipment" {
  loaded = "\nLoaded weight: 95 MT\n{entry_line}"
  expect tolerant_refusal("Odd balance: 35 MT{loaded}\nOpen tonnage: 0 MT") == "accepted"
  expect tolerant_refusal("Open tonnage: 35 MT{loaded}\nOdd balance: 35 MT") != "accepted"
  expect tolerant_refusal("Odd balance: {each("0", "34.999", "35.001")} MT{loaded}")
    .ends_with("but the loaded weight less what's fixed is 35.000 MT")
  expect tolerant_refusal(
    each("Odd balance: 40 MT\n{entry_line}", "Odd balance: 95 MT\nLoaded weight: 95 MT")
  ) == `line 10: an odd balance needs a loaded weight and a "Fixed:" line`
  expect tolerant_refusal("\nOdd balance: 35 MT").contains("belongs to a shipment")
}

test "a garbled release or odd balance doesn't go unnoticed" {
  lines = each(
    "Released fixing: F-2; 7 MT\nReleased fixing: F-1; 3 tons\n{overfixed}",
    "Loaded weight: 95 MT\n{entry_line}\nOdd balance: 35 tons\nOpen tonnage: 0 MT",
  )
  expect tolerant_refusal(lines) != "accepted"
}
