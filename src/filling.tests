import random
import ./samples { entry }

// Adds each list of entries to the shipment in the same position.
fn filled(text: Str, added: [List<Entry>]) -> Text {
  sheet = sheets.read(text)
  var now = sheet.sections.map(section => section.shipment)
  for at, entries in added {
    now[at] = samples.shipment(now[at].terms, now[at].entries + entries)
  }

  fill(sheet, now, 36.7437)
}

const heading = "Contract: S-1\nBuyer: X\n"
const terms = "Quantity: 100 MT\nMarket month: Mar 2027\nPremium: -5 c/bu\nFix by: 2027-01-20"
const bare = heading + "Shipment: A\n" + terms
const first_line = "Fixed: F-1; 2027-01-07; 60.000 MT; March 2027; 1000 c/bu"

test "a part fixing updates the figures, and leaves the clause provisional" {
  expect filled(samples.sheet, [[entry("F-1", 60, 1000)]]) == samples.sheet.replace(
    "Open tonnage: 100 MT\nAverage price: -",
    "Open tonnage: 40.000 MT\nAverage price: 1000 c/bu\n{first_line}",
  )
}

test "the last fixing replaces the provisional wording, and nothing around it" {
  text = filled(filled(samples.sheet, [[entry("F-1", 60, 1000)]]), [[entry("F-2", 40, 1010)]])
  expect text
    == samples.sheet
      .replace(
        "[to be fixed]",
        "400.14 USD/MT (March 2027 fixed at 1004 c/bu plus 85 c/bu, at 36.7437 bu/MT)",
      )
      .replace(
        "Open tonnage: 100 MT\nAverage price: -",
        "Open tonnage: 0.000 MT\nAverage price: 1004 c/bu\n{first_line}\n"
          + "Fixed: F-2; 2027-01-07; 40.000 MT; March 2027; 1010 c/bu",
      )
  expect filled(text, []) == text
}

test "a sheet with nothing new is left exactly as it is" {
  by_hand = "{bare}\n{first_line}\nOpen tonnage: 40mt\nAverage price: 10.00 USD/bu"
  text = each(samples.sheet, bare, by_hand)
  expect filled(text, []) == text
}

test "missing lines are added in the sheet's own indentation and line endings" {
  line_break = each("\n", "\r\n", "\n\t")
  ending = each("", line_break)
  expected = "{bare}\n{first_line}\nOpen tonnage: 40.000 MT\nAverage price: 1000 c/bu"
  expect filled(bare.replace("\n", line_break) + ending, [[entry("F-1", 60, 1000)]])
    == expected.replace("\n", line_break) + ending
}

test "an empty figure on the last line is filled before lines are added" {
  expect filled("{bare}\nAverage price:{each("", " ")}", [[entry("F-1", 60, 1000)]])
    == "{bare}\nAverage price: 1000 c/bu\n{first_line}\nOpen tonnage: 40.000 MT"
}

test "a new fixing goes below the last one and its remark" {
  text = filled("{bare}\n{first_line}\n  by phone\nLoading: 8,000 a day", [[entry("F-2", 1)]])
  expect text.contains("{first_line}\n  by phone\nFixed: F-2; ")
}

test "a clause for the whole contract waits for every shipment" {
  start = "{heading}Price: [to be fixed].\nShipment: A\n{terms}\nShipment: B\n{terms}\n"
  half = filled(start, [[entry("F-1", 100, 1005)]])
  expect half.contains("Price: [to be fixed].")
  expect filled(half, [[], [entry("F-2", 100, 1105)]]).contains(
    "Price: 367.44 USD/MT for shipment A (March 2027 fixed at 1005 c/bu less 5 c/bu, "
      + "at 36.7437 bu/MT) and 404.18 USD/MT for shipment B (March 2027 fixed at 1105 c/bu "
      + "less 5 c/bu, at 36.7437 bu/MT).\n"
  )
}

test "a negotiated price clause stays as written" {
  clause = "Price: to be fixed, but never above 400 USD/MT [agreed 3 Jan]"
  expect filled("{bare}\n{clause}\n", [[entry("F-1", 100)]]).contains("\n{clause}\nFixed: ")
}

test "a damaged sheet is refused or filled, without a panic" (position: u16, new_byte: u8?) {
  var bytes = copy samples.sheet.bytes
  index = Int(position) % bytes.size
  if new_byte is some(byte) { bytes[index] = byte } else { bytes.truncate(index) }
  sheet = sheets.read(bytes.utf8_lossy()) catch _ { return }
  terms_now = sheet.sections[0].shipment.terms
  whole = Entry { ..entry("F-1", terms_now.quantity), month: terms_now.month }
  expect sheets.read(filled(sheet.text, [[whole]])).sections[0].open?.value == "0.000 MT"
}

test "the space before a figure stays as written" {
  label = "Open tonnage:{each("\t", "\u{c}")}"
  expect filled(samples.sheet.replace("Open tonnage: ", label), [[entry("F-1", 100)]])
    .contains("\n{label}0.000 MT\n")
}

test "each shipment's own clause is completed by itself, and at its own premium" {
  dollars = terms.replace("-5 c/bu", "-2.50 USD/MT")
  start = "{bare}\nPrice: [to be fixed] A.\nShipment: B\n{dollars}\nPrice: [to be fixed] B.\n"
  text = filled(start, [[entry("F-1", 99.999)], [entry("F-2", 100, 1000)]])
  expect text.contains("Price: [to be fixed] A.")
  expect text.contains(
    "Price: 364.94 USD/MT (March 2027 fixed at 1000 c/bu less 2.50 USD/MT, at 36.7437 bu/MT) B."
  )
}

test "a premium in dollars is added" {
  start = "{bare.replace("-5 c/bu", "2.50 USD/MT")}\nPrice: [to be fixed]"
  expect filled(start, [[entry("F-1", 100, 1000)]])
    .contains("Price: 369.94 USD/MT (March 2027 fixed at 1000 c/bu plus 2.50 USD/MT, ")
}

test "the check before saving refuses a text that has lost or changed a fixing" {
  text = "{bare}\n{first_line}"
  now = sheets.read(text).sections.map(section => section.shipment)
  expect reads_as(text, now)
  expect not reads_as(each(bare, text.replace("60.000", "6.000"), "{text}\n{first_line}"), now)
}

test "a clause is completed if the last fixing was written by hand" {
  text = filled("{bare}\nPrice: [to be fixed]\n{first_line.replace("60.000", "100")}", [])
  expect text.contains("Price: 365.60 USD/MT (")
}

// Wording that a careless reader could take for a line of the program's, or for provisional
// wording.
const lookalikes: List<Text> = [
  "Price escalation: [to be fixed]",
  "Washout price: [to be fixed] by arbitration",
  "Freight: [to be fixed\n  by the buyer]",
  "[to be fixed]",
  "Open: 100 MT",
  "Open tonnage at default: 100 MT",
  "Average: -",
  "Average price of freight: 30 c/bu",
  "Fixed costs: 5 USD/MT",
  "Loaded weight: final at load port, by the surveyor's certificate.",
  "Released fixing: see clause 7; 5 days' notice",
  "Odd balance: at the average, if it's below 70 MT",
  "Odd balance: 70 MT or less is priced at the average",
  "Released fixing: resold; 5 days' notice",
  "7. ;2027-01-07;0MT;Mar 2027",
  "Sample lot; 2027-01-07; 5 MT; Mar 2027; free of charge",
  "Price: less 1% [net] if it's still to be fixed on the 20th",
  "Índice\u{a0}de preço:\t ",
]

// A sheet that has the clause between every two of its lines.
fn among_clauses(lines: [Text], clause: Str, ending: Str) -> Text {
  "{clause}\n{lines.join("\n{clause}\n")}\n\n{clause}".replace("\n", ending)
}

fn check_clause_stays(clause: Str, ending: Str) {
  agreed = "{heading}Shipment: A\n{terms}".lines().map(line => Text(line))
  before = agreed + ["Price: é [to be fixed] é", "Open tonnage: 100 MT", "Average price: -"]
  after = agreed + [
    "Price: é 365.60 USD/MT (March 2027 fixed at 1000 c/bu less 5 c/bu, at 36.7437 bu/MT) é",
    "Open tonnage: 0.000 MT",
    "Average price: 1000 c/bu\n{first_line.replace("60.000", "100.000")}",
  ]

  expect filled(among_clauses(before, clause, ending), [[entry("F-1", 100, 1000)]])
    == among_clauses(after, clause, ending)
}

test "a clause that looks like the program's business stays as written, wherever it stands" {
  check_clause_stays(each(lookalikes), each("\n", "\r\n"))
}

test "any clause stays as written, wherever it stands" (words: Text) {
  clause = "7. {words.replace("\n", " ")}"

  // A line with all of a fixing's details may be that fixing's only record, so it isn't wording.
  _ = sheets.read("{clause}\n{bare}") catch e {
    expect e.message == `line 1: this looks like a fixing, but isn't labelled "Fixed:"`
    expect clause.count(";") >= 4 and clause.lower_ascii().contains("/bu")
    return
  }

  check_clause_stays(clause, "\r\n")
}

test "a price that's indented under another clause stays as written" {
  clause = "Washout:\n  Price: [to be fixed by arbitration]"
  expect filled("{bare}\n\n{clause}\n", [[entry("F-1", 100)]]).ends_with("\n\n{clause}\n")
}

test "any clause's own price stays as written, wherever it stands" (title: u16, depth: u8) {
  step = each(" ", "\t", "\u{a0}").repeat(1 + Int(depth) % 8)
  opening = each("{title}. Washout", "Washout:", "Price: at the market, for any excess")
  lead_in = each("", "{step}if the parties agree\n")
  check_clause_stays("{opening}\n{lead_in}{step}Price: [to be fixed by arbitration]", "\n")
}

test "a price clause that lines up with the lines around it is completed" {
  line_break = each("\n", "\n  ", "\n\t")
  price = "Price: [to be fixed]"
  text = each(
    "SALE{"\n{heading}{price}\n\nShipment: A\n{terms}".replace("\n", line_break)}",
    "{heading}Shipment: A{"\n{terms}\n{price}".replace("\n", line_break)}",
    "{heading}Shipment: A{"\n{price}\n{terms}".replace("\n", line_break)}",
    "{heading}Shipment: A{"\n{terms}".replace("\n", line_break)}\n\n{price}",
  )
  expect filled(text, [[entry("F-1", 100, 1000)]]).contains("Price: 365.60 USD/MT (")
}

table OwnClause | line: Str {
  absent        | ""
  provisional   | "Price: [to be fixed]\n"
  typed_in      | "Price: 365.60 USD/MT\n"
  nested        | "Default:\n  Price: [to be fixed by the court]\n"
}

fn OwnClause.is_there(self) -> Bool { self is :provisional | :typed_in }

test "a price below the first shipment is completed only if some shipment has no other" (
  above: OwnClause,
  first: OwnClause,
  others: List<OwnClause>,
  position: u8,
) {
  own = [first] + others.first_items(2)
  lower = "\nWashout:\nPrice: [to be fixed by arbitration]\n\n"
  var text = heading + above.line
  for at, clause in own {
    text.add("Shipment: {at}\n{terms}\n{clause.line}")
    if at == Int(position) % own.size { text.add(lower) }
  }

  is_needed = not above.is_there() and own.any(clause => not clause.is_there())
  done = filled(text, own.map(_ => [entry("F-1", 100, 1000)]))
  expect done.contains(lower) == not is_needed
  expect not done.contains("[to be fixed]")

  // Completing the real clauses doesn't make it one.
  expect filled(done, []) == done
}

type Depth = Int where 0 <= it <= 2

// A shipment's labelled lines in any order, each with any indentation.
data Arrangement { seed: u16, depths: [Depth; 8], is_tabbed: Bool }

fn Arrangement.arrange(self, given: Str) -> List<Text> {
  var lines = given.lines().map(line => Text(line)), rng = random.new(@seed)
  rng.shuffle(edit lines)
  step = if @is_tabbed { "\t" } else { "  " }
  List.filled_by(lines.size, at => step.repeat(@depths[at]) + lines[at])
}

fn depth_of(line: Str) -> Int { line.size - line.trim_start().size }

fn position_of(lines: [Text], label: Str) -> Int {
  lines.find_where(line => line.contains(label)) else panic("there's such a line")
}

test "a figure is refused if, and only if, it's indented past the quantity" (laid: Arrangement) {
  figure = each("Open tonnage: 40 MT", "open tonnage:", "average price: 990 c/bu", "Average price:")
  lines = laid.arrange("{terms}\nPrice: [to be fixed]\n{first_line}\n{figure}")
  at = position_of(lines, figure)
  is_inside = depth_of(lines[at]) > depth_of(lines[position_of(lines, "Quantity:")])
  _ = sheets.read("{heading}Shipment: A\n{lines.join("\n")}") catch e {
    expect is_inside and e.message.starts_with("line {at + 4}: ")
    return
  }

  expect not is_inside
}

test "the program can read its own lines, however a shipment is indented" (laid: Arrangement) {
  lines = laid.arrange("{terms}\nPrice: [to be fixed]{each("", "\n{first_line}")}")
  start = "{heading}{each("", "      ")}Shipment: A\n{lines.join("\n")}"
  written =
    filled(filled(start, [[entry("F-2", 1)]]), [[entry("F-3", 1)]]).lines().map(line => Text(line))
  for label in ["Open tonnage:", "Average price:"] {
    expect depth_of(written[position_of(written, label)])
      <= depth_of(lines[position_of(lines, "Quantity:")])
  }
}

// What may be indented under a labelled line.
table Rider | lines: Str {
  nothing   | ""
  remark    | "\n  by noon, Chicago time"
  labelled  | "\n  or else:\n  Price: [to be fixed by arbitration]\n    in London"
}

table Opening | lines: Str {
  level       | "\nDespatch is payable as follows:"
  spaced      | "\nNote: despatch is\npayable as follows: \u{a0}"
  indented    | "\n  payable as follows:"
}

const second_line = "Fixed: F-2; 2027-01-07; 1.000 MT; March 2027; 1000 c/bu"

fn without_own_lines(text: Str) -> Text {
  labels: List<Text> = ["Fixed: F-2", "Fixed: F-3", "Open tonnage:", "Average price:"]
  text.lines().filter(line => not labels.any(label => line.contains(label))).join("\n")
}

test "no clause is cut, whichever line of a shipment it hangs from" (
  seed: u16,
  riders: [Rider; 6],
  opening: Opening,
) {
  var lines =
    "{terms}\nPrice: [to be fixed]{each("", "\n{first_line}")}".lines().map(line => Text(line))
  var rng = random.new(seed)
  rng.shuffle(edit lines)
  clauses = List.filled_by(lines.size, at => lines[at] + riders[at].lines)
  ending = "{opening.lines}\n\n(a) half the demurrage rate."
  start = "{heading}Shipment: A\n{clauses.join("\n")}{ending}"

  done = filled(filled(start, [[entry("F-2", 1, 1000)]]), [[entry("F-3", 1, 1000)]])
  expect without_own_lines(done) == start and done.ends_with(ending)
  expect clauses.all(clause => done.contains(clause))
}

test "lines that would follow an opening go under the deadline and what's indented under it" {
  line_break = each("\n", "\r\n", "\n\t")
  above = bare + each(Rider.all).lines
  below = "\nPrice: [to be fixed]{each(Opening.all).lines}{each("", "\n\n(a) half")}"
  added = "\n{first_line}\nOpen tonnage: 40.000 MT\nAverage price: 1000 c/bu"
  expect filled((above + below).replace("\n", line_break), [[entry("F-1", 60, 1000)]])
    == (above + added + below).replace("\n", line_break)
}

test "a new fixing still follows the last one, unless that ends with the opening" {
  figures = "\nOpen tonnage: 39.000 MT\nAverage price: 1000 c/bu"
  added = [entry("F-2", 1, 1000)]
  expect filled("{bare}\n{first_line}\nPay as follows:", [added])
    == "{bare}{figures}\n{first_line}\n{second_line}\nPay as follows:"
  expect filled("{bare}\n{first_line}\n  as follows:", [added])
    == "{bare}\n{second_line}{figures}\n{first_line}\n  as follows:"
}

test "new lines follow a last line that has a label, or no colon at its end" {
  start =
    "{bare}\n{each("Price: as follows:", "Loading: 8,000 a day", "Average price: -\nNote: none")}"
  expect filled(start, [[entry("F-1", 60, 1000)]])
    .contains("{start.lines().last() else ""}\n{first_line}")
}

test "new lines go above a deadline that the opening is indented under" {
  deadline = "\nFix by: 2027-01-20"
  added = "\n{first_line}\nOpen tonnage: 40.000 MT\nAverage price: 1000 c/bu"
  start = "{bare}\n  or later, as follows:\n\n(a) by notice."
  expect filled(start, [[entry("F-1", 60, 1000)]]) == start.replace(deadline, added + deadline)
}

test "new lines don't change how a shipment reads, however it's indented" (laid: Arrangement) {
  lines = laid.arrange("{terms}\nPrice: [to be fixed]{each("", "\n{first_line}")}")
  ending = "\n{each("", "  ", "      ")}as follows:\n\n(a) half"
  start = "{heading}Shipment: A\n{lines.join("\n")}{ending}"
  done = filled(filled(start, [[entry("F-2", 1)]]), [[entry("F-3", 1)]])
  expect without_own_lines(done) == start and done.ends_with(ending)
  expect sheets.read(done).sections[0].price_clauses == sheets.read(start).sections[0].price_clauses
}

test "a fixing's own clause isn't cut at a labelled line" {
  start = "{bare}\n{first_line}{Rider.labelled.lines}"
  expect filled("{start}\nLoading: 8,000 a day", [[entry("F-2", 1, 1000)]])
    .starts_with("{start}\n{second_line}\nLoading")
}

test "wording that has one of the weights' labels is a clause like any other" {
  label = each("Loaded weight", "Released fixing", "Odd balance")
  opening = "\n{label}: as follows:\n\n(a) by the surveyor."
  expect filled(bare + opening, [[entry("F-1", 60)]]).ends_with(opening)
  expect filled("{bare}\nPrice: on the\n  {label}: [to be fixed]", [[entry("F-1", 100, 1000)]])
    .contains("  {label}: 365.60 USD/MT (")
}
