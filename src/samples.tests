// Values that several modules' tests share.
import time { Date, YearMonth }
import ./amounts { MarketPrice, Quantity, Tonnes }
import ./day { Plan, SheetFile }
import ./factors as conversion { Factors }
import ./fixings { Fixing }
import ./names { Name }
import ./places { Place }
import ./register { Register }
import ./sheets
import ./shipments { Entry, Shipment, Terms }

pub const factors_file = "unit,bushels\nMT,36.7437\nlot,5000\nlots,5000\n"
pub const fixings_header = "id,date,buyer,month,quantity,price\n"
pub const targets_header = "id,date,buyer,month,quantity,price,for contract,for shipment\n"
pub const march = YearMonth { year: 2027, month: 3 }
pub const may = YearMonth { year: 2027, month: 5 }

pub fn factors() -> Factors { conversion.read(factors_file) }

pub fn name(text: Str) -> Name { names.read(text, "a name") }

pub fn january(day: Int) -> Date { Date.of(2027, 1, day) else panic("that's a day in January") }

pub fn fixing(id: Str, tonnes: Tonnes) -> Fixing {
  Fixing {
    id,
    date: january(7),
    buyer: name("Golden Mills"),
    month: march,
    quantity: "{tonnes} MT",
    tonnes,
    price: 1025.25,
  }
}

pub fn place(contract: Str, shipment: Str = "A") -> Place {
  Place { contract: name(contract), shipment: name(shipment) }
}

pub fn terms(contract: Str, quantity: Quantity, deadline: Int = 20) -> Terms {
  Terms {
    place: place(contract),
    buyer: name("Golden Mills"),
    month: march,
    deadline: january(deadline),
    quantity,
    premium: :per_bushel(85),
  }
}

pub fn entry(id: Str, tonnes: Tonnes, price: MarketPrice = 1025.25) -> Entry {
  Entry { id, date: january(7), month: march, tonnes, price }
}

pub fn shipment(agreed: Terms, entries: [Entry] = []) -> Shipment {
  var made = Shipment(agreed)
  for entered in entries {
    if made.misfit(entered) is some(misfit) { panic("a sample entry {misfit.reason}") }
    made.add(entered)
  }

  made
}

pub fn sheet_file(file_name: Str, text: Str) -> SheetFile {
  SheetFile { name: file_name, sheet: sheets.read(text) }
}

// A folder whose one sheet has these cargoes, and a spare one so that it's never empty.
pub fn one_sheet(cargoes: [Text]) -> List<SheetFile> {
  [sheet_file("1", heading("S1") + cargoes.join("") + cargo("Spare", "900 MT"))]
}

// The register that the next run reads, once this plan has been saved.
pub fn saved_register(plan: Plan) -> Register {
  records = plan.book.records.values().map(record => record.settled())
  weights = plan.weights.known.map(loading => loading.settled())
  register.read(register.write(records, plan.unlisted, weights))
}

// A sheet's text is a heading and its cargoes. A cargo's further lines follow it directly.
pub fn heading(contract: Str = "S-1") -> Text { "Contract: {contract}\nBuyer: Golden Mills\n" }

pub fn cargo(
  called: Str,
  quantity: Str,
  deadline: Str = "20 Jan 2027",
  premium: Str = "+85 c/bu",
) -> Text {
  "\nShipment: {called}\nQuantity: {quantity}\nMarket month: March 2027\nPremium: {premium}\n"
    + "Fix by: {deadline}\n"
}

// Unless it's given a date and a price, the line is of the same trade as `fixing`.
pub fn fixed_line(id: Str, tonnes: Str, date: Str = "2027-01-07", price: Str = "1025.25") -> Text {
  "Fixed: {id}; {date}; {tonnes} MT; March 2027; {price} c/bu\n"
}

pub const sheet = """
  Contract: S-1
  Buyer: Golden Mills

  Shipment: A
  Quantity: 100 MT
  Market month: March 2027
  Premium: +85 c/bu
  Fix by: 20 Jan 2027
  Price: [to be fixed], FOB Santos.
  Open tonnage: 100 MT
  Average price: -

  Quantity: 10% more or less, at the seller's option.
  Average: as per the York-Antwerp Rules.
  Buyer: ________

  """
