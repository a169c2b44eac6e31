// Each test takes a sheet through a run, to see how its clauses are completed, and which of its
// prices are warned of.
import ./day
import ./fixings { Fixing }
import ./register { Register }
import ./report { Report, after_run, by_hand, contract, report_on, terms, tolerant }
import ./samples { cargo, fixing, sheet_file }

const not_written = "fully fixed at 407.95 USD/MT, average 1025.25 c/bu\n    PRICE NOT WRITTEN"
const flat = "Price: 400.00 USD/MT flat\n"

table PriceLine | line: Str                              | gets_price: Bool {
  provisional   | "Price: [to be fixed]\n"               | true
  typed_in      | "Price: FOB, at\n  USD 407.95, net.\n" | true
  absent        | ""                                     | false
  unmarked      | "Price: to be fixed\n"                 | false
  other_price   | "Price: 1,407.95 USD/MT\n"             | false
  washout       | "Washout:\n  Price: 407.95 USD/MT\n"   | false
}

// A shipment that's fixed by hand. It comes to 407.95 USD/MT, or 398.76 at the lower premium.
fn fixed_cargo(name: Str, is_lower: Bool = false) -> Text {
  cargo(name, "100 MT", premium: if is_lower { "+60 c/bu" } else { "+85 c/bu" }) + by_hand
}

// The names of the shipments that a run warns of.
fn warned(text: Str, per_tonne: Bushels = 36.7437) -> List<Text> {
  made = day.plan([sheet_file("a.txt", text)], Register {}, [], per_tonne)
  made.updates
    .flat_map(update => update.positions.filter(position => position.needs_mending))
    .map(position => position.shipment.terms.place.shipment.text)
}

test "one shipment's completed clause doesn't stand in for another's at the same price" {
  text = "{contract}Shipment: A\n{terms}Price: [to be fixed]\n"
    + "Shipment: B\n{terms}Price: to be fixed\n"
  expect report_on(text, [fixing("F-1", 200)]).text.contains("shipment B: {not_written}")
}

test "a shipment that was completed by hand is reported if its price has nowhere to go" {
  expect report_on("{contract}Shipment: A\n{terms}{by_hand}", []).text.contains(not_written)
}

test "a missing price is reported again, as the first report may have been lost" {
  text = after_run("{contract}Shipment: A\n{terms}", [fixing("F-1", 100)])
  expect report_on(text, []).text.contains(not_written)
}

test "a completed clause is reported if a correction has made it wrong" {
  mistyped = by_hand.replace("1025.25", "1052.25")
  text = after_run("{contract}Shipment: A\n{terms}Price: [to be fixed]\n{mistyped}", [])
  expect report_on(text.replace(mistyped, by_hand), []).text.contains(not_written)
}

type Fixer = nobody | desk | program

data Cargo { clause: PriceLine, fixer: Fixer }

test "each run flags just the fixed shipments that no clause prices" (
  overall: PriceLine,
  cargoes: List<Cargo>,
  first: Cargo,
) {
  all = [first] + cargoes.first_items(3)
  var text = contract + overall.line, given = List<Fixing>()
  for at, drawn in all {
    agreed = if drawn.fixer == :nobody { terms.replace("Mar 2027", "May 2027") } else { terms }
    text.add("Shipment: {at}\n{agreed}{drawn.clause.line}")
    if drawn.fixer == :desk { text.add(by_hand) }
    if drawn.fixer == :program { given.push(fixing("F-{at + 1}", 100)) }
  }

  due = all.map(drawn => {
    drawn.fixer != :nobody and not drawn.clause.gets_price and not overall.gets_price
  })

  for made in [report_on(text, given), report_on(after_run(text, given), [])] {
    expect List.filled_by(all.size, at => made.text.contains("shipment {at}: {not_written}")) == due
    expect made.needs_attention == due.has(true)
  }
}

test "a completed clause stays right if the factor changes, or its lines are wrapped" {
  start = each(
    "{contract}Shipment: A\n{terms}Price: [to be fixed]\n{by_hand}",
    "{contract}Shipment: A\n{terms}Price: [to be fixed], less 2 USD/MT for shipment late\n{by_hand}",
    "{contract}Price: [to be fixed]\nShipment: A\n{terms}{by_hand}Shipment: B\n{terms}{by_hand}",
  )
  text = after_run(start, []).replace("fixed at", each("fixed at", "fixed\n  at"))
  expect report.of(day.plan([sheet_file("a.txt", text)], Register {}, [], 36.744))
    == Report { text: "No sheet needed changing.\n" }
}

test "a contract's completed clause doesn't price a shipment that was added later" {
  start =
    "{contract}Price: [to be fixed]\nShipment: A\n{terms}{by_hand}Shipment: B\n{terms}{by_hand}"
  made = report_on("{after_run(start, [])}Shipment: C\n{terms}{by_hand}", [])
  expect made.text.count("PRICE NOT") == 1 and made.text.contains("shipment C: {not_written}")
}

test "a washout's figure below the shipments doesn't stand in for the final price" {
  text = "{contract}Shipment: A\n{terms}Price: to be fixed\n{by_hand}"
  washout = "\nWashout:\nPrice: {each("407.95 USD/MT", "[to be fixed by arbitration]")}\n"
  expect report_on(text + washout, []).text.contains(not_written)
}

test "flat cargoes stay as written, and a contract's clause names just the others" (
  first: Bool,
  others: List<Bool>,
) {
  are_flat = [first] + others.first_items(3)
  figures = each("", "Open tonnage:\nAverage price: -\n", "Open tonnage: nil\nAverage price: n/a\n")
  var text = "{contract}Price: [to be fixed].\n", prices = List<Text>()
  for at, is_flat in are_flat {
    text.add("Shipment: {at}\n{terms}{if is_flat { flat + figures } else { "" }}\n")
    if is_flat { continue }
    named = if are_flat.size > 1 { " for shipment {at}" } else { "" }
    prices.push(
      "407.95 USD/MT{named} (March 2027 fixed at 1025.25 c/bu plus 85 c/bu, at 36.7437 bu/MT)"
    )
  }

  given = [fixing("F-1", 500)]
  (done, made) = (after_run(text, given), report_on(text, given))
  expect report_on(done, []) == Report { text: "No sheet needed changing.\n" }
  if prices.is_empty() {
    expect done == text
    return
  }

  expect done.contains("Price: {prices.join(" and ")}.\n") and not made.text.contains("PRICE NOT")
  for at, is_flat in are_flat {
    expect done.contains("Shipment: {at}\n{terms}{flat}{figures}\n") == is_flat
    expect made.text.contains("  shipment {at}: priced flat\n") == is_flat
  }
}

test "a price that's named for one shipment doesn't stand in for a later one's" {
  start = "{contract}Price: [to be fixed]\nShipment: A\n{terms}{flat}Shipment: B\n{terms}{by_hand}"
  made = report_on("{after_run(start, [])}Shipment: C\n{terms}{by_hand}", [])
  expect made.text.count("PRICE NOT") == 1 and made.text.contains("shipment C: {not_written}")
}

test "completing a clause never makes its shipment flat" {
  clause = each(
    "Price: [to be fixed] flat\n",
    "Price: 400 USD/MT flat for any excess, and otherwise [to be fixed]\n",
    "Price: [to be fixed]\nPrice: 400 USD/MT flat for any excess\n",
  )
  done = after_run("{contract}Shipment: A\n{terms}{clause}", [fixing("F-1", 100)])
  expect done.contains("407.95 USD/MT (")
  expect report_on(done, []) == Report { text: "No sheet needed changing.\n" }
}

test "no clause is completed, or missed, while a cargo awaits its weight" (
  overall: PriceLine,
  own: PriceLine,
) {
  text = "{contract}{overall.line}Shipment: A\n{tolerant}{own.line}"
    + "Shipment: B\n{terms}Price: 407.95 USD/MT\n{by_hand}"
  given = [fixing("F-1", 100)]
  made = report_on(text, given)
  expect made.text.contains("shipment A: awaiting its loaded weight, average 1025.25 c/bu\n")
  expect not made.needs_attention and not after_run(text, given).contains("bu/MT")
  expect report_on(text, [fixing("F-1", 101)]).text.contains(" 1.000 MT  UNASSIGNED")
}

test "a flat cargo's tolerance doesn't hold up the contract's clause" {
  text =
    "{contract}Price: [to be fixed]\nShipment: A\n{tolerant}{flat}Shipment: B\n{terms}{by_hand}"
  expect after_run(text, []).contains("Price: 407.95 USD/MT for shipment B (")
}

test "a shipment's wrong price isn't excused by that of one whose name begins with its own" {
  start = "{contract}Price: [to be fixed]\n{fixed_cargo("Cargo I")}{fixed_cargo("Cargo II", true)}"
  expect warned(after_run(start, []).replace("Premium: +85", "Premium: +60")) == ["Cargo I"]
}

test "a price that was typed over the program's is reported once it's wrong again" {
  done = after_run("{contract}{fixed_cargo("A")}Price: [to be fixed]\n", [])
  retyped = done.replace("407.95", "398.76")
  expect warned(retyped.replace("Premium: +85", "Premium: +60")).is_empty()
  expect warned(retyped) == ["A"]
}

// What a completed clause says of one shipment. Its figure may have been typed over, and so needn't
// follow from its basis.
data Quoted { is_figure_lower: Bool, is_basis_lower: Bool }

fn Quoted.words(self, subject: Str) -> Text {
  "{if @is_figure_lower { "398.76" } else { "407.95" }} USD/MT{subject} (March 2027 fixed at "
    + "1025.25 c/bu plus {if @is_basis_lower { 60 } else { 85 }} c/bu, at 36.7437 bu/MT)"
}

type Stage = absent | provisional | completed

data Priced { is_lower: Bool, stage: Stage, own: Quoted, overall: Quoted }

fn Stage.line(self, words: Str) -> Text {
  match self {
    :absent => ""
    :provisional => "Price: [to be fixed], FOB.\n"
    :completed => "Price: {words}, FOB.\n"
  }
}

const alike: List<Text> = ["Cargo II", "Cargo I", "Cargo I (late)", "Cargo"]

test "a shipment is reported just if a completed clause has it wrong, or it has no clause" (
  overall: Stage,
  first: Priced,
  others: List<Priced>,
) {
  all = [first] + others.first_items(3)
  subjects = alike.map(name => if all.size > 1 { " for shipment {name}" } else { "" })
  prices = List.filled_by(all.size, at => all[at].overall.words(subjects[at]))
  var text = contract + overall.line(prices.join(" and ")), due = List<Text>()
  for at, priced in all {
    text.add(fixed_cargo(alike[at], priced.is_lower) + priced.stage.line(priced.own.words("")))
    if (overall == :absent and priced.stage == :absent)
        or (overall == :completed and priced.overall.is_figure_lower != priced.is_lower)
        or (priced.stage == :completed and priced.own.is_figure_lower != priced.is_lower) {
      due.push(alike[at])
    }
  }

  per_tonne: Bushels = if each(true, false) { 36.7437 } else { 39.368 }
  expect warned(text, per_tonne) == due and warned(after_run(text, []), per_tonne) == due
}

test "either of the README's ways clears a warning on a shipment's own clause" {
  done = after_run("{contract}{fixed_cargo("A")}Price: [to be fixed], FOB.\n", [])
  wording = Quoted { is_figure_lower: false, is_basis_lower: false }.words("")
  (was, now) = each(
    (wording[..], "[to be fixed]"),
    ("407.95 USD/MT", "[to be fixed]"),
    ("407.95", "[to be fixed]"),
    (wording[..], "USD 398.76"),
    ("407.95 USD/MT", "USD 398.76"),
    ("407.95", "398.76"),
    ("FOB.", "FOB, and since corrected to 398.76."),
  )
  corrected = done.replace("Premium: +85", "Premium: +60")
  expect warned(corrected) == ["A"]
  mended = corrected.replace(was, now)
  expect warned(mended).is_empty() and warned(after_run(mended, [])).is_empty()
}

test "either way clears a contract's clause, but only for the shipment that it's done for" {
  cargoes = fixed_cargo("Feb") + fixed_cargo("Feb 2")
  done = after_run("{contract}Price: [to be fixed], FOB.\n{cargoes}", [])
  corrected = done.replace("Premium: +85", "Premium: +60")
  wording = Quoted { is_figure_lower: false, is_basis_lower: false }.words(" for shipment Feb 2")
  (was, now) = each(
    (wording[..], "398.76 USD/MT for shipment FEB 2"),
    ("407.95 USD/MT for shipment Feb 2", "398.76 USD/MT for shipment Feb 2"),
    ("FOB.", "FOB, and since corrected to 398.76 USD/MT for shipment Feb 2."),
  )
  expect warned(corrected.replace(was, now)) == ["Feb"]
  expect warned(corrected.replace("FOB.", "FOB, or 398.76.")) == ["Feb", "Feb 2"]
  expect warned(after_run(corrected.replace(wording, "[to be fixed]"), [])) == ["Feb"]
  expect warned(after_run(corrected.replace(done.lines()[2], "Price: [to be fixed]"), [])) == []
}

test "a clause that was completed rightly gets no warning, whatever is around its price" (
  words: Text,
) {
  plain = words.char_list().filter(c => not c.is_unsafe_to_print() and c != '[')
  name = "A{plain.map(c => "{c}").join("")}"
  lead = each("", "Incoterms 2020,", "(net) USD", "less 2 USD/MT for shipment B, ", "{name} ")
  cargoes = fixed_cargo(name) + each("", fixed_cargo("B", true))
  done = after_run("{contract}Price: {lead}[to be fixed]\n{cargoes}", []) catch e {
    // No line but a "Fixed:" may have all of a fixing's details.
    expect e.message.contains("this looks like a fixing") and name.count(";") >= 4
    return
  }

  expect done.contains("407.95 USD/MT") and warned(done, 39.368).is_empty()
}

test "a shipment's name matches its clause whatever its capitals and spacing" {
  cargoes = fixed_cargo("Early\u{2003}Feb") + fixed_cargo("Mar", true)
  done = after_run("{contract}Price: [to be fixed]\n{cargoes}", [])
  expect warned(done.replace("Shipment: Mar", each("Shipment: Mar", "Shipment:  MAR"))).is_empty()
}

test "a contract's one price is reported for a later shipment whose own price differs" {
  done = after_run("{contract}Price: [to be fixed]\n{fixed_cargo("A")}", [])
  expect warned("{done}{fixed_cargo("B")}Price: [to be fixed]\n").is_empty()
  expect warned("{done}{fixed_cargo("B", true)}Price: [to be fixed]\n") == ["B"]
}

test "a shipment's name may have some of a price's wording in it" {
  name = each("A USD/MT for shipment a", "At 5 USD/MT", "A (B, at 1 bu/MT)")
  done = after_run("{contract}Price: [to be fixed]\n{fixed_cargo(name)}{fixed_cargo("B")}", [])
  expect warned(done).is_empty()
  expect warned(done.replace("Premium: +85", "Premium: +60")) == [name, "B"]
}

test "the price of a shipment that has been renamed is no other's" {
  start = "{contract}Price: [to be fixed]\n{fixed_cargo("Feb")}{fixed_cargo("Feb 2", true)}"
  renamed = after_run(start, []).replace("Shipment: Feb 2", "Shipment: Mar")
  expect warned(renamed.replace("Premium: +85", "Premium: +60")) == ["Feb", "Mar"]
}
