import ./day
import ./register { Register }
import ./samples { fixing, sheet_file }

pub const contract = samples.heading()
pub const terms = "Quantity: 100 MT\nMarket month: Mar 2027\nPremium: 85 c/bu\nFix by: 2027-01-20\n"
pub const by_hand = "Fixed: F-0; 2027-01-06; 100 MT; Mar 2027; 1025.25 c/bu\n"
pub const tolerant = terms.replace("100 MT", "100 MT, 10% more or less")

pub fn report_on(text: Str, given: [Fixing]) -> Report {
  of(day.plan([sheet_file("a.txt", text)], Register {}, given, 36.7437))
}

// The sheet as a run leaves it.
pub fn after_run(text: Str, given: [Fixing]) -> Text {
  day.plan([sheet_file("a.txt", text)], Register {}, given, 36.7437).updates.first()?.text else text
}

test "the report shows where each fixing went, and how each changed sheet stands" {
  expected = """
    F-1: Golden Mills, 60.000 MT of March 2027 at 1025.25 c/bu = 60.000 MT
           60.000 MT  S-1 shipment A

    a.txt:
      shipment A: 40.000 MT open, average 1025.25 c/bu

    """
  expect report_on(samples.sheet, [fixing("F-1", 60)]) == Report { text: expected }
  expect report_on(samples.sheet, []) == Report { text: "No sheet needed changing.\n" }
}

test "what's unassigned needs attention, and has its reason" {
  usual = fixing("F-1", 5)
  (given, reason) = each(
    (fixing("F-1", 105), "nothing more is open against that month"),
    (
      Fixing { ..usual, date: samples.january(21) },
      "the deadline has passed for what's still open",
    ),
    (Fixing { ..usual, month: samples.may }, "the buyer has no shipment against that month"),
    (Fixing { ..usual, buyer: samples.name("Golden Mill") }, "no sheet has that buyer"),
  )
  made = report_on(samples.sheet, [given])
  expect made.needs_attention and made.text.contains(" 5.000 MT  UNASSIGNED: {reason}\n")
}

test "what a named shipment doesn't take needs attention, and has its reason" {
  usual = Fixing { ..fixing("F-1", 5), target: samples.place("S-1") }
  (given, reason) = each(
    (Fixing { ..usual, tonnes: 105 }, "the named shipment has nothing more open"),
    (Fixing { ..usual, target: samples.place("S-2") }, "no sheet has the named shipment"),
    (Fixing { ..usual, target: samples.place("S-1", "B") }, "no sheet has the named shipment"),
    (Fixing { ..usual, month: samples.may }, "the named shipment is against another market month"),
    (
      Fixing { ..usual, buyer: samples.name("Golden Mill") },
      "the named shipment is another buyer's",
    ),
  )
  made = report_on(samples.sheet, [given])
  expect made.needs_attention and made.text.contains(" 5.000 MT  UNASSIGNED: {reason}\n")
}

test "a final price with nowhere to go needs attention" {
  expect not report_on(samples.sheet, [fixing("F-1", 100)]).needs_attention
  made = report_on(samples.sheet.replace("[to be fixed]", "to be fixed"), [fixing("F-1", 100)])
  expect made.needs_attention
  expect made.text.contains(
    "fully fixed at 407.95 USD/MT, average 1025.25 c/bu\n    PRICE NOT WRITTEN"
  )
}

test "a single unassigned kilogram needs attention" {
  made = report_on(samples.sheet, [fixing("F-1", 100.001)])
  expect made.needs_attention and made.text.contains(" 0.001 MT  UNASSIGNED")
}

test "a final price that waits for the contract's own clause needs no attention" {
  text = "Contract: S-1\nBuyer: Golden Mills\nPrice: [to be fixed]\n"
    + "Shipment: A\n{terms}Fixed: F-0; 2027-01-06; 100 MT; Mar 2027; 1000 c/bu\n"
    + "Shipment: B\n{terms}Shipment: C\n{terms}"
  made = report_on(text, [fixing("F-1", 100)])
  expect not made.needs_attention
  expect made.text.ends_with(
    "  shipment A: fully fixed, average 1000 c/bu\n"
      + "  shipment B: fully fixed at 407.95 USD/MT, average 1025.25 c/bu\n"
      + "  shipment C: 100.000 MT open\n"
  )
}

test "a loaded cargo is completed once its weight is fixed" {
  text = "{contract}Shipment: A\n{tolerant}Price: [to be fixed]\n{by_hand}Loaded weight: 105 MT\n"
  expect report_on(text, []).text.contains("shipment A: 5.000 MT open")
  expect after_run(text, [fixing("F-1", 5)]).contains("Price: 407.95 USD/MT (")
}

test "a hand-written line may leave an odd balance, which no later factor reopens" {
  text = "{contract}Shipment: A\n{tolerant}Price: [to be fixed]\n{by_hand}Loaded weight: 105 MT\n"
  made = day.plan([sheet_file("a.txt", text)], Register {}, [], 36.7437, half_lot: 5)
  expect of(made).text
    .ends_with("A: fully fixed at 407.95 USD/MT, average 1025.25 c/bu, odd balance 5.000 MT\n")

  done = made.updates[0].text
  expect done.contains("105 MT\nOdd balance: 5.000 MT\nOpen tonnage: 0.000 MT\n")
  expect after_run(done, [fixing("F-1", 5)]) == done
}
