import ./day { SheetFile }
import ./problem { Problem }
import ./samples { fixing }
import ./sheets

fn file(name: Str, text: Str) -> SheetFile { SheetFile { name, sheet: sheets.read(text) } }

fn report(text: Str, given: [Fixing]) -> Report {
  of(day.plan([file("a.txt", text)], [], given, 36.7437))
}

test "the report shows where each fixing went, and how each changed sheet stands" {
  expected = """
    F-1: Golden Mills, 60.000 MT of March 2027 at 1025.25 c/bu = 60.000 MT
           60.000 MT  S-1 shipment A

    a.txt:
      shipment A: 40.000 MT open, average 1025.25 c/bu

    """
  expect report(samples.sheet, [fixing("F-1", 60)]) == Report { text: expected }
  expect report(samples.sheet, []) == Report { text: "No sheet needed changing.\n" }
}

test "what's unassigned needs attention, and has its reason" {
  usual = fixing("F-1", 5)
  (given, reason) = each(
    (fixing("F-1", 105), "nothing more is open against that month"),
    (
      Fixing { ..usual, date: samples.january(21) },
      "the deadline has passed for what's still open",
    ),
    (Fixing { ..usual, month: samples.may }, "the buyer has no shipment against that month"),
    (Fixing { ..usual, buyer: samples.name("Golden Mill") }, "no sheet has that buyer"),
  )
  made = report(samples.sheet, [given])
  expect made.needs_attention and made.text.contains(" 5.000 MT  UNASSIGNED: {reason}\n")
}

test "a final price with nowhere to go needs attention" {
  expect not report(samples.sheet, [fixing("F-1", 100)]).needs_attention
  made = report(samples.sheet.replace("[to be fixed]", "to be fixed"), [fixing("F-1", 100)])
  expect made.needs_attention
  expect made.text.contains(
    "fully fixed at 407.95 USD/MT, average 1025.25 c/bu\n    PRICE NOT WRITTEN"
  )
}

test "a single unassigned kilogram needs attention" {
  made = report(samples.sheet, [fixing("F-1", 100.001)])
  expect made.needs_attention and made.text.contains(" 0.001 MT  UNASSIGNED")
}

test "a final price that waits for the contract's own clause needs no attention" {
  agreed = "Quantity: 100 MT\nMarket month: Mar 2027\nPremium: 85 c/bu\nFix by: 2027-01-20\n"
  text = "Contract: S-1\nBuyer: Golden Mills\nPrice: [to be fixed]\n"
    + "Shipment: A\n{agreed}Fixed: F-0; 2027-01-06; 100 MT; Mar 2027; 1000 c/bu\n"
    + "Shipment: B\n{agreed}Shipment: C\n{agreed}"
  made = report(text, [fixing("F-1", 100)])
  expect not made.needs_attention
  expect made.text.ends_with(
    "  shipment A: fully fixed, average 1000 c/bu\n"
      + "  shipment B: fully fixed at 407.95 USD/MT, average 1025.25 c/bu\n"
      + "  shipment C: 100.000 MT open\n"
  )
}

test "two sheets for one contract are refused" {
  expect day.plan(
    [file("a.txt", samples.sheet), file("b.txt", samples.sheet)],
    [],
    [],
    36.7437,
  ) fails Problem { message: "b.txt: contract S-1 is also in a.txt" }
}

const contract = "Contract: S-1\nBuyer: Golden Mills\n"
const terms = "Quantity: 100 MT\nMarket month: Mar 2027\nPremium: 85 c/bu\nFix by: 2027-01-20\n"
const by_hand = "Fixed: F-0; 2027-01-06; 100 MT; Mar 2027; 1025.25 c/bu\n"
const not_written = "fully fixed at 407.95 USD/MT, average 1025.25 c/bu\n    PRICE NOT WRITTEN"

// The sheet as a run leaves it.
fn after_run(text: Str, given: [Fixing]) -> Text {
  day.plan([file("a.txt", text)], [], given, 36.7437).updates.first()?.text else text
}

test "one shipment's completed clause doesn't stand in for another's at the same price" {
  text = "{contract}Shipment: A\n{terms}Price: [to be fixed]\n"
    + "Shipment: B\n{terms}Price: to be fixed\n"
  expect report(text, [fixing("F-1", 200)]).text.contains("shipment B: {not_written}")
}

test "a shipment that was completed by hand is reported if its price has nowhere to go" {
  expect report("{contract}Shipment: A\n{terms}{by_hand}", []).text.contains(not_written)
}

test "a missing price is reported again, as the first report may have been lost" {
  text = after_run("{contract}Shipment: A\n{terms}", [fixing("F-1", 100)])
  expect report(text, []).text.contains(not_written)
}

test "a completed clause is reported if a correction has made it wrong" {
  mistyped = by_hand.replace("1025.25", "1052.25")
  text = after_run("{contract}Shipment: A\n{terms}Price: [to be fixed]\n{mistyped}", [])
  expect report(text.replace(mistyped, by_hand), []).text.contains(not_written)
}
