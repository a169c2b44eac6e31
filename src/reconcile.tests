import ./amounts { Tonnes }
import ./samples { entry, shipment, terms }
import ./shipments { Entry, Terms }

// F-1 is for 100 MT, of which 60 went to S-1.
fn register(is_pending: Bool) -> List<Record> {
  var record = Record(samples.fixing("F-1", 100))
  record.add(records.part_for(terms("S-1", 80), 60, is_pending))
  [record]
}

fn refusal(take all: List<Shipment>, is_pending: Bool) -> Text {
  _ = reconcile(edit all, register(is_pending)) catch e { return e.message }
  "accepted"
}

fn entered() -> Shipment { shipment(terms("S-1", 80), [entry("F-1", 60)]) }

test "a pending part ends up on its sheet once, whether or not the sheet was saved" {
  var all: List<Shipment> = [each(entered(), shipment(terms("S-1", 80)))]
  _ = reconcile(edit all, register(true))
  expect all == [entered()]
}

test "a pending part that no longer fits is refused" {
  usual = terms("S-1", 80)
  expect refusal([shipment(terms("S-1", 59))], true).ends_with("beyond its quantity")
  expect refusal([shipment(Terms { ..usual, month: samples.may })], true)
    .ends_with("another market month than the shipment")
  expect refusal([shipment(Terms { ..usual, buyer: samples.name("Other") })], true)
    .ends_with("it now has another buyer")
  expect refusal([shipment(Terms { ..usual, is_flat: true })], true).ends_with("priced flat")
  expect refusal([], true).ends_with("no sheet has that shipment")
}

test "a sheet that has lost or changed an entered line is refused" {
  expect refusal([shipment(terms("S-1", 80))], false)
    == "S-1 shipment A should have \"Fixed: F-1; 2027-01-07; 60.000 MT; March 2027; "
      + "1025.25 c/bu\", but that line is missing"
  expect refusal([shipment(terms("S-1", 80), [entry("F-1", 50)])], each(true, false))
    .ends_with("its line differs")
}

test "a contract may be filed away" { expect refusal([], false) == "accepted" }

test "a remainder that's placed by hand is counted, up to the fixing's size" {
  var all: List<Shipment> = [entered(), shipment(terms("S-2", 80), [entry("F-1", 30)])]
  expect reconcile(edit all, register(false)).get("F-1")?.unassigned == 10
  expect refusal([entered(), shipment(terms("S-2", 80), [entry("F-1", 60)])], false)
    == "F-1 on S-2 shipment A makes the fixing's parts come to more than the fixing"
}

// S-1 has 60 MT of F-1, and loads this weight.
fn loaded(weight: Tonnes) -> Shipment {
  var made = shipment(Terms { ..terms("S-1", 80), tolerance: 50 }, [entry("F-1", 60)])
  made.load(weight)
  made
}

fn reconciled(take all: List<Shipment>, known: [Record]) -> List<Record> {
  reconcile(edit all, known).values()
}

test "released tonnes join the remainder once, and stay there when their sheet has gone" {
  first = reconciled([loaded(45)], register(false))
  expect first[0].unassigned == 55
  expect reconciled([loaded(45)], first) == first and reconciled([], first) == first
}

test "released tonnes can be placed by hand, and then can't be taken back" {
  placed = shipment(terms("S-2", 80), [entry("F-1", 50)])
  first = reconciled([loaded(45), placed], register(false))
  expect first[0].unassigned == 5
  expect reconciled([loaded(50), placed], first)[0].unassigned == 0
  expect reconciled([loaded(50.001), placed], first) fails Problem { .. }
}

test "a release doesn't make room for a line that's larger than its fixing" {
  var other = shipment(Terms { ..terms("S-2", 200), tolerance: 99 }, [entry("F-1", 101)])
  other.load(10)
  expect refusal([entered(), other], false).ends_with("come to more than the fixing")
}

test "a line may be raised, but not along with any other change" {
  raised = entry("F-1", 70)
  usual = terms("S-1", 80)
  is_pending = each(true, false)
  expect reconciled([shipment(usual, [raised])], register(is_pending))[0].unassigned == 30

  other = each(Entry { ..raised, price: 1000 }, Entry { ..raised, date: samples.january(8) })
  expect refusal([shipment(usual, [other])], is_pending).ends_with("its line differs")
  expect refusal([shipment(Terms { ..usual, buyer: samples.name("Other") }, [raised])], is_pending)
    .ends_with("another buyer's shipment")
}

test "a rise and a new line share one remainder" {
  raised = shipment(terms("S-1", 80), [entry("F-1", 70)])
  expect refusal([shipment(terms("S-2", 80), [entry("F-1", 30)]), raised], false) == "accepted"
  expect refusal([shipment(terms("S-2", 80), [entry("F-1", 30.001)]), raised], false)
    .ends_with("come to more than the fixing")
}
