import time { Date, YearMonth }
import ./samples { fixing, terms }
import ./shipments { Terms }

// Returns each share with its contract, and last what's unassigned.
fn divide(all: [Terms], given: Fixing) -> Text {
  queue = by_deadline(all.map(agreed => Shipment(agreed)))
  divided = shares(queue, given)
  var out = ""
  for at, share in divided.taken {
    if share > 0 { out.add("{queue[at].terms.place.contract.text}={share} ") }
  }

  "{out}left={divided.unassigned}"
}

test "the earliest deadline is filled first" {
  all = [terms("S-1", 100, 25), terms("S-2", 100, 10), terms("S-3", 100, 15)]
  expect divide(all, fixing("F", 150.5)) == "S-2=100.000 S-3=50.500 left=0.000"
  expect divide(all, fixing("F", 300.001)) == "S-2=100.000 S-3=100.000 S-1=100.000 left=0.001"
}

test "a tie goes by contract number" {
  expect divide([terms("S-2", 9), terms("S-1", 9)], fixing("F", 10))
    == "S-1=9.000 S-2=1.000 left=0.000"
}

test "a fixing on the day of the deadline is in time, and one after it isn't" {
  expect divide([terms("S-1", 9, 6), terms("S-2", 9, 7)], fixing("F", 10)) == "S-2=9.000 left=1.000"
  mistyped = Fixing { ..fixing("F", 1), date: Date { year: 2072, month: 1, day: 7 } }
  expect divide([terms("S-1", 9)], mistyped) == "left=1.000"
}

test "another buyer's shipment, or another month's, gets nothing" {
  usual = terms("S-1", 9)
  others = [
    Terms { ..usual, buyer: samples.name("Golden Mills II") },
    Terms { ..usual, month: samples.may },
    Terms { ..usual, month: YearMonth { year: 2028, month: 3 } },
  ]
  expect divide(others, fixing("F", 1)) == "left=1.000"
  expect divide([], fixing("F", 1)) == "left=1.000"
}

test "each part is recorded under the shipment that got it" {
  full = samples.shipment(terms("S-1", 5, 10), [samples.entry("F-0", 5)])
  var queue = by_deadline([full, Shipment(terms("S-2", 9, 12)), Shipment(terms("S-3", 4, 11))])
  record = assign(edit queue, fixing("F-1", 10))
  expect record.parts.map(part => "{part.place.title()}: {part.tonnes}")
    == ["S-3 shipment A: 4.000", "S-2 shipment A: 6.000"]
}

test "a loaded shipment takes a late fixing, and its deadline still sets its place" {
  var late = Shipment(Terms { ..terms("S-3", 10, 6), tolerance: 10 })
  late.load(11)
  queue = by_deadline([Shipment(terms("S-1", 9, 5)), Shipment(terms("S-2", 9, 7)), late])
  expect shares(queue, fixing("F", 12)) == Shares { taken: [0, 11, 1], unassigned: 0 }
}

fn fixing_for(contract: Str, tonnes: Tonnes) -> Fixing {
  Fixing { ..fixing("F", tonnes), target: samples.place(contract) }
}

test "a fixing that names a shipment goes there, even late, and nothing spills" {
  all = [terms("S-1", 9, 10), terms("S-2", 9, each(6, 7, 15)), terms("S-3", 9, 20)]
  expect divide(all, fixing_for("s-2", 5)) == "S-2=5.000 left=0.000"
  expect divide(all, fixing_for("S-2", 9.001)) == "S-2=9.000 left=0.001"
  expect divide(all, fixing_for("S-4", 5)) == "left=5.000"
}

test "naming a shipment doesn't open it to another buyer or month, or if it's priced flat" {
  usual = terms("S-1", 9)
  named = each(
    Terms { ..usual, buyer: samples.name("Golden Mills II") },
    Terms { ..usual, month: samples.may },
    Terms { ..usual, is_flat: true },
  )
  expect divide([named, terms("S-2", 9)], fixing_for("S-1", 1)) == "left=1.000"
}
