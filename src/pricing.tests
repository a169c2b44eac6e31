import ./amounts { Tonnes }
import ./samples { entry, shipment, terms }
import ./shipments { Terms }

fn priced(market: MarketPrice, premium: Premium, per_tonne: Bushels = 36.7437) -> Dollars? {
  fixed = shipment(Terms { ..terms("S-1", 10), premium }, [entry("F-1", 10, market)])
  final_price(fixed, per_tonne)?.price
}

test "the average is weighted by tonnage" {
  entries = [entry("F-1", 100, 1000), entry("F-2", 200, 1010)]
  expect average(shipment(terms("S-1", 1000), entries)) == 1006.6667
  expect average(shipment(terms("S-1", 1000))) is none
}

test "the average lies between the prices" (a: Tonnes, b: Tonnes, x: MarketPrice, y: MarketPrice) {
  entries = [entry("F-1", a.div(2, :down), x), entry("F-2", b.div(2, :down), y)]
  if average(shipment(terms("S-1", 1_000_000_000), entries)) is some(price) {
    expect min(x, y) <= price <= max(x, y)
  }
}

test "the final price is the average plus the premium, per tonne" {
  expect priced(1025.25, :per_bushel(85)) == 407.95  // 11.1025 × 36.7437 = 407.9469…
  expect priced(1025.25, :per_bushel(-25.25)) == 367.44
  expect priced(1000, :per_tonne(31.25)) == 398.69
  expect priced(1000.0125, :per_bushel(0), 40) == 400.01  // Half a cent goes up.
  expect priced(1_000_000, :per_bushel(1_000_000), 1_000_000) == 20_000_000_000
}

test "there's no final price while a kilogram is open" {
  expect final_price(shipment(terms("S-1", 10), [entry("F-1", 9.999)]), 36.7437) is none
}

test "a discount as large as the price is refused" {
  expect priced(1000, each(Premium.per_bushel(-1000), :per_tonne(-400))) fails Problem { .. }
}

test "released tonnes don't count in the average" {
  entries = [entry("F-1", 4000, 1000), entry("F-2", 700, 1100), entry("F-3", 300, 1200)]
  var short = shipment(Terms { ..terms("S-1", 5000), tolerance: 10 }, entries)
  expect final_price(short, 36.7437) is none
  short.load(4600)
  expect average(short) == 1013.0435 and final_price(short, 36.7437)?.price == 403.46
}
