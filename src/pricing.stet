// A shipment's weighted average, and its final price.
import ./amounts { Cents, Dollars, MarketPrice, Premium, is_nearest }
import ./factors { Bushels }
import ./problem { Problem }
import ./shipments { Entry, Shipment, kilograms }

spec fn worth(entries: [Entry]) -> Int {
  entries.sum(entry => entry.tonnes.units * entry.price.units)
}

// Whether it's the weighted average of the tonnes that are fixed and weren't released.
spec fn is_average(price: MarketPrice, shipment: Shipment) -> Bool {
  is_nearest(
    price.units,
    worth(shipment.entries) - worth(shipment.releases),
    kilograms(shipment.entries) - kilograms(shipment.releases),
  )
}

fn nearest(numerator: i128, denominator: Int) -> Int {
  require denominator > 0
  claim is_nearest(result, numerator, denominator)

  Int((2 * numerator + denominator).floor_div(2 * i128(denominator)))
}

// Returns the average of the fixed prices, weighted by tonnage, or none if nothing is fixed.
pub fn average(shipment: Shipment) -> MarketPrice? {
  claim (result is none) == (kilograms(shipment.entries) == 0)
  claim if result is some(price) { is_average(price, shipment) }

  fixed = shipment.fixed()
  if fixed == 0 { return none }

  var total: i128 = 0
  for entry in shipment.entries { total += i128(entry.tonnes.units) * entry.price.units }
  for release in shipment.releases { total -= i128(release.tonnes.units) * release.price.units }

  Cents.units(nearest(total, fixed.units))
}

// Cents have four places and Bushels eight, so this many units of their product make one cent.
const units_per_cent = 1_000_000_000_000

// The price of a tonne before it's rounded, in those units.
spec fn exact_price(market: MarketPrice, premium: Premium, per_tonne: Bushels) -> Int {
  market.units * per_tonne.units + match premium {
    :per_bushel(cents) => cents.units * per_tonne.units
    :per_tonne(dollars) => dollars.units * 1_000_000_000_000
  }
}

fn price_of_a_tonne(market: MarketPrice, premium: Premium, per_tonne: Bushels) -> Dollars {
  claim is_nearest(result.units, exact_price(market, premium, per_tonne), 1_000_000_000_000)

  match premium {
    :per_bushel(cents) =>
      Dollars.units(nearest(i128(market.units + cents.units) * per_tonne.units, units_per_cent))
    :per_tonne(dollars) =>
      Dollars.units(nearest(i128(market.units) * per_tonne.units, units_per_cent)) + dollars
  }
}

pub data FinalPrice { average: MarketPrice, premium: Premium, per_tonne: Bushels, price: Dollars }

// What the price would have been at another factor.
pub fn FinalPrice.price_at(self, per_tonne: Bushels) -> Dollars {
  price_of_a_tonne(@average, @premium, per_tonne)
}

// Returns none while anything is open or the weight is awaited, or if the shipment is priced flat.
// It starts from the average as the sheet shows it, so that the buyer can check the clause from its
// own figures.
pub fn final_price(shipment: Shipment, per_tonne: Bushels) -> FinalPrice? {
  claim if not shipment.is_settled() or shipment.terms.is_flat { succeeds and result is none }
  claim if succeeds and shipment.is_settled() and not shipment.terms.is_flat { result is not none }
  claim if succeeds and result is some(final) {
    is_average(final.average, shipment)
      and is_nearest(
        final.price.units,
        exact_price(final.average, shipment.terms.premium, per_tonne),
        1_000_000_000_000,
      )
  }

  claim if succeeds and result is some(final) {
    final.premium == shipment.terms.premium and final.per_tonne == per_tonne
  }

  // It's refused only if it would round to less than a cent.
  claim if fails {
    average(shipment) is some(market)
      and 2 * exact_price(market, shipment.terms.premium, per_tonne) < 1_000_000_000_000
  }

  // The buyer is never given a price that the cargo's weight could still change.
  claim if succeeds and result is not none {
    shipment.terms.tolerance is none or shipment.loaded is not none
  }

  // The exporter never gives the cargo away, however large a discount the sheet has.
  claim if succeeds and result is some(final) { final.price > 0 }

  if shipment.open > 0 or shipment.awaits_weight() { return none }
  market = try average(shipment)
  premium = shipment.terms.premium
  price = price_of_a_tonne(market, premium, per_tonne)
  if price <= 0 {
    fail Problem {
      message: "{shipment.terms.place.title()} would be priced at {amounts.show_dollars(price)}",
    }
  }

  FinalPrice { average: market, premium, per_tonne, price }
}
