// A shipment, and the parts of fixings that have been entered against it.
import time { Date, YearMonth }
import ./amounts { MarketPrice, Premium, Quantity, Tolerance, Tonnes, Weight, show_tonnes }
import ./fixings { Fixing }
import ./names { Name }
import ./places { Place }

pub data Terms {
  place: Place,
  buyer: Name,
  month: YearMonth,
  deadline: Date,
  quantity: Quantity,
  tolerance: Tolerance? = none,
  premium: Premium,
  is_flat: Bool = false,  // whether its price was agreed outright, and so needs no fixing
}

// The most that the loaded weight may differ from the quantity, in whole kilograms.
fn Terms.margin(self) -> Weight {
  Weight.units(@quantity.units * (@tolerance else 0).units / 10_000)
}

pub fn Terms.allows(self, weight: Tonnes) -> Bool {
  // Both ends are inside, and neither is rounded outward. A percentage has two places.
  spec limit = @quantity.units * (@tolerance else 0).units
  claim result == (-limit <= 10_000 * (weight.units - @quantity.units) <= limit)
  claim if result { weight > 0 }

  @quantity - @margin() <= weight <= @quantity + @margin()
}

pub fn Terms.heaviest(self) -> Tonnes {
  claim @allows(result)

  min(@quantity + @margin(), amounts.max_tonnes)
}

// Returns why the shipment can't have this loaded weight, or none if it can.
pub fn Terms.objection_to(self, weight: Tonnes) -> Text? {
  claim (result is none) == (not @is_flat and @allows(weight))

  if @is_flat {
    return "a shipment that's priced flat can't have a loaded weight"
  }

  if @allows(weight) { return none }
  if @tolerance is none {
    return "the shipment has no tolerance, so it has to load {show_tonnes(@quantity)}"
  }

  "{show_tonnes(weight)} is outside the tolerance, which is from "
    + "{show_tonnes(@quantity - @margin())} to {show_tonnes(@quantity + @margin())}"
}

// The part of one fixing that went to one shipment.
pub data Entry { id: Text, date: Date, month: YearMonth, tonnes: Tonnes, price: MarketPrice }

pub fn entry_for(fixing: Fixing, tonnes: Tonnes) -> Entry {
  // Other claims name this function, so it has one of its own.
  claim (result.id, result.date, result.month, result.price, result.tonnes)
    == (fixing.id, fixing.date, fixing.month, fixing.price, tonnes)

  Entry { id: fixing.id, date: fixing.date, month: fixing.month, tonnes, price: fixing.price }
}

pub spec fn kilograms(entries: [Entry]) -> Int { entries.sum(entry => entry.tonnes.units) }

// Whether this is some or all of the entry's tonnes.
pub spec fn Entry.is_part_of(self, whole: Entry) -> Bool {
  self == Entry { ..whole, tonnes: @tonnes } and 0 < @tonnes <= whole.tonnes
}

// `entries` stay as they were written. `releases` has the part of each that a short loading took
// back, latest first. `odd` is a balance that's too small to fix, and so is priced at the average.
pub type Shipment {
  pub readonly terms: Terms,
  pub readonly entries: List<Entry>,
  pub readonly loaded: Quantity? = none,
  pub readonly releases: List<Entry> = [],
  pub readonly odd: Tonnes = 0,
  pub readonly open: Tonnes,
}
  // No shipment is fixed beyond its quantity, and what isn't fixed is open or an odd balance.
  claim 0 <= kilograms(@entries) - kilograms(@releases) <= (@loaded else @terms.quantity).units
  claim @terms.is_flat
    or kilograms(@entries) - kilograms(@releases) + @odd.units + @open.units
      == (@loaded else @terms.quantity).units
  // An odd balance is the last of a loaded shipment, and has an average to be priced at.
  claim @odd == 0 or (@loaded is not none and @open == 0 and kilograms(@entries) > 0)
  // Only tonnes that were fixed beyond a loaded weight are released, and none twice.
  claim @releases.is_empty() or (@loaded is not none and @open == 0 and @odd == 0)
  claim every release in @releases {
    any entry in @entries { release.is_part_of(entry) }
  }
  claim @releases.all_distinct(release => release.id)
  // A loaded weight is within the tolerance.
  claim if @loaded is some(weight) { @terms.allows(weight) }
  // No fixing goes to a shipment that's priced flat.
  claim if @terms.is_flat { @entries.is_empty() and @open == 0 and @loaded is none }
  // No shipment is fixed against the wrong market month.
  claim every entry in @entries { entry.month == @terms.month }
  // No fixing is entered twice on a shipment.
  claim every i in 0..@entries.size {
    every j in 0..i { @entries[i].id != @entries[j].id }
  }

pub table Misfit | reason: Str {
  flat           | "is for a shipment that's priced flat"
  wrong_month    | "is against another market month than the shipment"
  repeated       | "is on the shipment twice; raise the first line's tonnes instead"
  too_much       | "takes the shipment beyond its quantity"
}

pub fn Shipment.new(terms: Terms) -> Shipment {
  Shipment { terms, entries: [], open: if terms.is_flat { 0 } else { terms.quantity } }
}

pub fn Shipment.has(self, id: Str) -> Bool {
  claim result == any entry in @entries { entry.id == id }

  @entries.any(entry => entry.id == id)
}

// The tonnes that count as fixed.
pub fn Shipment.fixed(self) -> Tonnes {
  claim result.units == kilograms(@entries) - kilograms(@releases)

  if @terms.is_flat { 0 } else { (@loaded else @terms.quantity) - @open - @odd }
}

// Whether its price has to wait, since its weight may still change.
pub fn Shipment.awaits_weight(self) -> Bool {
  @terms.tolerance is not none and @loaded is none and not @terms.is_flat
}

// Whether nothing is open, and nothing more can become open.
pub spec fn Shipment.is_settled(self) -> Bool {
  @open == 0 and (@terms.is_flat or @terms.tolerance is none or @loaded is not none)
}

pub fn Shipment.misfit(self, entry: Entry) -> Misfit? {
  if @terms.is_flat { return :flat }
  if entry.month != @terms.month { return :wrong_month }
  if @has(entry.id) { return :repeated }
  if entry.tonnes > @open { return :too_much }
  none
}

pub fn Shipment.add(edit self, entry: Entry) {
  proved require @misfit(entry) is none
  claim @terms == old @terms and @loaded == old @loaded and @releases == old @releases
  claim @entries == old @entries + [entry]
  claim @open == old @open - entry.tonnes and @odd == old @odd

  @entries.push(entry)
  @open -= entry.tonnes
}

// Orders them by date, and within a date from the bottom line up.
pub fn latest_first(entries: [Entry]) -> List<Entry> {
  claim is_permutation(result, entries) and kilograms(result) == kilograms(entries)
  claim every i in 0..result.size {
    every j in 0..i { result[i].date <= result[j].date }
  }

  entries.sorted_by(entry => entry.date).reversed()
}

// Returns the tonnes that are fixed beyond the weight, from the latest fixing back.
fn releases_for(entries: [Entry], weight: Tonnes) -> List<Entry> {
  proved require entries.all_distinct(entry => entry.id)
  claim kilograms(result) == max(kilograms(entries) - weight.units, 0)
  claim every release in result {
    any entry in entries { release.is_part_of(entry) }
  }

  claim result.all_distinct(release => release.id)

  // No fixing loses anything while one with a later date keeps some.
  claim every release in result {
    every entry in entries {
      if release.date < entry.date and entry.tonnes > 0 { result.has(entry) }
    }
  }

  var releases = List<Entry>(), excess = entries.sum(entry => entry.tonnes.units) - weight.units
  queue = latest_first(entries)
  for at, entry in queue {
    invariant kilograms(releases) + excess == kilograms(entries) - weight.units
    invariant excess >= 0 or releases.is_empty()
    invariant every release in releases {
      any i in 0..at { release.is_part_of(queue[i]) }
    }

    // While there's an excess, every fixing so far has been released in full.
    invariant excess <= 0 or excess == kilograms(queue[at..]) - weight.units
    invariant every i in 0..at {
      excess <= 0 or queue[i].tonnes == 0 or releases.has(queue[i])
    }

    released = min(excess, entry.tonnes.units)
    if released <= 0 { continue }
    releases.push(Entry { ..entry, tonnes: Weight.units(released) })
    excess -= released
  }

  releases
}

// Makes this weight the shipment's quantity, in place of any that it had, and releases the excess.
pub fn Shipment.load(edit self, weight: Tonnes) {
  proved require not @terms.is_flat and @terms.allows(weight)
  claim @terms == old @terms and @entries == old @entries and @loaded == weight
  claim @releases == releases_for(@entries, weight) and @odd == 0

  @releases = releases_for(@entries, weight)
  @open = Weight.units(max(weight.units - @entries.sum(entry => entry.tonnes.units), 0))
  @odd = 0
  @loaded = weight
}

// Whether what's open should be an odd balance.
pub spec fn Shipment.is_nearly_fixed(self, half_lot: Weight) -> Bool {
  @loaded is not none and kilograms(@entries) > 0 and 0 < @open <= half_lot
}

pub fn Shipment.close_odd_balance(edit self, half_lot: Weight) {
  claim if (old self).is_nearly_fixed(half_lot) {
    @odd == old @open and @open == 0
  } else {
    self == old self
  }

  claim @terms == old @terms and @entries == old @entries
  claim @loaded == old @loaded and @releases == old @releases

  if @loaded is not none and @fixed() > 0 and 0 < @open <= half_lot { (@odd, @open) = (@open, 0) }
}

// The tonnes of this fixing that were released.
pub fn Shipment.released(self, id: Str) -> Tonnes {
  claim every release in @releases {
    if release.id == id { result == release.tonnes }
  }

  claim result == 0 or any release in @releases { release.id == id }

  @releases.first_where(release => release.id == id)?.tonnes else 0
}

// Whether `now` is this shipment, with its terms and its entries, and perhaps with more after them.
// Once it has a weight or an odd balance, those stay too.
pub spec fn Shipment.grew_into(self, now: Shipment) -> Bool {
  now.terms == @terms
    and @entries.is_prefix_of(now.entries)
    and (@loaded is none or (now.loaded == @loaded and now.releases == @releases))
    and (@odd == 0 or now.odd == @odd)
}

pub spec fn has_distinct_places(all: [Shipment]) -> Bool {
  all.all_distinct(shipment => shipment.terms.place.key())
}
