// The supplied conversion factors, which give the size of each unit in bushels.
import ./amounts { Quantity, Tonnes, Weight, is_nearest }
import ./problem { Problem, expected }
import ./rows

pub type Amount = Decimal(8)
pub type Bushels = Amount where 0 < it <= 1_000_000

pub type Factors { pub readonly per_tonne: Bushels, sizes: Map<Text, Bushels> }
  claim @sizes.get("mt") == @per_tonne and @sizes.get("bu") == 1

// Whether the unit that a row names has the size that the row gives.
spec fn has_factor(sizes: Map<Text, Bushels>, row: rows.Row) -> Bool {
  sizes.get(row.cell("unit").lower_ascii()) is some(size)
    and amounts.read_number<Amount>(row.cell("bushels")) == size
}

fn add_factor(edit sizes: Map<Text, Bushels>, row: rows.Row) {
  claim if succeeds { has_factor(sizes, row) }
  claim every unit, size in old sizes { sizes.get(unit) == size }

  unit = row.cell("unit").lower_ascii()
  if unit.is_empty() or not unit[0].is_letter() { fail expected("a unit's name", unit) }
  if sizes.has(unit) {
    fail Problem { message: "the unit \"{unit}\" is given twice" }
  }

  mistake = expected("a number of bushels above 0, up to a million", row.cell("bushels"))
  number = amounts.read_number<Amount>(row.cell("bushels")) else fail mistake
  size = Bushels.of(number) else fail mistake
  if unit == "bu" and size != 1 { fail Problem { message: "bu has to be 1 bushel" } }
  sizes[unit] = size
}

pub fn read(text: Str) -> Factors {
  claim if succeeds {
    last rows.read(text, _) returned listed and last from_rows(listed) returned result
  }

  from_rows(rows.read(text, ["unit", "bushels"]))
}

fn from_rows(listed: [rows.Row]) -> Factors {
  // The factors are the supplied ones.
  claim if succeeds {
    every row in listed { has_factor(result.sizes, row) }
  }

  var sizes = Map<Text, Bushels>()
  for at, row in listed {
    // No later row changes an earlier one's factor, and none gives bu another size than 1.
    invariant every i in 0..at { has_factor(sizes, listed[i]) }
    invariant not sizes.has("bu") or sizes.get("bu") == 1

    add_factor(edit sizes, row) catch e { fail e.at_line(row.line) }
  }

  sizes["bu"] = 1
  per_tonne = sizes.get("mt") else fail Problem { message: "there's no factor for MT" }
  Factors { per_tonne, sizes }
}

// Returns the most kilograms that are within half a lot, or 0 if there's no factor for lots.
pub fn Factors.half_lot(self) -> Weight {
  // So comparing a tonnage with it is the same as comparing it with the unrounded half lot.
  claim every tonnes: Quantity {
    (tonnes <= result)
      == (@sizes.get("lots") is some(lot)
        and 2 * tonnes.units * @per_tonne.units <= 1000 * lot.units)
  }

  lot = @sizes.get("lots") else return 0
  Weight.units(500 * lot.units / @per_tonne.units)
}

// Returns the weight of `count` units of `size` bushels each, or none if it's out of range.
fn convert(count: Amount, size: Bushels, per_tonne: Bushels) -> Tonnes? {
  require count > 0

  // The exact weight in kilograms is this fraction, as Amounts are in hundred-millionths.
  spec numerator = 1000 * count.units * size.units
  spec denominator = 100_000_000 * per_tonne.units
  claim if result is some(tonnes) { is_nearest(tonnes.units, numerator, denominator) }

  // All that rounds to between a kilogram and a billion tonnes is accepted, and nothing else.
  claim (result is not none)
    == (denominator <= 2 * numerator < (2 * 1_000_000_000_000 + 1) * denominator)

  // A quantity that's given in whole kilograms is never changed, whatever the factor.
  claim if result is some(tonnes) and size == per_tonne and count.units % 100_000 == 0 {
    tonnes.units * 100_000 == count.units
  }

  divisor = i128(per_tonne.units) * 100_000  // An Amount has five more places than a Weight.
  kilograms =
    (i128(count.units) * size.units).div_round(divisor, :half_up) else panic("a factor is above 0")
  if kilograms == 0 { return none }
  Tonnes.of(Weight.units(try Int.of(kilograms)))
}

// Converts a quantity such as "20 lots", to the nearest kilogram.
pub fn Factors.to_tonnes(self, quantity: Str) -> Tonnes {
  // It converts the number that's written, by the factor of the unit that's written.
  claim if amounts.read_number<Amount>(amounts.split_unit(quantity).0) is some(count)
      and count > 0
      and amounts.split_unit(quantity).1 != ""
      and @sizes.get(amounts.split_unit(quantity).1) is some(size)
      and convert(count, size, @per_tonne) is some(tonnes) {
    succeeds and result == tonnes
  } else {
    fails
  }

  (number, unit) = amounts.split_unit(quantity)
  mistake = expected("a quantity above 0 with its unit, such as 20 lots", quantity)
  count = amounts.read_number<Amount>(number) else fail mistake
  if count <= 0 or unit.is_empty() { fail mistake }
  size = @sizes.get(unit) else fail Problem { message: "there's no factor for the unit \"{unit}\"" }
  convert(count, size, @per_tonne)
    else fail Problem { message: "{quantity} isn't between a kilogram and a billion tonnes" }
}
