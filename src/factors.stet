// The supplied conversion factors, which give the size of each unit in bushels.
import ./amounts { Tonnes, Weight }
import ./problem { Problem, expected }
import ./rows

pub type Amount = Decimal(8)
pub type Bushels = Amount where 0 < it <= 1_000_000

pub type Factors { pub readonly per_tonne: Bushels, sizes: Map<Text, Bushels> }

fn add_factor(edit sizes: Map<Text, Bushels>, row: rows.Row) {
  unit = row.cell("unit").lower_ascii()
  if unit.is_empty() or not unit[0].is_letter() { fail expected("a unit's name", unit) }
  if sizes.has(unit) {
    fail Problem { message: "the unit \"{unit}\" is given twice" }
  }

  mistake = expected("a number of bushels above 0, up to a million", row.cell("bushels"))
  number = amounts.read_number<Amount>(row.cell("bushels")) else fail mistake
  size = Bushels.of(number) else fail mistake
  if unit == "bu" and size != 1 { fail Problem { message: "bu has to be 1 bushel" } }
  sizes[unit] = size
}

pub fn read(text: Str) -> Factors {
  var sizes = Map<Text, Bushels>()
  for row in rows.read(text, ["unit", "bushels"]) {
    add_factor(edit sizes, row) catch e { fail e.at_line(row.line) }
  }

  sizes["bu"] = 1
  per_tonne = sizes.get("mt") else fail Problem { message: "there's no factor for MT" }
  Factors { per_tonne, sizes }
}

// Converts a quantity such as "20 lots", to the nearest kilogram.
pub fn Factors.to_tonnes(self, quantity: Str) -> Tonnes {
  (number, unit) = amounts.split_unit(quantity)
  mistake = expected("a quantity above 0 with its unit, such as 20 lots", quantity)
  count = amounts.read_number<Amount>(number) else fail mistake
  if count <= 0 or unit.is_empty() { fail mistake }
  size = @sizes.get(unit) else fail Problem { message: "there's no factor for the unit \"{unit}\"" }

  out_of_range = Problem { message: "{quantity} isn't between a kilogram and a billion tonnes" }
  divisor = i128(@per_tonne.units) * 100_000  // An Amount has five more places than a Weight.
  kilograms =
    (i128(count.units) * size.units).div_round(divisor, :half_up) else panic("a factor is above 0")
  tonnes = Tonnes.of(Weight.units(Int.of(kilograms) else fail out_of_range)) else fail out_of_range
  if tonnes == 0 { fail out_of_range }
  tonnes
}
