// Tonnages and prices, as the desk writes them. The upper limits are far beyond any trade, and are
// there so that the arithmetic can't overflow.
import unicode
import ./problem { expected }

pub type Weight = Decimal(3)
pub const max_tonnes: Weight = 1_000_000_000
pub type Tonnes = Weight where 0 <= it <= max_tonnes
pub type Quantity = Weight where 0 < it <= max_tonnes

// How far a cargo may load above or below its quantity, as a percentage.
pub type Percent = Decimal(2)
pub type Tolerance = Percent where 0 <= it < 100

// US cents per bushel, which is how the market is quoted.
pub type Cents = Decimal(4)
pub type MarketPrice = Cents where 0 < it <= 1_000_000
pub type CentsPremium = Cents where -1_000_000 <= it <= 1_000_000

// US dollars per tonne, which is how the final price is stated.
pub type Dollars = Decimal(2)
pub type DollarsPremium = Dollars where -1_000_000 <= it <= 1_000_000

pub type Premium = per_bushel(CentsPremium) | per_tonne(DollarsPremium)

type DollarsPerBushel = Decimal(6)

// Whether `rounded` is the whole number nearest to the fraction, with a half going up.
pub spec fn is_nearest(rounded: Int, numerator: Int, denominator: Int) -> Bool {
  -denominator <= 2 * (numerator - rounded * denominator) < denominator
}

// Commas have to separate thousands, so that a decimal comma, as in 10,25, is never misread.
fn is_whole_number(text: Str) -> Bool {
  groups = text.split(',').list()
  if not groups.all(group => not group.is_empty() and group.bytes.all(b => b.is_digit())) {
    return false
  }

  groups.size == 1
    or (groups[0].size <= 3 and groups[0][0] != '0' and groups[1..].all(group => group.size == 3))
}

// Reads a number such as -1,234.5. One with more places than D has is refused, and never rounded.
pub fn read_number<D: Decimal>(text: Str) -> D? {
  unsigned = text.strip_prefix("+") else text.trim_prefix("-")
  (whole, fraction) = unsigned.cut('.')
  if not is_whole_number(whole) { return none }
  if fraction is some(digits) and (digits.is_empty() or not digits.bytes.all(b => b.is_digit())) {
    return none
  }

  D.read(text.replace(",", ""))
}

// Splits "5,000 MT" or "5,000MT" into the number and the unit, which it puts in lower case.
pub fn split_unit(text: Str) -> (Str, Text) {
  end = text.bytes.find_where(b => b.is_letter()) else text.size
  (text[..end].trim(), text[end..].trim().lower_ascii())
}

pub fn read_tonnes(text: Str) -> Tonnes {
  (number, unit) = split_unit(text)
  if unit == "mt" and read_number<Weight>(number) is some(weight) and Tonnes.of(weight) is some(t) {
    return t
  }

  fail expected("tonnes such as 5,000 MT, with at most 3 decimals and up to a billion", text)
}

pub fn read_quantity(text: Str) -> Quantity {
  Quantity.of(read_tonnes(text)) else fail expected("more than 0 MT", text)
}

// Reads "60,000 MT", or "60,000 MT, 10% more or less" with any wording after it.
pub fn read_sold_quantity(text: Str) -> (Quantity, Tolerance?) {
  (figures, some(wording)) = text.cut('%') else return (read_quantity(text), none)
  mistake = expected(
    "a tolerance such as 5,000 MT, 10% more or less, below 100% and with at most 2 decimals",
    text,
  )
  (tonnes, some(percentage)) = figures.cut_last(',') else fail mistake
  digits = unicode.trim(percentage)
  number = read_number<Percent>(digits) else fail mistake
  tolerance = Tolerance.of(number) else fail mistake
  words = unicode.words(wording).join(" ").lower_ascii()
  if not digits[0].is_digit() or not words.starts_with("more or less") { fail mistake }
  (read_quantity(tonnes), tolerance)
}

fn read_cents(text: Str) -> Cents? {
  (number, unit) = split_unit(text)
  match unit {
    "c/bu" => read_number<Cents>(number)
    "usd/bu" => Cents.units((try read_number<DollarsPerBushel>(number)).units)
    else => none
  }
}

pub fn read_price(text: Str) -> MarketPrice {
  if read_cents(text) is some(cents) and MarketPrice.of(cents) is some(price) { return price }
  fail expected("a market price such as 1025.25 c/bu or 10.2525 USD/bu", text)
}

pub fn read_premium(text: Str) -> Premium {
  if read_cents(text) is some(cents) and CentsPremium.of(cents) is some(premium) {
    return :per_bushel(premium)
  }

  (number, unit) = split_unit(text)
  if unit == "usd/mt" and read_number<Dollars>(number) is some(dollars) {
    if DollarsPremium.of(dollars) is some(premium) { return :per_tonne(premium) }
  }

  fail expected("a premium such as +85 c/bu, -0.10 USD/bu or +31.25 USD/MT", text)
}

pub fn show_tonnes(tonnes: Weight) -> Text { "{tonnes.text().with_commas()} MT" }

pub fn show_cents(cents: Cents) -> Text { "{cents.text().without_trailing_zeros()} c/bu" }

pub fn show_dollars(dollars: Dollars) -> Text { "{dollars} USD/MT" }
