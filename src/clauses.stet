// The wording that completes a price clause. It's written here, and read back on later runs along
// with any typed prices, so that a correction can't leave one wrong unnoticed. It looks like this:
//   398.67 USD/MT for shipment Feb (March 2027 fixed at 1000 c/bu plus 85 c/bu, at 36.7437 bu/MT)
import unicode
import ./amounts { Dollars, Premium, show_cents, show_dollars }
import ./dates
import ./factors { Amount, Bushels }
import ./names { Name }
import ./pricing { FinalPrice }
import ./sheets { Section, Sheet }
import ./shipments { Terms }

const naming = " for shipment "
const before_average = " fixed at "
const before_factor = ", at "
const factor_unit = " bu/MT"

fn show_premium(premium: Premium) -> Text {
  match premium {
    :per_bushel(cents) => "{if cents < 0 { "less" } else { "plus" }} {show_cents(cents.abs())}"
    :per_tonne(dollars) =>
      "{if dollars < 0 { "less" } else { "plus" }} {show_dollars(dollars.abs())}"
  }
}

pub fn write_wording(terms: Terms, final: FinalPrice, is_named: Bool) -> Text {
  claim result.starts_with("{final.price} USD/MT")

  named = if is_named { "{naming}{terms.place.shipment.text}" } else { "" }
  average = "{dates.show_month(terms.month)}{before_average}{show_cents(final.average)}"
  factor = "{before_factor}{final.per_tonne.text().without_trailing_zeros()}{factor_unit}"
  "{show_dollars(final.price)}{named} ({average} {show_premium(final.premium)}{factor})"
}

// Whether the clause seems to have been completed, even if its price has been typed over since.
pub fn has_wording(clause: Str) -> Bool {
  clause.contains(before_average) and clause.contains("{factor_unit})")
}

// `shipment` is the key of the one that the price is named for. `per_tonne` is the factor in the
// program's wording, so a price that has none was typed.
data Quote { price: Dollars, shipment: Text? = none, per_tonne: Bushels? = none }

pub type Clause { quotes: List<Quote> }

// Clauses and names are compared in this form, which is in lower case, with plain spaces.
fn key_of(words: Str) -> Text { unicode.name_key(unicode.words(words).join(" ")) }

const unit = " usd/mt"
const factor_unit_key = factor_unit.lower_ascii()
const not_in_numbers = ascii_set_where(c => c is not '0'..='9' | '.' | ',')
const marks = ascii_set(".,")

// Returns the figure that these words end with, and the words before it. It may follow another
// with no space between, as when "Incoterms 2020,[to be fixed]" is completed.
fn last_figure(words: Str) -> (Str, Dollars)? {
  var digits = try words.split_in(not_in_numbers).last()
  loop {
    if amounts.read_number<Dollars>(digits) is some(figure) {
      return (words.trim_suffix(digits), figure)
    }

    mark = try digits.bytes.find_in(marks)
    digits = digits[mark + 1..]
  }
}

// Returns the factor in the program's brackets, if these words begin with them, and what follows.
fn read_basis(words: Str) -> (Bushels, Str)? {
  (inside, some(rest)) = (try words.strip_prefix(" (")).cut(')') else return none
  factor = try (try inside.strip_suffix(factor_unit_key)).cut_last_text(before_factor).1
  (try Bushels.of(try amounts.read_number<Amount>(factor)), rest)
}

// Returns the shipment's name that these words begin with, up to the program's brackets.
fn read_name(words: Str, keys: [Text]) -> Text? {
  // A name on the sheet is matched whole, since it may have brackets or a price of its own.
  on_sheet =
    keys.first_where(key => words.strip_prefix(key) is some(rest) and read_basis(rest) is not none)
  if on_sheet is some(key) { return key }

  // Otherwise the shipment has been renamed or removed, and its name is all that's before the
  // brackets. But if that has another price in it, the brackets go with that price.
  before_brackets = words.cut_text(before_average).0.cut_last_text(" (").0
  if before_brackets.contains(unit) { return none }
  Text(before_brackets)
}

// Reads the rest of the program's wording, from just after its price, and returns what follows.
fn read_wording(price: Dollars, words: Str, keys: [Text]) -> (Quote, Str)? {
  named = words.strip_prefix(naming)
    else return read_basis(words).map(((per_tonne, rest)) => (Quote { price, per_tonne }, rest))

  shipment = try read_name(named, keys)
  (per_tonne, rest) = try read_basis(named.trim_prefix(shipment))
  (Quote { price, shipment, per_tonne }, rest)
}

// Returns each price that's typed as in "398.67 USD/MT for shipment Feb".
fn named_figures(typed: Str, keys: [Text]) -> List<Quote> {
  pieces = typed.split_text(unit + naming)
  var found = List<Quote>()
  for at in 1..pieces.size {
    (_, price) = last_figure(pieces[at - 1]) else continue
    shipment = keys.first_where(key => {
      pieces[at].strip_prefix(key) is some(rest)
        and rest.get(0).map(b => b.is_letter() or b.is_digit()) != true
    }) else continue

    found.push(Quote { price, shipment })
  }

  found
}

fn figures(typed: Str) -> List<Quote> {
  typed.split_in(not_in_numbers).filter_map(word => {
    Quote { price: try amounts.read_number<Dollars>(word.trim_chars(marks)) }
  })
}

// `covered` names the shipments under the clause.
pub fn read(text: Str, covered: [Name]) -> Clause {
  // The longest comes first, since one name may begin with another.
  keys = covered.map(name => key_of(name.text)).sorted_by(key => -key.size)
  words = key_of(text)
  var written = List<Quote>(), typed = "", rest = words[..]
  while rest.cut_text(unit) is (before, some(after)) {
    if last_figure(before) is some((lead, price))
        and read_wording(price, after, keys) is some((quote, following)) {
      typed.add("{lead} ")
      written.push(quote)
      rest = following
    } else {
      typed.add(before + unit)
      rest = after
    }
  }

  typed.add(rest)

  // Beside wording that names its shipments, a bare figure may be another's.
  is_named = written.any(quote => quote.shipment is not none)
  Clause { quotes: written + if is_named { named_figures(typed, keys) } else { figures(typed) } }
}

// A typed figure is never called wrong, since it needn't be meant as the shipment's price.
type Verdict = right | wrong | silent

// A price stays right at the factor that the clause was completed with, whatever today's is.
fn Clause.verdict(self, name: Name, final: FinalPrice) -> Verdict {
  key = key_of(name.text)
  own = @quotes.filter(quote => quote.shipment is none or quote.shipment == key)
  due = own.filter_map(quote => final.price_at(try quote.per_tonne)) + [final.price]
  if own.any(quote => quote.per_tonne is none and due.has(quote.price)) { return :right }

  written = own.filter(quote => quote.per_tonne is not none)
  if written.is_empty() { return :silent }
  if written.all(quote => due.has(quote.price)) { :right } else { :wrong }
}

// Whether a completed clause has this shipment's final price wrong, or else no clause has it or has
// provisional wording that will get it.
pub fn is_wrong_or_missing(final: FinalPrice, sheet: Sheet, section: Section) -> Bool {
  name = section.shipment.terms.place.shipment
  verdicts = section.price_clauses.map(clause => clause.verdict(name, final))
    + sheet.price_clauses.map(clause => clause.verdict(name, final))
  verdicts.has(:wrong)
    or (section.wording is none and sheet.wording is none and not verdicts.has(:right))
}
