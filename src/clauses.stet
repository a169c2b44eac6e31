// Reads the prices that a clause gives, so that a correction can't leave one wrong unnoticed.
import unicode
import ./amounts { Dollars }
import ./factors { Amount, Bushels }
import ./names { Name }
import ./pricing { FinalPrice }

// `shipment` is the key of the one that the price is named for. `per_tonne` is the factor in the
// program's wording, so a price that has none was typed.
data Quote { price: Dollars, shipment: Text? = none, per_tonne: Bushels? = none }

pub type Clause { quotes: List<Quote> }

// Clauses and names are compared in this form, which is in lower case, with plain spaces.
fn key_of(words: Str) -> Text { unicode.name_key(unicode.words(words).join(" ")) }

const unit = " usd/mt"
const naming = " for shipment "
const not_in_numbers = ascii_set_where(c => c is not '0'..='9' | '.' | ',')
const marks = ascii_set(".,")

// Returns the figure that these words end with, and the words before it. It may follow another
// with no space between, as when "Incoterms 2020,[to be fixed]" is completed.
fn last_figure(words: Str) -> (Str, Dollars)? {
  var digits = try words.split_in(not_in_numbers).last()
  loop {
    if amounts.read_number<Dollars>(digits) is some(figure) {
      return (words.trim_suffix(digits), figure)
    }

    mark = try digits.bytes.find_in(marks)
    digits = digits[mark + 1..]
  }
}

// Returns the factor in the program's brackets, if these words begin with them, and what follows.
fn read_basis(words: Str) -> (Bushels, Str)? {
  (inside, some(rest)) = (try words.strip_prefix(" (")).cut(')') else return none
  factor = try (try inside.strip_suffix(" bu/mt")).cut_last_text(", at ").1
  (try Bushels.of(try amounts.read_number<Amount>(factor)), rest)
}

// Reads the rest of the program's wording, from just after its price, and returns what follows.
fn read_wording(price: Dollars, words: Str, keys: [Text]) -> (Quote, Str)? {
  named = words.strip_prefix(naming)
    else return read_basis(words).map(((per_tonne, rest)) => (Quote { price, per_tonne }, rest))

  // The sheet may no longer have a shipment of that name.
  former = named.cut_text(" fixed at ").0.cut_last_text(" (").0
  known =
    keys.first_where(key => named.strip_prefix(key) is some(rest) and read_basis(rest) is not none)
  if known is none and former.contains(unit) { return none }
  shipment: Text = known else former
  (per_tonne, rest) = try read_basis(named.trim_prefix(shipment))
  (Quote { price, shipment, per_tonne }, rest)
}

// Returns each price that's typed as in "398.67 USD/MT for shipment Feb".
fn named_figures(typed: Str, keys: [Text]) -> List<Quote> {
  pieces = typed.split_text(unit + naming)
  var found = List<Quote>()
  for at in 1..pieces.size {
    (_, price) = last_figure(pieces[at - 1]) else continue
    shipment = keys.first_where(key => {
      pieces[at].strip_prefix(key) is some(rest)
        and rest.get(0).map(b => b.is_letter() or b.is_digit()) != true
    }) else continue

    found.push(Quote { price, shipment })
  }

  found
}

fn figures(typed: Str) -> List<Quote> {
  typed.split_in(not_in_numbers).filter_map(word => {
    Quote { price: try amounts.read_number<Dollars>(word.trim_chars(marks)) }
  })
}

// `covered` names the shipments under the clause.
pub fn read(text: Str, covered: [Name]) -> Clause {
  // The longest comes first, since one name may begin with another.
  keys = covered.map(name => key_of(name.text)).sorted_by(key => -key.size)
  words = key_of(text)
  var written = List<Quote>(), typed = "", rest = words[..]
  while rest.cut_text(unit) is (before, some(after)) {
    if last_figure(before) is some((lead, price))
        and read_wording(price, after, keys) is some((quote, following)) {
      typed.add("{lead} ")
      written.push(quote)
      rest = following
    } else {
      typed.add(before + unit)
      rest = after
    }
  }

  typed.add(rest)

  // Beside wording that names its shipments, a bare figure may be another's.
  is_named = written.any(quote => quote.shipment is not none)
  Clause { quotes: written + if is_named { named_figures(typed, keys) } else { figures(typed) } }
}

// A typed figure is never called wrong, since it needn't be meant as the shipment's price.
pub type Verdict = right | wrong | silent

// A price stays right at the factor that the clause was completed with, whatever today's is.
pub fn Clause.verdict(self, name: Name, final: FinalPrice) -> Verdict {
  key = key_of(name.text)
  own = @quotes.filter(quote => quote.shipment is none or quote.shipment == key)
  due = own.filter_map(quote => final.price_at(try quote.per_tonne)) + [final.price]
  if own.any(quote => quote.per_tonne is none and due.has(quote.price)) { return :right }

  written = own.filter(quote => quote.per_tonne is not none)
  if written.is_empty() { return :silent }
  if written.all(quote => due.has(quote.price)) { :right } else { :wrong }
}
