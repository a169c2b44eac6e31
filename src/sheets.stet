// Reads a contract sheet. Anything doubtful is refused, since a misread sheet gets the wrong price.
import ./amounts { Tonnes }
import ./clauses { Clause }
import ./dates
import ./fixings
import ./flat
import ./gaps { Gaps }
import ./layout { Block, Field, Label, Layout, Span, is_line_end, is_provisional }
import ./names { Name }
import ./places { Place }
import ./problem { Problem, expected }
import ./shipments { Entry, Shipment, Terms }

// A shipment, and the places in the sheet where its figures go. If it's priced flat, its `open` and
// `average` aren't read.
pub data Section {
  shipment: Shipment,
  open: Field?,
  average: Field?,
  price_clauses: List<Clause>,
  wording: Span?,
  gaps: Gaps,
}

// Whether a figure's place holds only a blank for the program to fill, or a number with its unit.
spec fn is_figure(text: Str, field: Field) -> Bool {
  field.is_in(text) and match field.label {
    :open => is_unfilled(field) or read_open_tonnage(field.value) succeeds
    :average => is_unfilled(field) or amounts.read_price(field.value) succeeds
    else => false
  }
}

// Whether each place that the program may write in is what it's taken for.
spec fn Section.is_in(self, text: Str) -> Bool {
  is_line_end(text, @gaps.entries.at)
    and is_line_end(text, @gaps.figures.at)
    and (if @open is some(field) { is_figure(text, field) } else { true })
    and (if @average is some(field) { is_figure(text, field) } else { true })
    and (if @wording is some(span) { is_provisional(text, span) } else { true })
}

// `price_clauses` and their provisional `wording` are those that cover the whole contract.
pub type Sheet {
  pub readonly text: Text,
  pub readonly contract: Name,
  pub readonly sections: List<Section>,
  pub readonly price_clauses: List<Clause>,
  pub readonly wording: Span?,
}
  claim every section in @sections { section.shipment.terms.place.contract == @contract }
  claim @sections.all_distinct(section => section.shipment.terms.place.shipment.key)
  claim every section in @sections { section.is_in(@text) and section.is_explained() }
  claim if @wording is some(span) { is_provisional(@text, span) }

fn optional(fields: [Field], label: Label) -> Field? {
  claim if succeeds and result is some(field) { field.label == label and fields.has(field) }

  match fields.filter(field => field.label == label) {
    [] => none
    [field] => field
    [_, second, ..] => fail second.problem("there's a second \"{label.text}:\" line")
  }
}

fn parse<T: Owned>(field: Field, read_value: fn(Str) -> T fails Problem) -> T {
  read_value(field.value) catch e { fail e.at_line(field.line) }
}

fn required_field(block: Block, label: Label) -> Field {
  optional(block.fields, label)
    else fail block.heading.problem("the shipment has no \"{label.text}:\" line")
}

fn required<T: Owned>(block: Block, label: Label, read_value: fn(Str) -> T fails Problem) -> T {
  parse(required_field(block, label), read_value)
}

pub fn show_entry(entry: Entry) -> Text {
  tonnes = amounts.show_tonnes(entry.tonnes)
  price = amounts.show_cents(entry.price)
  "{entry.id}; {entry.date}; {tonnes}; {dates.show_month(entry.month)}; {price}"
}

// The refusal for a shipment that doesn't have a line as the register does.
pub fn mismatch(place: Place, entry: Entry, trouble: Str) -> Problem {
  Problem { message: "{place.title()} should have \"Fixed: {show_entry(entry)}\", but {trouble}" }
}

fn read_entry(text: Str) -> Entry {
  [id, date, tonnes, month, price] = text.split(';').map(part => part.trim())
    else fail expected("id; date; tonnes; market month; price", text)
  Entry {
    id: fixings.read_id(id),
    date: dates.read_date(date),
    month: dates.read_month(month),
    tonnes: amounts.read_quantity(tonnes),
    price: amounts.read_price(price),
  }
}

// The name may be written into a price clause, where brackets could pass for provisional wording.
fn read_shipment_name(text: Str) -> Name {
  if text.has('[') { fail expected("a shipment's name without brackets", text) }
  names.read(text, "the shipment's name")
}

fn read_terms(block: Block, contract: Name, buyer: Name) -> Terms {
  claim if succeeds { result.place.contract == contract }

  name = parse(block.heading, read_shipment_name)
  (quantity, tolerance) = required(block, :quantity, amounts.read_sold_quantity)
  Terms {
    place: Place { contract, shipment: name },
    buyer,
    quantity,
    tolerance,
    month: required(block, :month, dates.read_month),
    premium: required(block, :premium, amounts.read_premium),
    deadline: required(block, :deadline, dates.read_date),
  }
}

fn read_weight(block: Block, terms: Terms) -> Tonnes? {
  claim if succeeds and result is some(weight) { not terms.is_flat and terms.allows(weight) }

  field = try optional(block.fields, :loaded)
  weight = parse(field, amounts.read_tonnes)
  if terms.objection_to(weight) is some(reason) { fail field.problem(reason) }
  weight
}

pub fn show_release(release: Entry) -> Text {
  "{release.id}; {amounts.show_tonnes(release.tonnes)}"
}

fn read_release(text: Str) -> (Text, Tonnes) {
  [id, tonnes] = text.split(';').map(part => part.trim()) else fail expected("id; tonnes", text)
  (fixings.read_id(id), amounts.read_tonnes(tonnes))
}

// The releases follow from the weight and the "Fixed:" lines, so their own lines have to agree.
fn check_releases(block: Block, shipment: Shipment) {
  fields = block.fields.filter(field => field.label == :released)
  stated = fields.map(field => parse(field, read_release))
  due = shipment.releases.map(release => (release.id, release.tonnes))
  if stated.sorted_by(release => release.0) == due.sorted_by(release => release.0) { return }

  field = fields.first() else required_field(block, :loaded)
  if due.is_empty() {
    fail field.problem("nothing is fixed beyond a loaded weight, so nothing can be released")
  }

  lines = shipment.releases.map(release => "\"Released fixing: {show_release(release)}\"")
  fail field.problem(
    "the \"Fixed:\" lines go beyond the loaded weight, and call for just {lines.join(" and ")}"
  )
}

// It isn't compared with a lot, since the factor may have changed since it was written.
fn read_odd_balance(edit shipment: Shipment, field: Field) {
  claim shipment.terms == (old shipment).terms

  stated = parse(field, amounts.read_tonnes)
  if shipment.loaded is none or shipment.fixed() == 0 {
    fail field.problem("an odd balance needs a loaded weight and a \"Fixed:\" line")
  }

  if stated != shipment.open {
    fail field.problem(
      "the odd balance is {field.value}, but the loaded weight less what's fixed is "
        + amounts.show_tonnes(shipment.open)
    )
  }

  shipment.close_odd_balance(stated)
}

fn read_shipment(block: Block, terms: Terms) -> Shipment {
  claim if succeeds { result.terms == terms }

  var shipment = Shipment(terms)
  loaded = read_weight(block, terms)

  // The lines may come to more than the quantity or the weight, until the excess is released.
  if loaded is not none { shipment.load(terms.heaviest()) }

  for field in block.fields {
    if field.label is :contract | :buyer {
      fail field.problem("\"{field.label.text}:\" belongs above the shipments")
    }

    if field.label != :fixed { continue }
    if terms.is_flat {
      fail field.problem("a shipment that's priced flat can't have a fixing")
    }

    entry = parse(field, read_entry)
    if shipment.misfit(entry) is some(misfit) { fail field.problem("{entry.id} {misfit.reason}") }
    shipment.add(entry)
  }

  if loaded is some(weight) { shipment.load(weight) }
  check_releases(block, shipment)
  if optional(block.fields, :odd) is some(field) { read_odd_balance(edit shipment, field) }
  shipment
}

// `prices` are the shipment's own, and have no provisional wording. They may have had some, as in
// "400 USD/MT flat for any excess, and otherwise [to be fixed]". Completing that isn't repricing.
fn is_priced_flat(block: Block, terms: Terms, prices: [Text]) -> Bool {
  if not prices.any(clause => flat.begins_flat(clause)) { return false }
  was_completed = prices.any(clause => clauses.has_wording(clause))
  not (was_completed and read_shipment(block, terms).open == 0)
}

fn is_none(value: Str) -> Bool { value.equals_no_case_ascii("none") }

// Whether the desk has left a figure for the program to fill in. An open tonnage of "none" isn't
// such a blank, since it says that everything is fixed.
pub fn is_unfilled(field: Field) -> Bool {
  field.further_lines.is_empty()
    and (field.value.bytes.all(b => b is '-' | '_' | '.' | ' ')
      or (field.label == :average and is_none(field.value)))
}

fn read_open_tonnage(text: Str) -> Tonnes {
  if is_none(text) { 0 } else { amounts.read_tonnes(text) }
}

spec fn is_wordless(value: Str) -> Bool {
  every byte in value.bytes { byte is '-' | '_' | '.' | ' ' }
}

// Whether the "Fixed:" lines account for all that the shipment's figures say has been fixed.
spec fn Section.is_explained(self) -> Bool {
  (if @open is some(field) {
    is_wordless(field.value)
      or (field.value.equals_no_case_ascii("none") and @shipment.open == 0)
      or (amounts.read_tonnes(field.value) returns stated and stated == @shipment.open)
  } else {
    true
  })
    and (if @average is some(field) and @shipment.entries.is_empty() {
      is_wordless(field.value) or field.value.equals_no_case_ascii("none")
    } else {
      true
    })
}

// A figure that's further in than the quantity may be a negotiated term, such as a floor.
fn check_figures_line_up(block: Block, quantity: Field) {
  for field in block.fields {
    if field.label is :open | :average | :loaded | :released | :odd
        and field.indent.size > quantity.indent.size {
      fail field.problem(
        "\"{field.label.text}:\" is indented further than \"Quantity:\", so it may be part of a "
          + "clause; line it up, or reword it"
      )
    }
  }
}

fn read_section(text: Str, block: Block, contract: Name, buyer: Name) -> Section {
  proved require block.is_in(text)
  claim if succeeds {
    result.shipment.terms.place.contract == contract
      and result.is_in(text)
      and result.is_explained()
  }

  terms = read_terms(block, contract, buyer)
  price_clauses = layout.price_clauses(block.fields)
  wording = layout.provisional_wording(text, block.fields)
  is_flat = wording is none and is_priced_flat(block, terms, price_clauses)
  shipment = read_shipment(block, Terms { ..terms, is_flat })
  quantity = required_field(block, :quantity)
  check_figures_line_up(block, quantity)

  // A lower figure may stand for a fixing that nobody wrote down, so it mustn't be overwritten.
  open = if is_flat { none } else { optional(block.fields, :open) }
  if open is some(field) and not is_unfilled(field) {
    if parse(field, read_open_tonnage) != shipment.open {
      fail field.problem(
        "the open tonnage is {field.value}, but the quantity less the \"Fixed:\" lines is "
          + amounts.show_tonnes(shipment.open)
      )
    }
  }

  // This value will be overwritten, so it has to be a price and nothing more.
  average = if is_flat { none } else { optional(block.fields, :average) }
  if average is some(field) and not is_unfilled(field) {
    _ = parse(field, amounts.read_price)
    if shipment.entries.is_empty() {
      fail field.problem("there's an average price, but no \"Fixed:\" line")
    }
  }

  Section {
    shipment,
    open,
    average,
    price_clauses: price_clauses.map(words => clauses.read(words, [terms.place.shipment])),
    wording,
    gaps: gaps.find(block, quantity, required_field(block, :deadline)),
  }
}

fn read_heading(fields: [Field], label: Label) -> Name {
  field = optional(fields, label) else fail Problem { message: "there's no \"{label.text}:\" line" }
  parse(field, value => names.read(value, "a name"))
}

fn can_read<T: Owned>(value: Str, read_value: fn(Str) -> T fails Problem) -> Bool {
  _ = read_value(value) catch _ { return false }
  true
}

// Whether a line makes sense only in a shipment. Free wording may have the same label, and a
// contract may state its whole quantity or one premium.
fn needs_shipment(field: Field) -> Bool {
  match field.label {
    :fixed | :open | :average => true
    :loaded | :odd => can_read(field.value, amounts.read_tonnes)
    :released => can_read(field.value, read_release)
    :month => can_read(field.value, dates.read_month)
    :deadline => can_read(field.value, dates.read_date)
    :contract | :buyer | :shipment | :quantity | :premium | :price => false
  }
}

// Whether a line has all of a fixing's details, whatever stands before them.
fn looks_like_entry(line: Str) -> Bool {
  parts = line.split(';').map(part => part.trim())
  for at in 4..parts.size {
    if can_read(parts[at - 3], dates.read_date)
        and can_read(parts[at - 2], amounts.read_quantity)
        and can_read(parts[at - 1], dates.read_month)
        and can_read(parts[at], amounts.read_price) {
      return true
    }
  }

  false
}

// A mistyped label mustn't let a shipment or a fixing pass for free wording.
fn check_nothing_is_missed(text: Str, found: Layout) {
  if found.outside.first_where(needs_shipment) is some(stray) {
    fail stray.problem("\"{stray.label.text}:\" belongs to a shipment, with no blank line above it")
  }

  entries = found.blocks.flat_map(block => block.fields.filter(field => field.label == :fixed))
  labelled = Set.of(entries.map(field => field.line))
  for index, line in text.lines() {
    if not labelled.has(index + 1) and looks_like_entry(line) {
      fail Problem { message: "this looks like a fixing, but isn't labelled \"Fixed:\"" }.at_line(
        index + 1
      )
    }
  }
}

pub fn read(text: Str) -> Sheet {
  claim if succeeds { result.text == text }

  found = layout.scan(text)
  Layout { blocks, outside } = found
  last = blocks.last() else fail Problem { message: "there's no \"Shipment:\" line" }
  check_nothing_is_missed(text, found)

  // Below the shipments, "Buyer:" is where the buyer signs.
  headings = outside.filter(field => field.line < last.heading.line)
  contract = read_heading(headings, :contract)
  buyer = read_heading(headings, :buyer)

  var sections = List<Section>(), seen = Set<Text>()
  for block in blocks {
    section = read_section(text, block, contract, buyer)
    if not seen.add(section.shipment.terms.place.shipment.key) {
      fail block.heading.problem("another shipment has the same name")
    }

    sections.push(section)
  }

  prices = found.contract_prices()
  covered = sections.map(section => section.shipment.terms.place.shipment)
  Sheet {
    text,
    contract,
    sections,
    price_clauses: layout.price_clauses(prices).map(words => clauses.read(words, covered)),
    wording: layout.provisional_wording(text, prices),
  }
}
