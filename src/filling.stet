// Writes into a sheet. It changes only the places that the sheet's reader marked, and copies every
// other byte.
import ./amounts { Premium }
import ./dates
import ./factors { Bushels }
import ./layout { Field, Label, Span }
import ./pricing { FinalPrice }
import ./sheets { Section, Sheet }
import ./shipments { Shipment }

data Edit { span: Span, text: Text }

// Edits that begin at the same place are made in the order given.
fn apply(text: Str, edits: [Edit]) -> Text {
  var out = "", copied: Size = 0
  for change in edits.sorted_by(change => change.span.start) {
    out.add(text[copied..change.span.start])
    out.add(change.text)
    copied = change.span.end
  }

  out + text[copied..]
}

fn set_value(sheet: Sheet, field: Field, value: Str) -> Edit {
  gap = if sheet.text[field.span.start - 1] == ':' and field.value.is_empty() { " " } else { "" }
  Edit { span: field.span, text: "{gap}{value}" }
}

// `after` is the end of a line, short of its line ending, which the last line may lack.
fn add_line(sheet: Sheet, after: Size, indent: Str, label: Label, value: Str) -> Edit {
  line_ending = if sheet.text.contains("\r\n") { "\r\n" } else { "\n" }
  Edit {
    span: Span { start: after, end: after },
    text: "{line_ending}{indent}{label.text}: {value}",
  }
}

fn figure_edits(sheet: Sheet, section: Section, shipment: Shipment) -> List<Edit> {
  average = pricing.average(shipment) else return []
  var changed = List<Edit>(), added = List<Edit>()

  after = section.last_entry?.clause_end else section.end
  indent = section.last_entry?.indent else section.indent
  for entry in shipment.entries[section.shipment.entries.size..] {
    added.push(add_line(sheet, after, indent, :fixed, sheets.show_entry(entry)))
  }

  open_text = amounts.show_tonnes(shipment.open)
  if section.open is not some(field) {
    added.push(add_line(sheet, section.end, section.indent, :open, open_text))
  } else if sheets.is_unfilled(field) or shipment.open != section.shipment.open {
    changed.push(set_value(sheet, field, open_text))
  }

  average_text = amounts.show_cents(average)
  if section.average is not some(stated) {
    added.push(add_line(sheet, section.end, section.indent, :average, average_text))
  } else if sheets.is_unfilled(stated) or amounts.read_price(stated.value) != average {
    changed.push(set_value(sheet, stated, average_text))
  }

  changed + added
}

fn show_premium(premium: Premium) -> Text {
  match premium {
    :per_bushel(cents) =>
      "{if cents < 0 { "less" } else { "plus" }} {amounts.show_cents(cents.abs())}"
    :per_tonne(dollars) =>
      "{if dollars < 0 { "less" } else { "plus" }} {amounts.show_dollars(dollars.abs())}"
  }
}

fn final_wording(shipment: Shipment, final: FinalPrice, is_named: Bool) -> Text {
  claim result.starts_with("{final.price} USD/MT")

  subject = if is_named { " for shipment {shipment.terms.name.text}" } else { "" }
  month = dates.show_month(shipment.terms.month)
  factor = final.per_tonne.text().without_trailing_zeros()
  "{amounts.show_dollars(final.price)}{subject} ({month} fixed at "
    + "{amounts.show_cents(final.average)} {show_premium(final.premium)}, at {factor} bu/MT)"
}

// Whether a sheet's text has the wording that completes this shipment's price.
pub fn states(text: Str, shipment: Shipment, final: FinalPrice) -> Bool {
  [false, true].any(is_named => text.contains(final_wording(shipment, final, is_named)))
}

spec fn is_all_fixed(covered: [Shipment]) -> Bool {
  every shipment in covered { shipment.open == 0 }
}

// Whether the words give each of these shipments' final prices.
spec fn gives_prices(words: Text, covered: [Shipment], per_tonne: Bushels) -> Bool {
  every shipment in covered {
    pricing.final_price(shipment, per_tonne) returns some(final)
      and words.contains("{final.price} USD/MT")
  }
}

// Completes a clause that covers these shipments, if none of them has anything open.
fn completion(wording: Span?, covered: [Shipment], per_tonne: Bushels) -> Edit? {
  claim if succeeds {
    (result is not none) == (wording is not none and is_all_fixed(covered))
  }

  claim if succeeds and result is some(done) {
    wording == done.span and gives_prices(done.text, covered, per_tonne)
  }

  span = try wording
  var prices = ""
  for at, shipment in covered {
    invariant is_all_fixed(covered[..at]) and gives_prices(prices, covered[..at], per_tonne)

    final = try pricing.final_price(shipment, per_tonne)
    if at > 0 { prices.add(" and ") }
    prices.add(final_wording(shipment, final, is_named: covered.size > 1))
  }

  Edit { span, text: prices }
}

// Whether a clause's wording is replaced with its prices, if it has any and nothing under it is
// open.
spec fn is_completed(
  edits: [Edit],
  wording: Span?,
  covered: [Shipment],
  per_tonne: Bushels,
) -> Bool {
  if wording is some(span) and is_all_fixed(covered) {
    any change in edits {
      change.span == span and gives_prices(change.text, covered, per_tonne)
    }
  } else {
    true
  }
}

fn edits_for(sheet: Sheet, now: [Shipment], per_tonne: Bushels) -> List<Edit> {
  require now.size == sheet.sections.size

  // No clause is left provisional when nothing under it is open.
  claim if succeeds { is_completed(result, sheet.wording, now, per_tonne) }
  claim if succeeds {
    every i, section in sheet.sections {
      is_completed(result, section.wording, now[i..i + 1], per_tonne)
    }
  }

  var edits = List<Edit>()
  for at, section in sheet.sections {
    invariant every i in 0..at {
      is_completed(edits, sheet.sections[i].wording, now[i..i + 1], per_tonne)
    }

    edits.append(figure_edits(sheet, section, now[at]))
    if completion(section.wording, now[at..at + 1], per_tonne) is some(done) { edits.push(done) }
  }

  if completion(sheet.wording, now, per_tonne) is some(done) { edits.push(done) }
  edits
}

// Returns the sheet's new text. `now` has each of its shipments, in order, with any new entries.
pub fn fill(sheet: Sheet, now: [Shipment], per_tonne: Bushels) -> Text {
  require now.size == sheet.sections.size
  claim if succeeds {
    result == apply(sheet.text, edits_for(sheet, now, per_tonne))
  }

  text = apply(sheet.text, edits_for(sheet, now, per_tonne))
  if not reads_as(text, now) { panic("a filled sheet reads back as what was written") }
  text
}

fn reads_as(text: Str, expected: [Shipment]) -> Bool {
  sheet = sheets.read(text) catch _ { return false }
  sheet.sections.map(section => section.shipment) == expected
}
