// Writes into a sheet. It changes only the places that the sheet's reader marked, and copies every
// other byte.
import ./amounts { Quantity, Tonnes }
import ./clauses
import ./factors { Bushels }
import ./gaps { Gap }
import ./layout { Field, Label, Span }
import ./pricing
import ./problem { Problem }
import ./sheets { Section, Sheet }
import ./shipments { Entry, Shipment, Terms }

data Edit { span: Span, text: Text }

// Where the text goes on after the last of these edits.
spec fn resumes_at(edits: [Edit]) -> Int { edits.last()?.span.end else 0 }

spec fn between(text: [u8], start: Int, end: Int) -> [u8] {
  if 0 <= start <= end <= text.size { text[start..end] } else { [] }
}

// The text as far as the last edit, with each edit's words in place of its span.
spec fn edited(text: [u8], edits: [Edit]) -> [u8] {
  last = edits.last() else return []
  earlier = edits[..edits.size - 1]
  edited(text, earlier) + between(text, resumes_at(earlier), last.span.start) + last.text.bytes
}

spec fn is_apart(a: Span, b: Span) -> Bool { a.end <= b.start or b.end <= a.start }

// Whether a stretch of the text is clear of every edit, so that none is even inserted inside it.
spec fn is_untouched(clause: Span, edits: [Edit]) -> Bool {
  clause.start < clause.end and every change in edits { is_apart(change.span, clause) }
}

// Copying part of the text onto the end of `out` brings every stretch of that part with it.
proof fn keeps_stretches(out: [u8], text: [u8], start: Int, end: Int, more: [u8]) {
  require 0 <= start <= end <= text.size
  claim every clause: Span {
    if start <= clause.start and clause.end <= end {
      (out + text[start..end] + more).contains(text[clause.start..clause.end])
    }
  } by {
    if start <= clause.start and clause.end <= end {
      prove appears_at(
        out + text[start..end] + more,
        text[clause.start..clause.end],
        out.size + clause.start - start,
      )
    }
  }
}

fn apply(text: Str, edits: [Edit]) -> Text {
  claim result.bytes == edited(text, edits) + between(text, resumes_at(edits), text.size)
  claim every change in edits { result.contains(change.text) }
  claim every clause: Span {
    if clause.end <= text.size and is_untouched(clause, edits) {
      result.bytes.contains(text.bytes[clause.start..clause.end])
    }
  }

  var out = "", copied: Size = 0
  for at, change in edits {
    // So far, `out` is the text up to `copied`, with the earlier edits made.
    invariant copied == resumes_at(edits[..at]) and out.bytes == edited(text, edits[..at])
    invariant every i in 0..at { out.contains(edits[i].text) }
    invariant every clause: Span {
      if clause.start < copied and clause.end <= text.size and is_untouched(clause, edits) {
        out.bytes.contains(text.bytes[clause.start..clause.end])
      }
    }

    spec before = out
    out.add(text[copied..change.span.start])
    out.add(change.text)
    proof keeps_stretches(before, text, copied, change.span.start, change.text)
    copied = change.span.end
  }

  rest = text[copied..]
  proof keeps_stretches(out, text, copied, text.size, "")
  out + rest
}

// Whether it's the value of a shipment's open tonnage or average price.
spec fn is_figure_of(section: Section, span: Span) -> Bool {
  section.open?.span == span or section.average?.span == span
}

// Whether it's a point where a shipment's new lines go.
spec fn is_gap_in(section: Section, span: Span) -> Bool {
  span.start == span.end
    and (span.start == section.gaps.entries.at or span.start == section.gaps.figures.at)
}

spec fn is_new_line(change: Edit) -> Bool {
  change.text.starts_with("\n") or change.text.starts_with("\r\n")
}

// The only places where a sheet may change. Provisional wording is one when all under it is
// settled, and a shipment that's priced flat has none.
spec fn may_change(sheet: Sheet, now: [Shipment], span: Span) -> Bool {
  (sheet.wording == span and is_all_fixed(now)) or any i, section in sheet.sections {
    now.get(i) is some(shipment)
      and not shipment.terms.is_flat
      and (is_figure_of(section, span)
        or is_gap_in(section, span)
        or (section.wording == span and shipment.is_settled()))
  }
}

fn set_value(sheet: Sheet, field: Field, value: Str) -> Edit {
  gap = if sheet.text[field.span.start - 1] == ':' and field.value.is_empty() { " " } else { "" }
  Edit { span: field.span, text: "{gap}{value}" }
}

// A gap is at the end of a line, short of its line ending, which the last line may lack.
fn add_line(sheet: Sheet, gap: Gap, label: Label, value: Str) -> Edit {
  line_ending = if sheet.text.contains("\r\n") { "\r\n" } else { "\n" }
  Edit {
    span: Span { start: gap.at, end: gap.at },
    text: "{line_ending}{gap.indent}{label.text}: {value}",
  }
}

// The lines for a weight that the sheet doesn't have yet, its releases, and a new odd balance.
fn loading_lines(sheet: Sheet, section: Section, shipment: Shipment) -> List<Edit> {
  claim every change in result { is_gap_in(section, change.span) and is_new_line(change) }

  gap = section.gaps.figures
  var added = List<Edit>()
  if section.shipment.loaded is none and shipment.loaded is some(weight) {
    added.push(add_line(sheet, gap, :loaded, amounts.show_tonnes(weight)))
    for release in shipment.releases {
      added.push(add_line(sheet, gap, :released, sheets.show_release(release)))
    }
  }

  if shipment.odd != section.shipment.odd {
    added.push(add_line(sheet, gap, :odd, amounts.show_tonnes(shipment.odd)))
  }

  added
}

fn figure_edits(sheet: Sheet, section: Section, shipment: Shipment) -> List<Edit> {
  // It rewrites the two figures, and otherwise only adds whole lines.
  claim if succeeds {
    every change in result {
      is_figure_of(section, change.span)
        or (is_gap_in(section, change.span) and is_new_line(change))
    }
  }

  claim if succeeds and shipment.terms.is_flat { result.is_empty() }

  if shipment.terms.is_flat or (shipment.entries.is_empty() and shipment == section.shipment) {
    return []
  }

  var changed = List<Edit>(), added = List<Edit>()

  for entry in shipment.entries[section.shipment.entries.size..] {
    added.push(add_line(sheet, section.gaps.entries, :fixed, sheets.show_entry(entry)))
  }

  added.append(loading_lines(sheet, section, shipment))

  open_text = amounts.show_tonnes(shipment.open)
  if section.open is not some(field) {
    added.push(add_line(sheet, section.gaps.figures, :open, open_text))
  } else if sheets.is_unfilled(field) or shipment.open != section.shipment.open {
    changed.push(set_value(sheet, field, open_text))
  }

  average = pricing.average(shipment) else return changed + added
  average_text = amounts.show_cents(average)
  if section.average is not some(stated) {
    added.push(add_line(sheet, section.gaps.figures, :average, average_text))
  } else if sheets.is_unfilled(stated) or amounts.read_price(stated.value) != average {
    changed.push(set_value(sheet, stated, average_text))
  }

  changed + added
}

// Whether every shipment is settled, and not just because they're all priced flat.
spec fn is_all_fixed(covered: [Shipment]) -> Bool {
  (every shipment in covered { shipment.is_settled() })
    and any shipment in covered { not shipment.terms.is_flat }
}

// Whether the words give the final price of each of these shipments that isn't priced flat.
spec fn gives_prices(words: Text, covered: [Shipment], per_tonne: Bushels) -> Bool {
  every shipment in covered {
    shipment.terms.is_flat
      or (pricing.final_price(shipment, per_tonne) returns some(final)
        and words.contains("{final.price} USD/MT"))
  }
}

// Completes a clause that covers these shipments, if all of them are settled.
fn completion(wording: Span?, covered: [Shipment], per_tonne: Bushels) -> Edit? {
  claim if succeeds {
    (result is not none) == (wording is not none and is_all_fixed(covered))
  }

  claim if succeeds and result is some(done) {
    wording == done.span and gives_prices(done.text, covered, per_tonne)
  }

  span = try wording
  if covered.all(shipment => shipment.terms.is_flat) { return none }
  var prices = ""
  for shipment in covered {
    if shipment.terms.is_flat { continue }
    final = try pricing.final_price(shipment, per_tonne)
    if not prices.is_empty() { prices.add(" and ") }
    prices.add(clauses.write_wording(shipment.terms, final, is_named: covered.size > 1))
  }

  Edit { span, text: prices }
}

// Whether a clause's wording is replaced with its prices, if it has any and all under it is
// settled.
spec fn is_completed(
  edits: [Edit],
  wording: Span?,
  covered: [Shipment],
  per_tonne: Bushels,
) -> Bool {
  if wording is some(span) and is_all_fixed(covered) {
    any change in edits {
      change.span == span and gives_prices(change.text, covered, per_tonne)
    }
  } else {
    true
  }
}

// Returns the edits in the order of the text. Those that begin at one place keep their own order.
fn edits_for(sheet: Sheet, now: [Shipment], per_tonne: Bushels) -> List<Edit> {
  require now.size == sheet.sections.size

  claim if succeeds {
    every change in result { may_change(sheet, now, change.span) }
  }

  // No words are slipped into a line: what's inserted is a line of its own, or an empty figure.
  claim if succeeds {
    every change in result {
      change.span.start < change.span.end
        or is_new_line(change)
        or any section in sheet.sections { is_figure_of(section, change.span) }
    }
  }

  // No clause is left provisional when all under it is settled.
  claim if succeeds { is_completed(result, sheet.wording, now, per_tonne) }
  claim if succeeds {
    every i, section in sheet.sections {
      is_completed(result, section.wording, now[i..i + 1], per_tonne)
    }
  }

  var edits = List<Edit>()
  for at, section in sheet.sections {
    // So far, no edit strays into negotiated wording.
    invariant every change in edits { may_change(sheet, now, change.span) }
    invariant every i in 0..at {
      is_completed(edits, sheet.sections[i].wording, now[i..i + 1], per_tonne)
    }

    edits.append(figure_edits(sheet, section, now[at]))
    if completion(section.wording, now[at..at + 1], per_tonne) is some(done) { edits.push(done) }
  }

  if completion(sheet.wording, now, per_tonne) is some(done) { edits.push(done) }
  edits.sorted_by(change => change.span.start)
}

// Returns the sheet's new text. `now` has each of its shipments, in order, with any new entries.
pub fn fill(sheet: Sheet, now: [Shipment], per_tonne: Bushels) -> Text {
  require now.size == sheet.sections.size
  claim if succeeds {
    result == apply(sheet.text, edits_for(sheet, now, per_tonne))
  }

  // Negotiated clauses stay as written: any stretch that's clear of those places is there unbroken.
  claim if succeeds {
    every clause: Span {
      if clause.start < clause.end <= sheet.text.size
          and every span: Span { not may_change(sheet, now, span) or is_apart(span, clause) } {
        result.bytes.contains(sheet.text.bytes[clause.start..clause.end])
      }
    }
  }

  // The buyer can read the final price of each shipment whose clause is due to be completed.
  claim if succeeds and sheet.wording is not none and is_all_fixed(now) {
    gives_prices(result, now, per_tonne)
  }

  claim if succeeds {
    every i, section in sheet.sections {
      if section.wording is not none and now[i].is_settled() {
        gives_prices(result, now[i..i + 1], per_tonne)
      }
    }
  }

  // This one holds because it's checked on every call.
  claim if succeeds { reads_as(result, now) }

  text = apply(sheet.text, edits_for(sheet, now, per_tonne))
  if reads_as(text, now) { return text }

  // Releases go by the order of the lines, and a pending line may have had to go above the others.
  for at, shipment in now {
    if not shipment.releases.is_empty()
        and shipment.entries != sheet.sections[at].shipment.entries {
      fail Problem {
        message: "{shipment.terms.place.title()} has pending lines; run once without its weight first",
      }
    }
  }

  panic("a filled sheet reads back as what was written")
}

// A new fixing may have had to go above the earlier ones, so their order doesn't count.
fn in_any_order(shipment: Shipment) -> (Terms, Quantity?, Tonnes, List<Entry>, List<Entry>) {
  entries = shipment.entries.sorted_by(entry => entry.id)
  releases = shipment.releases.sorted_by(release => release.id)
  (shipment.terms, shipment.loaded, shipment.odd, entries, releases)
}

fn reads_as(text: Str, expected: [Shipment]) -> Bool {
  sheet = sheets.read(text) catch _ { return false }
  sheet.sections.map(section => in_any_order(section.shipment)) == expected.map(in_any_order)
}
