// Finds the labelled lines among a sheet's free wording, and where each one is.
import unicode
import ./amounts
import ./problem { Problem }

pub table Label | text: Str {
  contract      | "Contract"
  buyer         | "Buyer"
  shipment      | "Shipment"
  quantity      | "Quantity"
  month         | "Market month"
  premium       | "Premium"
  deadline      | "Fix by"
  price         | "Price"
  open          | "Open tonnage"
  average       | "Average price"
  fixed         | "Fixed"
  loaded        | "Loaded weight"
  released      | "Released fixing"
  odd           | "Odd balance"
}

// A range of the sheet's bytes.
pub data Span { start: Size, end: Size } where start <= end

// A labelled line. Its clause goes on to `clause_end`, over the lines that are indented under it.
// It's nested if it's indented under some line other than a contract's or a shipment's heading.
pub data Field {
  label: Label,
  line: Int,
  indent: Text,
  is_nested: Bool,
  value: Text,
  span: Span,
  further_lines: List<Text> = [],
  clause_end: Size,
}

// The point just above a line, where the one before it ends, and how far in the line is.
pub data Break { at: Size, line: Int, depth: Size }

// A shipment's lines, from its heading to the next blank line or heading. An opening is a line
// that has no label and ends in a colon, so its clause goes on below.
pub data Block {
  heading: Field,
  fields: List<Field> = [],
  breaks: List<Break> = [],
  end: Size,
  ends_with_opening: Bool = false,
}

pub data Layout { blocks: List<Block> = [], outside: List<Field> = [] }

// Whether a line ends here, short of its line ending.
pub spec fn is_line_end(text: [u8], at: Int) -> Bool {
  at == text.size or (0 <= at < text.size and text[at] is '\r' | '\n')
}

// Whether a field's span has just its value, on one line, and its clause ends with a line.
pub spec fn Field.is_in(self, text: [u8]) -> Bool {
  @span.end <= text.size
    and text[@span.start..@span.end] == @value.bytes
    and is_line_end(text, @clause_end)
}

pub spec fn Block.is_in(self, text: [u8]) -> Bool {
  is_line_end(text, @end)
    and (every field in @fields { field.is_in(text) })
    and every each in @breaks { is_line_end(text, each.at) }
}

// Whether the span is one pair of square brackets, with none inside, that begins "to be fixed".
pub spec fn is_provisional(text: Str, span: Span) -> Bool {
  span.start + 2 <= span.end <= text.size
    and text[span.start] == '['
    and text[span.end - 1] == ']'
    and (every at in span.start + 1..span.end - 1 { text[at] is not '[' | ']' })
    and plain_words(text[span.start + 1..span.end - 1]).starts_with("to be fixed")
}

pub fn Field.problem(self, message: Str) -> Problem { Problem { message }.at_line(@line) }

// A nested "Price:" belongs to the clause above it, such as a washout.
fn Field.is_price_clause(self) -> Bool { @label == :price and not @is_nested }

fn indent_of(line: Str) -> Str { unicode.split_prefix_where(line, c => c.is_space()).0 }

fn plain_words(text: Str) -> Text { unicode.words(text).join(" ").lower_ascii() }

// Whether a line is a negotiated clause, though it begins with one of the labels.
fn is_wording(label: Label, value: Str) -> Bool {
  match label {
    // Provisional wording begins with a digit too, once the program has completed it with a price.
    :loaded => unicode.trim(value).get(0)?.is_digit() != true or value.words().get(1) == "USD/MT"
    :released => not is_tonnage(value.cut(';').1 else "")
    :odd => not is_tonnage(value)
    else => false
  }
}

fn is_tonnage(text: Str) -> Bool {
  _ = amounts.read_tonnes(text) catch _ { return false }
  true
}

// `line` has no line ending, and begins at the byte `start` of the sheet.
fn field_on(line: Str, number: Int, start: Size, is_nested: Bool) -> Field? {
  claim if result is some(field) {
    start <= field.span.start <= field.span.end <= start + line.size
      and line.bytes[field.span.start - start..field.span.end - start] == field.value.bytes
      and field.clause_end == start + line.size
  }

  (before, some(after)) = line.cut(':') else return none
  words = plain_words(before)
  position = try Label.all.find_where(label => label.text.equals_no_case_ascii(words))
  value = after.trim()
  if is_wording(Label.all[position], value) { return none }
  end = start + line.size
  value_start = end - after.trim_start().size
  Field {
    label: Label.all[position],
    line: number,
    indent: indent_of(line),
    is_nested,
    value,
    span: Span { start: value_start, end: value_start + value.size },
    clause_end: end,
  }
}

pub fn scan(text: Str) -> Layout {
  claim every block in result.blocks { block.is_in(text) }

  body = text.trim_prefix("\u{feff}")
  var layout = Layout {}
  var next_start = text.size - body.size
  var is_in_block = false
  var is_in_clause = false
  var margin = Int.max_value()  // the least indentation since the last heading
  for index in 0..body.count("\n") + 1 {
    invariant every block in layout.blocks { block.is_in(text) }

    start = next_start
    (raw, _) = text[start..].cut('\n')
    line = raw.trim_suffix("\r")
    end = start + line.size
    next_start += raw.size + 1
    prove is_line_end(text, end) and text.bytes[start..end] == line.bytes
    if unicode.trim(line).is_empty() {
      (is_in_block, is_in_clause) = (false, false)
      continue
    }

    depth = indent_of(line).size
    found = field_on(line, index + 1, start, is_nested: depth > margin)
    is_heading =
      found?.label == :shipment or (found?.label == :contract and layout.blocks.is_empty())
    margin = if is_heading { Int.max_value() } else { min(margin, depth) }
    if found is some(heading) and heading.label == :shipment {
      layout.blocks.push(Block { heading, end })
      (is_in_block, is_in_clause) = (true, false)
      continue
    }

    if is_in_block {
      edit block = layout.blocks[layout.blocks.size - 1]
      block.breaks.push(Break { at: block.end, line: index + 1, depth })
      block.end = end
      block.ends_with_opening = found is none and unicode.trim(line).ends_with(":")
    }

    edit fields = if is_in_block {
      layout.blocks[layout.blocks.size - 1].fields
    } else {
      layout.outside
    }

    if found is some(field) {
      fields.push(field)
      is_in_clause = true
    } else if is_in_clause and depth > fields[fields.size - 1].indent.size {
      fields[fields.size - 1].further_lines.push(line)
      fields[fields.size - 1].clause_end = end
    } else {
      is_in_clause = false
    }
  }

  layout
}

// Returns the price clauses that cover the whole contract. A "Price:" below the first shipment is
// one only if some shipment would otherwise have none. If not, it's a washout's or the like.
pub fn Layout.contract_prices(self) -> List<Field> {
  all = @outside.filter(field => field.is_price_clause())
  above = all.filter(field => @blocks.all(block => field.line < block.heading.line))
  is_needed = above.is_empty()
    and @blocks.any(block => not block.fields.any(field => field.is_price_clause()))
  if is_needed { all } else { above }
}

// Returns the words of each price clause among these fields, with one space between them.
pub fn price_clauses(fields: [Field]) -> List<Text> {
  fields
    .filter(field => field.is_price_clause())
    .map(field => unicode.words("{field.value} {field.further_lines.join(" ")}").join(" "))
}

// Whether the span is provisional wording in this field, and the field is a price clause.
spec fn is_price_wording(text: Str, field: Field, span: Span) -> Bool {
  field.label == :price
    and not field.is_nested
    and field.span.start <= span.start
    and span.end <= field.clause_end
    and is_provisional(text, span)
}

// Returns the provisional wording that begins at this byte of a price clause, if any does.
fn wording_at(text: Str, field: Field, start: Size) -> Span? {
  proved require field.is_price_clause() and field.span.start <= start
  claim if succeeds and result is some(span) { is_price_wording(text, field, span) }
  claim if succeeds {
    every span: Span {
      if span.start == start and is_price_wording(text, field, span) { result == span }
    }
  }

  if text[start] != '[' { return none }
  (inside, after) = text[start + 1..field.clause_end].cut(']')
  if not plain_words(inside).starts_with("to be fixed") { return none }
  if after is none or inside.has('[') {
    fail field.problem(
      "the provisional wording needs one closing ], with any further lines indented"
    )
  }

  Span { start, end: start + inside.size + 2 }
}

// Finds the provisional wording, brackets included, in the price clauses among these fields.
pub fn provisional_wording(text: Str, fields: [Field]) -> Span? {
  // Nothing else is taken for it, and none is missed.
  claim if succeeds and result is some(span) {
    any field in fields { is_price_wording(text, field, span) }
  }

  claim if succeeds {
    every field in fields {
      every span: Span {
        if is_price_wording(text, field, span) { result == span }
      }
    }
  }

  var found: Span? = none
  for done, field in fields {
    if not field.is_price_clause() { continue }
    for start in field.span.start..field.clause_end {
      invariant every i in 0..done {
        every span: Span {
          if is_price_wording(text, fields[i], span) { found == span }
        }
      }

      invariant every span: Span {
        if span.start < start and is_price_wording(text, field, span) { found == span }
      }

      wording = wording_at(text, field, start) else continue
      if found is not none { fail field.problem("the provisional wording is there twice") }
      found = wording
    }
  }

  found
}
