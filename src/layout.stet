// Finds the labelled lines among a sheet's free wording, and where each one is.
import unicode
import ./problem { Problem }

pub table Label | text: Str {
  contract      | "Contract"
  buyer         | "Buyer"
  shipment      | "Shipment"
  quantity      | "Quantity"
  month         | "Market month"
  premium       | "Premium"
  deadline      | "Fix by"
  price         | "Price"
  open          | "Open tonnage"
  average       | "Average price"
  fixed         | "Fixed"
}

// A range of the sheet's bytes.
pub data Span { start: Size, end: Size }

// A labelled line. Its clause goes on to `clause_end`, over the lines that are indented under it.
pub data Field { label: Label, line: Int, indent: Text, value: Text, span: Span, clause_end: Size }

// A shipment's lines, from its heading to the next blank line or heading.
pub data Block { heading: Field, fields: List<Field>, end: Size }

pub data Layout { blocks: List<Block> = [], outside: List<Field> = [] }

pub fn Field.problem(self, message: Str) -> Problem { Problem { message }.at_line(@line) }

fn indent_of(line: Str) -> Str { line[..line.size - line.trim_start().size] }

fn plain_words(text: Str) -> Text { unicode.trim(text).words().list().join(" ").lower_ascii() }

// `line` has no line ending, and begins at the byte `start` of the sheet.
fn field_on(line: Str, number: Int, start: Size) -> Field? {
  (before, some(after)) = line.cut(':') else return none
  words = plain_words(before)
  position = try Label.all.find_where(label => label.text.equals_no_case_ascii(words))
  value = after.trim()
  end = start + line.size
  value_start = end - after.trim_start().size
  Field {
    label: Label.all[position],
    line: number,
    indent: indent_of(line),
    value,
    span: Span { start: value_start, end: value_start + value.size },
    clause_end: end,
  }
}

pub fn scan(text: Str) -> Layout {
  body = text.trim_prefix("\u{feff}")
  var layout = Layout {}
  var next_start = text.size - body.size
  var is_in_block = false
  var is_in_clause = false
  for index, raw in body.split('\n').list() {
    line = raw.trim_suffix("\r")
    start = next_start
    end = start + line.size
    next_start += raw.size + 1
    if unicode.trim(line).is_empty() {
      (is_in_block, is_in_clause) = (false, false)
      continue
    }

    found = field_on(line, index + 1, start)
    if found is some(heading) and heading.label == :shipment {
      layout.blocks.push(Block { heading, fields: [], end })
      (is_in_block, is_in_clause) = (true, false)
      continue
    }

    if is_in_block { layout.blocks[layout.blocks.size - 1].end = end }
    edit fields = if is_in_block {
      layout.blocks[layout.blocks.size - 1].fields
    } else {
      layout.outside
    }

    if found is some(field) {
      fields.push(field)
      is_in_clause = true
    } else if is_in_clause and indent_of(line).size > fields[fields.size - 1].indent.size {
      fields[fields.size - 1].clause_end = end
    } else {
      is_in_clause = false
    }
  }

  layout
}

// Finds the provisional wording, brackets included, in the price clauses among these fields.
pub fn provisional_wording(text: Str, fields: [Field]) -> Span? {
  var found: Span? = none
  for field in fields {
    if field.label != :price { continue }
    for start in field.span.start..field.clause_end {
      if text[start] != '[' { continue }
      (inside, after) = text[start + 1..field.clause_end].cut(']')
      if not plain_words(inside).starts_with("to be fixed") { continue }
      if after is none or inside.has('[') {
        fail field.problem(
          "the provisional wording needs one closing ], with any further lines indented"
        )
      }

      if found is not none { fail field.problem("the provisional wording is there twice") }
      found = Span { start, end: start + inside.size + 2 }
    }
  }

  found
}
