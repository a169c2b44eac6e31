// Recognizes a price that was agreed outright, such as "400.00 USD/MT flat".

const in_figures = ascii_set("0123456789.,")
const between_words = ascii_set(" ,(")

// The clause has one space between its words. The figure isn't read, since it's never used.
pub fn begins_flat(clause: Str) -> Bool {
  words = clause.lower_ascii()
  (before, some(after)) = words.cut_text("usd/mt") else return false
  figure = before.trim_end()
  rest = after.trim_chars(between_words).strip_prefix("flat") else return false
  figure.get(0)?.is_digit() == true
    and figure.bytes.all(b => in_figures.has(b))
    and rest.get(0)?.is_letter() != true
}

test "a flat price is a figure in USD/MT, and then the word" {
  expect begins_flat(
    each("400.00 USD/MT flat, FOB", "1,400usd/mt FLAT", "400.125 USD/MT, flat.", "4 USD/MT (flat)")
  )
  expect not begins_flat(
    each(
      "",
      "USD/MT flat",
      "400.00 USD/MT",
      "400.00 USD/MT flatbed",
      "400.00 USD/MT, with freight flat",
      "1000 c/bu flat",
      "1000 c/bu plus 5 USD/MT flat",
      "not 400.00 USD/MT flat",
    )
  )
}
