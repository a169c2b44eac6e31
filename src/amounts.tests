import ./problem { Problem }

test "tonnes are read with or without commas, spaces and capitals" {
  expect read_tonnes(each("5,000 MT", "5000mt", "5000.000  Mt")) == 5000
  expect read_tonnes("1,234,567.891 MT") == 1_234_567.891
}

test "a tonnage that could be misread is refused" {
  number = each("5,00", "0,500", "5000,000", "1.000,5", "1.0005", "-1", "5 000", "", "5.", ".5")
  expect read_tonnes("{number} MT") fails Problem { .. }
}

test "a tonnage has to be in tonnes, and within the limit" {
  text = each("5000", "5000 bu", "5e3 MT", "5000 MT +/- 10%", "1,000,000,000.001 MT")
  expect read_tonnes(text) fails Problem { .. }
}

test "a price may be in cents or dollars, but has to say which" {
  expect read_price(each("1025.25 c/bu", "1,025.25c/bu", "10.2525 USD/bu")) == 1025.25
  expect read_price(each("1025.25", "0 c/bu", "-3 c/bu", "376 USD/MT")) fails Problem { .. }
}

test "a premium may be negative, and per bushel or per tonne" {
  expect read_premium(each("+85 c/bu", "85 c/bu", "0.85 USD/bu")) == :per_bushel(85)
  expect read_premium("-12.5 c/bu") == :per_bushel(-12.5)
  expect read_premium("+31.25 USD/MT") == :per_tonne(31.25)
  expect read_premium(
    each("85", "+-85 c/bu", "85 c/bu under", "31 EUR/MT", "85 c/MT")
  ) fails Problem { .. }
}

test "what's written reads back the same" (tonnes: Tonnes, price: MarketPrice) {
  expect read_tonnes(show_tonnes(tonnes)) == tonnes
  expect read_price(show_cents(price)) == price
}

test "a shipment's quantity is at least a kilogram" {
  expect read_quantity("0.001 MT") == 0.001
  expect read_quantity("0 MT") fails Problem { .. }
}

test "a quantity may have a tolerance, with any wording after it" {
  expect read_sold_quantity("60,000 MT") == (60_000, none)
  wording = each("", ".", " at buyer's option", ", or 5% in winter, 2,000 MT at most")
  expect read_sold_quantity("60,000 MT, 10% more or less{wording}") == (60_000, 10)
  expect read_sold_quantity("5000mt,99.99 %  More or\u{a0}Less") == (5000, 99.99)
  expect read_sold_quantity("5,000 MT, 0% more or less") == (5000, 0)
}

test "a tolerance that's out of range or worded another way is refused" {
  tolerance = each(
    ", 100% more or less",
    ", 2.125% more or less",
    ", -0% more or less",
    ", 2,5% more or less",
    ", % more or less",
    " 10% more or less",
    ", 10% more",
    ", 10 more or less",
  )
  expect read_sold_quantity("60,000 MT{tolerance}") fails _
}
