import ./problem { Problem }

test "a date is read in figures or in words" {
  expect "{read_date(each("2027-02-05", "5 Feb 2027", "05  FEBRUARY 2027"))}" == "2027-02-05"
}

test "a date that's ambiguous or impossible is refused" {
  text = each("03/04/2027", "5 Feb 27", "29 Feb 2027", "2027-13-01", "5 Fe 2027", "")
  expect read_date(text) fails Problem { .. }
}

test "a market month needs its year" {
  expect show_month(read_month(each("2027-03", "mar 2027", "March 2027"))) == "March 2027"
  expect read_month(each("March", "Mar 27", "2027-03-01", "")) fails Problem { .. }
}

test "a month reads back the same" (month: YearMonth) {
  expect read_month(show_month(month)) == month
}
