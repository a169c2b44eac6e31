// Dates and market months, as the desk writes them. A form such as 03/04/27 is refused, since it
// means different days to different people.
import time { Date, YearMonth }
import ./problem { expected }

const month_names: List<Text> = [
  "January", "February", "March", "April", "May", "June",
  "July", "August", "September", "October", "November", "December",
]

fn month_number(word: Str) -> Int? {
  position = try month_names.find_where(
    name => word.equals_no_case_ascii(name) or word.equals_no_case_ascii(name.first_bytes(3))
  )
  position + 1
}

fn date_in_words(day: Str, month: Str, year: Str) -> Date? {
  if day.size > 2 or year.size != 4 { return none }
  Date.of(try year.parse_digits(10), try month_number(month), try day.parse_digits(10))
}

pub fn read_date(text: Str) -> Date {
  date = match text.words().list() {
    [day, month, year] => date_in_words(day, month, year)
    else => Date.parse(text)
  }

  date else fail expected("a date such as 2027-02-25 or 25 Feb 2027", text)
}

pub fn read_month(text: Str) -> YearMonth {
  month = match text.words().list() {
    [name, year] => date_in_words("1", name, year).map(date => date.year_month())
    else => YearMonth.parse(text)
  }

  month else fail expected("a market month such as March 2027 or 2027-03", text)
}

pub fn show_month(month: YearMonth) -> Text {
  "{month_names[month.month - 1]} {month.year.zero_pad(4)}"
}
