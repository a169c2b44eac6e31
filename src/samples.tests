// Values that several modules' tests share.
import time { Date, YearMonth }
import ./amounts { Tonnes }
import ./factors as conversion { Factors }
import ./fixings { Fixing }
import ./names { Name }

pub const factors_file = "unit,bushels\nMT,36.7437\nlot,5000\nlots,5000\n"
pub const fixings_header = "id,date,buyer,month,quantity,price\n"
pub const march = YearMonth { year: 2027, month: 3 }
pub const may = YearMonth { year: 2027, month: 5 }

pub fn factors() -> Factors { conversion.read(factors_file) }

pub fn name(text: Str) -> Name { names.read(text, "a name") }

pub fn january(day: Int) -> Date { Date.of(2027, 1, day) else panic("that's a day in January") }

pub fn fixing(id: Str, tonnes: Tonnes) -> Fixing {
  Fixing {
    id,
    date: january(7),
    buyer: name("Golden Mills"),
    month: march,
    quantity: "{tonnes} MT",
    tonnes,
    price: 1025.25,
  }
}
