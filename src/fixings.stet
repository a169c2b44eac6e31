// A fixing, and the file that lists the day's.
import time { Date, YearMonth }
import unicode
import ./amounts { MarketPrice, Tonnes }
import ./dates
import ./factors { Factors }
import ./names { Name }
import ./places { Place }
import ./problem { Problem, expected }
import ./rows { Row }

pub data Fixing {
  id: Text,
  date: Date,
  buyer: Name,
  month: YearMonth,
  quantity: Text,  // as it was given, such as "20 lots"
  tonnes: Tonnes,
  price: MarketPrice,
  target: Place? = none,  // the cargo it names, which the register doesn't keep
}

// An id is put in capitals, so that retyping one can't make it look new.
pub fn read_id(text: Str) -> Text {
  if text.is_empty() or not text.bytes.all(b => b.is_letter() or b.is_digit() or "-_./#".has(b)) {
    fail expected("a fixing's id, made of letters, digits and - _ . / #", text)
  }

  text.upper_ascii()
}

pub fn from_row(row: Row, tonnes: Tonnes) -> Fixing {
  claim if succeeds {
    result.tonnes == tonnes and result.id == row.cell("id").upper_ascii()
  }

  Fixing {
    id: read_id(row.cell("id")),
    date: dates.read_date(row.cell("date")),
    buyer: names.read(row.cell("buyer"), "a buyer's name"),
    month: dates.read_month(row.cell("month")),
    quantity: row.cell("quantity"),
    tonnes,
    price: amounts.read_price(row.cell("price")),
  }
}

fn read_target(row: Row) -> Place? {
  claim if succeeds { is_target_of(result, row) }

  (contract, shipment) = (row.optional_cell("for contract"), row.optional_cell("for shipment"))
  if contract.is_empty() and shipment.is_empty() { return none }
  if contract.is_empty() or shipment.is_empty() {
    fail Problem { message: "fill in both \"for contract\" and \"for shipment\", or neither" }
  }

  places.read(contract, shipment)
}

// Other columns are ignored, so one that was meant to name the cargo would send its fixings to
// another.
fn check_headings(headings: [Text]) {
  if headings.has("for shipment") { return }
  for heading in headings {
    letters = unicode.split_where(heading, c => not unicode.is_letter(c)).join("")
    if letters == "shipment" or letters == "forshipment" {
      fail Problem {
        message: "the column \"{heading}\" would be ignored; to name a cargo, use the headings "
          + "\"for contract\" and \"for shipment\"",
      }
    }
  }
}

// Returns the fixings oldest first, and those of one day in the file's order.
pub fn read(text: Str, factors: Factors) -> List<Fixing> {
  claim if succeeds {
    last rows.read(text, _) returned listed and last from_rows(listed, factors) returned result
  }

  listed = rows.read(text, ["id", "date", "buyer", "month", "quantity", "price"])
  check_headings(rows.headings(text))
  from_rows(listed, factors)
}

// Whether the target is the shipment that the row names, or none if both its cells are blank.
spec fn is_target_of(target: Place?, row: Row) -> Bool {
  (contract, shipment) = (row.optional_cell("for contract"), row.optional_cell("for shipment"))
  if target is some(named) {
    names.read(contract, "a contract") returns named.contract
      and names.read(shipment, "a shipment") returns named.shipment
  } else {
    contract.is_empty() and shipment.is_empty()
  }
}

spec fn is_from(fixing: Fixing, row: Row, factors: Factors) -> Bool {
  factors.to_tonnes(row.cell("quantity")) returns tonnes
    and fixing.tonnes == tonnes
    and fixing.id == row.cell("id").upper_ascii()
    and is_target_of(fixing.target, row)
}

fn from_rows(listed: [Row], factors: Factors) -> List<Fixing> {
  // Each row gives one fixing, whose tonnes are the row's quantity as the factors convert it, and
  // which names just the shipment that the row does.
  claim if succeeds {
    result.size == listed.size and result.all_distinct(fixing => fixing.id)
  }

  claim if succeeds {
    every row in listed {
      any fixing in result { is_from(fixing, row, factors) }
    }
  }

  var fixings = List<Fixing>(), ids = Set<Text>()
  for at, row in listed {
    invariant fixings.size == at and fixings.all_distinct(fixing => fixing.id)
    invariant every fixing in fixings { ids.has(fixing.id) }
    invariant every i in 0..at { is_from(fixings[i], listed[i], factors) }

    fixing = {
      trade = from_row(row, factors.to_tonnes(row.cell("quantity")))
      Fixing { ..trade, target: read_target(row) }
    } catch e {
      fail e.at_line(row.line)
    }

    if not ids.add(fixing.id) {
      fail Problem { message: "{fixing.id} is listed twice" }.at_line(row.line)
    }

    fixings.push(fixing)
  }

  fixings.sorted_by(fixing => fixing.date)
}

// Whether two rows describe one trade. The tonnes may differ if a factor was changed in between.
pub fn Fixing.is_same_trade(self, other: Fixing) -> Bool {
  (@id, @date, @month, @price) == (other.id, other.date, other.month, other.price)
    and @buyer.key == other.buyer.key
    and (@tonnes == other.tonnes or @quantity.equals_no_case_ascii(other.quantity))
}
