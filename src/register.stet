// The register lists every recorded fixing, with a row for each part and one for any remainder.
// A part that has lost tonnes to a short loading has a second row, for those, and each loaded
// weight has a row too. The register outlasts the sheets, so all this is still known after a
// contract has been filed away.
import csv
import ./amounts { Tonnes }
import ./dates
import ./fixings { Fixing }
import ./loadings { Loading }
import ./names
import ./places { Place, PlaceKey }
import ./problem { Problem, expected }
import ./records { Line, Part, Record, has_distinct_ids }
import ./rows { Row }
import ./shipments { Entry }

// `unlisted` has the hand-written lines whose fixings have no record yet.
pub data Register {
  records: List<Record> = [],
  unlisted: List<Line> = [],
  weights: List<Loading> = [],
}

type Status = entered | pending | unassigned | unlisted | released

const weight_mark = "loaded weight"  // stands in the quantity's column, in a row with no id

const columns: [Str] = [
  "id", "date", "buyer", "month", "quantity", "price", "tonnes", "contract", "shipment", "part",
  "status",
]

// One row, in which `amount` is for the column "part". Each kind of row leaves some cells blank.
data Cells {
  id: Text = "",
  date: Text = "",
  buyer: Text = "",
  month: Text = "",
  quantity: Text = "",
  price: Text = "",
  tonnes: Text = "",
  place: Place? = none,
  amount: Tonnes,
  status: Status,
}

// The cells go in the order of `columns`.
fn Cells.write(self, edit out: csv.Writer) {
  for cell in [@id[..], @date, @buyer, @month, @quantity, @price, @tonnes] { out.write_cell(cell) }
  out.write_cell(@place?.contract.text else "")
  out.write_cell(@place?.shipment.text else "")
  out.write_cell("{@amount} MT")
  out.write_cell(@status.name)
  out.end_row()
}

fn saving_status(is_pending: Bool) -> Status {
  if is_pending { :pending } else { :entered }
}

fn fixing_cells(fixing: Fixing, place: Place?, amount: Tonnes, status: Status) -> Cells {
  Cells {
    id: fixing.id,
    date: "{fixing.date}",
    buyer: fixing.buyer.text,
    month: "{fixing.month}",
    quantity: fixing.quantity,
    price: amounts.show_cents(fixing.price),
    tonnes: "{fixing.tonnes} MT",
    place,
    amount,
    status,
  }
}

fn unlisted_cells(line: Line) -> Cells {
  Cells {
    id: line.entry.id,
    date: "{line.entry.date}",
    buyer: line.buyer.text,
    month: "{line.entry.month}",
    price: amounts.show_cents(line.entry.price),
    place: line.place,
    amount: line.entry.tonnes,
    status: :unlisted,
  }
}

fn weight_cells(loading: Loading) -> Cells {
  status = saving_status(loading.is_pending)
  Cells { quantity: weight_mark, place: loading.place, amount: loading.weight, status }
}

fn write_release(edit out: csv.Writer, id: Str, place: Place, amount: Tonnes) {
  if amount > 0 {
    Cells { id, place, amount, status: :released }.write(edit out)
  }
}

pub fn write(all: [Record], unlisted: [Line], weights: [Loading] = []) -> Text {
  var out = csv.Writer.for_programs(',', line_ending: :lf)
  out.write_row(columns.map(name => Text(name)))
  for record in all {
    for part in record.parts {
      fixing_cells(record.fixing, part.place, part.tonnes, saving_status(part.is_pending))
        .write(edit out)
      write_release(edit out, record.fixing.id, part.place, part.released)
    }

    if record.unassigned > 0 {
      fixing_cells(record.fixing, none, record.unassigned, :unassigned).write(edit out)
    }
  }

  for line in unlisted {
    unlisted_cells(line).write(edit out)
    write_release(edit out, line.entry.id, line.place, line.released)
  }

  for loading in weights { weight_cells(loading).write(edit out) }

  out.take_text()
}

// The released tonnes of each part, by its fixing's id and its shipment's place.
type Releases = Map<(Text, PlaceKey), Tonnes>

fn is_release(row: Row) -> Bool { row.cell("status") == Status.released.name }

fn release_key(row: Row) -> (Text, PlaceKey) {
  (row.cell("id").upper_ascii(), places.from_row(row).key())
}

fn add_release(edit releases: Releases, row: Row) {
  key = release_key(row)
  if releases.has(key) {
    fail Problem { message: "{key.0} is released twice from one shipment" }
  }

  releases[key] = amounts.read_quantity(row.cell("part"))
}

fn released_of(releases: Releases, id: Text, place: Place) -> Tonnes {
  releases.get((id, place.key())) else 0
}

// A record, and how much its rows have called unassigned.
data Draft { record: Record, stated_unassigned: i128 = 0 }

fn add_row(edit drafts: Map<Text, Draft>, row: Row, releases: Releases) {
  claim if is_keyed_by_id(old drafts) { is_keyed_by_id(drafts) }
  claim every id, _ in old drafts { drafts.has(id) }
  claim if succeeds { drafts.has(row.cell("id").upper_ascii()) }

  fixing = fixings.from_row(row, amounts.read_tonnes(row.cell("tonnes")))
  tonnes = amounts.read_quantity(row.cell("part"))
  status = Status.from_name(row.cell("status"))
    else fail expected("entered, pending, unassigned or unlisted", row.cell("status"))

  edit draft = drafts.get_or_insert(fixing.id, Draft { record: Record(fixing) })
  if draft.record.fixing != fixing { fail Problem { message: "the rows of {fixing.id} disagree" } }
  if status == :unassigned {
    draft.stated_unassigned += tonnes.units
    return
  }

  place = places.from_row(row)
  released = released_of(releases, fixing.id, place)
  part = Part { place, tonnes, released, is_pending: status == :pending }
  if draft.record.parts.any(other => other.place.is_same(place)) {
    fail Problem { message: "{fixing.id} has two rows for {place.title()}" }
  }

  if not draft.record.has_room_for(part) { fail unbalanced(fixing.id) }
  draft.record.add(part)
}

fn unbalanced(id: Str) -> Problem { Problem { message: "the parts of {id} don't add up to it" } }

fn is_unlisted(row: Row) -> Bool { row.cell("status") == Status.unlisted.name }

fn read_line(row: Row, releases: Releases) -> Line {
  claim if succeeds { result.entry.id == row.cell("id").upper_ascii() }

  place = places.from_row(row)
  buyer = names.read(row.cell("buyer"), "a buyer's name")
  entry = Entry {
    id: fixings.read_id(row.cell("id")),
    date: dates.read_date(row.cell("date")),
    month: dates.read_month(row.cell("month")),
    tonnes: amounts.read_quantity(row.cell("part")),
    price: amounts.read_price(row.cell("price")),
  }

  Line { place, buyer, entry, released: released_of(releases, entry.id, place) }
}

fn unlisted_from_rows(listed: [Row], all: [Record], releases: Releases) -> List<Line> {
  claim if succeeds {
    every row in listed {
      any line in result { line.entry.id == row.cell("id").upper_ascii() }
    }
  }

  recorded = Set.of(all.map(record => record.fixing.id))
  var lines = List<Line>(), seen = Set<(Text, PlaceKey)>()
  for row in listed {
    line = read_line(row, releases) catch e { fail e.at_line(row.line) }
    if recorded.has(line.entry.id) or not seen.add((line.entry.id, line.place.key())) {
      fail Problem { message: "the rows of {line.entry.id} disagree" }.at_line(row.line)
    }

    lines.push(line)
  }

  lines
}

fn is_weight(row: Row) -> Bool {
  row.cell("id").is_empty() and row.cell("quantity") == weight_mark
}

fn read_weight(row: Row) -> Loading {
  status = Status.from_name(row.cell("status"))
  if status != :entered and status != :pending {
    fail expected("entered or pending", row.cell("status"))
  }

  Loading { ..loadings.from_row(row, row.cell("part")), is_pending: status == :pending }
}

pub spec fn Register.has(self, id: Text) -> Bool {
  (any record in @records { record.fixing.id == id })
    or any line in @unlisted { line.entry.id == id }
}

// Whether the register has this part of a fixing, in its record or as an unlisted line.
pub spec fn Register.has_part(self, id: Text, part: Part) -> Bool {
  (any record in @records { record.fixing.id == id and record.parts.has(part) })
    or any line in @unlisted { line.entry.id == id and line.part() == part }
}

// Returns each part that the register has, with its fixing's id.
pub fn Register.parts(self) -> List<(Text, Part)> {
  claim every row in result { @has_part(row.0, row.1) }
  claim every id: Text {
    every part: Part {
      if @has_part(id, part) { result.has((id, part)) }
    }
  }

  @records.flat_map(record => record.parts.map(part => (record.fixing.id, part)))
    + @unlisted.map(line => (line.entry.id, line.part()))
}

pub fn read(text: Str) -> Register {
  claim if succeeds { has_distinct_ids(result.records) }
  claim if succeeds {
    last rows.read(text, _) returned listed and last from_rows(listed) returned result
  }

  from_rows(rows.read(text, columns))
}

fn from_rows(listed: [Row]) -> Register {
  // Every id that a row has is remembered.
  claim if succeeds { has_distinct_ids(result.records) }
  claim if succeeds {
    every row in listed { is_weight(row) or result.has(row.cell("id").upper_ascii()) }
  }

  var releases = Releases()
  for row in listed {
    if is_release(row) {
      add_release(edit releases, row) catch e { fail e.at_line(row.line) }
    }
  }

  all = records_from_rows(
    listed.filter(row => not (is_unlisted(row) or is_release(row) or is_weight(row))),
    releases,
  )
  found = Register {
    unlisted: unlisted_from_rows(listed.filter(is_unlisted), all, releases),
    records: all,
    weights: loadings.from_rows(listed.filter(is_weight), read_weight),
  }

  check_releases(listed.filter(is_release), found)
  found
}

fn check_releases(listed: [Row], found: Register) {
  claim if succeeds {
    every row in listed { found.has(row.cell("id").upper_ascii()) }
  }

  fitting = found.parts().filter(((_, part)) => 0 < part.released <= part.tonnes)
  keys = Set.of(fitting.map(((id, part)) => (id, part.place.key())))
  for row in listed {
    if not keys.has(release_key(row)) {
      fail Problem { message: "that shipment has no such tonnes to release" }.at_line(row.line)
    }
  }
}

spec fn is_keyed_by_id(drafts: Map<Text, Draft>) -> Bool {
  every id, draft in drafts { draft.record.fixing.id == id }
}

fn records_from_rows(listed: [Row], releases: Releases) -> List<Record> {
  // Every id that a row has gets one record.
  claim if succeeds { has_distinct_ids(result) }
  claim if succeeds {
    every row in listed {
      any record in result { record.fixing.id == row.cell("id").upper_ascii() }
    }
  }

  var drafts = Map<Text, Draft>()
  for at, row in listed {
    invariant is_keyed_by_id(drafts)
    invariant every i in 0..at { drafts.has(listed[i].cell("id").upper_ascii()) }

    add_row(edit drafts, row, releases) catch e { fail e.at_line(row.line) }
  }

  for id, draft in drafts {
    if draft.stated_unassigned != draft.record.unassigned.units { fail unbalanced(id) }
  }

  drafts.values().map(draft => draft.record)
}
