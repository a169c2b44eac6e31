// Reads the CSV files, whose columns are found by name.
import csv
import unicode
import ./problem { Problem }

pub type Row { cells: Map<Text, Text>, pub readonly line: Int }

// The column has to be one that was passed to `read`.
pub fn Row.cell(self, column: Str) -> Str {
  @cells.get(column) else panic("the header was checked for this column")
}

// A column that the file doesn't have counts as blank.
pub fn Row.optional_cell(self, column: Str) -> Str { @cells.get(column) else "" }

// Returns the rows that aren't blank, with their cells trimmed. Other columns are ignored.
pub fn read(text: Str, columns: [Str]) -> List<Row> {
  parse(text, columns) catch csv.ParseError(e) { fail malformed(e) }
}

// Returns the names of all the file's columns, trimmed and in lower case.
pub fn headings(text: Str) -> List<Text> {
  reader = open(text) catch e { fail malformed(e) }
  reader.names
}

fn malformed(error: csv.ParseError) -> Problem {
  Problem { message: "{error.kind.message()}" }.at_line(error.line)
}

fn open(text: Str) -> csv.Reader {
  var reader = csv.named_reader(text, ',')
  reader.rename_columns(name => name.trim().lower_ascii())
  reader
}

fn parse(text: Str, columns: [Str]) -> List<Row> {
  var reader = open(text), rows = List<Row>()
  for column in columns {
    if not reader.names.has(column) {
      fail Problem { message: "the first line has no column named \"{column}\"" }
    }
  }

  while reader.next() {
    if reader.row.all(cell => cell.is_blank()) { continue }
    var cells = Map<Text, Text>()
    for at, name in reader.names { cells[name] = unicode.trim(reader.row[at]) }
    rows.push(Row { cells, line: reader.line })
  }

  rows
}
