// Reads the CSV files, whose columns are found by name.
import csv
import unicode
import ./problem { Problem }

pub type Row { cells: Map<Text, Text>, pub readonly line: Int }

// The column has to be one that was passed to `read`.
pub fn Row.cell(self, column: Str) -> Str {
  @cells.get(column) else panic("the header was checked for this column")
}

// A column that the file doesn't have counts as blank.
pub fn Row.optional_cell(self, column: Str) -> Str { @cells.get(column) else "" }

// Returns the rows that aren't blank, with their cells trimmed. Other columns are ignored.
pub fn read(text: Str, columns: [Str]) -> List<Row> {
  parse(text, columns) catch csv.ParseError(e) {
    fail Problem { message: "{e.kind.message()}" }.at_line(e.line)
  }
}

fn parse(text: Str, columns: [Str]) -> List<Row> {
  var reader = csv.named_reader(text, ','), rows = List<Row>()
  reader.rename_columns(name => name.trim().lower_ascii())
  for column in columns {
    if not reader.names.has(column) {
      fail Problem { message: "the first line has no column named \"{column}\"" }
    }
  }

  while reader.next() {
    if reader.row.all(cell => cell.is_blank()) { continue }
    var cells = Map<Text, Text>()
    for at, name in reader.names { cells[name] = unicode.trim(reader.row[at]) }
    rows.push(Row { cells, line: reader.line })
  }

  rows
}
