// Reads the rows of a CSV export, whether of listings or of sales.
import csv
import ./names { plain_form }

pub type Name = Text where not it.is_empty()

// Passes on each row with the number of its line.
pub fn each_row<Row: csv.Csv + Owned, E>(text: Str, handle: fn(take Row, Int) fails E) {
  var reader = csv.named_reader(text, ',')
  reader.rename_columns(name => name.trim().lower_ascii())
  for column in csv.column_names<Row>() {
    if not reader.names.has(column) {
      fail csv.RecordError { column, line: 1, message: "this column is missing" }
    }
  }

  while reader.next() {
    // Spreadsheets save a blank row as a line of commas.
    if reader.row.all(cell => cell.is_blank()) { continue }
    handle(reader.decode<Row>(csv.RecordOptions { trim_cells: true }), reader.line)
  }
}

pub fn name_in(take cell: Text, column: Str, line: Int) -> Name {
  Name.of(plain_form(cell)) else fail csv.RecordError { column, line, message: "can't be blank" }
}
