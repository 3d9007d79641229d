// Spreadsheets saved as CSV, which is the form of every input.
import csv
import unicode

// A row, with the number that a spreadsheet shows beside it.
pub data Row { number: Size, cells: List<Text> }

// Why a sheet can't be used, and the row that's at fault if there is one.
pub data Invalid { row: Size?, message: Text }

// Returns the rows that aren't blank, with their cells trimmed.
pub fn rows(bytes: [u8]) -> List<Row> {
  text = if bytes.utf8() is some(valid) { Text(valid) } else { Text.from_latin1(bytes) }
  var reader = csv.reader(text, csv.guess_separator(text)), filled = List<Row>()
  loop {
    has_row = reader.next() catch e { fail Invalid { row: none, message: "{e}" } }
    if not has_row { return filled }
    cells = reader.row.map(cell => Text(unicode.trim(cell)))
    if cells.any(cell => not cell.is_empty()) {
      filled.push(Row { number: reader.row_number, cells })
    }
  }
}

// A cell is empty if the sheet lacks its column, or if the row stops short of it.
pub fn Row.cell(self, column: Size?) -> Str {
  at = column else return ""
  if at < @cells.size { @cells[at] } else { "" }
}

// Finds the column of a header row that has one of these titles. Earlier titles are preferred.
pub fn Row.column(self, titles: [Text]) -> Size? {
  keys = @cells.map(cell => title_key(cell))
  for title in titles {
    wanted = title_key(title)
    if keys.count(key => key == wanted) > 1 { fail @invalid("two columns are called {title}") }
    if keys.find(wanted) is some(at) { return at }
  }

  none
}

pub fn Row.has_title(self, titles: [Text]) -> Bool {
  @cells.any(cell => titles.any(title => title_key(cell) == title_key(title)))
}

fn title_key(title: Str) -> Text {
  unicode.lower(title).replace("_", " ").words().list().join(" ")
}

// An extra cell usually comes from an unquoted comma, which would turn 1,200 into 1.
pub fn Row.check_width(self, header: Row) {
  if @cells.size > header.cells.size {
    fail @invalid("there are more cells than columns; put quotes around a cell that has a comma")
  }
}

pub fn Row.invalid(self, message: Str) -> Invalid { Invalid { row: @number, message } }
