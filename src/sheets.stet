// Spreadsheets saved as CSV, which is the form of every input.
import csv
import unicode

// A row, with the number that a spreadsheet shows beside it.
pub data Row { number: Size, cells: List<Text> }

// Why a sheet can't be used, and the row that's at fault if there is one.
pub data Invalid { row: Size?, message: Text }

// `rows` are those below the header. Any above it, such as the report's title, are left out.
pub data Sheet { header: Row, rows: List<Row> }

const separators: List<csv.Separator> = [',', ';', '\t', '|']

// Returns none if no row is the header. A title can mislead the guess at the separator, so the
// others are tried too.
pub fn parse(bytes: [u8], is_header: fn(Row) -> Bool) -> Sheet? {
  text = if bytes.utf8() is some(valid) { Text(valid) } else { from_windows_1252(bytes) }
  guess = csv.guess_separator(text)
  var problem: Invalid? = none
  for separator in separators.sorted_by(candidate => candidate != guess) {
    var rows = filled_rows(text, separator) catch e {
      if separator == guess { problem = e }
      continue
    }

    at = rows.find_where(row => is_header(row)) else continue
    below = rows.split_off(at + 1)
    return Sheet { header: rows[at], rows: below }
  }

  if problem is some(invalid) { fail invalid }
  none
}

// These are the characters for the bytes 0x80 to 0x9f. Five of those are unassigned, and like all
// other bytes they mean what they do in Latin-1.
const windows_chars: List<Char> =
  "€\u{81}‚ƒ„…†‡ˆ‰Š‹Œ\u{8d}Ž\u{8f}\u{90}‘’“”•–—˜™š›œ\u{9d}žŸ".char_list()

fn from_windows_1252(bytes: [u8]) -> Text {
  var text = ""
  for byte in bytes {
    text.push_char(if byte is 0x80..=0x9f { windows_chars[byte - 0x80] } else { Char(byte) })
  }

  text
}

// Returns the rows that aren't blank, with their cells trimmed.
fn filled_rows(text: Str, separator: csv.Separator) -> List<Row> {
  var reader = csv.reader(text, separator), filled = List<Row>()
  loop {
    has_row = reader.next() catch e { fail Invalid { row: none, message: "{e}" } }
    if not has_row { return filled }
    cells = reader.row.map(cell => Text(unicode.trim(cell)))
    if cells.any(cell => not cell.is_empty()) {
      filled.push(Row { number: reader.row_number, cells })
    }
  }
}

// A cell is empty if the sheet lacks its column, or if the row stops short of it.
pub fn Row.cell(self, column: Size?) -> Str {
  at = column else return ""
  if at < @cells.size { @cells[at] } else { "" }
}

// Finds the column of a header row that has one of these titles. Earlier titles are preferred.
pub fn Row.column(self, titles: [Text]) -> Size? {
  keys = @cells.map(cell => title_key(cell))
  for title in titles {
    wanted = title_key(title)
    if keys.count(key => key == wanted) > 1 { fail @invalid("two columns are called {title}") }
    if keys.find(wanted) is some(at) { return at }
  }

  none
}

pub fn Row.has_title(self, titles: [Text]) -> Bool {
  @cells.any(cell => titles.any(title => title_key(cell) == title_key(title)))
}

fn title_key(title: Str) -> Text {
  unicode.lower(title).replace("_", " ").words().list().join(" ")
}

// An extra cell usually comes from an unquoted comma, which would turn 1,200 into 1.
pub fn Row.check_width(self, header: Row) {
  if @cells.size > header.cells.size {
    fail @invalid("there are more cells than columns; put quotes around a cell that has a comma")
  }
}

pub fn Row.invalid(self, message: Str) -> Invalid { Invalid { row: @number, message } }
