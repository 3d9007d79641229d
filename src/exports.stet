// Reads the lines of a budget export, without yet deciding what each one is.
import ./codes { Code }
import ./money { Usd }
import ./sheets { Invalid, Row, Sheet }

pub type Kind = heading | detail | subtotal

pub data Line {
  row: Size,
  code: Code?,
  spelling: Text,  // This is the code as the export writes it, or empty if there's none.
  name: Text,
  amount: Usd?,
  stated_kind: Kind?,
}

const code_titles: List<Text> = ["Account Code", "Account Number", "Account No", "Account", "Code"]
const name_titles: List<Text> = ["Description", "Account Description", "Account Name", "Name"]

// The most that an export's amounts may come to, ignoring signs. It leaves room in a Usd for any
// total, and for the difference between two years.
const max_gross: Usd = 10_000_000_000_000_000

data Columns { code: Size?, name: Size?, amount: Size?, kind: Size? }

pub fn parse(bytes: [u8], amount_title: Str) -> List<Line> {
  amount_titles: List<Text> = [amount_title]
  Sheet { header, rows } = sheets.parse(
    bytes,
    row => row.has_title(code_titles)
      and row.has_title(name_titles)
      and row.has_title(amount_titles),
  )
    else fail Invalid {
      row: none,
      message: "no row has the column titles Account, Description and {amount_title}",
    }

  columns = Columns {
    code: header.column(code_titles),
    name: header.column(name_titles),
    amount: header.column(amount_titles),
    kind: header.column(["Kind"]),
  }

  parse_lines(header, rows, columns)
}

fn parse_lines(header: Row, rows: [Row], columns: Columns) -> List<Line> {
  // Each row gives a line, unless it only repeats the header.
  spec kept = rows.filter(row => row.cells != header.cells)
  claim if succeeds {
    result.size == kept.size
      and every at, row in kept { parse_line(row, columns) returns line and result[at] == line }
  }

  var lines = List<Line>(), gross: Usd = 0
  for done, row in rows {
    spec so_far = rows[..done].filter(each => each.cells != header.cells)

    invariant lines.size == so_far.size
      and every at, each in so_far { parse_line(each, columns) returns line and lines[at] == line }

    if row.cells == header.cells { continue }  // A paged report repeats its header.
    row.check_width(header)
    line = parse_line(row, columns)
    if line.amount is some(amount) {
      if amount.abs() > max_gross - gross {
        fail row.invalid("the amounts are too large to add up")
      }

      gross += amount.abs()
    }

    lines.push(line)
  }

  lines
}

fn parse_line(row: Row, columns: Columns) -> Line {
  // An amount or a Kind is only missing if its cell is empty.
  claim if succeeds {
    result.row == row.number
      and result.code == codes.parse(row.cell(columns.code))
      and (result.amount is none) == row.cell(columns.amount).is_empty()
      and (result.amount is none or result.amount == money.parse(row.cell(columns.amount)))
      and (result.stated_kind?.name else "") == row.cell(columns.kind).lower_ascii()
  }

  written = row.cell(columns.code)
  description = row.cell(columns.name)
  code = codes.parse(written)
  Line {
    row: row.number,
    code,
    spelling: if code is none { "" } else { written },
    // Headings and totals often begin in the code's column.
    name: if code is none { Text("{written} {description}".trim()) } else { Text(description) },
    amount: parse_amount(row, row.cell(columns.amount)),
    stated_kind: parse_kind(row, row.cell(columns.kind)),
  }
}

fn parse_amount(row: Row, cell: Str) -> Usd? {
  if cell.is_empty() { return none }
  amount =
    money.parse(cell) else fail row.invalid("\"{cell}\" isn't an amount in dollars and cents")
  amount
}

fn parse_kind(row: Row, cell: Str) -> Kind? {
  if cell.is_empty() { return none }
  kind = Kind.from_name(cell.lower_ascii())
    else fail row.invalid("Kind has to be heading, detail, subtotal or blank, not \"{cell}\"")
  kind
}
