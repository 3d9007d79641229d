// Reads the clerk's table of codes that were moved, merged or divided.
import ./budgets { Year }
import ./mappings { Mapping, Pattern, Percent, Share, Target }
import ./sheets { Invalid, Row, Sheet }

// The mappings that took effect together. `year` is the first whose export uses the new codes.
pub data Revision { year: Year, mappings: List<Mapping> }

// Each year has one revision at most, and the earliest comes first.
pub spec fn is_in_order(revisions: [Revision]) -> Bool {
  every at in 1..revisions.size { revisions[at - 1].year < revisions[at].year }
}

data Columns { year: Size?, from: Size?, to: Size?, share: Size? }

// Returns the revisions from the earliest to the latest.
pub fn parse(bytes: [u8]) -> List<Revision> {
  claim if succeeds { is_in_order(result) }

  Sheet { header, rows } = sheets.parse(
    bytes,
    row => row.has_title(["Year"]) and row.has_title(["From"]) and row.has_title(["To"]),
  ) else fail Invalid { row: none, message: "no row has the column titles Year, From and To" }
  columns = Columns {
    year: header.column(["Year"]),
    from: header.column(["From"]),
    to: header.column(["To"]),
    share: header.column(["Share", "Percent"]),
  }

  var by_year = Map<Year, Map<Pattern, List<Target>>>()
  for row in rows {
    row.check_width(header)
    year = parse_year(row, row.cell(columns.year))
    from = parse_pattern(row, row.cell(columns.from))
    to = parse_pattern(row, row.cell(columns.to))
    if to.has_wildcard_past(from) {
      fail row.invalid("To has a * in a segment that From doesn't have")
    }

    edit targets = by_year.get_or_insert(year, Map()).get_or_insert(from, [])
    if targets.first_where(target => target.to == to) is some(earlier) {
      fail row.invalid("this repeats row {earlier.row}")
    }

    targets.push(Target { to, share: parse_share(row, row.cell(columns.share)), row: row.number })
  }

  var revisions = List<Revision>()
  for year, by_source in by_year {
    invariant revisions.all_distinct(revision => revision.year)

    var revision = Revision { year, mappings: [] }
    for from, targets in by_source { revision.mappings.push(whole_mapping(from, targets)) }
    revisions.push(revision)
  }

  revisions.sort_by(revision => revision.year)
  revisions
}

// Shares that don't come to 100% mean that a row is missing or mistyped.
fn whole_mapping(from: Pattern, targets: [Target]) -> Mapping {
  require targets.size > 0

  row = targets[0].row
  total = targets.sum(target => target.share)
  if total != 100 {
    percent = total.text().without_trailing_zeros()
    fail Invalid { row, message: "the shares of {from.text()} come to {percent}%, not 100%" }
  }

  Mapping { from, targets, row }
}

fn parse_year(row: Row, cell: Str) -> Year {
  if cell.to_int() is some(number) and Year.of(number) is some(year) { return year }
  fail row.invalid("\"{cell}\" isn't a four-digit year")
}

fn parse_pattern(row: Row, cell: Str) -> Pattern {
  mappings.parse_pattern(cell) else fail row.invalid("\"{cell}\" isn't an account code")
}

fn parse_share(row: Row, cell: Str) -> Share {
  if cell.is_empty() { return 100 }
  percent = Percent.read(cell.trim_suffix("%").trim())
  if percent is some(number) and Share.of(number) is some(share) { return share }
  fail row.invalid("\"{cell}\" isn't a percentage above 0 and up to 100, with at most 4 decimals")
}
