// What the program should print for a drawn town. None of this calls the program's own code.
import ./towns { Account, Balances, Export, Restated, Town, dollars }

// A line of a table: its code, and its reported, restated and current cents.
data Row { code: Account, before: Int, moved: Int, now: Int }

fn prefix(account: Account, level: Int) -> Account { copy account.first_items(level) }

fn sum_of(balances: Balances, code: Account, level: Int) -> Int {
  balances.entry_list().filter(entry => prefix(entry.key, level) == code).sum(entry => entry.value)
}

// No code has this many segments, so at this level each account is its own group.
const account_level = 99

fn has_sides(town: Town) -> Bool { not town.current().revenue.is_empty() }

// A side that's blank stands for all the accounts.
fn on_side(town: Town, balances: Balances, side: Str) -> Balances {
  balances.filter((account, _) => side.is_empty() or town.current().side(account) == side)
}

fn rows(town: Town, restated: Restated, level: Int, side: Str = "") -> List<Row> {
  before = on_side(town, restated.export.balances(), side)
  moved = on_side(town, restated.balances, side)
  now = on_side(town, town.current().balances(), side)
  codes = (before.keys() + moved.keys() + now.keys()).map(account => prefix(account, level))
  Set.of(codes).keys().sorted().map(code => Row {
    code,
    before: sum_of(before, code, level),
    moved: sum_of(moved, code, level),
    now: sum_of(now, code, level),
  })
}

fn Row.changes(self) -> List<Int> { [@now - @before, @moved - @before, @now - @moved] }

// Returns a code's spelling and name, from the current export if it can, and then the earlier one.
fn label(town: Town, earlier: Export, code: Account, level: Int) -> List<Text> {
  for export in [town.current(), earlier] + town.exports {
    if export.balances().keys().any(account => prefix(account, level) == code) {
      return [export.spelling(code), export.name(code)]
    }
  }

  [code.join("-"), ""]
}

fn is_stranded(town: Town, row: Row) -> Bool {
  row.moved != 0 and not town.current().balances().has(row.code)
}

fn remark(town: Town, row: Row) -> Text {
  if is_stranded(town, row) { return "not in {town.current().year}" }
  if row.moved == 0 and row.now != 0 { "new" } else { "" }
}

// Returns the spreadsheet's rows, without its titles.
pub fn spreadsheet(town: Town, level: Int) -> List<List<Text>> {
  town.restated().flat_map(restated => rows(town, restated, account_level).map(row => {
    years: List<Text> = ["{restated.export.year}", "{town.current().year}"]
    years
      + label(town, restated.export, prefix(row.code, level), level)
      + label(town, restated.export, row.code, account_level)
      + ([row.before, row.moved, row.now] + row.changes()).map(cents => dollars(cents))
      + [remark(town, row)]
      + if has_sides(town) { [town.current().side(row.code)] } else { [] }
  }))
}

fn shown(cents: Int) -> Text { dollars(cents).with_commas() }

fn is_due(town: Town, year: Int) -> Bool { town.exports[0].year < year <= town.current().year }

data Item { row: Int, account: Account, cents: Int }

// Warns of each item that equals the rest of its department.
fn lookalikes(export: Export) -> List<Text> {
  var items = List<Item>()
  for at, line in export.text().lines() {
    [code, name, amount] = line.split(',').list() else continue
    if not name.starts_with("Item") { continue }
    cents = amount.replace(".", "").to_int() else panic("an item has an amount")
    account = code.replace(".", "-").split('-').map(segment => Text(segment))
    if cents != 0 { items.push(Item { row: at + 1, account, cents }) }
  }

  level = export.books.depth - 1
  items
    .filter(item => {
      rest = items.filter(
        other => other != item and prefix(other.account, level) == prefix(item.account, level)
      )
      [rest, rest.filter(other => other.account != item.account)].any(
        others => others.size >= 2 and others.sum(other => other.cents) == item.cents
      )
    })
    .map(
      item => "{export.year} export, row {item.row}: \"{export.name(item.account)}\" was taken for "
        + "spending; write detail or subtotal in a Kind column to settle it"
    )
}

pub fn warnings(town: Town) -> List<Text> {
  var found = List<Text>()
  for export in town.exports {
    if export.books.has_wrong_total {
      found.push(
        "{export.year} export, row {export.text().count("\n")}: the subtotal is "
          + "{shown(export.total() + 1)}, but its detail lines come to {shown(export.total())}"
      )
    }

    found += lookalikes(export)
  }

  used = town.restated().flat_map(restated => restated.transfers.map(transfer => transfer.change))
  by_year = town.changes.sorted_by(change => change.year)
  for _, changes in by_year.group_by(change => (change.year, change.from)) {
    first = changes[0]
    if is_due(town, first.year) and not used.has(first) {
      found.push(
        "changes, row {first.row}: {first.from.join("-")} moved no account in {first.year}"
      )
    }
  }

  found + mistakes(town)
}

fn mistakes(town: Town) -> List<Text> {
  var found = List<Text>()
  if not has_sides(town) { return found }
  for export in town.exports {
    for side in ["revenue", "spending"] {
      if on_side(town, export.balances(), side).is_empty() {
        found.push("{export.year} export: there's no {side}")
      }
    }
  }

  accounts = town.exports.flat_map(export => export.balances().keys())
  for earning in town.current().revenue {
    if not accounts.any(account => earning.matches(account)) {
      found.push("--revenue {earning.text()} matches no account")
    }
  }

  found
}

// A section of the text report. Its lines have no padding, and blank ones are left out.
pub data Section { title: Text, lines: List<Text> }

fn line_of(cells: [Text]) -> Text { cells.filter(cell => not cell.is_empty()).join(" ") }

fn signed(cents: Int) -> Text { "{if cents > 0 { "+" } else { "" }}{shown(cents)}" }

fn Row.cells(self) -> List<Text> {
  var cells =
    [@before, @moved, @now].map(cents => shown(cents)) + @changes().map(cents => signed(cents))
  if @moved > 0 {
    percent = 100.0 * (F64(@now - @moved) / 100.0) / (F64(@moved) / 100.0)
    cells.push("{if @now > @moved { "+" } else { "" }}{percent.to_fixed(1)}%")
  }

  cells
}

fn titles(town: Town, earlier: Export) -> Text {
  "{earlier.year} reported {earlier.year} restated {town.current().year} Difference Reclassified Real change Real %"
}

// Restating leaves a total as it was reported.
fn total_row(town: Town, earlier: Export, side: Str) -> Row {
  before = on_side(town, earlier.balances(), side).values().sum()
  Row {
    code: [],
    before,
    moved: before,
    now: on_side(town, town.current().balances(), side).values().sum(),
  }
}

fn net_table(town: Town, earlier: Export) -> List<Text> {
  net = Row { code: [], before: earlier.net(), moved: earlier.net(), now: town.current().net() }
  [
    "Side {titles(town, earlier)}",
    "Revenue {line_of(total_row(town, earlier, "revenue").cells())}",
    "Spending {line_of(total_row(town, earlier, "spending").cells())}",
    "Net {line_of(net.cells()[..6])}",
  ]
}

// An account that may lack a mapping has to stay visible, and so does its group.
fn is_folded(town: Town, restated: Restated, row: Row, level: Int, side: Str) -> Bool {
  now = on_side(town, town.current().balances(), side).keys()
  if now.any(account => prefix(account, level) == row.code) { return false }
  rows(town, restated, account_level, side)
    .filter(account => prefix(account.code, level) == row.code)
    .all(
      account => account.moved == 0
        and restated.transfers.any(transfer => transfer.from == account.code)
    )
}

fn old_line(folded: [Row], level: Int) -> Text {
  noun = if level == account_level { "account" } else { "group" }
  sums = Row {
    code: [],
    before: folded.sum(row => row.before),
    moved: folded.sum(row => row.moved),
    now: folded.sum(row => row.now),
  }

  "Old {folded.size} {noun}{if folded.size == 1 { "" } else { "s" }} {line_of(sums.cells())}"
}

fn figures_table(
  town: Town,
  restated: Restated,
  level: Int,
  side: Str,
  folds_old: Bool,
) -> List<Text> {
  earlier = restated.export
  var lines: List<Text> = ["Code Name {titles(town, earlier)}"], folded = List<Row>()
  for row in rows(town, restated, level, side) {
    if folds_old and is_folded(town, restated, row, level, side) {
      folded.push(row)
      continue
    }

    note = if level == account_level { remark(town, row) } else { "" }
    lines.push(line_of(label(town, earlier, row.code, level) + row.cells() + [note]))
  }

  if not folded.is_empty() { lines.push(old_line(folded, level)) }
  lines + ["Total {line_of(total_row(town, earlier, side).cells())}"]
}

fn stranded_note(town: Town, restated: Restated, side: Str) -> List<Text> {
  stranded = rows(town, restated, account_level, side).filter(row => is_stranded(town, row))
  if stranded.is_empty() { return [] }
  count = if stranded.size == 1 { "1 account" } else { "{stranded.size} accounts" }
  change = signed(-stranded.sum(row => row.moved))
  ["The real change includes {change} from {count} that {town.current().year} doesn't have."]
}

// These are sorted, since no rule gives the order of one year's moves.
fn transfers(town: Town, restated: Restated) -> List<Text> {
  if restated.transfers.is_empty() { return ["None."] }
  var lines = restated.transfers.map(transfer => {
    from = label(town, restated.export, transfer.from, account_level)[0]
    to = label(town, restated.export, transfer.to, account_level)[0]
    "{transfer.change.year} {from} {to} {shown(transfer.cents)} {transfer.change.row}"
  })

  lines.push("In From To {restated.export.year} amount Row of changes")
  lines.sorted()
}

fn checks(town: Town) -> List<Text> {
  var lines: List<Text> = ["Year Detail lines Subtotals that add up"]
  for export in town.exports {
    subtotals = export.text().count(",Total,") + 1 + Int(has_sides(town))
    passed = subtotals - Int(export.books.has_wrong_total)
    lines.push("{export.year} {export.books.postings.size} {passed} of {subtotals}")
  }

  lines + notes(town)
}

// What the clerk is told in either format, apart from the warnings.
pub fn notes(town: Town) -> List<Text> {
  years = Set.of(town.changes.map(change => change.year)).keys().sorted()
  unapplied = years.filter(year => not is_due(town, year)).map(year => "{year}").join(", ")
  reversals = town.exports
    .filter(export => export.is_reversed())
    .map(
      export => "The {export.year} export writes revenue as negative, so its signs were reversed."
    )
  if unapplied.is_empty() { return reversals }
  ["The changes for {unapplied} don't fall between these exports, and weren't applied."] + reversals
}

pub fn report(town: Town, level: Int, folds_old: Bool = false) -> List<Section> {
  var sections = List<Section>()
  listed = warnings(town).map(warning => "- {warning}")
  if not listed.is_empty() { sections.push(Section { title: "Warnings", lines: listed }) }
  for restated in town.restated().reversed() {
    years = "{restated.export.year} to {town.current().year}"
    sides: List<Text> = if has_sides(town) { ["revenue", "spending"] } else { [""] }
    for side in sides {
      lines =
        figures_table(town, restated, level, side, folds_old) + stranded_note(town, restated, side)
      sections.push(Section { title: "{years}: {line_of([side, "summary"])}", lines })
    }

    if has_sides(town) {
      sections.push(Section { title: "{years}: net", lines: net_table(town, restated.export) })
    }

    for side in sides {
      lines = figures_table(town, restated, account_level, side, folds_old)
      sections.push(Section { title: "{years}: {line_of([side, "accounts"])}", lines })
    }

    sections.push(Section {
      title: "{years}: money that was reclassified",
      lines: transfers(town, restated),
    })
  }

  sections + [Section { title: "Checks", lines: checks(town) }]
}

// Reads a printed report into the same form.
pub fn sections_of(printed: Str) -> List<Section> {
  var sections = List<Section>()
  lines = printed.lines().filter(line => not line.is_empty())
  for at, line in lines {
    if lines.get(at + 1) == "=".repeat(line.size) {
      sections.push(Section { title: line, lines: [] })
    } else if not line.starts_with("=") {
      sections[sections.size - 1].lines.push(line.words().list().join(" "))
    }
  }

  for edit section in sections {
    if section.title.ends_with("reclassified") { section.lines.sort() }
  }

  sections
}
