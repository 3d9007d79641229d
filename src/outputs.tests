// What the program should print for a drawn town. None of this calls the program's own code.
import ./towns { Account, Balances, Export, Restated, Town, dollars }

// A line of a table: its code, and its reported, restated and current cents.
data Row { code: Account, before: Int, moved: Int, now: Int }

fn prefix(account: Account, level: Int) -> Account { copy account.first_items(level) }

fn sum_of(balances: Balances, code: Account, level: Int) -> Int {
  balances.entry_list().filter(entry => prefix(entry.key, level) == code).sum(entry => entry.value)
}

// No code has this many segments, so at this level each account is its own group.
const account_level = 99

fn rows(town: Town, restated: Restated, level: Int) -> List<Row> {
  (before, moved, now) = (restated.export.balances(), restated.balances, town.current().balances())
  codes = (before.keys() + moved.keys() + now.keys()).map(account => prefix(account, level))
  Set.of(codes).keys().sorted().map(code => Row {
    code,
    before: sum_of(before, code, level),
    moved: sum_of(moved, code, level),
    now: sum_of(now, code, level),
  })
}

fn Row.changes(self) -> List<Int> { [@now - @before, @moved - @before, @now - @moved] }

// In a summary, an account that's alone under its heading takes the heading's name.
fn name(export: Export, code: Account, level: Int) -> Text {
  parent = prefix(code, code.size - 1)
  is_alone = code.size == export.books.depth
    and code.size > 1
    and export.balances().keys().count(account => prefix(account, parent.size) == parent) == 1
  export.name(if is_alone and level != account_level { parent } else { code })
}

// Returns a code's spelling and name, from the current export if it can, and then the earlier one.
fn label(town: Town, earlier: Export, code: Account, level: Int) -> List<Text> {
  for export in [town.current(), earlier] + town.exports {
    if export.balances().keys().any(account => prefix(account, level) == code) {
      return [export.spelling(code), name(export, code, level)]
    }
  }

  [code.join("-"), ""]
}

fn is_stranded(town: Town, row: Row) -> Bool {
  row.moved != 0 and not town.current().balances().has(row.code)
}

fn remark(town: Town, row: Row) -> Text {
  if is_stranded(town, row) { return "not in {town.current().year}" }
  if row.moved == 0 and row.now != 0 { "new" } else { "" }
}

// Returns the spreadsheet's rows, without its titles.
pub fn spreadsheet(town: Town, level: Int) -> List<List<Text>> {
  town.restated().flat_map(restated => rows(town, restated, account_level).map(row => {
    years: List<Text> = ["{restated.export.year}", "{town.current().year}"]
    years
      + label(town, restated.export, prefix(row.code, level), level)
      + label(town, restated.export, row.code, account_level)
      + ([row.before, row.moved, row.now] + row.changes()).map(cents => dollars(cents))
      + [remark(town, row)]
  }))
}

fn shown(cents: Int) -> Text { dollars(cents).with_commas() }

fn is_due(town: Town, year: Int) -> Bool { town.exports[0].year < year <= town.current().year }

pub fn warnings(town: Town) -> List<Text> {
  var found = List<Text>()
  for export in town.exports {
    if not export.books.has_wrong_total { continue }
    found.push(
      "{export.year} export, row {export.text().count("\n")}: the subtotal is "
        + "{shown(export.total() + 1)}, but its detail lines come to {shown(export.total())}"
    )
  }

  used = town.restated().flat_map(restated => restated.transfers.map(transfer => transfer.change))
  by_year = town.changes.sorted_by(change => change.year)
  for _, changes in by_year.group_by(change => (change.year, change.from)) {
    first = changes[0]
    if is_due(town, first.year) and not used.has(first) {
      found.push(
        "changes, row {first.row}: {first.from.join("-")} moved no account in {first.year}"
      )
    }
  }

  found
}
