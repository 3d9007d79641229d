import ./budgets { Budget, Year }
import ./changes { Revision }
import ./codes { Code }
import ./exports { Line }
import ./ledgers { Ledger }
import ./money { Usd }
import ./sides

pub fn code(text: Str) -> Code { codes.parse(text) else panic("the test's code is valid") }

// The first of these rows is the sheet's row 2.
pub fn export_of(rows: [Text]) -> Text { "Account,Description,Amount,Kind\n" + rows.join("\n") }

pub fn lines_of(rows: [Text]) -> List<Line> { exports.parse(export_of(rows), "Amount") }

// `revenue` has the patterns that --revenue would be given.
pub fn budget_of(rows: [Text], revenue: [Text] = [], year: Year = 2026) -> Budget {
  Budget(year, lines_of(rows), sides.parse(revenue))
}

pub fn ledger(amounts: [(Str, Usd)]) -> Ledger {
  Ledger { amounts: Map.of(amounts, ((account, amount)) => (code(account), amount)) }
}

pub fn changes_of(rows: [Text]) -> Text { "Year,From,To,Share\n" + rows.join("\n") }

pub fn revisions_of(rows: [Text]) -> List<Revision> { changes.parse(changes_of(rows)) }
