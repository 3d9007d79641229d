import ./changes { Revision }
import ./codes { Code }
import ./exports { Line }
import ./ledgers { Ledger }
import ./money { Usd }

pub fn code(text: Str) -> Code { codes.parse(text) else panic("the test's code is valid") }

// The first of these rows is the sheet's row 2.
pub fn export_of(rows: [Str]) -> Text { "Account,Description,Amount,Kind\n" + rows.join("\n") }

pub fn lines_of(rows: [Str]) -> List<Line> { exports.parse(export_of(rows), "Amount") }

pub fn ledger(amounts: [(Str, Usd)]) -> Ledger {
  Ledger { amounts: Map.of(amounts, ((account, amount)) => (code(account), amount)) }
}

pub fn changes_of(rows: [Str]) -> Text { "Year,From,To,Share\n" + rows.join("\n") }

pub fn revisions_of(rows: [Str]) -> List<Revision> { changes.parse(changes_of(rows)) }
