import ./codes { Code }
import ./exports { Line }

pub fn code(text: Str) -> Code { codes.parse(text) else panic("the test's code is valid") }

// The first of these rows is the sheet's row 2.
pub fn export_of(rows: [Str]) -> Text { "Account,Description,Amount,Kind\n" + rows.join("\n") }

pub fn lines_of(rows: [Str]) -> List<Line> { exports.parse(export_of(rows), "Amount") }
