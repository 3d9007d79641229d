// Helpers for the tests that run the whole command. The rest of this folder has those, by subject.
import csv
import server/scenarios { CommandResult, run_command, write_file }
import ../helpers { changes_of, export_of }
import ../outputs

pub const usual = "--changes changes.csv 2026.csv 2027.csv"

pub fn write_export(year: Int, rows: [Text]) { write_file("{year}.csv", export_of(rows)) }

pub fn write_changes(rows: [Text]) { write_file("changes.csv", changes_of(rows)) }

// Runs the usual command on these exports for 2026 and 2027, and this table of changes.
pub fn run_on(
  before: [Text],
  after: [Text],
  changes: [Text] = [],
  options: Str = "",
) -> CommandResult {
  write_export(2026, before)
  write_export(2027, after)
  write_changes(changes)
  run_command("{usual} {options}")
}

// Says whether the output has this line, ignoring how its columns are padded.
pub fn shows(result: CommandResult, line: Str) -> Bool {
  result.stdout.lines().any(printed => printed.words().list().join(" ") == line)
}

// Returns the lines of the report's section whose title ends with this, without their padding.
pub fn section(result: CommandResult, title: Str) -> List<Text> {
  found = outputs.sections_of(result.stdout).first_where(each => each.title.ends_with(title))
    else panic("the report has no section called {title}")
  found.lines
}

// What the spreadsheet says. Each account is given as its code, its restated and current amounts,
// and its remark.
pub data Outcome { exit_code: Int, accounts: List<Text>, warnings: List<Text> }

pub fn outcome_of(before: [Text], after: [Text], changes: [Text] = []) -> Outcome {
  result = run_on(before, after, changes, "--csv --level 2")
  Outcome {
    exit_code: result.exit_code,
    accounts: csv.rows(result.stdout, ',')[1..]
      .map(row => Text("{row[4].trim_prefix("'")} {row[7]} {row[8]} {row[12]}".trim())),
    warnings: result.stderr.lines().map(line => Text(line.trim_prefix("restate: warning: "))),
  }
}

pub fn refused(message: Str) -> CommandResult {
  CommandResult { exit_code: 2, stderr: "restate: {message}\n" }
}

// The warning for lines in question that were counted.
pub fn counted(place: Str) -> Text {
  "{place}: taken for spending despite a code that ends in zeros, since more subtotals add up that way; write detail or subtotal in a Kind column to settle it"
}

// The warning for a guess about the 2027 export.
pub fn guessed(row: Int, name: Str, taken_for: Str) -> Text {
  "2027 export, row {row}: \"{name}\" was taken for {taken_for}; write detail or subtotal in a Kind column to settle it"
}
