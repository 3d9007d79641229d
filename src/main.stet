// The command: reads the clerk's files, and prints the comparison.
import cli
import io
import system
import ./budgets { Budget, Year }
import ./changes { Revision }
import ./codes { Level }
import ./exports
import ./findings
import ./mappings { Tie }
import ./report
import ./restating { Crossing }
import ./sheets { Invalid }
import ./sides { Sides }
import ./spreadsheet
import ./studies { Study }

// Restates earlier budgets under the latest one's chart of accounts, and shows how much of each
// difference is reclassification and how much is real. Each EXPORT is a CSV file with its year in
// its name.
data Options {
  exports: List<cli.File>,
  changes: cli.File,           // the table of codes that were moved, merged or divided
  amount: Text = "Amount",     // the title of the exports' column to compare
  level: Level?,               // group by the first N segments, and not by all but the last
  revenue: List<cli.AnyText>,  // keep these codes apart as revenue, as in '*-3*,09'
  fold_old: Bool,              // gather each table's old codes into one line
  csv: Bool,                   // write a row for each account as CSV, in place of the report
} where exports.size >= 2, "name the exports of at least two years"

Options is cli.Cli {
  exports as "EXPORT", amount as "--amount TITLE", revenue as "--revenue PATTERNS"
}

// Why no comparison can be written.
data Refusal { message: Text }

// Finds the only four-digit number in the file's own name.
fn year_in(path: Str) -> Year? {
  (folder, file_name) = path.cut_last('/')
  name = file_name else folder
  [digits] = name.bytes.split_where(byte => not byte.is_digit()).filter(run => run.size == 4)
    else return none
  Year.of(try digits.to_int())
}

fn refusal(file: cli.File, invalid: Invalid) -> Refusal {
  place = if invalid.row is some(row) { ", row {row}" } else { "" }
  Refusal { message: "{file.text()}{place}: {invalid.message}" }
}

fn read_sides(options: Options) -> Sides {
  sides.parse(options.revenue.map(list => list.text())) catch e {
    fail Refusal { message: "--revenue: \"{e.spelling}\" isn't a pattern, such as 09 or *-3*" }
  }
}

fn read_budgets(options: Options, sides: Sides) -> List<Budget> {
  var loaded = List<Budget>()
  for file in options.exports {
    year = year_in(file.text()) else fail Refusal {
      message: "{file.text()}: the name needs one four-digit year, as in fy2026.csv",
    }

    if loaded.any(budget => budget.year == year) {
      fail Refusal { message: "{file.text()}: there's already an export for {year}" }
    }

    bytes = io.read(file.path())
    budget = Budget(year, exports.parse(bytes, options.amount), sides) catch e {
      fail refusal(file, e)
    }

    loaded.push(budget)
  }

  loaded
}

fn read_revisions(file: cli.File) -> List<Revision> {
  bytes = io.read(file.path())
  changes.parse(bytes) catch e { fail refusal(file, e) }
}

fn read_study(options: Options) -> Study {
  sides = read_sides(options)
  loaded = read_budgets(options, sides)
  revisions = read_revisions(options.changes)
  Study(loaded, revisions, options.level) catch e {
    fail refusal(options.changes, match e {
      Tie(tie) => Invalid {
        row: tie.second_row,
        message: "this and row {tie.first_row} are equally specific for {tie.code.text()}; add a row for that account",
      }
      Crossing { move } => Invalid {
        row: move.row,
        message: "this moves {move.from.text()} from {sides.side_of(move.from).name} to {sides.side_of(move.to).name}",
      }
    })
  }
}

fn main() -> u8 {
  claim if result == 0 { last findings.warnings returned found and found.is_empty() }

  options = cli.read<Options>("restate", reject_repeats: true) catch e { return cli.report(e) }
  study = read_study(options) catch e {
    return match e {
      Refusal(reason) => io.report(2, "restate: {system.unquoted_line(reason.message)}")
      io.Error(reason) => io.report(2, "restate: {reason}")
    }
  }

  warnings = findings.warnings(study)
  output = if options.csv {
    spreadsheet.text(study)
  } else {
    report.text(study, warnings, options.fold_old)
  }

  io.with_stdout(add => add(output)) catch e {
    return io.report(3, "restate: the output is incomplete: {e}")
  }

  for warning in warnings {
    Log.line("restate: warning: {system.unquoted_line(warning)}")
  }

  // The text report has these among its checks, but the spreadsheet has no place for them.
  if options.csv {
    for note in findings.notes(study) { Log.line("restate: {system.unquoted_line(note)}") }
  }

  if warnings.is_empty() { 0 } else { 1 }
}
