// Compares the whole command with the plain model in towns.tests and outputs.tests.
import csv
import server/scenarios { run_command, write_file }
import ../main { with_empty_disk }
import ../outputs
import ../towns { Crossed, Depth, Earnings, Rules, Tied, Town, Years }
import ./commands { refused }

// Runs on a drawn town, and checks the warnings and the exit code. Returns what was printed, or
// none if the run was rightly refused for a tie or a move to the other side.
fn output_for(town: Town, level: Depth?, option: Str) -> Text? {
  write_file("changes.csv", town.changes_text())
  for export in town.exports { write_file("{export.year}.csv", export.text()) }

  // The current year is named neither first nor last, unless there are only two.
  var names = town.exports.map(export => "{export.year}.csv")
  names.swap(names.size - 1, names.size - 2)
  grouping = if level is some(count) { " --level {count}" } else { "" }
  patterns = town.current().revenue.map(earning => earning.text()).join(",")
  revenue = if patterns.is_empty() { "" } else { " --revenue {patterns}" }
  result = run_command("--changes changes.csv {names.join(" ")}{grouping}{revenue}{option}")
  warnings = outputs.warnings(town) catch e {
    expect result.exit_code == 2 and result.stdout == ""
    match e {
      Tied(_) => expect result.stderr.contains("are equally specific")
      Crossed { transfers } => expect transfers.any(move => {
        sides = "from {town.current().side(move.from)} to {town.current().side(move.to)}"
        result
          == refused("changes.csv, row {move.change.row}: this moves {move.from.join("-")} {sides}")
      })
    }

    return none
  }

  var messages = warnings.map(warning => "warning: {warning}")
  if option == " --csv" { messages += outputs.notes(town) }
  expect result.stderr == messages.map(message => "restate: {message}\n").join("")
  expect result.exit_code == if warnings.is_empty() { 0 } else { 1 }
  result.stdout
}

fn level_for(town: Town, level: Depth?) -> Int {
  if level is some(count) { count } else { max(town.current().books.depth - 1, 1) }
}

fn expect_spreadsheet(town: Town, level: Depth?) {
  printed = output_for(town, level, " --csv") else return
  rows = csv.rows(printed, ',')[1..].map(row => row.map(cell => Text(cell.trim_prefix("'"))))
  expect rows == outputs.spreadsheet(town, level_for(town, level))
}

fn expect_report(town: Town, level: Depth?) {
  printed = output_for(town, level, "") else return
  expect outputs.sections_of(printed) == outputs.report(town, level_for(town, level))
}

test "a drawn town's spreadsheet matches a plain model" (years: Years, rules: Rules, level: Depth?)
    with scenarios {
  with_empty_disk(() => expect_spreadsheet(Town(years, rules), level))
}

test "a drawn town's report matches a plain model" (years: Years, rules: Rules, level: Depth?)
    with scenarios {
  with_empty_disk(() => expect_report(Town(years, rules), level))
}

test "a busy town's report and spreadsheet match a plain model" with scenarios {
  seed = each(0..towns.busy_towns)
  (town, level) = (Town.busy(u64(seed)), Depth.of(seed % 5))
  with_empty_disk(() => {
    expect_report(town, level)
    expect_spreadsheet(town, level)
  })
}

fn expect_sides(town: Town, level: Depth?) {
  with_empty_disk(() => {
    expect_report(town, level)
    expect_report(town.without_crossings(), level)
    expect_spreadsheet(town.without_crossings(), level)
  })
}

test "a drawn town with revenue matches a plain model" (
  years: Years,
  rules: Rules,
  revenue: Earnings,
  level: Depth?,
) with scenarios {
  expect_sides(Town(years, rules).earning(revenue), level)
}

test "a busy town with revenue matches a plain model" with scenarios {
  seed = each(0..towns.busy_towns)
  expect_sides(Town.busy_earning(u64(seed)), Depth.of(seed % 5))
}

// Reads the six columns of money from a line of a drawn town's table, in cents.
fn cents_in(line: Str) -> List<Int> {
  line.words()
    .list()[1..]
    .filter(word => word.has('.') and not word.ends_with("%"))
    .map(word => word.replace(",", "").replace(".", "").to_int() else panic("{word} is an amount"))
}

fn expect_folded(town: Town, level: Depth?) {
  printed = output_for(town, level, " --fold-old") else return
  sections = outputs.sections_of(printed)

  // Whatever the model says, no Old line has a real change.
  for line in sections.flat_map(section => section.lines) {
    if line.starts_with("Old ") { expect cents_in(line)[5] == 0 }
  }

  expect sections == outputs.report(town, level_for(town, level), folds_old: true)

  // Whatever is folded, each table's printed lines add up to the Total that it has unfolded.
  for at, unfolded in outputs.report(town, level_for(town, level)) {
    total = unfolded.lines.first_where(line => line.starts_with("Total ")) else continue
    lines = sections[at].lines
    end = lines.find(total) else panic("folding changed a Total")
    sums = List.filled_by(6, column => lines[1..end].sum(line => cents_in(line)[column]))
    expect sums == cents_in(total)
  }
}

test "a drawn town's folded report matches a plain model, and adds up" (
  years: Years,
  rules: Rules,
  revenue: Earnings?,
  level: Depth?,
) with scenarios {
  var town = Town(years, rules)
  if revenue is some(earnings) { town = town.earning(earnings).without_crossings() }
  with_empty_disk(() => expect_folded(town, level))
}

test "a busy town's folded report matches a plain model, and adds up" with scenarios {
  seed = each(0..towns.busy_towns)
  town = each(Town.busy(u64(seed)), Town.busy_earning(u64(seed)).without_crossings())
  with_empty_disk(() => expect_folded(town, Depth.of(seed % 5)))
}
