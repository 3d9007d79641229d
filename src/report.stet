// Lays a study out as text, for people to read.
import printf
import unicode { Align }
import ./comparisons { Comparison, Figures }
import ./findings
import ./labels { Label }
import ./money
import ./studies { Study }

pub fn text(study: Study, warnings: [Text]) -> Text {
  var sections = List<Text>()
  if not warnings.is_empty() {
    lines = warnings.map(warning => "- {printf.replace_control_chars(warning)}\n")
    sections.push(section("Warnings", lines.join("")))
  }

  for _, comparison in reverse study.comparisons {
    years = "{comparison.year} to {study.current().year}"
    sections.push(section("{years}: summary", summary(study, comparison)))
    sections.push(section("{years}: accounts", accounts(study, comparison)))
    sections.push(section("{years}: money that was reclassified", moves(study, comparison)))
  }

  sections.push(section("Checks", checks(study)))
  sections.join("\n")
}

fn section(title: Str, body: Str) -> Text { "{title}\n{"=".repeat(title.size)}\n{body}" }

fn summary(study: Study, comparison: Comparison) -> Text {
  rows = comparison.groups(study.level)
    .map(group => figures_row(study.group_label(group.code, comparison.year), group.figures))
  figures_table(study, comparison, rows) + stranded_note(study, comparison)
}

fn stranded_note(study: Study, comparison: Comparison) -> Text {
  stranded = comparison.accounts.filter(account => study.is_stranded(account))
  if stranded.is_empty() { return "" }
  change = money.show_change(comparisons.total(stranded).real_change())
  count = stranded.size.with_noun("account", "accounts")
  "\nThe real change includes {change} from {count} that {study.current().year} doesn't have.\n"
}

fn accounts(study: Study, comparison: Comparison) -> Text {
  rows = comparison.accounts.map(
    account => figures_row(study.account_label(account.code, comparison.year), account.figures)
      + [study.remark(account)]
  )
  figures_table(study, comparison, rows)
}

fn figures_table(study: Study, comparison: Comparison, rows: [List<Text>]) -> Text {
  var lines: List<List<Text>> = [
    [
      "Code",
      "Name",
      "{comparison.year} reported",
      "{comparison.year} restated",
      "{study.current().year}",
      "Difference",
      "Reclassified",
      "Real change",
      "Real %",
    ],
  ]
  lines.extend(rows)
  lines.push(
    figures_row(Label { spelling: "Total", name: "" }, comparisons.total(comparison.accounts))
  )
  unicode.format_table(lines, List.filled(2, Align.left) + List.filled(7, Align.right))
}

fn figures_row(label: Label, figures: Figures) -> List<Text> {
  [
    label.spelling,
    label.name,
    money.show(figures.reported),
    money.show(figures.restated),
    money.show(figures.current),
    money.show_change(figures.difference()),
    money.show_change(figures.reclassified()),
    money.show_change(figures.real_change()),
    real_percent(figures),
  ]
}

// A percentage of nothing, or of a net refund, would mislead.
fn real_percent(figures: Figures) -> Text {
  if figures.restated <= 0 { return "" }
  percent = 100.0 * F64(figures.real_change()) / F64(figures.restated)
  "{if percent > 0.0 { "+" } else { "" }}{percent.to_fixed(1)}%"
}

fn moves(study: Study, comparison: Comparison) -> Text {
  if comparison.moves.is_empty() { return "None.\n" }
  var rows: List<List<Text>> = [["In", "From", "To", "{comparison.year} amount", "Row of changes"]]
  for move in comparison.moves {
    rows.push([
      "{move.year}",
      study.account_label(move.from, comparison.year).spelling,
      study.account_label(move.to, comparison.year).spelling,
      money.show(move.amount),
      "{move.row}",
    ])
  }

  unicode.format_table(rows, [:left, :left, :left, :right, :right])
}

fn checks(study: Study) -> Text {
  var rows: List<List<Text>> = [["Year", "Detail lines", "Subtotals that add up"]]
  for budget in study.budgets {
    details = budget.entries.count(entry => entry.role is :detail(_, _))
    passed = budget.checks.count(check => check.adds_up())
    rows.push(["{budget.year}", "{details}", "{passed} of {budget.checks.size}"])
  }

  var body = unicode.format_table(rows, [:left, :right, :right])
  if findings.unapplied_note(study) is some(note) { body.add("\n{note}\n") }
  body
}
