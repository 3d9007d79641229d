// Lays a study out as text, for people to read.
import printf
import unicode { Align }
import ./comparisons { Comparison, Figures, Item }
import ./findings
import ./folding
import ./labels { Label }
import ./money
import ./sides { Side }
import ./studies { Study }

pub fn text(study: Study, warnings: [Text], folds_old: Bool = false) -> Text {
  var sections = List<Text>()
  if not warnings.is_empty() {
    lines = warnings.map(warning => "- {printf.replace_control_chars(warning)}\n")
    sections.push(section("Warnings", lines.join("")))
  }

  for _, comparison in reverse study.comparisons {
    years = "{comparison.year} to {study.current().year}"
    if study.sides().are_apart() {
      by_side = Side.all.map(side => (side, comparison.accounts_on(side)))
      for (side, items) in by_side {
        sections.push(
          section(
            "{years}: {side.name} summary",
            summary(study, comparison, items, side, folds_old),
          )
        )
      }

      sections.push(section("{years}: net", net(study, comparison)))
      for (side, items) in by_side {
        sections.push(
          section("{years}: {side.name} accounts", accounts(study, comparison, items, folds_old))
        )
      }
    } else {
      items = comparison.accounts
      sections.push(
        section("{years}: summary", summary(study, comparison, items, :spending, folds_old))
      )
      sections.push(section("{years}: accounts", accounts(study, comparison, items, folds_old)))
    }

    sections.push(section("{years}: money that was reclassified", moves(study, comparison)))
  }

  sections.push(section("Checks", checks(study)))
  sections.join("\n")
}

fn section(title: Str, body: Str) -> Text { "{title}\n{"=".repeat(title.size)}\n{body}" }

fn summary(
  study: Study,
  comparison: Comparison,
  items: [Item],
  side: Side,
  folds_old: Bool,
) -> Text {
  rows = if folds_old {
    fold = folding.groups(items, study.current().ledger, comparison.moves, study.level)
    group_rows(study, comparison, fold.shown, side) + old_rows(fold.folded, "group")
  } else {
    group_rows(study, comparison, comparisons.groups(items, study.level), side)
  }

  figures_table(study, comparison, rows, comparisons.total(items)) + stranded_note(study, items)
}

fn group_rows(
  study: Study,
  comparison: Comparison,
  groups: [Item],
  side: Side,
) -> List<List<Text>> {
  groups.map(
    group => figures_row(study.group_label(group.code, side, comparison.year), group.figures)
  )
}

fn stranded_note(study: Study, items: [Item]) -> Text {
  stranded = items.filter(account => study.is_stranded(account))
  if stranded.is_empty() { return "" }
  change = money.show_change(comparisons.total(stranded).real_change())
  count = stranded.size.with_noun("account", "accounts")
  "\nThe real change includes {change} from {count} that {study.current().year} doesn't have.\n"
}

fn net(study: Study, comparison: Comparison) -> Text {
  (revenue, spending) = (comparison.total_on(:revenue), comparison.total_on(:spending))
  lines: List<List<Text>> = [
    ["Side"] + figure_titles(study, comparison),
    ["Revenue"] + money_cells(revenue) + [real_percent(revenue)],
    ["Spending"] + money_cells(spending) + [real_percent(spending)],
    ["Net"] + money_cells(comparison.net()),
  ]
  unicode.format_table(lines, [Align.left] + List.filled(7, Align.right))
}

fn accounts(study: Study, comparison: Comparison, items: [Item], folds_old: Bool) -> Text {
  rows = if folds_old {
    fold = folding.accounts(items, study.current().ledger, comparison.moves)
    account_rows(study, comparison, fold.shown) + old_rows(fold.folded, "account")
  } else {
    account_rows(study, comparison, items)
  }

  figures_table(study, comparison, rows, comparisons.total(items))
}

fn account_rows(study: Study, comparison: Comparison, items: [Item]) -> List<List<Text>> {
  items.map(
    account => figures_row(study.account_label(account.code, comparison.year), account.figures)
      + [study.remark(account)]
  )
}

// Gives the one row that replaces these lines, or no row if there are none.
fn old_rows(folded: [Item], noun: Str) -> List<List<Text>> {
  if folded.is_empty() { return [] }
  label = Label { spelling: "Old", name: folded.size.with_noun(noun) }
  [figures_row(label, comparisons.total(folded))]
}

fn figures_table(study: Study, comparison: Comparison, rows: [List<Text>], total: Figures) -> Text {
  var lines: List<List<Text>> = [["Code", "Name"] + figure_titles(study, comparison)]
  lines.extend(rows)
  lines.push(figures_row(Label { spelling: "Total", name: "" }, total))
  unicode.format_table(lines, List.filled(2, Align.left) + List.filled(7, Align.right))
}

fn figure_titles(study: Study, comparison: Comparison) -> List<Text> {
  [
    "{comparison.year} reported",
    "{comparison.year} restated",
    "{study.current().year}",
    "Difference",
    "Reclassified",
    "Real change",
    "Real %",
  ]
}

fn figures_row(label: Label, figures: Figures) -> List<Text> {
  [label.spelling, label.name] + money_cells(figures) + [real_percent(figures)]
}

fn money_cells(figures: Figures) -> List<Text> {
  [
    money.show(figures.reported),
    money.show(figures.restated),
    money.show(figures.current),
    money.show_change(figures.difference()),
    money.show_change(figures.reclassified()),
    money.show_change(figures.real_change()),
  ]
}

// A percentage of nothing, or of a net refund, would mislead.
fn real_percent(figures: Figures) -> Text {
  if figures.restated <= 0 { return "" }
  percent = 100.0 * F64(figures.real_change()) / F64(figures.restated)
  "{if percent > 0.0 { "+" } else { "" }}{percent.to_fixed(1)}%"
}

fn moves(study: Study, comparison: Comparison) -> Text {
  if comparison.moves.is_empty() { return "None.\n" }
  var rows: List<List<Text>> = [["In", "From", "To", "{comparison.year} amount", "Row of changes"]]
  for move in comparison.moves {
    rows.push([
      "{move.year}",
      study.account_label(move.from, comparison.year).spelling,
      study.account_label(move.to, comparison.year).spelling,
      money.show(move.amount),
      "{move.row}",
    ])
  }

  unicode.format_table(rows, [:left, :left, :left, :right, :right])
}

fn checks(study: Study) -> Text {
  var rows: List<List<Text>> = [["Year", "Detail lines", "Subtotals that add up"]]
  for budget in study.budgets {
    details = budget.entries.count(entry => entry.role is :detail(_, _))
    passed = budget.checks.count(check => check.adds_up())
    rows.push(["{budget.year}", "{details}", "{passed} of {budget.checks.size}"])
  }

  var body = unicode.format_table(rows, [:left, :right, :right])
  for note in findings.notes(study) { body.add("\n{note}\n") }
  body
}
