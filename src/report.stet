// Lays a study out as text, for people to read.
import printf
import unicode { Align }
import ./codes { Code }
import ./comparisons { Comparison, Figures, Item }
import ./findings
import ./folding { Fold }
import ./labels { Label }
import ./money
import ./sides { Side }
import ./studies { Study }

pub fn text(study: Study, warnings: [Text], folds_old: Bool = false) -> Text {
  var sections = List<Text>()
  if not warnings.is_empty() {
    lines = warnings.map(warning => "- {printf.replace_control_chars(warning)}\n")
    sections.push(section("Warnings", lines.join("")))
  }

  for _, comparison in reverse study.comparisons {
    sections += Chapter { study, comparison, folds_old }.sections()
  }

  sections.push(section("Checks", checks(study)))
  sections.join("\n")
}

fn section(title: Str, body: Str) -> Text { "{title}\n{"=".repeat(title.size)}\n{body}" }

// The part of the report that compares one earlier year with the current one.
data Chapter { study: read Study, comparison: read Comparison, folds_old: Bool }

// The accounts on one side, or all of them if revenue isn't kept apart.
data Listing { side: Side?, accounts: List<Item> }

fn Listing.title(self, subject: Str) -> Text {
  if @side is some(side) { "{side.name} {subject}" } else { subject }
}

// What each line of a table is for.
type Unit = group | account

fn Chapter.sections(self) -> List<Text> {
  listings = @listings()
  summaries = listings.map(listing => @section(listing.title("summary"), @summary(listing)))
  net: List<Text> = if @study.sides().are_apart() { [@section("net", @net())] } else { [] }
  accounts =
    listings.map(listing => @section(listing.title("accounts"), @figures_table(listing, :account)))
  summaries + net + accounts + [@section("money that was reclassified", @moves())]
}

fn Chapter.section(self, title: Str, body: Str) -> Text {
  section("{@comparison.year} to {@study.current().year}: {title}", body)
}

fn Chapter.listings(self) -> List<Listing> {
  if not @study.sides().are_apart() {
    return [Listing { side: none, accounts: @comparison.accounts }]
  }

  Side.all.map(side => Listing { side, accounts: @comparison.accounts_on(side) })
}

fn Chapter.summary(self, listing: Listing) -> Text {
  @figures_table(listing, :group) + @stranded_note(listing.accounts)
}

fn Chapter.stranded_note(self, accounts: [Item]) -> Text {
  stranded = accounts.filter(account => @study.is_stranded(account))
  if stranded.is_empty() { return "" }
  change = money.show_change(comparisons.total(stranded).real_change())
  count = stranded.size.with_noun("account", "accounts")
  "\nThe real change includes {change} from {count} that {@study.current().year} doesn't have.\n"
}

fn Chapter.figures_table(self, listing: Listing, unit: Unit) -> Text {
  Fold { shown, folded } = @fold(listing.accounts, unit)
  var rows: List<List<Text>> = [["Code", "Name"] + @figure_titles()]
  for item in shown { rows.push(@row(item, unit, listing.side)) }
  if not folded.is_empty() {
    label = Label { spelling: "Old", name: folded.size.with_noun(unit.name) }
    rows.push(figures_row(label, comparisons.total(folded)))
  }

  rows.push(figures_row(Label { spelling: "Total", name: "" }, comparisons.total(listing.accounts)))
  unicode.format_table(rows, List.filled(2, Align.left) + List.filled(7, Align.right))
}

// Returns a table's lines. Without --fold-old, they're all shown.
fn Chapter.fold(self, accounts: [Item], unit: Unit) -> Fold {
  current = @study.current().ledger
  match (unit, @folds_old) {
    (:group, false) => Fold { shown: comparisons.groups(accounts, @study.level), folded: [] }
    (:group, true) => folding.groups(accounts, current, @comparison.moves, @study.level)
    (:account, false) => Fold { shown: accounts, folded: [] }
    (:account, true) => folding.accounts(accounts, current, @comparison.moves)
  }
}

fn Chapter.row(self, item: Item, unit: Unit, side: Side?) -> List<Text> {
  match unit {
    :group => figures_row(@study.group_label(item.code, side, @comparison.year), item.figures)
    :account => figures_row(@account_label(item.code), item.figures) + [@study.remark(item)]
  }
}

fn Chapter.account_label(self, code: Code) -> Label { @study.account_label(code, @comparison.year) }

fn Chapter.net(self) -> Text {
  (revenue, spending) = (@comparison.total_on(:revenue), @comparison.total_on(:spending))
  rows: List<List<Text>> = [
    ["Side"] + @figure_titles(),
    ["Revenue"] + money_cells(revenue) + [real_percent(revenue)],
    ["Spending"] + money_cells(spending) + [real_percent(spending)],
    ["Net"] + money_cells(@comparison.net()),
  ]
  unicode.format_table(rows, [Align.left] + List.filled(7, Align.right))
}

fn Chapter.figure_titles(self) -> List<Text> {
  [
    "{@comparison.year} reported",
    "{@comparison.year} restated",
    "{@study.current().year}",
    "Difference",
    "Reclassified",
    "Real change",
    "Real %",
  ]
}

fn Chapter.moves(self) -> Text {
  if @comparison.moves.is_empty() { return "None.\n" }
  var rows: List<List<Text>> = [["In", "From", "To", "{@comparison.year} amount", "Row of changes"]]
  for move in @comparison.moves {
    rows.push([
      "{move.year}",
      @account_label(move.from).spelling,
      @account_label(move.to).spelling,
      money.show(move.amount),
      "{move.row}",
    ])
  }

  unicode.format_table(rows, [:left, :left, :left, :right, :right])
}

fn figures_row(label: Label, figures: Figures) -> List<Text> {
  [label.spelling, label.name] + money_cells(figures) + [real_percent(figures)]
}

fn money_cells(figures: Figures) -> List<Text> {
  [
    money.show(figures.reported),
    money.show(figures.restated),
    money.show(figures.current),
    money.show_change(figures.difference()),
    money.show_change(figures.reclassified()),
    money.show_change(figures.real_change()),
  ]
}

// A percentage of nothing, or of a net refund, would mislead.
fn real_percent(figures: Figures) -> Text {
  if figures.restated <= 0 { return "" }
  percent = 100.0 * F64(figures.real_change()) / F64(figures.restated)
  "{if percent > 0.0 { "+" } else { "" }}{percent.to_fixed(1)}%"
}

fn checks(study: Study) -> Text {
  var rows: List<List<Text>> = [["Year", "Detail lines", "Subtotals that add up"]]
  for budget in study.budgets {
    details = budget.entries.count(entry => entry.role is :detail(_, _))
    passed = budget.checks.count(check => check.adds_up())
    rows.push(["{budget.year}", "{details}", "{passed} of {budget.checks.size}"])
  }

  var body = unicode.format_table(rows, [:left, :right, :right])
  for note in findings.notes(study) { body.add("\n{note}\n") }
  body
}
