// Everything that a run works out: each earlier year, compared with the current one.
import ./budgets { Budget, Year }
import ./changes { Revision }
import ./codes { Code, Level }
import ./comparisons { Comparison, Item }
import ./labels { Label, Labels }
import ./sides { Side, Sides }

pub type Study {
  pub readonly budgets: List<Budget>,  // These run from the earliest year to the current one.
  pub readonly revisions: List<Revision>,
  pub readonly comparisons: List<Comparison>,
  pub readonly level: Level,
  labels: Map<Year, Labels>,
}
  // The latest year is the current one, and each of the others is compared with it.
  claim @budgets.size == @comparisons.size + 1
  claim every budget in @budgets { budget.year <= @budgets[@comparisons.size].year }
  // A code is on the same side in every year.
  claim every budget in @budgets { budget.sides == @budgets[@comparisons.size].sides }
  claim every at, comparison in @comparisons {
    comparison.is_of(@budgets[at], @budgets[@comparisons.size], @revisions)
  }

pub fn Study.new(
  take budgets: List<Budget>,
  take revisions: List<Revision>,
  level: Level?,
) -> Study {
  require budgets.size >= 2
  require every budget in budgets { budget.sides == budgets[0].sides }

  claim if succeeds {
    is_permutation(result.budgets, old budgets) and result.revisions == old revisions
  }

  budgets.sort_by(budget => budget.year)
  current = budgets[budgets.size - 1]
  compared =
    budgets[..budgets.size - 1].map(earlier => comparisons.compare(earlier, current, revisions))
  group_level = level else default_level(current)
  labels =
    Map.of(budgets, budget => (budget.year, Labels(budget.entries, group_level, budget.sides)))
  Study { budgets, revisions, comparisons: compared, level: group_level, labels }
}

// The last segment is usually the kind of expense, so the ones before it name a department.
fn default_level(current: Budget) -> Level {
  var level: Level = 1
  for code, _ in current.ledger.amounts { level = max(level, code.segments.size - 1) }
  level
}

pub fn Study.current(self) -> read Budget { @budgets[@budgets.size - 1] }

pub fn Study.sides(self) -> read Sides { @current().sides }

pub fn Study.account_label(self, code: Code, earlier: Year) -> Label {
  @find_label(code, earlier, labels => labels.accounts.get(code))
}

pub fn Study.group_label(self, code: Code, side: Side?, earlier: Year) -> Label {
  @find_label(code, earlier, labels => labels.group(code, side))
}

// Prefers the current chart's label, and then that of the year it's compared with.
fn Study.find_label(self, code: Code, earlier: Year, find: fn(Labels) -> Label?) -> Label {
  preferred: List<Year> = [@current().year, earlier]
  for year in preferred + @labels.keys() {
    if find(@labels[year]) is some(label) { return label }
  }

  Label { spelling: code.text(), name: "" }
}

// Says whether restated money is left under a code that the current export doesn't have. Either
// the spending ended, or a mapping is missing or mistyped.
pub fn Study.is_stranded(self, account: Item) -> Bool {
  account.figures.restated != 0 and not @current().ledger.has(account.code)
}

pub fn Study.remark(self, account: Item) -> Text {
  if @is_stranded(account) { return "not in {@current().year}" }
  if account.figures.restated == 0 and account.figures.current != 0 { "new" } else { "" }
}
