// What the clerk should look at before trusting a comparison.
import ./budgets { Budget }
import ./money
import ./restating
import ./studies { Study }

pub fn warnings(study: Study) -> List<Text> {
  study.budgets.flat_map(
    budget => wrong_subtotals(budget) + counted_in_question(budget) + guessed_lines(budget)
  ) + idle_mappings(study)
}

fn wrong_subtotals(budget: Budget) -> List<Text> {
  in_question = Set.of(budget.in_question)
  budget.checks.filter(check => not check.adds_up()).map(check => {
    advice = if in_question.has(check.at) {
      "; if it's spending, writing detail in a Kind column would count it"
    } else {
      ""
    }

    row = budget.entries[check.at].line.row
    "{budget.year} export, row {row}: the subtotal is {money.show(check.stated)}, "
      + "but its detail lines come to {money.show(check.actual)}{advice}"
  })
}

// They were counted all together, so they share one warning.
fn counted_in_question(budget: Budget) -> List<Text> {
  rows = budget.in_question
    .filter(at => budget.entries[at].role is :detail(_, _))
    .map(at => "{budget.entries[at].line.row}")
  if rows.is_empty() { return [] }
  [
    "{budget.year} export, {if rows.size == 1 { "row" } else { "rows" }} {rows.join(", ")}: "
      + "taken for spending despite a code that ends in zeros, since more subtotals add up that way; "
      + "write detail or subtotal in a Kind column to settle it",
  ]
}

fn guessed_lines(budget: Budget) -> List<Text> {
  budget.doubtful.map(at => {
    entry = budget.entries[at]
    taken_for = if entry.role is :detail(_, _) { "spending" } else { "a subtotal" }
    "{budget.year} export, row {entry.line.row}: \"{entry.line.name}\" was taken for {taken_for}; "
      + "write detail or subtotal in a Kind column to settle it"
  })
}

// A mapping that moves nothing is often mistyped, as when a spreadsheet turns 01 into 1.
fn idle_mappings(study: Study) -> List<Text> {
  used_rows =
    Set.of(study.comparisons.flat_map(comparison => comparison.moves.map(move => move.row)))
  var idle = List<Text>()
  for revision in study.revisions {
    if not restating.applies(revision, study.budgets[0].year, study.current().year) { continue }
    for mapping in revision.mappings {
      if not used_rows.has(mapping.row) {
        idle.push(
          "changes, row {mapping.row}: {mapping.from.text()} moved no account in {revision.year}"
        )
      }
    }
  }

  idle
}

// A table may be kept for many years, so this is no cause for a warning.
pub fn unapplied_years(study: Study) -> List<Text> {
  study.revisions
    .filter(
      revision => not restating.applies(revision, study.budgets[0].year, study.current().year)
    )
    .map(revision => "{revision.year}")
}
