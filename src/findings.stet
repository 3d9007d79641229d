// What the clerk should look at before trusting a comparison.
import ./budgets { Budget }
import ./money
import ./restating
import ./sides { Side }
import ./studies { Study }
import ./subtotals { Check }

pub fn warnings(study: Study) -> List<Text> {
  claim every budget in study.budgets {
    budget_warnings(budget).all(warning => result.has(warning))
  }

  // A run never seems clean while a line is in question, a role was guessed or a subtotal is wrong.
  claim if result.is_empty() {
    every budget in study.budgets {
      budget.in_question.is_empty()
        and budget.doubtful.is_empty()
        and every check in budget.checks { check.stated == check.actual }
    }
  }

  study.budgets.flat_map(budget => budget_warnings(budget))
    + idle_mappings(study)
    + missing_sides(study)
    + idle_patterns(study)
}

fn budget_warnings(budget: Budget) -> List<Text> {
  claim every check in budget.checks {
    if check.stated != check.actual {
      result.has(wrong_subtotal(budget, check, budget.in_question.has(check.at)))
    }
  }

  // A line in question that's left out has one of those, with advice. Otherwise it's listed here.
  claim every at in budget.in_question {
    (any check in budget.checks { check.at == at and check.stated != check.actual })
      or result.has(counted_in_question(budget, budget.in_question))
  }

  claim every at in budget.doubtful { result.has(guessed_line(budget, at)) }

  claim if result.is_empty() {
    budget.in_question.is_empty()
      and budget.doubtful.is_empty()
      and every check in budget.checks { check.stated == check.actual }
  }

  in_question = Set.of(budget.in_question)
  var found = budget.checks
    .filter(check => not check.adds_up())
    .map(check => wrong_subtotal(budget, check, in_question.has(check.at)))
  counted = budget.in_question.filter(at => budget.entries[at].role is :detail(_, _))
  if not counted.is_empty() { found.push(counted_in_question(budget, counted)) }
  found + budget.doubtful.map(at => guessed_line(budget, at))
}

fn wrong_subtotal(budget: Budget, check: Check, is_in_question: Bool) -> Text {
  entry = budget.entries[check.at]
  place = "{budget.year} export, row {entry.line.row}"
  (stated, actual) = (money.show(check.stated), money.show(check.actual))
  if entry.role is :subtotal(:net, _) {
    return "{place}: the net is {stated}, but revenue less spending comes to {actual}"
  }

  advice = if is_in_question {
    "; if it's spending, writing detail in a Kind column would count it"
  } else {
    ""
  }

  "{place}: the subtotal is {stated}, but its detail lines come to {actual}{advice}"
}

// They were counted all together, so they share one warning.
fn counted_in_question(budget: Budget, counted: [Size]) -> Text {
  rows = counted.map(at => "{budget.entries[at].line.row}")
  "{budget.year} export, {if rows.size == 1 { "row" } else { "rows" }} {rows.join(", ")}: "
    + "taken for spending despite a code that ends in zeros, since more subtotals add up that way; "
    + "write detail or subtotal in a Kind column to settle it"
}

fn guessed_line(budget: Budget, at: Size) -> Text {
  entry = budget.entries[at]
  taken_for = if entry.role is :detail(_, _) { "spending" } else { "a subtotal" }
  "{budget.year} export, row {entry.line.row}: \"{entry.line.name}\" was taken for {taken_for}; "
    + "write detail or subtotal in a Kind column to settle it"
}

// A mapping that moves nothing is often mistyped, as when a spreadsheet turns 01 into 1.
fn idle_mappings(study: Study) -> List<Text> {
  used_rows =
    Set.of(study.comparisons.flat_map(comparison => comparison.moves.map(move => move.row)))
  var idle = List<Text>()
  for revision in study.revisions {
    if not restating.applies(revision, study.budgets[0].year, study.current().year) { continue }
    for mapping in revision.mappings {
      if not used_rows.has(mapping.row) {
        idle.push(
          "changes, row {mapping.row}: {mapping.from.text()} moved no account in {revision.year}"
        )
      }
    }
  }

  idle
}

fn missing_sides(study: Study) -> List<Text> {
  var missing = List<Text>()
  if not study.sides().are_apart() { return missing }
  for budget in study.budgets {
    for side in Side.all {
      if not budget.ledger.amounts.any((code, _) => budget.sides.side_of(code) == side) {
        missing.push("{budget.year} export: there's no {side.name}")
      }
    }
  }

  missing
}

fn idle_patterns(study: Study) -> List<Text> {
  study.sides().patterns
    .filter(
      pattern => not study.budgets.any(
        budget => budget.ledger.amounts.any((code, _) => pattern.matches(code))
      )
    )
    .map(pattern => "--revenue {pattern.spelling} matches no account")
}

// What the clerk is told, though it's no cause for a warning.
pub fn notes(study: Study) -> List<Text> {
  var found = List<Text>()
  if unapplied_note(study) is some(note) { found.push(note) }
  for budget in study.budgets {
    if budget.is_reversed {
      found.push("The {budget.year} export writes revenue as negative, so its signs were reversed.")
    }
  }

  found
}

// A table may be kept for many years.
fn unapplied_note(study: Study) -> Text? {
  years = study.revisions
    .filter(
      revision => not restating.applies(revision, study.budgets[0].year, study.current().year)
    )
    .map(revision => "{revision.year}")
  if years.is_empty() { return none }
  "The changes for {years.join(", ")} don't fall between these exports, and weren't applied."
}
