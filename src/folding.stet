// Sets a table's old lines apart, so that the report can show them as one.
import ./budgets { Budget }
import ./changes { Revision }
import ./codes { Code, Level }
import ./comparisons { Comparison, Item }
import ./ledgers { Ledger }
import ./restating { Move }

// The lines that are still shown, and those that one line replaces.
pub data Fold { shown: List<Item>, folded: List<Item> }

// In each column, the shown lines and the folded ones together come to what these accounts do.
spec fn Fold.adds_up_to(self, items: [Item]) -> Bool {
  @shown.sum(line => line.figures.reported.units) + @folded.sum(line => line.figures.reported.units)
      == items.sum(item => item.figures.reported.units)
    and @shown.sum(line => line.figures.restated.units)
        + @folded.sum(line => line.figures.restated.units)
      == items.sum(item => item.figures.restated.units)
    and @shown.sum(line => line.figures.current.units)
        + @folded.sum(line => line.figures.current.units)
      == items.sum(item => item.figures.current.units)
}

spec fn is_vacated(account: Item, current: Ledger, moves: [Move]) -> Bool {
  not current.has(account.code)
    and account.figures.restated == 0
    and any move in moves { move.from == account.code }
}

spec fn is_emptied(
  group: Item,
  items: [Item],
  current: Ledger,
  moves: [Move],
  level: Level,
) -> Bool {
  every item in items {
    if item.is_in(group.code, level) { is_vacated(item, current, moves) }
  }
}

// Folds the accounts that the current export doesn't have, if they were moved and have nothing
// left. The other old accounts may lack a mapping, so they have to stay visible.
pub fn accounts(items: [Item], current: Ledger, moves: [Move]) -> Fold {
  claim result.adds_up_to(items)
  claim if are_current(items, current) { are_unchanged(result.folded) }
  claim result.shown == items.filter(item => not is_vacated(item, current, moves))
  claim result.folded == items.filter(item => is_vacated(item, current, moves))

  moved = Set.of(moves.map(move => move.from))
  prove every code: Code {
    moved.has(code) == any move in moves { move.from == code }
  }

  fold(
    items,
    item => not current.has(item.code) and moved.has(item.code) and item.figures.restated == 0,
  )
}

// Folding never hides an account that has no mapping, or one whose money has really changed. Nor
// does it hide that account's group.
pub proof fn hides_nothing_real(
  comparison: Comparison,
  earlier: Budget,
  current: Budget,
  revisions: [Revision],
  items: [Item],
  account: Item,
  level: Level,
) {
  require comparison.is_of(earlier, current, revisions)
  require comparison.accounts.has(account) and items.has(account)
  require account.figures.restated != account.figures.current or every revision in revisions {
    if earlier.year < revision.year <= current.year {
      restating.is_unmapped(revision, account.code)
    }
  }

  claim accounts(items, current.ledger, comparison.moves).shown.has(account)
  claim any group in groups(items, current.ledger, comparison.moves, level).shown {
    account.is_in(group.code, level)
  }

  if account.figures.restated == account.figures.current {
    restating.unmapped_never_moves(
      comparison.moves, earlier.ledger, earlier.year, current.year, revisions, account.code,
    )
  }
}

// Summarizes one side's accounts, and folds the groups in which none of them keeps its own line.
pub fn groups(items: [Item], current: Ledger, moves: [Move], level: Level) -> Fold {
  claim result.adds_up_to(items)
  claim if are_current(items, current) { are_unchanged(result.folded) }
  claim if comparisons.groups(items, level) returns summary {
    result.shown == summary.filter(group => not is_emptied(group, items, current, moves, level))
      and result.folded == summary.filter(group => is_emptied(group, items, current, moves, level))
  }

  kept = Set.of(accounts(items, current, moves).shown.map(item => item.code.prefix(level)))
  prove every item in items {
    every code: Code { item.is_in(code, level) == (code == item.code.prefix(level)) }
  }

  prove every group: Item {
    is_emptied(group, items, current, moves, level) == not kept.has(group.code)
  }

  lines = comparisons.groups(items, level)
  proof filter_same(
    lines,
    group => is_emptied(group, items, current, moves, level),
    group => not kept.has(group.code),
  )
  prove every group in lines {
    if are_current(items, current) and not kept.has(group.code) {
      group.figures.restated == group.figures.current
    }
  } by {
    if are_current(items, current) and not kept.has(group.code) {
      sum_same(
        items.filter(item => item.is_in(group.code, level)),
        item => item.figures.restated.units,
        item => item.figures.current.units,
      )
    }
  }

  fold(lines, group => not kept.has(group.code))
}

// No Old line has a real change, in a table of accounts or in a summary, and nor does any line that
// it replaces.
pub proof fn old_lines_never_change(
  comparison: Comparison,
  earlier: Budget,
  current: Budget,
  revisions: [Revision],
  items: [Item],
  level: Level,
) {
  require comparison.is_of(earlier, current, revisions)
  require every item in items { comparison.accounts.has(item) }

  claim are_unchanged(accounts(items, current.ledger, comparison.moves).folded)
  claim are_unchanged(groups(items, current.ledger, comparison.moves, level).folded)
}

spec fn are_current(items: [Item], current: Ledger) -> Bool {
  every item in items { item.figures.current == current.amount(item.code) }
}

spec fn are_unchanged(lines: [Item]) -> Bool {
  lines.sum(line => line.figures.restated.units) == lines.sum(line => line.figures.current.units)
    and every line in lines { line.figures.restated == line.figures.current }
}

fn fold(items: [Item], is_folded: fn(Item) -> Bool) -> Fold {
  claim result.adds_up_to(items)
  claim result.shown == items.filter(item => not is_folded(item))
  claim result.folded == items.filter(item => is_folded(item))

  Fold {
    shown: items.filter(item => not is_folded(item)),
    folded: items.filter(item => is_folded(item)),
  }
}
