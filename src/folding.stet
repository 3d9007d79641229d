// Sets a table's old lines apart, so that the report can show them as one.
import ./codes { Level }
import ./comparisons { Item }
import ./ledgers { Ledger }
import ./restating { Move }

// The lines that are still shown, and those that one line replaces.
pub data Fold { shown: List<Item>, folded: List<Item> }

// Folds the accounts that the current export doesn't have, if they were moved and have nothing
// left. The other old accounts may lack a mapping, so they have to stay visible.
pub fn accounts(items: [Item], current: Ledger, moves: [Move]) -> Fold {
  moved = Set.of(moves.map(move => move.from))
  fold(
    items,
    item => not current.has(item.code) and moved.has(item.code) and item.figures.restated == 0,
  )
}

// Summarizes one side's accounts, and folds the groups in which the current export has none of
// them.
pub fn groups(items: [Item], current: Ledger, level: Level) -> Fold {
  in_use = Set.of(items.filter(item => current.has(item.code)).map(item => item.code.prefix(level)))
  fold(comparisons.groups(items, level), group => not in_use.has(group.code))
}

fn fold(items: [Item], is_folded: fn(Item) -> Bool) -> Fold {
  Fold {
    shown: items.filter(item => not is_folded(item)),
    folded: items.filter(item => is_folded(item)),
  }
}
