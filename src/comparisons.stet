// Splits each difference between two years into reclassification and real change.
import ./budgets { Budget, Year }
import ./changes { Revision }
import ./codes { Code, Level }
import ./ledgers { Ledger }
import ./money { Usd }
import ./restating { Move }

// `reported` and `restated` are the earlier year's spending, under its own chart and the current
// one.
pub data Figures { reported: Usd = 0, restated: Usd = 0, current: Usd = 0 }

pub fn Figures.reclassified(self) -> Usd { @restated - @reported }

pub fn Figures.real_change(self) -> Usd { @current - @restated }

pub fn Figures.difference(self) -> Usd { @current - @reported }

claim every figures: Figures {
  figures.difference().units == figures.reclassified().units + figures.real_change().units
}

// An account, or a group of them.
pub data Item { code: Code, figures: Figures }

pub type Comparison {
  pub readonly year: Year,
  pub readonly accounts: List<Item>,  // These are sorted by code.
  pub readonly moves: List<Move>,
}
  // Across the town, reclassifications cancel out.
  claim @accounts.sum(item => item.figures.restated.units)
    == @accounts.sum(item => item.figures.reported.units)

pub fn compare(earlier: Budget, current: Budget, revisions: [Revision]) -> Comparison {
  claim if succeeds {
    result.accounts.sum(item => item.figures.restated.units) == earlier.spending.total_cents()
      and result.accounts.sum(item => item.figures.current.units) == current.spending.total_cents()
  }

  restated = restating.restate(earlier.spending, earlier.year, current.year, revisions)
  accounts = sorted_items(side_by_side(earlier.spending, restated.spending, current.spending))
  Comparison { year: earlier.year, accounts, moves: restated.moves }
}

fn side_by_side(reported: Ledger, restated: Ledger, current: Ledger) -> Map<Code, Figures> {
  claim result.values().sum(figures => figures.reported.units) == reported.total_cents()
  claim result.values().sum(figures => figures.restated.units) == restated.total_cents()
  claim result.values().sum(figures => figures.current.units) == current.total_cents()

  var by_code = Map<Code, Figures>()
  for code, amount in reported.amounts {
    by_code.get_or_insert(code, Figures {}).reported += amount
  }

  for code, amount in restated.amounts {
    by_code.get_or_insert(code, Figures {}).restated += amount
  }

  for code, amount in current.amounts { by_code.get_or_insert(code, Figures {}).current += amount }
  by_code
}

fn sorted_items(by_code: Map<Code, Figures>) -> List<Item> {
  by_code.entry_list()
    .map(entry => Item { code: entry.key, figures: entry.value })
    .sorted_by(item => item.code)
}

// Adds up the accounts that share their first `level` segments.
pub fn Comparison.groups(self, level: Level) -> List<Item> {
  var by_code = Map<Code, Figures>()
  for account in @accounts {
    by_code.get_or_insert(account.code.prefix(level), Figures {}).add(account.figures)
  }

  sorted_items(by_code)
}

pub fn total(items: [Item]) -> Figures {
  var sum = Figures {}
  for item in items { sum.add(item.figures) }
  sum
}

fn Figures.add(edit self, other: Figures) {
  @reported += other.reported
  @restated += other.restated
  @current += other.current
}
