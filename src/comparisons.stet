// Splits each difference between two years into reclassification and real change.
import ./budgets { Budget, Year }
import ./changes { Revision }
import ./codes { Code, Level }
import ./ledgers { Ledger }
import ./money { Usd }
import ./restating { Move }
import ./sides { Side, Sides }

// `reported` and `restated` are the earlier year's amounts, under its own chart and the current
// one.
pub data Figures { reported: Usd = 0, restated: Usd = 0, current: Usd = 0 }

pub fn Figures.reclassified(self) -> Usd {
  claim @reported.units + result.units == @restated.units

  @restated - @reported
}

pub fn Figures.real_change(self) -> Usd {
  claim @restated.units + result.units == @current.units

  @current - @restated
}

pub fn Figures.difference(self) -> Usd {
  claim @reported.units + result.units == @current.units
  claim if @reclassified() returns moved and @real_change() returns real {
    result.units == moved.units + real.units
  }

  @current - @reported
}

// An account, or a group of them.
pub data Item { code: Code, figures: Figures }

spec fn has_one_row_each(items: [Item]) -> Bool { items.all_distinct(item => item.code) }

spec fn has_row(items: [Item], code: Code) -> Bool {
  any item in items { item.code == code }
}

spec fn reported_on(items: [Item], sides: Sides, side: Side) -> Int {
  items.sum(item => if sides.side_of(item.code) == side { item.figures.reported.units } else { 0 })
}

spec fn restated_on(items: [Item], sides: Sides, side: Side) -> Int {
  items.sum(item => if sides.side_of(item.code) == side { item.figures.restated.units } else { 0 })
}

spec fn current_on(items: [Item], sides: Sides, side: Side) -> Int {
  items.sum(item => if sides.side_of(item.code) == side { item.figures.current.units } else { 0 })
}

pub type Comparison {
  pub readonly year: Year,
  pub readonly sides: Sides,
  pub readonly accounts: List<Item>,  // These are sorted by code.
  pub readonly moves: List<Move>,
}
  // Across the town, reclassifications cancel out.
  claim @accounts.sum(item => item.figures.restated.units)
    == @accounts.sum(item => item.figures.reported.units)
  // So they do on each side.
  claim every side: Side {
    restated_on(@accounts, @sides, side) == reported_on(@accounts, @sides, side)
  }

  claim has_one_row_each(@accounts)

// The moves are those that the revisions call for, each row has its own account's figures, each
// side's rows come to what the exports have on that side, and no account that's in either export or
// that holds restated money lacks a row.
pub spec fn Comparison.is_of(
  self,
  earlier: Budget,
  current: Budget,
  revisions: [Revision],
) -> Bool {
  @year == earlier.year
    and @sides == current.sides
    and restating.is_history(@moves, earlier.ledger, earlier.year, current.year, revisions)
    and (every account in @accounts {
      account.figures.reported == earlier.ledger.amount(account.code)
        and account.figures.restated.units
          == restating.balance(earlier.ledger, @moves, account.code)
        and account.figures.current == current.ledger.amount(account.code)
    })
    and (every side: Side {
      restated_on(@accounts, @sides, side) == earlier.ledger.cents_on(@sides, side)
        and current_on(@accounts, @sides, side) == current.ledger.cents_on(@sides, side)
    })
    and every code: Code {
      if earlier.ledger.has(code)
          or current.ledger.has(code)
          or restating.balance(earlier.ledger, @moves, code) != 0 {
        has_row(@accounts, code)
      }
    }
}

pub fn compare(earlier: Budget, current: Budget, revisions: [Revision]) -> Comparison {
  claim if succeeds { result.is_of(earlier, current, revisions) }
  claim if succeeds {
    result.accounts.sum(item => item.figures.restated.units) == earlier.ledger.total_cents()
      and result.accounts.sum(item => item.figures.current.units) == current.ledger.total_cents()
  }

  restated = restating.restate(earlier.ledger, earlier.year, current.year, revisions, current.sides)
  accounts = sorted_items(side_by_side(earlier.ledger, restated.ledger, current.ledger))
  prove every side: Side {
    reported_on(accounts, current.sides, side) == earlier.ledger.cents_on(current.sides, side)
      and restated_on(accounts, current.sides, side)
        == restated.ledger.cents_on(current.sides, side)
      and current_on(accounts, current.sides, side) == current.ledger.cents_on(current.sides, side)
  } by {
    rows_add_up(
      accounts,
      item => item.figures.reported,
      SpecMap.of(earlier.ledger.amounts),
      current.sides,
      side,
    )
    rows_add_up(
      accounts,
      item => item.figures.restated,
      SpecMap.of(restated.ledger.amounts),
      current.sides,
      side,
    )
    rows_add_up(
      accounts,
      item => item.figures.current,
      SpecMap.of(current.ledger.amounts),
      current.sides,
      side,
    )
  }

  Comparison { year: earlier.year, sides: current.sides, accounts, moves: restated.moves }
}

// A column that has each account's amount once comes to the same as those amounts, on either side.
proof fn rows_add_up(
  items: [Item],
  column: fn(Item) -> Usd,
  amounts: SpecMap<Code, Usd>,
  sides: Sides,
  side: Side,
) {
  require has_one_row_each(items)
  require every item in items { column(item) == (amounts.get(item.code) else 0) }
  require every code: Code {
    if amounts.has(code) { has_row(items, code) }
  }

  claim items.sum(item => if sides.side_of(item.code) == side { column(item).units } else { 0 })
    == amounts.entry_list()
      .sum(entry => if sides.side_of(entry.key) == side { entry.value.units } else { 0 })

  if items.last() is some(last) {
    rows_add_up(items[..items.size - 1], column, amounts.without(last.code), sides, side)
  }
}

fn side_by_side(reported: Ledger, restated: Ledger, current: Ledger) -> Map<Code, Figures> {
  claim result.values().sum(figures => figures.reported.units) == reported.total_cents()
  claim result.values().sum(figures => figures.restated.units) == restated.total_cents()
  claim result.values().sum(figures => figures.current.units) == current.total_cents()
  claim every code: Code {
    result.has(code) == (reported.has(code) or restated.has(code) or current.has(code))
  }

  claim every code: Code {
    figures_in(result, code) == Figures {
      reported: reported.amount(code),
      restated: restated.amount(code),
      current: current.amount(code),
    }
  }

  var by_code = Map<Code, Figures>()
  for code, amount in reported.amounts {
    invariant every other: Code {
      figures_in(by_code, other)
        == Figures { reported: if _rest.has(other) { 0 } else { reported.amount(other) } }
    }

    by_code.get_or_insert(code, Figures {}).reported += amount
  }

  for code, amount in restated.amounts {
    invariant every other: Code {
      figures_in(by_code, other) == Figures {
        reported: reported.amount(other),
        restated: if _rest.has(other) { 0 } else { restated.amount(other) },
      }
    }

    by_code.get_or_insert(code, Figures {}).restated += amount
  }

  for code, amount in current.amounts {
    invariant every other: Code {
      figures_in(by_code, other) == Figures {
        reported: reported.amount(other),
        restated: restated.amount(other),
        current: if _rest.has(other) { 0 } else { current.amount(other) },
      }
    }

    by_code.get_or_insert(code, Figures {}).current += amount
  }

  by_code
}

spec fn figures_in(by_code: Map<Code, Figures>, code: Code) -> Figures {
  by_code.get(code) else Figures {}
}

fn sorted_items(by_code: Map<Code, Figures>) -> List<Item> {
  claim has_one_row_each(result)
  claim every item in result { by_code.get(item.code) == item.figures }
  claim every code, _ in by_code { has_row(result, code) }
  claim result.sum(item => item.figures.reported.units)
    == by_code.values().sum(figures => figures.reported.units)
  claim result.sum(item => item.figures.restated.units)
    == by_code.values().sum(figures => figures.restated.units)
  claim result.sum(item => item.figures.current.units)
    == by_code.values().sum(figures => figures.current.units)

  by_code.entry_list()
    .map(entry => Item { code: entry.key, figures: entry.value })
    .sorted_by(item => item.code)
}

spec fn Figures.adds_up(self, items: [Item]) -> Bool {
  @reported.units == items.sum(item => item.figures.reported.units)
    and @restated.units == items.sum(item => item.figures.restated.units)
    and @current.units == items.sum(item => item.figures.current.units)
}

pub spec fn Item.is_in(self, group: Code, level: Int) -> Bool {
  group.segments == @code.segments[..max(0, min(level, @code.segments.size))]
}

pub fn Comparison.accounts_on(self, side: Side) -> List<Item> {
  // Every account is listed once, on its own side and not on the other.
  claim has_one_row_each(result)
  claim every item: Item {
    result.has(item) == (@accounts.has(item) and @sides.side_of(item.code) == side)
  }

  @accounts.filter(account => @sides.side_of(account.code) == side)
}

pub fn Comparison.total_on(self, side: Side) -> Figures {
  claim result.reported.units == reported_on(@accounts, @sides, side)
  claim result.restated.units == restated_on(@accounts, @sides, side)
  claim result.current.units == current_on(@accounts, @sides, side)

  total(@accounts_on(side))
}

pub fn Comparison.net(self) -> Figures {
  claim if @total_on(:revenue) returns revenue and @total_on(:spending) returns spending {
    result.reported.units == revenue.reported.units - spending.reported.units
      and result.restated.units == revenue.restated.units - spending.restated.units
      and result.current.units == revenue.current.units - spending.current.units
  }

  // Restating never changes the net.
  claim result.restated == result.reported

  (revenue, spending) = (@total_on(:revenue), @total_on(:spending))
  Figures {
    reported: revenue.reported - spending.reported,
    restated: revenue.restated - spending.restated,
    current: revenue.current - spending.current,
  }
}

// Adds up the accounts that share their first `level` segments.
pub fn groups(accounts: [Item], level: Level) -> List<Item> {
  claim has_one_row_each(result)
  claim every account in accounts {
    any group in result { account.is_in(group.code, level) }
  }

  claim every group in result {
    group.figures.adds_up(accounts.filter(account => account.is_in(group.code, level)))
  }

  claim result.sum(group => group.figures.reported.units)
    == accounts.sum(account => account.figures.reported.units)
  claim result.sum(group => group.figures.restated.units)
    == accounts.sum(account => account.figures.restated.units)
  claim result.sum(group => group.figures.current.units)
    == accounts.sum(account => account.figures.current.units)

  var by_code = Map<Code, Figures>()
  for at, account in accounts {
    invariant every group: Code {
      figures_in(by_code, group).adds_up(accounts[..at].filter(done => done.is_in(group, level)))
    }

    invariant by_code.values().sum(figures => figures.reported.units)
      == accounts[..at].sum(done => done.figures.reported.units)
    invariant by_code.values().sum(figures => figures.restated.units)
      == accounts[..at].sum(done => done.figures.restated.units)
    invariant by_code.values().sum(figures => figures.current.units)
      == accounts[..at].sum(done => done.figures.current.units)

    invariant every done in accounts[..at] {
      any group, _ in by_code { done.is_in(group, level) }
    }

    prove every group: Code {
      account.is_in(group, level) == (group == account.code.prefix(level))
    }

    prove every group: Code {
      accounts[..at + 1].filter(done => done.is_in(group, level))
        == accounts[..at].filter(done => done.is_in(group, level))
          + if account.is_in(group, level) { [account] } else { [] }
    }

    by_code.get_or_insert(account.code.prefix(level), Figures {}).add(account.figures)
  }

  sorted_items(by_code)
}

pub fn total(items: [Item]) -> Figures {
  claim result.adds_up(items)

  var sum = Figures {}
  for item in items { sum.add(item.figures) }
  sum
}

fn Figures.add(edit self, other: Figures) {
  claim @reported.units == old @reported.units + other.reported.units
  claim @restated.units == old @restated.units + other.restated.units
  claim @current.units == old @current.units + other.current.units

  @reported += other.reported
  @restated += other.restated
  @current += other.current
}
