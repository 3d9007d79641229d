// Carries a year's spending through each later revision of the chart of accounts.
import decimal
import ./budgets { Year }
import ./changes { Revision }
import ./codes { Code }
import ./ledgers { Ledger }
import ./mappings { Mapping }
import ./money { Usd }

// Money that changed accounts in `year`, because of `row` in the table of changes.
pub data Move { year: Year, row: Size, from: Code, to: Code, amount: Usd }

pub data Restatement { spending: Ledger, moves: List<Move> }

spec fn cents_moved_to(moves: [Move], code: Code) -> Int {
  moves.sum(move => if move.to == code { move.amount.units } else { 0 })
}

spec fn is_unmapped(revision: Revision, code: Code) -> Bool {
  every mapping in revision.mappings { not mapping.covers(code) }
}

// A year's export already uses the codes that took effect in that year.
pub fn applies(revision: Revision, year: Year, current: Year) -> Bool {
  year < revision.year <= current
}

// Restates the spending of `year` under the chart of `current`.
pub fn restate(spending: Ledger, year: Year, current: Year, revisions: [Revision]) -> Restatement {
  require every at in 1..revisions.size { revisions[at - 1].year < revisions[at].year }

  // Restating never changes a year's total by a cent.
  claim if succeeds { result.spending.total_cents() == spending.total_cents() }

  // An account with no mapping keeps its code and its money, and gains only what's moved into it.
  claim if succeeds {
    every code: Code {
      if spending.has(code) and every revision in revisions {
        if year < revision.year <= current { is_unmapped(revision, code) }
      } {
        result.spending.has(code)
          and result.spending.amount(code).units
            == spending.amount(code).units + cents_moved_to(result.moves, code)
      }
    }
  }

  var restated = Restatement { spending, moves: [] }
  for revision in revisions {
    if not applies(revision, year, current) { continue }
    step = carry(restated.spending, revision)
    restated.spending = step.spending
    restated.moves += step.moves
  }

  restated
}

// Applies one year's mappings all at once, so that two accounts can swap codes.
fn carry(spending: Ledger, revision: Revision) -> Restatement {
  claim if succeeds { result.spending.total_cents() == spending.total_cents() }
  claim if succeeds {
    every code: Code {
      if spending.has(code) and is_unmapped(revision, code) {
        result.spending.has(code)
          and result.spending.amount(code).units
            == spending.amount(code).units + cents_moved_to(result.moves, code)
      }
    }
  }

  var carried = Ledger {}, moves = List<Move>()
  for code, amount in spending.amounts {
    invariant every done: Code {
      if spending.has(done) and not _rest.has(done) and is_unmapped(revision, done) {
        carried.has(done) and carried.amount(done) == spending.amount(done)
      } else {
        not carried.has(done)
      }
    }

    match mappings.choose(revision.mappings, code) {
      some(at) => moves += divide(code, amount, revision.mappings[at], revision.year)
      none => carried.add(code, amount)
    }
  }

  deliver(edit carried, moves)
  Restatement { spending: carried, moves }
}

fn deliver(edit ledger: Ledger, moves: [Move]) {
  claim ledger.total_cents() == (old ledger).total_cents() + moves.sum(move => move.amount.units)
  claim every code: Code {
    if (old ledger).has(code) { ledger.has(code) }
  }

  claim every code: Code {
    ledger.amount(code).units == (old ledger).amount(code).units + cents_moved_to(moves, code)
  }

  for move in moves { ledger.add(move.to, move.amount) }
}

fn divide(code: Code, amount: Usd, mapping: Mapping, year: Year) -> List<Move> {
  claim result.size == mapping.targets.size
  claim result.sum(move => move.amount.units) == amount.units

  // Each part is less than a cent from its exact share.
  spec whole = mapping.targets.sum(target => target.share.units)
  claim every at, target in mapping.targets {
    (result[at].amount.units * whole - amount.units * target.share.units).abs() < whole
  }

  parts = decimal.split_by_weights(amount.units, mapping.targets.map(target => target.share.units))
    else panic("a mapping has a target, and every share is positive")
  var moves = List<Move>()
  for at, target in mapping.targets {
    to = mapping.new_code(target, code)
    moves.push(Move { year, row: target.row, from: code, to, amount: Usd.units(parts[at]) })
  }

  moves
}
