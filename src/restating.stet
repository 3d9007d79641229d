// Carries a year's money through each later revision of the chart of accounts.
import decimal
import ./budgets { Year }
import ./changes { Revision }
import ./codes { Code }
import ./ledgers { Ledger }
import ./mappings { Mapping, Tie }
import ./money { Usd }
import ./sides { Side, Sides }

// Money that changed accounts in `year`, because of `row` in the table of changes.
pub data Move { year: Year, row: Size, from: Code, to: Code, amount: Usd }

pub data Restatement { ledger: Ledger, moves: List<Move> }

// A move that would take an account, or part of one, to the other side.
pub data Crossing { move: Move }

pub spec fn cents_moved_to(moves: [Move], code: Code) -> Int {
  moves.sum(move => if move.to == code { move.amount.units } else { 0 })
}

spec fn cents_leaving(moves: [Move], sides: Sides, side: Side) -> Int {
  moves.sum(move => if sides.side_of(move.from) == side { move.amount.units } else { 0 })
}

spec fn cents_arriving(moves: [Move], sides: Sides, side: Side) -> Int {
  moves.sum(move => if sides.side_of(move.to) == side { move.amount.units } else { 0 })
}

// What an account holds after these moves.
pub spec fn balance(ledger: Ledger, moves: [Move], code: Code) -> Int {
  ledger.amount(code).units
    + cents_moved_to(moves, code)
    - moves_from(moves, code).sum(move => move.amount.units)
}

spec fn moves_from(moves: [Move], code: Code) -> [Move] { moves.filter(move => move.from == code) }

pub spec fn is_unmapped(revision: Revision, code: Code) -> Bool {
  every mapping in revision.mappings { not mapping.covers(code) }
}

// There's a move for each of the mapping's targets, to that target's new code. Together they take
// all of the account's cents, and each is less than a cent from its exact share.
spec fn is_division(moves: [Move], code: Code, cents: Int, mapping: Mapping) -> Bool {
  whole = mappings.whole_share.units
  moves.size == mapping.targets.size
    and moves.sum(move => move.amount.units) == cents
    and every at, target in mapping.targets {
      moves[at].row == target.row
        and mapping.leads(target, code, moves[at].to)
        and (moves[at].amount.units * whole - cents * target.share.units).abs() < whole
    }
}

// `moves` are the right ones out of an account that holds `cents` when the revision takes effect.
spec fn is_outflow(moves: [Move], code: Code, cents: Int, revision: Revision) -> Bool {
  if is_unmapped(revision, code) { return moves.is_empty() }
  (cents == 0 and moves.is_empty()) or any at, mapping in revision.mappings {
    mappings.wins(revision.mappings, at, code) and is_division(moves, code, cents, mapping)
  }
}

// Each account's moves in the revision's year are the right ones for what it holds by then.
spec fn follows(moves: [Move], ledger: Ledger, revision: Revision) -> Bool {
  earlier = moves.filter(move => move.year < revision.year)
  that_year = moves.filter(move => move.year == revision.year)
  every code: Code {
    is_outflow(moves_from(that_year, code), code, balance(ledger, earlier, code), revision)
  }
}

// These are the moves that the revisions after `year`, up to `current`, call for, and no others.
pub spec fn is_history(
  moves: [Move],
  ledger: Ledger,
  year: Year,
  current: Year,
  revisions: [Revision],
) -> Bool {
  due = revisions.filter(revision => year < revision.year <= current)
  (every revision in due { follows(moves, ledger, revision) }) and every move in moves {
    any revision in due { move.year == revision.year }
  }
}

// Nothing is moved out of an account that has no mapping in any year that applies.
pub proof fn unmapped_never_moves(
  moves: [Move],
  ledger: Ledger,
  year: Year,
  current: Year,
  revisions: [Revision],
  code: Code,
) {
  require is_history(moves, ledger, year, current, revisions)
  require every revision in revisions {
    if year < revision.year <= current { is_unmapped(revision, code) }
  }

  claim every move in moves { move.from != code }

  due = revisions.filter(revision => year < revision.year <= current)
  prove every revision in due {
    every move in moves {
      if move.year == revision.year { move.from != code }
    }
  } by {
    prove follows(moves, ledger, revision)
    prove is_unmapped(revision, code)
  }
}

// A year's export already uses the codes that took effect in that year.
pub fn applies(revision: Revision, year: Year, current: Year) -> Bool {
  year < revision.year <= current
}

// Restates the ledger of `year` under the chart of `current`.
pub fn restate(
  ledger: Ledger,
  year: Year,
  current: Year,
  revisions: [Revision],
  sides: Sides,
) -> Restatement {
  require every at in 1..revisions.size { revisions[at - 1].year < revisions[at].year }

  // Restating never changes a year's total by a cent.
  claim if succeeds { result.ledger.total_cents() == ledger.total_cents() }

  // Nor its revenue or its spending, and nothing crosses between them even for a year.
  claim if succeeds {
    every side: Side {
      result.ledger.cents_on(sides, side) == ledger.cents_on(sides, side)
    }
  }

  claim if succeeds {
    every move in result.moves { sides.side_of(move.from) == sides.side_of(move.to) }
  }

  // An account with no mapping keeps its code and its money, and gains only what's moved into it.
  claim if succeeds {
    every code: Code {
      if ledger.has(code) and every revision in revisions {
        if year < revision.year <= current { is_unmapped(revision, code) }
      } {
        result.ledger.has(code)
          and result.ledger.amount(code).units
            == ledger.amount(code).units + cents_moved_to(result.moves, code)
      }
    }
  }

  // Money moves as the winning mappings say, and an account changes by just what's moved.
  claim if succeeds { is_history(result.moves, ledger, year, current, revisions) }
  claim if succeeds {
    every code: Code {
      result.ledger.amount(code).units == balance(ledger, result.moves, code)
    }
  }

  // Nothing but a tie or a crossing stops it.
  claim if fails Crossing(crossing) {
    sides.side_of(crossing.move.from) != sides.side_of(crossing.move.to)
  }

  claim if fails Tie(tie) {
    any revision in revisions {
      year < revision.year <= current and mappings.is_tied(revision.mappings, tie.code)
    }
  }

  var restated = Restatement { ledger, moves: [] }
  for at, revision in revisions {
    invariant every code: Code {
      restated.ledger.amount(code).units == balance(ledger, restated.moves, code)
    }

    invariant is_history(restated.moves, ledger, year, current, revisions[..at])

    if not applies(revision, year, current) { continue }
    prove every earlier in revisions[..at] { earlier.year < revision.year }
    prove every move in restated.moves { move.year < revision.year }
    step = carry(restated.ledger, revision, sides)
    proof one_more_year(restated.moves, step.moves, ledger, revision)
    prove every earlier in revisions[..at] {
      if year < earlier.year <= current { follows(restated.moves + step.moves, ledger, earlier) }
    } by {
      later_moves(restated.moves, step.moves, ledger, earlier)
    }

    restated.ledger = step.ledger
    restated.moves += step.moves
  }

  restated
}

// Applies one year's mappings all at once, so that two accounts can swap codes.
fn carry(ledger: Ledger, revision: Revision, sides: Sides) -> Restatement {
  claim if succeeds { result.ledger.total_cents() == ledger.total_cents() }
  claim if succeeds {
    every side: Side {
      result.ledger.cents_on(sides, side) == ledger.cents_on(sides, side)
    }
  }

  claim if succeeds {
    every move in result.moves { sides.side_of(move.from) == sides.side_of(move.to) }
  }

  claim if succeeds {
    every code: Code {
      if ledger.has(code) and is_unmapped(revision, code) {
        result.ledger.has(code)
          and result.ledger.amount(code).units
            == ledger.amount(code).units + cents_moved_to(result.moves, code)
      }
    }
  }

  // A mapped account's money leaves its old code, for the new codes of the mapping that wins.
  claim if succeeds {
    every code: Code {
      is_outflow(moves_from(result.moves, code), code, ledger.amount(code).units, revision)
    }
  }

  claim if succeeds {
    every code: Code {
      result.ledger.amount(code).units
        == cents_moved_to(result.moves, code)
          + if is_unmapped(revision, code) { ledger.amount(code).units } else { 0 }
    }
  }

  claim if succeeds {
    every move in result.moves { move.year == revision.year }
  }

  claim if fails Crossing(crossing) {
    sides.side_of(crossing.move.from) != sides.side_of(crossing.move.to)
  }

  claim if fails Tie(tie) {
    ledger.has(tie.code) and mappings.is_tied(revision.mappings, tie.code)
  }

  var carried = Ledger {}, moves = List<Move>()
  for code, amount in ledger.amounts {
    invariant every done: Code {
      if ledger.has(done) and not _rest.has(done) {
        is_outflow(moves_from(moves, done), done, ledger.amount(done).units, revision)
      } else {
        moves_from(moves, done).is_empty()
      }
    }

    invariant every done: Code {
      if ledger.has(done) and not _rest.has(done) and is_unmapped(revision, done) {
        carried.has(done) and carried.amount(done) == ledger.amount(done)
      } else {
        not carried.has(done)
      }
    }

    invariant every side: Side {
      carried.cents_on(sides, side)
          + cents_leaving(moves, sides, side)
          + _rest.entry_list()
            .sum(entry => if sides.side_of(entry.key) == side { entry.value.units } else { 0 })
        == ledger.cents_on(sides, side)
    }

    match mappings.choose(revision.mappings, code) {
      some(at) => moves += divide(code, amount, revision.mappings[at], revision.year)
      none => carried.add(code, amount)
    }
  }

  for move in moves {
    if sides.side_of(move.from) != sides.side_of(move.to) { fail Crossing { move } }
  }

  prove every side: Side {
    cents_arriving(moves, sides, side) == cents_leaving(moves, sides, side)
  }

  deliver(edit carried, moves)
  Restatement { ledger: carried, moves }
}

fn deliver(edit ledger: Ledger, moves: [Move]) {
  claim ledger.total_cents() == (old ledger).total_cents() + moves.sum(move => move.amount.units)
  claim every sides: Sides, side: Side {
    ledger.cents_on(sides, side)
      == (old ledger).cents_on(sides, side) + cents_arriving(moves, sides, side)
  }

  claim every code: Code {
    if (old ledger).has(code) { ledger.has(code) }
  }

  claim every code: Code {
    ledger.amount(code).units == (old ledger).amount(code).units + cents_moved_to(moves, code)
  }

  for move in moves { ledger.add(move.to, move.amount) }
}

fn divide(code: Code, amount: Usd, mapping: Mapping, year: Year) -> List<Move> {
  claim is_division(result, code, amount.units, mapping)
  claim every move in result { move.from == code and move.year == year }
  claim every sides: Sides, side: Side {
    cents_leaving(result, sides, side) == if sides.side_of(code) == side { amount.units } else { 0 }
  }

  parts = decimal.split_by_weights(amount.units, mapping.targets.map(target => target.share.units))
    else panic("a mapping has a target, and every share is positive")
  var moves = List<Move>()
  for at, target in mapping.targets {
    to = mapping.new_code(target, code)
    moves.push(Move { year, row: target.row, from: code, to, amount: Usd.units(parts[at]) })
  }

  moves
}

// A year's moves can be told from the earlier ones by their year.
proof fn one_more_year(before: [Move], added: [Move], ledger: Ledger, revision: Revision) {
  require every move in before { move.year < revision.year }
  require every move in added { move.year == revision.year }
  require every code: Code {
    is_outflow(moves_from(added, code), code, balance(ledger, before, code), revision)
  }

  claim follows(before + added, ledger, revision)

  prove (before + added).filter(move => move.year < revision.year) == before
  prove (before + added).filter(move => move.year == revision.year) == added
}

// Later moves don't disturb what's known of an earlier year.
proof fn later_moves(before: [Move], added: [Move], ledger: Ledger, revision: Revision) {
  require follows(before, ledger, revision)
  require every move in added { move.year > revision.year }
  claim follows(before + added, ledger, revision)

  prove (before + added).filter(move => move.year < revision.year)
    == before.filter(move => move.year < revision.year)
  prove (before + added).filter(move => move.year == revision.year)
    == before.filter(move => move.year == revision.year)
}
