// One year's spending, as its own export reports it.
import ./codes { Code }
import ./exports { Line }
import ./ledgers { Ledger }
import ./outline { Entry }
import ./readings { Reading }
import ./sheets { Invalid }
import ./subtotals { Check }

pub type Year = Int where 1000 <= it <= 9999

pub type Budget {
  pub readonly year: Year,
  pub readonly entries: List<Entry>,
  pub readonly doubtful: List<Size>,  // These are the indexes of entries whose roles were guessed.
  pub readonly in_question: List<Size>,  // These are indexes too. README.md gives the rule.
  pub readonly checks: List<Check>,
  pub readonly spending: Ledger,
}
  // Spending is the detail lines, each counted once, and nothing else.
  claim @spending.total_cents() == @entries.sum(entry => spent_cents(entry))
  claim @checks.size == @entries.count(entry => entry.role is :subtotal(_, _))

spec fn spent_cents(entry: Entry) -> Int {
  if entry.role is :detail(_, amount) { amount.units } else { 0 }
}

spec fn spent_cents_on(entry: Entry, account: Code) -> Int {
  if entry.role is :detail(code, amount) and code == account { amount.units } else { 0 }
}

pub fn Budget.new(year: Year, lines: [Line]) -> Budget {
  (reading, in_question) = readings.choose(lines)
  Reading { entries, guesses, checks } = take reading
  if guesses.unexplained.first() is some(at) {
    fail Invalid {
      row: entries[at].line.row,
      message: "this amount has no account code, and isn't the total of the lines above it",
    }
  }

  spending = spending_of(entries)
  if spending.amounts.is_empty() {
    fail Invalid { row: none, message: "there are no detail lines" }
  }

  Budget { year, entries, doubtful: guesses.doubtful, in_question, checks, spending }
}

fn spending_of(entries: [Entry]) -> Ledger {
  claim result.total_cents() == entries.sum(entry => spent_cents(entry))
  claim every code: Code {
    result.amount(code).units == entries.sum(entry => spent_cents_on(entry, code))
  }

  var spending = Ledger {}
  for entry in entries {
    if entry.role is :detail(code, amount) { spending.add(code, amount) }
  }

  spending
}
