// One year's spending, as its own export reports it.
import ./codes { Code }
import ./exports { Line }
import ./ledgers { Ledger }
import ./lookalikes
import ./outline { Entry, spent_cents }
import ./readings { Reading }
import ./sheets { Invalid }
import ./subtotals { Check }

pub type Year = Int where 1000 <= it <= 9999

pub type Budget {
  pub readonly year: Year,
  pub readonly entries: List<Entry>,
  pub readonly doubtful: List<Size>,  // These are the indexes of entries whose roles were guessed.
  pub readonly in_question: List<Size>,  // These are indexes too. README.md gives the rule.
  pub readonly checks: List<Check>,
  pub readonly spending: Ledger,
}
  // Spending is the detail lines, each counted once under its own code, and nothing else.
  claim @spending.total_cents() == spent_cents(@entries)
  claim is_spending_of(@spending, @entries)
  claim subtotals.are_checked(@entries, @checks)
  claim readings.are_decided(@entries, @checks, @in_question)
  // A line that equals all the rest of its department never adds money without a warning.
  claim lookalikes.are_reported(@entries, @doubtful)

spec fn is_spending_of(spending: Ledger, entries: [Entry]) -> Bool {
  every account: Code {
    spending.amount(account).units == entries.sum(entry => spent_cents_on(entry, account))
      and spending.has(account)
        == any entry in entries { entry.role is :detail(code, _) and code == account }
  }
}

spec fn spent_cents_on(entry: Entry, account: Code) -> Int {
  if entry.role is :detail(code, amount) and code == account { amount.units } else { 0 }
}

pub fn Budget.new(year: Year, lines: [Line]) -> Budget {
  // No line is dropped, and each keeps its code, its amount and its stated Kind.
  claim if succeeds {
    result.year == year and outline.are_read_from(result.entries, lines)
  }

  claim if succeeds {
    readings.follow_chart(result.entries, lines, result.doubtful, result.in_question)
  }

  claim if succeeds {
    readings.choose(lines) returns (chosen, questioned)
      and result.entries == chosen.entries
      and result.in_question == questioned
  }

  (reading, in_question) = readings.choose(lines)
  Reading { entries, guesses, checks } = take reading
  if guesses.unexplained.first() is some(at) {
    fail Invalid {
      row: entries[at].line.row,
      message: "this amount has no account code, and isn't the total of the lines above it",
    }
  }

  spending = spending_of(entries)
  if spending.amounts.is_empty() {
    fail Invalid { row: none, message: "there are no detail lines" }
  }

  Budget { year, entries, doubtful: guesses.doubtful, in_question, checks, spending }
}

fn spending_of(entries: [Entry]) -> Ledger {
  claim result.total_cents() == spent_cents(entries)
  claim is_spending_of(result, entries)

  var spending = Ledger {}
  for entry in entries {
    if entry.role is :detail(code, amount) { spending.add(code, amount) }
  }

  spending
}
