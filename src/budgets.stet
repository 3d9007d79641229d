// One year's accounts, as its own export reports it.
import ./codes { Code }
import ./exports { Line }
import ./ledgers { Ledger }
import ./lookalikes
import ./outline { Entry, detail_cents }
import ./readings { Reading }
import ./sheets { Invalid }
import ./sides { Sides }
import ./subtotals { Check }

pub type Year = Int where 1000 <= it <= 9999

pub type Budget {
  pub readonly year: Year,
  pub readonly sides: Sides,
  pub readonly entries: List<Entry>,
  pub readonly doubtful: List<Size>,  // These are the indexes of entries whose roles were guessed.
  pub readonly in_question: List<Size>,  // These are indexes too. README.md gives the rule.
  pub readonly checks: List<Check>,
  pub readonly ledger: Ledger,
}
  // The ledger has the detail lines, each counted once under its own code, and nothing else.
  claim @ledger.total_cents() == detail_cents(@entries)
  claim is_ledger_of(@ledger, @entries)
  claim subtotals.are_checked(@entries, @checks)
  claim readings.are_decided(@entries, @checks, @in_question)
  // A line that equals all the rest of its department never adds money without a warning.
  claim lookalikes.are_reported(@entries, @doubtful)

spec fn is_ledger_of(ledger: Ledger, entries: [Entry]) -> Bool {
  every account: Code {
    ledger.amount(account).units == entries.sum(entry => detail_cents_on(entry, account))
      and ledger.has(account)
        == any entry in entries { entry.role is :detail(code, _) and code == account }
  }
}

spec fn detail_cents_on(entry: Entry, account: Code) -> Int {
  if entry.role is :detail(code, amount) and code == account { amount.units } else { 0 }
}

pub fn Budget.new(year: Year, lines: [Line], sides: Sides = Sides {}) -> Budget {
  // No line is dropped, and each keeps its code, its amount and its stated Kind.
  claim if succeeds {
    result.year == year and result.sides == sides and outline.are_read_from(result.entries, lines)
  }

  claim if succeeds {
    readings.follow_chart(result.entries, lines, result.doubtful, result.in_question)
  }

  claim if succeeds {
    readings.choose(lines) returns (chosen, questioned)
      and result.entries == chosen.entries
      and result.in_question == questioned
  }

  (reading, in_question) = readings.choose(lines)
  Reading { entries, guesses, checks } = take reading
  if guesses.unexplained.first() is some(at) {
    fail Invalid {
      row: entries[at].line.row,
      message: "this amount has no account code, and isn't the total of the lines above it",
    }
  }

  ledger = ledger_of(entries)
  if ledger.amounts.is_empty() {
    fail Invalid { row: none, message: "there are no detail lines" }
  }

  Budget { year, sides, entries, doubtful: guesses.doubtful, in_question, checks, ledger }
}

fn ledger_of(entries: [Entry]) -> Ledger {
  claim result.total_cents() == detail_cents(entries)
  claim is_ledger_of(result, entries)

  var ledger = Ledger {}
  for entry in entries {
    if entry.role is :detail(code, amount) { ledger.add(code, amount) }
  }

  ledger
}
