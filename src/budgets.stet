// One year's accounts, as its own export reports it.
import ./codes { Code }
import ./credits { written_cents }
import ./exports { Line }
import ./ledgers { Ledger }
import ./lookalikes
import ./outline { Entry }
import ./readings { Reading }
import ./sheets { Invalid }
import ./sides { Sides }
import ./subtotals { Check }

pub type Year = Int where 1000 <= it <= 9999

pub type Budget {
  pub readonly year: Year,
  pub readonly sides: Sides,
  pub readonly entries: List<Entry>,
  pub readonly doubtful: List<Size>,  // These are the indexes of entries whose roles were guessed.
  pub readonly in_question: List<Size>,  // These are indexes too. README.md gives the rule.
  pub readonly checks: List<Check>,
  pub readonly is_reversed: Bool,  // The ledger has each revenue detail with its sign reversed.
  pub readonly ledger: Ledger,
}
  // The ledger has the detail lines, each counted once under its own code, and nothing else.
  claim is_ledger_of(@ledger, @entries, @sides, @is_reversed)
  claim @is_reversed == (written_cents(@entries, @sides, :revenue) < 0)
  // Revenue never comes out negative, and spending is never reversed.
  claim @ledger.cents_on(@sides, :revenue) == written_cents(@entries, @sides, :revenue).abs()
  claim @ledger.cents_on(@sides, :spending) == written_cents(@entries, @sides, :spending)
  claim @ledger.total_cents()
    == @ledger.cents_on(@sides, :revenue) + @ledger.cents_on(@sides, :spending)
  claim subtotals.are_checked(@entries, @checks, @sides)
  claim readings.are_decided(@entries, @checks, @in_question)
  // A line that equals all the rest of its department never adds money without a warning. Nor does
  // a short round code with longer accounts in its range.
  claim lookalikes.are_reported(@entries, @doubtful)

spec fn is_ledger_of(ledger: Ledger, entries: [Entry], sides: Sides, is_reversed: Bool) -> Bool {
  every account: Code {
    written = entries.sum(entry => detail_cents_on(entry, account))
    ledger.amount(account).units
        == (if is_reversed and sides.side_of(account) == :revenue { -written } else { written })
      and ledger.has(account)
        == any entry in entries { entry.role is :detail(code, _) and code == account }
  }
}

spec fn detail_cents_on(entry: Entry, account: Code) -> Int {
  if entry.role is :detail(code, amount) and code == account { amount.units } else { 0 }
}

pub fn Budget.new(year: Year, lines: [Line], sides: Sides = Sides {}) -> Budget {
  // No line is dropped, and each keeps its code, its amount and its stated Kind.
  claim if succeeds {
    result.year == year and result.sides == sides and outline.are_read_from(result.entries, lines)
  }

  claim if succeeds {
    readings.follow_chart(result.entries, lines, result.doubtful, result.in_question)
  }

  claim if succeeds {
    readings.choose(lines, sides) returns (chosen, questioned)
      and result.entries == chosen.entries
      and result.in_question == questioned
  }

  (reading, in_question) = readings.choose(lines, sides)
  Reading { entries, doubtful, unexplained, checks, .. } = take reading
  if unexplained.first() is some(at) {
    fail Invalid {
      row: entries[at].line.row,
      message: "this amount has no account code, and isn't the total of the lines above it",
    }
  }

  is_reversed = credits.are_used(entries, sides)
  ledger = ledger_of(entries, sides, is_reversed)
  if ledger.amounts.is_empty() {
    fail Invalid { row: none, message: "there are no detail lines" }
  }

  Budget { year, sides, entries, doubtful, in_question, checks, is_reversed, ledger }
}

fn ledger_of(entries: [Entry], sides: Sides, is_reversed: Bool) -> Ledger {
  spec revenue = written_cents(entries, sides, :revenue)
  claim result.cents_on(sides, :revenue) == if is_reversed { -revenue } else { revenue }
  claim result.cents_on(sides, :spending) == written_cents(entries, sides, :spending)
  claim result.total_cents() == result.cents_on(sides, :revenue) + result.cents_on(sides, :spending)
  claim is_ledger_of(result, entries, sides, is_reversed)

  var ledger = Ledger {}
  for at, entry in entries {
    invariant is_ledger_of(ledger, entries[..at], sides, is_reversed)

    :detail(code, amount) = entry.role else continue
    is_credit = is_reversed and sides.side_of(code) is :revenue
    ledger.add(code, if is_credit { -amount } else { amount })
  }

  ledger
}
