// The sum of some details, and how many of them aren't zero.
import ./money { Usd }

pub data Tally { total: Usd = 0, lines: Int = 0 }

pub fn Tally.add(edit self, amount: Usd) {
  @total += amount
  if amount != 0 { @lines += 1 }
}

pub fn Tally.without(self, part: Tally) -> Tally {
  Tally { total: @total - part.total, lines: @lines - part.lines }
}

// One equal neighbor is more likely a second account with the same round budget.
pub fn Tally.has_subtotal(self, amount: Usd) -> Bool { @total == amount and @lines > 1 }
