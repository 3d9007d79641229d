// The sum of some details, and how many of them aren't zero.
import ./money { Usd }

pub data Tally { total: Usd = 0, lines: Int = 0 }

pub fn Tally.add(edit self, amount: Usd) {
  @total += amount
  if amount != 0 { @lines += 1 }
}

pub fn Tally.without(self, part: Tally) -> Tally {
  Tally { total: @total - part.total, lines: @lines - part.lines }
}

// One equal neighbor is more likely a second account with the same round budget.
pub fn Tally.has_subtotal(self, amount: Usd) -> Bool { @total == amount and @lines > 1 }

// A tally for each group or range that has had a detail added to it.
pub data Tallies<K: Key + Copy> { by_key: Map<K, Tally> = Map() }

pub fn Tallies.of(self, key: K) -> Tally { @by_key.get(key) else Tally {} }

pub fn Tallies.add_to_each(edit self, take keys: List<K>, amount: Usd) {
  proved require keys.all_distinct(key => key)

  claim every key: K {
    @of(key).total.units
      == (old self).of(key).total.units + if (old keys).has(key) { amount.units } else { 0 }
  }

  for key in take keys { @by_key.get_or_insert(key, Tally {}).add(amount) }
}
