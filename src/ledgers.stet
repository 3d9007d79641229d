// Amounts by account.
import ./codes { Code }
import ./money { Usd }
import ./sides { Side, Sides }

pub data Ledger { amounts: Map<Code, Usd> = Map() }

pub fn Ledger.has(self, code: Code) -> Bool { @amounts.has(code) }

// An account that isn't in the ledger has no money.
pub fn Ledger.amount(self, code: Code) -> Usd { @amounts.get(code) else 0 }

pub spec fn Ledger.total_cents(self) -> Int { @amounts.values().sum(amount => amount.units) }

pub spec fn Ledger.cents_on(self, sides: Sides, side: Side) -> Int {
  @amounts.entry_list()
    .sum(entry => if sides.side_of(entry.key) == side { entry.value.units } else { 0 })
}

pub fn Ledger.add(edit self, code: Code, amount: Usd) {
  claim @total_cents() == (old self).total_cents() + amount.units
  claim every sides: Sides, side: Side {
    @cents_on(sides, side)
      == (old self).cents_on(sides, side)
        + if sides.side_of(code) == side { amount.units } else { 0 }
  }

  claim every other: Code { @has(other) == (other == code or (old self).has(other)) }
  claim every other: Code {
    @amount(other).units
      == (old self).amount(other).units + if other == code { amount.units } else { 0 }
  }

  @amounts.get_or_insert(code, 0) += amount
}
