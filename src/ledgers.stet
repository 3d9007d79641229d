// Amounts by account.
import ./codes { Code }
import ./money { Usd }

pub data Ledger { amounts: Map<Code, Usd> = Map() }

pub fn Ledger.has(self, code: Code) -> Bool { @amounts.has(code) }

// An account that isn't in the ledger has no money.
pub fn Ledger.amount(self, code: Code) -> Usd { @amounts.get(code) else 0 }

pub spec fn Ledger.total_cents(self) -> Int { @amounts.values().sum(amount => amount.units) }

pub fn Ledger.add(edit self, code: Code, amount: Usd) {
  claim @total_cents() == (old self).total_cents() + amount.units
  claim every other: Code { @has(other) == (other == code or (old self).has(other)) }
  claim every other: Code {
    @amount(other).units
      == (old self).amount(other).units + if other == code { amount.units } else { 0 }
  }

  @amounts.get_or_insert(code, 0) += amount
}

pub fn Ledger.add_to_each(edit self, take accounts: List<Code>, amount: Usd) {
  proved require accounts.all_distinct(code => code)

  claim every code: Code {
    @amount(code).units
      == (old self).amount(code).units + if (old accounts).has(code) { amount.units } else { 0 }
  }

  for code in take accounts { @amounts.get_or_insert(code, 0) += amount }
}
