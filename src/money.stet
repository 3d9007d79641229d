// Amounts of money, as accounting programs write them.

pub type Usd = Decimal(2)

// Reads an amount such as 1200, $1,200.50, -75, (75.00) or 75.00-. A lone dash is zero.
pub fn parse(text: Str) -> Usd? {
  signed = without_dollar(text)
  if signed == "-" { return 0 }
  if negated_part(signed) is some(part) { return -(try parse_unsigned(without_dollar(part))) }
  parse_unsigned(signed)
}

fn without_dollar(text: Str) -> Str { text.trim().trim_prefix("$").trim() }

fn negated_part(text: Str) -> Str? {
  if text.strip_prefix("(") is some(rest) { return rest.strip_suffix(")") }
  text.strip_prefix("-") else text.strip_suffix("-")
}

fn parse_unsigned(text: Str) -> Usd? {
  if not text.bytes.all(byte => byte is '0'..='9' | ',' | '.') { return none }
  digits = text.replace(",", "")

  // A comma may only mark thousands, or 12,50 would be read as 1250.
  if text.has(',') and digits.with_commas() != text { return none }
  Usd.read(digits)
}

pub fn show(amount: Usd) -> Text { amount.text().with_commas() }

pub fn show_change(amount: Usd) -> Text {
  if amount > 0 { "+{show(amount)}" } else { show(amount) }
}
