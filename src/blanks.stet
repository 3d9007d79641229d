// A line with a code and a blank amount may be a heading, or an account of zero. README.md gives
// the rule, under "Blank amounts".
import ./charts { Chart }
import ./codes { Code }
import ./exports { Line }

pub type Blanks {
  median_length: Size,  // At least half of the accounts with amounts have no more segments.
  groups: Set<Code>,    // These have blank accounts under them.
}

pub fn Blanks.new(lines: [Line], chart: Chart) -> Blanks {
  var lengths = List<Size>(), groups = Set<Code>()
  for at in chart.accounts {
    line = lines[at]
    code = line.code else panic("an account has a code")
    if line.amount is none {
      groups.extend(code.parents())
    } else if line.stated_kind == :detail or not chart.is_group(code) {
      lengths.push(code.segments.size)  // A group's subtotal has no say in how long accounts are.
    }
  }

  lengths.sort()
  median_length = if lengths.is_empty() { 0 } else { lengths[(lengths.size - 1) / 2] }
  Blanks { median_length, groups }
}

// Says whether a blank line with this code and no Kind is an account of zero.
pub fn Blanks.is_account(self, code: Code, chart: Chart) -> Bool {
  if chart.is_group(code) { return false }
  if chart.is_full_length(code) { return true }

  // A few longer codes don't make a heading of it, unless something else suggests that it's one.
  is_padded = code.stem() != code
  has_blank_accounts = @groups.has(code)
  code.segments.size >= @median_length and not is_padded and not has_blank_accounts
}
