// What an export as a whole shows about its chart of accounts, before any line has a role.
import ./codes { Code }
import ./exports { Line }
import ./outline { is_worded_as_total }
import ./wording

// The line has an amount, and may be an account, going by its Kind or else its wording.
spec fn is_account(line: Line) -> Bool {
  line.amount is not none
    and (line.stated_kind == :detail or (line.stated_kind is none and not is_worded_as_total(line)))
}

spec fn is_account_inside(line: Line, stem: Code) -> Bool {
  is_account(line) and line.code is some(code) and code.is_inside(stem)
}

// Some account is inside the code's group, or has the same stem and is written more fully.
pub spec fn has_accounts_under(lines: [Line], code: Code) -> Bool {
  any line in lines {
    is_account_inside(line, code.stem())
      or (is_account(line)
        and line.code is some(account)
        and account.stem() == code.stem()
        and account.fullness() > code.fullness())
  }
}

// However codes are ranked, a line is never added to an account whose code only continues its own.
pub proof fn longer_code_is_under(lines: [Line], line: Line, account: Code, code: Code) {
  require lines.has(line), is_account(line), line.code == account
  require code.segments.is_prefix_of(account.segments), code.segments.size < account.segments.size
  require not account.segments[account.segments.size - 1].bytes.has('X')
  claim has_accounts_under(lines, code)
}

// Here an account is a line with a code whose Kind is detail, or that has no Kind and doesn't say
// "total". Some of them turn out to be subtotals of the others.
pub type Chart {
  pub readonly accounts: List<Size> = [],  // These are the indexes of their lines, blank ones too.
  groups: Set<Code> = Set(),  // This and the rest are only about those that have amounts.
  fullest: Map<Code, Size> = Map(),  // For each stem, this is the fullness of its fullest account.
  longest: Size = 0,  // This is the most segments that any account has.
}

pub fn Chart.new(lines: [Line]) -> Chart {
  claim every code: Code { result.is_group(code) == has_accounts_under(lines, code) }

  var chart = Chart {}
  for at, line in lines {
    invariant every code: Code {
      chart.is_group(code) == has_accounts_under(lines[..at], code)
    }

    code = line.code else continue
    if not may_be_account(line) { continue }
    chart.accounts.push(at)
    if line.amount is none { continue }
    chart.groups.extend(code.parents())
    edit fullest = chart.fullest.get_or_insert(code.stem(), 0)
    fullest = max(fullest, code.fullness())
    chart.longest = max(chart.longest, code.segments.size)
  }

  chart
}

fn may_be_account(line: Line) -> Bool {
  if line.stated_kind is some(kind) { kind is :detail } else { not wording.says_total(line.name) }
}

// Says whether other accounts are under the code.
pub fn Chart.is_group(self, code: Code) -> Bool {
  stem = code.stem()
  @groups.has(stem) or (@fullest.get(stem) else 0) > code.fullness()
}

// Returns the code's stem, if other accounts are under it.
pub fn Chart.group(self, code: Code?) -> Code? {
  if code is some(group) and @is_group(group) { group.stem() } else { none }
}

// Even without its padding, the code is as long as any account's, so it doesn't look like a
// group's.
pub fn Chart.is_full_length(self, code: Code) -> Bool { code.stem().segments.size >= @longest }
