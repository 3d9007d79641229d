// Decides which lines of an export are headings, details and subtotals.
import ./codes { Code }
import ./exports { Line }
import ./money { Usd }
import ./scopes { Heading, Scope }
import ./sheets { Invalid }
import ./sides { Sides }
import ./wording { says_total, subject }

pub data Entry { line: Line, role: Role }

pub type Role = heading | detail(code: Code, amount: Usd) | subtotal(scope: Scope, amount: Usd)

// The role has the line's own code and amount, and is the Kind that the line states, if any. Only
// Kind can make a heading of a line with an amount, so any other is spending or is checked.
pub spec fn Role.fits(self, line: Line) -> Bool {
  kind = line.stated_kind
  match self {
    :heading => kind == :heading or (kind is none and line.amount is none)
    :detail(code, amount) =>
      (kind is none or kind == :detail) and line.code == code and amount == (line.amount else 0)
    :subtotal(_, amount) => (kind is none or kind == :subtotal) and amount == (line.amount else 0)
  }
}

// There's an entry for each line, in order. Its copy of the line may have gained a Kind.
pub spec fn are_read_from(entries: [Entry], lines: [Line]) -> Bool {
  entries.size == lines.size and every at, entry in entries {
    entry.line == Line { ..lines[at], stated_kind: entry.line.stated_kind }
      and entry.role.fits(lines[at])
  }
}

pub spec fn is_worded_as_total(line: Line) -> Bool {
  says_total(line.name) returns _ and says_total(line.name)
}

// The line has an amount, and may be an account, going by its Kind or else its wording.
spec fn is_account(line: Line) -> Bool {
  line.amount is not none
    and (line.stated_kind == :detail or (line.stated_kind is none and not is_worded_as_total(line)))
}

spec fn is_account_inside(line: Line, stem: Code) -> Bool {
  is_account(line) and line.code is some(code) and code.is_inside(stem)
}

// Some account is inside the code's group, or has the same stem and is written more fully.
pub spec fn has_accounts_under(lines: [Line], code: Code) -> Bool {
  any line in lines {
    is_account_inside(line, code.stem())
      or (is_account(line)
        and line.code is some(account)
        and account.stem() == code.stem()
        and account.fullness() > code.fullness())
  }
}

// However codes are ranked, a line is never added to an account whose code only continues its own.
pub proof fn longer_code_is_under(lines: [Line], line: Line, account: Code, code: Code) {
  require lines.has(line), is_account(line), line.code == account
  require code.segments.is_prefix_of(account.segments), code.segments.size < account.segments.size
  require not account.segments[account.segments.size - 1].bytes.has('X')
  claim has_accounts_under(lines, code)
}

// Of the lines with a code, an amount and no Kind, one that has accounts under it is their
// subtotal. Any other is spending, unless it's worded as a total or its role was guessed.
pub spec fn Role.follows_chart(self, line: Line, lines: [Line], was_guessed: Bool) -> Bool {
  if line.amount is none or line.stated_kind is not none { return true }
  code = line.code else return true
  if has_accounts_under(lines, code) {
    self is :subtotal(scope, _) and scope.is_of_group(code.stem(), line)
  } else {
    self is :detail(_, _) or is_worded_as_total(line) or was_guessed
  }
}

pub spec fn detail_cents(entries: [Entry]) -> Int {
  entries.sum(entry => if entry.role is :detail(_, amount) { amount.units } else { 0 })
}

// Returns the most segments that any detail's code has.
pub fn longest_detail(entries: [Entry]) -> Size {
  var longest: Size = 0
  for entry in entries {
    if entry.role is :detail(code, _) { longest = max(longest, code.segments.size) }
  }

  longest
}

// What the export as a whole shows about its chart of accounts.
data Chart {
  groups: Set<Code>,
  fullest: Map<Code, Size>,  // For each stem, this is the fullness of its fullest account.
  depth: Size,
  usual_depth: Size,  // This is the fewest segments that half of the accounts have no more than.
  blank_groups: Set<Code>,  // These have accounts with blank amounts under them.
}

pub fn classify(lines: [Line], sides: Sides = Sides {}) -> List<Entry> {
  claim if succeeds {
    result.size == lines.size
      and every at, entry in result { entry.line == lines[at] and entry.role.fits(entry.line) }
  }

  claim if succeeds {
    every entry in result { entry.role.follows_chart(entry.line, lines, false) }
  }

  chart = chart_of(lines)
  var entries = List<Entry>(), headings = Map<Text, Heading>()
  for at, line in lines {
    role = role_of(line, chart, headings.get(subject(line.name)), sides)
    if role is :heading and not subject(line.name).is_empty() {
      headings[subject(line.name)] = Heading {
        at,
        has_code: line.code is not none,
        group: chart.group(line.code),
      }
    }

    entries.push(Entry { line, role })
  }

  entries
}

fn chart_of(lines: [Line]) -> Chart {
  claim every code: Code { result.is_group(code) == has_accounts_under(lines, code) }

  var chart = Chart { groups: Set(), fullest: Map(), depth: 0, usual_depth: 0, blank_groups: Set() }
  var with_amounts = List<Size>()
  for at, line in lines {
    invariant every code: Code {
      chart.is_group(code) == has_accounts_under(lines[..at], code)
    }

    code = line.code else continue
    may_be_account = if line.stated_kind is some(kind) {
      kind is :detail
    } else {
      not says_total(line.name)
    }

    if not may_be_account { continue }
    if line.amount is none {
      chart.blank_groups.extend(code.parents())
      continue
    }

    with_amounts.push(at)
    chart.groups.extend(code.parents())
    edit fullest = chart.fullest.get_or_insert(code.stem(), 0)
    fullest = max(fullest, code.fullness())
    chart.depth = max(chart.depth, code.segments.size)
  }

  // Only now is it known which of those lines are subtotals of the others.
  depths = with_amounts
    .filter(at => lines[at].stated_kind == :detail or chart.group(lines[at].code) is none)
    .filter_map(at => lines[at].code?.segments.size)
    .sorted()
  if not depths.is_empty() { chart.usual_depth = depths[(depths.size - 1) / 2] }
  chart
}

// Says whether other accounts are under the code.
fn Chart.is_group(self, code: Code) -> Bool {
  stem = code.stem()
  @groups.has(stem) or (@fullest.get(stem) else 0) > code.fullness()
}

// Returns the code's stem, if other accounts are under it.
fn Chart.group(self, code: Code?) -> Code? {
  if code is some(group) and @is_group(group) { group.stem() } else { none }
}

fn Chart.is_complete(self, code: Code) -> Bool { code.stem().segments.size >= @depth }

// A few longer codes don't make a heading of a code that's as long as the usual account's.
fn Chart.is_usual(self, code: Code) -> Bool {
  code.segments.size >= @usual_depth and code.stem() == code and not @blank_groups.has(code)
}

// `named` is the latest heading that has the same subject as the line.
fn role_of(line: Line, chart: Chart, named: Heading?, sides: Sides) -> Role {
  claim if succeeds { result.fits(line) }
  claim if succeeds
      and line.code is some(code)
      and line.amount is not none
      and line.stated_kind is none {
    if chart.is_group(code) {
      result is :subtotal(scope, _) and scope.is_of_group(code.stem(), line)
    } else {
      result is :detail(_, _) or is_worded_as_total(line)
    }
  }

  match line.stated_kind else kind_of(line, chart, named is not none) {
    :heading => :heading
    :detail => {
      code = line.code
        else fail Invalid { row: line.row, message: "a detail line needs an account code" }
      :detail(code, line.amount else 0)
    }
    :subtotal =>
      :subtotal(scopes.first_choice(line, chart.group(line.code), named, sides), line.amount else 0)
  }
}

fn kind_of(line: Line, chart: Chart, names_heading: Bool) -> exports.Kind {
  code = line.code else return if line.amount is none { :heading } else { :subtotal }
  is_group = chart.is_group(code)
  if line.amount is none {
    is_account_of_zero = not is_group and (chart.is_complete(code) or chart.is_usual(code))
    return if is_account_of_zero { :detail } else { :heading }
  }

  // The word alone isn't enough, since a highway department can buy a "Total station".
  is_total = says_total(line.name)
    and (names_heading
      or subject(line.name).is_empty()
      or not chart.is_complete(code)
      or ends_in_nines(code))
  if is_group or is_total { :subtotal } else { :detail }
}

pub fn ends_in_nines(code: Code) -> Bool {
  code.segments.last() is some(segment) and segment.bytes.all(byte => byte == '9')
}
