// Decides which lines of an export are headings, details and subtotals.
import ./blanks { Blanks }
import ./charts { Chart, has_accounts_under }
import ./codes { Code }
import ./exports { Line }
import ./money { Usd }
import ./scopes { Heading, Scope }
import ./sheets { Invalid }
import ./sides { Sides }
import ./wording { says_total, subject }

pub data Entry { line: Line, role: Role }

pub type Role = heading | detail(code: Code, amount: Usd) | subtotal(scope: Scope, amount: Usd)

// The role has the line's own code and amount, and is the Kind that the line states, if any. Only
// Kind can make a heading of a line with an amount, so any other is spending or is checked.
pub spec fn Role.fits(self, line: Line) -> Bool {
  kind = line.stated_kind
  match self {
    :heading => kind == :heading or (kind is none and line.amount is none)
    :detail(code, amount) =>
      (kind is none or kind == :detail) and line.code == code and amount == (line.amount else 0)
    :subtotal(_, amount) => (kind is none or kind == :subtotal) and amount == (line.amount else 0)
  }
}

// There's an entry for each line, in order. Its copy of the line may have gained a Kind.
pub spec fn are_read_from(entries: [Entry], lines: [Line]) -> Bool {
  entries.size == lines.size and every at, entry in entries {
    entry.line == Line { ..lines[at], stated_kind: entry.line.stated_kind }
      and entry.role.fits(lines[at])
  }
}

pub spec fn is_worded_as_total(line: Line) -> Bool {
  says_total(line.name) returns _ and says_total(line.name)
}

// Of the lines with a code, an amount and no Kind, one that has accounts under it is their
// subtotal. Any other is spending, unless it's worded as a total or its role was guessed.
pub spec fn Role.follows_chart(self, line: Line, lines: [Line], was_guessed: Bool) -> Bool {
  if line.amount is none or line.stated_kind is not none { return true }
  code = line.code else return true
  if has_accounts_under(lines, code) {
    self is :subtotal(scope, _) and scope.is_of_group(code.stem(), line)
  } else {
    self is :detail(_, _) or is_worded_as_total(line) or was_guessed
  }
}

pub spec fn detail_cents(entries: [Entry]) -> Int {
  entries.sum(entry => if entry.role is :detail(_, amount) { amount.units } else { 0 })
}

// Returns the most segments that any detail's code has.
pub fn longest_detail(entries: [Entry]) -> Size {
  var longest: Size = 0
  for entry in entries {
    if entry.role is :detail(code, _) { longest = max(longest, code.segments.size) }
  }

  longest
}

pub fn classify(lines: [Line], sides: Sides = Sides {}) -> List<Entry> {
  claim if succeeds {
    result.size == lines.size
      and every at, entry in result { entry.line == lines[at] and entry.role.fits(entry.line) }
  }

  claim if succeeds {
    every entry in result { entry.role.follows_chart(entry.line, lines, false) }
  }

  chart = Chart(lines)
  blanks = Blanks(lines, chart)
  var entries = List<Entry>(), headings = Map<Text, Heading>()
  for at, line in lines {
    role = role_of(line, chart, blanks, headings.get(subject(line.name)), sides)
    if role is :heading and not subject(line.name).is_empty() {
      headings[subject(line.name)] = Heading {
        at,
        has_code: line.code is not none,
        group: chart.group(line.code),
      }
    }

    entries.push(Entry { line, role })
  }

  entries
}

// `named` is the latest heading that has the same subject as the line.
fn role_of(line: Line, chart: Chart, blanks: Blanks, named: Heading?, sides: Sides) -> Role {
  claim if succeeds { result.fits(line) }
  claim if succeeds
      and line.code is some(code)
      and line.amount is not none
      and line.stated_kind is none {
    if chart.is_group(code) {
      result is :subtotal(scope, _) and scope.is_of_group(code.stem(), line)
    } else {
      result is :detail(_, _) or is_worded_as_total(line)
    }
  }

  match line.stated_kind else kind_of(line, chart, blanks, named is not none) {
    :heading => :heading
    :detail => {
      code = line.code
        else fail Invalid { row: line.row, message: "a detail line needs an account code" }
      :detail(code, line.amount else 0)
    }
    :subtotal =>
      :subtotal(scopes.first_choice(line, chart.group(line.code), named, sides), line.amount else 0)
  }
}

fn kind_of(line: Line, chart: Chart, blanks: Blanks, names_heading: Bool) -> exports.Kind {
  code = line.code else return if line.amount is none { :heading } else { :subtotal }
  if line.amount is none {
    return if blanks.is_account(code, chart) { :detail } else { :heading }
  }

  // The word alone isn't enough, since a highway department can buy a "Total station".
  is_total = says_total(line.name)
    and (names_heading
      or subject(line.name).is_empty()
      or not chart.is_full_length(code)
      or ends_in_nines(code))
  if chart.is_group(code) or is_total { :subtotal } else { :detail }
}

pub fn ends_in_nines(code: Code) -> Bool {
  code.segments.last() is some(segment) and segment.bytes.all(byte => byte == '9')
}
