// Decides which details each subtotal covers. `first_choice` goes by a line's code and wording,
// before any sum can be trusted. Once it's known which lines are details, `settle` lets the sums
// have their say. A subtotal that guesses.stet finds begins with the scope that it added up.
import ./codes { Code }
import ./exports { Line }
import ./money { Usd }
import ./outline { Entry, is_worded_as_total }
import ./pages
import ./ranges { Range }
import ./sides { Sides }
import ./subtotals { Check }
import ./tallies { Tallies }
import ./wording { says_net, says_total, subject, words }

// The detail lines that a subtotal is meant to add up. A heading is given by its index.
pub type Scope =
  // Those in this group, wherever they are in the export. If the subtotal names a heading that has
  // a code, it may be of those since that heading instead, and the nearer sum is taken.
  | under(stem: Code, or_since: Size?)
  | range(Range)          // those that its code stands for, as 4200 and 42XX do for 4210
  | since(heading: Size)  // those after this heading
  | above                 // those above it, back to the start of some section
  | net                   // revenue less spending, for some of those above it or for them all

// The scope is the accounts in this group. A line that's worded as a total may add up from a
// heading instead.
pub spec fn Scope.is_of_group(self, group: Code, line: Line) -> Bool {
  self is :under(stem, or_since)
    and stem == group
    and (or_since is none or is_worded_as_total(line))
}

// `at` is the index of the heading's line. `group` is its code's stem, if accounts are under that.
pub data Heading { at: Size, has_code: Bool, group: Code? }

// Goes by the line's code and wording alone. `group` is its code's stem, if accounts are under
// that, and `named` is the latest heading that has the same subject.
pub fn first_choice(line: Line, group: Code?, named: Heading?, sides: Sides) -> Scope {
  if group is some(stem) {
    // A group's own line may share a heading's name without being its total.
    if named is some(heading) and heading.has_code and says_total(line.name) {
      return :under(stem, heading.at)
    }

    return :under(stem, none)
  }

  if named is some(heading) {
    return if heading.group is some(stem) { :under(stem, heading.at) } else { :since(heading.at) }
  }

  if sides.are_apart() and line.code is none and line.amount is not none and says_net(line.name) {
    return :net
  }

  is_grand_total = words(line.name).has("grand") and subject(line.name).is_empty()
  if is_grand_total { :under(Code { segments: [] }, none) } else { :above }
}

// Gives each subtotal its final scope, and returns their checks. No detail changes.
pub fn settle(edit entries: List<Entry>, sides: Sides) -> List<Check> {
  claim are_rescoped(old entries, entries)
  claim subtotals.are_checked(entries, result, sides)

  // Some ranges come before the first choice, so they're tried before a subtotal is called wrong.
  try_ranges(edit entries, List.filled_by(entries.size, at => at), :first)
  checks = subtotals.check(entries, sides)
  wrong = checks.filter(check => not check.adds_up()).map(check => check.at)
  if wrong.is_empty() { return checks }

  // The wrong ones get two more tries. Ranges come first, since a range's own line isn't a
  // heading's total, and mustn't stop a later one from reaching an earlier page.
  try_ranges(edit entries, wrong, :if_wrong)
  pages.find_earlier_headings(edit entries, wrong)
  subtotals.check(entries, sides)
}

// All that differs is what some subtotals cover. One with no Kind still covers any accounts under
// its own code.
pub spec fn are_rescoped(before: [Entry], after: [Entry]) -> Bool {
  after.size == before.size and every at, entry in after {
    entry == before[at]
      or (entry.line == before[at].line
        and before[at].role is :subtotal(scope, stated)
        and entry.role is :subtotal(new_scope, amount)
        and amount == stated
        and if entry.line.stated_kind is none and is_under_own_code(scope, entry.line) {
          scope is :under(stem, some(_))
            and new_scope is :under(new_stem, some(_))
            and new_stem == stem
        })
  }
}

spec fn is_under_own_code(scope: Scope, line: Line) -> Bool {
  scope is :under(stem, _) and line.code is some(code) and stem == code.stem()
}

// What a subtotal's scope rests on.
pub type Basis =
  | own_group       // the accounts under its own code
  | own_range       // the accounts that its own code stands for
  | headings_group  // the accounts under the code of the heading that it names
  | whole_town      // the words "Grand total"
  | position        // the details above it

pub fn Scope.basis(self, line: Line) -> Basis {
  claim (result == :own_group) == is_under_own_code(self, line)

  match self {
    :under(stem, _) if line.code?.stem() == stem => :own_group
    :under(_, some(_)) => :headings_group
    :under(_, none) => :whole_town
    :range(_) => :own_range
    :since(_) | :above | :net => :position
  }
}

// When a subtotal is tried against a range of its own code: before the scope that it has, or only
// if it's wrong in that scope.
type Turn = first | if_wrong

// A subtotal that doesn't say "total" may only share its heading's name, so its own range comes
// before that heading's group. Only Kind lets a range take the place of its own group.
table turn_of(basis: Basis, range: Range, says_total: Bool, has_kind: Bool) -> Turn? {
  :position or :own_range   | :round(_)   | _     | _    => :first
  :position or :own_range   | :partial(_) | _     | _    => :if_wrong
  :headings_group           | _           | false | _    => :first
  :headings_group           | _           | true  | _    => :if_wrong
  :own_group or :whole_town | :partial(_) | _     | true => :if_wrong
  :own_group or :whole_town | _           | _     | _    => none
}

// Each subtotal at these indexes covers the first of this turn's ranges that it adds up, if any.
fn try_ranges(edit entries: List<Entry>, indexes: [Size], turn: Turn) {
  claim entries.size == (old entries).size and every at, entry in entries {
    entry == (old entries)[at] or is_given_range((old entries)[at], entry, turn)
  }

  longest = outline.longest_detail(entries)
  wanted = indexes.flat_map(at => ranges_to_try(entries[at], turn, longest))
  by_range = ranges.tally(entries, wanted)
  for at in indexes {
    edit entry = entries[at]
    :subtotal(_, amount) = entry.role else continue
    candidates = ranges_to_try(entry, turn, longest)
    if candidates.first_where(range => adds_up(by_range, range, amount)) is some(range) {
      entry.role = :subtotal(:range(range), amount)
    }
  }
}

// A group only gives way to a range if the subtotal was wrong and has a Kind, or if it's a
// heading's, and the subtotal was wrong or isn't worded as that heading's total.
spec fn is_given_range(before: Entry, after: Entry, turn: Turn) -> Bool {
  line = before.line
  after.line == line
    and before.role is :subtotal(scope, stated)
    and after.role is :subtotal(:range(_), amount)
    and amount == stated
    and if scope is :under(_, or_since) {
      if or_since is none or is_under_own_code(scope, line) {
        turn == :if_wrong and line.stated_kind is not none
      } else {
        turn == :if_wrong or not is_worded_as_total(line)
      }
    }
}

// `longest` is the most segments that any detail's code has.
fn ranges_to_try(entry: Entry, turn: Turn, longest: Size) -> List<Range> {
  line = entry.line
  (:subtotal(scope, _), some(code)) = (entry.role, line.code) else return []
  own = ranges.of(code, longest)
  if own.is_empty() { return own }
  (basis, is_worded) = (scope.basis(line), says_total(line.name))
  own.filter(range => turn_of(basis, range, is_worded, line.stated_kind is not none) == turn)
}

// An empty range has no tally, so nothing adds it up. Nor does zero ever add up a round number's.
fn adds_up(by_range: Tallies<Range>, range: Range, amount: Usd) -> Bool {
  by_range.by_key.get(range)?.total == amount and (amount != 0 or range is :partial(_))
}
