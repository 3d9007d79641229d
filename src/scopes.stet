// Decides which details each subtotal covers.
import ./codes { Code }
import ./exports { Line }
import ./outline { Entry, is_worded_as_total }
import ./partials { Partial }
import ./ranges { Range }
import ./sides { Sides }
import ./wording { says_net, says_total, subject, words }

// The detail lines that a subtotal is meant to add up. A heading is given by its index.
pub type Scope =
  // Those in this group, wherever they are in the export. If the subtotal names a heading that has
  // a code, it may be of those since that heading instead, and the nearer sum is taken.
  | under(stem: Code, or_since: Size?)
  | range(Range)          // those that its code stands for, as 4200 and 42XX do for 4210
  | since(heading: Size)  // those after this heading
  | above                 // those above it, back to the start of some section
  | net                   // revenue less spending, for some of those above it or for them all

// The scope is the accounts in this group. A line that's worded as a total may add up from a
// heading instead.
pub spec fn Scope.is_of_group(self, group: Code, line: Line) -> Bool {
  self is :under(stem, or_since)
    and stem == group
    and (or_since is none or is_worded_as_total(line))
}

// `at` is the index of the heading's line. `group` is its code's stem, if accounts are under that.
pub data Heading { at: Size, has_code: Bool, group: Code? }

// Goes by the line's code and wording alone. `group` is its code's stem, if accounts are under
// that, and `named` is the latest heading that has the same subject.
pub fn first_choice(line: Line, group: Code?, named: Heading?, sides: Sides) -> Scope {
  if group is some(stem) {
    // A group's own line may share a heading's name without being its total.
    if named is some(heading) and heading.has_code and says_total(line.name) {
      return :under(stem, heading.at)
    }

    return :under(stem, none)
  }

  if named is some(heading) {
    return if heading.group is some(stem) { :under(stem, heading.at) } else { :since(heading.at) }
  }

  if sides.are_apart() and line.code is none and line.amount is not none and says_net(line.name) {
    return :net
  }

  is_grand_total = words(line.name).has("grand") and subject(line.name).is_empty()
  if is_grand_total { :under(Code { segments: [] }, none) } else { :above }
}

// A subtotal on a round number covers its range if it adds that up, even when Kind or its wording
// made it a subtotal and no guess was needed.
pub fn find_ranges(edit entries: List<Entry>) {
  claim entries.size == (old entries).size and every at, entry in entries {
    entry == (old entries)[at] or is_given_range((old entries)[at], entry)
  }

  by_range = ranges.tally(entries, entries.filter_map(entry => round_of(entry)))
  for edit entry in entries {
    if entry.role is :subtotal(scope, amount)
        and scope is not :under(_, _)
        and entry.line.code is some(code)
        and amount != 0
        and by_range.of(:round(code.stem())).total == amount {
      entry.role = :subtotal(:range(:round(code.stem())), amount)
    }
  }
}

fn round_of(entry: Entry) -> Range? {
  if entry.role is :subtotal(_, _) { :round(try entry.line.code?.stem()) } else { none }
}

spec fn is_given_range(before: Entry, after: Entry) -> Bool {
  after.line == before.line
    and before.role is :subtotal(scope, stated)
    and scope is not :under(_, _)
    and after.role is :subtotal(:range(_), amount)
    and amount == stated
}

// All that differs is what some subtotals cover. One with no Kind still covers any accounts under
// its own code.
pub spec fn are_rescoped(before: [Entry], after: [Entry]) -> Bool {
  after.size == before.size and every at, entry in after {
    entry == before[at]
      or (entry.line == before[at].line
        and before[at].role is :subtotal(scope, stated)
        and entry.role is :subtotal(new_scope, amount)
        and amount == stated
        and if entry.line.stated_kind is none and is_own_group(scope, entry.line) {
          scope is :under(stem, some(_))
            and new_scope is :under(new_stem, some(_))
            and new_stem == stem
        })
  }
}

pub fn is_own_group(scope: Scope, line: Line) -> Bool {
  scope is :under(stem, _) and line.code is some(code) and stem == code.stem()
}

// A subtotal that failed its check covers the range of its partial code, if it adds that up. Only
// Kind lets it do so in place of a group. One that was tried against its heading's code hasn't yet
// been tried as a round number, either. Unless it says "total", it's tried even if it passed, since
// a range's own line isn't that heading's total.
pub fn find_partials(edit entries: List<Entry>, failed: [Size]) {
  claim are_rescoped(old entries, entries)

  var tried = copy failed
  for at, entry in entries {
    if borrows_group(entry) and not says_total(entry.line.name) { tried.push(at) }
  }

  codes = tried.filter_map(at => entries[at].line.code)
  by_range = ranges.tally(entries, codes.flat_map(code => [
    Range.round(code.stem()),
    :partial(Partial(code)),
  ]))
  for at in tried {
    edit entry = entries[at]
    (:subtotal(scope, amount), some(code)) = (entry.role, entry.line.code) else continue
    is_of_group = scope is :under(_, none) or is_own_group(scope, entry.line)
    if borrows_group(entry) and amount != 0 and by_range.of(:round(code.stem())).total == amount {
      entry.role = :subtotal(:range(:round(code.stem())), amount)
    } else if (not is_of_group or entry.line.stated_kind is not none)
        and by_range.by_key.get(:partial(Partial(code)))?.total == amount {
      entry.role = :subtotal(:range(:partial(Partial(code))), amount)
    }
  }
}

// The subtotal has a code, but covers the group of its heading's.
fn borrows_group(entry: Entry) -> Bool {
  entry.role is :subtotal(scope, _)
    and scope is :under(_, some(_))
    and entry.line.code is not none
    and not is_own_group(scope, entry.line)
}
