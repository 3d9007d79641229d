// Checks an export's subtotals against its detail lines.
import ./codes { Code }
import ./exports { Line }
import ./money { Usd }
import ./nets
import ./outline { Entry, Scope, detail_cents }
import ./partials { Partial }
import ./ranges { Range }
import ./sections { Sections, is_section_total, one_more_entry }
import ./sides { Sides }
import ./tallies { Tallies }
import ./wording

// `at` is the index of the subtotal's entry.
pub data Check { at: Size, stated: Usd, actual: Usd }

pub fn Check.adds_up(self) -> Bool { @stated == @actual }

pub spec fn cents_under(entries: [Entry], group: Code) -> Int {
  entries.sum(entry => if entry.role is :detail(code, amount) and code.is_under(group) {
    amount.units
  } else {
    0
  })
}

// Of the two sums, `actual` is the nearer to what's stated, or the first in a tie. So it's what's
// stated just when one of them is.
spec fn is_nearer(actual: Int, stated: Int, first: Int, second: Int) -> Bool {
  actual == (if (stated - second).abs() < (stated - first).abs() { second } else { first })
    and (actual == stated) == (first == stated or second == stated)
}

// The check is of a subtotal, against the details in its scope.
spec fn Check.is_right(self, entries: [Entry], sides: Sides) -> Bool {
  if @at >= entries.size { return false }
  :subtotal(scope, stated) = entries[@at].role else return false
  actual = @actual.units
  above = entries[..@at]
  @stated == stated and match scope {
    :under(stem) => actual == cents_under(entries, stem)
    :range(range) => actual == ranges.cents_in(entries, range)
    :since(heading) => heading <= @at and actual == detail_cents(above[heading..])
    :under_or_since(stem, heading) => heading <= @at
      and is_nearer(
        actual,
        stated.units,
        cents_under(entries, stem),
        detail_cents(above[heading..]),
      )
    :above => is_section_total(above, actual)
      and (@actual == stated or not is_section_total(above, stated.units))
    :net => (@actual == stated) == nets.is_right(entries, sides, @at, stated.units)
  }
}

// Every subtotal has its check, and there are no others.
pub spec fn are_checked(entries: [Entry], checks: [Check], sides: Sides) -> Bool {
  checks.size == entries.count(entry => entry.role is :subtotal(_, _))
    and checks.all_distinct(check => check.at)
    and (every check in checks { check.is_right(entries, sides) })
    and every at, entry in entries {
      if entry.role is :subtotal(_, _) {
        any check in checks { check.at == at }
      }
    }
}

// A subtotal on a round number covers its range if it adds that up, even when Kind or its wording
// made it a subtotal and no guess was needed.
pub fn find_ranges(edit entries: List<Entry>) {
  claim entries.size == (old entries).size and every at, entry in entries {
    entry == (old entries)[at] or is_given_range((old entries)[at], entry)
  }

  by_range = ranges.tally(entries, entries.filter_map(entry => round_of(entry)))
  for edit entry in entries {
    if entry.role is :subtotal(scope, amount)
        and scope is not :under(_) | :under_or_since(_, _)
        and entry.line.code is some(code)
        and amount != 0
        and by_range.of(:round(code.stem())).total == amount {
      entry.role = :subtotal(:range(:round(code.stem())), amount)
    }
  }
}

fn round_of(entry: Entry) -> Range? {
  if entry.role is :subtotal(_, _) { :round(try entry.line.code?.stem()) } else { none }
}

spec fn is_given_range(before: Entry, after: Entry) -> Bool {
  after.line == before.line
    and before.role is :subtotal(scope, stated)
    and scope is not :under(_) | :under_or_since(_, _)
    and after.role is :subtotal(:range(_), amount)
    and amount == stated
}

// All that differs is what some subtotals cover. One with no Kind still covers any accounts under
// its own code.
pub spec fn are_rescoped(before: [Entry], after: [Entry]) -> Bool {
  after.size == before.size and every at, entry in after {
    entry == before[at]
      or (entry.line == before[at].line
        and before[at].role is :subtotal(scope, stated)
        and entry.role is :subtotal(new_scope, amount)
        and amount == stated
        and if entry.line.stated_kind is none and is_own_group(scope, entry.line) {
          scope is :under_or_since(stem, _)
            and new_scope is :under_or_since(new_stem, _)
            and new_stem == stem
        })
  }
}

pub fn is_own_group(scope: Scope, line: Line) -> Bool {
  scope is :under(stem) | :under_or_since(stem, _)
    and line.code is some(code)
    and stem == code.stem()
}

// A subtotal that failed its check covers the range of its partial code, if it adds that up. Only
// Kind lets it do so in place of a group. One that was tried against its heading's code hasn't yet
// been tried as a round number, either. Unless it says "total", it's tried even if it passed, since
// a range's own line isn't that heading's total.
pub fn find_partials(edit entries: List<Entry>, failed: [Size]) {
  claim are_rescoped(old entries, entries)

  var tried = copy failed
  for at, entry in entries {
    if borrows_group(entry) and not wording.says_total(entry.line.name) { tried.push(at) }
  }

  codes = tried.filter_map(at => entries[at].line.code)
  by_range = ranges.tally(entries, codes.flat_map(code => [
    Range.round(code.stem()),
    :partial(Partial(code)),
  ]))
  for at in tried {
    edit entry = entries[at]
    (:subtotal(scope, amount), some(code)) = (entry.role, entry.line.code) else continue
    is_of_group = scope is :under(_) or is_own_group(scope, entry.line)
    if borrows_group(entry) and amount != 0 and by_range.of(:round(code.stem())).total == amount {
      entry.role = :subtotal(:range(:round(code.stem())), amount)
    } else if (not is_of_group or entry.line.stated_kind is not none)
        and by_range.by_key.get(:partial(Partial(code)))?.total == amount {
      entry.role = :subtotal(:range(:partial(Partial(code))), amount)
    }
  }
}

// The subtotal has a code, but covers the group of its heading's.
fn borrows_group(entry: Entry) -> Bool {
  entry.role is :subtotal(scope, _)
    and scope is :under_or_since(_, _)
    and entry.line.code is not none
    and not is_own_group(scope, entry.line)
}

pub fn check(entries: [Entry], sides: Sides = Sides {}) -> List<Check> {
  claim are_checked(entries, result, sides)

  by_group = group_totals(entries)
  by_range = ranges.tally(entries, entries.filter_map(entry => covered_range(entry)))
  by_net_line = nets.figures(entries, sides)
  var checks = List<Check>(), sections = Sections.new(), totals_before = List<Usd>()
  for at, entry in entries {
    invariant sections.has_followed(entries[..at])
    invariant totals_before.size == at
      and every i, total in totals_before { total.units == detail_cents(entries[..i]) }
    invariant checks.size == entries[..at].count(done => done.role is :subtotal(_, _))
    invariant every check in checks { check.at < at and check.is_right(entries, sides) }
    invariant checks.all_distinct(check => check.at)
    invariant every i in 0..at {
      if entries[i].role is :subtotal(_, _) {
        any check in checks { check.at == i }
      }
    }

    totals_before.push(sections.total)
    if entry.role is :subtotal(scope, stated) {
      actual = match scope {
        :under(stem) => by_group.of(stem).total
        :range(range) => by_range.of(range).total
        :since(heading) => sections.total - totals_before[heading]
        :under_or_since(stem, heading) => {
          (under, since) = (by_group.of(stem).total, sections.total - totals_before[heading])
          if (stated - since).abs() < (stated - under).abs() { since } else { under }
        }
        :above => if sections.add_up_to(stated) { stated } else { sections.latest_total() }
        :net => by_net_line[at]
      }

      prove Check { at, stated, actual }.is_right(entries, sides)
      checks.push(Check { at, stated, actual })
    }

    spec before = sections
    sections.advance(entry.role)
    proof one_more_entry(before, sections, entries[..at], entry)
    prove entries[..at + 1] == entries[..at] + [entry]
  }

  checks
}

fn covered_range(entry: Entry) -> Range? {
  if entry.role is :subtotal(:range(range), _) { range } else { none }
}

fn group_totals(entries: [Entry]) -> Tallies<Code> {
  claim every group: Code { result.of(group).total.units == cents_under(entries, group) }

  var totals = Tallies<Code> {}
  for entry in entries {
    :detail(code, amount) = entry.role else continue
    groups = code.parents() + [code.stem()]
    prove every group: Code { groups.has(group) == code.is_under(group) }
    totals.add_to_each(groups, amount)
  }

  totals
}
