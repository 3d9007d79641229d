// Checks an export's subtotals against its detail lines.
import ./codes { Code }
import ./exports { Line }
import ./ledgers { Ledger }
import ./money { Usd }
import ./nets
import ./outline { Entry, Scope, detail_cents }
import ./partials { Partial }
import ./sections { Sections, is_section_total, one_more_entry }
import ./sides { Sides }
import ./wording

// `at` is the index of the subtotal's entry.
pub data Check { at: Size, stated: Usd, actual: Usd }

pub fn Check.adds_up(self) -> Bool { @stated == @actual }

pub spec fn cents_under(entries: [Entry], group: Code) -> Int {
  entries.sum(entry => if entry.role is :detail(code, amount) and code.is_under(group) {
    amount.units
  } else {
    0
  })
}

spec fn cents_in_range(entries: [Entry], range: Code) -> Int {
  entries.sum(entry => if entry.role is :detail(code, amount) and code.is_in_range(range) {
    amount.units
  } else {
    0
  })
}

spec fn cents_in_partial(entries: [Entry], range: Partial) -> Int {
  entries.sum(entry => if entry.role is :detail(code, amount) and range.has(code) {
    amount.units
  } else {
    0
  })
}

// Of the two sums, `actual` is the nearer to what's stated, or the first in a tie. So it's what's
// stated just when one of them is.
spec fn is_nearer(actual: Int, stated: Int, first: Int, second: Int) -> Bool {
  actual == (if (stated - second).abs() < (stated - first).abs() { second } else { first })
    and (actual == stated) == (first == stated or second == stated)
}

// The check is of a subtotal, against the details in its scope.
spec fn Check.is_right(self, entries: [Entry], sides: Sides) -> Bool {
  if @at >= entries.size { return false }
  :subtotal(scope, stated) = entries[@at].role else return false
  actual = @actual.units
  above = entries[..@at]
  @stated == stated and match scope {
    :under(stem) => actual == cents_under(entries, stem)
    :range(stem) => actual == cents_in_range(entries, stem)
    :partial(range) => actual == cents_in_partial(entries, range)
    :since(heading) => heading <= @at and actual == detail_cents(above[heading..])
    :under_or_since(stem, heading) => heading <= @at
      and is_nearer(
        actual,
        stated.units,
        cents_under(entries, stem),
        detail_cents(above[heading..]),
      )
    :above => is_section_total(above, actual)
      and (@actual == stated or not is_section_total(above, stated.units))
    :net => (@actual == stated) == nets.is_right(entries, sides, @at, stated.units)
  }
}

// Every subtotal has its check, and there are no others.
pub spec fn are_checked(entries: [Entry], checks: [Check], sides: Sides) -> Bool {
  checks.size == entries.count(entry => entry.role is :subtotal(_, _))
    and checks.all_distinct(check => check.at)
    and (every check in checks { check.is_right(entries, sides) })
    and every at, entry in entries {
      if entry.role is :subtotal(_, _) {
        any check in checks { check.at == at }
      }
    }
}

// A subtotal on a round number covers its range if it adds that up, even when Kind or its wording
// made it a subtotal and no guess was needed.
pub fn find_ranges(edit entries: List<Entry>) {
  claim entries.size == (old entries).size and every at, entry in entries {
    entry == (old entries)[at] or is_given_range((old entries)[at], entry)
  }

  by_range = range_totals(entries)
  for edit entry in entries {
    if entry.role is :subtotal(scope, amount)
        and scope is not :under(_) | :under_or_since(_, _)
        and entry.line.code is some(code)
        and amount != 0
        and by_range.amount(code.stem()) == amount {
      entry.role = :subtotal(:range(code.stem()), amount)
    }
  }
}

spec fn is_given_range(before: Entry, after: Entry) -> Bool {
  after.line == before.line
    and before.role is :subtotal(scope, stated)
    and scope is not :under(_) | :under_or_since(_, _)
    and after.role is :subtotal(:range(_), amount)
    and amount == stated
}

// All that differs is what some subtotals cover. One with no Kind still covers any accounts under
// its own code.
pub spec fn are_rescoped(before: [Entry], after: [Entry]) -> Bool {
  after.size == before.size and every at, entry in after {
    entry == before[at]
      or (entry.line == before[at].line
        and before[at].role is :subtotal(scope, stated)
        and entry.role is :subtotal(new_scope, amount)
        and amount == stated
        and if entry.line.stated_kind is none and is_own_group(scope, entry.line) {
          scope is :under_or_since(stem, _)
            and new_scope is :under_or_since(new_stem, _)
            and new_stem == stem
        })
  }
}

pub fn is_own_group(scope: Scope, line: Line) -> Bool {
  scope is :under(stem) | :under_or_since(stem, _)
    and line.code is some(code)
    and stem == code.stem()
}

// A subtotal that failed its check covers the range of its partial code, if it adds that up. Only
// Kind lets it do so in place of a group. One that was tried against its heading's code hasn't yet
// been tried as a round number, either. Unless it says "total", it's tried even if it passed, since
// a range's own line isn't that heading's total.
pub fn find_partials(edit entries: List<Entry>, failed: [Size]) {
  claim are_rescoped(old entries, entries)

  by_partial = partial_totals(entries)
  var tried = copy failed
  for at, entry in entries {
    if borrows_group(entry) and not wording.says_total(entry.line.name) { tried.push(at) }
  }

  needs_ranges = tried.any(at => borrows_group(entries[at]))
  by_range = if needs_ranges { range_totals(entries) } else { Ledger {} }
  for at in tried {
    edit entry = entries[at]
    (:subtotal(scope, amount), some(code)) = (entry.role, entry.line.code) else continue
    is_of_group = scope is :under(_) or is_own_group(scope, entry.line)
    if borrows_group(entry) and amount != 0 and by_range.amount(code.stem()) == amount {
      entry.role = :subtotal(:range(code.stem()), amount)
    } else if (not is_of_group or entry.line.stated_kind is not none)
        and by_partial.get(Partial(code)) == amount {
      entry.role = :subtotal(:partial(Partial(code)), amount)
    }
  }
}

// The subtotal has a code, but covers the group of its heading's.
fn borrows_group(entry: Entry) -> Bool {
  entry.role is :subtotal(scope, _)
    and scope is :under_or_since(_, _)
    and entry.line.code is not none
    and not is_own_group(scope, entry.line)
}

pub fn check(entries: [Entry], sides: Sides = Sides {}) -> List<Check> {
  claim are_checked(entries, result, sides)

  by_group = group_totals(entries)
  by_range = range_totals(entries)
  has_partials = entries.any(entry => entry.role is :subtotal(:partial(_), _))
  by_partial = if has_partials { partial_totals(entries) } else { Map<Partial, Usd>() }
  by_net_line = nets.figures(entries, sides)
  var checks = List<Check>(), sections = Sections.new(), totals_before = List<Usd>()
  for at, entry in entries {
    invariant sections.has_followed(entries[..at])
    invariant totals_before.size == at
      and every i, total in totals_before { total.units == detail_cents(entries[..i]) }
    invariant checks.size == entries[..at].count(done => done.role is :subtotal(_, _))
    invariant every check in checks { check.at < at and check.is_right(entries, sides) }
    invariant checks.all_distinct(check => check.at)
    invariant every i in 0..at {
      if entries[i].role is :subtotal(_, _) {
        any check in checks { check.at == i }
      }
    }

    totals_before.push(sections.total)
    if entry.role is :subtotal(scope, stated) {
      actual = match scope {
        :under(stem) => by_group.amount(stem)
        :range(stem) => by_range.amount(stem)
        :partial(range) => by_partial.get(range) else 0
        :since(heading) => sections.total - totals_before[heading]
        :under_or_since(stem, heading) => {
          (under, since) = (by_group.amount(stem), sections.total - totals_before[heading])
          if (stated - since).abs() < (stated - under).abs() { since } else { under }
        }
        :above => if sections.add_up_to(stated) { stated } else { sections.latest_total() }
        :net => by_net_line[at]
      }

      prove Check { at, stated, actual }.is_right(entries, sides)
      checks.push(Check { at, stated, actual })
    }

    spec before = sections
    sections.advance(entry.role)
    proof one_more_entry(before, sections, entries[..at], entry)
    prove entries[..at + 1] == entries[..at] + [entry]
  }

  checks
}

fn group_totals(entries: [Entry]) -> Ledger {
  claim every group: Code { result.amount(group).units == cents_under(entries, group) }

  var totals = Ledger {}
  for entry in entries {
    :detail(code, amount) = entry.role else continue
    groups = code.parents() + [code.stem()]
    prove every group: Code { groups.has(group) == code.is_under(group) }
    totals.add_to_each(groups, amount)
  }

  totals
}

fn range_totals(entries: [Entry]) -> Ledger {
  claim every range: Code { result.amount(range).units == cents_in_range(entries, range) }

  var totals = Ledger {}
  for entry in entries {
    if entry.role is :detail(code, amount) { totals.add_to_each(code.ranges(), amount) }
  }

  totals
}

fn partial_totals(entries: [Entry]) -> Map<Partial, Usd> {
  claim every range: Partial {
    (result.get(range) else 0).units == cents_in_partial(entries, range)
  }

  var totals = Map<Partial, Usd>()
  for entry in entries {
    if entry.role is :detail(code, amount) {
      add_to_each(edit totals, partials.around(code), amount)
    }
  }

  totals
}

fn add_to_each(edit totals: Map<Partial, Usd>, ranges: [Partial], amount: Usd) {
  proved require ranges.all_distinct(range => range)

  claim every range: Partial {
    (totals.get(range) else 0).units
      == ((old totals).get(range) else 0).units + if ranges.has(range) { amount.units } else { 0 }
  }

  for range in ranges { totals.get_or_insert(range, 0) += amount }
}
