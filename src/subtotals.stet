// Checks an export's subtotals against its detail lines. scopes.stet chooses which lines.
import ./codes { Code }
import ./money { Usd }
import ./nets
import ./outline { Entry, detail_cents }
import ./ranges { Range }
import ./sections { Sections, is_section_total, one_more_entry }
import ./sides { Sides }
import ./tallies { Tallies }

// `at` is the index of the subtotal's entry.
pub data Check { at: Size, stated: Usd, actual: Usd }

pub fn Check.adds_up(self) -> Bool { @stated == @actual }

pub spec fn cents_under(entries: [Entry], group: Code) -> Int {
  entries.sum(entry => if entry.role is :detail(code, amount) and code.is_under(group) {
    amount.units
  } else {
    0
  })
}

// Of the two sums, `actual` is the nearer to what's stated, or the first in a tie. So it's what's
// stated just when one of them is.
spec fn is_nearer(actual: Int, stated: Int, first: Int, second: Int) -> Bool {
  actual == (if (stated - second).abs() < (stated - first).abs() { second } else { first })
    and (actual == stated) == (first == stated or second == stated)
}

// The check is of a subtotal, against the details in its scope.
spec fn Check.is_right(self, entries: [Entry], sides: Sides) -> Bool {
  if @at >= entries.size { return false }
  :subtotal(scope, stated) = entries[@at].role else return false
  actual = @actual.units
  above = entries[..@at]
  @stated == stated and match scope {
    :under(stem, none) => actual == cents_under(entries, stem)
    :under(stem, some(heading)) => heading <= @at
      and is_nearer(
        actual,
        stated.units,
        cents_under(entries, stem),
        detail_cents(above[heading..]),
      )
    :range(range) => actual == ranges.cents_in(entries, range)
    :since(heading) => heading <= @at and actual == detail_cents(above[heading..])
    :above => is_section_total(above, actual)
      and (@actual == stated or not is_section_total(above, stated.units))
    :net => (@actual == stated) == nets.is_right(entries, sides, @at, stated.units)
  }
}

// Every subtotal has its check, and there are no others.
pub spec fn are_checked(entries: [Entry], checks: [Check], sides: Sides) -> Bool {
  checks.size == entries.count(entry => entry.role is :subtotal(_, _))
    and checks.all_distinct(check => check.at)
    and (every check in checks { check.is_right(entries, sides) })
    and every at, entry in entries {
      if entry.role is :subtotal(_, _) {
        any check in checks { check.at == at }
      }
    }
}

pub fn check(entries: [Entry], sides: Sides = Sides {}) -> List<Check> {
  claim are_checked(entries, result, sides)

  by_group = group_totals(entries)
  by_range = ranges.tally(entries, entries.filter_map(entry => covered_range(entry)))
  by_net_line = nets.figures(entries, sides)
  var checks = List<Check>(), sections = Sections.new(), totals_before = List<Usd>()
  for at, entry in entries {
    invariant sections.has_followed(entries[..at])
    invariant totals_before.size == at
      and every i, total in totals_before { total.units == detail_cents(entries[..i]) }
    invariant checks.size == entries[..at].count(done => done.role is :subtotal(_, _))
    invariant every check in checks { check.at < at and check.is_right(entries, sides) }
    invariant checks.all_distinct(check => check.at)
    invariant every i in 0..at {
      if entries[i].role is :subtotal(_, _) {
        any check in checks { check.at == i }
      }
    }

    totals_before.push(sections.total)
    if entry.role is :subtotal(scope, stated) {
      actual = match scope {
        :under(stem, none) => by_group.of(stem).total
        :under(stem, some(heading)) => {
          (under, since) = (by_group.of(stem).total, sections.total - totals_before[heading])
          if (stated - since).abs() < (stated - under).abs() { since } else { under }
        }
        :range(range) => by_range.of(range).total
        :since(heading) => sections.total - totals_before[heading]
        :above => if sections.add_up_to(stated) { stated } else { sections.latest_total() }
        :net => by_net_line[at]
      }

      prove Check { at, stated, actual }.is_right(entries, sides)
      checks.push(Check { at, stated, actual })
    }

    spec before = sections
    sections.advance(entry.role)
    proof one_more_entry(before, sections, entries[..at], entry)
    prove entries[..at + 1] == entries[..at] + [entry]
  }

  checks
}

fn covered_range(entry: Entry) -> Range? {
  if entry.role is :subtotal(:range(range), _) { range } else { none }
}

fn group_totals(entries: [Entry]) -> Tallies<Code> {
  claim every group: Code { result.of(group).total.units == cents_under(entries, group) }

  var totals = Tallies<Code> {}
  for entry in entries {
    :detail(code, amount) = entry.role else continue
    groups = code.parents() + [code.stem()]
    prove every group: Code { groups.has(group) == code.is_under(group) }
    totals.add_to_each(groups, amount)
  }

  totals
}
