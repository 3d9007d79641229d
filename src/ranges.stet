// A code can stand for accounts that aren't under it, which are its range. There are two forms.
import ./codes { Code }
import ./outline { Entry }
import ./partials { Partial }
import ./tallies { Tallies }

pub type Range =
  | round(stem: Code)  // a round number, as 4200 is for 4201 to 4299
  | partial(Partial)   // part of a code, as 42 and 42XX are for 4200 to 4299

pub spec fn Range.has(self, account: Code) -> Bool {
  match self {
    :round(stem) => account.is_in_range(stem)
    :partial(partial) => partial.has(account)
  }
}

pub spec fn cents_in(entries: [Entry], range: Range) -> Int {
  entries.sum(entry => if entry.role is :detail(code, amount) and range.has(code) {
    amount.units
  } else {
    0
  })
}

// Returns the ranges that the account is in. Most of those are partial, and few exports have a line
// on one, so they can be left out.
pub fn around(account: Code, with_partials: Bool) -> List<Range> {
  claim result.all_distinct(range => range)
  claim every range: Range {
    result.has(range) == (range.has(account) and (with_partials or range is :round(_)))
  }

  var found = List<Range>()
  for stem in take account.rounds() { found.push(:round(stem)) }
  if with_partials {
    for partial in take partials.around(account) { found.push(:partial(partial)) }
  }

  found
}

pub fn has_partial(ranges: [Range]) -> Bool { ranges.any(range => range is :partial(_)) }

// Adds up the details in each of the wanted ranges. Any other may be left out.
pub fn tally(entries: [Entry], wanted: [Range]) -> Tallies<Range> {
  claim every range in wanted { result.of(range).total.units == cents_in(entries, range) }

  var by_range = Tallies<Range> {}
  if wanted.is_empty() { return by_range }
  with_partials = has_partial(wanted)
  for entry in entries {
    :detail(code, amount) = entry.role else continue
    by_range.add_to_each(around(code, with_partials), amount)
  }

  by_range
}
