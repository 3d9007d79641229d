// A code can stand for accounts that aren't under it, which are its range. There are two forms.
import ./codes { Code }
import ./outline { Entry }
import ./partials { Partial }
import ./tallies { Tallies }

pub type Range =
  | round(stem: Code)  // a round number, as 4200 is for 4201 to 4299
  | partial(Partial)   // part of a code, as 42 and 42XX are for 4200 to 4299

pub spec fn Range.has(self, account: Code) -> Bool {
  match self {
    :round(stem) => account.is_in_range(stem)
    :partial(partial) => partial.has(account)
  }
}

pub spec fn cents_in(entries: [Entry], range: Range) -> Int {
  entries.sum(entry => if entry.role is :detail(code, amount) and range.has(code) {
    amount.units
  } else {
    0
  })
}

// Returns the ranges that the code may stand for, the round one first. Most codes have none, since
// no account could be in them. `longest` is the most segments that any account has.
pub fn of(code: Code, longest: Size) -> List<Range> {
  var found = List<Range>()
  stem = code.stem()
  last = stem.segments.last() else return found
  is_partial = last.ends_with("X") or stem.segments.size < longest
  if last.ends_with("0") { found.push(:round(stem)) }
  if is_partial { found.push(:partial(Partial(code))) }
  found
}

// The ranges that are worth adding up, because some line may stand for them. An account is in many
// others, most of them partial.
pub type Wanted { pub readonly ranges: Set<Range>, has_partial: Bool }
  claim @has_partial or every range in @ranges { range is :round(_) }

pub fn Wanted.new(ranges: [Range]) -> Wanted {
  claim every range: Range { result.ranges.has(range) == ranges.has(range) }

  Wanted { ranges: Set.of(ranges), has_partial: ranges.any(range => range is :partial(_)) }
}

// Returns those that the account is in.
pub fn Wanted.around(self, account: Code) -> List<Range> {
  claim result.all_distinct(range => range)
  claim every range: Range {
    result.has(range) == (@ranges.has(range) and range.has(account))
  }

  var found = List<Range>()
  if @ranges.is_empty() { return found }
  stems = account.rounds()
  spec all_stems = stems
  for done, stem in take stems {
    invariant every range: Range {
      found.has(range)
        == (@ranges.has(range) and range is :round(seen) and all_stems[..done].has(seen))
    }

    range = Range.round(stem)
    if @ranges.has(range) { found.push(range) }
  }

  if not @has_partial { return found }
  parts = partials.around(account)
  spec all_parts = parts
  spec rounds = found
  for done, partial in take parts {
    invariant every range: Range {
      found.has(range)
        == (rounds.has(range)
          or (@ranges.has(range) and range is :partial(seen) and all_parts[..done].has(seen)))
    }

    range = Range.partial(partial)
    if @ranges.has(range) { found.push(range) }
  }

  found
}

// Adds up the details in each of these ranges.
pub fn tally(entries: [Entry], ranges: [Range]) -> Tallies<Range> {
  claim every range in ranges { result.of(range).total.units == cents_in(entries, range) }

  wanted = Wanted(ranges)
  var by_range = Tallies<Range> {}
  for entry in entries {
    if entry.role is :detail(code, amount) { by_range.add_to_each(wanted.around(code), amount) }
  }

  by_range
}
