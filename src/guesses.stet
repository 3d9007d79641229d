// Settles the lines whose code and wording leave their role in doubt, by whether they add up. That
// can be a coincidence, so each one is reported for the clerk to confirm.
import ./codes { Code }
import ./money { Usd }
import ./outline { Entry }
import ./partials { Partial }
import ./ranges { Range }
import ./sections { Sections }
import ./tallies { Tallies, Tally }
import ./wording

// These hold indexes of entries. A line may be found doubtful more than once.
pub data Guesses {
  doubtful: Set<Size> = Set(),
  unexplained: List<Size> = [],  // These have no code and don't add up, so they may be spending.
}

// A guess can only turn a line with no Kind into a subtotal of the same amount. It's always
// reported, and never overrules a subtotal that covers the accounts under a code.
pub spec fn are_settled(before: [Entry], after: [Entry], doubtful: Set<Size>) -> Bool {
  after.size == before.size and every at, entry in after {
    entry.line == before[at].line
      and (entry.role == before[at].role
        or (doubtful.has(at)
          and entry.line.stated_kind is none
          and entry.role is :subtotal(_, _)
          and entry.role.fits(entry.line)
          and before[at].role is not :subtotal(:under(_, _), _)))
  }
}

// A sum is only right once the subtotals inside it have been found. Sections and ranges can each
// hold the other's subtotals, so the two searches take turns.
pub fn settle(edit entries: List<Entry>) -> Guesses {
  proved require every entry in entries { entry.role.fits(entry.line) }

  claim are_settled(old entries, entries, result.doubtful)

  var guesses = settle_by_section(edit entries)
  loop {
    details = detail_count(entries)
    guesses.doubtful.add_all(settle_by_range(edit entries))
    if detail_count(entries) == details { return guesses }

    again = settle_by_section(edit entries)
    guesses.doubtful.add_all(again.doubtful)
    still_unexplained = Set.of(again.unexplained)
    guesses.unexplained.retain(at => still_unexplained.has(at))
  }
}

fn detail_count(entries: [Entry]) -> Int { entries.count(entry => entry.role is :detail(_, _)) }

fn settle_by_section(edit entries: List<Entry>) -> Guesses {
  claim are_settled(old entries, entries, result.doubtful)

  is_segmented = entries.any(entry => entry.role is :detail(code, _) and code.segments.size > 1)
  var guesses = Guesses {}, sections = Sections.new()
  for at in 0..entries.size {
    edit entry = entries[at]
    if entry.line.stated_kind is none
        and entry.line.amount is some(amount)
        and amount != 0
        and is_doubtful(entry, is_segmented, sections.add_up_to(amount)) {
      guesses.doubtful.add(at)
      if sections.add_up_to(amount) {
        entry.role = :subtotal(:above, amount)
      } else if entry.line.code is none {
        guesses.unexplained.push(at)
      }
    }

    sections.advance(entry.role)
  }

  guesses
}

fn is_doubtful(entry: Entry, is_segmented: Bool, adds_up: Bool) -> Bool {
  name = entry.line.name
  match entry.role {
    :heading => false
    :detail(code, _) => wording.says_total(name)
      or (is_segmented and code.segments.size == 1)
      or (adds_up and outline.ends_in_nines(code))
    :subtotal(scope, _) => scope is :above and not name.is_empty() and not wording.says_total(name)
  }
}

// A detail that isn't zero. `at` is the index of its entry, and `partial` is its code's.
data Detail { at: Size, has_kind: Bool, code: Code, amount: Usd, partial: Partial }

// Finds lines such as 01-4200-000 or 01-42 Public safety, which adds up departments 4210 and 4220.
fn settle_by_range(edit entries: List<Entry>) -> Set<Size> {
  proved require every entry in entries { entry.role.fits(entry.line) }

  claim are_settled(old entries, entries, result)

  details = outermost_first(entries)
  longest = details.map(detail => detail.code.segments.size).max() else 0
  wanted = ranges.Wanted(details.flat_map(detail => ranges.of(detail.code, longest)))
  var doubtful = Set<Size>(), by_range = Tallies<Range> {}
  for detail in reverse details {
    own = ranges.of(detail.code, longest)
    if not detail.has_kind and own.any(range => detail.may_stand_for(range, by_range.of(range))) {
      doubtful.add(detail.at)
      if own.first_where(range => by_range.of(range).has_subtotal(detail.amount)) is some(range) {
        entries[detail.at].role = :subtotal(:range(range), detail.amount)
        continue
      }
    }

    by_range.add_to_each(wanted.around(detail.code), detail.amount)
  }

  doubtful
}

// A range's members sort after it, so going backward settles an inner range before an outer one. Of
// 4200 and 42XX, which are each in the other's range, 4200 is the inner. Lines with a Kind are
// settled already, so they come last, and are added before any other is judged.
fn outermost_first(entries: [Entry]) -> List<Detail> {
  claim every detail in result { detail.is_from(entries) }

  var details = List<Detail>()
  for at, entry in entries {
    if entry.role is :detail(code, amount) and amount != 0 {
      has_kind = entry.line.stated_kind is not none
      details.push(Detail { at, has_kind, code, amount, partial: Partial(code) })
    }
  }

  details.sort_by(detail => (detail.has_kind, detail.partial))
  details
}

spec fn Detail.is_from(self, entries: [Entry]) -> Bool {
  @at < entries.size
    and entries[@at].role == :detail(@code, @amount)
    and @has_kind == (entries[@at].line.stated_kind is not none)
}

// Padding or part of a code looks like a group's, so any account in its range is cause for doubt.
// An unpadded round number, such as 01-4200, is often an ordinary account. If it doesn't equal its
// range, it's only reported when a longer account is in that range. Whether one is can't be known
// until the guessing is over, so lookalikes.stet gives that warning.
fn Detail.may_stand_for(self, range: Range, members: Tally) -> Bool {
  is_unpadded_round = range is :round(stem) and stem == @code
  if is_unpadded_round { members.total == @amount } else { members.lines > 0 }
}
