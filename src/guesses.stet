// Settles the lines whose code and wording leave their role in doubt, by whether they add up. That
// can be a coincidence, so each one is reported for the clerk to confirm.
import ./codes { Code }
import ./money { Usd }
import ./outline { Entry }
import ./partials { Partial }
import ./sections { Sections }
import ./tallies { Tally }
import ./wording

// These hold indexes of entries, in order.
pub data Guesses {
  doubtful: List<Size> = [],
  unexplained: List<Size> = [],  // These have no code and don't add up, so they may be spending.
}

// A guess can only turn a line with no Kind into a subtotal of the same amount. It's always
// reported, and never overrules a subtotal that covers the accounts under a code.
pub spec fn are_settled(before: [Entry], after: [Entry], doubtful: [Size]) -> Bool {
  after.size == before.size and every at, entry in after {
    entry.line == before[at].line
      and (entry.role == before[at].role
        or (doubtful.has(at)
          and entry.line.stated_kind is none
          and entry.role is :subtotal(_, _)
          and entry.role.fits(entry.line)
          and before[at].role is not :subtotal(:under(_) | :under_or_since(_, _), _)))
  }
}

// A sum is only right once the subtotals inside it have been found. Sections and ranges can each
// hold the other's subtotals, so the two searches take turns.
pub fn settle(edit entries: List<Entry>) -> Guesses {
  proved require every entry in entries { entry.role.fits(entry.line) }

  claim are_settled(old entries, entries, result.doubtful)

  var guesses = settle_by_section(edit entries)
  loop {
    invariant are_settled(old entries, entries, guesses.doubtful)

    details = detail_count(entries)
    guesses.doubtful += settle_by_range(edit entries)
    guesses.doubtful.sort()
    guesses.doubtful.dedup()
    if detail_count(entries) == details { return guesses }

    again = settle_by_section(edit entries)
    guesses.doubtful += again.doubtful
    still_unexplained = Set.of(again.unexplained)
    guesses.unexplained.retain(at => still_unexplained.has(at))
  }
}

fn detail_count(entries: [Entry]) -> Int { entries.count(entry => entry.role is :detail(_, _)) }

fn settle_by_section(edit entries: List<Entry>) -> Guesses {
  claim are_settled(old entries, entries, result.doubtful)

  is_segmented = entries.any(entry => entry.role is :detail(code, _) and code.segments.size > 1)
  var guesses = Guesses {}, sections = Sections.new()
  for at in 0..entries.size {
    edit entry = entries[at]
    if entry.line.stated_kind is none
        and entry.line.amount is some(amount)
        and amount != 0
        and is_doubtful(entry, is_segmented, sections.add_up_to(amount)) {
      guesses.doubtful.push(at)
      if sections.add_up_to(amount) {
        entry.role = :subtotal(:above, amount)
      } else if entry.line.code is none {
        guesses.unexplained.push(at)
      }
    }

    sections.advance(entry.role)
  }

  guesses
}

fn is_doubtful(entry: Entry, is_segmented: Bool, adds_up: Bool) -> Bool {
  name = entry.line.name
  match entry.role {
    :heading => false
    :detail(code, _) => wording.says_total(name)
      or (is_segmented and code.segments.size == 1)
      or (adds_up and outline.ends_in_nines(code))
    :subtotal(scope, _) => scope is :above and not name.is_empty() and not wording.says_total(name)
  }
}

// Finds lines such as 01-4200-000 or 01-42 Public safety, which adds up departments 4210 and 4220.
fn settle_by_range(edit entries: List<Entry>) -> List<Size> {
  proved require every entry in entries { entry.role.fits(entry.line) }

  claim are_settled(old entries, entries, result)

  var details = List<(Code, Usd, Size, Partial)>()
  for at, entry in entries {
    invariant every detail in details {
      detail.2 < entries.size and entries[detail.2].role == :detail(detail.0, detail.1)
    }

    if entry.role is :detail(code, amount) and amount != 0 {
      details.push((code, amount, at, Partial(code)))
    }
  }

  // Most exports have no code that's short or masked, and are spared the work on partial codes.
  depth = details.map(detail => detail.0.segments.size).max() else 0
  has_partials = details.any(detail => detail.3.is_masked or detail.3.start.segments.size < depth)

  // A range's members sort after it, so going backward settles an inner range before an outer one.
  // Of 4200 and 42XX, which are each in the other's range, 4200 is the inner. Lines with a Kind are
  // settled already, so they're added before any other is judged.
  details.sort_by(detail => (entries[detail.2].line.stated_kind is not none, detail.3))
  var doubtful = List<Size>(), by_round = Map<Code, Tally>(), by_partial = Map<Partial, Tally>()
  for (code, amount, at, partial) in reverse details {
    in_round = by_round.get(code.stem()) else Tally {}
    in_partial = by_partial.get(partial) else Tally {}
    looks_like_group = (code.stem() != code and in_round.lines > 0) or in_partial.lines > 0
    if (in_round.total == amount or looks_like_group) and entries[at].line.stated_kind is none {
      doubtful.push(at)
      if in_round.has_subtotal(amount) {
        entries[at].role = :subtotal(:range(:round(code.stem())), amount)
        continue
      }

      if in_partial.has_subtotal(amount) {
        entries[at].role = :subtotal(:range(:partial(partial)), amount)
        continue
      }
    }

    for stem in code.rounds() { by_round.get_or_insert(stem, Tally {}).add(amount) }
    if not has_partials { continue }
    for range in partials.around(code) { by_partial.get_or_insert(range, Tally {}).add(amount) }
  }

  doubtful
}
