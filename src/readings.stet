// Decides what each line of an export is, and checks the subtotals that this gives.
//
// A code such as 01-4210-110-000 is an ordinary account in some towns, and in others the subtotal
// of 01-4210-110-001 and its siblings. Where such a line doesn't equal them, it's "in question",
// and the export's other subtotals decide.
import ./charts { has_accounts_under }
import ./codes { Code }
import ./exports { Line }
import ./guesses
import ./lookalikes
import ./money { Usd }
import ./outline { Entry }
import ./pages
import ./scopes
import ./sides { Sides }
import ./subtotals { Check }
import ./tallies { Tallies }
import ./wording

// One way to take an export's lines. The lists of indexes are in order.
pub data Reading {
  sides: Sides,
  entries: List<Entry>,
  doubtful: List<Size>,     // The clerk is asked to confirm these entries' roles.
  unexplained: List<Size>,  // These have no code and don't add up, so they may be spending.
  checks: List<Check>,
}

// The lines in question are all counted, or else all are subtotals that don't add up.
pub spec fn are_decided(entries: [Entry], checks: [Check], in_question: [Size]) -> Bool {
  (every at in in_question { at < entries.size and entries[at].role is :detail(_, _) })
    or every at in in_question {
      any check in checks { check.at == at and check.stated != check.actual }
    }
}

// Any line that isn't in question has the role that the chart of accounts gives it.
pub spec fn follow_chart(
  entries: [Entry],
  lines: [Line],
  doubtful: [Size],
  in_question: [Size],
) -> Bool {
  entries.size == lines.size and every at, line in lines {
    in_question.has(at) or entries[at].role.follows_chart(line, lines, doubtful.has(at))
  }
}

// The line has no Kind, and equals all the details under it, or those with as many segments.
spec fn equals_its_accounts(line: Line, lines: [Line], entries: [Entry]) -> Bool {
  line.code is some(code)
    and line.amount is some(amount)
    and line.stated_kind is none
    and has_accounts_under(lines, code)
    and (amount.units == subtotals.cents_under(entries, code.stem())
      or amount.units == sibling_cents(entries, code.stem(), code.segments.size))
}

// Returns the reading that the export's totals favor, and the indexes of its lines in question.
pub fn choose(lines: [Line], sides: Sides) -> (Reading, List<Size>) {
  claim if succeeds and result is (chosen, questioned) {
    outline.are_read_from(chosen.entries, lines)
      and subtotals.are_checked(chosen.entries, chosen.checks, sides)
      and follow_chart(chosen.entries, lines, chosen.doubtful, questioned)
      and are_decided(chosen.entries, chosen.checks, questioned)
      and lookalikes.are_reported(chosen.entries, chosen.doubtful)
  }

  claim if succeeds {
    Reading(lines, sides) returns first and first.has_in_question(result.1)
  }

  // The lines in question keep their money just when more subtotals add up with them counted.
  claim if succeeds and result is (chosen, questioned) and not questioned.is_empty() {
    Reading(lines, sides) returns first
      and Reading(as_details(lines, questioned), sides) returns second
      and if second.passed() > first.passed() {
        chosen == second and every at in questioned { chosen.entries[at].role is :detail(_, _) }
      } else {
        chosen == first
      }
  }

  // A line that equals the accounts under it is never counted on top of them.
  claim if succeeds and Reading(lines, sides) returns first {
    every at, line in lines {
      if equals_its_accounts(line, lines, first.entries) {
        result.0.entries[at].role is :subtotal(_, _)
      }
    }
  }

  leaving_out = Reading(lines, sides)
  in_question = leaving_out.lines_in_question()
  prove every at in in_question {
    at < lines.size and lines[at].stated_kind is none and not outline.is_worded_as_total(lines[at])
  }

  prove every at, line in lines {
    if equals_its_accounts(line, lines, leaving_out.entries) { not in_question.has(at) }
  }

  if in_question.is_empty() { return (leaving_out, in_question) }

  // The whole export is read again, since other lines are judged by whether they add up.
  marked = as_details(lines, in_question)

  // Marking them doesn't change which codes have accounts under them.
  prove every code: Code {
    has_accounts_under(marked, code) == has_accounts_under(lines, code)
  }

  counting = Reading(marked, sides)
  (if counting.passed() > leaving_out.passed() { counting } else { leaving_out }, in_question)
}

fn as_details(lines: [Line], indexes: [Size]) -> List<Line> {
  claim result.size == lines.size and every at, line in lines {
    result[at] == if indexes.has(at) { Line { ..line, stated_kind: :detail } } else { line }
  }

  var marked = copy lines
  for at in indexes { marked[at].stated_kind = :detail }
  marked
}

fn Reading.new(lines: [Line], sides: Sides) -> Reading {
  claim if succeeds {
    result.entries.size == lines.size and every at, entry in result.entries {
      entry.line == lines[at] and entry.role.fits(entry.line)
    }
  }

  claim if succeeds {
    result.sides == sides and subtotals.are_checked(result.entries, result.checks, sides)
  }

  claim if succeeds { lookalikes.are_reported(result.entries, result.doubtful) }

  claim if succeeds {
    every at, entry in result.entries {
      entry.role.follows_chart(entry.line, lines, result.doubtful.has(at))
    }
  }

  // Codes and wording give each line a role. Only then is there anything to add up.
  var entries = outline.classify(lines, sides)

  // A guess can turn a detail into a subtotal, which changes every sum that it was in. So the
  // guesses come before the two steps that rely on those sums, and that leave the details alone.
  var guessed = guesses.settle(edit entries)
  checks = scopes.settle(edit entries, sides)
  guessed.doubtful.extend(lookalikes.find(entries))

  doubtful = guessed.doubtful.keys().sorted()
  Reading { sides, entries, doubtful, unexplained: guessed.unexplained, checks }
}

fn Reading.passed(self) -> Int {
  claim result == @checks.count(check => check.stated == check.actual)

  @checks.count(check => check.adds_up())
}

// A subtotal that doesn't add up, and that only the zeros at the end of its code made one.
data Suspect { code: Code, check: Check }

spec fn is_suspect(entries: [Entry], check: Check) -> Bool {
  line = entries.get(check.at)?.line else return false
  check.stated != check.actual
    and line.code is some(code)
    and code.ends_in_one_zero_segment()
    and line.stated_kind is none
    and not outline.is_worded_as_total(line)
}

// The entry is a detail inside this group, whose code has this many segments.
spec fn is_sibling(entry: Entry, group: Code, size: Int) -> Bool {
  entry.role is :detail(code, _) and code.is_inside(group) and code.segments.size == size
}

spec fn sibling_cents(entries: [Entry], group: Code, size: Int) -> Int {
  entries.sum(entry => if is_sibling(entry, group, size) and entry.role is :detail(_, amount) {
    amount.units
  } else {
    0
  })
}

// Adds up the lines at these indexes that are inside the group.
spec fn questioned_cents(entries: [Entry], indexes: [Size], group: Code) -> Int {
  indexes.sum(
    at => if entries.get(at) is some(entry)
        and entry.line.code is some(code)
        and code.is_inside(group)
        and entry.role is :subtotal(_, amount) {
      amount.units
    } else {
      0
    }
  )
}

// A suspect is in question if it has siblings, and equals neither them nor all that's under it once
// the inner lines in question are counted.
spec fn is_in_question(entries: [Entry], check: Check, in_question: [Size]) -> Bool {
  code = entries.get(check.at)?.line.code else return false
  is_suspect(entries, check)
    and (any entry in entries { is_sibling(entry, code.stem(), code.segments.size) })
    and check.stated.units != sibling_cents(entries, code.stem(), code.segments.size)
    and check.stated.units
      != check.actual.units + questioned_cents(entries, in_question, code.stem())
}

spec fn Reading.has_in_question(self, in_question: [Size]) -> Bool {
  in_question.all_distinct(at => at)
    and (every at in in_question {
      any check in @checks { check.at == at }
    })
    and every check in @checks {
      in_question.has(check.at) == is_in_question(@entries, check, in_question)
    }
}

fn Reading.suspects(self) -> List<Suspect> {
  proved require @checks.all_distinct(check => check.at)

  claim result.all_distinct(suspect => suspect.check.at)
  claim every suspect in result {
    @checks.has(suspect.check)
      and is_suspect(@entries, suspect.check)
      and @entries[suspect.check.at].line.code == suspect.code
  }

  claim every check in @checks {
    if is_suspect(@entries, check) {
      any suspect in result { suspect.check == check }
    }
  }

  var suspects = List<Suspect>()
  for done, check in @checks {
    invariant every suspect in suspects { @checks[..done].has(suspect.check) }

    line = @entries[check.at].line
    if not check.adds_up()
        and line.code is some(code)
        and code.ends_in_one_zero_segment()
        and line.stated_kind is none
        and not wording.says_total(line.name) {
      suspects.push(Suspect { code, check })
    }
  }

  suspects
}

fn Reading.lines_in_question(self) -> List<Size> {
  proved require subtotals.are_checked(@entries, @checks, @sides)

  claim @has_in_question(result)

  var suspects = @suspects()
  if suspects.is_empty() { return [] }
  by_length = totals_by_length(@entries)

  // Inner groups come first, since a line may equal its accounts once theirs are counted.
  suspects.sort_by(suspect => -suspect.code.stem().segments.size)
  prove every i in 0..suspects.size {
    every j in 0..i { suspects[j].code.stem_size() >= suspects[i].code.stem_size() }
  }

  prove suspects.all_distinct(suspect => suspect.check.at)
  prove every suspect in suspects {
    @checks.has(suspect.check)
      and is_suspect(@entries, suspect.check)
      and @entries[suspect.check.at].line.code == suspect.code
  }

  var in_question = List<Size>(), questioned_under = Tallies<Code> {}
  for done, Suspect { code, check } in suspects {
    invariant in_question.all_distinct(at => at)
    invariant every at in in_question {
      any suspect in suspects[..done] { suspect.check.at == at }
    }

    invariant every group: Code {
      questioned_under.of(group).total.units == questioned_cents(@entries, in_question, group)
    }

    invariant every suspect in suspects[..done] {
      in_question.has(suspect.check.at) == is_in_question(@entries, suspect.check, in_question)
    }

    prove not in_question.has(check.at)
    siblings = by_length.get((code.stem(), code.segments.size)) else continue
    if_counted = check.actual + questioned_under.of(code.stem()).total
    if check.stated == siblings or check.stated == if_counted { continue }
    prove every suspect in suspects[..done + 1] {
      questioned_cents(@entries, in_question + [check.at], suspect.code.stem())
        == questioned_cents(@entries, in_question, suspect.code.stem())
    }

    in_question.push(check.at)
    questioned_under.add_to_each(code.parents(), check.stated)
  }

  prove @has_in_question(in_question)
  spec unsorted = in_question
  sorted = in_question.sorted()
  prove every group: Code {
    questioned_cents(@entries, sorted, group) == questioned_cents(@entries, unsorted, group)
  }

  sorted
}

// Adds up the details under each group, keeping apart codes with different numbers of segments.
fn totals_by_length(entries: [Entry]) -> Map<(Code, Size), Usd> {
  claim are_sibling_totals(result, entries)

  var totals = Map<(Code, Size), Usd>()
  for at, entry in entries {
    invariant are_sibling_totals(totals, entries[..at])

    :detail(code, amount) = entry.role else continue
    parents = code.parents()
    spec before = totals
    for done, group in parents {
      invariant every key: (Code, Size) {
        if parents[..done].has(key.0) and key.1 == code.segments.size {
          totals.get(key) is some(total)
            and total.units == (before.get(key) else 0).units + amount.units
        } else {
          totals.get(key) == before.get(key)
        }
      }

      totals.get_or_insert((group, code.segments.size), 0) += amount
    }
  }

  totals
}

spec fn are_sibling_totals(totals: Map<(Code, Size), Usd>, entries: [Entry]) -> Bool {
  every key: (Code, Size) {
    totals.has(key) == (any entry in entries { is_sibling(entry, key.0, key.1) })
      and (totals.get(key) else 0).units == sibling_cents(entries, key.0, key.1)
  }
}
