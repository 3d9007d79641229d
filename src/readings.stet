// Decides what each line of an export is, and checks the subtotals that this gives.
//
// A code such as 01-4210-110-000 is an ordinary account in some towns, and in others the subtotal
// of 01-4210-110-001 and its siblings. Where such a line doesn't equal them, it's "in question",
// and the export's other subtotals decide.
import ./codes { Code }
import ./exports { Line }
import ./guesses { Guesses }
import ./money { Usd }
import ./outline { Entry }
import ./subtotals { Check }

// One way to take an export's lines.
pub data Reading { entries: List<Entry>, guesses: Guesses, checks: List<Check> }

// Returns the reading that the export's totals favor, and the indexes of its lines in question.
pub fn choose(lines: [Line]) -> (Reading, List<Size>) {
  claim if succeeds { outline.are_read_from(result.0.entries, lines) }
  claim if succeeds { subtotals.are_checked(result.0.entries, result.0.checks) }

  leaving_out = Reading(lines)
  in_question = leaving_out.lines_in_question()
  if in_question.is_empty() { return (leaving_out, in_question) }

  // The whole export is read again, since other lines are judged by whether they add up.
  var marked = copy lines
  for at in in_question {
    invariant marked.size == lines.size and every i, line in marked {
      line == lines[i]
        or (lines[i].stated_kind is none and line == Line { ..lines[i], stated_kind: :detail })
    }

    marked[at].stated_kind = :detail
  }

  counting = Reading(marked)
  (if counting.passed() > leaving_out.passed() { counting } else { leaving_out }, in_question)
}

fn Reading.new(lines: [Line]) -> Reading {
  claim if succeeds {
    result.entries.size == lines.size and every at, entry in result.entries {
      entry.line == lines[at] and entry.role.fits(entry.line)
    }
  }

  claim if succeeds { subtotals.are_checked(result.entries, result.checks) }

  claim if succeeds {
    every at, entry in result.entries {
      entry.role.follows_chart(entry.line, lines, result.guesses.doubtful.has(at))
    }
  }

  var entries = outline.classify(lines)
  guessed = guesses.settle(edit entries)
  checks = subtotals.check(entries)
  Reading { entries, guesses: guessed, checks }
}

fn Reading.passed(self) -> Int { @checks.count(check => check.adds_up()) }

// A subtotal that doesn't add up, and that only the zeros at the end of its code made one.
data Suspect { code: Code, check: Check }

fn Reading.suspects(self) -> List<Suspect> {
  claim every suspect in result {
    suspect.check.at < @entries.size and @entries[suspect.check.at].line.stated_kind is none
  }

  var suspects = List<Suspect>()
  for check in @checks {
    line = @entries[check.at].line
    if not check.adds_up()
        and line.code is some(code)
        and code.ends_in_one_zero_segment()
        and line.stated_kind is none
        and not outline.says_total(line.name) {
      suspects.push(Suspect { code, check })
    }
  }

  suspects
}

fn Reading.lines_in_question(self) -> List<Size> {
  claim every at in result { at < @entries.size and @entries[at].line.stated_kind is none }

  var suspects = @suspects()
  if suspects.is_empty() { return [] }
  by_length = totals_by_length(@entries)

  // Inner groups come first, since a line may equal its accounts once theirs are counted.
  suspects.sort_by(suspect => -suspect.code.stem().segments.size)
  var in_question = List<Size>(), questioned_under = Map<Code, Usd>()
  for Suspect { code, check } in suspects {
    siblings = by_length.get((code.stem(), code.segments.size)) else continue
    if_counted = check.actual + (questioned_under.get(code.stem()) else 0)
    if check.stated == siblings or check.stated == if_counted { continue }
    in_question.push(check.at)
    for group in code.parents() { questioned_under.get_or_insert(group, 0) += check.stated }
  }

  in_question.sorted()
}

// Adds up the details under each group, keeping apart codes with different numbers of segments.
fn totals_by_length(entries: [Entry]) -> Map<(Code, Size), Usd> {
  var totals = Map<(Code, Size), Usd>()
  for entry in entries {
    :detail(code, amount) = entry.role else continue
    for group in code.parents() {
      totals.get_or_insert((group, code.segments.size), 0) += amount
    }
  }

  totals
}
