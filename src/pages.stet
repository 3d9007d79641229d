// A paged export may repeat a heading on a new page, partway through its details.
import ./exports { Line }
import ./money { Usd }
import ./outline { Entry }
import ./scopes { Scope, are_rescoped }
import ./wording

// The headings of one name since the last total that named it. If that total reached back, and no
// heading has come since, `earlier` has the one that it reached.
data Namesakes { earlier: List<Size> = [], latest: Size? = none }

fn Namesakes.add_heading(edit self, at: Size) {
  if @latest is some(latest) { @earlier.push(latest) } else { @earlier.clear() }
  @latest = at
}

// A wrong total covers the details from the nearest earlier heading of its name that it adds up
// from. A right one keeps its scope, but it too decides how far back the next total can reach.
pub fn find_earlier_headings(edit entries: List<Entry>, wrong: [Size]) {
  claim are_rescoped(old entries, entries)
  claim every at, entry in entries { wrong.has(at) or entry == (old entries)[at] }

  is_wrong = Set.of(wrong)
  var by_name = Map<Text, Namesakes>(), total: Usd = 0, totals_before = List<Usd>()
  for at in 0..entries.size {
    edit entry = entries[at]
    totals_before.push(total)
    if entry.role is :detail(_, amount) {
      total += amount
      continue
    }

    name = wording.subject(entry.line.name)
    if name.is_empty() { continue }
    edit headings = by_name.get_or_insert(name, Namesakes {})
    :subtotal(scope, stated) = entry.role else {
      headings.add_heading(at)
      continue
    }

    if only_shares_name(scope, entry.line) { continue }
    reached = headings.earlier.last_where(start => total - totals_before[start] == stated)
    headings = Namesakes {}
    start = reached else continue
    if is_wrong.has(at) {
      longer = reaching(scope, entry.line, start) else continue
      entry.role = :subtotal(longer, stated)
      headings.earlier.push(start)
    } else if scope is :under(_, some(latest)) and total - totals_before[latest] != stated {
      // It's right by its group, but would have reached back if its heading had no code.
      headings.earlier.push(start)
    }
  }
}

// A group's or a range's own line may have a heading's name without being its total.
fn only_shares_name(scope: Scope, line: Line) -> Bool {
  scope.basis(line) is :own_group | :own_range and not wording.says_total(line.name)
}

// Returns the scope that reaches back to this heading. A total never gives up its own group, so it
// can only reach back if it may add up from a heading as well.
fn reaching(scope: Scope, line: Line, heading: Size) -> Scope? {
  if scope.basis(line) != :own_group { return :since(heading) }
  if scope is :under(stem, some(_)) { :under(stem, heading) } else { none }
}
