// A paged export may repeat a heading on a new page, partway through its details.
import ./money { Usd }
import ./outline { Entry }
import ./scopes { are_rescoped }
import ./wording

// The headings of one name since the last total that named it. If that total reached back, and no
// heading has come since, `earlier` has the one that it reached.
data Namesakes { earlier: List<Size> = [], latest: Size? = none }

// A total that failed its check covers the details from the nearest earlier heading of its name
// that it adds up from.
pub fn find_earlier_headings(edit entries: List<Entry>, failed: [Size]) {
  claim are_rescoped(old entries, entries)

  is_failed = Set.of(failed)
  var by_name = Map<Text, Namesakes>(), total: Usd = 0, totals_before = List<Usd>()
  for at in 0..entries.size {
    edit entry = entries[at]
    totals_before.push(total)
    if entry.role is :detail(_, amount) {
      total += amount
      continue
    }

    name = wording.subject(entry.line.name)
    if name.is_empty() { continue }
    edit headings = by_name.get_or_insert(name, Namesakes {})
    :subtotal(scope, stated) = entry.role else {
      if headings.latest is some(latest) {
        headings.earlier.push(latest)
      } else {
        headings.earlier.clear()
      }

      headings.latest = at
      continue
    }

    // A group's own line may share a heading's name without being its total.
    is_by_code = scope.basis(entry.line) is :own_group | :own_range
    if is_by_code and not wording.says_total(entry.line.name) { continue }
    reached = headings.earlier.last_where(start => total - totals_before[start] == stated)
    headings = Namesakes {}
    start = reached else continue
    if is_failed.has(at) and scope.basis(entry.line) != :own_group {
      entry.role = :subtotal(:since(start), stated)
    } else if scope is :under(stem, some(latest)) and total - totals_before[latest] != stated {
      // It reaches back as it would with no code, even if it equals the accounts under that code.
      entry.role = :subtotal(:under(stem, start), stated)
    } else {
      continue
    }

    headings.earlier.push(start)
  }
}
