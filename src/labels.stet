// How one export spells and names its accounts, and their groups.
import ./codes { Code, Level }
import ./outline { Entry }
import ./sides { Side, Sides }
import ./wording

pub data Label { spelling: Text, name: Text }

pub data Labels {
  accounts: Map<Code, Label>,
  groups: Map<Code, Label>,
  side_names: Map<(Code, Side), Text>,  // These are for groups on both sides that have no name.
}

// A run of detail lines, by how many details come before its start and its end.
data Span { start: Int, end: Int }

// A group's details on one side. The span may have other details among them.
data Part { side: Side, span: Span, details: Int }

// It has a part for each side that it's on.
data Group { spelling: Text, parts: List<Part> = [] }

// A group is the accounts that share their first `level` segments.
pub fn Labels.new(entries: [Entry], level: Level, sides: Sides = Sides {}) -> Labels {
  var labels = Labels { accounts: account_labels(entries), groups: Map(), side_names: Map() }
  by_stem = names_by_stem(entries)
  by_span = headings_by_span(entries)
  for code, Group { spelling, parts } in groups_of(entries, level, sides) {
    // A group's revenue and its spending may be far apart, with a heading for the whole fund around
    // them. So only a group that's all on one side takes a heading that has other details too.
    is_on_one_side = parts.size == 1
    own_name = labels.accounts.get(code)?.name else by_stem.get(code)
    name = own_name else heading_over(parts, by_span, allows_others: is_on_one_side)
    labels.groups[code] = Label { spelling, name }
    if is_on_one_side or not name.is_empty() { continue }
    for part in parts {
      labels.side_names[(code, part.side)] = heading_over([part], by_span)
    }
  }

  labels
}

// An account's first line gives its label.
fn account_labels(entries: [Entry]) -> Map<Code, Label> {
  var labels = Map<Code, Label>()
  for Entry { line, role } in entries {
    if role is :detail(code, _) and not labels.has(code) {
      labels[code] = Label { spelling: line.spelling, name: line.name }
    }
  }

  labels
}

// Finds where each group's details are. It's spelled as in its first one.
fn groups_of(entries: [Entry], level: Level, sides: Sides) -> Map<Code, Group> {
  var groups = Map<Code, Group>(), details = 0
  for Entry { line, role } in entries {
    :detail(account, _) = role else continue
    code = account.prefix(level)
    groups
      .get_or_insert_by(code, () => Group { spelling: line.spelling.first_bytes(code.text().size) })
      .add_detail(sides.side_of(account), details)
    details += 1
  }

  groups
}

// `before` is how many of the export's details come before this one.
fn Group.add_detail(edit self, side: Side, before: Int) {
  if edit @parts.first_where(each => each.side == side) is some(part) {
    part.span.end = before + 1
    part.details += 1
  } else {
    @parts.push(Part { side, span: Span { start: before, end: before + 1 }, details: 1 })
  }
}

// Returns the name of a heading that begins and ends with these parts' details, or else nothing.
// The parts are in the order that they begin.
fn heading_over(parts: [Part], by_span: Map<Span, Text>, allows_others: Bool = false) -> Text {
  var span = parts[0].span
  for part in parts { span.end = max(span.end, part.span.end) }
  has_others = parts.sum(part => part.details) < span.end - span.start
  if has_others and not allows_others { "" } else { by_span.get(span) else "" }
}

// With no side, it's the label for the whole group.
pub fn Labels.group(self, code: Code, side: Side?) -> Label? {
  label = try @groups.get(code)
  shown = side else return label
  Label { ..label, name: @side_names.get((code, shown)) else label.name }
}

// Returns the names of the headings and subtotals that have codes. The first for each code wins,
// unless it says no more than "Total".
fn names_by_stem(entries: [Entry]) -> Map<Code, Text> {
  var names = Map<Code, Text>()
  for entry in entries {
    stem = entry.line.code?.stem() else continue
    if entry.role is :detail(_, _) or names.has(stem) { continue }
    if not wording.subject(entry.line.name).is_empty() { names[stem] = entry.line.name }
  }

  names
}

// A heading covers the details down to the next heading, or to a total that names it. Where two
// cover the same details, the outer one wins.
fn headings_by_span(entries: [Entry]) -> Map<Span, Text> {
  var names = Map<Span, Text>(), starts = Map<Size, Int>(), latest: Size? = none, details = 0
  for at, entry in entries {
    if entry.role is :detail(_, _) { details += 1 }
    if entry.role is :heading {
      starts[at] = details
      latest = at
    }

    ends_section = at + 1 == entries.size or entries[at + 1].role is :heading
    if ends_section and latest is some(heading) {
      _ = names.get_or_insert(
        Span { start: starts[heading], end: details },
        entries[heading].line.name,
      )
    }

    if entry.role is :subtotal(:since(heading), _) {
      names[Span { start: starts[heading], end: details }] = entries[heading].line.name
    }
  }

  names
}
