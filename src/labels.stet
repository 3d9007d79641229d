// How one export spells and names its accounts, and their groups.
import ./codes { Code, Level }
import ./outline { Entry }
import ./sides { Side, Sides }
import ./wording

pub data Label { spelling: Text, name: Text }

pub data Labels {
  accounts: Map<Code, Label>,
  groups: Map<Code, Label>,
  side_names: Map<(Code, Side), Text>,  // These are for groups on both sides that have no name.
}

// A run of detail lines, by how many details come before its start and its end.
data Span { start: Int, end: Int }

// A group's details, or those on one side. The span may have other details among them.
data Part { span: Span, details: Int = 0 }

// A group is the accounts that share their first `level` segments.
pub fn Labels.new(entries: [Entry], level: Level, sides: Sides = Sides {}) -> Labels {
  var accounts = Map<Code, Label>(), groups = Map<Code, Label>()
  var spans = Map<Code, Span>(), parts = Map<(Code, Side), Part>(), details = 0
  for entry in entries {
    :detail(code, _) = entry.role else continue
    line = entry.line
    if not accounts.has(code) {
      accounts[code] = Label { spelling: line.spelling, name: line.name }
    }

    group = code.prefix(level)
    if not groups.has(group) {
      groups[group] = Label { spelling: line.spelling.first_bytes(group.text().size), name: "" }
    }

    spans.get_or_insert(group, Span { start: details, end: details }).end = details + 1
    if sides.are_apart() {
      start = Span { start: details, end: details }
      edit part = parts.get_or_insert((group, sides.side_of(code)), Part { span: start })
      part.span.end = details + 1
      part.details += 1
    }

    details += 1
  }

  by_stem = names_by_stem(entries)
  by_span = headings_by_span(entries)
  var side_names = Map<(Code, Side), Text>()
  for group, span in spans {
    edit name = groups[group].name
    own_name = accounts.get(group)?.name else by_stem.get(group)
    (some(revenue), some(spending)) = (
      parts.get((group, :revenue)),
      parts.get((group, :spending)),
    ) else {
      name = own_name else by_span.get(span) else ""
      continue
    }

    // Its two parts may be far apart, with a heading for the whole fund around them.
    name = own_name else Part { span, details: revenue.details + spending.details }.heading(by_span)
    if name.is_empty() {
      side_names[(group, :revenue)] = revenue.heading(by_span)
      side_names[(group, :spending)] = spending.heading(by_span)
    }
  }

  Labels { accounts, groups, side_names }
}

// Returns the name of a heading that covers these details and no others, or else nothing.
fn Part.heading(self, by_span: Map<Span, Text>) -> Text {
  if @details == @span.end - @span.start { by_span.get(@span) else "" } else { "" }
}

pub fn Labels.group(self, code: Code, side: Side) -> Label? {
  label = try @groups.get(code)
  Label { ..label, name: @side_names.get((code, side)) else label.name }
}

// Returns the names of the headings and subtotals that have codes. The first for each code wins,
// unless it says no more than "Total".
fn names_by_stem(entries: [Entry]) -> Map<Code, Text> {
  var names = Map<Code, Text>()
  for entry in entries {
    stem = entry.line.code?.stem() else continue
    if entry.role is :detail(_, _) or names.has(stem) { continue }
    if not wording.subject(entry.line.name).is_empty() { names[stem] = entry.line.name }
  }

  names
}

// A heading covers the details down to the next heading, or to a total that names it. Where two
// cover the same details, the outer one wins.
fn headings_by_span(entries: [Entry]) -> Map<Span, Text> {
  var names = Map<Span, Text>(), starts = Map<Size, Int>(), latest: Size? = none, details = 0
  for at, entry in entries {
    if entry.role is :detail(_, _) { details += 1 }
    if entry.role is :heading {
      starts[at] = details
      latest = at
    }

    ends_section = at + 1 == entries.size or entries[at + 1].role is :heading
    if ends_section and latest is some(heading) {
      _ = names.get_or_insert(
        Span { start: starts[heading], end: details },
        entries[heading].line.name,
      )
    }

    if entry.role is :subtotal(:since(heading), _) {
      names[Span { start: starts[heading], end: details }] = entries[heading].line.name
    }
  }

  names
}
