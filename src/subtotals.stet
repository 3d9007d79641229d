// Checks an export's subtotals against its detail lines.
import ./codes { Code }
import ./money { Usd }
import ./outline { Entry, Role }

pub data Check { row: Size, stated: Usd, actual: Usd }

pub fn Check.adds_up(self) -> Bool { @stated == @actual }

pub fn check(entries: [Entry]) -> List<Check> {
  // No subtotal goes unchecked.
  claim result.size == entries.count(entry => entry.role is :subtotal(_, _))

  by_group = totals_by(entries, code => code.parents() + [code.stem()])
  by_range = totals_by(entries, code => code.ranges())
  var checks = List<Check>(), sections = Sections.new(), totals_before = List<Usd>()
  for entry in entries {
    totals_before.push(sections.total)
    if entry.role is :subtotal(scope, stated) {
      actual = match scope {
        :under(stem) => by_group.get(stem) else 0
        :range(stem) => by_range.get(stem) else 0
        :since(heading) => sections.total - totals_before[heading]
        :above => if sections.add_up_to(stated) { stated } else { sections.latest_total() }
      }

      checks.push(Check { row: entry.line.row, stated, actual })
    }

    sections.advance(entry.role)
  }

  checks
}

// A group that has no details is left out.
fn totals_by(entries: [Entry], groups_of: fn(Code) -> List<Code>) -> Map<Code, Usd> {
  var totals = Map<Code, Usd>()
  for entry in entries {
    :detail(code, amount) = entry.role else continue
    for group in groups_of(code) { totals.get_or_insert(group, 0) += amount }
  }

  totals
}

// Follows the sections of an export from the top down. One starts at each heading, and at the first
// detail after a subtotal. Each start is kept as the total of the details before it.
pub type Sections { total: Usd, starts: Set<Usd>, latest_start: Usd, is_after_subtotal: Bool }

pub fn Sections.new() -> Sections {
  Sections { total: 0, starts: Set.of([Usd(0)]), latest_start: 0, is_after_subtotal: false }
}

pub fn Sections.advance(edit self, role: Role) {
  match role {
    :heading => @start_section()
    :detail(_, amount) => {
      if @is_after_subtotal { @start_section() }
      @total += amount
    }
    :subtotal(_, _) => @is_after_subtotal = true
  }
}

fn Sections.start_section(edit self) {
  @starts.add(@total)
  @latest_start = @total
  @is_after_subtotal = false
}

// Says whether the details from the start of some section down to here come to this amount.
pub fn Sections.add_up_to(self, amount: Usd) -> Bool { @starts.has(@total - amount) }

fn Sections.latest_total(self) -> Usd { @total - @latest_start }
