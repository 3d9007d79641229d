// Follows the sections of an export from the top down. One starts at each heading, and at the first
// detail after a subtotal.
import ./money { Usd }
import ./outline { Entry, Role, detail_cents }

spec fn starts_section(entries: [Entry], at: Int) -> Bool {
  at == 0
    or (0 < at < entries.size
      and (entries[at].role is :heading
        or (entries[at].role is :detail(_, _) and entries[at - 1].role is :subtotal(_, _))))
}

// The details come to this, from the start of some section to the end of these entries.
pub spec fn is_section_total(entries: [Entry], cents: Int) -> Bool {
  any start in 0..=entries.size {
    starts_section(entries, start)
      and detail_cents(entries) - detail_cents(entries[..start]) == cents
  }
}

// Each start is kept as the total of the details before it.
pub type Sections {
  pub readonly total: Usd,
  starts: Set<Usd>,
  latest_start: Usd,
  is_after_subtotal: Bool,
}

pub spec fn Sections.has_followed(self, entries: [Entry]) -> Bool {
  @total.units == detail_cents(entries)
    and @is_after_subtotal
      == (entries.size > 0 and entries[entries.size - 1].role is :subtotal(_, _))
    and @starts.has(@latest_start)
    and (every total in @starts {
      any start in 0..=entries.size {
        starts_section(entries, start) and detail_cents(entries[..start]) == total.units
      }
    })
    and every start in 0..=entries.size {
      if starts_section(entries, start) {
        any total in @starts { total.units == detail_cents(entries[..start]) }
      }
    }
}

pub spec fn Sections.is_step(self, next: Sections, role: Role) -> Bool {
  is_start = role is :heading or (role is :detail(_, _) and @is_after_subtotal)
  next.total.units == @total.units + (if role is :detail(_, amount) { amount.units } else { 0 })
    and next.is_after_subtotal == (role is :subtotal(_, _))
    and next.latest_start == (if is_start { @total } else { @latest_start })
    and every total: Usd {
      next.starts.has(total) == (@starts.has(total) or (is_start and total == @total))
    }
}

pub proof fn one_more_entry(before: Sections, after: Sections, entries: [Entry], entry: Entry) {
  require before.has_followed(entries), before.is_step(after, entry.role)
  claim after.has_followed(entries + [entry])

  spec all = entries + [entry]
  prove every start in 0..=entries.size { all[..start] == entries[..start] }
  prove every start in 0..entries.size {
    starts_section(all, start) == starts_section(entries, start)
  }

  prove entries[..entries.size] == entries
}

pub fn Sections.new() -> Sections {
  Sections { total: 0, starts: Set.of([Usd(0)]), latest_start: 0, is_after_subtotal: false }
}

pub fn Sections.advance(edit self, role: Role) {
  claim (old self).is_step(self, role)

  match role {
    :heading => @start_section()
    :detail(_, amount) => {
      if @is_after_subtotal { @start_section() }
      @total += amount
    }
    :subtotal(_, _) => @is_after_subtotal = true
  }
}

fn Sections.start_section(edit self) {
  @starts.add(@total)
  @latest_start = @total
  @is_after_subtotal = false
}

// Says whether the details from the start of some section down to here come to this amount.
pub fn Sections.add_up_to(self, amount: Usd) -> Bool { @starts.has(@total - amount) }

pub fn Sections.latest_total(self) -> Usd { @total - @latest_start }
