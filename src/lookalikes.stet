// Finds the details that look like a total, because they equal all the rest of their department, or
// are on a short round code. An export can't settle that, so they're still counted. Both depend on
// which details are left once the guessing is over, and that's why guesses.stet can't report them.
import ./codes { Code }
import ./money { Usd }
import ./outline { Entry }
import ./tallies { Tally }

// Returns the cents of a detail whose code is this one, or differs only in the last segment.
spec fn cents_beside(entry: Entry, code: Code) -> Int {
  if entry.role is :detail(other, amount) and other.department() == code.department() {
    amount.units
  } else {
    0
  }
}

spec fn cents_on(entry: Entry, code: Code) -> Int {
  if entry.role is :detail(other, amount) and other == code { amount.units } else { 0 }
}

// The entry is a detail with no Kind, and equals two or more others that are all the rest of its
// department, with or without any other lines of its own code.
pub spec fn equals_the_rest(entries: [Entry], entry: Entry) -> Bool {
  :detail(code, amount) = entry.role else return false
  cents = entries.sum(other => cents_beside(other, code))
  lines = entries.count(other => cents_beside(other, code) != 0)
  own_cents = entries.sum(other => cents_on(other, code))
  own_lines = entries.count(other => cents_on(other, code) != 0)
  entry.line.stated_kind is none
    and amount != 0
    and ((cents - amount.units == amount.units and lines - 1 >= 2)
      or (cents - own_cents == amount.units and lines - own_lines >= 2))
}

// The entry is a detail in this round code's range, has more segments than it, and isn't zero.
spec fn is_longer_in_range(entry: Entry, round: Code) -> Bool {
  entry.role is :detail(code, amount)
    and amount != 0
    and code.is_in_range(round)
    and code.segments.size > round.segments.size
}

// The entry is a detail with no Kind that isn't zero, and has longer accounts in its range.
spec fn is_short_round(entries: [Entry], entry: Entry) -> Bool {
  :detail(code, amount) = entry.role else return false
  entry.line.stated_kind is none
    and amount != 0
    and any other in entries { is_longer_in_range(other, code) }
}

spec fn is_lookalike(entries: [Entry], entry: Entry) -> Bool {
  equals_the_rest(entries, entry) or is_short_round(entries, entry)
}

pub spec fn are_reported(entries: [Entry], doubtful: [Size]) -> Bool {
  every at, entry in entries {
    if is_lookalike(entries, entry) { doubtful.has(at) }
  }
}

// Returns their indexes.
pub fn find(entries: [Entry]) -> List<Size> {
  claim every at, entry in entries { result.has(at) == is_lookalike(entries, entry) }

  sums = Sums(entries)
  rounds = short_rounds(entries)
  var found = List<Size>()
  for at, entry in entries {
    invariant every i in 0..entries.size {
      found.has(i) == (i < at and is_lookalike(entries, entries[i]))
    }

    :detail(code, amount) = entry.role else continue
    if amount == 0 or entry.line.stated_kind is not none { continue }
    if sums.has_lookalike(code, amount) or rounds.has(code) { found.push(at) }
  }

  found
}

// Returns the round codes that have longer accounts in their range, as 01-4200 has 01-4210-110.
fn short_rounds(entries: [Entry]) -> Set<Code> {
  claim every round: Code {
    result.has(round) == any entry in entries { is_longer_in_range(entry, round) }
  }

  var rounds = Set<Code>(), departments = Set<Code>()
  for at, entry in entries {
    invariant every round: Code {
      rounds.has(round) == any done in entries[..at] { is_longer_in_range(done, round) }
    }

    invariant every department in departments {
      every round: Code {
        if department.is_in_range(round) { rounds.has(round) }
      }
    }

    :detail(code, amount) = entry.role else continue
    department = code.department()
    if amount == 0 or departments.has(department) { continue }
    rounds.extend(department.rounds())
    departments.add(department)
  }

  rounds
}

data Sums { by_department: Map<Code, Tally> = Map(), by_code: Map<Code, Tally> = Map() }

fn Sums.new(entries: [Entry]) -> Sums {
  claim result.are_of(entries)

  var sums = Sums {}
  for at, entry in entries {
    invariant sums.are_of(entries[..at])

    :detail(code, amount) = entry.role else continue
    sums.by_department.get_or_insert(code.department(), Tally {}).add(amount)
    sums.by_code.get_or_insert(code, Tally {}).add(amount)
  }

  sums
}

spec fn Sums.are_of(self, entries: [Entry]) -> Bool {
  every code: Code {
    department = @by_department.get(code.department()) else Tally {}
    own = @by_code.get(code) else Tally {}
    department.total.units == entries.sum(other => cents_beside(other, code))
      and department.lines == entries.count(other => cents_beside(other, code) != 0)
      and own.total.units == entries.sum(other => cents_on(other, code))
      and own.lines == entries.count(other => cents_on(other, code) != 0)
  }
}

fn Sums.has_lookalike(self, code: Code, amount: Usd) -> Bool {
  department = @by_department[code.department()]
  department.without(Tally { total: amount, lines: 1 }).has_subtotal(amount)
    or department.without(@by_code[code]).has_subtotal(amount)
}
