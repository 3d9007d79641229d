// Finds the details that look like a department's total, because they equal all the rest of it. An
// export can't settle that, so they're still counted.
import ./codes { Code }
import ./outline { Entry }

// Returns the cents of a detail whose code is this one, or differs only in the last segment.
spec fn cents_beside(entry: Entry, code: Code) -> Int {
  if entry.role is :detail(other, amount) and other.department() == code.department() {
    amount.units
  } else {
    0
  }
}

spec fn cents_on(entry: Entry, code: Code) -> Int {
  if entry.role is :detail(other, amount) and other == code { amount.units } else { 0 }
}

// The entry is a detail with no Kind, and equals two or more others that are all the rest of its
// department, with or without any other lines of its own code.
pub spec fn equals_the_rest(entries: [Entry], entry: Entry) -> Bool {
  :detail(code, amount) = entry.role else return false
  cents = entries.sum(other => cents_beside(other, code))
  lines = entries.count(other => cents_beside(other, code) != 0)
  own_cents = entries.sum(other => cents_on(other, code))
  own_lines = entries.count(other => cents_on(other, code) != 0)
  entry.line.stated_kind is none
    and amount != 0
    and ((cents - amount.units == amount.units and lines - 1 >= 2)
      or (cents - own_cents == amount.units and lines - own_lines >= 2))
}

pub spec fn are_reported(entries: [Entry], doubtful: [Size]) -> Bool {
  every at, entry in entries {
    if equals_the_rest(entries, entry) { doubtful.has(at) }
  }
}
