// Part of a code can stand for a range of accounts, as 01-42 and 01-42XX-XXX do for 01-4210-110.
import ./codes { Code }

// `start` is what's left of a code without its padding and closing Xs. It's masked if its last
// segment had any Xs.
pub data Partial { start: Code, is_masked: Bool }

pub Partial is Ordered

// Returns the range that this code stands for. An ordinary account's has nothing in it.
pub fn Partial.new(code: Code) -> Partial {
  var start = code.stem(), is_masked = false
  if edit start.segments.last() is some(last) {
    while last.ends_with("X") {
      _ = last.pop()
      is_masked = true
    }
  }

  Partial { start, is_masked }
}

// The account's code goes on from `start`, partway through its last segment.
spec fn continues(account: Code, start: Code) -> Bool {
  last = start.segments.size - 1
  0 <= last < account.segments.size
    and start.segments[..last] == account.segments[..last]
    and 1 <= start.segments[last].size < account.segments[last].size
    and start.segments[last].bytes.is_prefix_of(account.segments[last].bytes)
}

// Without Xs it takes more segments, since 01-4550-6 and 01-4550-61 may be two accounts. With them,
// a code would otherwise be in its own range.
pub spec fn Partial.has(self, account: Code) -> Bool {
  continues(account, @start)
    and if @is_masked {
      Partial(account) != self
    } else {
      account.segments.size > @start.segments.size
    }
}

// Returns the ranges that the account is in.
pub fn around(account: Code) -> List<Partial> {
  claim result.all_distinct(range => range)
  claim every range: Partial { result.has(range) == range.has(account) }

  own = Partial(account)
  all_starts = starts(account)
  var ranges = List<Partial>()
  for done, start in all_starts {
    invariant every range: Partial {
      ranges.has(range) == (range.has(account) and all_starts[..done].has(range.start))
    }

    if start.segments.size < account.segments.size {
      ranges.push(Partial { start, is_masked: false })
    }

    masked = Partial { start, is_masked: true }
    if masked != own { ranges.push(masked) }
  }

  ranges
}

// For 1-421-11 these are 1-4, 1-42 and 1-421-1.
fn starts(account: Code) -> List<Code> {
  claim result.all_distinct(start => start)
  claim every start: Code { result.has(start) == continues(account, start) }

  var found = List<Code>()
  for at, segment in account.segments {
    invariant every start: Code {
      found.has(start) == (continues(account, start) and start.segments.size <= at)
    }

    spec before = found
    for kept in 1..segment.size {
      invariant every start: Code {
        found.has(start)
          == (before.has(start)
            or (continues(account, start)
              and start.segments.size == at + 1
              and start.segments[at].size < kept))
      }

      var segments = copy account.segments[..at]
      segments.push(segment[..kept])
      found.push(Code { segments })
    }
  }

  found
}
