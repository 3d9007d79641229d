// Rules that send old account codes to new ones, and which of them applies to an account.
import ./codes { Code }

const wildcard = "*"

// The leading segments of a code, any of which may be the wildcard.
pub data Pattern { segments: List<Text> }

pub type Percent = Decimal(4)
pub type Share = Percent where 0 < it <= 100

pub const whole_share: Share = 100

pub data Target { to: Pattern, share: Share, row: Size }

// A mapping with several targets divides an account. `row` is its first in the table of changes.
pub data Mapping { from: Pattern, targets: List<Target>, row: Size }
  where targets.size > 0 and targets.sum(target => target.share.units) == whole_share.units

// Two mappings match an account equally well, and no other matches it better.
pub data Tie { code: Code, first_row: Size, second_row: Size }

pub fn parse_pattern(text: Str) -> Pattern? {
  segments = codes.split(text)
  if not segments.all(segment => segment == wildcard or codes.is_segment(segment)) { return none }
  Pattern { segments }
}

pub fn Pattern.text(self) -> Text { @segments.join("-") }

pub fn Pattern.has_wildcard_past(self, other: Pattern) -> Bool {
  @segments.find_last_where(segment => segment == wildcard) is some(at)
    and at >= other.segments.size
}

pub spec fn Mapping.covers(self, code: Code) -> Bool {
  @from.segments.size <= code.segments.size
    and every at, segment in @from.segments { segment == "*" or segment == code.segments[at] }
}

// The more segments a mapping spells out, the more specific it is.
pub spec fn Mapping.specificity(self) -> Int { @from.segments.count(segment => segment != "*") }

// The mapping at this index covers the code, and is more specific than every other one that does.
pub spec fn wins(mappings: [Mapping], winner: Int, code: Code) -> Bool {
  0 <= winner < mappings.size and mappings[winner].covers(code) and every at, other in mappings {
    if at != winner and other.covers(code) { other.specificity() < mappings[winner].specificity() }
  }
}

// Some mappings cover the code, and none of them wins.
pub spec fn is_tied(mappings: [Mapping], code: Code) -> Bool {
  (any mapping in mappings { mapping.covers(code) })
    and every at in 0..mappings.size { not wins(mappings, at, code) }
}

// Returns how many of the code's segments the mapping names, or none if it doesn't match.
fn Mapping.rank(self, code: Code) -> Int? {
  claim (result is not none) == @covers(code)
  claim if result is some(rank) { rank == @specificity() }

  if @from.segments.size > code.segments.size { return none }
  for at, segment in @from.segments {
    if segment != code.segments[at] and segment != wildcard { return none }
  }

  @from.segments.count(segment => segment != wildcard)
}

// Returns the index of the most specific mapping that matches the code.
pub fn choose(mappings: [Mapping], code: Code) -> Size? {
  claim if succeeds {
    (result is none) == every mapping in mappings { not mapping.covers(code) }
  }

  claim if succeeds and result is some(at) { wins(mappings, at, code) }

  claim if fails tie { tie.code == code and is_tied(mappings, code) }

  var best: Size? = none, rival: Size? = none, best_rank = -1
  for at, mapping in mappings {
    invariant if best is some(first) {
      first < at and mappings[first].rank(code) == best_rank
    } else {
      best_rank == -1 and rival is none
    }

    invariant if rival is some(second) {
      second < at and rival != best and mappings[second].rank(code) == best_rank
    }

    invariant every seen in 0..at {
      if mappings[seen].covers(code) {
        mappings[seen].specificity() <= best_rank
          and (rival is not none or best == seen or mappings[seen].specificity() < best_rank)
      }
    }

    rank = mapping.rank(code) else continue
    if rank > best_rank {
      (best, rival, best_rank) = (at, none, rank)
    } else if rank == best_rank {
      rival = at
    }
  }

  if best is some(first) and rival is some(second) {
    fail Tie { code, first_row: mappings[first].row, second_row: mappings[second].row }
  }

  best
}

// `to` has the target's segments, or the old code's where the target has a wildcard, and then
// whatever the old code has after the segments of From.
pub spec fn Mapping.leads(self, target: Target, code: Code, to: Code) -> Bool {
  written = target.to.segments
  @from.segments.size <= code.segments.size
    and written.size <= to.segments.size
    and to.segments[written.size..] == code.segments[@from.segments.size..]
    and every at, segment in written {
      if segment == "*" {
        at < code.segments.size and to.segments[at] == code.segments[at]
      } else {
        to.segments[at] == segment
      }
    }
}

// Replaces the segments that the mapping matched with the target's, and keeps any that follow. A
// wildcard in the target keeps the segment in that position.
pub fn Mapping.new_code(self, target: Target, code: Code) -> Code {
  claim @leads(target, code, result)

  var segments = List<Text>()
  for at, segment in target.to.segments {
    segments.push(if segment == wildcard { code.segments[at] } else { segment })
  }

  segments.extend(code.segments[@from.segments.size..])
  Code { segments }
}
