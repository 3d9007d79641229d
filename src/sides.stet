// Tells revenue from spending, by the patterns that the clerk gives.
import ./codes { Code }

pub type Side = revenue | spending

// The leading segments of a code. One that ends in `*` matches any that begins with the rest of it.
pub data Pattern { spelling: Text, segments: List<Text> }

// With no patterns, everything is spending.
pub data Sides { patterns: List<Pattern> = [] }

pub data InvalidPattern { spelling: Text }

// Each of these lists has patterns that are separated by commas.
pub fn parse(lists: [Text]) -> Sides {
  var patterns = List<Pattern>()
  for list in lists {
    for spelling in list.split(',') { patterns.push(parse_pattern(spelling.trim())) }
  }

  Sides { patterns }
}

fn parse_pattern(spelling: Str) -> Pattern {
  segments = codes.split(spelling)
  if not segments.all(segment => segment == "*" or codes.is_segment(segment.trim_suffix("*"))) {
    fail InvalidPattern { spelling }
  }

  Pattern { spelling, segments }
}

spec fn Pattern.covers(self, code: Code) -> Bool {
  @segments.size <= code.segments.size and every at, segment in @segments {
    if segment.bytes.last() == '*' {
      segment.bytes[..segment.size - 1].is_prefix_of(code.segments[at].bytes)
    } else {
      segment == code.segments[at]
    }
  }
}

pub fn Pattern.matches(self, code: Code) -> Bool {
  claim result == @covers(code)

  if @segments.size > code.segments.size { return false }
  for at, segment in @segments {
    if not segment_matches(segment, code.segments[at]) { return false }
  }

  true
}

fn segment_matches(wanted: Str, segment: Str) -> Bool {
  if wanted.strip_suffix("*") is some(start) {
    segment.starts_with(start)
  } else {
    wanted == segment
  }
}

// Says whether the clerk asked for revenue to be kept apart from spending.
pub fn Sides.are_apart(self) -> Bool { not @patterns.is_empty() }

pub fn Sides.side_of(self, code: Code) -> Side {
  claim (result == :revenue) == any pattern in @patterns { pattern.covers(code) }

  if @patterns.any(pattern => pattern.matches(code)) { :revenue } else { :spending }
}
