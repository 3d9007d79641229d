// Segmented account codes, such as 01-4210-110 for a fund, a department and an object.
import ./wording

pub data Code { segments: List<Text> }

pub Code is Ordered

// How many leading segments the accounts of a group share.
pub type Level = Int where it >= 1

// Splits at hyphens and dots, which mean the same. So do upper and lower case.
pub fn split(text: Str) -> List<Text> {
  text.upper_ascii().replace(".", "-").split('-').map(segment => Text(segment))
}

pub fn is_segment(text: Str) -> Bool {
  not text.is_empty() and text.bytes.all(byte => byte.is_digit() or byte.is_letter())
}

// A code needs a digit and can't say "total", which tells it from the words in the same column.
pub fn parse(text: Str) -> Code? {
  segments = split(text)
  if not segments.all(segment => is_segment(segment)) { return none }
  if not text.bytes.any(byte => byte.is_digit()) or wording.says_total(text) { return none }
  Code { segments }
}

pub fn Code.text(self) -> Text { @segments.join("-") }

// Returns at most the first `count` segments.
pub fn Code.prefix(self, count: Int) -> Code { Code { segments: @segments.first_items(count) } }

// Returns all but the last segment.
pub fn Code.department(self) -> Code {
  claim result.segments == @segments[..max(@segments.size - 1, 0)]

  @prefix(max(@segments.size - 1, 0))
}

// How many segments come before the zeros and Xs that end the code.
pub spec fn Code.stem_size(self) -> Int {
  claim 0 <= result <= @segments.size

  1
    + (@segments.find_last_where(segment => segment.bytes.any(byte => byte != '0' and byte != 'X'))
      else -1)
}

// Drops the segments that only pad a group's code to full length: 01-4210-000 becomes 01-4210.
pub fn Code.stem(self) -> Code {
  claim result.segments == @segments[..@stem_size()]

  last = @segments.find_last_where(segment => not is_padding(segment))
  @prefix(if last is some(at) { at + 1 } else { 0 })
}

fn is_padding(segment: Str) -> Bool { segment.bytes.all(byte => byte is '0' | 'X') }

// Ranks codes that have the same stem. 01-4210-110-000 is fuller than 01-4210-110, and both are
// fuller than 01-4210-110-XXX, whose Xs stand for any project.
pub fn Code.fullness(self) -> Size {
  is_masked = @segments.last() is some(last) and is_padding(last) and not is_zeros(last)
  if is_masked { 0 } else { @segments.size }
}

// This is true of 01-4210-110-000, but not of 01-4210-000-000.
pub fn Code.ends_in_one_zero_segment(self) -> Bool {
  @segments.last_items(2) is [before, last] and is_zeros(last) and not is_zeros(before)
}

fn is_zeros(segment: Str) -> Bool { segment.bytes.all(byte => byte == '0') }

// The code begins with the group's, and the group's doesn't reach into the code's padding.
pub spec fn Code.is_under(self, group: Code) -> Bool {
  group.segments.is_prefix_of(@segments) and group.segments.size <= @stem_size()
}

// The code is under the group's, and isn't just the group's own code with padding.
pub spec fn Code.is_inside(self, group: Code) -> Bool {
  @is_under(group) and group.segments.size < @stem_size()
}

// Returns the stems of the groups that this code is in, starting with the whole town's empty one.
pub fn Code.parents(self) -> List<Code> {
  claim result.all_distinct(group => group)
  claim every group: Code { result.has(group) == @is_inside(group) }

  parents = List.filled_by(@stem().segments.size, count => @prefix(count))
  prove every group: Code {
    if @is_inside(group) { parents[group.segments.size] == group }
  }

  parents
}

// `round` has the first `kept` bytes of the segment, and then zeros. The first byte that it drops
// isn't a zero.
spec fn rounds_to(segment: [u8], kept: Int, round: [u8]) -> Bool {
  1 <= kept < segment.size
    and segment[kept] != '0'
    and round.size == segment.size
    and every at, byte in round {
      byte == if at < kept { segment[at] } else { '0' }
    }
}

// The range's code is the start of this one, with its last segment rounded down.
pub spec fn Code.is_in_range(self, range: Code) -> Bool {
  last = range.segments.size - 1
  0 <= last < @segments.size
    and range.segments[..last] == @segments[..last]
    and any kept in 1..@segments[last].size {
      rounds_to(@segments[last], kept, range.segments[last])
    }
}

// Returns the stems of the round numbers that could stand for a range with this code in it. For
// 1-4210-110 they're 1-4000, 1-4200 and 1-4210-100.
pub fn Code.rounds(self) -> List<Code> {
  claim result.all_distinct(range => range)
  claim every range: Code { result.has(range) == @is_in_range(range) }

  var ranges = List<Code>()
  for at, segment in @segments {
    invariant every range: Code {
      ranges.has(range) == (@is_in_range(range) and range.segments.size <= at)
    }

    spec before = ranges
    for kept in 1..segment.size {
      invariant every range: Code {
        ranges.has(range)
          == (before.has(range)
            or (range.segments.size == at + 1
              and range.segments[..at] == @segments[..at]
              and any done in 1..kept { rounds_to(segment, done, range.segments[at]) }))
      }

      if segment[kept] == '0' { continue }
      var segments = copy @segments[..at]
      segments.push(rounded(segment, kept))
      ranges.push(Code { segments })
    }
  }

  ranges
}

fn rounded(segment: Str, kept: Int) -> Text {
  proved require 1 <= kept < segment.size and segment[kept] != '0'

  claim every round: Text { rounds_to(segment, kept, round) == (round == result) }
  claim every fewer in 1..kept { not rounds_to(segment, fewer, result) }

  var round = Text(segment[..kept])
  for _ in kept..segment.size { round.push('0') }
  round
}
