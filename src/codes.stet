// Segmented account codes, such as 01-4210-110 for a fund, a department and an object.

pub data Code { segments: List<Text> }

pub Code is Ordered

// How many leading segments the accounts of a group share.
pub type Level = Int where it >= 1

// Splits at hyphens and dots, which mean the same. So do upper and lower case.
pub fn split(text: Str) -> List<Text> {
  text.upper_ascii().replace(".", "-").split('-').map(segment => Text(segment))
}

pub fn is_segment(text: Str) -> Bool {
  not text.is_empty() and text.bytes.all(byte => byte.is_digit() or byte.is_letter())
}

// A code needs a digit, which tells it from a word in the same column.
pub fn parse(text: Str) -> Code? {
  segments = split(text)
  if not segments.all(segment => is_segment(segment)) { return none }
  if not text.bytes.any(byte => byte.is_digit()) { return none }
  Code { segments }
}

pub fn Code.text(self) -> Text { @segments.join("-") }

// Returns at most the first `count` segments.
pub fn Code.prefix(self, count: Int) -> Code { Code { segments: @segments.first_items(count) } }

// Drops the segments that only pad a group's code to full length: 01-4210-000 becomes 01-4210.
pub fn Code.stem(self) -> Code {
  last = @segments.find_last_where(segment => not is_padding(segment))
  @prefix(if last is some(at) { at + 1 } else { 0 })
}

fn is_padding(segment: Str) -> Bool { segment.bytes.all(byte => byte is '0' | 'X') }

// This is true of 01-4210-110-000, but not of 01-4210-000-000.
pub fn Code.ends_in_one_zero_segment(self) -> Bool {
  @segments.last_items(2) is [before, last] and is_zeros(last) and not is_zeros(before)
}

fn is_zeros(segment: Str) -> Bool { segment.bytes.all(byte => byte == '0') }

// Returns the stems of the groups that this code is in, starting with the whole town's empty one.
pub fn Code.parents(self) -> List<Code> {
  List.filled_by(@stem().segments.size, count => @prefix(count))
}

// Returns the stems of the round numbers that could stand for a range with this code in it. For
// 1-4210-110 they're 1-4000, 1-4200 and 1-4210-100.
pub fn Code.ranges(self) -> List<Code> {
  var ranges = List<Code>()
  for at, segment in @segments {
    for kept in 1..segment.size {
      if segment[kept] == '0' { continue }
      round = segment.first_bytes(kept).pad_end(segment.size, '0')
      ranges.push(Code { segments: @prefix(at).segments + [round] })
    }
  }

  ranges
}
