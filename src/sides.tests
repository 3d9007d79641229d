import ./helpers { code }

fn side(patterns: Str, account: Str) -> Side { parse([patterns]).side_of(code(account)) }

test "a pattern is written like a From, and a segment may end in a star" {
  pattern = each("a1", "A1.3110", "*", "*-3*", "a*-*-1*", "*-3110*", "A1-3110-101", "09, *-31*")
  expect side(pattern, "A1-3110-101") == :revenue
}

test "a code that no pattern matches is spending" {
  pattern = each("1", "0", "01-3", "3*", "*-1*", "*-31100*", "01-3110-101-*", "02-3*,*-4*")
  expect side(pattern, "01-3110-101") == :spending
  expect parse([]).side_of(code("01-3110-101")) == :spending
}

test "anything else is refused, as it was typed" {
  pattern = each("", "01-3*1", "*3", "3**", "**", "01-", "-*", "01--3*", "01 3*", "3?", "é*", "a;b")
  list = "{each("", "09,")}{pattern}{each("", ",09")}"
  expect parse([list]) fails InvalidPattern { spelling } and spelling == pattern
}
