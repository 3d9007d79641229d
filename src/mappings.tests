import ./helpers { code }

fn pattern(text: Str) -> Pattern {
  parse_pattern(text) else panic("the test's pattern is valid")
}

fn mapping(from: Str, to: Str = "9", row: Size = 2) -> Mapping {
  Mapping { from: pattern(from), targets: [Target { to: pattern(to), share: 100, row }], row }
}

fn moved(account: Str, from: Str, to: Str) -> Text {
  rule = mapping(from, to)
  rule.new_code(rule.targets[0], code(account)).text()
}

test "the most specific mapping wins in any order" {
  var rules: List<Mapping> = [mapping("1"), mapping("1-20"), mapping("1-*-3"), mapping("1-20-3")]
  for at in 0..3 { rules.swap(at, each(at..4)) }
  for (account, winner) in [
    ("1-20-3", "1-20-3"),
    ("1-20-4", "1-20"),
    ("1-21-3", "1-*-3"),
    ("1-200-4", "1"),
  ] {
    expect choose(rules, code(account)) is some(at) and rules[at].from == pattern(winner)
  }

  expect choose(rules, code("01-20-3")) is none
}

test "equally specific mappings are refused only for an account that both match" {
  rules = [mapping("1-20", row: 2), mapping("1-*-3", row: 5)]
  expect choose(rules, code("1-20-3")) fails Tie { first_row: 2, second_row: 5, .. }
  expect choose(rules, code("1-20-4")) == 0
}

test "a pattern doesn't match a shorter code" {
  expect choose([mapping("1-20-*")], code("1-20")) is none
}

expect moved("1-20-3", "1-20", "1-25") == "1-25-3"
expect moved("1-20-3", "1-20-*", "1-25-9") == "1-25-9"
expect moved("1-20-3", "*-*-3", "2-*-4") == "2-20-4"
expect moved("1-20-3", "1-20", "100-7-20") == "100-7-20-3"
expect moved("1-20-3", "1-20-3", "5-6") == "5-6"
