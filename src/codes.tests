import ./helpers { code }

test "a code is the same however it's punctuated" {
  expect parse(each("a1-4210-110", "A1.4210.110", "A1-4210.110"))?.text() == "A1-4210-110"
}

test "words and broken codes aren't codes" {
  expect parse(each("", "Police", "Fund 01", "01--110", "01-", "01-*", "01-é")) is none
}

test "padding is dropped only from the end" {
  expect code(each("01-4210", "01-4210-000", "01-4210-xxx-00")).stem() == code("01-4210")
  expect code("01-0000-110").stem() == code("01-0000-110")
  expect code("00-000").stem().segments.is_empty()
}

expect code("01-4210-110").parents().map(parent => parent.text()) == ["", "01", "01-4210"]
expect code("01-4210-000").parents().map(parent => parent.text()) == ["", "01"]
expect code("1-4205-110").rounds().map(round => round.text()) == ["1-4000", "1-4200", "1-4205-100"]
