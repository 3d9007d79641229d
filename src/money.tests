test "amounts are read as accounting programs write them" {
  expect parse(each("1200.5", "1,200.50", " $ 1,200.50 ", "1200.5000")) == 1200.50
  expect parse(each("-75", "(75.00)", "75.00-", "-$75", "$-75", "$ (75)", "($75)")) == -75
  expect parse(each("-", "$ -", "0", ".00")) == 0
}

test "an amount is never rounded or guessed" {
  expect parse(each("", "$", ".", "n/a", "1.005", "12,50", "1.200,50", "1e3", "1 200")) is none
  expect parse(each("(75", "(-75)", "--75", "-75-", ",100", "99999999999999999999")) is none
}

test "what is shown reads back the same" (cents: i32) {
  expect parse(show(Usd.units(cents))) == Usd.units(cents)
}

expect [show_change(1200), show_change(0), show_change(-1200)] == ["+1,200.00", "0.00", "-1,200.00"]
