import ./helpers { ledger, lines_of }

test "only details are spending, even when a subtotal is wrong" {
  budget = Budget(2026, lines_of(["1,Police,999", "1-1,Wages,5", "1-2,Fuel,", ",Total,5"]))
  expect budget.ledger == ledger([("1-1", 5), ("1-2", 0)])
  expect budget.checks.map(check => check.adds_up()) == [false, true]
}

test "lines with the same code are added together" {
  expect Budget(2026, lines_of(["1-1,Chief,5", "1.1,Deputy,4"])).ledger == ledger([("1-1", 9)])
}

test "an export with no details is refused" {
  expect Budget(2026, lines_of([each("", ",Total,5")])) fails Invalid { .. }
}
