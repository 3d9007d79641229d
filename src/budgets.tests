import ./helpers { budget_of, ledger }
import ./money { Usd }

test "only details are spending, even when a subtotal is wrong" {
  budget = budget_of(["1,Police,999", "1-1,Wages,5", "1-2,Fuel,", ",Total,5"])
  expect budget.ledger == ledger([("1-1", 5), ("1-2", 0)])
  expect budget.checks.map(check => check.adds_up()) == [false, true]
}

test "lines with the same code are added together" {
  expect budget_of(["1-1,Chief,5", "1.1,Deputy,4"]).ledger == ledger([("1-1", 9)])
}

test "an export with no details is refused" {
  expect budget_of([each("", ",Total,5")]) fails Invalid { .. }
}

const revenue: List<Text> = ["3"]

test "revenue that comes to less than zero is reversed, refunds too, and is checked as written" {
  budget = budget_of(
    ["3-1,Taxes,-9", "3-2,Refund,2", "3,Revenue,-7", "4-1,Wages,-8", ",Grand total,-15"],
    revenue,
  )
  expect budget.ledger == ledger([("3-1", 9), ("3-2", -2), ("4-1", -8)])
  expect budget.checks.map(check => check.adds_up()) == [true, true]
}

test "revenue that comes to zero or more keeps its signs" {
  taxes = each(Usd(2), 9)
  budget = budget_of(["3-1,Taxes,{taxes}", "3-2,Refund,-2", "4-1,Wages,-80"], revenue)
  expect budget.ledger == ledger([("3-1", taxes), ("3-2", -2), ("4-1", -80)])
}
