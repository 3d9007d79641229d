import ./helpers { ledger, revisions_of }

// Restates 2024's spending under the chart of 2027.
fn restated(amounts: [(Str, Usd)], rows: [Text]) -> Ledger {
  restate(ledger(amounts), 2024, 2027, revisions_of(rows), Sides {}).ledger
}

test "accounts are moved and merged, and the rest stay" {
  expect restated([("1-1", 5), ("1-2", 7), ("2-1", 1), ("3-1", 0)], ["2025,1,2", "2025,1-2,4-4"])
    == ledger([("2-1", 6), ("4-4", 7), ("3-1", 0)])
}

test "a divided account loses no cent, whatever its sign" {
  thirds: List<Text> = ["2025,1,2,33.33", "2025,1,3,33.33", "2025,1,4,33.34"]
  expect restated([("1", 1)], thirds) == ledger([("2", 0.33), ("3", 0.33), ("4", 0.34)])
  expect restated([("1", -0.02)], thirds) == ledger([("2", -0.01), ("3", 0), ("4", -0.01)])
}

test "one year's changes happen at once" {
  expect restated([("1", 5), ("2", 7)], ["2025,1,2", "2025,2,1"]) == ledger([("1", 7), ("2", 5)])
}

test "money follows each year's changes in turn" {
  expect restated([("1", 6), ("2", 4)], ["2027,2,2,25", "2027,2,3,75", "2025,1,2"])
    == ledger([("2", 2.50), ("3", 7.50)])
}

test "changes that are already in the export, or still to come, don't apply" {
  expect restated([("1", 5)], ["2024,1,2", "2028,1,3"]) == ledger([("1", 5)])
}
