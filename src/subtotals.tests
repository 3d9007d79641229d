import ./helpers { lines_of }
import ./scopes

fn failures(rows: [Text]) -> List<Check> {
  check(outline.classify(lines_of(rows))).filter(checked => not checked.adds_up())
}

const nested: List<Text> = [
  "01,General fund,157",
  ",Safety,",
  ",Police,",
  "01-10-1,Wages,100",
  "01-10-2,Overtime,20",
  ",Subtotal,120",
  "01-10-3,Refund,-3",
  ",Subtotal,-3",
  ",Total Police,117",
  "01-20-0,Fire,",
  "01-20-1,Wages,40",
  "01-20-9,Total Fire,40",
  ",Total Safety,157",
  "02-30-1,Pipes,9",
  ",,9",
  ",Total expenditures,166",
  ",Grand total,166",
]

test "nested subtotals of every kind add up" { expect failures(nested).is_empty() }

test "a subtotal that's a cent out is the only one blamed" {
  at = each(0, 5, 7, 8, 11, 12, 14, 15, 16)
  var rows = copy nested
  rows[at] += ".01"
  expect failures(rows).map(failure => failure.at) == [at]
}

test "a subtotal that misses its section's first line fails" {
  expect failures([",Police,", "1-1,Wages,100", "1-2,Fuel,20", ",Subtotal,20"])
    == [Check { at: 3, stated: 20, actual: 120 }]
}

test "a named total can't pass as some other section's" {
  total = each(",Total Safety,20", ",Grand total,20")
  expect failures([",Safety,", "1-1,Wages,100", ",Fire,", "2-1,Wages,20", total])
    == [Check { at: 4, stated: 20, actual: 120 }]
}

test "a group includes a detail that has the group's own code" {
  expect failures(["1-0,General,5,detail", "1-1,Wages,7", "1,Police,12"]).is_empty()
}

test "a subtotal of nothing doesn't pass for an empty range" {
  var entries = outline.classify(lines_of(["1-11,Wages,5", "1-90,Total,0"]))
  expect scopes.settle(edit entries, Sides {}) == [Check { at: 1, stated: 0, actual: 5 }]
}

test "a wrong subtotal that names no heading is shown the total of the latest section" {
  expect failures(["1-1,Wages,100", ",Subtotal,100", "2-1,Wages,20", ",Subtotal,21"])
    == [Check { at: 3, stated: 21, actual: 20 }]
}

test "a total isn't the town's just because its subject is grand" {
  expect failures(["1-1,Wages,100", ",Subtotal,100", "2-1,Paving,20", ",Total Grand Avenue,20"])
    .is_empty()
}
