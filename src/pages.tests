import ./budgets { Budget }
import ./helpers { lines_of }
import ./outline { Scope }

// Returns what the last row covers, and what the details there come to.
fn last_check(rows: [Str]) -> (Scope, Usd) {
  budget = Budget(2026, lines_of(rows))
  checked = budget.checks.last() else panic("the last row is a subtotal")
  :subtotal(scope, _) = budget.entries[checked.at].role else panic("only subtotals are checked")
  (scope, checked.actual)
}

const three_pages: Str = ",Police,\n1-1,Wages,0\n,POLICE:,\n1-2,Fuel,20\n,Police,\n1-3,Oil,3"

test "a total covers the nearest heading of its name that it adds up from" {
  expect last_check([three_pages, ",Total Police,3"]) == (:since(4), 3)
  expect last_check([three_pages, ",Total Police,23"]) == (:since(2), 23)
}

test "a total that adds up from no heading of its name is shown the latest one's details" {
  expect last_check([",Fire,", "2-1,Wages,5", three_pages, each(",Total Police,28", ",Police,24")])
    == (:since(6), 3)
}

test "a total doesn't reach back past the last one that named its heading, right or wrong" {
  earlier = each(",Total Police,23", ",Total Police,3", ",Total Police,9", "1,Total Police,25")
  expect last_check([three_pages, earlier, ",Police,", "1-4,Ink,2", ",Total Police,25"])
    == (:since(7), 2)
}

test "a total reaches back past a group's own line that has its heading's name" {
  group = each("1-00,Police,23", "1X,Police,7\n11-1,Ink,3\n12-1,Tape,4\n2-1,Refund,-7")
  expect last_check([",Police,", group, "1-2,Fuel,20", ",Police,", "1-3,Oil,3", ",Total Police,23"])
    == (:since(0), 23)
}

test "a heading that one total has reached back to is the next total's too" {
  expect last_check([three_pages, ",Subtotal Police,23", "1-4,Ink,2", ",Total Police,25"])
    == (:since(2), 25)
}

test "a total on a group's code, or under one heading with that code, has to equal the group" {
  expect last_check([three_pages, "2-1,Wages,5", "1,Total Police,28"]).1 == 23
  expect last_check(["1,Police,", "1-1,Wages,20", "2-1,Wages,5", ",Total Police,25"]).1 == 20
}
