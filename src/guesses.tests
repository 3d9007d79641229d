import ./budgets { Budget }
import ./helpers { lines_of }
import ./sheets { Invalid }

// Returns the name of each line that was in doubt, and whether it's counted as spending.
fn guesses_for(rows: [Str]) -> List<(Text, Bool)> {
  budget = Budget(2026, lines_of(rows))
  entries = budget.entries
  expect budget.checks.all(check => check.adds_up())
  budget.doubtful.map(at => (entries[at].line.name, entries[at].role is :detail(_, _)))
}

test "an account that's called a total is one only if it adds up" {
  expect guesses_for(["1-11,Wages,5", "1-74,Total station,9", "1-98,Total roads,14"])
    == [("Total station", true), ("Total roads", false)]
}

test "a bare department number is in doubt" {
  expect guesses_for(["1-42-1,Wages,5", "1-42-2,Fuel,2", "42,Police,7"]) == [("Police", false)]
}

test "an amount with no code has to add up" {
  expect guesses_for(["1-1,Wages,5", "1-2,Fuel,2", ",Police,7"]) == [("Police", false)]
  expect guesses_for(["1-1,Wages,5", each(",Reserve,7", "1--2,Fuel,7")]) fails Invalid {
    row: some(3),
    ..,
  }
}

test "a round number that adds up its range is a subtotal, at any depth" {
  expect guesses_for([
    "1-4200-000,Safety,30",
    "1-4210-100,Payroll,12",
    "1-4210-110,Wages,10",
    "1-4210-120,Overtime,2",
    "1-4210-600,Supplies,3",
    "1-4210-610,Fuel,7",
    "1-4220-110,Wages,8",
  ]) == [("Safety", false), ("Payroll", false)]
}

test "a total is found below lines that include a round number's subtotal" {
  expect guesses_for([
    "1-4210-100,Payroll,12",
    "1-4210-110,Wages,10",
    "1-4210-120,Overtime,2",
    "1-4210-610,Fuel,3",
    each("1-4210-999,Police,15", ",Police,15"),
  ]) == [("Payroll", false), ("Police", false)]
}

test "a round number that equals one neighbor is counted, but reported" {
  expect guesses_for(["1-610,Paper,500", "1-611,Postage,500"]) == [("Paper", true)]
}

test "nothing is in doubt once the Kind column says" {
  expect guesses_for([
    "1-600,Supplies,5,detail",
    "1-610,Paper,2",
    "1-620,Ink,3",
    "1-740,Total station,10,detail",
    ",Roads,20,subtotal",
  ]).is_empty()
}

test "a code that ends in nines is in doubt only if it adds up" {
  expect guesses_for(["1-11,Wages,5", "1-12,Fuel,2", "1-99,Police,7"]) == [("Police", false)]
  expect guesses_for(["1-11,Wages,5", "1-12,Fuel,2", "1-99,Other,3"]).is_empty()
}

test "a padded round number that doesn't add up its range is never counted silently" {
  expect guesses_for(["1-4200-000,Safety,19", "1-4210-110,Wages,10", "1-4220-110,Wages,8"])
    == [("Safety", true)]
}

test "an amount of zero is never in doubt, since it can't be lost or doubled" {
  expect guesses_for(["1-99,Other,0", "1-74,Total station,0", ",Reserve,0"]).is_empty()
}

test "a line that's in doubt for two reasons is reported once" {
  expect guesses_for(["1-70,Total station,9", "1-71,Tripod,9"]) == [("Total station", true)]
}
