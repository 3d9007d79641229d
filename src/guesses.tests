import ./budgets { Budget }
import ./helpers { code, lines_of }
import ./ledgers { Ledger }
import ./money { Usd }
import ./sheets { Invalid }

// Returns the name of each line that was in doubt, and whether it's counted as spending.
fn guesses_for(rows: [Str]) -> List<(Text, Bool)> {
  budget = Budget(2026, lines_of(rows))
  entries = budget.entries
  expect budget.checks.all(check => check.adds_up())
  budget.doubtful.map(at => (entries[at].line.name, entries[at].role is :detail(_, _)))
}

test "an account that's called a total is one only if it adds up" {
  expect guesses_for(["1-11,Wages,5", "1-74,Total station,9", "1-98,Total roads,14"])
    == [("Total station", true), ("Total roads", false)]
}

test "a bare department number is in doubt" {
  expect guesses_for(["1-42-1,Wages,5", "1-42-2,Fuel,2", "42,Police,7"]) == [("Police", false)]
}

test "an amount with no code has to add up" {
  expect guesses_for(["1-1,Wages,5", "1-2,Fuel,2", ",Police,7"]) == [("Police", false)]
  expect guesses_for(["1-1,Wages,5", each(",Reserve,7", "1--2,Fuel,7")]) fails Invalid {
    row: some(3),
    ..,
  }
}

test "a round number that adds up its range is a subtotal, at any depth" {
  expect guesses_for([
    "1-4200-000,Safety,30",
    "1-4210-100,Payroll,12",
    "1-4210-110,Wages,10",
    "1-4210-120,Overtime,2",
    "1-4210-600,Supplies,3",
    "1-4210-610,Fuel,7",
    "1-4220-110,Wages,8",
  ]) == [("Safety", false), ("Payroll", false)]
}

test "a total is found below lines that include a round number's subtotal" {
  expect guesses_for([
    "1-4210-100,Payroll,12",
    "1-4210-110,Wages,10",
    "1-4210-120,Overtime,2",
    "1-4210-610,Fuel,3",
    each("1-4210-999,Police,15", ",Police,15"),
  ]) == [("Payroll", false), ("Police", false)]
}

test "an amount with no code isn't refused just because a round number was guessed at" {
  rows = ["1-100,Salaries,12", "1-110,Wages,10", "1-120,Overtime,2", ",Police,24"]
  checks = Budget(2026, lines_of(rows)).checks
  expect checks.map(check => (check.stated, check.actual)) == [(12, 12), (24, 12)]
}

test "a round number that equals one neighbor is counted, but reported" {
  expect guesses_for(["1-610,Paper,500", "1-611,Postage,500"]) == [("Paper", true)]
}

test "nothing is in doubt once the Kind column says" {
  expect guesses_for([
    "1-600,Supplies,5,detail",
    "1-610,Paper,2",
    "1-620,Ink,3",
    "1-740,Total station,10,detail",
    ",Roads,20,subtotal",
  ]).is_empty()
}

test "a round number still adds up its range once it's known to be a subtotal" {
  subtotal = each("1-4200-000,Safety,18,subtotal", "1-4200-000,Total safety,18")
  expect guesses_for([subtotal, "1-4210-110,Wages,10", "1-4220-110,Wages,8"]).is_empty()
}

test "a code that ends in nines is in doubt only if it adds up" {
  expect guesses_for(["1-11,Wages,5", "1-12,Fuel,2", "1-99,Police,7"]) == [("Police", false)]
  expect guesses_for(["1-11,Wages,5", "1-12,Fuel,2", "1-99,Other,3"]).is_empty()
}

test "a padded round number that doesn't add up its range is never counted silently" {
  expect guesses_for(["1-4200-000,Safety,19", "1-4210-110,Wages,10", "1-4220-110,Wages,8"])
    == [("Safety", true)]
}

test "an amount of zero is never in doubt, since it can't be lost or doubled" {
  expect guesses_for(["1-99,Other,0", "1-74,Total station,0", ",Reserve,0"]).is_empty()
}

test "a line that's in doubt for two reasons is reported once" {
  expect guesses_for(["1-70,Total station,9", "1-71,Tripod,9"]) == [("Total station", true)]
}

// A town has functions such as 1-100, of two departments such as 1-110, whose accounts come in
// pairs such as 110 and 120. Each of those may have a subtotal that only a guess can find.
type Place = above | below
type Total = nines | worded | no_code
type Pairs = List<Place?> where 1 <= it.size <= 2
data Department { pairs: Pairs, total: Total? }
data Function { departments: [Department; 2], total: Place? }
type Functions = List<Function> where 1 <= it.size <= 3

// Each amount is three times the one before, so that a wrong sum is never right by chance.
data Books { rows: List<Text> = [], spent: Ledger = Ledger {}, total: Usd = 0, next: Usd = 1 }

fn Books.spend(edit self, account: Str) {
  @rows.push("{account},Item,{@next}")
  @spent.add(code(account), @next)
  @total += @next
  @next += @next + @next
}

// Adds the subtotal of what's been spent since the books were as in `before`.
fn Books.add_round_number(edit self, account: Str, place: Place?, before: Books) {
  at = if (place else return) is :above { before.rows.size } else { @rows.size }
  @rows.insert(at, "{account},Group,{@total - before.total}")
}

fn Books.add_department(edit self, stem: Str, department: Department) {
  start = @total
  @rows.push(",Office,")
  for at, place in department.pairs {
    before = copy self
    for account in 1..=2 { @spend("{stem}-{at + 1}{account}0") }
    @add_round_number("{stem}-{at + 1}00", place, before)
  }

  label = match department.total else return {
    :nines => "{stem}-999,Department"
    :worded => "{stem}-998,Total costs"
    :no_code => ",Department"
  }

  @rows.push("{label},{@total - start}")
}

fn books_of(town: Functions) -> Books {
  var books = Books {}
  for number, function in town {
    before = copy books
    for at, department in function.departments {
      books.add_department("1-{number + 1}{at + 1}0", department)
    }

    books.add_round_number("1-{number + 1}00-000", function.total, before)
  }

  books
}

test "right subtotals are never spending, however their kinds are nested" (town: Functions) {
  books = books_of(town)
  budget = Budget(2026, lines_of([books.rows.join("\n")]))
  expect budget.spending == books.spent
  expect budget.checks.all(check => check.adds_up())
}

test "a clerk who confirms the guesses gets the same figures, and no new warning" (
  town: Functions,
  confirms_all: Bool,
) {
  books = books_of(town)
  var rows = copy books.rows
  guessed = Budget(2026, lines_of([rows.join("\n")])).doubtful
  for at in guessed {
    if confirms_all or at % 2 == 0 { rows[at] += ",subtotal" }
  }

  budget = Budget(2026, lines_of([rows.join("\n")]))
  expect budget.spending == books.spent
  expect budget.checks.all(check => check.adds_up())
  expect budget.doubtful == guessed.filter(at => not rows[at].ends_with("subtotal"))
}
