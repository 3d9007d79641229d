import ./budgets { Budget }
import ./findings
import ./helpers { budget_of, code, ledger }
import ./ledgers { Ledger }
import ./money { Usd }
import ./sheets { Invalid }
import ./studies { Study }

fn warnings_for(budget: Budget) -> List<Text> {
  findings.warnings(Study([budget_of(["1-1,Wages,5"], year: 2025), budget], [], none))
}

fn rows_in_question(rows: [Text]) -> List<Size> {
  budget = budget_of(rows)
  budget.in_question.map(at => budget.entries[at].line.row)
}

test "a line that ends in zeros and differs from its accounts is in question" {
  line = each("1-2-0,Wages,5", "1.2.000,Wages,5", "1-2-0,Wages,0", "1-X-0,Wages,5")
  expect rows_in_question([line, "1-2-1,Grant,1"]) == [2]
  expect rows_in_question(["1-2-1,Grant,1", line]) == [3]
}

test "a line that misses any one condition isn't in question" {
  line = each(
    "1-2-X,Wages,5",
    "1-0-0,Wages,5",
    "1-0,Wages,5",
    "0,Wages,5",
    "1-3-0,Wages,5",
    "1-2-0,Wages,",
    "1-2-0,Wages,1",
    "1-2-0,Wages,5,subtotal",
    "1-2-0,Total wages,5",
  )
  expect rows_in_question([line, "1-2-1,Grant,1", ",Grand total,6"]).is_empty()
}

test "a sibling with a blank amount leaves an account as it was" {
  budget = budget_of(["1-2-0,Wages,5", "1-2-1,Grant,"])
  expect budget.ledger == ledger([("1-2-0", 5), ("1-2-1", 0)])
}

test "a sibling that's worded as a total leaves an account as it was" {
  budget = budget_of(["1-2-0,Tools,5", "1-2-1,Total station,9"])
  expect budget.ledger == ledger([("1-2-0", 5), ("1-2-1", 9)])
}

test "among longer codes, a line that equals its accounts in any sense stays a subtotal" {
  // These are the sums of the codes as long as its own, of all but Wages, and of all.
  amount = each(7, 8, 13)
  budget = budget_of([
    "1-2-0,Police,{amount}",
    "1-2-3,Health,7",
    "1-2-4-0,Wages,5",
    "1-2-4-1,Grant,1",
    ",Total,13",
    ",Grand total,13",  // It takes two to outvote a Police line that adds up without Wages.
  ])
  expect budget.ledger == ledger([("1-2-3", 7), ("1-2-4-0", 5), ("1-2-4-1", 1)])
}

test "a line is compared with its accounts, and not with the subtotals among them" {
  expect rows_in_question(["1-000,Police,7", "1-110,Wages,5", "1-120,Fuel,2", "1-999,Police,7"])
    .is_empty()
}

test "a round number that adds up its range can show a line to be spending" {
  budget = budget_of(["1-100-0,Payroll,6", "1-110-0,Wages,5", "1-110-1,Grant,1"])
  expect budget.ledger == ledger([("1-110-0", 5), ("1-110-1", 1)])
}

test "a counted line isn't guessed at again" {
  budget = budget_of([
    "1-100-0,Wages,5", "1-100-1,Grant,1", "1-110-1,Fuel,2", "1-120-1,Oil,3", ",Total,11",
  ])
  expect budget.ledger.amount(code("1-100-0")) == 5
  expect warnings_for(budget).size == 1
}

test "an amount with no code is refused if it doesn't add up in the chosen reading" {
  rows: List<Text> = ["1-1-0,Wages,5", "1-1-1,Grant,1"]
  expect budget_of(rows + [",Police,9"]) fails Invalid { row: some(4), .. }
  expect budget_of(rows + [",Police,9", ",Grand total,6"]) fails Invalid { row: some(4), .. }
}

// Leaving Wages out would count the department's total.
test "the accounts under a line are those found with the lines in question left out" {
  rows: List<Text> = ["1-1-0,Wages,5", "1-1-1,Grant,5", "1-1-9,Department,10"]
  expect rows_in_question(rows) == [2]
  expect budget_of(rows).ledger == ledger([("1-1-0", 5), ("1-1-1", 5)])
}

// What a town uses an object's project 000 for.
type Zeros = unused | account | subtotal_above | subtotal_below

// The ways to print a department's total.
type Total = named | unnamed | unworded | group_code | short_code | nines | worded_nines

// The code of an object's own total, which no account could have.
type ObjectTotal = short | masked

type ProjectCount = Int where 1 <= it <= 2
type Accounts = lone_account | with_projects(ProjectCount, Zeros)
data ObjectShape { accounts: Accounts, total: ObjectTotal? }
type ObjectShapes = List<ObjectShape> where 1 <= it.size <= 3
data DepartmentShape { objects: ObjectShapes, total: Total }
type TownShape = List<DepartmentShape> where 1 <= it.size <= 4

// Writes an export, and keeps what was really spent. Each amount is twice the one before, so that
// no two sets of accounts have the same sum.
data Books { rows: List<Text> = [], spent: Ledger = Ledger {}, next: Usd = 1 }

fn Books.spend(edit self, account: Str) {
  @rows.push("{account},Item,{@next}")
  @spent.add(code(account), @next)
  @next += @next
}

fn Books.add_object(edit self, stem: Str, shape: ObjectShape) {
  first = @next
  @add_accounts(stem, shape.accounts)
  total = shape.total else return
  @rows.push("{stem}{if total is :masked { "-XXX" } else { "" }},Item,{@next - first}")
}

fn Books.add_accounts(edit self, stem: Str, accounts: Accounts) {
  :with_projects(count, zeros) = accounts else return @spend("{stem}-000")
  (top, first) = (@rows.size, @next)
  if zeros is :account { @spend("{stem}-000") }
  for project in 1..=count { @spend("{stem}-00{project}") }
  subtotal = "{stem}-000,Item,{@next - first}"
  if zeros is :subtotal_above { @rows.insert(top, subtotal) }
  if zeros is :subtotal_below { @rows.push(subtotal) }
}

fn Books.add_department(edit self, number: Int, shape: DepartmentShape) {
  first = @next
  @rows.push(",Office {number},")
  for at, object in shape.objects { @add_object("1-{number}-{at + 1}1", object) }
  label = match shape.total {
    :named => ",Total Office {number}"
    :unnamed => ",Subtotal"
    :unworded => ",Department"
    :group_code => "1-{number}-00-000,Department"
    :short_code => "1-{number},Department"
    :nines => "1-{number}-99-999,Department"
    :worded_nines => "1-{number}-99-999,Department total"
  }

  @rows.push("{label},{@next - first}")
}

test "where an export's totals are right, every account keeps its money, and no more" (
  town: TownShape,
) {
  var books = Books {}
  for at, department in town { books.add_department(at + 1, department) }
  budget = budget_of(books.rows)
  expect budget.ledger == books.spent
  expect budget.checks.all(check => check.adds_up())
}

// The rest of this file's generated exports have few amounts, so that sums tie and totals are often
// wrong. Each object has a line for project 000.
type Dollars = Int where -1 <= it <= 3
type Projects = List<Dollars> where it.size <= 2
data Object { zeros: Dollars, is_marked_detail: Bool, projects: Projects }
type Objects = List<Object> where 1 <= it.size <= 3
type Printed = counting_them | leaving_them_out | other(Dollars) | missing
data Department { objects: Objects, total: Printed }
type Departments = List<Department> where 1 <= it.size <= 4

fn Object.may_be_subtotal(self) -> Bool { not @is_marked_detail and not @projects.is_empty() }

fn Object.is_in_question(self) -> Bool { @may_be_subtotal() and @zeros != @projects.sum() }

fn Object.is_counted(self, counts_them: Bool) -> Bool {
  not @may_be_subtotal() or (counts_them and @is_in_question())
}

fn Object.equals_the_rest(self, project: Int, counts_them: Bool) -> Bool {
  @is_counted(counts_them)
    and @projects.size == 2
    and not ([@zeros] + @projects).has(0)
    and @projects[project] == @zeros + @projects[1 - project]
}

fn Department.sum(self, counts_them: Bool) -> Int {
  @objects.sum(
    object => object.projects.sum() + if object.is_counted(counts_them) { object.zeros } else { 0 }
  )
}

fn Department.printed(self) -> Int? {
  match @total {
    :counting_them => @sum(true)
    :leaving_them_out => @sum(false)
    :other(amount) => amount
    :missing => none
  }
}

test "lines in question are judged as a plain model does, and always with a warning" (
  town: Departments,
) {
  counts_them = town.count(department => department.printed() == department.sum(true))
    > town.count(department => department.printed() == department.sum(false))
  var rows = List<Text>(), spent = Ledger {}, questioned_rows = List<Int>(), wrong_totals = 0
  var lookalike_rows = List<Int>()
  for number, department in town {
    rows.push(",Office {number},")
    for at, object in department.objects {
      stem = "1-{number + 1}-{at + 1}"
      rows.push(
        "{stem}-000,Item,{object.zeros},{if object.is_marked_detail { "detail" } else { "" }}"
      )
      if object.is_in_question() { questioned_rows.push(rows.size + 1) }
      if object.is_counted(counts_them) { spent.add(code("{stem}-000"), Usd(object.zeros)) }
      for project, amount in object.projects {
        rows.push("{stem}-00{project + 1},Item,{amount}")
        spent.add(code("{stem}-00{project + 1}"), Usd(amount))
        if object.equals_the_rest(project, counts_them) { lookalike_rows.push(rows.size + 1) }
      }
    }

    total = department.printed() else continue
    rows.push(",Total Office {number},{total}")
    if total != department.sum(counts_them) { wrong_totals += 1 }
  }

  budget = budget_of(rows)
  expect budget.ledger == spent

  var warnings = warnings_for(budget)
  lookalikes = warnings.split_off(max(warnings.size - lookalike_rows.size, 0))
  expect lookalikes.map(warning => Text(warning.cut(';').0))
    == lookalike_rows.map(row => "2026 export, row {row}: \"Item\" was taken for spending")

  about_kind = warnings.filter(warning => warning.contains("Kind column"))
  expect warnings.size == about_kind.size + wrong_totals
  if counts_them {
    expect about_kind.size == 1
    expect about_kind[0].contains(
      " {questioned_rows.map(row => "{row}").join(", ")}: taken for spending"
    )
  } else {
    expect about_kind.size == questioned_rows.size
    for at, row in questioned_rows {
      expect about_kind[at].starts_with("2026 export, row {row}: the subtotal is")
      expect about_kind[at].contains("writing detail in a Kind column would count it")
    }
  }
}
