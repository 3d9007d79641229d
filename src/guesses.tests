import ./helpers { budget_of, code }
import ./ledgers { Ledger }
import ./money { Usd }
import ./sheets { Invalid }

// Returns the name of each line that was in doubt, and whether it's counted as spending.
fn guesses_for(rows: [Text]) -> List<(Text, Bool)> {
  budget = budget_of(rows)
  entries = budget.entries
  expect budget.checks.all(check => check.adds_up())
  budget.doubtful.map(at => (entries[at].line.name, entries[at].role is :detail(_, _)))
}

test "an account that's called a total is one only if it adds up" {
  expect guesses_for(["1-11,Wages,5", "1-74,Total station,9", "1-98,Total roads,14"])
    == [("Total station", true), ("Total roads", false)]
}

test "a bare department number is in doubt" {
  expect guesses_for(["1-42-1,Wages,5", "1-42-2,Fuel,2", "42,Police,7"]) == [("Police", false)]
}

test "an amount with no code has to add up" {
  expect guesses_for(["1-1,Wages,5", "1-2,Fuel,2", ",Police,7"]) == [("Police", false)]
  expect guesses_for(["1-1,Wages,5", each(",Reserve,7", "1--2,Fuel,7")]) fails Invalid {
    row: some(3),
    ..,
  }
}

test "a round number that adds up its range is a subtotal, at any depth" {
  expect guesses_for([
    "1-4200-000,Safety,30",
    "1-4210-100,Payroll,12",
    "1-4210-110,Wages,10",
    "1-4210-120,Overtime,2",
    "1-4210-600,Supplies,3",
    "1-4210-610,Fuel,7",
    "1-4220-110,Wages,8",
  ]) == [("Safety", false), ("Payroll", false)]
}

test "a total is found below lines that include a round number's subtotal" {
  expect guesses_for([
    "1-4210-100,Payroll,12",
    "1-4210-110,Wages,10",
    "1-4210-120,Overtime,2",
    "1-4210-610,Fuel,3",
    each("1-4210-999,Police,15", ",Police,15"),
  ]) == [("Payroll", false), ("Police", false)]
}

test "an amount with no code isn't refused just because a round number was guessed at" {
  rows: List<Text> = ["1-100,Salaries,12", "1-110,Wages,10", "1-120,Overtime,2", ",Police,24"]
  checks = budget_of(rows).checks
  expect checks.map(check => (check.stated, check.actual)) == [(12, 12), (24, 12)]
}

test "a round number that equals one neighbor is counted, but reported" {
  expect guesses_for(["1-610,Paper,500", "1-611,Postage,500"]) == [("Paper", true)]
}

test "nothing is in doubt once the Kind column says" {
  expect guesses_for([
    "1-600,Supplies,5,detail",
    "1-610,Paper,2",
    "1-620,Ink,3",
    "1-740,Total station,10,detail",
    ",Roads,20,subtotal",
  ]).is_empty()
}

test "a round number still adds up its range once it's known to be a subtotal" {
  subtotal = each("1-4200-000,Safety,18,subtotal", "1-4200-000,Total safety,18")
  expect guesses_for([subtotal, "1-4210-110,Wages,10", "1-4220-110,Wages,8"]).is_empty()
}

test "a code that ends in nines is in doubt only if it adds up" {
  expect guesses_for(["1-11,Wages,5", "1-12,Fuel,2", "1-99,Police,7"]) == [("Police", false)]
  expect guesses_for(["1-11,Wages,5", "1-12,Fuel,2", "1-99,Other,4"]).is_empty()
}

test "a padded round number that doesn't add up its range is never counted silently" {
  expect guesses_for(["1-4200-000,Safety,19", "1-4210-110,Wages,10", "1-4220-110,Wages,8"])
    == [("Safety", true)]
}

test "an amount of zero is never in doubt, since it can't be lost or doubled" {
  expect guesses_for(["1-99,Other,0", "1-74,Total station,0", ",Reserve,0"]).is_empty()
}

test "a line that's in doubt for two reasons is reported once" {
  expect guesses_for(["1-70,Total station,9", "1-71,Tripod,9"]) == [("Total station", true)]
}

test "a code without Xs is no range for codes with as many segments" {
  rows = "1-45-61,Magazines,30\n1-45-62,Films,40\n1-45-8,Programs,5"
  expect guesses_for(["1-45-6,Books,70", rows]).is_empty()
  expect guesses_for(["1-45-6X,Books,70", rows]) == [("Books", false)]
}

test "a round number is inside the same code with Xs, unless Kind says that's an account" {
  rows = "1-110,Wages,10\n1-120,Overtime,2"
  expect guesses_for(["1-1XX,Payroll,17", "1-100,Chief,5", rows]) == [("Payroll", false)]
  expect guesses_for(["1-1XX,Payroll,12", "1-100,Pay,12", rows])
    == [("Payroll", false), ("Pay", false)]
  expect guesses_for(["1-1XX,Other,5,detail", "1-100,Pay,17", rows]) == [("Pay", false)]
}

test "a known subtotal on part of a code adds up its range" {
  subtotal = each("1-42,Total safety,18", "1-42XX,Roads,18,subtotal", "1-44,Parks,0,subtotal")
  expect guesses_for([
    "1-4310,Roads,",
    "1-4310-1,Wages,3",
    subtotal,
    "1-4210-1,Wages,10",
    "1-4220-1,Wages,8",
    "1-4410-1,Wages,0",
  ]).is_empty()
}

test "a total on part of a code still covers the heading that it adds up from" {
  budget = budget_of([",Police,", "1-4210-1,Wages,5", "1-42,Total Police,5"])
  expect budget.entries[2].role == :subtotal(:since(0), 5)
}

test "a department's total is reported once, whichever code it's on" {
  rows = "1-11,Wages,5\n1-12,Fuel,2"
  total = each("1-98,Police,7", "1-12,Police,7", "1-98,Police,7\n1-98,Refund,1")
  expect guesses_for([rows, total]) == [("Police", true)]
  expect guesses_for(["1-74,Total station,7", rows]) == [("Total station", true)]
}

// A town has functions such as 1-100, of two departments such as 1-110, whose accounts come in
// pairs such as 110 and 120. Each of those may have a subtotal that only a guess can find.
type Place = above | below
type Total = nines | worded | no_code
type Pairs = List<Place?> where 1 <= it.size <= 2
data Department { pairs: Pairs, masks_pairs: Bool, total: Total? }
data Function { departments: [Department; 2], total: Place?, form: Form }
type Functions = List<Function> where 1 <= it.size <= 3

// The ways to write a function's code after its first digit.
table Form | ending: Str {
  round    | "00-000"
  masked   | "XX-XXX"
  short    | ""
  padded   | "-000"
}

// Each amount is three times the one before, so that a wrong sum is never right by chance.
data Books { rows: List<Text> = [], spent: Ledger = Ledger {}, total: Usd = 0, next: Usd = 1 }

fn Books.spend(edit self, account: Str) {
  @rows.push("{account},Item,{@next}")
  @spent.add(code(account), @next)
  @total += @next
  @next += @next + @next
}

// Adds the subtotal of what's been spent since the books were as in `before`.
fn Books.add_subtotal(edit self, account: Str, place: Place?, before: Books) {
  at = if (place else return) is :above { before.rows.size } else { @rows.size }
  @rows.insert(at, "{account},Group,{@total - before.total}")
}

fn Books.add_department(edit self, stem: Str, department: Department) {
  start = @total
  @rows.push(",Office,")
  for at, place in department.pairs {
    before = copy self
    for account in 1..=2 { @spend("{stem}-{at + 1}{account}0") }
    @add_subtotal(
      "{stem}-{at + 1}{if department.masks_pairs { "XX" } else { "00" }}",
      place,
      before,
    )
  }

  label = match department.total else return {
    :nines => "{stem}-999,Department"
    :worded => "{stem}-998,Total costs"
    :no_code => ",Department"
  }

  @rows.push("{label},{@total - start}")
}

fn books_of(town: Functions) -> Books {
  var books = Books {}
  for number, function in town {
    before = copy books
    for at, department in function.departments {
      books.add_department("1-{number + 1}{at + 1}0", department)
    }

    books.add_subtotal("1-{number + 1}{function.form.ending}", function.total, before)
  }

  books
}

test "right subtotals are never spending, however their kinds are nested" (town: Functions) {
  books = books_of(town)
  budget = budget_of(books.rows)
  expect budget.ledger == books.spent
  expect budget.checks.all(check => check.adds_up())
}

test "a clerk who confirms the guesses gets the same figures, and no new warning" (
  town: Functions,
  confirms_all: Bool,
) {
  books = books_of(town)
  var rows = copy books.rows
  guessed = budget_of(rows).doubtful
  for at in guessed {
    if confirms_all or at % 2 == 0 { rows[at] += ",subtotal" }
  }

  budget = budget_of(rows)
  expect budget.ledger == books.spent
  expect budget.checks.all(check => check.adds_up())
  expect budget.doubtful == guessed.filter(at => not rows[at].ends_with("subtotal"))
}

// None of these is round or under another.
const member_codes: List<Text> = [
  "1-421-11", "1-422-11-1", "1-423", "1-424", "1-431-11", "1-432", "2-421-11",
]

type Member = Int where 0 <= it < 7
type Members = List<(Member, Dollars)> where it.size <= 5

test "a short round code is judged as a padded one is, if its range has longer accounts" (
  members: Members,
  dollars: Dollars?,
  kind: Marking?,
  place: u8,
) {
  (round, start) = each(("1-420", "1-42"), ("1-400", "1-4"))
  accounts = members
    .map(((member, amount)) => (member_codes[member], amount))
    .filter(account => account.1 != 0)
  range = accounts.filter(account => account.0.starts_with(start))
  amount = dollars else range.sum(account => account.1)
  has_longer = range.any(account => account.0.count("-") > 1)
  equals_range = amount == range.sum(account => account.1)
  beside = accounts.filter(account => account.0.count("-") == 1)
  equals_beside = beside.size >= 2 and amount == beside.sum(account => account.1)
  is_open = kind is none and amount != 0

  padding = if has_longer { each("", "-000") } else { "" }
  var rows = members.map(((member, spent)) => "{member_codes[member]},Item,{spent}")
  at = Int(place) % (rows.size + 1)
  rows.insert(at, "{round}{padding},Safety,{amount},{kind?.name else ""}")
  budget = budget_of(rows + ["3-1-1,Reserve,7"])
  expect (budget.entries[at].role is :subtotal(_, _))
    == (kind == :subtotal or (is_open and equals_range and range.size >= 2))
  expect budget.doubtful.count(each => each == at)
    == Int(is_open and (has_longer or equals_range or equals_beside))
}

// The rest of this file compares the guesses with a plain model of README.md's words. No code here
// is a round number or a group's, and there are few amounts, so that sums often tie.
const sample_codes: List<Text> = [
  "1-421-1", "1-421-11", "1-421-12", "1-421-21", "1-422-11", "1-431-11", "1-421-1X", "1-421-1XX",
  "1-42X-XX", "1-42", "1-4XX", "1-4-00", "1-43X-00", "2-42",
]

type Sample = Int where 0 <= it < 14
type Dollars = Int where -1 <= it <= 3
type Marking = detail | subtotal

// A line with no amount of its own equals its range.
data Drawn { sample: Sample, dollars: Dollars?, kind: Marking? }
type Export = List<Drawn> where it.size <= 10

fn Drawn.code(self) -> Str { sample_codes[@sample] }

fn Drawn.unpadded(self) -> Str { @code().trim_suffix("-XX").trim_suffix("-00") }

fn Drawn.start(self) -> Str { @unpadded().trim_chars("X") }

fn Drawn.stands_for(self, other: Drawn) -> Bool {
  rest = other.code().strip_prefix(@start()) else return false
  if rest.is_empty() or rest.starts_with("-") { return false }
  if @unpadded().ends_with("X") { other.start() != @start() } else { rest.has('-') }
}

fn Drawn.range(self, export: Export) -> List<Int> {
  export
    .filter(other => @stands_for(other) and other.is_spending(export))
    .map(other => other.amount(export))
    .filter(amount => amount != 0)
}

fn Drawn.amount(self, export: Export) -> Int { @dollars else @range(export).sum() }

fn Drawn.is_spending(self, export: Export) -> Bool {
  if @kind is some(kind) { return kind is :detail }
  (amount, range) = (@amount(export), @range(export))
  amount == 0 or range.size < 2 or range.sum() != amount
}

fn equals_the_rest(export: Export, at: Size) -> Bool {
  line = export[at]
  rest = (export[..at] + export[at + 1..]).filter(
    other => other.is_spending(export)
      and other.amount(export) != 0
      and other.code().cut_last('-').0 == line.code().cut_last('-').0
  )
  [rest, rest.filter(other => other.sample != line.sample)].any(
    others => others.size >= 2 and others.sum(other => other.amount(export)) == line.amount(export)
  )
}

fn is_reported(export: Export, at: Size) -> Bool {
  line = export[at]
  line.kind is none
    and line.amount(export) != 0
    and (not line.range(export).is_empty() or equals_the_rest(export, at))
}

fn expect_as_modeled(export: Export) {
  rows = export.map(line => "{line.code()},Item,{line.amount(export)},{line.kind?.name else ""}")
  budget = budget_of(rows + ["3-1-1,Reserve,7"])
  for at, line in export {
    expect (budget.entries[at].role is :detail(_, _)) == line.is_spending(export)
    expect budget.doubtful.count(each => each == at) == Int(is_reported(export, at))
    range = line.range(export)
    if not range.is_empty() and range.sum() == line.amount(export) {
      expect budget.checks.all(check => check.at != at or check.adds_up())
    }
  }
}

test "lines on part of a code are judged as a plain model does" (export: Export) {
  expect_as_modeled(export)
}

// Four of the first five samples are in one department.
type Neighbor = Int where 0 <= it <= 4

test "a line is reported just when it equals the rest of its department" (
  lines: [(Neighbor, Dollars); 5],
  first_kind: Marking?,
) {
  var export = lines.map(((sample, dollars)) => Drawn { sample, dollars, kind: none })
  export[0].kind = first_kind
  expect_as_modeled(export)
}
