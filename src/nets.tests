import ./budgets { Budget }
import ./helpers { budget_of, ledger }
import ./sheets { Invalid }

const revenue: List<Text> = ["3"]

fn net_rows(budget: Budget) -> List<Size> {
  budget.entries.filter(entry => entry.role is :subtotal(:net, _)).map(entry => entry.line.row)
}

// Returns the figure that's given for each wrong subtotal or net line.
fn corrections(rows: [Text]) -> List<Usd> {
  budget_of(rows, revenue).checks.filter(check => not check.adds_up()).map(check => check.actual)
}

const town: Str = "3-1,Taxes,100\n4-1,Wages,70"

test "a net line is never counted, refused or guessed at, whatever its amount" {
  name =
    each(",Net", "NET:,", ",Surplus/(Deficit)", ",Total deficit", "Excess of revenue,over cost")
  budget = budget_of([town, "{name},{each(30, 170, 0, 5)},{each("", "subtotal")}"], revenue)
  expect net_rows(budget) == [4] and budget.checks.size == 1 and budget.doubtful.is_empty()
  expect budget.ledger == ledger([("3-1", 100), ("4-1", 70)])
}

test "a line with a code, no amount, another Kind or a heading's name isn't a net line" {
  line = each(
    "4-2,Net wages,30",
    "4,Net cost,70,subtotal",
    ",Net,",
    ",Net,,subtotal",
    ",Net,30,heading",
    ",Total network,170",
    ",Surplus property,\n3-2,Vehicles,5\n,Total Surplus property,5",
    "3-2,Surplus property,\n3-2-1,Vehicles,5\n,Surplus property,5",
  )
  expect net_rows(budget_of([town, line], revenue)).is_empty()
  expect budget_of([town, ",Net,30,detail"], revenue) fails Invalid { row: some(4), .. }
}

test "without revenue there are no net lines" {
  expect budget_of([town, ",Net,30"]) fails Invalid { row: some(4), .. }
}

test "a net line is right with either sign, for the whole export or from any heading or subtotal" {
  above = "{town}\n,Total,170\n3-2,Fees,9\n,Water,\n3-3,Meters,20\n4-2,Pipes,24"
  net = each(35, 5, -4, 34) * each(1, -1)
  expect corrections([above, ",Net,{net}", "4-3,Ink,1"]).is_empty()
  expect corrections([above, ",Net,{each(24, 65, 0, 223)}", "4-3,Ink,1"]) == [35]
}

test "a net line is checked after revenue is reversed" {
  credits = "3-1,Taxes,-100\n4-1,Wages,70"
  expect corrections([credits, ",Net,{each(30, -30)}"]).is_empty()
  expect corrections([credits, ",Net,-170"]) == [30]
}

test "a net of zero needs a detail above it, unless it's the whole export's" {
  expect corrections([town, each(",Total,170", ",Summary,"), ",Net,0"]) == [30]
  expect corrections([",Net,0", town]) == [30]
  expect corrections([town, ",Parks,", "4-2,Seed,", ",Net,0"]).is_empty()
}

test "a wrong net is shown the details since the previous one, or the whole export if there are none" {
  expect corrections([town, ",Net,1", "3-2,Fees,9", ",Water,", "4-2,Pipes,2", ",Net,1", ",Net,1"])
    == [30, 7, 37]
}

test "a net line starts a section, and has a say on lines in question, as a subtotal does" {
  expect corrections([town, ",Net,30", "4-2,Pipes,2", ",Subtotal,2"]).is_empty()
  budget = budget_of(["3-1-0,Taxes,-100", "3-1-1,Refunds,10", "4-1-1,Wages,70", ",Net,20"], revenue)
  expect budget.ledger == ledger([("3-1-0", 100), ("3-1-1", -10), ("4-1-1", 70)])
}

// The amounts are so small that nets often agree by chance.
type Dollars = Int where -4 <= it <= 4
type Row = heading | subtotal | revenue(Dollars) | spending(Dollars) | net(Dollars)

fn Row.text(self, at: Int) -> Text {
  match self {
    :heading => ",Office,"
    :subtotal => ",Subtotal,1"
    :revenue(amount) => "3-{at + 1},Fees,{amount},detail"
    :spending(amount) => "4-{at + 1},Wages,{amount},detail"
    :net(amount) => ",Net,{amount}"
  }
}

fn Row.is_detail(self) -> Bool { self is :revenue(_) | :spending(_) }

fn revenue_of(rows: [Row]) -> Int {
  rows.sum(row => if row is :revenue(amount) { amount } else { 0 })
}

fn net_of(rows: [Row], export: [Row]) -> Int {
  sign = if revenue_of(export) < 0 { -1 } else { 1 }
  sign * revenue_of(rows) - rows.sum(row => if row is :spending(amount) { amount } else { 0 })
}

// Returns the figure that a wrong net line is shown, or none if it's right.
fn model_correction(rows: [Row], at: Int, stated: Int) -> Int? {
  var nets: List<Int> = [net_of(rows, rows)]
  for start in 0..at {
    if (start == 0 or not rows[start - 1].is_detail())
        and rows[start..at].any(row => row.is_detail()) {
      nets.push(net_of(rows[start..at], rows))
    }
  }

  if nets.has(stated) or nets.has(-stated) { return none }
  since = rows[(rows[..at].find_last_where(row => row is :net(_)) else 0)..at]
  net_of(if since.any(row => row.is_detail()) { since } else { rows }, rows)
}

test "net lines are checked as a plain model says" (above: List<Row>, below: List<Row>) {
  rows = above + [Row.spending(1)] + below
  budget = budget_of(List.filled_by(rows.size, at => rows[at].text(at)), revenue)
  for at, row in rows {
    :net(stated) = row else continue
    checked =
      budget.checks.first_where(check => check.at == at) else panic("a net line has a check")
    expect checked.adds_up() == (model_correction(rows, at, stated) is none)
    expect checked.actual.units == 100 * (model_correction(rows, at, stated) else stated)
  }
}
