import ./helpers { budget_of }
import ./scopes { Scope }

// Returns what the last row covers, and what the details there come to.
fn last_check(rows: [Text]) -> (Scope, Usd) {
  budget = budget_of(rows)
  checked = budget.checks.last() else panic("the last row is a subtotal")
  :subtotal(scope, _) = budget.entries[checked.at].role else panic("only subtotals are checked")
  (scope, checked.actual)
}

const three_pages: Str = ",Police,\n1-1,Wages,0\n,POLICE:,\n1-2,Fuel,20\n,Police,\n1-3,Oil,3"

test "a total covers the nearest heading of its name that it adds up from" {
  expect last_check([three_pages, ",Total Police,3"]) == (:since(4), 3)
  expect last_check([three_pages, ",Total Police,23"]) == (:since(2), 23)
}

test "a total that adds up from no heading of its name is shown the latest one's details" {
  expect last_check([",Fire,", "2-1,Wages,5", three_pages, each(",Total Police,28", ",Police,24")])
    == (:since(6), 3)
}

test "a total doesn't reach back past the last one that named its heading, right or wrong" {
  earlier = each(",Total Police,23", ",Total Police,3", ",Total Police,9", "1,Total Police,25")
  expect last_check([three_pages, earlier, ",Police,", "1-4,Ink,2", ",Total Police,25"])
    == (:since(7), 2)
}

test "a total reaches back past a group's own line that has its heading's name" {
  group = each("1-00,Police,23", "1X,Police,7\n11-1,Ink,3\n12-1,Tape,4\n2-1,Refund,-7")
  expect last_check([",Police,", group, "1-2,Fuel,20", ",Police,", "1-3,Oil,3", ",Total Police,23"])
    == (:since(0), 23)
}

test "a heading that one total has reached back to is the next total's too" {
  expect last_check([three_pages, ",Subtotal Police,23", "1-4,Ink,2", ",Total Police,25"])
    == (:since(2), 25)
}

test "a total on a group's code has to equal the group, if its heading has no code" {
  expect last_check([three_pages, "2-1,Wages,5", "1,Total Police,28"]).1 == 23
}

test "a total under a heading with a code may add up from that heading" {
  expect last_check(["1,Police,", "1-1,Wages,20", "2-1,Wages,5", ",Total Police,25"]).1 == 25
  expect last_check(["01-1-1,Wages,20", "01-0000,Other,", "01-0000-1,Dues,5", ",Total Other,5"]).1
    == 5
}

const two_sections: Str = "1-0,Police,\n1-1,Wages,20\n,Total Police,20\n1-0,Police,\n1-7,Cruiser,4"

test "a wrong total that's halfway between its two sums is shown the accounts under the code" {
  total = each(",Total Police", ",Police", "1-0,Total Police", "1-9,Total Police")
  expect last_check([two_sections, "{total},14"]).1 == 24
  expect last_check([two_sections, "{total},13.99"]).1 == 4
}

test "a group's own line that doesn't say total has to equal the group" {
  expect last_check([two_sections, "1-0,Police,4,{each("", "subtotal")}"]).1 == 24
}

test "a total on another group's code is compared with that group, and not with its heading's" {
  expect last_check([two_sections, "2-1,Wages,7", "2-0,Total Police,{each(7, 8)}"]).1 == 7
}

test "a total under a heading with a code reaches back a page, whatever else it equals" {
  pages = "1,Police,\n1-11,Wages,20\n1,Police,\n1-12,Overtime,3"
  subtotal = "{each("", "1", "1-10", "1-1X")},Subtotal Police,23"
  capital = each("2-71,Radio,0", ",Capital,\n1-71,Cruiser,9")
  budget = budget_of([pages, subtotal, "2-11,Wages,5", ",Total Police,28", capital])
  expect budget.checks.map(checked => checked.actual) == [23, 28]
}

test "a range's own line with its heading's name doesn't stop a total, whatever else it equals" {
  code = each("", "1")
  range = "{each("1-10", "1-1X")},Police,23,subtotal"
  pages = "{code},Police,\n1-11,Wages,20\n2-11,Wages,5\n{code},Police,\n1-12,Overtime,3"
  expect last_check([pages, range, ",Total Police,28"]).1 == 28
}

// The rest of this file draws exports whose headings and totals come in any order, so that an
// office is often in several sections. There are few amounts, so that sums often tie.
type Office = Int where 1 <= it <= 2
type Object = Int where 0 <= it <= 2
type Dollars = Int where -1 <= it <= 3
type Reach = Int where 1 <= it <= 6
const objects: List<Text> = ["11", "12", "21"]

// A total may be of the accounts under its office's code, of those in the range of object 10, or of
// those in some rows just above it.
type Sum = under_code | in_range | above(Reach)

// The ways to write a total. `ending` follows its office's code, if it has one.
table Style     | ending: Str? | word: Str = "Total " | kind: Str = "" | has_range: Bool = false {
  worded        | none
  unworded      | none         | ""
  repeated      | ""
  padded        | "-00"
  nines         | "-99"
  marked        | "-98"        | ""                   | "subtotal"
  round         | "-10"        | _                    | _              | true
  masked        | "-1X"        | _                    | _              | true
  marked_round  | "-10"        | ""                   | "subtotal"     | true
  marked_masked | "-1X"        | ""                   | "subtotal"     | true
}

data Total { office: Office, style: Style, sum: Sum, error: Dollars? }
type Row = section | heading(Office) | detail(Office, Object, Dollars) | total(Total)
type Rows = List<Row> where it.size <= 14

fn spent(rows: [Row], is_counted: fn(Office, Object) -> Bool) -> Int {
  rows.sum(row => if row is :detail(office, object, dollars) and is_counted(office, object) {
    dollars
  } else {
    0
  })
}

fn Total.amount(self, rows: [Row], at: Size) -> Int {
  (@error else 0) + match @sum {
    :under_code => spent(rows, (office, _) => office == @office)
    :in_range => spent(rows, (office, object) => office == @office and object < 2)
    :above(reach) => spent(rows[..at].last_items(reach), (_, _) => true)
  }
}

// Returns the figure that each total is compared with, by its index.
fn figures(rows: [Row], codes_headings: Bool, codes_totals: Bool) -> Map<Size, Usd> {
  var printed = List<Text>()
  for at, row in rows {
    printed.push(match row {
      :section => ",Capital,"
      :heading(office) => "{if codes_headings { "{office}" } else { "" }},Office {office},"
      :detail(office, object, dollars) => "{office}-{objects[object]},Item,{dollars}"
      :total(total) => {
        Total { office, style, .. } = total
        code = if codes_totals and style.ending is some(ending) { "{office}{ending}" } else { "" }
        "{code},{style.word}Office {office},{total.amount(rows, at)},{style.kind}"
      }
    })
  }

  budget = budget_of(printed)
  Map.of(budget.checks, checked => (checked.at, checked.actual))
}

// Each office has a heading and an account, before any total names it.
const first_rows: List<Row> = [:heading(1), :detail(1, 0, 1), :heading(2), :detail(2, 0, 2)]

fn expect_still_right(rows: [Row]) {
  (plain, coded) = (figures(rows, false, true), figures(rows, true, true))
  for at, row in rows {
    if row is :total(total) and plain[at] == Usd(total.amount(rows, at)) {
      expect coded[at] == plain[at]
    }
  }
}

test "a right total stays right when its heading is given its accounts' code" (rows: Rows) {
  expect_still_right(first_rows + rows)
}

fn expect_either_sum(rows: [Row]) {
  (plain, coded) = (figures(rows, false, false), figures(rows, true, true))
  for at, row in rows {
    :total(total) = row else continue
    stated = total.amount(rows, at)
    under = spent(rows, (office, _) => office == total.office)
    latest = rows[..at].find_last_where(each => each == :heading(total.office))
      else panic("the first rows have each heading")
    since = spent(rows[latest..at], (_, _) => true)
    in_range = spent(rows, (office, object) => office == total.office and object < 2)
    if plain[at] == Usd(stated) {
      expect coded[at] == Usd(stated)
    } else if not (total.style.has_range and stated == in_range) {
      expect coded[at]
        == Usd(if (stated - since).abs() < (stated - under).abs() { since } else { under })
    }
  }
}

test "a total under a heading with a code may equal either sum, and is shown the nearer" (
  rows: Rows,
) {
  // The rule isn't for a range's own line, which doesn't name a heading.
  expect_either_sum(
    first_rows
      + rows.filter(row => row is not :total(Total { style: :marked_round | :marked_masked, .. }))
  )
}
