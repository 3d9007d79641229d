import ./helpers { budget_of, code, lines_of }

fn group_labels(rows: [Text], level: Level) -> List<Text> {
  labels = Labels(outline.classify(lines_of(rows)), level)
  labels.groups.map((_, label) => "{label.spelling} {label.name}")
}

test "an account keeps its export's spelling and its first name" {
  labels = Labels(outline.classify(lines_of(["a1.20,Chief,5", "A1-20,Deputy,4"])), 1)
  expect labels.accounts[code("A1-20")] == Label { spelling: "a1.20", name: "Chief" }
}

test "a group is named by the line that has its code" {
  expect group_labels(["1.2.0,Police,", "1.2.3,Wages,5", "1.2,Total Police,5"], 2) == ["1.2 Police"]
}

test "a heading with no code names only a group that it covers exactly" {
  rows: List<Text> = [
    ",Safety,", ",Police,", "1-2-1,Wages,5", ",Fire,", "1-3-1,Wages,5", ",Total Safety,10",
  ]
  expect group_labels(rows, 2) == ["1-2 Police", "1-3 Fire"]
  expect group_labels(rows, 1) == ["1 Safety"]
  expect group_labels(rows[..5], 1) == ["1 "]
}

test "an account that's alone under a heading keeps its own name in the summary" {
  expect group_labels([",Culture,", "4550,Library,5"], 1) == ["4550 Library"]
}

test "a department isn't called Total" {
  expect group_labels([",Police,", "1-2-1,Wages,5", "1-2,Total,5"], 2) == ["1-2 Police"]
}

test "a department has its heading's name, wherever a line that only says total is" {
  var rows: List<Text> = ["{each("", "1-2", "1-2-0")},Police,", "1-2-1,Wages,5", "1-2-2,Fuel,2"]
  total = "{each("", "1-2", "1-2-0", "1-2-X")},{each("", "Total", "Sub-total:")},7"
  rows.insert(each(0..=3), total)
  expect group_labels(rows, 2) == ["1-2 Police"]
}

test "a fund whose heading has a code doesn't name its only department in a section" {
  fees = "1,General fund,\n,Fines,\n1-3-1,Parking,5\n,Total General fund,5"
  wages = "1,General fund,\n,Police,\n1-4-1,Wages,9\n1,Total General fund,9"
  budget = budget_of([fees, wages])
  expect budget.checks.all(check => check.adds_up())
  expect Labels(budget.entries, 2).groups.values().map(label => label.name) == ["Fines", "Police"]
}

// A fund has departments, and each of them has a heading and a total that names it. Any heading may
// have a code, and each fund uses the same names.
type Dollars = Int where 1 <= it <= 3
type Amounts = List<Dollars> where 1 <= it.size <= 3
data Department { has_code: Bool, amounts: Amounts, says_total: Bool }
type Departments = List<Department> where 1 <= it.size <= 3
data Fund { has_code: Bool, departments: Departments }
type Funds = List<Fund> where 1 <= it.size <= 2

// A page that ends after this row is followed by the headings that are still open.
data Printed { row: Text, open: List<Text> }

fn printed_rows(funds: Funds) -> List<Printed> {
  var rows = List<Printed>()
  for at, fund in funds {
    number = at + 1
    outer: Text = "{if fund.has_code { "{number}" } else { "" }},Fund {number},"
    rows.push(Printed { row: outer, open: [outer] })
    for place, department in fund.departments {
      (stem, name) = ("{number}-{place + 1}", "Office {place + 1}")
      inner: Text = "{if department.has_code { stem } else { "" }},{name},"
      rows.push(Printed { row: inner, open: [outer, inner] })
      for object, amount in department.amounts {
        rows.push(Printed { row: "{stem}-{object + 1},Item,{amount}", open: [outer, inner] })
      }

      label = if department.says_total { "Total {name}" } else { name }
      rows.push(Printed { row: ",{label},{department.amounts.sum()}", open: [outer] })
    }

    total = fund.departments.sum(department => department.amounts.sum())
    rows.push(Printed { row: ",Total Fund {number},{total}", open: [] })
  }

  rows
}

test "page breaks change no check and no name" (funds: Funds, breaks: List<u8>) {
  rows = printed_rows(funds)
  var pages = rows.map(printed => printed.row)
  for place in breaks {
    at = Int(place) % rows.size
    pages[at] += "\nTown of Alder\n{rows[at].open.join("\n")}"
  }

  whole = budget_of(rows.map(printed => printed.row))
  paged = budget_of(pages)
  expect paged.checks.size == whole.checks.size and paged.checks.all(check => check.adds_up())
  for level in 1..=2 {
    expect Labels(paged.entries, level) == Labels(whole.entries, level)
  }
}

// Returns the names of department 1 as revenue and as spending. Objects that begin with 3 are
// revenue.
fn names_by_side(rows: [Text]) -> List<Text> {
  labels = Labels(outline.classify(lines_of(rows)), 1, sides.parse(["*-3*"]))
  Side.all.map(side => labels.group(code("1"), side)?.name else panic("the export has the group"))
}

test "a group on both sides keeps a name that's for all of it" {
  expect names_by_side([",Fees,", "1-31,Fines,5", "1,Police,", "1-11,Wages,9"])
    == ["Police", "Police"]
  expect names_by_side([
    ",Police,", ",Fees,", "1-31,Fines,5", ",Pay,", "1-11,Wages,9", ",Total Police,14",
  ]) == ["Police", "Police"]
}

const scattered: Str = ",Police fees,\n1-31,Fines,5\n,Fire,\n2-11,Wages,1\n,Police,\n1-11,Wages,9"

test "a group with no name takes that of the heading over each side" {
  expect names_by_side([scattered]) == ["Police fees", "Police"]
  expect names_by_side([",General fund,", scattered, ",Total General fund,15"])
    == ["Police fees", "Police"]
}

test "a heading that covers any other account doesn't name a side" {
  other = each("2-31,Fines,1", "1-12,Fuel,1")
  expect names_by_side([
    ",Fees,",
    "1-31,Fines,5",
    other,
    "1-32,Permits,2",
    ",Pay,",
    "1-11,Wages,9",
  ])[0] == ""
}
