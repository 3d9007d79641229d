import csv
import ./helpers { code }

const header = "Account,Description,Amount\n"

test "titles, blank rows and repeated headers are skipped" {
  text = "\u{feff}Town of Alder\r\n\r\n{header},,\n{header} 01.4210.110 ,Wages,\"$1,200.50\"\n"
  expect parse(text, "Amount") == [
    Line {
      row: 6,
      code: code("01-4210-110"),
      spelling: "01.4210.110",
      name: "Wages",
      amount: 1200.50,
      stated_kind: none,
    },
  ]
}

test "columns are found by their titles" {
  text = "kind,ACTUAL,Budget,account_name,Account Number\nDetail,5,7,Wages,1-2\n"
  lines = parse(text.replace(",", each(",", ";", "\t")), "Actual")
  expect lines[0].amount == 5 and lines[0].name == "Wages" and lines[0].stated_kind == :detail
}

test "a column called Code doesn't take the place of Account" {
  lines = parse("Account,Description,Amount,Code\n1-1,Wages,5,E1\n2-1,Fuel,2,E1", "Amount")
  expect lines.map(line => line.spelling) == ["1-1", "2-1"]
}

test "another column changes nothing, unless its title says that it has the account's code" {
  title = each(
    (code_titles + name_titles).filter(
      title => not ["Account", "Description", "Account Code", "Account Number", "Account No"].has(
        title
      )
    )
  )
  var titles: List<Text> = ["Account", "Description", "Amount"]
  var cells: List<Text> = ["1-1", "Wages", "5"]
  at = each(0..=3)
  titles.insert(at, title)
  cells.insert(at, "9")
  expect parse("{titles.join(",")}\n{cells.join(",")}", "Amount")
    == parse("{header}1-1,Wages,5", "Amount")
}

test "a title doesn't hide the separator" {
  text = each(
    "Town of Alder\nAccount|Description|Amount\n1-1|Wages|5",
    "Town of Alder, NH\nAccount\tDescription\tAmount\nPolice\n1-1\tWages, day\t5",
  )
  expect parse(text, "Amount").last()?.amount == 5
}

type Mark = Int where 0 <= it <= 3
const separators: List<csv.Separator> = [',', ';', '\t', '|']

test "an export reads the same with any separator, whatever its titles and names hold" (
  separator: Mark,
  titles: List<Mark?>,
  in_name: Mark,
  has_heading: Bool,
) {
  name = "Wages{Char(separators[in_name])} day"
  var sheet = csv.Writer.for_programs(separators[separator])
  for mark in titles {
    sheet.write_row([if mark is some(at) { "Alder{Char(separators[at])} NH" } else { "Alder" }])
  }

  sheet.write_row(["Account", "Description", "Amount"])
  if has_heading { sheet.write_row(["Police"]) }
  sheet.write_row(["1-1", name, "1,500.00"])
  lines = parse(sheet.take_text(), "Amount")
  expect lines.size == 1 + Int(has_heading)
  expect lines.last() is some(line) and line.name == name and line.amount == 1500
}

test "words in the code's column are part of the name" {
  lines = parse("{header}Police\nTotal,Police,5\n", "Amount")
  expect lines.map(line => line.name) == ["Police", "Total Police"]
  expect lines.all(line => line.code is none) and lines[0].amount is none
}

test "a file that isn't UTF-8 is read as Windows-1252" {
  expect parse(concat([header, "1-2,Caf", [0xe9], ",5"]), "Amount")[0].name == "Café"
}

test "a row that can't be read is refused by its number" {
  row = each("1-2,Wages,n/a", "1-2,Wages,1,200", "1-2,Wages,-10000000000000000")
  expect parse("{header}1-1,Fuel,0.01\n{row}", "Amount") fails Invalid { row: some(3), .. }
  expect parse("Code,Name,Amount,Kind\n1,a,1,sum", "Amount") fails Invalid { row: some(2), .. }
}

test "a file without a usable header is refused" {
  expect parse(each("", "1-2,Wages,5", "Code,Name,Budget", "\""), "Amount") fails Invalid {
    row: none,
    ..,
  }

  expect parse("Code,Name,Amount,Amount", "Amount") fails Invalid { row: some(1), .. }
}

test "a stray quote is reported as one, and not as a missing header" {
  expect parse("{header}1-1,6\" pipe,5", "Amount") fails Invalid { message, .. }
    and message.contains("quote")
}

test "refunds count toward the limit on amounts" {
  expect parse("{header}1-1,Refund,-10000000000000000\n1-2,Fuel,0.01", "Amount") fails Invalid {
    row: some(3),
    ..,
  }
}
