import unicode
import ./helpers { code, lines_of }

// Returns a letter for each line's role.
fn roles(rows: [Text]) -> Text {
  classify(lines_of(rows))
    .map(entry => match entry.role {
      :heading => "h"
      :detail(_, _) => "d"
      :subtotal(_, _) => "s"
    })
    .join("")
}

test "a group's code makes a subtotal, above or below its details" {
  group = each("01-4210,Police,5", "01-4210-000,Police,5", "01-4210-XXX,Police,5", "01,Fund,5")
  expect roles([group, "01-4210-110,Wages,5"]) == "sd"
  expect roles(["01-4210-110,Wages,5", group]) == "ds"
}

test "a subtotal is still one when its amount is wrong" {
  total = each(
    ",Total Police,9",
    ",,9",
    "01-4210-999,Dept total,9",
    "01-4210-998,POLICE TOTALS:,9",
    "01-4210-110,Sub-total,9",
    "4210,Total safety,9",
  )
  expect roles([",Police,", "01-4210-110,Wages,5", total]) == "hds"
}

test "a line says total however it's punctuated, and in either column" {
  total = each(
    "01-4210-998,Total—Police,5",
    "01-4210-998,Total\u{a0}Police,5",
    "01-4210-998,[Total],5",
    "01-4210-TOTAL,Police,5",
  )
  expect roles([",Police,", "01-4210-110,Wages,5", total]) == "hds"
}

type TotalWord = total | totals | subtotal | subtotals

test "only a letter or a digit beside the word total can hide it" (mark: Char, word: TotalWord) {
  is_apart = not unicode.is_letter(mark) and not unicode.is_digit(mark)
  name = each("{word.name}{mark}Police", "Police{mark}{word.name.upper_ascii()}")
  if is_apart {
    cell = "\"{name.replace("\"", "\"\"")}\""
    expect roles([",Police,", "1-1,Wages,5", "1-8,{cell},5"]) == "hds"
  } else {
    expect not says_total("x{mark}{word.name}")
  }
}

test "no segment of an account's code is the word total" (word: TotalWord) {
  var segments: List<Text> = ["1", "8"]
  segments.insert(each(0..=2), word.name)
  expect roles(["1-1-1,Wages,5", "{segments.join(each("-", "."))},Police,5"]) == "ds"
}

test "a lump sum with nothing under it is a detail" {
  expect roles(["01-4210-110,Wages,5", "01-4900-000,Reserve,7", "01-4910,Library,2"]) == "ddd"
  expect roles(["01-4900-000,Reserve,7", "01-4900-999,Total Reserve,7"]) == "ds"
}

test "a group is made of whole segments" {
  expect roles(["01-42,Clerk,5", "01-4210-110,Wages,5"]) == "dd"
}

test "the word total doesn't make an account a subtotal" {
  expect roles(["01-4312-110,Wages,5", "01-4312-740,Total station,9"]) == "dd"
}

test "a blank amount is a heading, or zero for a complete code" {
  expect roles(["01-4210-000,Police,", "01-4210-110,Wages,5", "01-4210-120,Overtime,"]) == "hdd"
}

test "a short heading stays one when all of its accounts are blank" {
  others = "1-1,Wages,5\n1-2,Fuel,2\n1-3-1,Bridge,9"
  expect roles([others, "2-1,Parks,", "2-1-1,Mowing,", "2-1,Total Parks,0"]) == "dddhds"
}

test "the Kind column overrules the rest" {
  expect roles(["1-0,General,5,detail", "1-1,Wages,5,subtotal", "1-2,Fuel,0,heading"]) == "dsh"
  expect roles([",Reserve,5,detail"]) fails Invalid { row: some(2), .. }
}

test "a subtotal covers the heading that it names" {
  entries = classify(lines_of([
    ",Safety,",
    "1-2,Police,",
    "1-2-3,Wages,5",
    ",Subtotal,5",
    ",Total for police,5",
    ",Safety total,5",
    ",Grand total,5",
  ]))
  expect entries[3].role == :subtotal(:above, 5)
  expect entries[4].role == :subtotal(:under(code("1-2"), 1), 5)
  expect entries[5].role == :subtotal(:since(0), 5)
  expect entries[6].role == :subtotal(:under(Code { segments: [] }, none), 5)
}

test "a line that's marked as a detail makes its group's line a subtotal" {
  expect roles(["1-00,Roads,5", "1-74,Total station,5,detail"]) == "sd"
}

test "a code that ends in zeros is padded, even where the ordinary accounts end that way" {
  expect roles(["1-2-11-000,Wages,5", "1-2-12-000,Overtime,", "1-2-74-000,Total station,9"])
    == "dhs"
}

test "a department of zeros is the whole fund" {
  entries = classify(lines_of(["01-0000,Other,", "01-0000-1,Dues,5", ",Total Other,5"]))
  expect entries[2].role == :subtotal(:under(code("01"), 0), 5)
}

// Each of these is in a department of its own, and has two to four segments.
type Length = Int where 2 <= it <= 4
type Neighbor = account | zero | marked | blank | totaled | heading
type Neighbors = List<(Neighbor, Length)> where it.size <= 6

fn code_of(department: Int, length: Length) -> Text { "{department}{"-1".repeat(length - 1)}" }

fn neighbor_rows(neighbor: Neighbor, account: Str) -> Text {
  match neighbor {
    :account => "{account},Item,5"
    :zero => "{account},Item,0"
    :marked => "{account},Total station,5,detail"
    :blank => "{account},Item,"
    :totaled => "{account.cut('-').0},Office,5\n{account},Item,5\n{account},Total,5"
    :heading => "{account},Office,5,heading"
  }
}

test "a blank line is an account of zero if at least half of the accounts are no longer" (
  neighbors: Neighbors,
  length: Length,
) {
  var rows = List<Text>(), lengths = List<Int>()
  for at, (neighbor, size) in neighbors {
    rows.push(neighbor_rows(neighbor, code_of(at + 11, size)))
    if neighbor is not :blank | :heading { lengths.push(size) }
  }

  (others, blank) = (rows.join("\n"), code_of(1, length))
  no_longer = lengths.count(size => size <= length)
  expect roles(["{blank},Wages,", others])[..1]
    == if 2 * no_longer >= lengths.size { "d" } else { "h" }

  // Padding or a Kind makes it no more of an account than it was, and nor do accounts under it.
  expect roles(["{blank}-0,Wages,", others])[..1]
    == if no_longer == lengths.size { "d" } else { "h" }
  expect roles(["{blank},Wages,,heading", others])[..1] == "h"
  expect roles(["{blank},Wages,", "{blank}-1,Grant,5", others])[..1] == "h"
}
