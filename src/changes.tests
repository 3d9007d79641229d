import ./helpers { revisions_of }

test "rows are grouped by year, and by the code that they divide" {
  revisions = revisions_of(["2027,1-1,1-2,60%", "2026,1-1,1-5", "2027,1-7,1-2,", "2027,1.1,1-3,40"])
  expect revisions.map(revision => (revision.year, revision.mappings.size))
    == [(2026, 1), (2027, 2)]
  divided = revisions[1].mappings[0]
  expect divided.targets.map(target => "{target.to.text()} {target.share} {target.row}")
    == ["1-2 60.0000 2", "1-3 40.0000 5"]
}

test "shares have to come to exactly 100%" {
  expect revisions_of(["2027,1,2,33.33", "2027,1,3,66.66"]) fails Invalid {
    row: some(2),
    message: "the shares of 1 come to 99.99%, not 100%",
  }

  expect revisions_of(["2027,1,2", "2027,1,3"]) fails Invalid {
    row: some(2),
    message: "the shares of 1 come to 200%, not 100%",
  }
}

test "a row that can't be used is refused by its number" {
  row = each(
    "27,1,2",
    "2027,,2",
    "2027,1,",
    "2027,1,2-*",
    "2027,4*,2",
    "2027,1,2,0",
    "2027,1,2,101",
    "2027,1,2,50,5",
    "2027,8,9",
  )
  expect revisions_of(["2027,8,9", row]) fails Invalid { row: some(3), .. }
}

test "the table needs a header, but no rows" {
  expect parse("Year,From,To,Note\n").is_empty()
  expect parse(each("", "2027,1,2")) fails Invalid { row: none, .. }
}
