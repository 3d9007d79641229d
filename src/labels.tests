import ./helpers { code, lines_of }

fn group_labels(rows: [Str], level: Level) -> List<Text> {
  labels = Labels(outline.classify(lines_of(rows)), level)
  labels.groups.map((_, label) => "{label.spelling} {label.name}")
}

test "an account keeps its export's spelling and its first name" {
  labels = Labels(outline.classify(lines_of(["a1.20,Chief,5", "A1-20,Deputy,4"])), 1)
  expect labels.accounts[code("A1-20")] == Label { spelling: "a1.20", name: "Chief" }
}

test "a group is named by the line that has its code" {
  expect group_labels(["1.2.0,Police,", "1.2.3,Wages,5", "1.2,Total Police,5"], 2) == ["1.2 Police"]
}

test "a heading with no code names only a group that it covers exactly" {
  rows = [",Safety,", ",Police,", "1-2-1,Wages,5", ",Fire,", "1-3-1,Wages,5", ",Total Safety,10"]
  expect group_labels(rows, 2) == ["1-2 Police", "1-3 Fire"]
  expect group_labels(rows, 1) == ["1 Safety"]
  expect group_labels(rows[..5], 1) == ["1 "]
}

test "an account that's alone under a heading keeps its own name in the summary" {
  expect group_labels([",Culture,", "4550,Library,5"], 1) == ["4550 Library"]
}

test "a department isn't called Total" {
  expect group_labels([",Police,", "1-2-1,Wages,5", "1-2,Total,5"], 2) == ["1-2 Police"]
}

test "a department has its heading's name, wherever a line that only says total is" {
  var rows: List<Text> = ["{each("", "1-2", "1-2-0")},Police,", "1-2-1,Wages,5", "1-2-2,Fuel,2"]
  total = "{each("", "1-2", "1-2-0", "1-2-X")},{each("", "Total", "Sub-total:")},7"
  rows.insert(each(0..=3), total)
  expect group_labels([rows.join("\n")], 2) == ["1-2 Police"]
}
