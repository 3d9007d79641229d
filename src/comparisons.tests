import ./helpers { budget_of, revisions_of }

fn summary(items: [Item]) -> List<Text> {
  items.map(item => {
    figures = item.figures
    "{item.code.text()}: {figures.difference()} = {figures.reclassified()} + {figures.real_change()}"
  })
}

test "a department that seems to double has hardly grown" {
  earlier = budget_of(["2-1,Dispatch,95", "1-1,Police,100", "3-1,Parade,4"])
  current = budget_of(["1-1,Police,103", "1-5,Dispatch,97", "4-1,Compost,6"], year: 2027)
  comparison = compare(earlier, current, revisions_of(["2027,2-1,1-5"]))
  expect summary(comparison.accounts) == [
    "1-1: 3.00 = 0.00 + 3.00",
    "1-5: 97.00 = 95.00 + 2.00",
    "2-1: -95.00 = -95.00 + 0.00",
    "3-1: -4.00 = 0.00 + -4.00",
    "4-1: 6.00 = 0.00 + 6.00",
  ]
  expect summary(groups(comparison.accounts, 1))[0] == "1: 100.00 = 95.00 + 5.00"
  expect total(groups(comparison.accounts, each(1, 2, 3)))
    == Figures { reported: 199, restated: 199, current: 206 }
}
