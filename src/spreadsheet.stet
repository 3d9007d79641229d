// Lays a study out as CSV. It has no subtotals, so that any column can be summed for a year.
import csv
import ./studies { Study }

const titles: List<Text> = [
  "Year", "Current year", "Group", "Group name", "Account", "Description", "Reported", "Restated",
  "Current", "Difference", "Reclassified", "Real change", "Remark",
]

pub fn text(study: Study) -> Text {
  var sheet = csv.Writer.for_people(',', [:general, :general, :words, :words, :words, :words])
  has_sides = study.sides().are_apart()
  sheet.write_row(if has_sides { titles + ["Side"] } else { titles })
  for comparison in study.comparisons {
    for account in comparison.accounts {
      side = study.sides().side_of(account.code)
      group = study.group_label(account.code.prefix(study.level), side, comparison.year)
      label = study.account_label(account.code, comparison.year)
      figures = account.figures
      var cells: List<Text> = [
        "{comparison.year}",
        "{study.current().year}",
        group.spelling,
        group.name,
        label.spelling,
        label.name,
        figures.reported.text(),
        figures.restated.text(),
        figures.current.text(),
        figures.difference().text(),
        figures.reclassified().text(),
        figures.real_change().text(),
        study.remark(account),
      ]
      if has_sides { cells.push(side.name) }
      sheet.write_row(cells)
    }
  }

  "\u{feff}" + sheet.take_text()  // Excel needs the byte-order mark to read accents.
}
