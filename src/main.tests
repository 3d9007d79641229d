// These tests run the real main on a simulated machine.
import server/scenarios { CommandResult, run_command, start_command, write_file }
import ./helpers { export_of }
import ./runs/commands {
  Outcome, counted, outcome_of, refused, run_on, shows, usual, write_changes, write_export,
}
import ./runs/samples { old_police }

const earlier: Str = embed "../example/2026.csv"
const current: Str = embed "../example/2027.csv"
const table_of_changes: Str = embed "../example/changes.csv"

pub fn with_empty_disk(scene: fn()) { scenarios.run(main, autostart: false, scene: scene) }

// The disk has the example's files for the usual command.
pub fn with_example(scene: fn()) {
  scenarios.run(
    main,
    autostart: false,
    files: [("2026.csv", earlier), ("2027.csv", current), ("changes.csv", table_of_changes)],
    scene,
  )
}

test "the police only seem to double" with scenarios {
  with_example(() => {
    result = run_command(usual)
    expect result.exit_code == 0 and result.stderr == ""
    expect shows(
      result,
      "01-4210 Police 236,000.00 475,800.00 487,000.00 +251,000.00 +239,800.00 +11,200.00 +2.4%",
    )
    expect run_command("2027.csv 2026.csv --changes changes.csv") == result
    expect shows(
      run_command("{usual} --level 1"),
      "01 659,500.00 659,500.00 680,000.00 +20,500.00 0.00 +20,500.00 +3.1%",
    )
  })
}

test "money under a code that the current chart lacks stays visible" with scenarios {
  with_empty_disk(() => {
    result =
      run_on(["09.1.1,Parade,5", "09.1.2,Band,7"], ["01-1,Wages,6"], ["2027,09-1-2,01-4201-110"])
    expect shows(result, "09.1.1 Parade 5.00 5.00 0.00 -5.00 0.00 -5.00 -100.0% not in 2027")
    expect shows(result, "01-4201-110 0.00 7.00 0.00 0.00 +7.00 -7.00 -100.0% not in 2027")
    expect shows(result, "The real change includes -12.00 from 2 accounts that 2027 doesn't have.")
  })
}

test "a comparison that needs a look is written, with warnings" with scenarios {
  with_empty_disk(() => {
    warnings = [
      "2026 export, row 4: the subtotal is 15.00, but its detail lines come to 14.00",
      "2026 export, row 3: \"Total station\" was taken for spending; write detail or subtotal in a Kind column to settle it",
      "changes, row 2: 1 moved no account in 2027",
    ]
    result = run_on(
      ["01-1,Wages,5", "01-2,Total station,9", ",Total,15"],
      ["01-1,Wages,6"],
      ["2027,1,2", "2026,01,03"],
    )
    expect result.exit_code == 1
    expect result.stderr == warnings.map(warning => "restate: warning: {warning}\n").join("")
    expect warnings.all(warning => shows(result, "- {warning}"))
    expect shows(result, "2026 2 0 of 1")
    expect shows(
      result,
      "The changes for 2026 don't fall between these exports, and weren't applied.",
    )
  })
}

test "warnings name the sheet's own rows, and can't break the report's lines" with scenarios {
  with_empty_disk(() => {
    write_file(
      "2026.csv",
      "Town of Alder\n\n" + export_of([
        "1-1-0,Wages,5", "", "1-1-1,Grant,1", ",\"Police\nDept\",6", ",Grand total,7",
      ]),
    )
    write_export(2027, ["01-1,Wages,6"])
    write_changes([])
    expect run_command(usual).stdout.lines()[2..6] == [
      "- 2026 export, row 8: the subtotal is 7.00, but its detail lines come to 6.00",
      "- {counted("2026 export, row 4")}",
      "- 2026 export, row 7: \"Police\u{fffd}Dept\" was taken for a subtotal; write detail or subtotal in a Kind column to settle it",
      "",
    ]
  })
}

test "another column can be compared in place of Amount" with scenarios {
  with_empty_disk(() => {
    write_file("2026.csv", "Account,Description,Amount,Spent\n1-1,Wages,5,4")
    write_file("2027.csv", "Account,Description,Spent,Amount\n1-1,Wages,6,9")
    write_changes([])
    expect shows(
      run_command("{usual} --amount Spent"),
      "Total 4.00 4.00 6.00 +2.00 0.00 +2.00 +50.0%",
    )
  })
}

test "a file that's saved on Windows keeps its apostrophes and dashes" with scenarios {
  with_empty_disk(() => {
    write_export(2026, ["1-1,Clerk,4"])
    write_changes([])
    write_file("2027.csv", concat([
      export_of(["1-1,Clerk"]),
      [0x92],
      "s office ",
      [0x96],
      " elections,5",
    ]))
    expect run_command(usual + each("", " --csv")).stdout.contains("Clerk’s office – elections")
  })
}

test "the spreadsheet's user is told of changes that weren't applied" with scenarios {
  with_empty_disk(() => {
    expect outcome_of(
      [old_police],
      [",Police,", "01-4211-110,Wages,1100", "01-4211-120,Overtime,200"],
      ["2026,01-4210,01-4211"],
    )
      == Outcome {
        exit_code: 0,
        accounts: [
          "01-4210-110 1000.00 0.00 not in 2027",
          "01-4210-120 200.00 0.00 not in 2027",
          "01-4211-110 0.00 1100.00 new",
          "01-4211-120 0.00 200.00 new",
        ],
        warnings: [
          "restate: The changes for 2026 don't fall between these exports, and weren't applied.",
        ],
      }
  })
}

test "the largest amounts can be divided and compared" with scenarios {
  with_empty_disk(() => {
    expect outcome_of(
      ["1-1,Refund,-10000000000000000"],
      ["1-2,Wages,10000000000000000"],
      ["2027,1-1,1-2,99.9999", "2027,1-1,1-3,0.0001"],
    ).accounts
      == [
        "1-1 0.00 0.00",
        "1-2 -9999990000000000.00 10000000000000000.00",
        "1-3 -10000000000.00 0.00 not in 2027",
      ]
  })
}

test "the spreadsheet has a row for each account, and runs no formula" with scenarios {
  with_empty_disk(() => {
    result = run_on(
      ["A1.5,=1+1,1000", ",Total,1000"],
      ["A2,Police,", "A2.5,\"Pay, day\",1003.50"],
      ["2027,A1,A2"],
      "--csv",
    )
    expect result.exit_code == 0
    expect result.stdout.split_text("\r\n").list() == [
      "\u{feff}Year,Current year,Group,Group name,Account,Description,Reported,Restated,Current,Difference,Reclassified,Real change,Remark",
      `"2026","2027","A1","","A1.5","'=1+1","1000.00","0.00","0.00","-1000.00","-1000.00","0.00",""`,
      "2026,2027,A2,Police,A2.5,\"Pay, day\",0.00,1000.00,1003.50,1003.50,1000.00,3.50,",
      "",
    ]
  })
}

const earliest: Str = embed "../example/2025.csv"
const example_report: Str = embed "../example/report.txt"

// The drawn towns' reports are read without their padding, so this is what checks the layout.
test "the example's report has each figure under its title" with scenarios {
  with_example(() => {
    write_file("2025.csv", earliest)
    expect run_command("{usual} 2025.csv") == CommandResult { exit_code: 0, stdout: example_report }
  })
}

test "bad input is refused by its file and row" with scenarios {
  with_example(() => {
    expect run_command("{usual} 2020.csv") == refused("\"2020.csv\": no such file or folder")
    expect run_command("{usual} 2026.csv")
      == refused("2026.csv: there's already an export for 2026")
    expect run_command("{usual} old.csv")
      == refused("old.csv: the name needs one four-digit year, as in fy2026.csv")
    expect run_command("{usual} --amount Actual")
      == refused("2026.csv: no row has the column titles Account, Description and Actual")
    expect run_command("--changes changes.csv 2027.csv").exit_code == 2
    expect run_command("{usual} --level 0").exit_code == 2

    write_changes(["2027,01-4299,02-1", "2027,01-*-430,03-1-1"])
    expect run_command(usual) == refused(
      "changes.csv, row 3: this and row 2 are equally specific for 01-4299-430; add a row for that account"
    )
  })
}

test "a reader that goes away ends the tool with 141" with scenarios {
  with_example(() => {
    process = start_command(usual)
    process.close_output()
    expect process.wait_for_exit(1m) == 141
  })
}

test "the year comes from the file's own name" {
  expect year_in(each("2026.csv", "hearing-2027/fy2026.csv", "FY2026-27 v2.csv")) == 2026
  expect year_in(each("2026/budget.csv", "2025-2026.csv", "20260701.csv", "0026.csv")) is none
}

test "a second table of changes is refused, and isn't dropped" with scenarios {
  with_empty_disk(() => {
    write_export(2026, ["01-4150-340,Computers,40", "01-4299-110,Wages,100"])
    write_export(2027, ["01-4155-340,Computers,40", "01-4210-110,Wages,100"])
    write_file("a.csv", "Year,From,To\n2027,01-4299,01-4210\n")
    write_file("b.csv", "Year,From,To\n2027,01-4150,01-4155\n")
    result = run_command("--changes a.csv --changes b.csv 2026.csv 2027.csv")
    expect result.exit_code == 2 and result.stdout == ""
    expect result.stderr.contains("--changes was given twice")
  })
}

test "an option that has one value is refused the second time, however it's written"
    with scenarios {
  with_example(() => {
    (option, value) = each(("--changes", "changes.csv"), ("--amount", "Amount"), ("--level", "1"))
    again = "{option}{each(" ", "=")}{value}"
    result = run_command("{usual} --amount Amount --level 2 {again}")
    expect result.exit_code == 2 and result.stdout == ""
    expect result.stderr.contains("{option} was given twice")
  })
}

test "a flag may be repeated, and so may --revenue, which adds patterns" with scenarios {
  with_empty_disk(() => {
    for year in 2026..=2027 {
      write_export(year, ["1-1,Taxes,9", "2-1,Fees,2", "3-1,Wages,5"])
    }

    write_changes([])
    flag = each("--csv", "--fold-old")
    once = run_command("{usual} {flag} --revenue 1,2")
    expect once.exit_code == 0
    expect run_command("{usual} {flag} {flag} --revenue 1 --revenue 2") == once
  })
}
