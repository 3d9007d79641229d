// Whole runs on what the report and the spreadsheet show, and on their warnings.
import server/scenarios { run_command, write_file }
import ../helpers { export_of }
import ../main { with_empty_disk }
import ./commands {
  Outcome, counted, outcome_of, run_on, shows, usual, write_changes, write_export,
}
import ./samples { old_police }

test "money under a code that the current chart lacks stays visible" with scenarios {
  with_empty_disk(() => {
    result =
      run_on(["09.1.1,Parade,5", "09.1.2,Band,7"], ["01-1,Wages,6"], ["2027,09-1-2,01-4201-110"])
    expect shows(result, "09.1.1 Parade 5.00 5.00 0.00 -5.00 0.00 -5.00 -100.0% not in 2027")
    expect shows(result, "01-4201-110 0.00 7.00 0.00 0.00 +7.00 -7.00 -100.0% not in 2027")
    expect shows(result, "The real change includes -12.00 from 2 accounts that 2027 doesn't have.")
  })
}

test "the largest amounts can be divided and compared" with scenarios {
  with_empty_disk(() => {
    expect outcome_of(
      ["1-1,Refund,-10000000000000000"],
      ["1-2,Wages,10000000000000000"],
      ["2027,1-1,1-2,99.9999", "2027,1-1,1-3,0.0001"],
    ).accounts
      == [
        "1-1 0.00 0.00",
        "1-2 -9999990000000000.00 10000000000000000.00",
        "1-3 -10000000000.00 0.00 not in 2027",
      ]
  })
}

test "a comparison that needs a look is written, with warnings" with scenarios {
  with_empty_disk(() => {
    warnings = [
      "2026 export, row 4: the subtotal is 15.00, but its detail lines come to 14.00",
      "2026 export, row 3: \"Total station\" was taken for spending; write detail or subtotal in a Kind column to settle it",
      "changes, row 2: 1 moved no account in 2027",
    ]
    result = run_on(
      ["01-1,Wages,5", "01-2,Total station,9", ",Total,15"],
      ["01-1,Wages,6"],
      ["2027,1,2", "2026,01,03"],
    )
    expect result.exit_code == 1
    expect result.stderr == warnings.map(warning => "restate: warning: {warning}\n").join("")
    expect warnings.all(warning => shows(result, "- {warning}"))
    expect shows(result, "2026 2 0 of 1")
    expect shows(
      result,
      "The changes for 2026 don't fall between these exports, and weren't applied.",
    )
  })
}

test "warnings name the sheet's own rows, and can't break the report's lines" with scenarios {
  with_empty_disk(() => {
    write_file(
      "2026.csv",
      "Town of Alder\n\n" + export_of([
        "1-1-0,Wages,5", "", "1-1-1,Grant,1", ",\"Police\nDept\",6", ",Grand total,7",
      ]),
    )
    write_export(2027, ["01-1,Wages,6"])
    write_changes([])
    expect run_command(usual).stdout.lines()[2..6] == [
      "- 2026 export, row 8: the subtotal is 7.00, but its detail lines come to 6.00",
      "- {counted("2026 export, row 4")}",
      "- 2026 export, row 7: \"Police\u{fffd}Dept\" was taken for a subtotal; write detail or subtotal in a Kind column to settle it",
      "",
    ]
  })
}

test "the spreadsheet's user is told of changes that weren't applied" with scenarios {
  with_empty_disk(() => {
    expect outcome_of(
      [old_police],
      [",Police,", "01-4211-110,Wages,1100", "01-4211-120,Overtime,200"],
      ["2026,01-4210,01-4211"],
    )
      == Outcome {
        exit_code: 0,
        accounts: [
          "01-4210-110 1000.00 0.00 not in 2027",
          "01-4210-120 200.00 0.00 not in 2027",
          "01-4211-110 0.00 1100.00 new",
          "01-4211-120 0.00 200.00 new",
        ],
        warnings: [
          "restate: The changes for 2026 don't fall between these exports, and weren't applied.",
        ],
      }
  })
}

test "the spreadsheet has a row for each account, and runs no formula" with scenarios {
  with_empty_disk(() => {
    result = run_on(
      ["A1.5,=1+1,1000", ",Total,1000"],
      ["A2,Police,", "A2.5,\"Pay, day\",1003.50"],
      ["2027,A1,A2"],
      "--csv",
    )
    expect result.exit_code == 0
    expect result.stdout.split_text("\r\n").list() == [
      "\u{feff}Year,Current year,Group,Group name,Account,Description,Reported,Restated,Current,Difference,Reclassified,Real change,Remark",
      `"2026","2027","A1","","A1.5","'=1+1","1000.00","0.00","0.00","-1000.00","-1000.00","0.00",""`,
      "2026,2027,A2,Police,A2.5,\"Pay, day\",0.00,1000.00,1003.50,1003.50,1000.00,3.50,",
      "",
    ]
  })
}

test "a file that's saved on Windows keeps its apostrophes and dashes" with scenarios {
  with_empty_disk(() => {
    write_export(2026, ["1-1,Clerk,4"])
    write_changes([])
    write_file("2027.csv", concat([
      export_of(["1-1,Clerk"]),
      [0x92],
      "s office ",
      [0x96],
      " elections,5",
    ]))
    expect run_command(usual + each("", " --csv")).stdout.contains("Clerk’s office – elections")
  })
}
