// These tests run the real main on a simulated machine.
import server/scenarios { CommandResult, run_command, start_command, write_file }
import ./helpers { changes_of, export_of }

const earlier: Str = embed "../example/2026.csv"
const current: Str = embed "../example/2027.csv"
const table_of_changes: Str = embed "../example/changes.csv"
const usual = "--changes changes.csv 2026.csv 2027.csv"

fn with_example(scene: fn()) {
  scenarios.run(
    main,
    autostart: false,
    files: [("2026.csv", earlier), ("2027.csv", current), ("changes.csv", table_of_changes)],
    scene,
  )
}

// Says whether the output has this line, ignoring how its columns are padded.
fn shows(result: CommandResult, line: Str) -> Bool {
  result.stdout.lines().any(printed => printed.words().list().join(" ") == line)
}

fn refused(message: Str) -> CommandResult {
  CommandResult { exit_code: 2, stderr: "restate: {message}\n" }
}

test "the police only seem to double" with scenarios {
  with_example(() => {
    result = run_command(usual)
    expect result.exit_code == 0 and result.stderr == ""
    expect shows(
      result,
      "01-4210 Police 236,000.00 475,800.00 487,000.00 +251,000.00 +239,800.00 +11,200.00 +2.4%",
    )
    expect run_command("2027.csv 2026.csv --changes changes.csv") == result
    expect shows(
      run_command("{usual} --level 1"),
      "01 659,500.00 659,500.00 680,000.00 +20,500.00 0.00 +20,500.00 +3.1%",
    )
  })
}

test "money under a code that the current chart lacks stays visible" with scenarios {
  with_example(() => {
    write_file("2026.csv", export_of(["09.1.1,Parade,5", "09.1.2,Band,7"]))
    write_file("changes.csv", changes_of(["2027,09-1-2,01-4201-110"]))
    result = run_command(usual)
    expect shows(result, "09.1.1 Parade 5.00 5.00 0.00 -5.00 0.00 -5.00 -100.0% not in 2027")
    expect shows(result, "01-4201-110 0.00 7.00 0.00 0.00 +7.00 -7.00 -100.0% not in 2027")
    expect shows(result, "The real change includes -12.00 from 2 accounts that 2027 doesn't have.")
  })
}

test "a comparison that needs a look is written, with warnings" with scenarios {
  with_example(() => {
    write_file("2026.csv", export_of(["01-1,Wages,5", "01-2,Total station,9", ",Total,15"]))
    write_file("changes.csv", changes_of(["2027,1,2", "2026,01,03"]))
    warnings = [
      "2026 export, row 4: the subtotal is 15.00, but its detail lines come to 14.00",
      "2026 export, row 3: \"Total station\" was taken for spending; write detail or subtotal in a Kind column to settle it",
      "changes, row 2: 1 moved no account in 2027",
    ]
    result = run_command(usual)
    expect result.exit_code == 1
    expect result.stderr == warnings.map(warning => "restate: warning: {warning}\n").join("")
    expect warnings.all(warning => shows(result, "- {warning}"))
    expect shows(result, "2026 2 0 of 1")
    expect shows(
      result,
      "The changes for 2026 don't fall between these exports, and weren't applied.",
    )
  })
}

test "the spreadsheet has a row for each account, and runs no formula" with scenarios {
  with_example(() => {
    write_file("2026.csv", export_of(["A1.5,=1+1,1000", ",Total,1000"]))
    write_file("2027.csv", export_of(["A2,Police,", "A2.5,\"Pay, day\",1003.50"]))
    write_file("changes.csv", changes_of(["2027,A1,A2"]))
    result = run_command("{usual} --csv")
    expect result.exit_code == 0
    expect result.stdout.split_text("\r\n").list() == [
      "\u{feff}Year,Current year,Group,Group name,Account,Description,Reported,Restated,Current,Difference,Reclassified,Real change,Remark",
      `"2026","2027","A1","","A1.5","'=1+1","1000.00","0.00","0.00","-1000.00","-1000.00","0.00",""`,
      "2026,2027,A2,Police,A2.5,\"Pay, day\",0.00,1000.00,1003.50,1003.50,1000.00,3.50,",
      "",
    ]
  })
}

test "bad input is refused by its file and row" with scenarios {
  with_example(() => {
    expect run_command("{usual} 2020.csv") == refused("\"2020.csv\": no such file or folder")
    expect run_command("{usual} 2026.csv")
      == refused("2026.csv: there's already an export for 2026")
    expect run_command("{usual} old.csv")
      == refused("old.csv: the name needs one four-digit year, as in fy2026.csv")
    expect run_command("{usual} --amount Actual")
      == refused("2026.csv: no row has the column titles Account, Description and Actual")
    expect run_command("--changes changes.csv 2027.csv").exit_code == 2
    expect run_command("{usual} --level 0").exit_code == 2

    write_file("changes.csv", changes_of(["2027,01-4299,02-1", "2027,01-*-430,03-1-1"]))
    expect run_command(usual) == refused(
      "changes.csv, row 3: this and row 2 are equally specific for 01-4299-430; add a row for that account"
    )
  })
}

test "a reader that goes away ends the tool with 141" with scenarios {
  with_example(() => {
    process = start_command(usual)
    process.close_output()
    expect process.wait_for_exit(1m) == 141
  })
}

test "the year comes from the file's own name" {
  expect year_in(each("2026.csv", "hearing-2027/fy2026.csv", "FY2026-27 v2.csv")) == 2026
  expect year_in(each("2026/budget.csv", "2025-2026.csv", "20260701.csv", "0026.csv")) is none
}
