// These tests run the real main on a simulated machine, on the example and the command line. The
// runs on other subjects are in runs/.
import server/scenarios { CommandResult, run_command, start_command, write_file }
import ./runs/commands { refused, shows, usual, write_changes, write_export }

const earliest: Str = embed "../example/2025.csv"
const earlier: Str = embed "../example/2026.csv"
const current: Str = embed "../example/2027.csv"
const table_of_changes: Str = embed "../example/changes.csv"
const example_report: Str = embed "../example/report.txt"

pub fn with_empty_disk(scene: fn()) { scenarios.run(main, autostart: false, scene: scene) }

// The disk has the example's files for the usual command.
pub fn with_example(scene: fn()) {
  scenarios.run(
    main,
    autostart: false,
    files: [("2026.csv", earlier), ("2027.csv", current), ("changes.csv", table_of_changes)],
    scene,
  )
}

test "the police only seem to double" with scenarios {
  with_example(() => {
    result = run_command(usual)
    expect result.exit_code == 0 and result.stderr == ""
    expect shows(
      result,
      "01-4210 Police 236,000.00 475,800.00 487,000.00 +251,000.00 +239,800.00 +11,200.00 +2.4%",
    )
    expect run_command("2027.csv 2026.csv --changes changes.csv") == result
    expect shows(
      run_command("{usual} --level 1"),
      "01 659,500.00 659,500.00 680,000.00 +20,500.00 0.00 +20,500.00 +3.1%",
    )
  })
}

// The drawn towns' reports are read without their padding, so this is what checks the layout.
test "the example's report has each figure under its title" with scenarios {
  with_example(() => {
    write_file("2025.csv", earliest)
    expect run_command("{usual} 2025.csv") == CommandResult { exit_code: 0, stdout: example_report }
  })
}

const readme: Str = embed "../README.md"
const small_example: [(Str, [u8])] = embed "../example/small/"

fn readme_shows(text: Str) -> Bool {
  readme.contains("\n\n{text.trim().lines().map(line => "    {line}\n").join("")}\n")
}

test "README.md's first run has the files and the summary that it shows" with scenarios {
  with_empty_disk(() => {
    for (name, bytes) in small_example {
      expect readme_shows(bytes.utf8_lossy())
      write_file("example/small/{name}", bytes)
    }

    arguments = "--changes example/small/changes.csv example/small/2026.csv example/small/2027.csv"
    result = run_command(arguments)
    expect result.exit_code == 0 and readme_shows("stet build\ntmp/main {arguments}")
    expect readme_shows(result.stdout.cut_text("\n\n").0)
  })
}

test "another column can be compared in place of Amount" with scenarios {
  with_empty_disk(() => {
    write_file("2026.csv", "Account,Description,Amount,Spent\n1-1,Wages,5,4")
    write_file("2027.csv", "Account,Description,Spent,Amount\n1-1,Wages,6,9")
    write_changes([])
    expect shows(
      run_command("{usual} --amount Spent"),
      "Total 4.00 4.00 6.00 +2.00 0.00 +2.00 +50.0%",
    )
  })
}

test "the years' exports may differ in their separators, columns and ways to write amounts"
    with scenarios {
  with_empty_disk(() => {
    write_file(
      "2026.csv",
      """
        Town of Alder;;;
        Account Number;Name;Amount;Actual
        ;Police;;
        01.4210.110;Wages;1300;$1,200.50
        01.4210.690;Refunds;0;(75.00)
        01.4210.740;Cruiser;900;-
        ;Total Police;2200;1,125.50
        """,
    )
    write_file(
      "2027.csv",
      """
        Account,Description,Actual,Amount
        ,Police,,
        01-4210-110,Wages,1250,1400
        01-4210-690,Refunds,20-,0
        01-4210-740,Cruiser,880,0
        """,
    )
    write_file("changes.csv", "Year,From,To\n")
    result = run_command("{usual} --csv --amount Actual")
    expect result.exit_code == 0 and result.stderr == ""
    expect result.stdout.split_text("\r\n").list()[1..] == [
      `"2026","2027","'01-4210","Police","'01-4210-110","Wages","1200.50","1200.50","1250.00","49.50","0.00","49.50",""`,
      `"2026","2027","'01-4210","Police","'01-4210-690","Refunds","-75.00","-75.00","-20.00","55.00","0.00","55.00",""`,
      `"2026","2027","'01-4210","Police","'01-4210-740","Cruiser","0.00","0.00","880.00","880.00","0.00","880.00","new"`,
      "",
    ]
  })
}

test "a second table of changes is refused, and isn't dropped" with scenarios {
  with_empty_disk(() => {
    write_export(2026, ["01-4150-340,Computers,40", "01-4299-110,Wages,100"])
    write_export(2027, ["01-4155-340,Computers,40", "01-4210-110,Wages,100"])
    write_file("a.csv", "Year,From,To\n2027,01-4299,01-4210\n")
    write_file("b.csv", "Year,From,To\n2027,01-4150,01-4155\n")
    result = run_command("--changes a.csv --changes b.csv 2026.csv 2027.csv")
    expect result.exit_code == 2 and result.stdout == ""
    expect result.stderr.contains("--changes was given twice")
  })
}

test "an option that has one value is refused the second time, however it's written"
    with scenarios {
  with_example(() => {
    (option, value) = each(("--changes", "changes.csv"), ("--amount", "Amount"), ("--level", "1"))
    again = "{option}{each(" ", "=")}{value}"
    result = run_command("{usual} --amount Amount --level 2 {again}")
    expect result.exit_code == 2 and result.stdout == ""
    expect result.stderr.contains("{option} was given twice")
  })
}

test "a flag may be repeated, and so may --revenue, which adds patterns" with scenarios {
  with_empty_disk(() => {
    for year in 2026..=2027 {
      write_export(year, ["1-1,Taxes,9", "2-1,Fees,2", "3-1,Wages,5"])
    }

    write_changes([])
    flag = each("--csv", "--fold-old")
    once = run_command("{usual} {flag} --revenue 1,2")
    expect once.exit_code == 0
    expect run_command("{usual} {flag} {flag} --revenue 1 --revenue 2") == once
  })
}

test "the year comes from the file's own name" {
  expect year_in(each("2026.csv", "hearing-2027/fy2026.csv", "FY2026-27 v2.csv")) == 2026
  expect year_in(each("2026/budget.csv", "2025-2026.csv", "20260701.csv", "0026.csv")) is none
}

test "bad input is refused by its file and row" with scenarios {
  with_example(() => {
    expect run_command("{usual} 2020.csv") == refused("\"2020.csv\": no such file or folder")
    expect run_command("{usual} 2026.csv")
      == refused("2026.csv: there's already an export for 2026")
    expect run_command("{usual} old.csv")
      == refused("old.csv: the name needs one four-digit year, as in fy2026.csv")
    expect run_command("{usual} --amount Actual")
      == refused("2026.csv: no row has the column titles Account, Description and Actual")
    expect run_command("--changes changes.csv 2027.csv").exit_code == 2
    expect run_command("{usual} --level 0").exit_code == 2

    write_changes(["2027,01-4299,02-1", "2027,01-*-430,03-1-1"])
    expect run_command(usual) == refused(
      "changes.csv, row 3: this and row 2 are equally specific for 01-4299-430; add a row for that account"
    )
  })
}

test "a reader that goes away ends the tool with 141" with scenarios {
  with_example(() => {
    process = start_command(usual)
    process.close_output()
    expect process.wait_for_exit(1m) == 141
  })
}
