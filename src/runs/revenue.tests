// Whole runs with --revenue.
import csv
import server/scenarios { CommandResult, run_command, write_file }
import ../main { with_empty_disk, with_example }
import ../outputs
import ./commands { refused, run_on, section, shows, usual, write_changes, write_export }

// Revenue is under the codes whose second segment begins with 3.
const apart = "--revenue *-3*"

const fees_and_wages: Str = "01-3401-101,Detail fees,300\n01-4210-110,Wages,1000"

test "the spreadsheet keeps its order, and gives each account's side" with scenarios {
  with_empty_disk(() => {
    rows = "09-4000-1,Rent,5\n{fees_and_wages}"
    result = run_on([rows], [rows], options: "{apart} --csv --revenue 09")
    expect result.exit_code == 0
    expect csv.rows(result.stdout, ',').map(row => "{row[4]} {row[12..].join(",")}") == [
      "Account Remark,Side",
      "'01-3401-101 ,revenue",
      "'01-4210-110 ,spending",
      "'09-4000-1 ,revenue",
    ]
  })
}

test "a bad pattern for revenue is refused and quoted" with scenarios {
  with_example(() => {
    pattern = each("01-3*1", "-*", "")
    expect run_command("{usual} --revenue {pattern},09")
      == refused("--revenue: \"{pattern}\" isn't a pattern, such as 09 or *-3*")
  })
}

test "a row that would move part of an account to the other side is refused" with scenarios {
  with_empty_disk(() => {
    expect run_on(
      [fees_and_wages],
      ["01-3401-101,Detail fees,280", "01-4210-110,Wages,1100"],
      ["2027,01-3401-101,01-3401-101,90", "2027,01-3401-101,01-4210-110,10"],
      apart,
    ) == refused("changes.csv, row 3: this moves 01-3401-101 from revenue to spending")
  })
}

test "a move to the other side is refused for an account of zero, and if it's undone"
    with scenarios {
  with_empty_disk(() => {
    write_export(2025, [fees_and_wages, "01-4299-110,Wages,{each("", "0", "5")}"])
    expect run_on(
      [fees_and_wages],
      [fees_and_wages],
      ["2027,01-3299,01-4299", "2026,01-4299,01-3299"],
      "{apart} 2025.csv",
    ) == refused("changes.csv, row 3: this moves 01-4299-110 from spending to revenue")
  })
}

test "a row between the sides that moves nothing only gets a warning" with scenarios {
  with_empty_disk(() => {
    result = run_on(
      [fees_and_wages],
      [fees_and_wages],
      ["2027,01-3401,01-4210", "2027,01-3401-101,01-3401-102"],
      apart,
    )
    expect result.exit_code == 1
    expect result.stderr == "restate: warning: changes, row 2: 01-3401 moved no account in 2027\n"
  })
}

const figure_titles = "2026 reported 2026 restated 2027 Difference Reclassified Real change Real %"

test "each side has its own summary and accounts, with the net between them" with scenarios {
  with_empty_disk(() => {
    result = run_on(
      [fees_and_wages, "01-3401-102,Permits,20", "01-4299-110,Wages,7", "01-4583-610,Parade,3"],
      ["01-3401-101,Detail fees,1500", "01-4210-110,Wages,1100"],
      ["2027,01-4299,01-4210"],
      apart,
    )
    expect outputs.sections_of(result.stdout)
        .map(each => Text(each.title.trim_prefix("2026 to 2027: ")))
      == [
        "revenue summary",
        "spending summary",
        "net",
        "revenue accounts",
        "spending accounts",
        "money that was reclassified",
        "Checks",
      ]
    expect section(result, "revenue summary")[1..] == [
      "01-3401 320.00 320.00 1,500.00 +1,180.00 0.00 +1,180.00 +368.8%",
      "Total 320.00 320.00 1,500.00 +1,180.00 0.00 +1,180.00 +368.8%",
      "The real change includes -20.00 from 1 account that 2027 doesn't have.",
    ]
    expect section(result, "spending summary").last()
      == "The real change includes -3.00 from 1 account that 2027 doesn't have."
    expect section(result, ": net") == [
      "Side {figure_titles}",
      "Revenue 320.00 320.00 1,500.00 +1,180.00 0.00 +1,180.00 +368.8%",
      "Spending 1,010.00 1,010.00 1,100.00 +90.00 0.00 +90.00 +8.9%",
      "Net -690.00 -690.00 400.00 +1,090.00 0.00 +1,090.00",
    ]
  })
}

test "a side with no accounts still has its total, and the net never has a percentage"
    with scenarios {
  with_empty_disk(() => {
    result = run_on(["01-3401-101,Fees,300"], ["01-3401-101,Fees,330"], options: apart)
    expect section(result, each("spending summary", "spending accounts"))
      == ["Code Name {figure_titles}", "Total 0.00 0.00 0.00 0.00 0.00 0.00"]
    expect section(result, ": net")[3] == "Net 300.00 300.00 330.00 +30.00 0.00 +30.00"
  })
}

test "a department on both sides is in both summaries, and has each side's name" with scenarios {
  with_empty_disk(() => {
    rows = ",Police fees,\n01-4210-310,Fines,30\n,Police,\n01-4210-110,Wages,90"
    result = run_on([rows], [rows], options: "{apart} --revenue *-*-3*")
    expect section(result, "revenue summary")[1]
      == "01-4210 Police fees 30.00 30.00 30.00 0.00 0.00 0.00 0.0%"
    expect section(result, "spending summary")[1]
      == "01-4210 Police 90.00 90.00 90.00 0.00 0.00 0.00 0.0%"
    sheet = run_on([rows], [rows], options: "{apart} --revenue *-*-3* --csv").stdout
    expect csv.rows(sheet, ',').map(row => row[3]) == ["Group name", "Police", "Police fees"]
  })
}

test "each side has its heading's name, unless a line has the group's code" with scenarios {
  with_empty_disk(() => {
    result = run_on(
      [
        ",Police fees,", "01-4210-310,Fines,30", ",Library fees,", "01-4550-310,Fines,8",
        ",Police,", "01-4210-110,Wages,900", "01-4550,Library,", "01-4550-110,Wages,400",
      ],
      [
        ",Police fees,", "01-4210-310,Fines,32", ",Library fees,", "01-4550-310,Fines,10",
        ",Police,", "01-4210-110,Wages,902", "01-4550,Library,", "01-4550-110,Wages,402",
      ],
      options: "--csv --revenue *-*-3*",
    )
    expect result.exit_code == 0 and result.stderr == ""
    expect result.stdout.split_text("\r\n").list()[1..] == [
      `"2026","2027","'01-4210","Police","'01-4210-110","Wages","900.00","900.00","902.00","2.00","0.00","2.00","","spending"`,
      `"2026","2027","'01-4210","Police fees","'01-4210-310","Fines","30.00","30.00","32.00","2.00","0.00","2.00","","revenue"`,
      `"2026","2027","'01-4550","Library","'01-4550-110","Wages","400.00","400.00","402.00","2.00","0.00","2.00","","spending"`,
      `"2026","2027","'01-4550","Library","'01-4550-310","Fines","8.00","8.00","10.00","2.00","0.00","2.00","","revenue"`,
      "",
    ]
  })
}

test "departments that earn and spend are reported on each side" with scenarios {
  with_empty_disk(() => {
    result = run_on(
      [
        ",Revenues,",
        ",Police,",
        "01-4210-310,Detail fees,-300",
        ",Library,",
        "01-4550-320,Fines,-50",
        ",Total Revenues,-350",
        ",Expenditures,",
        ",Police,",
        "01-4210-110,Wages,1000",
        ",Library,",
        "01-4550-110,Wages,400",
        ",Total Expenditures,1400",
        ",Net cost,1050",
      ],
      [
        ",Revenues,",
        ",Police,",
        "01-4210-310,Detail fees,330",
        ",Parks,",
        "01-4520-330,Pool passes,90",
        ",Total Revenues,420",
        ",Expenditures,",
        ",Police,",
        "01-4210-110,Wages,1100",
        ",Library,",
        "01-4550-110,Wages,410",
        ",Total Expenditures,1510",
        ",Excess of revenues over expenditures,-1000",
      ],
      options: "--revenue *-*-3*",
    )
    expect result.exit_code == 1
    expect result.stderr
      == "restate: warning: 2027 export, row 14: the net is -1,000.00, but revenue less spending comes to -1,090.00\n"
    expect result.stdout
      == """
        Warnings
        ========
        - 2027 export, row 14: the net is -1,000.00, but revenue less spending comes to -1,090.00

        2026 to 2027: revenue summary
        =============================
        Code     Name     2026 reported  2026 restated    2027  Difference  Reclassified  Real change   Real %
        01-4210  Police          300.00         300.00  330.00      +30.00          0.00       +30.00   +10.0%
        01-4520  Parks             0.00           0.00   90.00      +90.00          0.00       +90.00
        01-4550  Library          50.00          50.00    0.00      -50.00          0.00       -50.00  -100.0%
        Total                    350.00         350.00  420.00      +70.00          0.00       +70.00   +20.0%

        The real change includes -50.00 from 1 account that 2027 doesn't have.

        2026 to 2027: spending summary
        ==============================
        Code     Name     2026 reported  2026 restated      2027  Difference  Reclassified  Real change  Real %
        01-4210  Police        1,000.00       1,000.00  1,100.00     +100.00          0.00      +100.00  +10.0%
        01-4550  Library         400.00         400.00    410.00      +10.00          0.00       +10.00   +2.5%
        Total                  1,400.00       1,400.00  1,510.00     +110.00          0.00      +110.00   +7.9%

        2026 to 2027: net
        =================
        Side      2026 reported  2026 restated       2027  Difference  Reclassified  Real change  Real %
        Revenue          350.00         350.00     420.00      +70.00          0.00       +70.00  +20.0%
        Spending       1,400.00       1,400.00   1,510.00     +110.00          0.00      +110.00   +7.9%
        Net           -1,050.00      -1,050.00  -1,090.00      -40.00          0.00       -40.00

        2026 to 2027: revenue accounts
        ==============================
        Code         Name         2026 reported  2026 restated    2027  Difference  Reclassified  Real change   Real %
        01-4210-310  Detail fees         300.00         300.00  330.00      +30.00          0.00       +30.00   +10.0%
        01-4520-330  Pool passes           0.00           0.00   90.00      +90.00          0.00       +90.00           new
        01-4550-320  Fines                50.00          50.00    0.00      -50.00          0.00       -50.00  -100.0%  not in 2027
        Total                            350.00         350.00  420.00      +70.00          0.00       +70.00   +20.0%

        2026 to 2027: spending accounts
        ===============================
        Code         Name   2026 reported  2026 restated      2027  Difference  Reclassified  Real change  Real %
        01-4210-110  Wages       1,000.00       1,000.00  1,100.00     +100.00          0.00      +100.00  +10.0%
        01-4550-110  Wages         400.00         400.00    410.00      +10.00          0.00       +10.00   +2.5%
        Total                    1,400.00       1,400.00  1,510.00     +110.00          0.00      +110.00   +7.9%

        2026 to 2027: money that was reclassified
        =========================================
        None.

        Checks
        ======
        Year  Detail lines  Subtotals that add up
        2026             4                 3 of 3
        2027             4                 2 of 3

        The 2026 export writes revenue as negative, so its signs were reversed.
        """
        + "\n"
  })
}

test "a missing side and a pattern that matches no detail are warned of last" with scenarios {
  with_empty_disk(() => {
    write_export(2025, ["01-4210-110,Wages,900"])
    result = run_on(
      ["07-1,Parks,", "01-4210-110,Wages,1000", "08-3000-1,Rent,"],
      ["01-3401-101,Fees,300", ",Total,1"],
      ["2027,05,06", "2027,08-3000,09-3000"],
      "{apart} --revenue 07,08,a.b*,09,01-3401 2025.csv",
    )
    expect result.exit_code == 1
    expect section(result, "Warnings") == [
      "- 2027 export, row 3: the subtotal is 1.00, but its detail lines come to 300.00",
      "- changes, row 2: 05 moved no account in 2027",
      "- 2025 export: there's no revenue",
      "- 2027 export: there's no spending",
      "- --revenue 07 matches no account",
      "- --revenue a.b* matches no account",
      "- --revenue 09 matches no account",
    ]
  })
}

test "a year with no revenue is reported, with warnings" with scenarios {
  with_empty_disk(() => {
    result = run_on(
      [",Police,", "01-4210-110,Wages,1000"],
      [",Taxes,", "01-3110-101,Property tax,1200", ",Police,", "01-4210-110,Wages,1100"],
      options: "--revenue *-3*,09",
    )
    expect result.exit_code == 1
    expect result.stderr
      == "restate: warning: 2026 export: there's no revenue\n"
        + "restate: warning: --revenue 09 matches no account\n"
    expect result.stdout
      == """
        Warnings
        ========
        - 2026 export: there's no revenue
        - --revenue 09 matches no account

        2026 to 2027: revenue summary
        =============================
        Code     Name   2026 reported  2026 restated      2027  Difference  Reclassified  Real change  Real %
        01-3110  Taxes           0.00           0.00  1,200.00   +1,200.00          0.00    +1,200.00
        Total                    0.00           0.00  1,200.00   +1,200.00          0.00    +1,200.00

        2026 to 2027: spending summary
        ==============================
        Code     Name    2026 reported  2026 restated      2027  Difference  Reclassified  Real change  Real %
        01-4210  Police       1,000.00       1,000.00  1,100.00     +100.00          0.00      +100.00  +10.0%
        Total                 1,000.00       1,000.00  1,100.00     +100.00          0.00      +100.00  +10.0%

        2026 to 2027: net
        =================
        Side      2026 reported  2026 restated      2027  Difference  Reclassified  Real change  Real %
        Revenue            0.00           0.00  1,200.00   +1,200.00          0.00    +1,200.00
        Spending       1,000.00       1,000.00  1,100.00     +100.00          0.00      +100.00  +10.0%
        Net           -1,000.00      -1,000.00    100.00   +1,100.00          0.00    +1,100.00

        2026 to 2027: revenue accounts
        ==============================
        Code         Name          2026 reported  2026 restated      2027  Difference  Reclassified  Real change  Real %
        01-3110-101  Property tax           0.00           0.00  1,200.00   +1,200.00          0.00    +1,200.00          new
        Total                               0.00           0.00  1,200.00   +1,200.00          0.00    +1,200.00

        2026 to 2027: spending accounts
        ===============================
        Code         Name   2026 reported  2026 restated      2027  Difference  Reclassified  Real change  Real %
        01-4210-110  Wages       1,000.00       1,000.00  1,100.00     +100.00          0.00      +100.00  +10.0%
        Total                    1,000.00       1,000.00  1,100.00     +100.00          0.00      +100.00  +10.0%

        2026 to 2027: money that was reclassified
        =========================================
        None.

        Checks
        ======
        Year  Detail lines  Subtotals that add up
        2026             1                 0 of 0
        2027             2                 0 of 0
        """
        + "\n"
  })
}

fn reversal(year: Int) -> Text {
  "The {year} export writes revenue as negative, so its signs were reversed."
}

test "the clerk is told last of each export that was reversed, with no warning" with scenarios {
  with_empty_disk(() => {
    credits = "01-3401-101,Detail fees,(300)\n01-4210-110,Wages,1000"
    table_rows = "2026,09,08\n2027,01-3401-101,01-3401-102"
    result = run_on([credits], [credits], [table_rows], apart)
    notes: List<Text> = [
      "The changes for 2026 don't fall between these exports, and weren't applied.",
      reversal(2026),
      reversal(2027),
    ]
    expect result.exit_code == 0 and result.stderr == ""
    expect section(result, "Checks")[3..] == notes
    expect shows(result, "2027 01-3401-101 01-3401-102 300.00 3")

    sheet = run_on([credits], [credits], [table_rows], "{apart} --csv")
    expect sheet.exit_code == 0
    expect sheet.stderr == notes.map(note => "restate: {note}\n").join("")
  })
}

test "credits are reversed before an account is divided" with scenarios {
  with_empty_disk(() => {
    result = run_on(
      [
        ",Licenses,",
        "01-3220-101,Permits,(1000.01)",
        "01-3220-109,Refunds,40",
        ",Total Licenses,(960.01)",
        ",Police,",
        "01-4210-110,Wages,900",
        ",Grand total,-60.01",
        ",Net,-60.01",
      ],
      [
        ",Licenses,",
        "01-3220-101,Permits,520",
        "01-3220-102,Dog licenses,510",
        "01-3220-109,Refunds,-30",
        ",Police,",
        "01-4210-110,Wages,1000",
        ",Surplus/(Deficit),0",
      ],
      ["2027,01-3220-101,01-3220-101,50", "2027,01-3220-101,01-3220-102,50"],
      "--csv --revenue 01-3*",
    )
    expect result.exit_code == 0
    expect result.stderr == "restate: {reversal(2026)}\n"
    expect result.stdout.split_text("\r\n").list()[1..] == [
      `"2026","2027","'01-3220","Licenses","'01-3220-101","Permits","1000.01","500.01","520.00","-480.01","-500.00","19.99","","revenue"`,
      `"2026","2027","'01-3220","Licenses","'01-3220-102","Dog licenses","0.00","500.00","510.00","510.00","500.00","10.00","","revenue"`,
      `"2026","2027","'01-3220","Licenses","'01-3220-109","Refunds","-40.00","-40.00","-30.00","10.00","0.00","10.00","","revenue"`,
      `"2026","2027","'01-4210","Police","'01-4210-110","Wages","900.00","900.00","1000.00","100.00","0.00","100.00","","spending"`,
      "",
    ]
  })
}

test "the net of the largest amounts can be compared" with scenarios {
  with_empty_disk(() => {
    most = "10,000,000,000,000,000.00"
    result = run_on(["1-4,Wages,\"{most}\""], ["1-3,Taxes,\"{most}\""], options: apart)
    expect section(result, ": net")[3]
      == "Net -{most} -{most} {most} +20,000,000,000,000,000.00 0.00 +20,000,000,000,000,000.00"
  })
}

test "a wrong net gets a warning among the wrong subtotals, and is counted with them"
    with scenarios {
  with_empty_disk(() => {
    result = run_on(
      [fees_and_wages, ",Net,700"],
      [fees_and_wages, ",Deficit,500", ",Grand total,1"],
      options: apart,
    )
    expect result.exit_code == 1
    expect section(result, "Warnings") == [
      "- 2027 export, row 4: the net is 500.00, but revenue less spending comes to -700.00",
      "- 2027 export, row 5: the subtotal is 1.00, but its detail lines come to 1,300.00",
    ]
    expect section(result, "Checks")[1..] == ["2026 2 1 of 1", "2027 2 0 of 2"]
  })
}

test "each fund may have a net, and one for them all may come first" with scenarios {
  with_empty_disk(() => {
    write_changes(["2026,01-R10,01-3110", "2026,02-R20,02-3402", "2027,01-4299,01-4210"])
    write_export(2025, [
      ",Taxes,",
      "01-R10-101,Property tax,1000",
      ",Dispatch,",
      "01-4299-110,Wages,930",
      ",Net General Fund,70",
      ",Water charges,",
      "02-R20-101,Meters,200",
      ",Water works,",
      "02-4332-110,Wages,245",
      ",Deficit of Water Fund,45",
      ",Net of all funds,25",
    ])
    write_export(2027, [
      ",Net of all funds,117",
      ",Taxes,",
      "01-3110-101,Property tax,1100",
      ",Surplus property,",
      "01-3501-101,Vehicles,12",
      "01-3501-102,Land,35",
      ",Total Surplus property,47",
      ",Police,",
      "01-4210-110,Wages,990",
      ",Water charges,",
      "02-3402-101,Meters,220",
      ",Water works,",
      "02-4332-110,Wages,260",
    ])
    result = run_command("--csv --revenue *-3*,*.r* --changes changes.csv 2025.csv 2027.csv")
    expect result.exit_code == 0
    expect result.stderr == ""
    expect result.stdout.split_text("\r\n").list()[1..] == [
      `"2025","2027","'01-3110","Taxes","'01-3110-101","Property tax","0.00","1000.00","1100.00","1100.00","1000.00","100.00","","revenue"`,
      `"2025","2027","'01-3501","Surplus property","'01-3501-101","Vehicles","0.00","0.00","12.00","12.00","0.00","12.00","new","revenue"`,
      `"2025","2027","'01-3501","Surplus property","'01-3501-102","Land","0.00","0.00","35.00","35.00","0.00","35.00","new","revenue"`,
      `"2025","2027","'01-4210","Police","'01-4210-110","Wages","0.00","930.00","990.00","990.00","930.00","60.00","","spending"`,
      `"2025","2027","'01-4299","Dispatch","'01-4299-110","Wages","930.00","0.00","0.00","-930.00","-930.00","0.00","","spending"`,
      `"2025","2027","01-R10","Taxes","01-R10-101","Property tax","1000.00","0.00","0.00","-1000.00","-1000.00","0.00","","revenue"`,
      `"2025","2027","'02-3402","Water charges","'02-3402-101","Meters","0.00","200.00","220.00","220.00","200.00","20.00","","revenue"`,
      `"2025","2027","'02-4332","Water works","'02-4332-110","Wages","245.00","245.00","260.00","15.00","0.00","15.00","","spending"`,
      `"2025","2027","02-R20","Water charges","02-R20-101","Meters","200.00","0.00","0.00","-200.00","-200.00","0.00","","revenue"`,
      "",
    ]
  })
}

const with_revenue: [(Str, [u8])] = embed "../../example/revenue/"
const revenue_report: Str = embed "../../example/revenue/report.txt"

test "the example with revenue has its net, which is refused without the option" with scenarios {
  with_empty_disk(() => {
    for (name, bytes) in with_revenue { write_file("./{name}", bytes) }
    expect run_command("{usual} --revenue *-3*")
      == CommandResult { exit_code: 0, stdout: revenue_report }
    expect run_command(usual) == refused(
      "2026.csv, row 16: this amount has no account code, and isn't the total of the lines above it"
    )
  })
}
