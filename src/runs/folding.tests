// Whole runs with --fold-old.
import server/scenarios { CommandResult, run_command }
import ../main { with_empty_disk, with_example }
import ./commands { run_on, section, usual, write_changes, write_export }

test "old accounts are folded just above the total, and one of zero isn't old" with scenarios {
  with_empty_disk(() => {
    result = run_on(
      ["1-1,Wages,5", "1-2,Fuel,-2", "1-3,Oil,4", "1-4,Tires,0"],
      ["1-3,Oil,0", "2-1,Wages,6", "2-2,Fuel,-2", "2-3,Oil,4", "2-4,Tires,1"],
      ["2027,1,2"],
      "--fold-old",
    )
    expect section(result, "accounts")[1..] == [
      "1-3 Oil 4.00 0.00 0.00 -4.00 -4.00 0.00",
      "2-1 Wages 0.00 5.00 6.00 +6.00 +5.00 +1.00 +20.0%",
      "2-2 Fuel 0.00 -2.00 -2.00 -2.00 -2.00 0.00",
      "2-3 Oil 0.00 4.00 4.00 +4.00 +4.00 0.00 0.0%",
      "2-4 Tires 0.00 0.00 1.00 +1.00 0.00 +1.00 new",
      "Old 3 accounts 3.00 0.00 0.00 -3.00 -3.00 0.00",
      "Total 7.00 7.00 9.00 +2.00 0.00 +2.00 +28.6%",
    ]
  })
}

test "an account with no mapping isn't folded, even if it's zero" with scenarios {
  with_empty_disk(() => {
    result = run_on(
      ["1-1,Wages,5", "3-1,Parade,4", "3-2,Band,0"],
      ["2-1,Wages,5"],
      ["2027,1,2"],
      "--fold-old",
    )
    expect section(result, "accounts")[1..] == [
      "2-1 Wages 0.00 5.00 5.00 +5.00 +5.00 0.00 0.0%",
      "3-1 Parade 4.00 4.00 0.00 -4.00 0.00 -4.00 -100.0% not in 2027",
      "3-2 Band 0.00 0.00 0.00 0.00 0.00 0.00",
      "Old 1 account 5.00 0.00 0.00 -5.00 -5.00 0.00",
      "Total 9.00 9.00 5.00 -4.00 0.00 -4.00 -44.4%",
    ]
  })
}

test "money that a mapping leaves under an old code isn't folded" with scenarios {
  with_empty_disk(() => {
    result = run_on(
      ["1-1,Wages,5", "1-2,Fuel,10"],
      ["2-2,Fuel,4"],
      ["2027,1-1,9-1", "2027,1-2,1-2,60", "2027,1-2,2-2,40"],
      "--fold-old",
    )
    expect section(result, "accounts")[1..] == [
      "1-2 Fuel 10.00 6.00 0.00 -10.00 -4.00 -6.00 -100.0% not in 2027",
      "2-2 Fuel 0.00 4.00 4.00 +4.00 +4.00 0.00 0.0%",
      "9-1 0.00 5.00 0.00 0.00 +5.00 -5.00 -100.0% not in 2027",
      "Old 1 account 5.00 0.00 0.00 -5.00 -5.00 0.00",
      "Total 15.00 15.00 4.00 -11.00 0.00 -11.00 -73.3%",
    ]
  })
}

test "an old account is folded in a department that stays" with scenarios {
  with_empty_disk(() => {
    result = run_on(
      [
        "01-4210-000,Police,",
        "01-4210-110,Wages,1000",
        "01-4210-210,Health insurance,300.25",
        "01-4210-220,Dental,40",
      ],
      [
        "01-4155-000,Benefits,",
        "01-4155-210,Health insurance,330",
        "01-4155-220,Dental,44",
        "01-4210-000,Police,",
        "01-4210-110,Wages,1100",
        "01-4210-220,Dental,0",
        "01-4210-740,Cruiser,500",
      ],
      ["2027,01-4210-210,01-4155-210", "2027,01-4210-220,01-4155-220"],
      "--fold-old",
    )
    expect result.exit_code == 0 and result.stderr == ""
    expect result.stdout
      == """
        2026 to 2027: summary
        =====================
        Code     Name      2026 reported  2026 restated      2027  Difference  Reclassified  Real change  Real %
        01-4155  Benefits           0.00         340.25    374.00     +374.00       +340.25       +33.75   +9.9%
        01-4210  Police         1,340.25       1,000.00  1,600.00     +259.75       -340.25      +600.00  +60.0%
        Total                   1,340.25       1,340.25  1,974.00     +633.75          0.00      +633.75  +47.3%

        2026 to 2027: accounts
        ======================
        Code         Name              2026 reported  2026 restated      2027  Difference  Reclassified  Real change  Real %
        01-4155-210  Health insurance           0.00         300.25    330.00     +330.00       +300.25       +29.75   +9.9%
        01-4155-220  Dental                     0.00          40.00     44.00      +44.00        +40.00        +4.00  +10.0%
        01-4210-110  Wages                  1,000.00       1,000.00  1,100.00     +100.00          0.00      +100.00  +10.0%
        01-4210-220  Dental                    40.00           0.00      0.00      -40.00        -40.00         0.00
        01-4210-740  Cruiser                    0.00           0.00    500.00     +500.00          0.00      +500.00          new
        Old          1 account                300.25           0.00      0.00     -300.25       -300.25         0.00
        Total                               1,340.25       1,340.25  1,974.00     +633.75          0.00      +633.75  +47.3%

        2026 to 2027: money that was reclassified
        =========================================
        In    From         To           2026 amount  Row of changes
        2027  01-4210-210  01-4155-210       300.25               2
        2027  01-4210-220  01-4155-220        40.00               3

        Checks
        ======
        Year  Detail lines  Subtotals that add up
        2026             3                 0 of 0
        2027             5                 0 of 0
        """
        + "\n"
  })
}

test "an old group keeps its line if money is left in it, and the note says so" with scenarios {
  with_empty_disk(() => {
    result = run_on(
      ["1-1,Wages,5", "3-1,Parade,4", "4-1,Fuel,2"],
      ["2-1,Wages,5", "4-2,Oil,0"],
      ["2027,1,2"],
      "--fold-old",
    )
    expect section(result, "summary")[1..] == [
      "2 0.00 5.00 5.00 +5.00 +5.00 0.00 0.0%",
      "3 4.00 4.00 0.00 -4.00 0.00 -4.00 -100.0%",
      "4 2.00 2.00 0.00 -2.00 0.00 -2.00 -100.0%",
      "Old 1 group 5.00 0.00 0.00 -5.00 -5.00 0.00",
      "Total 11.00 11.00 5.00 -6.00 0.00 -6.00 -54.5%",
      "The real change includes -6.00 from 2 accounts that 2027 doesn't have.",
    ]
  })
}

test "a department that was cut keeps its line in a folded summary" with scenarios {
  with_empty_disk(() => {
    result = run_on(
      [
        "01-4210-000,Police,", "01-4210-110,Wages,1000", "01-4299-000,Dispatch,",
        "01-4299-110,Wages,230", "01-4515-000,Pool,", "01-4515-110,Lifeguards,80",
        "01-4515-620,Chlorine,0", "01-4583-000,Celebrations,", "01-4583-610,Bicentennial,65",
      ],
      [
        "01-4210-000,Police,", "01-4210-110,Wages,1300", "01-4520-000,Recreation,",
        "01-4520-110,Wages,90",
      ],
      ["2027,01-4299,01-4210", "2027,01-4515-110,01-4520-110"],
      "--fold-old",
    )
    expect result.exit_code == 0
    expect result.stderr == ""
    expect result.stdout
      == """
        2026 to 2027: summary
        =====================
        Code     Name          2026 reported  2026 restated      2027  Difference  Reclassified  Real change   Real %
        01-4210  Police             1,000.00       1,230.00  1,300.00     +300.00       +230.00       +70.00    +5.7%
        01-4515  Pool                  80.00           0.00      0.00      -80.00        -80.00         0.00
        01-4520  Recreation             0.00          80.00     90.00      +90.00        +80.00       +10.00   +12.5%
        01-4583  Celebrations          65.00          65.00      0.00      -65.00          0.00       -65.00  -100.0%
        Old      1 group              230.00           0.00      0.00     -230.00       -230.00         0.00
        Total                       1,375.00       1,375.00  1,390.00      +15.00          0.00       +15.00    +1.1%

        The real change includes -65.00 from 1 account that 2027 doesn't have.

        2026 to 2027: accounts
        ======================
        Code         Name          2026 reported  2026 restated      2027  Difference  Reclassified  Real change   Real %
        01-4210-110  Wages              1,000.00       1,230.00  1,300.00     +300.00       +230.00       +70.00    +5.7%
        01-4515-620  Chlorine               0.00           0.00      0.00        0.00          0.00         0.00
        01-4520-110  Wages                  0.00          80.00     90.00      +90.00        +80.00       +10.00   +12.5%
        01-4583-610  Bicentennial          65.00          65.00      0.00      -65.00          0.00       -65.00  -100.0%  not in 2027
        Old          2 accounts           310.00           0.00      0.00     -310.00       -310.00         0.00
        Total                           1,375.00       1,375.00  1,390.00      +15.00          0.00       +15.00    +1.1%

        2026 to 2027: money that was reclassified
        =========================================
        In    From         To           2026 amount  Row of changes
        2027  01-4299-110  01-4210-110       230.00               2
        2027  01-4515-110  01-4520-110        80.00               3

        Checks
        ======
        Year  Detail lines  Subtotals that add up
        2026             5                 0 of 0
        2027             2                 0 of 0
        """
        + "\n"
  })
}

test "a department that was merged away is one line in each table, except in the spreadsheet"
    with scenarios {
  with_empty_disk(() => {
    result = run_on(
      [
        "01-4210-000,Police,",
        "01-4210-110,Wages,520000",
        "01-4299-000,Dispatch,",
        "01-4299-110,Wages,231000",
        "01-4299-430,Radio maintenance,12000",
        "01-4312-000,Highway,",
        "01-4312-110,Wages,300000",
        ",Grand total,1063000",
      ],
      [
        "01-4210-000,Police,",
        "01-4210-110,Wages,782000",
        "01-4210-430,Radios,11000",
        "01-4312-000,Highway,",
        "01-4312-110,Wages,310000",
        ",Grand total,1103000",
      ],
      ["2027,01-4299,01-4210"],
      "--fold-old",
    )
    expect result.exit_code == 0 and result.stderr == ""
    expect result.stdout
      == """
        2026 to 2027: summary
        =====================
        Code     Name     2026 reported  2026 restated          2027   Difference  Reclassified  Real change  Real %
        01-4210  Police      520,000.00     763,000.00    793,000.00  +273,000.00   +243,000.00   +30,000.00   +3.9%
        01-4312  Highway     300,000.00     300,000.00    310,000.00   +10,000.00          0.00   +10,000.00   +3.3%
        Old      1 group     243,000.00           0.00          0.00  -243,000.00   -243,000.00         0.00
        Total              1,063,000.00   1,063,000.00  1,103,000.00   +40,000.00          0.00   +40,000.00   +3.8%

        2026 to 2027: accounts
        ======================
        Code         Name        2026 reported  2026 restated          2027   Difference  Reclassified  Real change  Real %
        01-4210-110  Wages          520,000.00     751,000.00    782,000.00  +262,000.00   +231,000.00   +31,000.00   +4.1%
        01-4210-430  Radios               0.00      12,000.00     11,000.00   +11,000.00    +12,000.00    -1,000.00   -8.3%
        01-4312-110  Wages          300,000.00     300,000.00    310,000.00   +10,000.00          0.00   +10,000.00   +3.3%
        Old          2 accounts     243,000.00           0.00          0.00  -243,000.00   -243,000.00         0.00
        Total                     1,063,000.00   1,063,000.00  1,103,000.00   +40,000.00          0.00   +40,000.00   +3.8%

        2026 to 2027: money that was reclassified
        =========================================
        In    From         To           2026 amount  Row of changes
        2027  01-4299-110  01-4210-110   231,000.00               2
        2027  01-4299-430  01-4210-430    12,000.00               2

        Checks
        ======
        Year  Detail lines  Subtotals that add up
        2026             4                 1 of 1
        2027             3                 1 of 1
        """
        + "\n"

    rows = [
      `Year,Current year,Group,Group name,Account,Description,Reported,Restated,Current,Difference,Reclassified,Real change,Remark`,
      `"2026","2027","'01-4210","Police","'01-4210-110","Wages","520000.00","751000.00","782000.00","262000.00","231000.00","31000.00",""`,
      `"2026","2027","'01-4210","Police","'01-4210-430","Radios","0.00","12000.00","11000.00","11000.00","12000.00","-1000.00",""`,
      `"2026","2027","'01-4299","Dispatch","'01-4299-110","Wages","231000.00","0.00","0.00","-231000.00","-231000.00","0.00",""`,
      `"2026","2027","'01-4299","Dispatch","'01-4299-430","Radio maintenance","12000.00","0.00","0.00","-12000.00","-12000.00","0.00",""`,
      `"2026","2027","'01-4312","Highway","'01-4312-110","Wages","300000.00","300000.00","310000.00","10000.00","0.00","10000.00",""`,
    ]
    expect run_command("--fold-old --csv {usual}")
      == CommandResult { exit_code: 0, stdout: "\u{feff}{rows.join("\r\n")}\r\n" }
  })
}

test "an old fund is folded at level 1, and its warning stays" with scenarios {
  with_empty_disk(() => {
    result = run_on(
      [
        "01,General fund,",
        "01-4312-110,Wages,3000",
        "02,Sewer fund,",
        "02-4326-110,Wages,700",
        "02-4326-410,Power,300",
        "02,Total Sewer fund,1001",
      ],
      [
        "01,General fund,", "01-4312-110,Wages,3100", "01-4326-110,Wages,720",
        "01-4326-410,Power,330",
      ],
      ["2027,02,01"],
      "--fold-old --level 1",
    )
    expect result.exit_code == 1
    expect result.stderr
      == "restate: warning: 2026 export, row 7: the subtotal is 1,001.00, but its detail lines come to 1,000.00\n"
    expect result.stdout
      == """
        Warnings
        ========
        - 2026 export, row 7: the subtotal is 1,001.00, but its detail lines come to 1,000.00

        2026 to 2027: summary
        =====================
        Code   Name          2026 reported  2026 restated      2027  Difference  Reclassified  Real change  Real %
        01     General fund       3,000.00       4,000.00  4,150.00   +1,150.00     +1,000.00      +150.00   +3.8%
        Old    1 group            1,000.00           0.00      0.00   -1,000.00     -1,000.00         0.00
        Total                     4,000.00       4,000.00  4,150.00     +150.00          0.00      +150.00   +3.8%

        2026 to 2027: accounts
        ======================
        Code         Name        2026 reported  2026 restated      2027  Difference  Reclassified  Real change  Real %
        01-4312-110  Wages            3,000.00       3,000.00  3,100.00     +100.00          0.00      +100.00   +3.3%
        01-4326-110  Wages                0.00         700.00    720.00     +720.00       +700.00       +20.00   +2.9%
        01-4326-410  Power                0.00         300.00    330.00     +330.00       +300.00       +30.00  +10.0%
        Old          2 accounts       1,000.00           0.00      0.00   -1,000.00     -1,000.00         0.00
        Total                         4,000.00       4,000.00  4,150.00     +150.00          0.00      +150.00   +3.8%

        2026 to 2027: money that was reclassified
        =========================================
        In    From         To           2026 amount  Row of changes
        2027  02-4326-110  01-4326-110       700.00               2
        2027  02-4326-410  01-4326-410       300.00               2

        Checks
        ======
        Year  Detail lines  Subtotals that add up
        2026             3                 0 of 1
        2027             3                 0 of 0
        """
        + "\n"
  })
}

test "each earlier year is folded on its own" with scenarios {
  with_empty_disk(() => {
    write_export(2025, [
      "01-100-000,Clerk,", "01-100-110,Wages,900", "01-100-340,Computers,100.01",
      "01-200-000,Library,", "01-200-110,Wages,400", "01-200-690,Refunds,-25",
    ])
    write_export(2026, [
      "01-4140-000,Clerk,", "01-4140-110,Wages,950", "01-4140-340,Computers,200",
      "01-4550-000,Library,", "01-4550-110,Wages,420", "01-4550-690,Refunds,-20",
    ])
    write_export(2027, [
      "01-4140-000,Clerk,", "01-4140-110,Wages,1000", "01-4150-000,Finance,",
      "01-4150-340,Computers,150", "01-4550-000,Library,", "01-4550-110,Wages,440",
      "01-4550-340,Computers,90", "01-4550-690,Refunds,-10",
    ])
    write_changes([
      "2026,01-100,01-4140,", "2026,01-200,01-4550,", "2027,01-4140-340,01-4150-340,60",
      "2027,01-4140-340,01-4550-340,40",
    ])
    result = run_command("--fold-old --changes changes.csv 2025.csv 2026.csv 2027.csv")
    expect result.exit_code == 0 and result.stderr == ""
    expect result.stdout
      == """
        2026 to 2027: summary
        =====================
        Code     Name     2026 reported  2026 restated      2027  Difference  Reclassified  Real change  Real %
        01-4140  Clerk         1,150.00         950.00  1,000.00     -150.00       -200.00       +50.00   +5.3%
        01-4150  Finance           0.00         120.00    150.00     +150.00       +120.00       +30.00  +25.0%
        01-4550  Library         400.00         480.00    520.00     +120.00        +80.00       +40.00   +8.3%
        Total                  1,550.00       1,550.00  1,670.00     +120.00          0.00      +120.00   +7.7%

        2026 to 2027: accounts
        ======================
        Code         Name       2026 reported  2026 restated      2027  Difference  Reclassified  Real change  Real %
        01-4140-110  Wages             950.00         950.00  1,000.00      +50.00          0.00       +50.00   +5.3%
        01-4150-340  Computers           0.00         120.00    150.00     +150.00       +120.00       +30.00  +25.0%
        01-4550-110  Wages             420.00         420.00    440.00      +20.00          0.00       +20.00   +4.8%
        01-4550-340  Computers           0.00          80.00     90.00      +90.00        +80.00       +10.00  +12.5%
        01-4550-690  Refunds           -20.00         -20.00    -10.00      +10.00          0.00       +10.00
        Old          1 account         200.00           0.00      0.00     -200.00       -200.00         0.00
        Total                        1,550.00       1,550.00  1,670.00     +120.00          0.00      +120.00   +7.7%

        2026 to 2027: money that was reclassified
        =========================================
        In    From         To           2026 amount  Row of changes
        2027  01-4140-340  01-4150-340       120.00               4
        2027  01-4140-340  01-4550-340        80.00               5

        2025 to 2027: summary
        =====================
        Code     Name      2025 reported  2025 restated      2027  Difference  Reclassified  Real change   Real %
        01-4140  Clerk              0.00         900.00  1,000.00   +1,000.00       +900.00      +100.00   +11.1%
        01-4150  Finance            0.00          60.01    150.00     +150.00        +60.01       +89.99  +150.0%
        01-4550  Library            0.00         415.00    520.00     +520.00       +415.00      +105.00   +25.3%
        Old      2 groups       1,375.01           0.00      0.00   -1,375.01     -1,375.01         0.00
        Total                   1,375.01       1,375.01  1,670.00     +294.99          0.00      +294.99   +21.5%

        2025 to 2027: accounts
        ======================
        Code         Name        2025 reported  2025 restated      2027  Difference  Reclassified  Real change   Real %
        01-4140-110  Wages                0.00         900.00  1,000.00   +1,000.00       +900.00      +100.00   +11.1%
        01-4150-340  Computers            0.00          60.01    150.00     +150.00        +60.01       +89.99  +150.0%
        01-4550-110  Wages                0.00         400.00    440.00     +440.00       +400.00       +40.00   +10.0%
        01-4550-340  Computers            0.00          40.00     90.00      +90.00        +40.00       +50.00  +125.0%
        01-4550-690  Refunds              0.00         -25.00    -10.00      -10.00        -25.00       +15.00
        Old          4 accounts       1,375.01           0.00      0.00   -1,375.01     -1,375.01         0.00
        Total                         1,375.01       1,375.01  1,670.00     +294.99          0.00      +294.99   +21.5%

        2025 to 2027: money that was reclassified
        =========================================
        In    From         To           2025 amount  Row of changes
        2026  01-100-110   01-4140-110       900.00               2
        2026  01-100-340   01-4140-340       100.01               2
        2026  01-200-110   01-4550-110       400.00               3
        2026  01-200-690   01-4550-690       -25.00               3
        2027  01-4140-340  01-4150-340        60.01               4
        2027  01-4140-340  01-4550-340        40.00               5

        Checks
        ======
        Year  Detail lines  Subtotals that add up
        2025             4                 0 of 0
        2026             4                 0 of 0
        2027             5                 0 of 0
        """
        + "\n"
  })
}

test "a group is old on a side where the current export has none of its accounts" with scenarios {
  with_empty_disk(() => {
    result = run_on(
      ["1,Pool,", "1-3,Passes,8", "1-1,Wages,20"],
      ["1,Recreation,", "1-1,Wages,20", "2-3,Passes,8"],
      ["2027,1-3,2-3"],
      "--fold-old --revenue *-3",
    )
    expect section(result, "revenue summary")[1..] == [
      "2 0.00 8.00 8.00 +8.00 +8.00 0.00 0.0%",
      "Old 1 group 8.00 0.00 0.00 -8.00 -8.00 0.00",
      "Total 8.00 8.00 8.00 0.00 0.00 0.00 0.0%",
    ]
    expect section(result, "spending summary")[1..] == [
      "1 Recreation 20.00 20.00 20.00 0.00 0.00 0.00 0.0%",
      "Total 20.00 20.00 20.00 0.00 0.00 0.00 0.0%",
    ]
  })
}

test "revenue and spending are folded apart, and the net isn't" with scenarios {
  with_empty_disk(() => {
    result = run_on(
      [
        "01-4520-000,Recreation,",
        "01-4520-310,Pool passes,-800",
        "01-4520-110,Wages,2000",
        "01-4522-000,Pool,",
        "01-4522-110,Lifeguards,600",
        "01-4522-620,Chlorine,90",
      ],
      [
        "01-4150-000,Finance,",
        "01-4150-310,Pool passes,850",
        "01-4520-000,Recreation,",
        "01-4520-110,Wages,2700",
        "01-4520-620,Chlorine,100",
      ],
      ["2027,01-4520-310,01-4150-310", "2027,01-4522,01-4520"],
      "--fold-old --revenue *-*-3*",
    )
    expect result.exit_code == 0 and result.stderr == ""
    expect result.stdout
      == """
        2026 to 2027: revenue summary
        =============================
        Code     Name     2026 reported  2026 restated    2027  Difference  Reclassified  Real change  Real %
        01-4150  Finance           0.00         800.00  850.00     +850.00       +800.00       +50.00   +6.3%
        Old      1 group         800.00           0.00    0.00     -800.00       -800.00         0.00
        Total                    800.00         800.00  850.00      +50.00          0.00       +50.00   +6.3%

        2026 to 2027: spending summary
        ==============================
        Code     Name        2026 reported  2026 restated      2027  Difference  Reclassified  Real change  Real %
        01-4520  Recreation       2,000.00       2,690.00  2,800.00     +800.00       +690.00      +110.00   +4.1%
        Old      1 group            690.00           0.00      0.00     -690.00       -690.00         0.00
        Total                     2,690.00       2,690.00  2,800.00     +110.00          0.00      +110.00   +4.1%

        2026 to 2027: net
        =================
        Side      2026 reported  2026 restated       2027  Difference  Reclassified  Real change  Real %
        Revenue          800.00         800.00     850.00      +50.00          0.00       +50.00   +6.3%
        Spending       2,690.00       2,690.00   2,800.00     +110.00          0.00      +110.00   +4.1%
        Net           -1,890.00      -1,890.00  -1,950.00      -60.00          0.00       -60.00

        2026 to 2027: revenue accounts
        ==============================
        Code         Name         2026 reported  2026 restated    2027  Difference  Reclassified  Real change  Real %
        01-4150-310  Pool passes           0.00         800.00  850.00     +850.00       +800.00       +50.00   +6.3%
        Old          1 account           800.00           0.00    0.00     -800.00       -800.00         0.00
        Total                            800.00         800.00  850.00      +50.00          0.00       +50.00   +6.3%

        2026 to 2027: spending accounts
        ===============================
        Code         Name        2026 reported  2026 restated      2027  Difference  Reclassified  Real change  Real %
        01-4520-110  Wages            2,000.00       2,600.00  2,700.00     +700.00       +600.00      +100.00   +3.8%
        01-4520-620  Chlorine             0.00          90.00    100.00     +100.00        +90.00       +10.00  +11.1%
        Old          2 accounts         690.00           0.00      0.00     -690.00       -690.00         0.00
        Total                         2,690.00       2,690.00  2,800.00     +110.00          0.00      +110.00   +4.1%

        2026 to 2027: money that was reclassified
        =========================================
        In    From         To           2026 amount  Row of changes
        2027  01-4520-310  01-4150-310       800.00               2
        2027  01-4522-110  01-4520-110       600.00               3
        2027  01-4522-620  01-4520-620        90.00               3

        Checks
        ======
        Year  Detail lines  Subtotals that add up
        2026             4                 0 of 0
        2027             3                 0 of 0

        The 2026 export writes revenue as negative, so its signs were reversed.
        """
        + "\n"
  })
}

test "folding does nothing to the spreadsheet, or to a report with no old codes" with scenarios {
  with_example(() => {
    expect run_command("{usual} --csv --fold-old") == run_command("{usual} --csv")
    result = run_on(["1-1,Wages,5"], ["1-1,Wages,6", "1-2,Fuel,1"], options: "--fold-old")
    expect result.exit_code == 0 and result == run_command(usual)
  })
}

test "a table with nothing to fold has no line for it" with scenarios {
  with_empty_disk(() => {
    result = run_on(
      ["01-4210-000,Police,", "01-4210-110,Wages,1000"],
      ["01-4210-000,Police,", "01-4210-110,Wages,1050", "01-4210-620,Supplies,25"],
      options: "--fold-old",
    )
    expect result.exit_code == 0 and result.stderr == ""
    expect result.stdout
      == """
        2026 to 2027: summary
        =====================
        Code     Name    2026 reported  2026 restated      2027  Difference  Reclassified  Real change  Real %
        01-4210  Police       1,000.00       1,000.00  1,075.00      +75.00          0.00       +75.00   +7.5%
        Total                 1,000.00       1,000.00  1,075.00      +75.00          0.00       +75.00   +7.5%

        2026 to 2027: accounts
        ======================
        Code         Name      2026 reported  2026 restated      2027  Difference  Reclassified  Real change  Real %
        01-4210-110  Wages          1,000.00       1,000.00  1,050.00      +50.00          0.00       +50.00   +5.0%
        01-4210-620  Supplies           0.00           0.00     25.00      +25.00          0.00       +25.00          new
        Total                       1,000.00       1,000.00  1,075.00      +75.00          0.00       +75.00   +7.5%

        2026 to 2027: money that was reclassified
        =========================================
        None.

        Checks
        ======
        Year  Detail lines  Subtotals that add up
        2026             1                 0 of 0
        2027             2                 0 of 0
        """
        + "\n"
  })
}
