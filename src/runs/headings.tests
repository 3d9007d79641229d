// Whole runs on headings that are repeated or have codes, and on blank amounts.
import server/scenarios { run_command }
import ../main { with_empty_disk }
import ./commands { Outcome, outcome_of, run_on, shows, usual }
import ./samples { fire, fire_accounts, old_police, police_accounts }

test "a department keeps its total and its name across a page break" with scenarios {
  with_empty_disk(() => {
    expect outcome_of(
      [old_police],
      [
        ",Police,",
        "01-4210-110,Wages,1100",
        "Town of Alder page 2",
        "Account,Description,Amount,Kind",
        ",Police,",
        "01-4210-120,Overtime,200",
        ",Total Police,1300",
        fire,
      ],
    ) == Outcome { exit_code: 0, accounts: police_accounts + fire_accounts, warnings: [] }

    expect shows(
      run_command(usual),
      "01-4210 Police 1,200.00 1,200.00 1,300.00 +100.00 0.00 +100.00 +8.3%",
    )
  })
}

test "a fund whose heading has a code may be totaled as revenue and as spending" with scenarios {
  with_empty_disk(() => {
    result = run_on(
      [
        ",REVENUES,",
        "01,General fund,",
        "01-3110-101,Property tax,900",
        "01-3220-101,Licenses,180",
        ",Total General fund,1080",
        ",EXPENDITURES,",
        "01,General fund,",
        "01-4210-110,Wages,520",
        "01-4312-110,Wages,300",
        ",Total General fund,820",
        ",Net surplus,260",
      ],
      [
        ",REVENUES,",
        "01,General fund,",
        "01-3110-101,Property tax,940",
        "01-3220-101,Licenses,190",
        "01,Total General fund,1130",
        ",EXPENDITURES,",
        "01,General fund,",
        "01-4210-110,Wages,560",
        "01-4312-110,Wages,310",
        "01,Total General fund,870",
        ",Net surplus,260",
      ],
      options: "--revenue *-3*",
    )
    expect result.exit_code == 0
    expect result.stderr == ""
    expect result.stdout
      == """
        2026 to 2027: revenue summary
        =============================
        Code     Name  2026 reported  2026 restated      2027  Difference  Reclassified  Real change  Real %
        01-3110               900.00         900.00    940.00      +40.00          0.00       +40.00   +4.4%
        01-3220               180.00         180.00    190.00      +10.00          0.00       +10.00   +5.6%
        Total               1,080.00       1,080.00  1,130.00      +50.00          0.00       +50.00   +4.6%

        2026 to 2027: spending summary
        ==============================
        Code     Name  2026 reported  2026 restated    2027  Difference  Reclassified  Real change  Real %
        01-4210               520.00         520.00  560.00      +40.00          0.00       +40.00   +7.7%
        01-4312               300.00         300.00  310.00      +10.00          0.00       +10.00   +3.3%
        Total                 820.00         820.00  870.00      +50.00          0.00       +50.00   +6.1%

        2026 to 2027: net
        =================
        Side      2026 reported  2026 restated      2027  Difference  Reclassified  Real change  Real %
        Revenue        1,080.00       1,080.00  1,130.00      +50.00          0.00       +50.00   +4.6%
        Spending         820.00         820.00    870.00      +50.00          0.00       +50.00   +6.1%
        Net              260.00         260.00    260.00        0.00          0.00         0.00

        2026 to 2027: revenue accounts
        ==============================
        Code         Name          2026 reported  2026 restated      2027  Difference  Reclassified  Real change  Real %
        01-3110-101  Property tax         900.00         900.00    940.00      +40.00          0.00       +40.00   +4.4%
        01-3220-101  Licenses             180.00         180.00    190.00      +10.00          0.00       +10.00   +5.6%
        Total                           1,080.00       1,080.00  1,130.00      +50.00          0.00       +50.00   +4.6%

        2026 to 2027: spending accounts
        ===============================
        Code         Name   2026 reported  2026 restated    2027  Difference  Reclassified  Real change  Real %
        01-4210-110  Wages         520.00         520.00  560.00      +40.00          0.00       +40.00   +7.7%
        01-4312-110  Wages         300.00         300.00  310.00      +10.00          0.00       +10.00   +3.3%
        Total                      820.00         820.00  870.00      +50.00          0.00       +50.00   +6.1%

        2026 to 2027: money that was reclassified
        =========================================
        None.

        Checks
        ======
        Year  Detail lines  Subtotals that add up
        2026             4                 3 of 3
        2027             4                 3 of 3
        """
        + "\n"
  })
}

test "a wrong total under a heading with a code is shown the nearer sum" with scenarios {
  with_empty_disk(() => {
    result = run_on(
      [
        ",PERSONNEL,", "01-4210-000,Police,", "01-4210-110,Wages,480", "01-4210-120,Overtime,20",
        ",Total Police,500", ",CAPITAL,", "01-4210-000,Police,", "01-4210-730,Cruiser,250",
        "01-4210-740,Radio,40", ",Total Police,791",
      ],
      [
        ",PERSONNEL,", "01-4210-000,Police,", "01-4210-110,Wages,500", "01-4210-120,Overtime,20",
        ",Total Police,520", ",CAPITAL,", "01-4210-000,Police,", "01-4210-730,Cruiser,300",
        "01-4210-740,Radio,30", ",Total Police,331",
      ],
    )
    expect result.exit_code == 1
    expect result.stderr
      == [
        "restate: warning: 2026 export, row 11: the subtotal is 791.00, but its detail lines come to 790.00\n",
        "restate: warning: 2027 export, row 11: the subtotal is 331.00, but its detail lines come to 330.00\n",
      ].join("")
    expect result.stdout
      == """
        Warnings
        ========
        - 2026 export, row 11: the subtotal is 791.00, but its detail lines come to 790.00
        - 2027 export, row 11: the subtotal is 331.00, but its detail lines come to 330.00

        2026 to 2027: summary
        =====================
        Code     Name    2026 reported  2026 restated    2027  Difference  Reclassified  Real change  Real %
        01-4210  Police         790.00         790.00  850.00      +60.00          0.00       +60.00   +7.6%
        Total                   790.00         790.00  850.00      +60.00          0.00       +60.00   +7.6%

        2026 to 2027: accounts
        ======================
        Code         Name      2026 reported  2026 restated    2027  Difference  Reclassified  Real change  Real %
        01-4210-110  Wages            480.00         480.00  500.00      +20.00          0.00       +20.00   +4.2%
        01-4210-120  Overtime          20.00          20.00   20.00        0.00          0.00         0.00    0.0%
        01-4210-730  Cruiser          250.00         250.00  300.00      +50.00          0.00       +50.00  +20.0%
        01-4210-740  Radio             40.00          40.00   30.00      -10.00          0.00       -10.00  -25.0%
        Total                         790.00         790.00  850.00      +60.00          0.00       +60.00   +7.6%

        2026 to 2027: money that was reclassified
        =========================================
        None.

        Checks
        ======
        Year  Detail lines  Subtotals that add up
        2026             4                 1 of 2
        2027             4                 1 of 2
        """
        + "\n"
  })
}

test "a heading with a code may be repeated on a new page, and in a new section" with scenarios {
  with_empty_disk(() => {
    result = run_on(
      [
        ",PERSONNEL,", "01-4210,Police,", "01-4210-110,Wages,480", "01-4210,Police,",
        "01-4210-120,Overtime,20", ",Total Police,500", ",CAPITAL,", "01-4210,Police,",
        "01-4210-730,Cruiser,40", ",Total Police,40",
      ],
      [
        ",PERSONNEL,", "01-4210,Police,", "01-4210-110,Wages,495", "01-4210-120,Overtime,25",
        ",Total Police,520", ",CAPITAL,", "01-4210,Police,", "01-4210-730,Cruiser,50",
        ",Total Police,310",
      ],
      options: "--csv",
    )
    expect result.exit_code == 1
    expect result.stderr
      == "restate: warning: 2027 export, row 10: the subtotal is 310.00, but its detail lines come to 570.00\n"
    expect result.stdout.split_text("\r\n").list()[1..] == [
      `"2026","2027","'01-4210","Police","'01-4210-110","Wages","480.00","480.00","495.00","15.00","0.00","15.00",""`,
      `"2026","2027","'01-4210","Police","'01-4210-120","Overtime","20.00","20.00","25.00","5.00","0.00","5.00",""`,
      `"2026","2027","'01-4210","Police","'01-4210-730","Cruiser","40.00","40.00","50.00","10.00","0.00","10.00",""`,
      "",
    ]
  })
}

test "a blank account is zero, and doesn't name its department, though another code is longer"
    with scenarios {
  with_empty_disk(() => {
    result = run_on(
      [
        ",Police,",
        "01-4210-110,Chief's salary,100",
        "01-4210-120,Overtime,50",
        ",Highway,",
        "01-4312-730-001,Bridge,25",
      ],
      [
        ",Police,",
        "01-4210-110,Chief's salary,",
        "01-4210-120,Overtime,50",
        ",Highway,",
        "01-4312-730-001,Bridge,25",
      ],
      options: "--level 2",
    )
    expect result.exit_code == 0
    expect result.stderr == ""
    expect result.stdout
      == """
        2026 to 2027: summary
        =====================
        Code     Name     2026 reported  2026 restated   2027  Difference  Reclassified  Real change  Real %
        01-4210  Police          150.00         150.00  50.00     -100.00          0.00      -100.00  -66.7%
        01-4312  Highway          25.00          25.00  25.00        0.00          0.00         0.00    0.0%
        Total                    175.00         175.00  75.00     -100.00          0.00      -100.00  -57.1%

        2026 to 2027: accounts
        ======================
        Code             Name            2026 reported  2026 restated   2027  Difference  Reclassified  Real change   Real %
        01-4210-110      Chief's salary         100.00         100.00   0.00     -100.00          0.00      -100.00  -100.0%
        01-4210-120      Overtime                50.00          50.00  50.00        0.00          0.00         0.00     0.0%
        01-4312-730-001  Bridge                  25.00          25.00  25.00        0.00          0.00         0.00     0.0%
        Total                                   175.00         175.00  75.00     -100.00          0.00      -100.00   -57.1%

        2026 to 2027: money that was reclassified
        =========================================
        None.

        Checks
        ======
        Year  Detail lines  Subtotals that add up
        2026             3                 0 of 0
        2027             3                 0 of 0
        """
        + "\n"
  })
}

test "a heading stays one in a year when all of its accounts are blank" with scenarios {
  with_empty_disk(() => {
    result = run_on(
      [
        "01-4520,Parks,", "01-4520-110,Mowing,30", "01-4550,Library,400", ",Highway,",
        "01-4312-110,Wages,90",
      ],
      [
        "01-4520,Parks,", "01-4520-110,Mowing,", "01-4550,Library,420", ",Highway,",
        "01-4312-110,Wages,95",
      ],
      options: "--csv --level 2",
    )
    expect result.exit_code == 0 and result.stderr == ""
    expect result.stdout.split_text("\r\n").list()[1..] == [
      `"2026","2027","'01-4312","Highway","'01-4312-110","Wages","90.00","90.00","95.00","5.00","0.00","5.00",""`,
      `"2026","2027","'01-4520","Parks","'01-4520-110","Mowing","30.00","30.00","0.00","-30.00","0.00","-30.00",""`,
      `"2026","2027","'01-4550","Library","'01-4550","Library","400.00","400.00","420.00","20.00","0.00","20.00",""`,
      "",
    ]
  })
}
