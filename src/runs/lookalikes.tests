// Whole runs on lines that look like a total: part of a code, a round code, or a line that equals
// the rest of its department.
import server/scenarios
import ../main { with_empty_disk }
import ./commands { Outcome, guessed, outcome_of, run_on }
import ./samples { fire, fire_accounts, new_police, old_police, police_accounts }

test "a subtotal on part of a code doesn't double the town" with scenarios {
  with_empty_disk(() => {
    expect outcome_of([old_police], ["01-42,Public safety,1800", new_police, fire]) == Outcome {
      exit_code: 1,
      accounts: police_accounts + fire_accounts,
      warnings: [guessed(2, "Public safety", "a subtotal")],
    }
  })
}

test "subtotals whose codes end in Xs are found inside each other, or marked" with scenarios {
  with_empty_disk(() => {
    kind = each("", "subtotal")
    guesses = [guessed(2, "Public safety", "a subtotal"), guessed(6, "Payroll", "a subtotal")]
    expect outcome_of(
      [old_police],
      [
        "01-42XX-XXX,Public safety,1850,{kind}",
        new_police,
        "01-4210-1XX,Payroll,1300,{kind}",
        "01-4210-610,Supplies,50",
        fire,
      ],
    )
      == Outcome {
        exit_code: if kind == "" { 1 } else { 0 },
        accounts: police_accounts + ["01-4210-610 0.00 50.00 new"] + fire_accounts,
        warnings: if kind == "" { guesses } else { [] },
      }
  })
}

test "part of a code that doesn't equal its range is counted, with a warning" with scenarios {
  with_empty_disk(() => {
    expect outcome_of([old_police], ["01-42,Public safety,1801", new_police, fire]) == Outcome {
      exit_code: 1,
      accounts: ["01-42 0.00 1801.00 new"] + police_accounts + fire_accounts,
      warnings: [guessed(2, "Public safety", "spending")],
    }
  })
}

test "a short round code that's a dollar out is counted, with a warning" with scenarios {
  with_empty_disk(() => {
    result = run_on(
      ["01-4210-110,Wages,450", "01-4220-110,Wages,400"],
      ["01-4200,Public safety,901", "01-4210-110,Wages,500", "01-4220-110,Wages,400"],
    )
    expect result.exit_code == 1
    expect result.stderr == "restate: warning: {guessed(2, "Public safety", "spending")}\n"
    expect result.stdout
      == """
        Warnings
        ========
        - 2027 export, row 2: "Public safety" was taken for spending; write detail or subtotal in a Kind column to settle it

        2026 to 2027: summary
        =====================
        Code     Name           2026 reported  2026 restated      2027  Difference  Reclassified  Real change   Real %
        01-4200  Public safety           0.00           0.00    901.00     +901.00          0.00      +901.00
        01-4210                        450.00         450.00    500.00      +50.00          0.00       +50.00   +11.1%
        01-4220                        400.00         400.00    400.00        0.00          0.00         0.00     0.0%
        Total                          850.00         850.00  1,801.00     +951.00          0.00      +951.00  +111.9%

        2026 to 2027: accounts
        ======================
        Code         Name           2026 reported  2026 restated      2027  Difference  Reclassified  Real change   Real %
        01-4200      Public safety           0.00           0.00    901.00     +901.00          0.00      +901.00           new
        01-4210-110  Wages                 450.00         450.00    500.00      +50.00          0.00       +50.00   +11.1%
        01-4220-110  Wages                 400.00         400.00    400.00        0.00          0.00         0.00     0.0%
        Total                              850.00         850.00  1,801.00     +951.00          0.00      +951.00  +111.9%

        2026 to 2027: money that was reclassified
        =========================================
        None.

        Checks
        ======
        Year  Detail lines  Subtotals that add up
        2026             2                 0 of 0
        2027             3                 0 of 0
        """
        + "\n"
  })
}

test "a short round code that adds up only part of its range gets a warning" with scenarios {
  with_empty_disk(() => {
    result = run_on(
      ["01-4311-110,Wages,90", "01-4312-110,Wages,380", "01-4323-110,Wages,70"],
      [
        "01-4311-110,Wages,100", "01-4312-110,Wages,400", "01-4300,Highways,500",
        "01-4323-110,Wages,70",
      ],
      options: "--csv",
    )
    expect result.exit_code == 1
    expect result.stderr == "restate: warning: {guessed(4, "Highways", "spending")}\n"
    rows = [
      `Year,Current year,Group,Group name,Account,Description,Reported,Restated,Current,Difference,Reclassified,Real change,Remark`,
      `"2026","2027","'01-4300","Highways","'01-4300","Highways","0.00","0.00","500.00","500.00","0.00","500.00","new"`,
      `"2026","2027","'01-4311","","'01-4311-110","Wages","90.00","90.00","100.00","10.00","0.00","10.00",""`,
      `"2026","2027","'01-4312","","'01-4312-110","Wages","380.00","380.00","400.00","20.00","0.00","20.00",""`,
      `"2026","2027","'01-4323","","'01-4323-110","Wages","70.00","70.00","70.00","0.00","0.00","0.00",""`,
    ]
    expect result.stdout == "\u{feff}{rows.join("\r\n")}\r\n"
  })
}

test "a round code among codes no longer than itself is an ordinary account" with scenarios {
  with_empty_disk(() => {
    result = run_on(
      ["01-4200,Administration,880", "01-4210,Police,450", "01-4220,Fire,400"],
      ["01-4200,Administration,901", "01-4210,Police,500", "01-4220,Fire,400"],
      options: "--csv",
    )
    expect result.exit_code == 0
    expect result.stderr == ""
    rows = [
      `Year,Current year,Group,Group name,Account,Description,Reported,Restated,Current,Difference,Reclassified,Real change,Remark`,
      `"2026","2027","'01","","'01-4200","Administration","880.00","880.00","901.00","21.00","0.00","21.00",""`,
      `"2026","2027","'01","","'01-4210","Police","450.00","450.00","500.00","50.00","0.00","50.00",""`,
      `"2026","2027","'01","","'01-4220","Fire","400.00","400.00","400.00","0.00","0.00","0.00",""`,
    ]
    expect result.stdout == "\u{feff}{rows.join("\r\n")}\r\n"
  })
}

test "a line that equals the rest of its department is counted, with a warning" with scenarios {
  with_empty_disk(() => {
    expect outcome_of([old_police], [new_police, "01-4210-998,Police,1300", fire]) == Outcome {
      exit_code: 1,
      accounts: police_accounts + ["01-4210-998 0.00 1300.00 new"] + fire_accounts,
      warnings: [guessed(5, "Police", "spending")],
    }
  })
}

test "a line that equals only some of its department needs no warning" with scenarios {
  with_empty_disk(() => {
    expect outcome_of(
      [old_police],
      [
        new_police,
        "01-4210-130,Special duty,1300",
        "01-4210-610,Supplies,50",
        ",Library,",
        "01-4550-6,Books,70",
        "01-4550-61,Magazines,30",
        "01-4550-62,Films,40",
        "01-4550-8,Programs,5",
      ],
    )
      == Outcome {
        exit_code: 0,
        accounts: police_accounts + [
          "01-4210-130 0.00 1300.00 new",
          "01-4210-610 0.00 50.00 new",
          "01-4550-6 0.00 70.00 new",
          "01-4550-61 0.00 30.00 new",
          "01-4550-62 0.00 40.00 new",
          "01-4550-8 0.00 5.00 new",
        ],
        warnings: [],
      }
  })
}

test "a round code, a code of nines and a total station are each judged by the sums"
    with scenarios {
  with_empty_disk(() => {
    result = run_on(
      [
        ",Police,", "01-4210-110,Wages,450", ",Fire,", "01-4220-110,Wages,380", ",Highway,",
        "01-4312-110,Wages,290",
      ],
      [
        "01-4200-000,Public safety,950",
        ",Police,",
        "01-4210-110,Wages,500",
        "01-4210-120,Overtime,50",
        "01-4210-999,Department,550",
        ",Fire,",
        "01-4220-110,Wages,400",
        ",Highway,",
        "01-4312-110,Wages,300",
        "01-4312-740,Total station,9",
        ",Grand total,1259",
      ],
      options: "--csv",
    )
    warnings = [
      guessed(2, "Public safety", "a subtotal"),
      guessed(6, "Department", "a subtotal"),
      guessed(11, "Total station", "spending"),
    ]
    expect result.exit_code == 1
    expect result.stderr == warnings.map(warning => "restate: warning: {warning}\n").join("")
    expect result.stdout.split_text("\r\n").list()[1..] == [
      `"2026","2027","'01-4210","Police","'01-4210-110","Wages","450.00","450.00","500.00","50.00","0.00","50.00",""`,
      `"2026","2027","'01-4210","Police","'01-4210-120","Overtime","0.00","0.00","50.00","50.00","0.00","50.00","new"`,
      `"2026","2027","'01-4220","Fire","'01-4220-110","Wages","380.00","380.00","400.00","20.00","0.00","20.00",""`,
      `"2026","2027","'01-4312","Highway","'01-4312-110","Wages","290.00","290.00","300.00","10.00","0.00","10.00",""`,
      `"2026","2027","'01-4312","Highway","'01-4312-740","Total station","0.00","0.00","9.00","9.00","0.00","9.00","new"`,
      "",
    ]
  })
}
