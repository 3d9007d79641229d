// Whole runs on codes that end in zeros, which may be accounts or subtotals.
import server/scenarios { run_command }
import ../main { with_empty_disk }
import ./commands { Outcome, counted, outcome_of, shows, usual }

const police: List<Text> = [
  ",Police,",
  "01-4210-110-000,Wages,5000",
  "01-4210-210-000,Health insurance,700",
  ",Total Police,5700",
]

test "wages keep their money when grant wages are added beside them" with scenarios {
  with_empty_disk(() => {
    kind = each("", "detail")
    expect outcome_of(police, [
      ",Police,",
      "01-4210-110-000,Wages,5000,{kind}",
      "01-4210-110-001,Grant wages,1000",
      "01-4210-210-000,Health insurance,700",
      ",Total Police,6700",
    ])
      == Outcome {
        exit_code: if kind == "" { 1 } else { 0 },
        accounts: [
          "01-4210-110-000 5000.00 5000.00",
          "01-4210-110-001 0.00 1000.00 new",
          "01-4210-210-000 700.00 700.00",
        ],
        warnings: if kind == "" { [counted("2027 export, row 3")] } else { [] },
      }

    expect shows(
      run_command("{usual} --level 2"),
      "01-4210 Police 5,700.00 5,700.00 6,700.00 +1,000.00 0.00 +1,000.00 +17.5%",
    )
  })
}

test "an account that ends in zeros moves with its department" with scenarios {
  with_empty_disk(() => {
    expect outcome_of(
      [
        "01-4210-000-000,Police,5000",
        "01-4210-110-000,Wages,5000",
        "01-4299-000-000,Dispatch,2300",
        "01-4299-110-000,Wages,2000",
        "01-4299-110-001,Grant wages,300",
      ],
      [
        "01-4210-000-000,Police,7600",
        "01-4210-110-000,Wages,7200",
        "01-4210-110-001,Grant wages,400",
      ],
      ["2027,01-4299,01-4210"],
    )
      == Outcome {
        exit_code: 1,
        accounts: [
          "01-4210-110-000 7000.00 7200.00",
          "01-4210-110-001 300.00 400.00",
          "01-4299-110-000 0.00 0.00",
          "01-4299-110-001 0.00 0.00",
        ],
        warnings: [counted("2026 export, row 5"), counted("2027 export, row 3")],
      }
  })
}

test "a line that equals its accounts stays a subtotal while another is counted" with scenarios {
  with_empty_disk(() => {
    expect outcome_of(police, [
      ",Police,",
      "01-4210-110-000,Wages,5000",
      "01-4210-110-001,Grant wages,1000",
      "01-4210-210-000,Insurance,750",
      "01-4210-210-001,Health,600",
      "01-4210-210-002,Dental,150",
      ",Total Police,6750",
    ])
      == Outcome {
        exit_code: 1,
        accounts: [
          "01-4210-110-000 5000.00 5000.00",
          "01-4210-110-001 0.00 1000.00 new",
          "01-4210-210-000 700.00 0.00 not in 2027",
          "01-4210-210-001 0.00 600.00 new",
          "01-4210-210-002 0.00 150.00 new",
        ],
        warnings: [counted("2027 export, row 3")],
      }
  })
}

test "a right subtotal on a code that ends in zeros needs no warning" with scenarios {
  with_empty_disk(() => {
    expect outcome_of(police, [
      ",Police,",
      "01-4210-110-000,Wages,6000",
      "01-4210-110-001,Regular wages,5000",
      "01-4210-110-002,Grant wages,1000",
      "01-4210-210-000,Health insurance,700",
      ",Total Police,6700",
    ])
      == Outcome {
        exit_code: 0,
        accounts: [
          "01-4210-110-000 5000.00 0.00 not in 2027",
          "01-4210-110-001 0.00 5000.00 new",
          "01-4210-110-002 0.00 1000.00 new",
          "01-4210-210-000 700.00 700.00",
        ],
        warnings: [],
      }
  })
}

test "a subtotal isn't doubled when its only account ends in zeros" with scenarios {
  with_empty_disk(() => {
    subtotal = each("01-4210-110", "01-4210-110-XXX")
    rows = "{subtotal},Wages,5000\n01-4210-110-000,Regular wages,5000"
    expect outcome_of([rows], [rows])
      == Outcome { exit_code: 0, accounts: ["01-4210-110-000 5000.00 5000.00"], warnings: [] }
  })
}

test "a line that no total shows to be spending is left out, with advice" with scenarios {
  with_empty_disk(() => {
    before = ",Police,\n01-4210-110,Wages,1000\n01-4210-120,Overtime,200"
    after = "01-4210-000,Police,1301\n01-4210-110,Wages,1100\n01-4210-120,Overtime,200"
    left_out = Outcome {
      exit_code: 1,
      accounts: ["01-4210-110 1000.00 1100.00", "01-4210-120 200.00 200.00"],
      warnings: [
        "2027 export, row 2: the subtotal is 1,301.00, but its detail lines come to 1,300.00; if it's spending, writing detail in a Kind column would count it",
      ],
    }

    expect outcome_of([before], [after]) == left_out
    expect outcome_of([before], [after, "01-4583-000,Celebrations,50", ",Grand total,1350"])
      == Outcome { ..left_out, accounts: left_out.accounts + ["01-4583-000 0.00 50.00 new"] }
  })
}
