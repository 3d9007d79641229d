// Whole runs on tables of changes that are busy, or that have to be refused.
import server/scenarios { run_command, write_file }
import ../main { with_empty_disk }
import ./commands { refused, run_on, usual, write_export }

test "one year may merge, pool, swap and divide accounts all at once" with scenarios {
  with_empty_disk(() => {
    result = run_on(
      [
        ",Finance,", "01-4150-340,Computers,100.01", ",Police,", "01-4210-110,Wages,1000",
        "01-4210-210,Health,300", ",Dispatch,", "01-4299-110,Wages,200", "01-4299-430,Radios,40",
        ",Highway,", "01-4311-110,Wages,500", ",Bridges,", "01-4312-110,Wages,70",
      ],
      [
        ",Finance,", "01-4150-340,Computers,35", ",Benefits,", "01-4155-210,Health,330",
        ",Buildings,", "01-4194-340,Computers,36", "01-4194-430,Radios,38", ",Police,",
        "01-4210-110,Wages,1250", "01-4210-340,Computers,37", ",Bridges,", "01-4311-110,Wages,75",
        ",Highway,", "01-4312-110,Wages,520",
      ],
      [
        "2027,01-4299,01-4210,", "2027,01-4299-430,01-4194-430,", "2027,01-*-210,01-4155-210,",
        "2027,01-4311,01-4312,", "2027,01-4312,01-4311,", "2027,01-4150-340,01-4150-340,33.33",
        "2027,01-4150-340,01-4194-340,33.34", "2027,01-4150-340,01-4210-340,33.33",
      ],
      "--csv",
    )
    expect result.exit_code == 0 and result.stderr == ""
    expect result.stdout.split_text("\r\n").list()[1..] == [
      `"2026","2027","'01-4150","Finance","'01-4150-340","Computers","100.01","33.33","35.00","-65.01","-66.68","1.67",""`,
      `"2026","2027","'01-4155","Benefits","'01-4155-210","Health","0.00","300.00","330.00","330.00","300.00","30.00",""`,
      `"2026","2027","'01-4194","Buildings","'01-4194-340","Computers","0.00","33.35","36.00","36.00","33.35","2.65",""`,
      `"2026","2027","'01-4194","Buildings","'01-4194-430","Radios","0.00","40.00","38.00","38.00","40.00","-2.00",""`,
      `"2026","2027","'01-4210","Police","'01-4210-110","Wages","1000.00","1200.00","1250.00","250.00","200.00","50.00",""`,
      `"2026","2027","'01-4210","Police","'01-4210-210","Health","300.00","0.00","0.00","-300.00","-300.00","0.00",""`,
      `"2026","2027","'01-4210","Police","'01-4210-340","Computers","0.00","33.33","37.00","37.00","33.33","3.67",""`,
      `"2026","2027","'01-4299","Dispatch","'01-4299-110","Wages","200.00","0.00","0.00","-200.00","-200.00","0.00",""`,
      `"2026","2027","'01-4299","Dispatch","'01-4299-430","Radios","40.00","0.00","0.00","-40.00","-40.00","0.00",""`,
      `"2026","2027","'01-4311","Bridges","'01-4311-110","Wages","500.00","70.00","75.00","-425.00","-430.00","5.00",""`,
      `"2026","2027","'01-4312","Highway","'01-4312-110","Wages","70.00","500.00","520.00","450.00","430.00","20.00",""`,
      "",
    ]
  })
}

test "a department and an object that both claim an account are refused" with scenarios {
  with_empty_disk(() => {
    write_export(2026, ["01-4299-110,Wages,200", "01-4299-210,Health,60"])
    write_export(2027, ["01-4155-210,Health,66", "01-4210-110,Wages,210"])
    write_file("changes.csv", "Year,From,To\n2027,01-4299,01-4210\n2027,01-*-210,01-4155-210\n")
    result = run_command(usual)
    expect result == refused(
      "changes.csv, row 3: this and row 2 are equally specific for 01-4299-210; add a row for that account"
    )
  })
}

test "a divided department is refused if its shares fall short" with scenarios {
  with_empty_disk(() => {
    result = run_on(
      ["01-4299-110,Wages,200", "01-4299-210,Health,60"],
      ["01-4155-210,Health,66", "01-4210-110,Wages,210"],
      ["2027,01-4299,01-4210,60", "2027,01-4299,01-4155,30"],
    )
    expect result == refused("changes.csv, row 2: the shares of 01-4299 come to 90%, not 100%")
  })
}
