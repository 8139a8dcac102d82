// What a statement's totals add to the report, and which statements are refused.
import server/scenarios
import ./sheets { Sheets, expect_refusal, half_done_in_june, monthly, report_on }

test "late invoices don't flatter a project, and an advance doesn't condemn one" with scenarios {
  billed_late = Sheets {
    budgets: monthly("1", 1_000_000, months: 12),
    progress: ["1,2026-06-30,50,"],
    costs: ["1,2026-03-31,3750000"],
    statements: ["1,2026-06-30,12000000,7500000,0"],
  }

  recovering = Sheets {
    ..billed_late,
    project: "Q",
    name: "Bridge",
    costs: ["1,2026-01-05,1200000", "1,2026-06-30,5400000"],
    statements: ["1,2026-06-30,12000000,6000000,600000"],
  }

  advanced = Sheets {
    program: "Water",
    project: "R",
    name: "Dam",
    budgets: monthly("1", 1_000_000, months: 12)[6..],
    progress: [],
    costs: ["1,2026-05-01,600000"],
    statements: ["1,2026-05-01,6000000,0,600000"],
  }

  unpaid = Sheets {
    ..billed_late,
    program: "Water",
    project: "S",
    name: "Canal",
    costs: [],
    statements: ["1,2026-06-30,12000000,6000000,0"],
  }

  report_on([billed_late, recovering, advanced, unpaid], "2026-06-30").expect_rows([
    "Portfolio 18,000,000.00 18,000,000.00 19,500,000.00 0.92 1.00 1.00 AT RISK",
    "P 6,000,000.00 6,000,000.00 7,500,000.00 0.80 1.00 1.00 CRITICAL Ring road",
    "Q 6,000,000.00 6,000,000.00 6,000,000.00 1.00 1.00 1.00 healthy Bridge",
    "R 0.00 0.00 0.00 - - 1.00 not started Dam",
    "S 6,000,000.00 6,000,000.00 6,000,000.00 1.00 1.00 1.00 healthy Canal",
    "Portfolio 42,000,000.00 45,000,000.00 3,000,000.00 0.00 2026-12-31 2026-12-31 0",
    "1. P CRITICAL 3,000,000.00 0 CPI 0.80",
  ])
}

test "the costs follow the forecast, and come from each package's latest statement" with scenarios {
  packages = ["1.1", "1.2", "2", "3"]
  sheets = Sheets {
    breakdown: [
      "1,,Civil,,", "1.1,1,Paving,percent,", "1.2,1,Drains,percent,", "2,,Signs,percent,",
      "3,,Lights,percent,",
    ],
    budgets: packages.flat_map(code => monthly(code, 100, months: 12)),
    progress: packages.map(code => "{code},2026-06-30,50,"),
    costs: [
      "1.1,2026-05-31,300",
      "1.1,2026-06-25,200",
      "1.2,2026-05-31,400",
      "1.2,2026-06-25,350",
      "2,2026-06-01,100",
      "3,2026-06-01,550",
    ],
    statements: [
      "1.1,2026-06-15,1200,700,0",
      "1.2,2026-06-15,1200,500,100",
      "2,2026-07-01,9000,9000,9000",
      "2,2026-06-30,1150,550,0",
      "2,2026-05-31,2000,800,0",
    ],
  }

  expected = """
          2      1,200.00    1,150.00   -50.00        0.00
          3      1,200.00    1,100.00  -100.00        0.00

    COSTS
                     Paid  Advance  Unpaid    Actual  Committed
    Portfolio    1,900.00   100.00  650.00  2,450.00   3,550.00
      Roads      1,900.00   100.00  650.00  2,450.00   3,550.00
        P        1,900.00   100.00  650.00  2,450.00   3,550.00
          1      1,250.00   100.00  200.00  1,350.00   2,400.00
            1.1    500.00     0.00  200.00    700.00   1,200.00
            1.2    750.00   100.00    0.00    650.00   1,200.00
          2        100.00     0.00  450.00    550.00   1,150.00
          3        550.00     0.00    0.00    550.00       0.00

    TROUBLED PROJECTS, WORST FIRST
    None.
    """

  expect report_on([sheets], "2026-06-30").text.contains(expected)
}

test "a statements file with no rows still adds its sections" with scenarios {
  report_on([half_done_in_june().with_statements([])], "2026-06-30").expect_rows([
    "P 600.00 600.00 600.00 1.00 1.00 1.00 healthy Ring road",
    "COSTS",
    "P 600.00 0.00 0.00 600.00 0.00",
    "PACKAGES COMMITTED ABOVE BUDGET",
  ])
}

test "a contract above budget is listed, whether its work is waiting or finished" with scenarios {
  waiting = Sheets {
    budgets: ["1,2026-09,1000"],
    changes: ["CO-1,1,2026-09,450,pending,"],
    progress: [],
    statements: ["1,2026-01-15,1450,0,0"],
  }

  cut_back = Sheets {
    project: "Q",
    name: "Bridge",
    breakdown: ["1,,Works,percent,", "2,,Lighting,percent,"],
    budgets: ["1,2026-06,4000", "2,2026-08,500"],
    changes: ["CO-1,2,2026-08,-500,approved,2026-06-10"],
    progress: ["1,2026-06-30,100,"],
    costs: ["1,2026-06-30,4000", "2,2026-04-01,50"],
    statements: ["1,2026-06-30,4450,4000,0", "2,2026-04-01,0,0,50"],
  }

  costly = Sheets {
    program: "Water",
    project: "R",
    name: "Dam",
    budgets: ["1,2026-06,1000"],
    progress: ["1,2026-06-30,100,"],
    costs: ["1,2026-06-30,2000"],
    statements: ["1,2026-06-30,2000,2000,0"],
  }

  last_section = """
    PACKAGES COMMITTED ABOVE BUDGET
           Budget  Committed    Excess  Unapproved  Name
    R 1  1,000.00   2,000.00  1,000.00        0.00  Works
    P 1  1,000.00   1,450.00    450.00      450.00  Works
    Q 1  4,000.00   4,450.00    450.00        0.00  Works
    """

  report = report_on([waiting, cut_back, costly], "2026-06-30", "--overrun-above 20")
  expect report.text.ends_with("\n\n{last_section}\n")
  report.expect_rows([
    "Roads 4,000.00 4,000.00 4,000.00 1.00 1.00 1.00 healthy",
    "P 0.00 0.00 0.00 - - 1.00 AT RISK Ring road",
    "Q 4,000.00 4,000.00 4,000.00 1.00 1.00 1.00 healthy Bridge",
    "Q 4,000.00 4,500.00 500.00 0.00 2026-06-30 2026-06-30 0 finished",
    "2 0.00 50.00 50.00 0.00",
    "1. R CRITICAL 1,000.00 0 CPI 0.50",
    "2. P AT RISK 450.00 0 forecast over budget",
    "P 1 P - - 0.00 450.00 Works",
    "Q 2 Q 1.00 - 0.00 50.00 Lighting",
  ])
}

test "a repeated statement is refused, even one that doesn't count yet" with scenarios {
  sheets = half_done_in_june().with_statements([
    "1,2026-07-31,1200,700,0", "1,2026-06-30,1200,600,0", "1,2026-07-31,1200,700,0",
  ])
  expect_refusal(
    [sheets],
    "2026-06-30",
    "statements.csv:4: 1 already has a statement for 2026-07-31",
  )
}

test "an advance above what's been paid so far is refused" with scenarios {
  expect_refusal(
    [half_done_in_june().with_statements(["1,2026-06-30,1200,0,600.01"])],
    "2026-06-30",
    "package 1 of P: the advance is above what's been paid on 2026-06-30",
  )
}
