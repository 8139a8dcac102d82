// Which overruns are listed as hidden, and inside which total.
import server/scenarios
import ./sheets { Sheets, half_done_in_january, monthly, report_on }

test "a package that's estimated at three times its budget is a hidden overrun" with scenarios {
  sheets = Sheets {
    ..half_done_in_january().with_estimates(["1,2026-01-31,0,0,0,3000"]),
    breakdown: ["1,,Drains,percent,", "2,,Paving,percent,"],
    budgets: monthly("1", 500, months: 2) + monthly("2", 10_000, months: 2),
    progress: ["1,2026-01-31,50,", "2,2026-01-31,50,"],
    costs: ["1,2026-01-31,500", "2,2026-01-31,10000"],
  }

  report = report_on([sheets], "2026-01-31")
  report.expect_rows(["P 10,500.00 10,500.00 10,500.00 1.00 1.00 1.00 healthy Ring road"])
  report.expect_hidden(["P 1 P 1.00 1.00 0.00 2,000.00 Drains"])
}

test "a forecast overrun is listed once, in the nearest healthy total, whatever its cause"
    with scenarios {
  small = ["1.1", "1.2", "2", "3"]
  road = Sheets {
    breakdown: [
      "1,,Civil,,", "1.1,1,Kerbs,percent,", "1.2,1,Drains,percent,", "2,,Signs,percent,",
      "3,,Lights,percent,", "4,,Fence,percent,", "5,,Paving,percent,",
    ],
    budgets: small.flat_map(code => monthly(code, 500, months: 2))
      + ["4,2026-02,1000"]
      + monthly("5", 20_000, months: 2),
    progress: small.map(code => "{code},2026-01-31,50,") + ["5,2026-01-31,50,"],
    costs: [
      "1.1,2026-01-31,500", "1.2,2026-01-31,490", "2,2026-01-31,700", "3,2026-01-31,500",
      "5,2026-01-31,20000",
    ],
    statements: [
      "1.1,2026-01-31,0,0,0,1200",
      "1.2,2026-01-31,0,0,0,1200.01",
      "3,2026-01-31,1500,0,0,",
      "4,2026-01-31,0,0,0,2000",
    ],
    has_estimates: true,
  }

  bridge = Sheets {
    ..half_done_in_january().with_estimates(["1,2026-01-31,0,0,0,3000"]),
    project: "Q",
    name: "Bridge",
    budgets: monthly("1", 500, months: 2),
    costs: ["1,2026-01-31,700"],
  }

  report_on([road, bridge], "2026-01-31", "--overrun-above 20").expect_hidden([
    "P 2 P 0.99 0.71 200.00 400.00 Signs",
    "Q Roads 0.98 0.71 200.00 2,000.00 Bridge",
    "P 3 P 0.99 1.00 0.00 500.00 Lights",
    "P 4 P 0.99 - 0.00 1,000.00 Fence",
    "P 1.2 P 1 1.01 1.02 -10.00 200.01 Drains",
  ])
}
