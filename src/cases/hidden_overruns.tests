// Which overruns are listed as hidden, and inside which total.
import server/scenarios
import ./sheets { Sheets, half_done_in_january, monthly, report_on }

// Kerbs and drains in a summary, and paving beside it, which were all finished in January.
fn finished_street(budgets: [Int], costs: [Int]) -> Sheets {
  packages = ["1.1", "1.2", "2"]
  Sheets {
    breakdown: [
      "1,,Civil,,", "1.1,1,Kerbs,percent,", "1.2,1,Drains,percent,", "2,,Paving,percent,",
    ],
    budgets: List.filled_by(packages.size, at => "{packages[at]},2026-01,{budgets[at]}"),
    progress: packages.map(code => "{code},2026-01-31,100,"),
    costs: List.filled_by(packages.size, at => "{packages[at]},2026-01-31,{costs[at]}"),
  }
}

test "a poor CPI is listed in the nearest total above it that looks healthy" with scenarios {
  road = finished_street(budgets: [100, 100, 9000], costs: [160, 100, 8800])
  dam = Sheets {
    ..finished_street(budgets: [100, 900, 200], costs: [130, 880, 400]),
    program: "Water",
    project: "R",
    name: "Dam",
  }

  report_on([road, dam], "2026-01-31").expect_hidden([
    "R Portfolio 0.99 0.85 210.00 210.00 Dam",
    "P 1.1 P 1.01 0.62 60.00 60.00 Kerbs",
    "R 1.1 R 1 0.99 0.76 30.00 30.00 Kerbs",
  ])
}

test "a package that's estimated at three times its budget is a hidden overrun" with scenarios {
  sheets = Sheets {
    ..half_done_in_january().with_estimates(["1,2026-01-31,0,0,0,3000"]),
    breakdown: ["1,,Drains,percent,", "2,,Paving,percent,"],
    budgets: monthly("1", 500, months: 2) + monthly("2", 10_000, months: 2),
    progress: ["1,2026-01-31,50,", "2,2026-01-31,50,"],
    costs: ["1,2026-01-31,500", "2,2026-01-31,10000"],
  }

  report = report_on([sheets], "2026-01-31")
  report.expect_rows(["P 10,500.00 10,500.00 10,500.00 1.00 1.00 1.00 healthy Ring road"])
  report.expect_hidden(["P 1 P 1.00 1.00 0.00 2,000.00 Drains"])
}

test "a forecast overrun is listed once, in the nearest healthy total, whatever its cause"
    with scenarios {
  small = ["1.1", "1.2", "2", "3"]
  road = Sheets {
    breakdown: [
      "1,,Civil,,", "1.1,1,Kerbs,percent,", "1.2,1,Drains,percent,", "2,,Signs,percent,",
      "3,,Lights,percent,", "4,,Fence,percent,", "5,,Paving,percent,",
    ],
    budgets: small.flat_map(code => monthly(code, 500, months: 2))
      + ["4,2026-02,1000"]
      + monthly("5", 20_000, months: 2),
    progress: small.map(code => "{code},2026-01-31,50,") + ["5,2026-01-31,50,"],
    costs: [
      "1.1,2026-01-31,500", "1.2,2026-01-31,490", "2,2026-01-31,700", "3,2026-01-31,500",
      "5,2026-01-31,20000",
    ],
    statements: [
      "1.1,2026-01-31,0,0,0,1200",
      "1.2,2026-01-31,0,0,0,1200.01",
      "3,2026-01-31,1500,0,0,",
      "4,2026-01-31,0,0,0,2000",
    ],
    has_estimates: true,
  }

  bridge = Sheets {
    ..half_done_in_january().with_estimates(["1,2026-01-31,0,0,0,3000"]),
    project: "Q",
    name: "Bridge",
    budgets: monthly("1", 500, months: 2),
    costs: ["1,2026-01-31,700"],
  }

  report_on([road, bridge], "2026-01-31", "--overrun-above 20").expect_hidden([
    "P 2 P 0.99 0.71 200.00 400.00 Signs",
    "Q Roads 0.98 0.71 200.00 2,000.00 Bridge",
    "P 3 P 0.99 1.00 0.00 500.00 Lights",
    "P 4 P 0.99 - 0.00 1,000.00 Fence",
    "P 1.2 P 1 1.01 1.02 -10.00 200.01 Drains",
  ])
}
