// How estimates and the `50/50` method affect a package's final cost.
import server/scenarios
import ./sheets {
  Sheets, expect_refusal, half_done_in_january, half_done_in_june, monthly, report_on,
}

test "an estimate replaces the forecast from a package's early costs" with scenarios {
  projects = [("P", "100500000"), ("Q", "")].map(((project, estimate)) => Sheets {
    project,
    breakdown: ["1,,Design,percent,", "2,,Build,percent,"],
    budgets: monthly("1", 2_000_000, months: 6)
      + ["2,2026-06,1000000"]
      + monthly("2", 16_500_000, months: 12)[6..],
    progress: ["1,2026-06-30,100,", "2,2026-06-30,1,"],
    costs: ["1,2026-06-30,12000000", "2,2026-06-30,1500000"],
    statements: ["2,2026-06-30,100000000,1500000,0,{estimate}"],
    has_estimates: true,
  })

  report_on(projects, "2026-06-30").expect_rows([
    "P 13,000,000.00 13,000,000.00 13,500,000.00 0.96 1.00 1.00 healthy Ring road",
    "Portfolio 224,000,000.00 274,500,000.00 50,500,000.00 0.00 2026-12-31 2026-12-31 0",
    "2 100,000,000.00 100,500,000.00 500,000.00 0.00",
    "1. Q AT RISK 50,000,000.00 0 forecast over budget",
    "P 2 P 0.96 0.66 500,000.00 500,000.00 Build",
    "Q 2 Q 0.96 0.66 500,000.00 50,000,000.00 Build",
  ])
}

test "only the statement that counts gives an estimate" with scenarios {
  packages = ["1.1", "1.2", "2", "3"]
  sheets = Sheets {
    breakdown: [
      "1,,Civil,,", "1.1,1,Paving,percent,", "1.2,1,Drains,percent,", "2,,Signs,percent,",
      "3,,Lights,percent,",
    ],
    budgets: packages.flat_map(code => monthly(code, 100, months: 12)),
    progress: packages.map(code => "{code},2026-06-30,50,"),
    costs: packages.map(code => "{code},2026-06-30,610"),
    statements: [
      "1.1,2026-06-30,1000,610,0,1150.25",
      "1.1,2026-05-31,1000,500,0,1500",
      "1.2,2026-05-31,1000,500,0,1500",
      "1.2,2026-06-30,1000,610,0,",
      "2,2026-06-30,1000,610,0,1300",
      "2,2026-07-01,1000,610,0,9000",
    ],
    has_estimates: true,
  }

  report_on([sheets], "2026-06-30").expect_rows([
    "P 4,800.00 4,890.25 90.25 0.00 2026-12-31 2026-12-31 0",
    "1 2,400.00 2,370.25 -29.75 0.00",
    "1.1 1,200.00 1,150.25 -49.75 0.00",
    "1.2 1,200.00 1,220.00 20.00 0.00",
    "2 1,200.00 1,300.00 100.00 0.00",
    "3 1,200.00 1,220.00 20.00 0.00",
  ])
}

test "an estimate counts whether its package is waiting, finished or cancelled" with scenarios {
  sheets = Sheets {
    breakdown: [
      "1,,Survey,0/100,", "2,,Paving,units,10", "3,,Fence,50/50,", "4,,Lighting,percent,",
      "5,,Supervision,effort,",
    ],
    budgets: monthly("5", 10, months: 12)
      + ["1,2026-06,1000", "2,2026-09,5000", "3,2026-10,300", "4,2026-08,500"],
    changes: ["CO-1,4,2026-08,-500,approved,2026-06-10"],
    progress: ["1,2026-06-30,100,"],
    costs: ["1,2026-06-30,1000", "5,2026-06-30,60"],
    statements: [
      "1,2026-06-30,1000,1000,0,1100",
      "2,2026-06-30,0,0,0,5400",
      "3,2026-06-30,0,0,0,0",
      "4,2026-06-30,0,0,0,50",
      "5,2026-06-30,120,60,0,150",
    ],
    has_estimates: true,
  }

  report = report_on([sheets], "2026-06-30")
  report.expect_rows([
    "P 1,060.00 1,060.00 1,060.00 1.00 1.00 1.00 healthy Ring road",
    "P 6,420.00 6,700.00 280.00 0.00 2026-12-31 2026-12-31 0",
    "1 1,000.00 1,100.00 100.00 0.00",
    "2 5,000.00 5,400.00 400.00 0.00",
    "3 300.00 0.00 -300.00 0.00",
    "4 0.00 50.00 50.00 0.00",
    "5 120.00 150.00 30.00 0.00",
  ])
  report.expect_hidden([
    "P 4 P 1.00 - 0.00 50.00 Lighting",
    "P 5 P 1.00 1.00 0.00 30.00 Supervision",
  ])
}

test "an estimate can put a project at risk, and ranks it" with scenarios {
  projects = [("P", "1320"), ("Q", "1320.01"), ("R", "1800")].map(((project, estimate)) => {
    Sheets { ..half_done_in_june().with_estimates(["1,2026-06-30,1200,600,0,{estimate}"]), project }
  })

  report = report_on(projects, "2026-06-30")
  report.expect_rows([
    "Portfolio 1,800.00 1,800.00 1,800.00 1.00 1.00 1.00 AT RISK",
    "P 600.00 600.00 600.00 1.00 1.00 1.00 healthy Ring road",
    "1. R AT RISK 600.00 0 forecast over budget",
    "2. Q AT RISK 120.01 0 forecast over budget",
  ])
  report.expect_hidden(["Q 1 Q 1.00 1.00 0.00 120.01 Works", "R 1 R 1.00 1.00 0.00 600.00 Works"])
}

test "an estimate may win an overrun back, but doesn't excuse a poor CPI" with scenarios {
  road = Sheets {
    ..half_done_in_june().with_estimates(["2,2026-06-30,1000,800,0,1250"]),
    breakdown: ["1,,Works,percent,", "2,,Drains,percent,"],
    budgets: monthly("1", 1000, months: 12) + monthly("2", 100, months: 12),
    progress: ["1,2026-06-30,50,", "2,2026-06-30,50,"],
    costs: ["1,2026-06-30,5800", "2,2026-06-30,800"],
  }

  bridge = Sheets {
    ..half_done_in_june().with_estimates(["1,2026-06-30,1000,750,0,1200"]),
    project: "Q",
    name: "Bridge",
    costs: ["1,2026-06-30,750"],
  }

  report_on([road, bridge], "2026-06-30").expect_rows([
    "Portfolio 14,400.00 14,050.00 -350.00 0.00 2026-12-31 2026-12-31 0",
    "1. Q CRITICAL 0.00 0 CPI 0.80",
    "P 2 P 1.00 0.75 200.00 50.00 Drains",
    "Q Roads 0.97 0.80 150.00 0.00 Bridge",
  ])
}

fn spent_by_january(project: Str, take costs: List<Text>, take statements: List<Text>) -> Sheets {
  Sheets { ..half_done_in_january().with_estimates(statements), project, costs }
}

test "spending past an estimate doesn't make the remaining work free" with scenarios {
  projects = [
    spent_by_january("P", ["1,2026-01-31,2200"], ["1,2026-01-05,0,0,0,2100"]),
    spent_by_january("Q", ["1,2026-01-31,1200"], []),
    spent_by_january("R", ["1,2026-01-31,2200"], ["1,2026-01-05,0,0,0,2200"]),
    spent_by_january("S", ["1,2026-01-31,2300"], ["1,2026-01-31,2400,0,800,2100"]),
    spent_by_january("T", [], ["1,2026-01-31,0,2100.01,0,2100"]),
  ]
  report_on(projects, "2026-01-31").expect_rows([
    "P 2,000.00 4,400.00 2,400.00 0.00 2026-02-28 2026-02-28 0",
    "Portfolio 10,000.00 15,600.02 5,600.02 0.00 2026-02-28 2026-02-28 0",
    "1. P CRITICAL 2,400.00 0 CPI 0.45",
    "2. T CRITICAL 2,200.02 0 CPI 0.47",
    "3. Q CRITICAL 400.00 0 CPI 0.83",
    "4. S CRITICAL 400.00 0 CPI 0.66",
    "5. R CRITICAL 200.00 0 CPI 0.45",
  ])
}

test "a column of blank estimates changes nothing" with scenarios {
  without = half_done_in_june().with_statements(["1,2026-06-30,1000,700,50"])
  blank = half_done_in_june().with_estimates(["1,2026-06-30,1000,700,50,"])
  expect report_on([blank], "2026-06-30") == report_on([without], "2026-06-30")
}

test "a malformed estimate is refused" with scenarios {
  expect_refusal(
    [half_done_in_june().with_estimates(["1,2026-06-30,1200,600,0,TBD"])],
    "2026-06-30",
    "statements.csv:2: estimate: must be a number with at most 2 decimal places",
  )
}

test "a negative estimate is refused, even one that doesn't count yet" with scenarios {
  sheets = half_done_in_june()
    .with_estimates(["1,2026-06-30,1200,600,0,1300", "1,2026-07-31,1200,700,0,-0.01"])
  expect_refusal([sheets], "2026-06-30", "statements.csv:3: estimate: must be at least 0")
}

test "starting a 50/50 package doesn't cancel another's overrun" with scenarios {
  sheets = Sheets {
    breakdown: ["1,,Works,percent,", "2,,Pumps,50/50,"],
    budgets: monthly("1", 1000, months: 2) + ["2,2026-02,10000"],
    progress: ["1,2026-01-31,10,", "2,2026-01-31,0.01,"],
    costs: ["1,2026-01-31,1000", "2,2026-01-31,1"],
  }

  report_on([sheets], "2026-01-31").expect_rows([
    "2 10,000.00 10,000.00 0.00 0.00",
    "P 1,000.00 5,200.00 1,001.00 5.19 5.20 1.20 AT RISK Ring road",
    "P 12,000.00 20,000.00 8,000.00 0.00 2026-02-28 2026-02-18 -10",
    "1. P AT RISK 8,000.00 -10 forecast over budget",
    "P 1 P 5.19 0.20 800.00 8,000.00 Works",
  ])
}

test "a 50/50 package forecasts a saving only if it's finished or its estimate stands"
    with scenarios {
  packages = [1, 2, 3, 4, 5, 6]
  costs = [400, 520, 900, 400, 400, 400]
  sheets = Sheets {
    breakdown: packages.map(
      code => "{code},,Pump {code},{if code == 6 { "percent" } else { "50/50" }},"
    ),
    budgets: packages.flat_map(code => monthly("{code}", 500, months: 2)),
    progress: packages.map(code => "{code},2026-01-31,{if code == 3 { 100 } else { 50 }},"),
    costs: packages.map(code => "{code},2026-01-31,{costs[code - 1]}"),
    statements: ["4,2026-01-31,0,0,0,850", "5,2026-01-31,0,0,0,300"],
    has_estimates: true,
  }

  report_on([sheets], "2026-01-31").expect_rows([
    "1 1,000.00 1,000.00 0.00 0.00",
    "2 1,000.00 1,040.00 40.00 0.00",
    "3 1,000.00 900.00 -100.00 0.00",
    "4 1,000.00 850.00 -150.00 0.00",
    "5 1,000.00 1,000.00 0.00 0.00",
    "6 1,000.00 800.00 -200.00 0.00",
    "P 6,000.00 5,590.00 -410.00 0.00 2026-02-28 2026-02-24 -4",
  ])
}
