// What puts a project at risk, and the reasons that the ranking gives.
import server/scenarios
import ./sheets { Sheets, monthly, report_on }

test "work with no costs is at risk, and the ranking says why" with scenarios {
  unbilled = Sheets {
    budgets: monthly("1", 1_000_000, months: 12),
    progress: ["1,2026-06-30,50,"],
    costs: ["1,2026-07-01,6000000"],
  }

  billed = Sheets {
    ..unbilled,
    program: "Water",
    project: "Q",
    name: "Dam",
    costs: ["1,2026-06-30,6000000"],
  }

  refunded = Sheets {
    ..billed,
    project: "R",
    name: "Well",
    budgets: monthly("1", 1000, months: 6),
    progress: ["1,2026-05-20,90,"],
    costs: ["1,2026-03-31,500", "1,2026-04-30,-500"],
  }

  waiting = Sheets {
    ..billed,
    project: "S",
    name: "Canal",
    budgets: monthly("1", 1000, months: 12)[6..],
    progress: [],
    costs: [],
  }

  report_on([unbilled, billed, refunded, waiting], "2026-06-30").expect_rows([
    "Portfolio 12,006,000.00 12,005,400.00 6,000,000.00 2.00 0.99 1.00 STALE",
    "Roads 6,000,000.00 6,000,000.00 0.00 - 1.00 1.00 AT RISK",
    "P 6,000,000.00 6,000,000.00 0.00 - 1.00 1.00 AT RISK Ring road",
    "Water 6,006,000.00 6,005,400.00 6,000,000.00 1.00 0.99 1.00 STALE",
    "Q 6,000,000.00 6,000,000.00 6,000,000.00 1.00 1.00 1.00 healthy Dam",
    "S 0.00 0.00 0.00 - - 1.00 not started Canal",
    "1. R AT RISK, STALE 0.00 20 SPI 0.90; SPI(t) 0.90; missed its finish date; no costs recorded; no recent update for package 1",
    "2. P AT RISK 0.00 0 no costs recorded",
  ])
}

// The works were due by June, and the building that follows them is a tenth done already.
fn building_early(project: Str, works_percent: Int, works_cost: Str, building_cost: Int) -> Sheets {
  Sheets {
    project,
    breakdown: ["1,,Works,percent,", "2,,Build,percent,"],
    budgets: monthly("1", 1000, months: 6) + monthly("2", 1000, months: 10)[6..],
    progress: ["1,2026-06-30,{works_percent},", "2,2026-06-30,10,"],
    costs: ["1,2026-06-30,{works_cost}", "2,2026-06-30,{building_cost}"],
  }
}

test "a final cost that's more than 10 percent over budget is at risk" with scenarios {
  projects = [
    building_early("P", 100, "6000", 500),
    building_early("Q", 100, "6000.01", 500),
    Sheets { ..building_early("R", 85, "5100", 600), program: "Water" },
  ]
  report_on(projects, "2026-06-30").expect_rows([
    "Roads 12,000.00 12,800.00 13,000.01 0.98 1.06 1.04 AT RISK",
    "P 6,000.00 6,400.00 6,500.00 0.98 1.06 1.04 healthy Ring road",
    "Q 6,000.00 6,400.00 6,500.01 0.98 1.06 1.04 AT RISK Ring road",
    "P 10,000.00 11,000.00 1,000.00 0.00 2026-10-31 2026-10-19 -12",
    "1. R AT RISK 2,000.00 27 SPI 0.91; SPI(t) 0.91; forecast over budget",
    "2. Q AT RISK 1,000.01 -12 forecast over budget",
  ])
}

test "a project that's exactly on a limit that the options set isn't past it" with scenarios {
  projects = [
    ("Roads", "P", "2026-01-21", "800"),
    ("Roads", "Q", "2026-01-31", "900"),
    ("Water", "R", "2026-01-31", "900.01"),
    ("Water", "S", "2026-01-20", "720"),
  ].map(((program, project, updated_on, cost)) => Sheets {
    program,
    project,
    budgets: monthly("1", 720, months: 2),
    progress: ["1,{updated_on},50,"],
    costs: ["1,2026-01-31,{cost}"],
  })

  options = "--stale-after 10 --at-risk-below 0.9 --critical-below 0.8 --overrun-above 30"
  report_on(projects, "2026-01-31", options).expect_rows([
    "Portfolio 2,880.00 2,880.00 3,320.01 0.86 1.00 1.00 AT RISK, STALE",
    "Roads 1,440.00 1,440.00 1,700.00 0.84 1.00 1.00 AT RISK",
    "P 720.00 720.00 800.00 0.90 1.00 1.00 healthy Ring road",
    "Portfolio 5,760.00 6,640.02 880.02 0.00 2026-02-28 2026-02-28 0",
    "1. R CRITICAL 360.02 0 CPI 0.79",
    "2. Q AT RISK 360.00 0 CPI 0.80",
    "3. S STALE 0.00 0 no recent update for package 1",
  ])
}

test "a project is judged even if it has no update, no open work or no budget" with scenarios {
  silent = Sheets { budgets: monthly("1", 1000, months: 6), costs: ["1,2026-02-10,250"] }
  finished = Sheets {
    project: "Q",
    budgets: ["1,2026-01,500"],
    progress: ["1,2026-01-31,100,"],
    costs: ["1,2026-01-31,500"],
  }

  waiting = Sheets {
    program: "Water",
    project: "R",
    name: "Dam",
    budgets: ["1,2026-09,700"],
    changes: ["CO-1,1,2026-02,300,rejected,"],
  }

  unfunded = Sheets {
    program: "Water",
    project: "S",
    progress: ["1,2026-03-31,40,"],
    costs: ["1,2026-03-31,80"],
  }

  report_on([silent, finished, waiting, unfunded], "2026-03-31").expect_rows([
    "Portfolio 3,500.00 500.00 830.00 0.60 0.14 1.00 CRITICAL, STALE",
    "Water 0.00 0.00 80.00 0.00 - 1.00 CRITICAL",
    "R 0.00 0.00 0.00 - - 1.00 not started Dam",
    "P 6,000.00 6,250.00 250.00 0.00 2026-06-30 2026-09-28 90",
    "Q 500.00 500.00 0.00 0.00 2026-01-31 2026-01-31 0 finished",
    "R 700.00 700.00 0.00 0.00 2026-09-30 2026-09-30 0",
    "S 0.00 80.00 80.00 0.00",
    "1. P CRITICAL, STALE 250.00 90 CPI 0.00; SPI 0.00; SPI(t) 0.66; never updated",
    "2. S CRITICAL 80.00 - CPI 0.00",
    "3. Q STALE 0.00 0 last updated on 2026-01-31",
  ])
}
