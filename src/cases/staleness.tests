// When an old update or an old statement makes a project stale.
import server/scenarios
import ./sheets { Sheets, half_done_in_june, monthly, report_on }

test "unless an option says otherwise, an update is fresh for 35 days" with scenarios {
  (as_of, health) = each(("2026-03-07", "healthy"), ("2026-03-08", "STALE"))
  sheets = Sheets {
    budgets: monthly("1", 100, months: 1),
    progress: ["1,2026-01-31,100,"],
    costs: ["1,2026-01-31,100"],
  }

  report_on([sheets], as_of)
    .expect_rows(["P 100.00 100.00 100.00 1.00 1.00 1.00 {health} Ring road"])
}

// Half of a year's work is done, and none of it is paid for.
fn stated_on(project: Str, date: Str, updated_on: Str = "2026-06-30") -> Sheets {
  Sheets {
    ..half_done_in_june().with_statements(["1,{date},1200,600,0"]),
    project,
    progress: ["1,{updated_on},50,"],
    costs: [],
  }
}

// The last statement is for March 30.
fn finished_on(project: Str, date: Str) -> Sheets {
  Sheets {
    project,
    budgets: monthly("1", 100, months: 3),
    progress: ["1,{date},100,", "1,2026-06-30,100,"],
    statements: ["1,2026-03-30,300,300,0"],
  }
}

test "an old statement makes a project stale, if its work has gone on since" with scenarios {
  with_effort = Sheets {
    ..stated_on("Q", "2026-05-25"),
    breakdown: ["1,,Works,percent,", "2,,Supervision,effort,"],
    budgets: monthly("1", 100, months: 12) + monthly("2", 10, months: 12),
    statements: ["2,2026-05-25,120,60,0", "1,2026-05-25,1200,600,0"],
  }

  projects = [
    stated_on("P", "2026-05-26"),
    with_effort,
    finished_on("R", "2026-03-30"),
    finished_on("S", "2026-03-31"),
    stated_on("T", "2026-06-30", updated_on: "2026-05-25"),
    stated_on("U", "2026-05-25", updated_on: "2026-05-25"),
  ]
  report_on(projects, "2026-06-30").expect_rows([
    "Portfolio 3,060.00 3,060.00 3,060.00 1.00 1.00 1.00 STALE",
    "P 600.00 600.00 600.00 1.00 1.00 1.00 healthy Ring road",
    "R 300.00 300.00 300.00 1.00 1.00 1.01 healthy Ring road",
    "1. Q STALE 0.00 0 no recent statement for package 1, 2",
    "2. S STALE 0.00 0 no recent statement for package 1",
    "3. T STALE 0.00 0 no recent update for package 1",
    "4. U STALE 0.00 0 no recent update for package 1; no recent statement for package 1",
  ])
}
