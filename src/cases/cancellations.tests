// How a package that's cut to nothing affects its project's dates.
import server/scenarios
import ./sheets { Sheets, expect_refusal, monthly, report_on }

// January's works were done on time, and its lighting was then 40 percent done.
fn lighting_changed_by(take changes: List<Text>) -> Sheets {
  Sheets {
    breakdown: ["1,,Works,percent,", "2,,Lighting,percent,"],
    budgets: ["1,2026-01,1000", "2,2026-01,100"],
    changes,
    progress: ["1,2026-01-31,100,", "2,2026-01-31,40,"],
    costs: ["1,2026-01-31,1000"],
  }
}

test "cancelling the last open package doesn't erase a delay" with scenarios {
  var sheets = lighting_changed_by(["CO-1,2,2026-01,-100,approved,2026-12-01"])
  sheets.progress[1] = "2,2026-11-30,10,"
  report_on([sheets], "2026-12-01").expect_rows([
    "Portfolio 1,000.00 1,000.00 1,000.00 1.00 1.00 0.09 CRITICAL",
    "P 1,000.00 1,000.00 1,000.00 1.00 1.00 0.09 CRITICAL Ring road",
    "P 1,000.00 1,000.00 0.00 0.00 2026-01-31 2026-12-01 304 finished",
    "1. P CRITICAL 0.00 304 SPI(t) 0.09",
  ])
}

test "a cancelled package is judged on the last day that it had a budget" with scenarios {
  restored = lighting_changed_by([
    "CO-02,2,2026-01,-100,approved,2026-02-02",
    "CO-10,2,2026-01,100,approved,2026-02-10",
    "CO-20,2,2026-01,-100,approved,2026-02-20",
  ])
  finished_by_a_cut = lighting_changed_by([
    "CO-04,2,2026-01,-60,approved,2026-02-04",
    "CO-20,2,2026-01,-40,approved,2026-02-20",
  ])
  nothing_left = Sheets {
    project: "R",
    name: "Tunnel",
    budgets: ["1,2026-01,100"],
    changes: ["CO-20,1,2026-01,-100,approved,2026-02-20"],
    progress: ["1,2026-01-31,40,"],
  }

  projects = [restored, Sheets { ..finished_by_a_cut, project: "Q" }, nothing_left]
  report_on(projects, "2026-02-28").expect_rows([
    "R 0.00 0.00 0.00 - - - not started Tunnel",
    "P 1,000.00 1,000.00 0.00 0.00 2026-01-31 2026-02-20 20 finished",
    "Q 1,000.00 1,000.00 0.00 0.00 2026-01-31 2026-02-04 4 finished",
    "R 0.00 0.00 0.00 0.00",
    "1. P CRITICAL 0.00 20 SPI(t) 0.60",
    "2. Q AT RISK 0.00 4 SPI(t) 0.88",
  ])
}

test "nothing about the day before a cancellation gets the report refused" with scenarios {
  // March is below zero, or else the two months together don't fit in an amount.
  huge = 50_000_000_000_000_000
  (march, finish) = each((-1, "2026-02-20"), (huge, "2026-02-10"))
  var sheets = lighting_changed_by([
    "A,2,2026-02,{huge},approved,2026-02-01",
    "A,2,2026-03,{march},approved,2026-02-01",
    "B,2,2026-01,-100,approved,2026-02-20",
    "B,2,2026-02,{-huge},approved,2026-02-20",
    "B,2,2026-03,{-march},approved,2026-02-20",
  ])
  last_update = each("2026-02-19", "2026-02-28")
  sheets.progress += ["2,2026-02-10,100,", "2,{last_update},100,"]
  sheets.costs += ["2,2026-02-19,-5", "2,2026-02-21,5"]
  report_on([sheets], "2026-02-28")
    .expect_rows(["P 1,000.00 1,000.00 0.00 0.00 {finish} {finish} 0 finished"])
}

test "an update on a day whose budget doesn't fit is refused, unless its package is cancelled"
    with scenarios {
  huge = "50000000000000000"
  var sheets = Sheets {
    ..lighting_changed_by([
      "A,2,2026-02,{huge},approved,2026-02-01",
      "B,2,2026-02,-{huge},approved,2026-02-20",
    ]),
    budgets: ["1,2026-01,1000", "2,2026-01,{huge}"],
    progress: ["1,2026-01-31,100,", "2,2026-02-10,100,"],
  }

  expect_refusal([sheets], "2026-02-28", "package 2 of P: a total or a forecast is too large")

  sheets.changes.push("B,2,2026-01,-{huge},approved,2026-02-20")
  report_on([sheets], "2026-02-28").expect_rows([
    "P 1,000.00 1,000.00 1,000.00 1.00 1.00 1.00 healthy Ring road",
    "P 1,000.00 1,000.00 0.00 0.00 2026-02-10 2026-02-10 0 finished",
  ])
}

// The works were due in March, and April's lighting is cancelled on April 20.
fn cancelled_in_april(project: Str, works_done_on: Str) -> Sheets {
  Sheets {
    project,
    breakdown: ["1,,Works,percent,", "2,,Lighting,milestones,"],
    budgets: monthly("1", 1000, months: 3) + ["2,2026-04,300"],
    changes: ["CO-1,2,2026-04,-300,approved,2026-04-20"],
    milestones: ["2,Lit,1,"],
    progress: ["1,{works_done_on},100,"],
    costs: ["1,2026-03-31,3000"],
  }
}

test "cancelling in good time invents no delay, and excuses no later work" with scenarios {
  var lit = cancelled_in_april("R", "2026-03-31")
  lit.breakdown[1] = "2,,Lighting,units,10"
  lit.milestones = []
  lit.progress.push("2,2026-04-05,100,10")
  projects = [
    cancelled_in_april("P", "2026-03-31"),
    cancelled_in_april("Q", "2026-04-20"),
    lit,
    cancelled_in_april("S", "2026-04-21"),
  ]
  report_on(projects, "2026-04-30").expect_rows([
    "Roads 12,000.00 12,000.00 12,000.00 1.00 1.00 0.99 healthy",
    "Roads 12,000.00 12,000.00 0.00 0.00 2026-04-20 2026-04-21 1 finished",
    "P 3,000.00 3,000.00 0.00 0.00 2026-04-20 2026-04-20 0 finished",
    "Q 3,000.00 3,000.00 0.00 0.00 2026-04-20 2026-04-20 0 finished",
    "R 3,000.00 3,000.00 0.00 0.00 2026-04-05 2026-04-05 0 finished",
    "S 3,000.00 3,000.00 0.00 0.00 2026-03-31 2026-04-21 21 finished",
    "1. S CRITICAL 0.00 21 SPI(t) 0.81",
  ])
}
