// How an approved change order affects what a package has earned, and when it finished.
import server/scenarios
import ./sheets { Sheets, expect_refusal, monthly, report_on }

// Half a year's work was finished over budget on June 30, and gains more budget the next day.
fn finished_then_extended() -> Sheets {
  Sheets {
    budgets: monthly("1", 1_000_000, months: 6),
    changes: ["CO-1,1,2026-10,3000000,approved,2026-07-01"],
    progress: ["1,2026-06-30,100,"],
    costs: ["1,2026-06-30,8000000"],
  }
}

test "approving more budget doesn't erase an overrun" with scenarios {
  report_on([finished_then_extended()], "2026-07-01").expect_rows([
    "P 6,000,000.00 6,000,000.00 8,000,000.00 0.75 1.00 1.00 CRITICAL Ring road",
    "P 9,000,000.00 12,000,000.00 3,000,000.00 0.00 2026-10-31 2026-10-31 0",
    "1. P CRITICAL 3,000,000.00 0 CPI 0.75",
  ])
}

test "a later update earns the added budget, and finishes the package again" with scenarios {
  var sheets = finished_then_extended()
  sheets.progress.push("1,2026-10-25,100,")
  report_on([sheets], "2026-10-31").expect_rows([
    "P 9,000,000.00 9,000,000.00 8,000,000.00 1.12 1.00 1.02 healthy Ring road",
    "P 9,000,000.00 8,000,000.00 -1,000,000.00 0.00 2026-10-31 2026-10-25 -6 finished",
  ])
}

test "a finished package that gains budget can go stale" with scenarios {
  var sheets = finished_then_extended()
  sheets.breakdown.push("2,,Lighting,percent,")
  sheets.budgets += monthly("2", 100_000, months: 10)
  sheets.progress.push("2,2026-08-31,80,")
  sheets.costs = ["1,2026-06-30,6000000", "2,2026-08-31,800000"]
  report_on([sheets], "2026-08-31").expect_rows([
    "P 6,800,000.00 6,800,000.00 6,800,000.00 1.00 1.00 1.00 STALE Ring road",
    "P 10,000,000.00 10,000,000.00 0.00 0.00 2026-10-31 2026-10-31 0",
    "1. P STALE 0.00 0 no recent update for package 1",
  ])
}

test "an update earns a change approved on its own date, but not a day later" with scenarios {
  sheets = Sheets {
    breakdown: ["1,,Survey,0/100,", "2,,Training,50/50,", "3,,Works,percent,"],
    budgets: monthly("1", 100, months: 6)
      + monthly("2", 100, months: 12)
      + monthly("3", 100, months: 12),
    changes: [1, 2, 3].map(package => "CO-1,{package},2026-10,300,approved,2026-06-29"),
    progress: ["1,2026-06-28,100,", "2,2026-06-28,75,", "3,2026-06-29,40,"],
    costs: [1, 2, 3].map(package => "{package},2026-06-30,600"),
  }

  report_on([sheets], "2026-06-30").expect_rows([
    "1 600.00 600.00 600.00 1.00 1.00 Survey",
    "2 600.00 600.00 600.00 1.00 1.00 Training",
    "3 600.00 600.00 600.00 1.00 1.00 Works",
    "P 3,900.00 3,900.00 0.00 0.00 2026-12-31 2026-12-31 0",
    "P 2 900.00 600.00 300.00 Training",
  ])
}

test "units and milestones earn a change at once, but don't claim it" with scenarios {
  sheets = Sheets {
    breakdown: ["1,,Paving,units,15", "2,,Bridge,milestones,"],
    budgets: monthly("1", 100, months: 12) + monthly("2", 100, months: 12),
    changes: [1, 2].map(package => "CO-1,{package},2026-12,300,approved,2026-06-29"),
    milestones: ["2,Piles,6,2026-06-20", "2,Deck,6,", "2,Ramp,3,"],
    progress: ["1,2026-06-28,50,6", "2,2026-06-28,60,"],
    costs: ["1,2026-06-30,600", "2,2026-06-30,600"],
  }

  report_on([sheets], "2026-06-30").expect_rows([
    "1 600.00 600.00 600.00 1.00 1.00 Paving",
    "2 600.00 600.00 600.00 1.00 1.00 Bridge",
    "P 3,000.00 3,000.00 0.00 0.00 2026-12-31 2026-12-31 0",
    "P 2 720.00 600.00 120.00 Bridge",
  ])
}

// A year's work that's 52.5 percent done on July 9, and loses its last months on July 10.
fn cut_short(months: Int) -> Sheets {
  Sheets {
    budgets: monthly("1", 1_000_000, months: 12),
    changes: List.filled_by(months, at => {
      "CO-1,1,2026-{(12 - at).zero_pad(2)},-1000000,approved,2026-07-10"
    }),
    progress: ["1,2026-07-09,52.5,"],
    costs: ["1,2026-06-30,6000000"],
  }
}

test "cutting future work leaves what's been earned" with scenarios {
  report_on([cut_short(months: 4)], "2026-07-10").expect_rows([
    "P 6,322,580.64 6,300,000.00 6,000,000.00 1.05 0.99 0.99 healthy Ring road",
    "P 8,000,000.00 7,619,047.62 -380,952.38 0.00 2026-08-31 2026-09-01 1",
  ])
}

test "a cut below what's earned finishes a package on the day of approval" with scenarios {
  report_on([cut_short(months: 6)], "2026-07-31").expect_rows([
    "P 6,000,000.00 6,000,000.00 6,000,000.00 1.00 1.00 0.94 AT RISK Ring road",
    "P 6,000,000.00 6,000,000.00 0.00 0.00 2026-06-30 2026-07-10 10 finished",
    "1. P AT RISK 0.00 10 SPI(t) 0.94",
  ])
}

test "a started 50/50 package that's cut to what it has earned is finished" with scenarios {
  projects = [("P", "-500"), ("Q", "-499.99")].map(((project, cut)) => Sheets {
    project,
    breakdown: ["1,,Pumps,50/50,"],
    budgets: monthly("1", 500, months: 2),
    changes: ["CO-1,1,2026-02,{cut},approved,2026-02-05"],
    progress: ["1,2026-01-31,30,"],
    costs: ["1,2026-01-31,400"],
  })

  report_on(projects, "2026-02-10").expect_rows([
    "Q 500.00 500.00 400.00 1.25 1.00 1.00 healthy Ring road",
    "P 500.00 400.00 -100.00 0.00 2026-01-31 2026-02-05 5 finished",
    "Q 500.01 500.01 0.00 0.00 2026-02-28 2026-02-28 0",
    "1. P AT RISK -100.00 5 SPI(t) 0.86",
  ])
}

test "an earlier budget that's needed and doesn't fit is refused" with scenarios {
  huge = "50000000000000000"
  updated_on = each("2026-01-31", "2026-02-15")
  sheets = Sheets {
    budgets: ["1,2026-01,{huge}"],
    changes: ["A,1,2026-02,{huge},approved,2026-02-01", "B,1,2026-02,-{huge},approved,2026-03-01"],
    progress: ["1,{updated_on},100,"],
  }

  expect_refusal([sheets], "2026-03-01", "package 1 of P: a total or a forecast is too large")
}
