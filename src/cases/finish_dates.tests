// How supervision and pauses in the plan affect the finish that's forecast for open work.
import server/scenarios
import ./sheets { Sheets, monthly, report_on }

// A year's works that were all done by June 30, and some months of supervision at 1 percent of
// that.
fn supervised(supervision: Int, months: Int) -> Sheets {
  Sheets {
    breakdown: ["1,,Works,percent,", "2,,Supervision,effort,"],
    budgets: monthly("1", 100 * supervision, months: 12) + monthly("2", supervision, months),
    progress: ["1,2026-06-30,100,"],
    costs: ["1,2026-06-30,{1200 * supervision}", "2,2026-06-30,{6 * supervision}"],
  }
}

test "a project isn't forecast to finish before its supervision ends" with scenarios {
  report_on([supervised(10_000, months: 12)], "2026-06-30").expect_rows([
    "P 6,060,000.00 12,060,000.00 12,060,000.00 1.00 1.99 1.00 healthy Ring road",
    "Portfolio 12,120,000.00 12,120,000.00 0.00 0.00 2026-12-31 2026-12-31 0",
    "P 12,120,000.00 12,120,000.00 0.00 0.00 2026-12-31 2026-12-31 0",
  ])
}

test "only approved effort holds a forecast back, and a later forecast stands" with scenarios {
  var extended = supervised(10, months: 8)
  extended.changes = [
    "CO-1,2,2026-09,10,approved,2026-06-30",
    "CO-2,2,2026-10,10,approved,2026-07-01",
    "CO-3,2,2026-11,10,pending,",
  ]
  slow = Sheets {
    ..supervised(10, months: 8),
    program: "Water",
    project: "Q",
    progress: ["1,2026-06-30,24.75,"],
    costs: ["1,2026-06-30,2970", "2,2026-06-30,60"],
  }

  report_on([extended, slow], "2026-06-30").expect_rows([
    "P 6,060.00 12,060.00 12,060.00 1.00 1.99 1.33 healthy Ring road",
    "Roads 12,090.00 12,090.00 0.00 20.00 2026-12-31 2026-09-30 -92",
    "P 12,090.00 12,090.00 0.00 20.00 2026-12-31 2026-09-30 -92",
    "Q 12,080.00 12,080.00 0.00 0.00 2026-12-31 2028-01-04 369",
    "1. Q CRITICAL 0.00 369 SPI 0.50; SPI(t) 0.49",
  ])
}

// A first phase in January and February, and a second in February a year later.
fn two_phases(project: Str, take progress: List<Text>, take costs: List<Text>) -> Sheets {
  Sheets {
    project,
    breakdown: ["1,,Phase one,percent,", "2,,Phase two,percent,"],
    budgets: monthly("1", 1000, months: 2) + ["2,2027-02,1000"],
    progress,
    costs,
  }
}

test "a pause doesn't turn a lead of 28 days into a finish a year early" with scenarios {
  projects = [
    two_phases("P", ["1,2026-01-31,100,"], ["1,2026-01-31,2000"]),
    two_phases("Q", ["1,2026-01-31,99,"], ["1,2026-01-31,1980"]),
    two_phases(
      "R",
      ["1,2026-01-31,100,", "2,2026-01-31,50,"],
      ["1,2026-01-31,2000", "2,2026-01-31,500"],
    ),
    two_phases("S", ["1,2026-01-31,25,"], ["1,2026-01-31,500"]),
  ]
  report_on(projects, "2026-01-31").expect_rows([
    "P 3,000.00 3,000.00 0.00 0.00 2027-02-28 2027-01-31 -28",
    "Q 3,000.00 3,000.00 0.00 0.00 2027-02-28 2027-02-01 -27",
    "R 3,000.00 3,000.00 0.00 0.00 2027-02-28 2027-01-17 -42",
    "S 3,000.00 3,000.00 0.00 0.00 2027-02-28 2027-05-26 87",
    "P 1,000.00 2,000.00 2,000.00 1.00 2.00 1.07 healthy Ring road",
    "R 1,000.00 2,500.00 2,500.00 1.00 2.50 1.10 healthy Ring road",
    "1. S CRITICAL 0.00 87 SPI 0.50; SPI(t) 0.82",
  ])
}
