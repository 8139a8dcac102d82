import ./baseline { BudgetLine, Change }
import ./calendar { day, month_of }

fn april_budget() -> Baseline {
  Baseline([BudgetLine { month: month_of("2026-04"), amount: 900 }], [], day("2026-04-10"))
}

fn update(date: Str, percent: Percent) -> Update { Update { date: day(date), percent } }

fn earned_on_april_10(method: Method, updates: [Update]) -> Amount {
  earned(method, updates, april_budget(), day("2026-04-10"))
}

fn earns(measure: Measure, percent: Percent, installed: Quantity = 0) -> Amount {
  earned_on_april_10(:reported(measure), [Update { date: day("2026-04-10"), percent, installed }])
}

test "each measure earns by its own rule, whatever is claimed" {
  expect earns(:zero_hundred, 99.99) == 0 and earns(:zero_hundred, 100) == 900
  expect earns(:fifty_fifty, 0) == 0 and earns(:fifty_fifty, 0.01) == 450
  expect earns(:fifty_fifty, 99.99) == 450 and earns(:fifty_fifty, 100) == 900
  expect earns(:percent, 12.5) == 112.50
  expect earns(:units(30), 90, installed: 10) == 300
}

test "work beyond the scope earns only the budget" {
  expect earns(:percent, 130) == 900
  expect earns(:units(30), 100, installed: 45) == 900
}

test "the latest update by the report's date counts, even if it's lower" {
  updates = [update("2026-04-11", 100), update("2026-04-09", 20), update("2026-04-01", 50)]
  expect earned_on_april_10(:reported(:percent), updates) == 180
  expect earned_on_april_10(:reported(:percent), []) == 0
}

test "milestones earn their weights once they're achieved" {
  method = Method.milestones([
    Milestone { weight: 1, achieved_on: day("2026-04-10") },
    Milestone { weight: 2, achieved_on: day("2026-04-11") },
    Milestone { weight: 6, achieved_on: none },
  ])
  expect earned_on_april_10(method, [update("2026-04-10", 100)]) == 100
}

test "weights that don't fit in a sum are refused" {
  heavy = Milestone { weight: 5_000_000_000_000_000, achieved_on: none }
  expect earned_on_april_10(:milestones([heavy, heavy]), []) fails money.TooLarge {}
}

test "level of effort earns what was planned" {
  expect earned_on_april_10(:level_of_effort, []) == 300
}

fn finish(method: Method, updates: [Update]) -> Date? {
  finished_on(method, updates, april_budget(), day("2026-06-30"))
}

test "a package that was reopened finishes when it has earned its budget again" {
  reopened = [update("2026-04-01", 100), update("2026-04-02", 90)]
  expect finish(:reported(:percent), reopened[..1]) == day("2026-04-01")
  expect finish(:reported(:percent), reopened) is none

  redone = reopened[..] + [update("2026-06-01", 100), update("2026-05-01", 100)]
  expect finish(:reported(:percent), redone) == day("2026-05-01")
}

test "other packages finish at their last milestone or month" {
  milestones =
    ["2026-05-09", "2026-04-02"].map(date => Milestone { weight: 1, achieved_on: day(date) })
  expect finish(:milestones(milestones), []) == day("2026-05-09")
  expect finish(:level_of_effort, []) == day("2026-04-30")
}

// April's 900 with the changes that were approved on these dates, as seen at the end of June.
fn changed(approvals: [(Str, Sar)]) -> Baseline {
  month = month_of("2026-04")
  changes = approvals.map(((date, amount)) => {
    Change { line: BudgetLine { month, amount }, decision: :approved(day(date)) }
  })

  Baseline([BudgetLine { month, amount: 900 }], changes, day("2026-06-30"))
}

// What an update on April 10 has earned by the end of June, and when that finished the package.
fn outcome(percent: Percent, approvals: [(Str, Sar)]) -> (Amount, Date?) {
  (method, updates) = (Method.reported(:percent), [update("2026-04-10", percent)])
  (budget, as_of) = (changed(approvals), day("2026-06-30"))
  (earned(method, updates, budget, as_of), finished_on(method, updates, budget, as_of))
}

test "progress above 100 percent doesn't earn a later change" {
  expect outcome(130, [("2026-05-01", 100)]) == (900, none)
}

test "an update earns nothing if the budget was below zero that day" {
  expect outcome(100, [("2026-05-01", 500), ("2026-04-01", -1000)]) == (0, none)
}

test "a cut holds an update down only while it lasts" {
  expect outcome(50, [("2026-05-01", -450)]) == (450, day("2026-05-01"))
  expect outcome(50, [("2026-05-01", -800), ("2026-05-02", 200)]) == (300, day("2026-05-01"))
  expect outcome(50, [("2026-05-01", -800), ("2026-05-02", 800)]) == (450, none)
}

test "finishing is judged at each day's end, and needs a budget" {
  expect outcome(100, [("2026-05-01", 50), ("2026-05-01", -50)]) == (900, day("2026-04-10"))
  expect outcome(100, [("2026-05-01", 50), ("2026-05-02", -50)]) == (900, day("2026-05-02"))
  expect outcome(100, [("2026-05-01", -900), ("2026-05-02", 900)]) == (900, day("2026-05-02"))
  expect outcome(100, [("2026-05-01", -900)]) == (0, none)
  expect outcome(100, [("9999-12-31", 50)]) == (900, day("2026-04-10"))
}
