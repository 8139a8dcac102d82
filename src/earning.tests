import ./baseline { BudgetLine }
import ./calendar { day, month_of }

fn april_budget() -> Baseline {
  Baseline([BudgetLine { month: month_of("2026-04"), amount: 900 }], [], day("2026-04-10"))
}

fn update(date: Str, percent: Percent) -> Update { Update { date: day(date), percent } }

fn earned_on_april_10(method: Method, updates: [Update]) -> Amount {
  earned(method, updates, april_budget(), day("2026-04-10"))
}

fn earns(measure: Measure, percent: Percent, installed: Quantity = 0) -> Amount {
  earned_on_april_10(:reported(measure), [Update { date: day("2026-04-10"), percent, installed }])
}

test "each measure earns by its own rule, whatever is claimed" {
  expect earns(:zero_hundred, 99.99) == 0 and earns(:zero_hundred, 100) == 900
  expect earns(:fifty_fifty, 0) == 0 and earns(:fifty_fifty, 0.01) == 450
  expect earns(:fifty_fifty, 99.99) == 450 and earns(:fifty_fifty, 100) == 900
  expect earns(:percent, 12.5) == 112.50
  expect earns(:units(30), 90, installed: 10) == 300
}

test "work beyond the scope earns only the budget" {
  expect earns(:percent, 130) == 900
  expect earns(:units(30), 100, installed: 45) == 900
}

test "the latest update by the report's date counts, even if it's lower" {
  updates = [update("2026-04-11", 100), update("2026-04-09", 20), update("2026-04-01", 50)]
  expect earned_on_april_10(:reported(:percent), updates) == 180
  expect earned_on_april_10(:reported(:percent), []) == 0
}

test "milestones earn their weights once they're achieved" {
  method = Method.milestones([
    Milestone { weight: 1, achieved_on: day("2026-04-10") },
    Milestone { weight: 2, achieved_on: day("2026-04-11") },
    Milestone { weight: 6, achieved_on: none },
  ])
  expect earned_on_april_10(method, [update("2026-04-10", 100)]) == 100
}

test "level of effort earns what was planned" {
  expect earned_on_april_10(:level_of_effort, []) == 300
}

fn finish(method: Method, updates: [Update]) -> Date? {
  finished_on(method, updates, april_budget(), day("2026-06-30"))
}

test "a package that was reopened finishes when it's completed again" {
  reopened = [update("2026-04-01", 100), update("2026-04-02", 90)]
  expect finish(:reported(:percent), reopened[..1]) == day("2026-04-01")
  expect finish(:reported(:percent), reopened) is none

  completed = reopened[..] + [update("2026-06-01", 100), update("2026-05-01", 100)]
  expect finish(:reported(:percent), completed) == day("2026-05-01")
}

test "other packages finish at their last milestone or month" {
  milestones =
    ["2026-05-09", "2026-04-02"].map(date => Milestone { weight: 1, achieved_on: day(date) })
  expect finish(:milestones(milestones), []) == day("2026-05-09")
  expect finish(:level_of_effort, []) == day("2026-04-30")
}
