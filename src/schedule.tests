import ./baseline { BudgetLine }
import ./calendar { day, month_of }

// 10 riyals a day in April and June, and a pause in May: 60 days of work in 91.
fn forecast(earned: Amount, as_of: Str, finished_on: Date? = none) -> Schedule {
  baselines = ["2026-06", "2026-04"].map(month => {
    Baseline([BudgetLine { month: month_of(month), amount: 300 }], [], day(as_of))
  })

  of_work(baselines, earned, finished_on, day(as_of)) else panic("there's a budget")
}

test "work that's on plan finishes when it's due, even in a pause" {
  expect forecast(0, "2026-01-01").days_late() == 0
  expect forecast(150, "2026-04-15").days_late() == 0
  expect forecast(300, each("2026-04-30", "2026-05-15", "2026-05-31")).days_late() == 0
  expect forecast(590, "2026-06-29").days_late() == 0
}

test "half the pace takes twice as long" {
  schedule = forecast(100, "2026-04-20")
  expect schedule.days_late() == 60 and schedule.time_index()?.text() == "0.60"
}

test "a part of a day counts" {
  expect forecast(19.99, "2026-04-02").days_late() == 0
  expect forecast(5, "2026-04-01").days_late() == 60
}

test "a small delay doesn't grow in a pause" {
  expect forecast(290, each("2026-04-30", "2026-05-31")).days_late() == 2
}

test "a lead is kept but doesn't grow" { expect forecast(200, "2026-04-10").days_late() == -10 }

test "work that hasn't begun slips day for day" {
  expect forecast(0, "2026-04-20").days_late() == 20
}

test "work that's nearly done but long overdue isn't on time" {
  schedule = forecast(599.99, "2026-12-31")
  expect schedule.finish == day("2027-01-01").day_number()
  expect schedule.time_index()?.text() == "0.32" and schedule.is_overdue(day("2026-12-31"))
}

test "finished work keeps its real date" {
  schedule = forecast(600, "2026-12-31", finished_on: day("2026-07-05"))
  expect schedule.days_late() == 5 and not schedule.is_overdue(day("2026-12-31"))
  expect forecast(600, "2026-12-31", finished_on: day("2026-01-05")).time_index() is none
}

test "a crawl may finish beyond the calendar" {
  expect day_text(forecast(0.01, "9999-12-31").finish) == "after 9999"
}

test "a group finishes with its last project" {
  early = Schedule { start: 0, due: 50, finish: 40, is_finished: true }
  late = Schedule { start: 10, due: 30, finish: 70, is_finished: false }
  expect spanning([early, late]) == Schedule { start: 0, due: 50, finish: 70, is_finished: false }
  expect spanning([]) is none and of_work([], 0, none, day("2026-01-01")) is none
}
