import ./baseline { BudgetLine }
import ./calendar { day, month_of }

// 10 riyals a day in April and June, and a pause in May: 60 days of work in 91.
fn forecast(earned: Amount, as_of: Str, finished_on: Date? = none) -> Schedule {
  baselines = ["2026-06", "2026-04"].map(month => {
    Baseline([BudgetLine { month: month_of(month), amount: 300 }], [], day(as_of))
  })

  of_work(baselines, earned, finished_on, day(as_of)) else panic("there's a budget")
}

test "work that's on plan finishes when it's due, even in a pause" {
  expect forecast(0, "2026-01-01").days_late() == 0
  expect forecast(150, "2026-04-15").days_late() == 0
  expect forecast(300, each("2026-04-30", "2026-05-15", "2026-05-31")).days_late() == 0
  expect forecast(590, "2026-06-29").days_late() == 0
}

test "half the pace takes twice as long" {
  schedule = forecast(100, "2026-04-20")
  expect schedule.days_late() == 60 and schedule.time_index()?.text() == "0.60"
}

test "a part of a day counts" {
  expect forecast(19.99, "2026-04-02").days_late() == 0
  expect forecast(5, "2026-04-01").days_late() == 60
}

test "a small delay doesn't grow in a pause" {
  expect forecast(290, each("2026-04-30", "2026-05-31")).days_late() == 2
}

test "a lead is kept but doesn't grow" { expect forecast(200, "2026-04-10").days_late() == -10 }

test "a lead is taken off the due date, even into a pause" {
  expect forecast(450, "2026-04-10").finish == day("2026-05-26").day_number()
}

type Pause = Int where 0 <= it <= 14
type Halalas = Int where 1 <= it <= 100_000

// Each month of the plan comes after a pause of some months, which may be none.
type Plan = List<(Pause, Halalas)> where 1 <= it.size <= 5

test "whatever its pauses, work is forecast as many days early as it's ahead" (
  plan: Plan,
  progress: u8,
  age: u8,
) {
  var lines = List<BudgetLine>(), month = month_of("2025-12")
  for (pause, halalas) in plan {
    month = month.plus_months(pause + 1) else panic("it's a few years on")
    lines.push(BudgetLine { month, amount: money.Sar.units(halalas) })
  }

  calendar = day("2025-12-31").through(month.last_day())
  as_of = calendar[calendar.size * age / 256]
  approved = Baseline(lines, [], as_of)
  earned = money.share(approved.total, progress, 256)

  // The budgeted days to come whose work is done. With a budget of a few halalas, days may follow
  // that add nothing to the plan, and those aren't a lead.
  var lead = 0
  for at, date in calendar {
    if date <= as_of or not lines.any(line => line.month == date.year_month()) { continue }
    if approved.planned_by(calendar[at - 1]) < earned and approved.planned_by(date) <= earned {
      lead += 1
    }
  }

  schedule = of_work([approved], earned, none, as_of) else panic("there's a budget")
  expect max(-schedule.days_late(), 0) == lead
}

test "work that hasn't begun slips day for day" {
  expect forecast(0, "2026-04-20").days_late() == 20
}

test "work that's nearly done but long overdue isn't on time" {
  schedule = forecast(599.99, "2026-12-31")
  expect schedule.finish == day("2027-01-01").day_number()
  expect schedule.time_index()?.text() == "0.32" and schedule.is_overdue(day("2026-12-31"))
}

test "finished work keeps its real date" {
  schedule = forecast(600, "2026-12-31", finished_on: day("2026-07-05"))
  expect schedule.days_late() == 5 and not schedule.is_overdue(day("2026-12-31"))
  expect forecast(600, "2026-12-31", finished_on: day("2026-01-05")).time_index() is none
}

test "a crawl may finish beyond the calendar" {
  expect day_text(forecast(0.01, "9999-12-31").finish) == "after 9999"
}

test "a group finishes with its last project" {
  early = Schedule { start: 0, due: 50, finish: 40, is_finished: true }
  late = Schedule { start: 10, due: 30, finish: 70, is_finished: false }
  expect spanning([early, late]) == Schedule { start: 0, due: 50, finish: 70, is_finished: false }
  expect spanning([]) is none and of_work([], 0, none, day("2026-01-01")) is none
}
