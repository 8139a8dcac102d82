// Forecasts a finish date by earned schedule, which is the time that the plan allowed for the value
// that has been earned. Unlike SPI, it doesn't drift back to 1 as a late project nears its end.
part proofs/funded_days

import time { Date, DayNumber, YearMonth }
import ./baseline { Baseline }
import ./earning { Closing }
import ./money { Amount }
import ./ratio { Ratio }

// Earned schedule is counted in parts of a day, since one whole day is a lot to a young project.
const ticks_per_day = 10_000

// `finish` is the day number of the real or forecast finish, which may be beyond any calendar.
pub data Schedule { start: DayNumber, due: DayNumber, finish: Int, is_finished: Bool }
  where start <= due

// Returns none if nothing has a budget. `finished_on` is when all of the work was done, if it is.
pub fn of_work(
  baselines: [Baseline],
  earned: Amount,
  finished_on: Date?,
  as_of: Date,
) -> Schedule? {
  claim if succeeds and result is some(schedule) and finished_on is none {
    schedule.finish > as_of.day_number() and not schedule.is_finished
  }

  // Rule 10: to finish some days early, work has to be ahead by that many of the plan's days.
  claim if succeeds
      and result is some(schedule)
      and finished_on is none
      and schedule.finish < schedule.due {
    is_ahead_by(schedule.due - schedule.finish, funded_days_in(baselines), baselines, earned, as_of)
  }

  claim if succeeds and baselines.any(baseline => baseline.total > 0) { result is not none }

  funded_days = funded_days_in(baselines)
  (start, due) = (try funded_days.first(), try funded_days.last())
  if finished_on is some(date) {
    return Schedule { start, due, finish: date.day_number(), is_finished: true }
  }

  today = as_of.day_number()
  passed = if funded_days.find_last_where(day => day <= today) is some(at) { at + 1 } else { 0 }
  elapsed_days = passed + max(today - due, 0)
  earned_ticks = earned_schedule(earned, funded_days.size, elapsed_days, days => {
    if days == 0 { return 0 }
    date = Date.from_day_number(funded_days[days - 1])
    money.total(baselines.map(baseline => baseline.planned_by(date)))
  })

  proof last_days_fit(funded_days, passed)
  spec last = earned_ticks / ticks_per_day - 1
  prove last < funded_days.size
  prove if last >= 0 {
    baselines.sum(baseline => baseline.planned_by(Date.from_day_number(funded_days[last])))
      <= earned
  }

  // A lead or a delay leaves out pauses, but moves the finish by that many days of the calendar.
  days_late = forecast_days(funded_days.size, elapsed_days, earned_ticks) - funded_days.size
  Schedule { start, due, finish: due + days_late, is_finished: false }
}

// At least that many funded days after `as_of` end on a day whose whole planned value is earned.
spec fn is_ahead_by(
  days: Int,
  funded_days: [DayNumber],
  baselines: [Baseline],
  earned: Amount,
  as_of: Date,
) -> Bool {
  any last in 0..funded_days.size {
    0 < days <= last + 1
      and funded_days[last + 1 - days] > as_of.day_number()
      and baselines.sum(baseline => baseline.planned_by(Date.from_day_number(funded_days[last])))
        <= earned
  }
}

// The days of the plan, in order. A month with no budget is a planned pause, and is left out so
// that waiting through it doesn't count as slow work.
fn funded_days_in(baselines: [Baseline]) -> List<DayNumber> {
  claim every baseline in baselines {
    if not baseline.months.is_empty() { not result.is_empty() }
  }

  claim every i in 1..result.size { result[i - 1] < result[i] }

  months = Set.of(baselines.flat_map(baseline => baseline.months.map(funded => funded.month)))
  in_order = months.keys().sorted()
  proof days_of_months_ascend(in_order)
  dates = in_order.flat_map(month => month.first_day().through(month.last_day()))
  dates.map(date => date.day_number())
}

// The time at which the plan reaches `earned`, in ticks. If the plan stays at that value for days,
// as a budget of a few halalas does, it's the day nearest to now.
fn earned_schedule<E>(
  earned: Amount,
  planned_days: Int,
  elapsed_days: Int,
  planned_after: fn(Int) -> Amount fails E,
) -> Int {
  require planned_days >= 0
  claim if succeeds and result >= ticks_per_day {
    result / ticks_per_day <= planned_days
      and planned_after(result / ticks_per_day) returns planned
      and planned <= earned
  }

  var reached = 0, beyond = planned_days + 1
  while beyond - reached > 1 {
    invariant 0 <= reached < beyond <= planned_days + 1
    invariant reached == 0
      or (planned_after(reached) returns _ and planned_after(reached) returns low and low <= earned)
    invariant beyond > planned_days
      or (planned_after(beyond) returns _ and planned_after(beyond) returns high and high >= earned)

    days = (reached + beyond) / 2
    planned = planned_after(days)
    if planned < earned or (planned == earned and days <= elapsed_days) {
      reached = days
    } else {
      beyond = days
    }
  }

  before = planned_after(reached)
  if earned == before { return reached * ticks_per_day }
  if beyond > planned_days { panic("no more is earned than the whole plan") }
  next_day = planned_after(beyond) - before
  part_of_day = (earned - before).units.mul_div(ticks_per_day, next_day.units, :floor)
    else panic("the plan passes what's earned on the next day")
  prove part_of_day <= ticks_per_day
  reached * ticks_per_day + part_of_day
}

// Late work keeps its pace. Work that's ahead keeps its lead, but isn't trusted to widen it, and
// work that has no pace yet takes as long as was planned.
fn forecast_days(planned_days: Int, elapsed_days: Int, earned_ticks: Int) -> Int {
  claim result > elapsed_days

  elapsed_ticks = elapsed_days * ticks_per_day
  days = if 0 < earned_ticks < elapsed_ticks {
    planned_days.mul_div(elapsed_ticks, earned_ticks, :half_up)
      else panic("both spans fit the calendar")
  } else {
    elapsed_days + planned_days - earned_ticks / ticks_per_day
  }

  max(days, elapsed_days + 1)
}

// Level of effort earns only as its plan goes by, so no lead elsewhere can end it sooner.
pub fn Schedule.after_effort(self, plan_ends: [Date]) -> Schedule {
  claim result.is_finished == @is_finished and result.finish >= @finish
  claim result.due == @due
  claim every end in plan_ends { result.finish >= end.day_number() }

  last = plan_ends.map(end => end.day_number()).max() else return self
  Schedule { ..self, finish: max(@finish, last) }
}

// Finished work wasn't over until its cancelled packages closed. Each of those was in good time for
// as long as its own plan lasted, so the due date moves too.
pub fn Schedule.after_closings(self, closings: [Closing]) -> Schedule {
  claim result.is_finished == @is_finished and result.finish >= @finish
  claim every closing in closings { result.finish >= closing.date.day_number() }

  var due = @due, finish = @finish
  for closing in closings {
    closed = closing.date.day_number()
    if closed < @finish { continue }
    finish = max(finish, closed)
    due = max(due, min(closed, closing.plan_end.day_number()))
  }

  Schedule { ..self, due, finish }
}

// A group of projects finishes when the last of them does.
pub fn spanning(parts: [Schedule]) -> Schedule? {
  claim if result is some(whole) {
    every part in parts { part.finish <= whole.finish }
  }

  claim if result is some(whole) {
    parts.all(part => whole.start <= part.start and part.due <= whole.due)
      and parts.any(part => part.start == whole.start)
      and parts.any(part => part.due == whole.due)
      and parts.any(part => part.finish == whole.finish)
      and whole.is_finished != parts.any(part => not part.is_finished)
  } else {
    parts.is_empty()
  }

  Schedule {
    start: try parts.map(part => part.start).min(),
    due: try parts.map(part => part.due).max(),
    finish: try parts.map(part => part.finish).max(),
    is_finished: parts.all(part => part.is_finished),
  }
}

pub fn Schedule.days_late(self) -> Int { @finish - @due }

pub fn Schedule.is_overdue(self, as_of: Date) -> Bool {
  not @is_finished and as_of.day_number() >= @due
}

// SPI(t): the planned duration over the forecast one.
pub fn Schedule.time_index(self) -> Ratio? {
  if @finish < @start { none } else { ratio.between(@due - @start + 1, @finish - @start + 1) }
}

pub fn day_text(day: Int) -> Text {
  if DayNumber.of(day) is some(number) { "{Date.from_day_number(number)}" } else { "after 9999" }
}
