// The agreed methods of measurement, and the value that each of them earns.
import time { Date }
import ./baseline { Baseline }
import ./money { Amount, Sar }
import ./ratio { Ratio }

pub type Percent = Decimal(2) where it >= 0
pub type Quantity = Decimal(3) where it >= 0
pub type PositiveQuantity = Quantity where it > 0

// What a project says of a package on one day. Both numbers are totals to date.
pub data Update { date: Date, percent: Percent, installed: Quantity = 0 }

pub data Milestone { weight: PositiveQuantity, achieved_on: Date? }

pub type Method =
  | reported(Measure)
  | milestones(List<Milestone>)
  | level_of_effort  // Earns whatever was planned, as supervision does.

// The ways to earn from a package's latest update.
pub type Measure = zero_hundred | fifty_fifty | percent | units(total: PositiveQuantity)

pub fn earned(method: Method, updates: [Update], baseline: Baseline, as_of: Date) -> Amount {
  claim if succeeds { result <= baseline.total }

  match method {
    :reported(measure) => measure.earned(baseline, latest(updates, as_of) else return 0)
    :milestones(milestones) => earned_by_milestones(milestones, baseline.total, as_of)
    :level_of_effort => baseline.planned_by(as_of)
  }
}

pub fn Measure.earned(self, baseline: Baseline, update: Update) -> Amount {
  claim if succeeds { result <= baseline.total }

  // With nothing left to earn, an earlier budget that's too large mustn't stop the report.
  if baseline.total == 0 { return 0 }
  min(@worth(baseline, update), baseline.total)
}

// The budget that progress on `date` is measured against. A percent speaks only of the work that
// had been approved by then, while units are a share of the quantity as it stands now.
fn Measure.budget_on(self, baseline: Baseline, date: Date) -> Sar {
  match self {
    :zero_hundred | :fifty_fifty | :percent => baseline.total_on(date)
    :units(_) => baseline.total
  }
}

pub spec fn Measure.share_of(self, halalas: Int, update: Update) -> Int {
  opaque

  match self {
    :percent => money.portion(halalas, update.percent.units, 10_000)
    :zero_hundred => if update.percent < 100 { 0 } else { halalas }
    :fifty_fifty => if update.percent == 0 {
      0
    } else if update.percent < 100 {
      halalas / 2
    } else {
      halalas
    }
    :units(total) => money.portion(halalas, update.installed.units, total.units)
  }
}

// What an update earns, unless a later cut holds it down.
fn Measure.worth(self, baseline: Baseline, update: Update) -> Amount {
  claim if succeeds { result <= max(@budget_on(baseline, update.date), 0) }
  claim if succeeds {
    result.units == @share_of(max(@budget_on(baseline, update.date).units, 0), update)
  }

  budget = @budget_on(baseline, update.date)
  if budget < 0 { return 0 }
  done = @progress(update)
  money.share(budget, done.numerator, done.denominator)
}

// The share of the work that counts as done. Work beyond the agreed scope has no budget, so it
// earns nothing.
fn Measure.progress(self, update: Update) -> Ratio {
  (done, scope) = match self {
    :zero_hundred | :fifty_fifty if update.percent >= 100 => (1, 1)
    :fifty_fifty if update.percent > 0 => (1, 2)
    :zero_hundred | :fifty_fifty => (0, 1)
    :percent => (update.percent.units, Percent(100).units)
    :units(total) => (update.installed.units, total.units)
  }

  Ratio { numerator: min(done, scope), denominator: scope }
}

pub spec fn weight_of(milestones: [Milestone]) -> Int {
  milestones.sum(milestone => milestone.weight.units)
}

pub spec fn weight_achieved(milestones: [Milestone], as_of: Date) -> Int {
  milestones.sum(milestone => {
    if milestone.achieved_on is some(date) and date <= as_of { milestone.weight.units } else { 0 }
  })
}

fn earned_by_milestones(milestones: [Milestone], budget: Amount, as_of: Date) -> Amount {
  claim if succeeds { result <= budget }
  claim if succeeds {
    result.units
      == money.portion(budget.units, weight_achieved(milestones, as_of), weight_of(milestones))
  }

  var achieved = 0, total = 0
  for milestone in milestones {
    total = total.checked_add(milestone.weight.units) else fail money.TooLarge {}
    if milestone.achieved_on is some(date) and date <= as_of { achieved += milestone.weight.units }
  }

  if achieved == 0 { 0 } else { money.share(budget, achieved, total) }
}

// An update dated after the report is ignored, so it can neither earn nor pass for a fresh one.
pub fn latest(updates: [Update], as_of: Date) -> Update? {
  claim (result is none) == updates.all(update => update.date > as_of)
  claim if result is some(found) { found.date <= as_of and updates.has(found) }
  claim if result is some(found) {
    every update in updates {
      if update.date <= as_of { update.date <= found.date }
    }
  }

  updates.filter(update => update.date <= as_of).max_by(update => update.date)
}

// The day since which a package has earned its whole budget, or none if it hasn't, or has no
// budget.
pub fn finished_on(method: Method, updates: [Update], baseline: Baseline, as_of: Date) -> Date? {
  if baseline.total == 0 or earned(method, updates, baseline, as_of) < baseline.total {
    return none
  }

  // Its figures rest on its earlier budgets, so one that doesn't fit is refused like any other sum.
  finished_since(method, updates, baseline, baseline.plan_end(), as_of, HugeBudget.refuse)
}

// When a cancelled package closed, and when its plan would have ended.
pub data Closing { date: Date, plan_end: Date }

// A cancelled package closed on the day of the cut, unless it was finished the day before. Returns
// none for any other package.
pub fn closing(method: Method, updates: [Update], baseline: Baseline) -> Closing? {
  claim succeeds

  cut = try baseline.cancellation()
  cut_on = cut.eve.plus_days(1) else panic("the cut came a day later")
  if cut.was_overdrawn { return Closing { date: cut_on, plan_end: cut.plan_end } }

  // No amount rests on a cancelled package's earlier budgets, so they mustn't stop the report.
  finish = finished_since(method, updates, baseline, cut.plan_end, cut.eve, HugeBudget.allow)
  Closing { date: finish else cut_on, plan_end: cut.plan_end }
}

// What to do about an earlier day's budget that's too large for an amount.
type HugeBudget = refuse | allow

fn HugeBudget.halalas_on(self, baseline: Baseline, day: Date) -> i128 {
  match self {
    :refuse => baseline.total_on(day).units
    :allow => baseline.halalas_on(day)
  }
}

// The day since which all of a package's work has been done, or none if it isn't by `as_of`.
// `plan_end` is the end of its plan as that stood on `as_of`.
fn finished_since(
  method: Method,
  updates: [Update],
  baseline: Baseline,
  plan_end: Date?,
  as_of: Date,
  huge_budget: HugeBudget,
) -> Date? {
  claim if huge_budget is :allow { succeeds }

  day = try match method {
    :reported(measure) => measure.earned_in_full_since(updates, baseline, as_of, huge_budget)
    :milestones(milestones) => last_achieved_on(milestones)
    :level_of_effort => plan_end
  }

  if day <= as_of { day } else { none }
}

// Returns none until all of them have been achieved.
fn last_achieved_on(milestones: [Milestone]) -> Date? {
  if milestones.any(milestone => milestone.achieved_on is none) { return none }
  milestones.filter_map(milestone => milestone.achieved_on).max()
}

// Since when each day has ended with a budget, and all of it earned. Only an update or an approval
// can change that, so other days needn't be looked at.
fn Measure.earned_in_full_since(
  self,
  updates: [Update],
  baseline: Baseline,
  as_of: Date,
  huge_budget: HugeBudget,
) -> Date? {
  claim if huge_budget is :allow { succeeds }

  known = updates.filter(update => update.date <= as_of).sorted_by(update => update.date)
  days = (known.map(update => update.date) + baseline.approval_dates())
    .filter(day => day <= as_of)
    .sorted()
  var since: Date? = none
  for day in reverse days {
    last_update = known[..known.partition_point(update => update.date <= day)].last() else break
    done = @progress(last_update)
    is_finished = if self is :units(_) {
      done.numerator == done.denominator
    } else {
      0
        < huge_budget.halalas_on(baseline, day)
        <= huge_budget.halalas_on(baseline, last_update.date) * done.numerator / done.denominator
    }

    if not is_finished { break }
    since = day
  }

  since
}
