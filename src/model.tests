// A slow, plain model of README.md's rules, which shares no code with the program. Money is in
// halalas, and day 1 is April 1, 2026.
import ./calendar { day }

pub type Day = Int where -5 <= it <= 130
pub type Month = Int where 0 <= it <= 2
pub type Halalas = Int where 0 <= it <= 1_000_000
pub type Slot = Int where 0 <= it <= 2
pub type Extent = Int where 0 <= it <= 120
pub type Weight = Int where 1 <= it <= 9

const days_before_month = [0, 30, 61, 91]
pub const unit_count = 70

pub table Kind   | word: Str {
  all_or_nothing | "0/100"
  halves         | "50/50"
  percent        | "percent"
  units          | "units"
  milestones     | "milestones"
  effort         | "effort"
}

pub type Verdict = approved(Day) | pending | rejected
pub data Order { month: Month, amount: Halalas, is_cut: Bool, verdict: Verdict }
pub type Gates = List<(Weight, Day?)> where it.size > 0

pub data Job {
  project: Slot,
  summary: Slot,
  kind: Kind,
  budget: [Halalas; 3],
  orders: List<Order>,
  gates: Gates,
  updates: Map<Day, (Extent, Extent)>,  // the percent, and the units installed
  costs: List<(Day, Halalas)>,
}

pub fn date_text(number: Int) -> Text {
  if day("2026-03-31").plus_days(number) is some(date) { "{date}" } else { "after 9999" }
}

pub fn Order.net(self) -> Int {
  if @is_cut { -@amount } else { @amount }
}

// Scales each cut so that all of them together can't overdraw a month.
pub fn Job.with_small_cuts(self) -> Job {
  orders = @orders.map(order => if order.is_cut {
    Order { ..order, amount: min(order.amount, @budget[order.month] / @orders.size) }
  } else {
    order
  })

  Job { ..self, orders }
}

fn Job.budget_in(self, month: Int, today: Day) -> Int {
  var amount: Int = @budget[month]
  for order in @orders {
    if order.month == month and order.verdict is :approved(date) and date <= today {
      amount += order.net()
    }
  }

  amount
}

pub fn Job.is_overdrawn(self, today: Day) -> Bool {
  [0, 1, 2].any(month => @budget_in(month, today) < 0)
}

pub fn Job.planned(self, through: Int, today: Day) -> Int {
  [0, 1, 2].sum(month => {
    length = days_before_month[month + 1] - days_before_month[month]
    @budget_in(month, today) * (through - days_before_month[month]).clamp(0, length) / length
  })
}

pub fn Job.total(self, today: Day) -> Int { @planned(91, today) }

fn Job.last_update(self, today: Day) -> Day? { @updates.keys().filter(date => date <= today).max() }

fn Job.progress(self, today: Day) -> (Extent, Extent) {
  if @last_update(today) is some(date) { @updates[date] } else { (0, 0) }
}

// A percentage of the budget as it was on the day of the last update, up to today's budget.
fn Job.reported_value(self, percent: Int, today: Day) -> Int {
  date = @last_update(today) else return 0
  if @total(date) < 0 { return 0 }
  min(@total(date) * min(percent, 100) / 100, @total(today))
}

pub fn Job.claimed(self, today: Day) -> Int {
  if @last_update(today) is none { return @earned(today) }
  @reported_value(@progress(today).0, today)
}

pub fn Job.earned(self, today: Day) -> Int {
  total = @total(today)
  (percent, installed) = @progress(today)
  match @kind {
    :all_or_nothing => if percent < 100 { 0 } else { @reported_value(100, today) }
    :halves => @reported_value(if 0 < percent < 100 { 50 } else { percent }, today)
    :percent => @reported_value(percent, today)
    :units => min(total * installed / unit_count, total)
    :effort => @planned(today, today)
    :milestones => {
      passed = @gates.filter(gate => gate.1 is some(date) and date <= today)
      total * passed.sum(gate => Int(gate.0)) / @gates.sum(gate => Int(gate.0))
    }
  }
}

pub fn Job.spent(self, today: Day) -> Int {
  @costs.sum(((date, amount)) => if date <= today { Int(amount) } else { 0 })
}

pub fn Job.final_cost(self, today: Day) -> Int {
  (total, earned, spent) = (@total(today), @earned(today), @spent(today))
  if earned == 0 or spent == 0 {
    total + spent
  } else {
    (2 * total * spent + earned) / (2 * earned)
  }
}

fn Job.has_begun(self, today: Day) -> Bool {
  @planned(today, today) + @earned(today) + @spent(today) + @claimed(today) > 0
}

pub fn is_stale(jobs: [Job], today: Day) -> Bool {
  silent = jobs.filter(job => not (job.last_update(today) is some(date) and today - date <= 35))
  if silent.size == jobs.size { return jobs.any(job => job.has_begun(today)) }
  silent.any(
    job => job.has_begun(today) and job.earned(today) < job.total(today) and job.kind is not :effort
  )
}

// The day since which a job has been complete at the end of every day.
pub fn Job.completed_on(self, today: Day) -> Day? {
  var since: Day? = none
  for date in reverse -5..=today {
    is_complete = match @kind {
      :all_or_nothing | :halves | :percent => @total(date) > 0 and @earned(date) == @total(date)
      :units => @progress(date).1 >= unit_count
      :milestones => @gates.all(gate => gate.1 is some(achieved) and achieved <= date)
      :effort => @planned(date, today) == @total(today)
    }

    if not is_complete or @total(today) == 0 { break }
    since = date
  }

  since
}

// The forecast finish of a project that has work left.
pub fn finish(jobs: [Job], today: Day) -> Int {
  var days = List<Int>()
  for month in 0..3 {
    if jobs.all(job => job.budget_in(month, today) == 0) { continue }
    for date in days_before_month[month]..days_before_month[month + 1] { days.push(date + 1) }
  }

  due = days[days.size - 1]
  elapsed = days.count(date => date <= today) + max(today - due, 0)
  earned = jobs.sum(job => job.earned(today))
  var ticks = 0  // 10,000 to a day
  for at, date in days {
    before = jobs.sum(job => job.planned(date - 1, today))
    after = jobs.sum(job => job.planned(date, today))
    if after > before {
      ticks += (10_000 * (earned - before) / (after - before)).clamp(0, 10_000)
    } else if earned > after or (earned == after and at < elapsed) {
      ticks += 10_000
    }
  }

  at_pace = if ticks == 0 or ticks >= elapsed * 10_000 {
    elapsed + days.size - ticks / 10_000
  } else {
    (20_000 * days.size * elapsed + ticks) / (2 * ticks)
  }

  needed = max(at_pace, elapsed + 1)
  days.get(needed - 1) else (due + needed - days.size)
}
