// A slow, plain model of README.md's rules, which shares no code with the program. Money is in
// halalas, and day 1 is April 1, 2026.
import ./calendar { day }

pub type Day = Int where -5 <= it <= 130
pub type Month = Int where 0 <= it <= 2
pub type Halalas = Int where 0 <= it <= 1_000_000
pub type Slot = Int where 0 <= it <= 2
pub type Extent = Int where 0 <= it <= 120
pub type Weight = Int where 1 <= it <= 9

const days_before_month = [0, 30, 61, 91]
pub const unit_count = 70

pub table Kind   | word: Str {
  all_or_nothing | "0/100"
  halves         | "50/50"
  percent        | "percent"
  units          | "units"
  milestones     | "milestones"
  effort         | "effort"
}

pub type Verdict = approved(Day) | pending | rejected
pub data Order { month: Month, amount: Halalas, is_cut: Bool, verdict: Verdict }
pub type Gates = List<(Weight, Day?)> where it.size > 0

pub data Job {
  project: Slot,
  summary: Slot,
  kind: Kind,
  budget: [Halalas; 3],
  orders: List<Order>,
  gates: Gates,
  updates: Map<Day, (Extent, Extent)>,  // the percent, and the units installed
  costs: List<(Day, Halalas)>,
}

pub fn date_text(number: Int) -> Text {
  if day("2026-03-31").plus_days(number) is some(date) { "{date}" } else { "after 9999" }
}

// A cut is scaled so that all of a job's cuts together can't overdraw a month.
pub fn Job.order_amount(self, order: Order) -> Int {
  if order.is_cut { -min(order.amount, @budget[order.month] / @orders.size) } else { order.amount }
}

fn Job.budget_in(self, month: Int, today: Day) -> Int {
  var amount: Int = @budget[month]
  for order in @orders {
    if order.month == month and order.verdict is :approved(date) and date <= today {
      amount += @order_amount(order)
    }
  }

  amount
}

pub fn Job.planned(self, through: Int, today: Day) -> Int {
  [0, 1, 2].sum(month => {
    length = days_before_month[month + 1] - days_before_month[month]
    @budget_in(month, today) * (through - days_before_month[month]).clamp(0, length) / length
  })
}

pub fn Job.total(self, today: Day) -> Int { @planned(91, today) }

fn Job.last_update(self, today: Day) -> Day? { @updates.keys().filter(date => date <= today).max() }

fn Job.progress(self, today: Day) -> (Extent, Extent) {
  if @last_update(today) is some(date) { @updates[date] } else { (0, 0) }
}

pub fn Job.earned(self, today: Day) -> Int {
  total = @total(today)
  (percent, installed) = @progress(today)
  match @kind {
    :all_or_nothing => if percent >= 100 { total } else { 0 }
    :halves => if percent >= 100 { total } else if percent > 0 { total / 2 } else { 0 }
    :percent => min(total * percent / 100, total)
    :units => min(total * installed / unit_count, total)
    :effort => @planned(today, today)
    :milestones => {
      passed = @gates.filter(gate => gate.1 is some(date) and date <= today)
      total * passed.sum(gate => Int(gate.0)) / @gates.sum(gate => Int(gate.0))
    }
  }
}

pub fn Job.spent(self, today: Day) -> Int {
  @costs.sum(((date, amount)) => if date <= today { Int(amount) } else { 0 })
}

pub fn Job.final_cost(self, today: Day) -> Int {
  (total, earned, spent) = (@total(today), @earned(today), @spent(today))
  if earned == 0 or spent == 0 {
    total + spent
  } else {
    (2 * total * spent + earned) / (2 * earned)
  }
}

fn Job.has_begun(self, today: Day) -> Bool {
  @planned(today, today) + @earned(today) + @spent(today) + @total(today) * @progress(today).0 / 100
    > 0
}

pub fn is_stale(jobs: [Job], today: Day) -> Bool {
  silent = jobs.filter(job => not (job.last_update(today) is some(date) and today - date <= 35))
  if silent.size == jobs.size { return jobs.any(job => job.has_begun(today)) }
  silent.any(
    job => job.has_begun(today) and job.earned(today) < job.total(today) and job.kind is not :effort
  )
}

// The forecast finish of a project that has work left.
pub fn finish(jobs: [Job], today: Day) -> Int {
  var days = List<Int>()
  for month in 0..3 {
    if jobs.all(job => job.budget_in(month, today) == 0) { continue }
    for date in days_before_month[month]..days_before_month[month + 1] { days.push(date + 1) }
  }

  due = days[days.size - 1]
  elapsed = days.count(date => date <= today) + max(today - due, 0)
  earned = jobs.sum(job => job.earned(today))
  var ticks = 0  // 10,000 to a day
  for at, date in days {
    before = jobs.sum(job => job.planned(date - 1, today))
    after = jobs.sum(job => job.planned(date, today))
    if after > before {
      ticks += (10_000 * (earned - before) / (after - before)).clamp(0, 10_000)
    } else if earned > after or (earned == after and at < elapsed) {
      ticks += 10_000
    }
  }

  at_pace = if ticks == 0 or ticks >= elapsed * 10_000 {
    elapsed + days.size - ticks / 10_000
  } else {
    (20_000 * days.size * elapsed + ticks) / (2 * ticks)
  }

  needed = max(at_pace, elapsed + 1)
  days.get(needed - 1) else (due + needed - days.size)
}
