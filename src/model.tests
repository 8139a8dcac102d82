// A slow, plain model of README.md's rules, which shares no code with the program. Money is in
// halalas, and day 1 is April 1, 2026.
import ./calendar { day }

pub type Day = Int where -5 <= it <= 130
pub type Month = Int where 0 <= it <= 2
pub type Halalas = Int where 0 <= it <= 1_000_000
pub type Slot = Int where 0 <= it <= 3
pub type Extent = Int where 0 <= it <= 120
pub type Weight = Int where 1 <= it <= 9

const days_before_month = [0, 30, 61, 91]
pub const unit_count = 70

// The order of projects.csv, which isn't that of the codes. P0 and P1 are in program G0, and the
// others are in G1.
pub const project_order = [2, 1, 3, 0]

pub table Kind   | word: Str {
  all_or_nothing | "0/100"
  halves         | "50/50"
  percent        | "percent"
  units          | "units"
  milestones     | "milestones"
  effort         | "effort"
}

pub type Verdict = approved(Day) | pending | rejected
pub data Order { month: Month, amount: Halalas, is_cut: Bool, verdict: Verdict }
pub type Gates = List<(Weight, Day?)> where it.size > 0

pub data Totals {
  committed: Halalas = 0,
  incurred: Halalas = 0,
  advance: Halalas = 0,
  estimate: Halalas? = none,
}

pub type Summaries = List<Slot> where it.size <= 3

pub data Job {
  project: Slot,
  number: Int = 0,
  path: Summaries,  // the summaries above it, from the top down
  kind: Kind,
  budget: [Halalas; 3],
  orders: List<Order>,
  gates: Gates,
  updates: Map<Day, (Extent, Extent)>,  // the percent, and the units installed
  costs: List<(Day, Halalas)>,
  credits: List<(Day, Halalas)> = [],
  statements: Map<Day, Totals> = Map(),
}

pub fn date_text(number: Int) -> Text {
  if day("2026-03-31").plus_days(number) is some(date) { "{date}" } else { "after 9999" }
}

// Numbers the jobs from 0 in each project, so that projects share codes.
pub fn numbered(jobs: [Job]) -> List<Job> {
  List.filled_by(jobs.size, at => {
    Job { ..jobs[at], number: jobs[..at].count(job => job.project == jobs[at].project) }
  })
}

// The model's folder has statements.csv only if there's a row to put in it.
pub fn has_statements(jobs: [Job]) -> Bool { jobs.any(job => not job.statements.is_empty()) }

pub fn summary_code(path: [Slot]) -> Text { "S" + path.map(slot => "{slot}").join(".") }

pub fn Order.net(self) -> Int {
  if @is_cut { -@amount } else { @amount }
}

// Scales the cuts so that together they can't overdraw a month, the credits so that they can't
// exceed the costs, and the advances so that they can't exceed what's been paid.
pub fn Job.made_valid(self) -> Job {
  orders = @orders.map(order => if order.is_cut {
    Order { ..order, amount: min(order.amount, @budget[order.month] / @orders.size) }
  } else {
    order
  })

  credits = @credits.map(
    ((date, amount)) => (date, Halalas(min(amount, sum_by(@costs, date) / @credits.size)))
  )
  var statements = copy @statements
  for date, edit totals in statements {
    least_paid = sum_by(@costs, date) - sum_by(credits, 130)
    totals.advance = min(totals.advance, max(least_paid, 0))
  }

  Job { ..self, orders, credits, statements }
}

fn Job.budget_in(self, month: Int, today: Int) -> Int {
  var amount: Int = @budget[month]
  for order in @orders {
    if order.month == month and order.verdict is :approved(date) and date <= today {
      amount += order.net()
    }
  }

  amount
}

// What the budget would gain if every order that isn't rejected were in force.
pub fn Job.unapproved(self, today: Day) -> Int {
  hoped_for = @orders.filter(order => order.verdict is not :rejected).sum(order => order.net())
  @budget.sum(amount => Int(amount)) + hoped_for - @total(today)
}

pub fn Job.is_overdrawn(self, today: Int) -> Bool {
  [0, 1, 2].any(month => @budget_in(month, today) < 0)
}

pub fn Job.planned(self, through: Int, today: Int) -> Int {
  [0, 1, 2].sum(month => {
    length = days_before_month[month + 1] - days_before_month[month]
    @budget_in(month, today) * (through - days_before_month[month]).clamp(0, length) / length
  })
}

pub fn Job.total(self, today: Int) -> Int { @planned(91, today) }

pub fn Job.last_update(self, today: Day) -> Day? {
  @updates.keys().filter(date => date <= today).max()
}

fn Job.progress(self, today: Day) -> (Extent, Extent) {
  if @last_update(today) is some(date) { @updates[date] } else { (0, 0) }
}

// A percentage of the budget as it was on the day of the last update, up to today's budget.
fn Job.reported_value(self, percent: Int, today: Day) -> Int {
  date = @last_update(today) else return 0
  if @total(date) < 0 { return 0 }
  min(@total(date) * min(percent, 100) / 100, @total(today))
}

pub fn Job.claimed(self, today: Day) -> Int {
  if @last_update(today) is none { return @earned(today) }
  @reported_value(@progress(today).0, today)
}

pub fn Job.earned(self, today: Day) -> Int {
  total = @total(today)
  (percent, installed) = @progress(today)
  match @kind {
    :all_or_nothing => if percent < 100 { 0 } else { @reported_value(100, today) }
    :halves => @reported_value(if 0 < percent < 100 { 50 } else { percent }, today)
    :percent => @reported_value(percent, today)
    :units => min(total * installed / unit_count, total)
    :effort => @planned(today, today)
    :milestones => {
      passed = @gates.filter(gate => gate.1 is some(date) and date <= today)
      total * passed.sum(gate => Int(gate.0)) / @gates.sum(gate => Int(gate.0))
    }
  }
}

pub fn Job.paid(self, today: Day) -> Int { sum_by(@costs, today) - sum_by(@credits, today) }

pub fn Job.last_statement(self, today: Day) -> Day? {
  @statements.keys().filter(date => date <= today).max()
}

pub fn Job.stated(self, today: Day) -> Totals {
  if @last_statement(today) is some(date) { @statements[date] } else { Totals {} }
}

// What's been paid for work, and whatever more the statement says that the work has cost.
pub fn Job.spent(self, today: Day) -> Int { @paid(today) - @stated(today).advance + @unpaid(today) }

pub fn Job.unpaid(self, today: Day) -> Int {
  max(Int(@stated(today).incurred) + @stated(today).advance - @paid(today), 0)
}

fn sum_by(entries: [(Day, Halalas)], today: Day) -> Int {
  entries.sum(((date, amount)) => if date <= today { Int(amount) } else { 0 })
}

pub fn Job.final_cost(self, today: Day) -> Int {
  totals = @stated(today)
  expected = @standing_estimate(today) else @usual_cost(today)
  max(expected, max(Int(max(totals.committed, totals.incurred)), @paid(today)))
}

pub fn Job.standing_estimate(self, today: Day) -> Int? {
  own = try @stated(today).estimate
  if own < @spent(today) { none } else { Int(own) }
}

pub fn Job.usual_cost(self, today: Day) -> Int {
  is_open_half = @kind is :halves and @earned(today) != @total(today)
  max(@cost_at_this_rate(today), if is_open_half { @total(today) } else { 0 })
}

pub fn Job.cost_at_this_rate(self, today: Day) -> Int {
  (total, earned, spent) = (@total(today), @earned(today), @spent(today))
  if earned == 0 or spent == 0 {
    total + spent
  } else {
    (2 * total * spent + earned) / (2 * earned)
  }
}

pub fn Job.has_begun(self, today: Day) -> Bool {
  @planned(today, today) + @earned(today) + @spent(today) + @claimed(today) > 0
}

fn Job.is_silent(self, today: Day, max_age: Int) -> Bool {
  not @updates.keys().any(date => today - max_age <= date <= today)
}

pub fn Job.owes_update(self, today: Day, max_age: Int) -> Bool {
  is_under_way = @has_begun(today) and @earned(today) < @total(today)
  is_under_way and @kind is not :effort and @is_silent(today, max_age)
}

pub fn Job.owes_statement(self, today: Day, max_age: Int) -> Bool {
  date = @last_statement(today) else return false
  if date >= today - max_age { return false }
  if @earned(today) < @total(today) { return @has_begun(today) }
  @finished_on(today) is some(finish) and finish > date
}

pub fn is_stale(jobs: [Job], today: Day, max_age: Int) -> Bool {
  lacks_updates(jobs, today, max_age) or jobs.any(job => job.owes_statement(today, max_age))
}

pub fn lacks_updates(jobs: [Job], today: Day, max_age: Int) -> Bool {
  if jobs.all(job => job.is_silent(today, max_age)) { return jobs.any(job => job.has_begun(today)) }
  jobs.any(job => job.owes_update(today, max_age))
}

// The day since which a job has been finished at the end of every day.
pub fn Job.finished_on(self, today: Int) -> Day? {
  var since: Day? = none
  for date in reverse -5..=today {
    is_finished = match @kind {
      :all_or_nothing | :halves | :percent => @total(date) > 0 and @earned(date) == @total(date)
      :units => @progress(date).1 >= unit_count
      :milestones => @gates.all(gate => gate.1 is some(achieved) and achieved <= date)
      :effort => @planned(date, today) == @total(today)
    }

    if not is_finished or @total(today) == 0 { break }
    since = date
  }

  since
}

// The last day of the last month that has a budget above zero.
pub fn Job.plan_end(self, today: Int) -> Int? {
  month = try [0, 1, 2].last_where(month => @budget_in(month, today) > 0)
  days_before_month[month + 1]
}

// If a job is cancelled, the last day that ended with its budget above zero. No order comes before
// day -5.
pub fn Job.eve_of_cancellation(self, today: Day) -> Int? {
  if @total(today) != 0 { return none }
  for date in reverse -6..today {
    if @total(date) > 0 { return date }
  }

  none
}

pub fn Job.closed_on(self, today: Day) -> Int? {
  eve = try @eve_of_cancellation(today)
  if not @is_overdrawn(eve) and @finished_on(eve) is some(date) { Int(date) } else { eve + 1 }
}

// Adds the orders that bring each month to zero on `date`.
pub fn Job.cancel(edit self, date: Day) {
  for month in 0..3 {
    left = @budget_in(month, date)
    @orders.push(Order { month, amount: left.abs(), is_cut: left > 0, verdict: :approved(date) })
  }
}

pub data Dates { start: Int, due: Int, finish: Int, is_finished: Bool }

// A project has no dates until it has a budget.
pub fn dates(jobs: [Job], today: Day) -> Dates? {
  var days = List<Int>()
  for month in 0..3 {
    if jobs.all(job => job.budget_in(month, today) == 0) { continue }
    for date in days_before_month[month]..days_before_month[month + 1] { days.push(date + 1) }
  }

  (start, due) = (try days.first(), try days.last())
  if jobs.any(job => job.earned(today) < job.total(today)) {
    var finish = forecast_finish(jobs, days, today)
    for job in jobs {
      if job.kind is :effort and job.plan_end(today) is some(end) and end > finish { finish = end }
    }

    return Dates { start, due, finish, is_finished: false }
  }

  last = jobs.filter_map(job => job.finished_on(today)).max() else panic("a job has a budget")
  var finished = Dates { start, due, finish: last, is_finished: true }
  for job in jobs {
    eve = job.eve_of_cancellation(today) else continue
    closed = job.closed_on(today) else panic("it's cancelled")
    plan_end = job.plan_end(eve) else panic("it had a budget")
    if closed < last { continue }
    finished.finish = max(finished.finish, closed)
    finished.due = max(finished.due, min(closed, plan_end))
  }

  finished
}

// `days` are those of the months that have a budget.
fn forecast_finish(jobs: [Job], days: [Int], today: Day) -> Int {
  due = days[days.size - 1]
  elapsed = days.count(date => date <= today) + max(today - due, 0)
  earned = jobs.sum(job => job.earned(today))
  var ticks = 0  // 10,000 to a day
  for at, date in days {
    before = jobs.sum(job => job.planned(date - 1, today))
    after = jobs.sum(job => job.planned(date, today))
    if after > before {
      ticks += (10_000 * (earned - before) / (after - before)).clamp(0, 10_000)
    } else if earned > after or (earned == after and at < elapsed) {
      ticks += 10_000
    }
  }

  at_pace = if ticks == 0 or ticks >= elapsed * 10_000 {
    elapsed + days.size - ticks / 10_000
  } else {
    (20_000 * days.size * elapsed + ticks) / (2 * ticks)
  }

  needed = max(at_pace, elapsed + 1)
  lead = days.size - needed
  due - lead
}
