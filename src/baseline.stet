// A work package's approved budget by month: the original budget, plus approved change orders.
import time { Date, YearMonth }
import ./money { Amount, Sar }

pub data BudgetLine { month: YearMonth, amount: Sar }
pub type Decision = approved(Date) | pending | rejected

// What a change order adds to one month of one package. A cut is negative.
pub data Change { line: BudgetLine, decision: Decision }

// Approved changes cut more from this month than it had.
pub data NegativeBudget { month: YearMonth }

pub data FundedMonth { month: YearMonth, amount: Amount }

// One approved row of a change. The whole budget just before it may be a passing state between two
// rows of one day, so it needn't be positive, or fit in a Sar.
data Approval { date: Date, line: BudgetLine, halalas_before: i128 }

// How a budget stood just before it was cut to nothing.
pub data Cancellation {
  eve: Date,  // the last day that ended with the budget above zero
  plan_end: Date,
  was_overdrawn: Bool,  // whether one of its months was below zero
}

pub type Baseline {
  pub readonly months: List<FundedMonth>,
  pub readonly total: Amount,
  approvals: List<Approval> = [],  // the earliest first
}
  claim @total == @months.sum(funded => funded.amount)

// What the original lines and the changes that were approved by `as_of` come to, in halalas.
pub spec fn approved_total(original: [BudgetLine], changes: [Change], as_of: Date) -> Int {
  original.sum(line => line.amount.units) + changes.sum(change => {
    if change.decision is :approved(date) and date <= as_of { change.line.amount.units } else { 0 }
  })
}

// The same for one month.
pub spec fn approved_in(
  month: YearMonth,
  original: [BudgetLine],
  changes: [Change],
  as_of: Date,
) -> Int {
  net_in(month, original) + changes.sum(change => {
    if change.decision is :approved(date) and date <= as_of and change.line.month == month {
      change.line.amount.units
    } else {
      0
    }
  })
}

spec fn net_in(month: YearMonth, lines: [BudgetLine]) -> Int {
  lines.sum(line => if line.month == month { line.amount.units } else { 0 })
}

spec fn funded_in(month: YearMonth, months: [FundedMonth]) -> Int {
  months.sum(funded => if funded.month == month { funded.amount.units } else { 0 })
}

pub fn Baseline.new(original: [BudgetLine], changes: [Change], as_of: Date) -> Baseline {
  claim if succeeds {
    result.total.units == approved_total(original, changes, as_of)
  }

  claim if succeeds {
    every date: Date {
      if date <= as_of and result.total_on(date) returns earlier {
        earlier.units == approved_total(original, changes, date)
      }
    }
  }

  claim if succeeds {
    every month: YearMonth {
      funded_in(month, result.months) == approved_in(month, original, changes, as_of)
    }
  }

  in_force = changes.filter(change => change.decision is :approved(date) and date <= as_of)
  current = from_lines(original + in_force.map(change => change.line))
  Baseline { ..current, approvals: in_date_order(original, in_force) }
}

fn Change.approved_on(self) -> Date {
  :approved(date) = @decision else panic("a change that's in force was approved")
  date
}

spec fn total_with(original: [BudgetLine], changes: [Change]) -> Int {
  original.sum(line => line.amount.units) + changes.sum(change => change.line.amount.units)
}

fn in_date_order(original: [BudgetLine], in_force: [Change]) -> List<Approval> {
  require in_force.all(change => change.decision is :approved(_))
  claim every date: Date {
    approved_total(original, in_force, date) == match result.get(count_by(result, date)) {
      some(next) => next.halalas_before
      none => total_with(original, in_force)
    }
  }

  sorted = in_force.sorted_by(change => change.approved_on())
  var approvals = List<Approval>(), halalas = original.sum(line => i128(line.amount.units))
  for at, change in sorted {
    invariant approvals.size == at and halalas == total_with(original, sorted[..at])
    invariant every i in 0..at {
      sorted[i].decision == :approved(approvals[i].date)
        and approvals[i].halalas_before == total_with(original, sorted[..i])
    }

    approvals.push(Approval {
      date: change.approved_on(),
      line: change.line,
      halalas_before: halalas,
    })

    halalas += change.line.amount.units
  }

  // Sorting keeps the total, and lets a binary search find the approvals up to any date.
  prove total_with(original, sorted[..approvals.size]) == total_with(original, in_force)
  prove every i in 0..approvals.size {
    every j in 0..i { approvals[j].date <= approvals[i].date }
  }

  prove every date: Date {
    approved_total(original, in_force, date)
      == total_with(original, sorted[..count_by(approvals, date)])
  } by {
    approved_changes_come_first(original, in_force, sorted, count_by(approvals, date), date)
  }

  approvals
}

proof fn approved_changes_come_first(
  original: [BudgetLine],
  changes: [Change],
  sorted: [Change],
  count: Int,
  as_of: Date,
) {
  require is_permutation(changes, sorted) and 0 <= count <= sorted.size
  require every i in 0..sorted.size {
    (sorted[i].decision is :approved(date) and date <= as_of) == (i < count)
  }

  claim approved_total(original, changes, as_of) == total_with(original, sorted[..count])

  prove approved_total(original, changes, as_of) == approved_total(original, sorted, as_of)
  prove sorted == sorted[..count] + sorted[count..]
}

// How many of the approvals had been given by the end of `date`.
fn count_by(approvals: [Approval], date: Date) -> Int {
  approvals.partition_point(approval => approval.date <= date)
}

pub fn Baseline.approval_dates(self) -> List<Date> { @approvals.map(approval => approval.date) }

// The whole budget as it stood at the end of an earlier day, when it may have been below zero.
pub fn Baseline.halalas_on(self, date: Date) -> i128 {
  next = @approvals.get(count_by(@approvals, date)) else return @total.units
  next.halalas_before
}

// The same as an amount, if it fits in one.
pub fn Baseline.total_on(self, date: Date) -> Sar {
  Sar.units(Int.of(@halalas_on(date)) else fail money.TooLarge {})
}

// Returns none if there's still a budget, or there never was one.
pub fn Baseline.cancellation(self) -> Cancellation? {
  if @total > 0 { return none }
  eves = @approvals.filter_map(approval => approval.date.plus_days(-1))
  eve = try eves.last_where(day => @halalas_on(day) > 0)

  // Every month is empty now, so each had what's been taken from it since.
  var months = Map<YearMonth, i128>()
  for approval in @approvals[count_by(@approvals, eve)..] {
    months.get_or_insert(approval.line.month, 0) -= approval.line.amount.units
  }

  funded = months.keys().filter(month => months[month] > 0)
  Cancellation {
    eve,
    plan_end: (funded.max() else panic("a budget above zero has such a month")).last_day(),
    was_overdrawn: months.any((_, halalas) => halalas < 0),
  }
}

// Wherever an unapproved change stands among the others, every month is as it would be without it.
pub proof fn unapproved_change_is_ignored(
  original: [BudgetLine],
  changes: [Change],
  at: Int,
  others: [Change],
  as_of: Date,
) {
  require 0 <= at < changes.size and others == changes[..at] + changes[at + 1..]
  require match changes[at].decision {
    :approved(date) => date > as_of
    :pending | :rejected => true
  }

  claim if Baseline.new(original, others, as_of) returns without {
    Baseline.new(original, changes, as_of) == without
  }
}

fn from_lines(lines: [BudgetLine]) -> Baseline {
  claim if succeeds { result.total == lines.sum(line => line.amount) }
  claim if succeeds {
    every month: YearMonth { funded_in(month, result.months) == net_in(month, lines) }
  }

  var months = List<FundedMonth>(), total: Amount = 0
  entries = net_by_month(lines).entry_list()
  for at, entry in entries {
    invariant total == entries[..at].sum(earlier => earlier.value)
    invariant every other: YearMonth {
      funded_in(other, months)
        == entries[..at].sum(earlier => if earlier.key == other { earlier.value.units } else { 0 })
    }

    (month, amount) = (entry.key, entry.value)
    if amount < 0 { fail NegativeBudget { month } }
    if amount > 0 { months.push(FundedMonth { month, amount }) }
    total = money.add(total, amount)
  }

  Baseline { months, total }
}

fn net_by_month(lines: [BudgetLine]) -> Map<YearMonth, Sar> {
  claim if succeeds { result.values().sum() == lines.sum(line => line.amount) }
  claim if succeeds {
    every month: YearMonth {
      result.entry_list().sum(entry => if entry.key == month { entry.value.units } else { 0 })
        == net_in(month, lines)
    }
  }

  var net = Map<YearMonth, Sar>()
  for line in lines {
    net[line.month] = money.add(net.get(line.month) else 0, line.amount)
  }

  net
}

// What the budget would be if every change that isn't rejected were in force, in halalas.
pub spec fn requested_total(original: [BudgetLine], changes: [Change]) -> Int {
  original.sum(line => line.amount.units)
    + changes.sum(change => if change.decision is :rejected { 0 } else { change.line.amount.units })
}

// What the changes that still awaited approval on `as_of` would add.
pub fn unapproved_total(changes: [Change], as_of: Date) -> Sar {
  claim if succeeds {
    approved_total([], changes, as_of) + result.units == requested_total([], changes)
  }

  waiting = changes.filter(change => match change.decision {
    :approved(date) => date > as_of
    :pending => true
    :rejected => false
  })

  money.total(waiting.map(change => change.line.amount))
}

// The last day of the last month that has a budget.
pub fn Baseline.plan_end(self) -> Date? {
  claim every month: YearMonth {
    if funded_in(month, @months) > 0 { result is some(end) and month.last_day() <= end }
  }

  @months.map(funded => funded.month.last_day()).max()
}

// The planned value at the end of `date`.
pub fn Baseline.planned_by(self, date: Date) -> Amount {
  claim result <= @total
  claim result.units == @months.sum(funded => funded.elapsed_share(date))

  var planned: Amount = 0
  for at, funded in @months {
    invariant planned <= @months[..at].sum(earlier => earlier.amount)

    planned += funded.planned_by(date)
  }

  planned
}

// A month's budget is spread evenly over its days.
spec fn FundedMonth.elapsed_share(self, date: Date) -> Int {
  months_since = (date.year - @month.year) * 12 + date.month - @month.month
  length = time.days_in_month(@month.year, @month.month)
  money.portion(@amount.units, max(months_since * 31 + date.day, 0), length)
}

fn FundedMonth.planned_by(self, date: Date) -> Amount {
  claim result <= @amount
  claim result.units == @elapsed_share(date)

  if date.year_month() < @month { return 0 }
  if date.year_month() > @month { return @amount }
  money.share(@amount, date.day, time.days_in_month(date.year, date.month))
}
