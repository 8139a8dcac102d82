// A work package's approved budget by month: the original budget, plus approved change orders.
import time { Date, YearMonth }
import ./money { Amount, Sar }

pub data BudgetLine { month: YearMonth, amount: Sar }
pub type Decision = approved(Date) | pending | rejected

// What a change order adds to one month of one package. A cut is negative.
pub data Change { line: BudgetLine, decision: Decision }

// Approved changes cut more from this month than it had.
pub data NegativeBudget { month: YearMonth }

pub data FundedMonth { month: YearMonth, amount: Amount }

pub type Baseline { pub readonly months: List<FundedMonth>, pub readonly total: Amount }
  claim @total == @months.sum(funded => funded.amount)

// What the original lines and the changes that were approved by `as_of` come to, in halalas.
pub spec fn approved_total(original: [BudgetLine], changes: [Change], as_of: Date) -> Int {
  original.sum(line => line.amount.units) + changes.sum(change => {
    if change.decision is :approved(date) and date <= as_of { change.line.amount.units } else { 0 }
  })
}

pub fn Baseline.new(original: [BudgetLine], changes: [Change], as_of: Date) -> Baseline {
  claim if succeeds {
    result.total.units == approved_total(original, changes, as_of)
  }

  from_lines(original + approved_lines(changes, as_of))
}

fn approved_lines(changes: [Change], as_of: Date) -> List<BudgetLine> {
  in_force = changes.filter(change => change.decision is :approved(date) and date <= as_of)
  in_force.map(change => change.line)
}

// Wherever an unapproved change stands among the others, every month is as it would be without it.
pub proof fn unapproved_change_is_ignored(
  original: [BudgetLine],
  changes: [Change],
  at: Int,
  others: [Change],
  as_of: Date,
) {
  require 0 <= at < changes.size and others == changes[..at] + changes[at + 1..]
  require match changes[at].decision {
    :approved(date) => date > as_of
    :pending | :rejected => true
  }

  claim if Baseline.new(original, others, as_of) returns without {
    Baseline.new(original, changes, as_of) == without
  }
}

fn from_lines(lines: [BudgetLine]) -> Baseline {
  claim if succeeds { result.total == lines.sum(line => line.amount) }

  var months = List<FundedMonth>(), total: Amount = 0
  entries = net_by_month(lines).entry_list()
  for at, entry in entries {
    invariant total == entries[..at].sum(earlier => earlier.value)

    (month, amount) = (entry.key, entry.value)
    if amount < 0 { fail NegativeBudget { month } }
    if amount > 0 { months.push(FundedMonth { month, amount }) }
    total = money.add(total, amount)
  }

  Baseline { months, total }
}

fn net_by_month(lines: [BudgetLine]) -> Map<YearMonth, Sar> {
  claim if succeeds { result.values().sum() == lines.sum(line => line.amount) }

  var net = Map<YearMonth, Sar>()
  for line in lines {
    net[line.month] = money.add(net.get(line.month) else 0, line.amount)
  }

  net
}

// What the changes that still awaited approval on `as_of` would add.
pub fn pending_total(changes: [Change], as_of: Date) -> Sar {
  waiting = changes.filter(change => match change.decision {
    :approved(date) => date > as_of
    :pending => true
    :rejected => false
  })

  money.total(waiting.map(change => change.line.amount))
}

// The planned value at the end of `date`.
pub fn Baseline.planned_by(self, date: Date) -> Amount {
  claim result <= @total

  var planned: Amount = 0
  for at, funded in @months {
    invariant planned <= @months[..at].sum(earlier => earlier.amount)

    planned += funded.planned_by(date)
  }

  planned
}

// A month's budget is spread evenly over its days.
fn FundedMonth.planned_by(self, date: Date) -> Amount {
  claim result <= @amount

  if date.year_month() < @month { return 0 }
  if date.year_month() > @month { return @amount }
  money.share(@amount, date.day, time.days_in_month(date.year, date.month))
}
