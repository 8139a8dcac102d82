// The amounts that are reported for a package, or for any total above it.
part rules/packages, proofs/estimates

import time { Date }
import ./baseline { Baseline }
import ./earning { Measure }
import ./money { Amount, Sar, portion }
import ./ratio { Ratio }
import ./work { Package, Statement }

pub type Figures {
  pub readonly budget: Amount = 0,
  pub readonly planned: Amount = 0,
  pub readonly earned: Amount = 0,
  pub readonly claimed: Amount = 0,  // what would be earned if the reported percent were believed
  pub readonly paid: Amount = 0,
  pub readonly advance: Amount = 0,  // paid for work that's still to be done
  pub readonly unpaid: Amount = 0,   // owed for work that's been done
  pub readonly actual: Amount = 0,
  pub readonly committed: Amount = 0,
  pub readonly final_cost: Amount = 0,
  pub readonly unapproved: Sar = 0,  // changes that await approval, which no other amount includes
}
  claim @earned <= @budget
  claim @claimed <= @budget
  claim @final_cost >= @actual and @final_cost >= @paid and @final_cost >= @committed
  claim @paid - @advance + @unpaid == @actual

// A package's credits exceed its costs.
pub data NegativeCost {}

// A package's statement has an advance that's more than it's been paid.
pub data ExcessAdvance {}

pub fn of_package(package: Package, as_of: Date) -> Figures {
  claim if succeeds {
    result.budget.units == baseline.approved_total(package.budget, package.changes, as_of)
  }

  // Each change that isn't rejected is in the budget or is unapproved, and never both.
  claim if succeeds {
    result.budget.units + result.unapproved.units
      == baseline.requested_total(package.budget, package.changes)
  }

  claim if succeeds {
    result.paid.units
      == package.costs.sum(cost => if cost.date <= as_of { cost.amount.units } else { 0 })
  }

  claim if succeeds {
    if package.statement_on(as_of) is some(statement) {
      result.committed == statement.committed
        and result.advance == statement.advance
        and result.advance <= result.paid
        and result.actual == max(statement.incurred, result.paid - statement.advance)
    } else {
      result.committed == 0 and result.advance == 0 and result.actual == result.paid
    }
  }

  claim if succeeds {
    result.earned.units == value_by(package.method, package, result, as_of)
  }

  claim if succeeds {
    result.claimed.units
      == if package.updates.all(update => update.date > as_of) {
        result.earned.units
      } else {
        value_by(:reported(:percent), package, result, as_of)
      }
  }

  claim if succeeds {
    result.planned == Baseline(package.budget, package.changes, as_of).planned_by(as_of)
  }

  // An estimate that stands is the final cost, unless it's below what's paid or committed.
  claim if succeeds
      and estimate_stands(package, result, as_of)
      and package.statement_on(as_of)?.estimate is some(estimate) {
    least = max(result.paid, result.committed)
    result.final_cost == if estimate >= least { estimate } else { least }
  }

  // Otherwise it follows the CPI, but is at least what's committed or paid, and at least the
  // budget of an unfinished `50/50` package.
  claim if succeeds and not estimate_stands(package, result, as_of) {
    least = if package.method is :reported(:fifty_fifty) and result.earned < result.budget {
      max(result.budget, max(result.committed, result.paid))
    } else {
      max(result.committed, result.paid)
    }

    result.final_cost.units
      == max(at_this_rate(result.budget, result.earned, result.actual), least.units)
  }

  // Only an estimate that stands may expect an overrun to be won back.
  claim if succeeds
      and not estimate_stands(package, result, as_of)
      and result.actual > result.earned {
    result.final_cost - result.budget >= result.actual - result.earned
  }

  // Rule 6: only an estimate that stands may expect a saving from an unfinished `50/50` package.
  claim if succeeds
      and not estimate_stands(package, result, as_of)
      and package.method is :reported(:fifty_fifty)
      and result.earned < result.budget {
    result.final_overrun() >= 0
  }

  approved = Baseline(package.budget, package.changes, as_of)
  budget = approved.total
  earned = earning.earned(package.method, package.updates, approved, as_of)
  update = earning.latest(package.updates, as_of)
  paid = money.total(package.costs.filter(cost => cost.date <= as_of).map(cost => cost.amount))
  if paid < 0 { fail NegativeCost {} }
  statement = package.statement_on(as_of) else Statement { date: as_of }
  if statement.advance > paid { fail ExcessAdvance {} }

  // Both are measures of the same work, so adding them would count it twice.
  paid_for_work = paid - statement.advance
  actual = max(statement.incurred, paid_for_work)

  Figures {
    budget,
    planned: approved.planned_by(as_of),
    earned,
    claimed: if update is some(latest) { Measure.percent.earned(approved, latest) } else { earned },
    paid,
    advance: statement.advance,
    unpaid: actual - paid_for_work,
    actual,
    committed: statement.committed,
    final_cost: final_cost(package.method, statement, budget, earned, actual, paid),
    unapproved: baseline.unapproved_total(package.changes, as_of),
  }
}

// What a package is expected to cost in the end.
fn final_cost(
  method: earning.Method,
  statement: Statement,
  budget: Amount,
  earned: Amount,
  actual: Amount,
  paid: Amount,
) -> Amount {
  require earned <= budget

  // An estimate that spending has passed would leave nothing for the remaining work.
  expected = if statement.estimate is some(estimate) and estimate >= actual {
    estimate
  } else if method is :reported(:fifty_fifty) and earned < budget {
    // `50/50` earns its first half just by starting, so a saving isn't believed until it finishes.
    max(budget_over_cpi(budget, earned, actual), budget)
  } else {
    budget_over_cpi(budget, earned, actual)
  }

  // Rule 6 holds for the project office's own estimate too.
  max(expected, max(statement.committed, paid))
}

// The remaining work costs what the finished work has. Until a package has both earned and spent,
// there's no such rate, so work costs its budget.
fn budget_over_cpi(budget: Amount, earned: Amount, actual: Amount) -> Amount {
  require earned <= budget
  claim if succeeds { result.units == at_this_rate(budget, earned, actual) }

  if actual == 0 { return budget }  // Any finished work has yet to be billed.
  remaining = budget - earned
  if earned == 0 { return money.add(actual, remaining) }
  remaining_cost = remaining.mul_div_decimal(actual, earned, :half_up) else fail money.TooLarge {}
  money.add(actual, remaining_cost)
}

pub spec fn is_sum(whole: Figures, parts: [Figures]) -> Bool {
  whole.budget == parts.sum(part => part.budget)
    and whole.planned == parts.sum(part => part.planned)
    and whole.earned == parts.sum(part => part.earned)
    and whole.claimed == parts.sum(part => part.claimed)
    and whole.paid == parts.sum(part => part.paid)
    and whole.advance == parts.sum(part => part.advance)
    and whole.unpaid == parts.sum(part => part.unpaid)
    and whole.actual == parts.sum(part => part.actual)
    and whole.committed == parts.sum(part => part.committed)
    and whole.final_cost == parts.sum(part => part.final_cost)
    and whole.unapproved == parts.sum(part => part.unapproved)
}

pub fn total(parts: [Figures]) -> Figures {
  claim if succeeds { is_sum(result, parts) }

  var sum = Figures {}
  for part in parts {
    sum = Figures {
      budget: money.add(sum.budget, part.budget),
      planned: money.add(sum.planned, part.planned),
      earned: money.add(sum.earned, part.earned),
      claimed: money.add(sum.claimed, part.claimed),
      paid: money.add(sum.paid, part.paid),
      advance: money.add(sum.advance, part.advance),
      unpaid: money.add(sum.unpaid, part.unpaid),
      actual: money.add(sum.actual, part.actual),
      committed: money.add(sum.committed, part.committed),
      final_cost: money.add(sum.final_cost, part.final_cost),
      unapproved: money.add(sum.unapproved, part.unapproved),
    }
  }

  sum
}

// CPI: the value earned for each riyal spent.
pub fn Figures.cost_index(self) -> Ratio? {
  claim if result is some(index) {
    index.numerator == @earned.units and index.denominator == @actual.units
  } else {
    @actual == 0
  }

  ratio.between(@earned.units, @actual.units)
}

// SPI: the value earned for each riyal planned.
pub fn Figures.schedule_index(self) -> Ratio? {
  claim if result is some(index) {
    index.numerator == @earned.units and index.denominator == @planned.units
  } else {
    @planned == 0
  }

  ratio.between(@earned.units, @planned.units)
}

pub fn Figures.overrun_to_date(self) -> Sar { @actual - @earned }
pub fn Figures.final_overrun(self) -> Sar { @final_cost - @budget }

pub fn Figures.overruns_by_more_than(self, percent: Int) -> Bool {
  i128(@final_overrun().units) * 100 > i128(@budget.units) * percent
}
