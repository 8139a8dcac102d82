// The amounts that are reported for a package, or for any total above it.
import time { Date }
import ./baseline { Baseline }
import ./earning { Measure }
import ./money { Amount, Sar, portion }
import ./ratio { Ratio }
import ./work { Package, Statement }

pub type Figures {
  pub readonly budget: Amount = 0,
  pub readonly planned: Amount = 0,
  pub readonly earned: Amount = 0,
  pub readonly claimed: Amount = 0,  // what would be earned if the reported percent were believed
  pub readonly paid: Amount = 0,
  pub readonly advance: Amount = 0,  // paid for work that's still to be done
  pub readonly unpaid: Amount = 0,   // owed for work that's been done
  pub readonly actual: Amount = 0,
  pub readonly committed: Amount = 0,
  pub readonly final_cost: Amount = 0,
  pub readonly unapproved: Sar = 0,  // changes that await approval, which no other amount includes
}
  claim @earned <= @budget
  claim @claimed <= @budget
  claim @final_cost >= @actual and @final_cost >= @paid and @final_cost >= @committed
  claim @paid - @advance + @unpaid == @actual

// A package's credits exceed its costs.
pub data NegativeCost {}

// A package's statement has an advance that's more than it's been paid.
pub data ExcessAdvance {}

pub fn of_package(package: Package, as_of: Date) -> Figures {
  claim if succeeds {
    result.budget.units == baseline.approved_total(package.budget, package.changes, as_of)
  }

  // Each change that isn't rejected is in the budget or is unapproved, and never both.
  claim if succeeds {
    result.budget.units + result.unapproved.units
      == baseline.requested_total(package.budget, package.changes)
  }

  claim if succeeds {
    result.paid.units
      == package.costs.sum(cost => if cost.date <= as_of { cost.amount.units } else { 0 })
  }

  claim if succeeds {
    if package.statement_on(as_of) is some(statement) {
      result.committed == statement.committed
        and result.advance == statement.advance
        and result.advance <= result.paid
        and result.actual == max(statement.incurred, result.paid - statement.advance)
    } else {
      result.committed == 0 and result.advance == 0 and result.actual == result.paid
    }
  }

  claim if succeeds {
    result.earned.units == value_by(package.method, package, result, as_of)
  }

  claim if succeeds {
    result.claimed.units
      == if package.updates.all(update => update.date > as_of) {
        result.earned.units
      } else {
        value_by(:reported(:percent), package, result, as_of)
      }
  }

  claim if succeeds {
    result.planned == Baseline(package.budget, package.changes, as_of).planned_by(as_of)
  }

  // An estimate that stands is the final cost, unless it's below what's paid or committed.
  claim if succeeds
      and estimate_stands(package, result, as_of)
      and package.statement_on(as_of)?.estimate is some(estimate) {
    least = max(result.paid, result.committed)
    result.final_cost == if estimate >= least { estimate } else { least }
  }

  // Otherwise it follows the CPI, but is at least what's committed or paid, and at least the
  // budget of an unfinished `50/50` package.
  claim if succeeds and not estimate_stands(package, result, as_of) {
    least = if package.method is :reported(:fifty_fifty) and result.earned < result.budget {
      max(result.budget, max(result.committed, result.paid))
    } else {
      max(result.committed, result.paid)
    }

    result.final_cost.units
      == max(at_this_rate(result.budget, result.earned, result.actual), least.units)
  }

  // Only an estimate that stands may expect an overrun to be won back.
  claim if succeeds
      and not estimate_stands(package, result, as_of)
      and result.actual > result.earned {
    result.final_cost - result.budget >= result.actual - result.earned
  }

  // Rule 6: only an estimate that stands may expect a saving from an unfinished `50/50` package.
  claim if succeeds
      and not estimate_stands(package, result, as_of)
      and package.method is :reported(:fifty_fifty)
      and result.earned < result.budget {
    result.final_overrun() >= 0
  }

  approved = Baseline(package.budget, package.changes, as_of)
  budget = approved.total
  earned = earning.earned(package.method, package.updates, approved, as_of)
  update = earning.latest(package.updates, as_of)
  paid = money.total(package.costs.filter(cost => cost.date <= as_of).map(cost => cost.amount))
  if paid < 0 { fail NegativeCost {} }
  statement = package.statement_on(as_of) else Statement { date: as_of }
  if statement.advance > paid { fail ExcessAdvance {} }

  // Both are measures of the same work, so adding them would count it twice.
  paid_for_work = paid - statement.advance
  actual = max(statement.incurred, paid_for_work)

  // An estimate that spending has passed would leave nothing for the remaining work.
  expected_cost = if statement.estimate is some(estimate) and estimate >= actual {
    estimate
  } else {
    usual_forecast(package.method, budget, earned, actual)
  }

  // Rule 6 holds for the project office's own estimate too.
  least_cost = max(statement.committed, paid)

  Figures {
    budget,
    planned: approved.planned_by(as_of),
    earned,
    claimed: if update is some(latest) { Measure.percent.earned(approved, latest) } else { earned },
    paid,
    advance: statement.advance,
    unpaid: actual - paid_for_work,
    actual,
    committed: statement.committed,
    final_cost: max(expected_cost, least_cost),
    unapproved: baseline.unapproved_total(package.changes, as_of),
  }
}

// The statement that counts has an estimate, and the package's Actual hasn't passed it.
spec fn estimate_stands(package: Package, amounts: Figures, as_of: Date) -> Bool {
  package.statement_on(as_of)?.estimate is some(estimate) and estimate >= amounts.actual
}

// The budget over the CPI, to the nearest halala, once there is a CPI above 0.
spec fn at_this_rate(budget: Amount, earned: Amount, actual: Amount) -> Int {
  opaque

  if earned > 0 and actual > 0 {
    (2 * budget.units * actual.units + earned.units) / (2 * earned.units)
  } else {
    budget.units + actual.units
  }
}

// What a package would earn by `method`, in halalas. This is README.md's table of methods.
spec fn value_by(method: earning.Method, package: Package, amounts: Figures, as_of: Date) -> Int {
  budget = amounts.budget.units
  match method {
    :reported(measure) => {
      update = earning.latest(package.updates, as_of) else return 0
      valued_on = if measure is :units(_) { as_of } else { update.date }
      budget_then = baseline.approved_total(package.budget, package.changes, valued_on)
      min(measure.share_of(max(budget_then, 0), update), budget)
    }
    :milestones(milestones) =>
      portion(budget, earning.weight_achieved(milestones, as_of), earning.weight_of(milestones))
    :level_of_effort => amounts.planned.units
  }
}

// Until the next update, a package keeps what it had earned and claimed on the day of its last one.
// Whatever is approved in between can only hold those down to a smaller budget.
pub proof fn approval_never_revalues_an_update(package: Package, updated_on: Date, as_of: Date) {
  require updated_on <= as_of and package.updates.any(update => update.date == updated_on)
  require package.updates.all(update => update.date <= updated_on or update.date > as_of)

  claim if of_package(package, updated_on) returns earlier
      and of_package(package, as_of) returns now {
    now.claimed == min(earlier.claimed, now.budget)
      and if package.method is :reported(:percent | :zero_hundred | :fifty_fifty) {
        now.earned == min(earlier.earned, now.budget)
      }
  }

  prove package.updates.filter(update => update.date <= as_of)
    == package.updates.filter(update => update.date <= updated_on)
  prove earning.latest(package.updates, as_of) == earning.latest(package.updates, updated_on)
  prove earning.latest(package.updates, as_of)?.date == updated_on
}

// Rule 12: paying for work that's already been counted doesn't count it again.
pub proof fn paying_what_is_unpaid_never_moves_actual(
  before: Package,
  after: Package,
  payment: work.Cost,
  as_of: Date,
) {
  require after.costs == before.costs + [payment] and after.statements == before.statements
  require payment.date <= as_of and payment.amount >= 0

  claim if of_package(before, as_of) returns owing
      and payment.amount <= owing.unpaid
      and of_package(after, as_of) returns now {
    now.actual == owing.actual and now.unpaid == owing.unpaid - payment.amount
  }
}

// Rule 13: statements speak only of costs, and never of the plan or of progress.
pub proof fn statements_alter_only_costs(
  package: Package,
  statements: List<Statement>,
  as_of: Date,
) {
  claim if of_package(package, as_of) returns first
      and of_package(Package { ..package, statements }, as_of) returns second {
    first.budget == second.budget
      and first.planned == second.planned
      and first.earned == second.earned
      and first.claimed == second.claimed
      and first.unapproved == second.unapproved
      and first.paid == second.paid
  }
}

// Rule 13: however a package's estimates differ, only its final cost does.
pub proof fn estimates_alter_only_the_final_cost(
  package: Package,
  statements: List<Statement>,
  as_of: Date,
) {
  require differ_only_in_estimates(package.statements, statements)

  claim if of_package(package, as_of) returns first
      and of_package(Package { ..package, statements }, as_of) returns second {
    first.budget == second.budget
      and first.planned == second.planned
      and first.earned == second.earned
      and first.claimed == second.claimed
      and first.unapproved == second.unapproved
      and first.paid == second.paid
      and first.advance == second.advance
      and first.unpaid == second.unpaid
      and first.actual == second.actual
      and first.committed == second.committed
  }

  statements_so_far_agree(package.statements, statements, as_of)
}

spec fn differ_only_in_estimates(a: [Statement], b: [Statement]) -> Bool {
  a.size == b.size
    and every i in 0..a.size { Statement { ..a[i], estimate: b[i].estimate } == b[i] }
}

proof fn statements_so_far_agree(a: [Statement], b: [Statement], as_of: Date) {
  require differ_only_in_estimates(a, b)
  claim differ_only_in_estimates(
    a.filter(statement => statement.date <= as_of),
    b.filter(statement => statement.date <= as_of),
  )

  if not a.is_empty() { statements_so_far_agree(a[1..], b[1..], as_of) }
}

// `50/50` earns its first half just by starting, so a saving isn't believed until it has finished.
fn usual_forecast(
  method: earning.Method,
  budget: Amount,
  earned: Amount,
  actual: Amount,
) -> Amount {
  require earned <= budget

  cost = forecast_cost(budget, earned, actual)
  if method is :reported(:fifty_fifty) and earned < budget { max(cost, budget) } else { cost }
}

// The remaining work costs what the finished work has. Until a package has both earned and spent,
// there's no such rate, so work costs its budget.
fn forecast_cost(budget: Amount, earned: Amount, actual: Amount) -> Amount {
  require earned <= budget
  claim if succeeds { result.units == at_this_rate(budget, earned, actual) }
  claim if succeeds { result >= actual }
  claim if succeeds and earned == budget {
    result == if actual > 0 { actual } else { budget }
  }

  // Money that's already lost is never forecast to come back.
  claim if succeeds and actual > earned { result - budget >= actual - earned }

  if actual == 0 { return budget }  // Any finished work has yet to be billed.
  remaining = budget - earned
  if earned == 0 { return money.add(actual, remaining) }
  to_complete = remaining.mul_div_decimal(actual, earned, :half_up) else fail money.TooLarge {}
  money.add(actual, to_complete)
}

pub spec fn is_sum(whole: Figures, parts: [Figures]) -> Bool {
  whole.budget == parts.sum(part => part.budget)
    and whole.planned == parts.sum(part => part.planned)
    and whole.earned == parts.sum(part => part.earned)
    and whole.claimed == parts.sum(part => part.claimed)
    and whole.paid == parts.sum(part => part.paid)
    and whole.advance == parts.sum(part => part.advance)
    and whole.unpaid == parts.sum(part => part.unpaid)
    and whole.actual == parts.sum(part => part.actual)
    and whole.committed == parts.sum(part => part.committed)
    and whole.final_cost == parts.sum(part => part.final_cost)
    and whole.unapproved == parts.sum(part => part.unapproved)
}

pub fn total(parts: [Figures]) -> Figures {
  claim if succeeds { is_sum(result, parts) }

  var sum = Figures {}
  for part in parts {
    sum = Figures {
      budget: money.add(sum.budget, part.budget),
      planned: money.add(sum.planned, part.planned),
      earned: money.add(sum.earned, part.earned),
      claimed: money.add(sum.claimed, part.claimed),
      paid: money.add(sum.paid, part.paid),
      advance: money.add(sum.advance, part.advance),
      unpaid: money.add(sum.unpaid, part.unpaid),
      actual: money.add(sum.actual, part.actual),
      committed: money.add(sum.committed, part.committed),
      final_cost: money.add(sum.final_cost, part.final_cost),
      unapproved: money.add(sum.unapproved, part.unapproved),
    }
  }

  sum
}

// CPI: the value earned for each riyal spent.
pub fn Figures.cost_index(self) -> Ratio? {
  claim if result is some(index) {
    index.numerator == @earned.units and index.denominator == @actual.units
  } else {
    @actual == 0
  }

  ratio.between(@earned.units, @actual.units)
}

// SPI: the value earned for each riyal planned.
pub fn Figures.schedule_index(self) -> Ratio? {
  claim if result is some(index) {
    index.numerator == @earned.units and index.denominator == @planned.units
  } else {
    @planned == 0
  }

  ratio.between(@earned.units, @planned.units)
}

pub fn Figures.overrun_to_date(self) -> Sar { @actual - @earned }
pub fn Figures.final_overrun(self) -> Sar { @final_cost - @budget }

pub fn Figures.overruns_by_more_than(self, percent: Int) -> Bool {
  i128(@final_overrun().units) * 100 > i128(@budget.units) * percent
}
