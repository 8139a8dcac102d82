// How a package's amounts follow from its records, in the terms that figures' claims use, and what
// a record can't change.
part of figures

// What a package would earn by `method`, in halalas. This is README.md's table of methods.
spec fn value_by(method: earning.Method, package: Package, amounts: Figures, as_of: Date) -> Int {
  budget = amounts.budget.units
  match method {
    :reported(measure) => {
      update = earning.latest(package.updates, as_of) else return 0
      valued_on = if measure is :units(_) { as_of } else { update.date }
      budget_then = baseline.approved_total(package.budget, package.changes, valued_on)
      min(measure.share_of(max(budget_then, 0), update), budget)
    }
    :milestones(milestones) =>
      portion(budget, earning.weight_achieved(milestones, as_of), earning.weight_of(milestones))
    :level_of_effort => amounts.planned.units
  }
}

// The statement that counts has an estimate, and the package's Actual hasn't passed it.
spec fn estimate_stands(package: Package, amounts: Figures, as_of: Date) -> Bool {
  package.statement_on(as_of)?.estimate is some(estimate) and estimate >= amounts.actual
}

// The budget over the CPI, to the nearest halala, once there is a CPI above 0.
spec fn at_this_rate(budget: Amount, earned: Amount, actual: Amount) -> Int {
  opaque

  if earned > 0 and actual > 0 {
    (2 * budget.units * actual.units + earned.units) / (2 * earned.units)
  } else {
    budget.units + actual.units
  }
}

// Until the next update, a package keeps what it had earned and claimed on the day of its last one.
// Whatever is approved in between can only hold those down to a smaller budget.
pub proof fn approval_never_revalues_an_update(package: Package, updated_on: Date, as_of: Date) {
  require updated_on <= as_of and package.updates.any(update => update.date == updated_on)
  require package.updates.all(update => update.date <= updated_on or update.date > as_of)

  claim if of_package(package, updated_on) returns earlier
      and of_package(package, as_of) returns now {
    now.claimed == min(earlier.claimed, now.budget)
      and if package.method is :reported(:percent | :zero_hundred | :fifty_fifty) {
        now.earned == min(earlier.earned, now.budget)
      }
  }

  prove package.updates.filter(update => update.date <= as_of)
    == package.updates.filter(update => update.date <= updated_on)
  prove earning.latest(package.updates, as_of) == earning.latest(package.updates, updated_on)
  prove earning.latest(package.updates, as_of)?.date == updated_on
}

// Rule 12: paying for work that's already been counted doesn't count it again.
pub proof fn paying_what_is_unpaid_never_moves_actual(
  before: Package,
  after: Package,
  payment: work.Cost,
  as_of: Date,
) {
  require after.costs == before.costs + [payment] and after.statements == before.statements
  require payment.date <= as_of and payment.amount >= 0

  claim if of_package(before, as_of) returns owing
      and payment.amount <= owing.unpaid
      and of_package(after, as_of) returns now {
    now.actual == owing.actual and now.unpaid == owing.unpaid - payment.amount
  }
}

// Rule 13: statements speak only of costs, and never of the plan or of progress.
pub proof fn statements_alter_only_costs(
  package: Package,
  statements: List<Statement>,
  as_of: Date,
) {
  claim if of_package(package, as_of) returns first
      and of_package(Package { ..package, statements }, as_of) returns second {
    first.budget == second.budget
      and first.planned == second.planned
      and first.earned == second.earned
      and first.claimed == second.claimed
      and first.unapproved == second.unapproved
      and first.paid == second.paid
  }
}

// Rule 13: however a package's estimates differ, only its final cost does.
pub proof fn estimates_alter_only_the_final_cost(
  package: Package,
  statements: List<Statement>,
  as_of: Date,
) {
  require differ_only_in_estimates(package.statements, statements)

  claim if of_package(package, as_of) returns first
      and of_package(Package { ..package, statements }, as_of) returns second {
    first.budget == second.budget
      and first.planned == second.planned
      and first.earned == second.earned
      and first.claimed == second.claimed
      and first.unapproved == second.unapproved
      and first.paid == second.paid
      and first.advance == second.advance
      and first.unpaid == second.unpaid
      and first.actual == second.actual
      and first.committed == second.committed
  }

  statements_so_far_agree(package.statements, statements, as_of)
}

spec fn differ_only_in_estimates(a: [Statement], b: [Statement]) -> Bool {
  a.size == b.size
    and every i in 0..a.size { Statement { ..a[i], estimate: b[i].estimate } == b[i] }
}
