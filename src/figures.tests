import ./baseline { BudgetLine, Change, Decision }
import ./calendar { day, month_of }
import ./samples { report_date, sample_package }
import ./work { Cost }

fn measured(budget: Sar, percent: earning.Percent, spent: Sar) -> Figures {
  of_package(sample_package(budget, percent, spent), report_date())
}

test "the forecast carries the cost index forward, once there is one" {
  expect measured(1000, 40, spent: 500).final_cost == 1250
  expect measured(1000, 40, spent: 300).final_cost == 750
  expect measured(1000, 0, spent: 50).final_cost == 1050
  expect measured(1000, 40, spent: 0).final_cost == 1000
  expect measured(0, 40, spent: 70).final_cost == 70
}

test "a small success doesn't average out a large failure" {
  whole = total([measured(1000, 100, spent: 2000), measured(15, 100, spent: 10)])
  expect whole.cost_index()?.text() == "0.50"  // The mean of 0.50 and 1.50 would be 1.00.
}

test "a claim is kept apart from what's earned" {
  package = Package { ..sample_package(1000, 90, 0), method: :reported(:zero_hundred) }
  amounts = of_package(package, report_date())
  expect amounts.claimed == 900 and amounts.earned == 0
}

test "only changes that await approval count as unapproved" {
  late = Decision.approved(day("2026-05-01"))
  line = BudgetLine { month: month_of("2026-04"), amount: 7 }
  decisions = [late, :pending, :rejected, :approved(report_date())]
  changes = decisions.map(decision => Change { line, decision })
  amounts = of_package(Package { ..sample_package(1000, 100, 0), changes }, report_date())
  expect amounts.unapproved == 14 and amounts.budget == 1007 and amounts.earned == 1007
}

test "credits reduce the cost, and later costs wait" {
  var package = sample_package(1000, 50, 400)
  package.costs.push(Cost { date: day("2026-05-01"), amount: 900 })
  package.costs.push(Cost { date: day("2026-04-01"), amount: -100 })
  expect of_package(package, report_date()).actual == 300
  expect of_package(package, day("2026-04-02")) fails NegativeCost {}
}

test "a forecast that doesn't fit is refused" {
  expect measured(1_000_000, 0.01, spent: 90_000_000_000_000) fails money.TooLarge {}
}

test "an overrun is compared exactly, however large the amounts" {
  budget: Sar = 80_000_000_000_000_000
  expect not measured(budget, 100, spent: 88_000_000_000_000_000).overruns_by_more_than(10)
  expect measured(budget, 100, spent: 88_000_000_000_000_000.01).overruns_by_more_than(10)
  expect measured(0, 0, spent: 0.01).overruns_by_more_than(1000)
  expect not measured(0, 0, spent: 0).overruns_by_more_than(0)
}

fn stated(spent: Sar, statement: Statement) -> Figures {
  of_package(Package { ..sample_package(1000, 50, spent), statements: [statement] }, report_date())
}

test "an advance may be all that's been paid, but no more" {
  date = report_date()
  expect stated(100, Statement { date, advance: 100 }).actual == 0
  expect stated(100, Statement { date, advance: 100.01 }) fails ExcessAdvance {}
  expect stated(100, Statement { date: day("2026-05-01"), advance: 100.01 }).actual == 100
}

test "a statement doesn't excuse credits above costs" {
  expect stated(-1, Statement { date: report_date(), incurred: 500 }) fails NegativeCost {}
}

test "unpaid work is found even if it and the advance together don't fit in an amount" {
  huge: Sar = 90_000_000_000_000_000
  statement = Statement { date: report_date(), incurred: huge, advance: huge }
  package = Package { ..sample_package(1000, 100, huge), statements: [statement] }
  amounts = of_package(package, report_date())
  expect amounts.unpaid == huge and amounts.final_cost == huge
}

test "an estimate that stands can't take the final cost below what's paid or committed" {
  date = report_date()
  (spent, totals) = each(
    (Sar(700), Statement { date, advance: 600 }),
    (Sar(100), Statement { date, committed: 700 }),
  )
  expect stated(spent, Statement { ..totals, estimate: 100 }).final_cost == 700
  expect stated(spent, Statement { ..totals, estimate: 699.99 }).final_cost == 700
  expect stated(spent, Statement { ..totals, estimate: 700.01 }).final_cost == 700.01
}

test "an estimate stands until Actual passes it, and then counts as a blank" {
  date = report_date()
  (spent, totals) = each(
    (Sar(700), Statement { date: day("2026-04-01") }),
    (Sar(100), Statement { date, incurred: 700 }),
  )
  expect stated(spent, Statement { ..totals, estimate: 0 }).final_cost == 1400
  expect stated(spent, Statement { ..totals, estimate: 699.99 }).final_cost == 1400
  expect stated(spent, Statement { ..totals, estimate: 700 }).final_cost == 700
  expect stated(spent, Statement { ..totals, estimate: 700.01 }).final_cost == 700.01
}

test "an estimate replaces a forecast that wouldn't fit" {
  spent: Sar = 90_000_000_000_000
  statement = Statement { date: report_date(), estimate: spent + 1 }
  package = Package { ..sample_package(1_000_000, 0.01, spent), statements: [statement] }
  expect of_package(package, report_date()).final_cost == spent + 1
}
