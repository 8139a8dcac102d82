import ./calendar { day, month_of }

fn line(month: Str, amount: Sar) -> BudgetLine { BudgetLine { month: month_of(month), amount } }

// 310 in January and 280 in February, and one change, as seen at the end of March.
fn changed(month: Str, amount: Sar, decision: Decision) -> Baseline {
  original = [line("2026-02", 280), line("2026-01", 310)]
  Baseline(original, [Change { line: line(month, amount), decision }], day("2026-03-31"))
}

test "a change counts from the day that it's approved" {
  expect changed("2026-04", 100, :approved(day("2026-03-31"))).total == 690
  expect changed("2026-04", 100, :approved(day("2026-04-01"))).total == 590
  expect changed("2026-04", 100, each(Decision.pending, Decision.rejected)).total == 590
}

test "a cut may empty a month, but not overdraw it" {
  approved = Decision.approved(day("2026-01-01"))
  expect changed("2026-02", -280, approved).months.map(funded => "{funded.month}") == ["2026-01"]
  expect changed("2026-02", -280.01, approved) fails NegativeBudget { .. }
  expect changed("2026-02", -280.01, :pending).total == 590
}

test "planned value grows by the day" {
  baseline = changed("2026-01", 100, :pending)
  expect baseline.planned_by(day("2025-12-31")) == 0
  expect baseline.planned_by(day("2026-01-01")) == 10
  expect baseline.planned_by(day("2026-01-31")) == 310
  expect baseline.planned_by(day("2026-02-14")) == 450
  expect baseline.planned_by(day("9999-12-31")) == 590
}
