// Judges whether a project, or a group of them, is in trouble.
import time { Date }
import ./ratio { Ratio, Threshold }

pub type Days = Int where it >= 0
pub type OverrunPercent = Int where 0 <= it <= 1000

pub data Policy {
  stale_after: Days = 35,
  at_risk_below: Threshold = 0.95,
  critical_below: Threshold = 0.85,
  overrun_above: OverrunPercent = 10,
}

// The worst comes first, and the ranking relies on that.
pub table Health | label: Str    | is_troubled: Bool {
  critical       | "CRITICAL"    | true
  at_risk        | "AT RISK"     | true
  stale          | "STALE"       | true
  not_started    | "not started" | false
  healthy        | "healthy"     | false
}

pub type Stage = waiting | under_way | finished

// What's known of how a package is being kept up to date.
pub data Reporting {
  stage: Stage,
  is_level_of_effort: Bool,
  last_update: Date?,
  last_statement: Date? = none,
}

fn Reporting.is_fresh(self, as_of: Date, max_age: Days) -> Bool {
  @last_update is some(date) and time.days_between(date, as_of) <= max_age
}

// Level of effort has no progress to report.
pub fn Reporting.owes_update(self, as_of: Date, max_age: Days) -> Bool {
  @stage is :under_way and not @is_level_of_effort and not @is_fresh(as_of, max_age)
}

// An old statement may leave out work, unless the package is still waiting or was complete by then.
pub fn Reporting.owes_statement(self, finished_on: Date?, as_of: Date, max_age: Days) -> Bool {
  stated_on = @last_statement else return false
  has_worked_since = @stage is :under_way or (finished_on is some(date) and date > stated_on)
  has_worked_since and time.days_between(stated_on, as_of) > max_age
}

// A project that has begun needs a fresh update, and so does each package that's under way, so that
// good news of one package can't cover for silence about the others.
pub fn is_stale(packages: [Reporting], as_of: Date, max_age: Days) -> Bool {
  claim result == has_gone_quiet(packages, as_of.day_number() - max_age)

  has_begun = packages.any(package => package.stage is not :waiting)
  has_news = packages.any(package => package.is_fresh(as_of, max_age))
  (has_begun and not has_news) or packages.any(package => package.owes_update(as_of, max_age))
}

pub spec fn has_gone_quiet(packages: [Reporting], since: Int) -> Bool {
  (any package in packages {
    package.stage is :under_way and not package.is_level_of_effort and is_silent(package, since)
  })
    or ((any package in packages { package.stage is not :waiting })
      and (every package in packages { is_silent(package, since) }))
}

pub spec fn is_silent(package: Reporting, since: Int) -> Bool {
  if package.last_update is some(date) { date.day_number() < since } else { true }
}

pub data Signals {
  cost: Ratio? = none,
  schedule: Ratio? = none,
  time: Ratio? = none,
  has_begun: Bool = true,
  is_over_budget: Bool = false,  // the final overrun is more than the policy allows
  is_overdue: Bool = false,
  lacks_costs: Bool = false,  // value has been earned, but there's no cost to judge it by
  is_stale: Bool = false,
}

pub fn judge(signals: Signals, policy: Policy) -> Health {
  claim if signals.is_stale or signals.is_overdue { result is not :healthy and result.is_troubled }

  if signals.has_index_below(policy.critical_below) { return :critical }
  if signals.has_index_below(policy.at_risk_below) { return :at_risk }
  if signals.is_over_budget or signals.is_overdue or signals.lacks_costs { return :at_risk }
  if signals.is_stale { return :stale }
  if signals.has_begun { :healthy } else { :not_started }
}

fn Signals.has_index_below(self, threshold: Threshold) -> Bool {
  [@cost, @schedule, @time].any(index => ratio.is_below(index, threshold))
}
